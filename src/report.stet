// The answers to questions about the menu.
import unicode
import zone { Zone }
import ./book { Book }
import ./changes { Aspect, Change }
import ./hours { Instant }
import ./menu { Item }
import ./refusal { no_such_item }
import ./resolve { Listing }
import ./wording { change_text, moment_text, scheduled_text }

pub fn list_changes(book: Book, now: Instant, local: Zone) -> Text {
  var rows: List<List<Text>> = book.changes
    .filter(change => not change.hours.has_ended(now.moment))
    .map(change => [
      if change.hours.include(now) { "in force" } else { "waiting" },
      change_text(change, local),
    ])
  for entry in book.waiting(now.moment) { rows.push(["waiting", scheduled_text(entry, local)]) }
  if rows.is_empty() { "no changes" } else { unicode.format_table(rows, []).trim_end() }
}

pub fn preview(book: Book, at: Instant, local: Zone) -> Text {
  claim fails == book.menu_with_withdrawals(at.moment).is_empty()
  claim if succeeds {
    result.ends_with(unicode.format_table(preview_rows(book, at), [:left, :right]).trim_end())
  }

  book.require_menu()
  table = unicode.format_table(preview_rows(book, at), [:left, :right])
  "at {moment_text(at.moment, local)}\n{table.trim_end()}"
}

fn preview_rows(book: Book, at: Instant) -> List<List<Text>> {
  // There's a row for each item that the registers get at that moment, with the same values.
  spec shown =
    resolve.listings(book.menu_with_withdrawals(at.moment), book.changes, at).entry_list()
  claim result.size == shown.size
  claim every row, entry in shown {
    result[row] is [name, price, availability]
      and name == entry.key
      and price == "{entry.value.price}"
      and availability == availability_text(entry.value)
  }

  var rows = List<List<Text>>()
  for name, listing in resolve.listings(book.menu_with_withdrawals(at.moment), book.changes, at) {
    rows.push([name, "{listing.price}", availability_text(listing)])
  }

  rows
}

fn availability_text(listing: Listing) -> Text {
  claim (result == "available") == listing.is_available

  if listing.is_available { "available" } else { "unavailable" }
}

// Explains every item if `only` is none.
pub fn explain(book: Book, only: Str?, at: Instant, now: Moment, local: Zone) -> Text {
  spec menu = book.menu_with_withdrawals(at.moment)
  claim fails == (menu.is_empty() or (only is some(name) and not menu.has(name)))
  claim if succeeds {
    result == explanation_lines(book, only, at, now, local).join("\n")
  }

  book.require_menu()
  if only is some(name) and not book.menu_as_published(at.moment).has(name) {
    fail no_such_item(name)
  }

  explanation_lines(book, only, at, now, local).join("\n")
}

spec fn states(lines: [Text], name: Str, shown: Listing) -> Bool {
  lines.has("{name} costs {shown.price}") and lines.has("{name} is {availability_text(shown)}")
}

fn explanation_lines(book: Book, only: Str?, at: Instant, now: Moment, local: Zone) -> List<Text> {
  // Each item that's asked about is given the values that the registers get at that moment.
  claim every name, shown in resolve.listings(
    book.menu_with_withdrawals(at.moment),
    book.changes,
    at,
  ) {
    if only is none or only == name { states(result, name, shown) }
  }

  active = resolve.in_force(book.changes, at)
  waiting = book.changes.filter(
    change => not change.hours.include(at) and not change.hours.has_ended(at.moment)
  )
  var lines: List<Text> = ["at {moment_text(at.moment, local)}"]
  if book.scheduled_at(at.moment) is some(entry) and entry.starts > now {
    lines.push("going by {scheduled_text(entry, local)}")
  }

  menu = book.menu_with_withdrawals(at.moment)
  for name, item in menu {
    invariant every done, its in menu {
      if not _rest.has(done) and (only is none or only == done) {
        states(lines, done, resolve.listing(done, its, active))
      }
    }

    if only is some(wanted) and name != wanted { continue }
    listing = resolve.listing(name, item, active)
    lines.push("{name} costs {listing.price}")
    lines.push("  head office asks {item.price}, and allows {item.min} to {item.max}")
    lines.extend(reasons(:price, name, item, active, waiting, local))
    lines.push("{name} is {availability_text(listing)}")
    lines.push("  head office {if item.is_available { "offers it" } else { "has withdrawn it" }}")
    lines.extend(reasons(:availability, name, item, active, waiting, local))
  }

  lines
}

// Returns a line for each change that bears on one aspect of an item, beginning with the winner.
fn reasons(
  aspect: Aspect,
  name: Str,
  item: Item,
  active: [Change],
  waiting: [Change],
  local: Zone,
) -> List<Text> {
  var lines = List<Text>()
  if resolve.find_winner(active, aspect, name, item) is some(position) {
    winner = active[position]
    lines.push("  {change_text(winner, local)}: {winner_text(winner, item)}")
    for change in active {
      if change.id == winner.id or not resolve.competes(change, aspect, name, item) { continue }
      why = if change.scope == winner.scope { "newer" } else { "narrower" }
      lines.push("  {change_text(change, local)}: loses to #{winner.id}, which is {why}")
    }
  }

  for change in waiting {
    if resolve.competes(change, aspect, name, item) {
      lines.push("  {change_text(change, local)}: outside its hours")
    }
  }

  lines
}

fn winner_text(winner: Change, item: Item) -> Text {
  match winner.effect.aspect() {
    :availability => if item.is_available { "applies" } else { "loses to head office" }
    :price => {
      asked = resolve.asked_price(winner.effect, item.price)
      if asked < item.min { return "gives {asked}, which is raised to the minimum" }
      if asked > item.max { return "gives {asked}, which is lowered to the maximum" }
      "gives {asked}"
    }
  }
}
