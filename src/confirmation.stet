// What an edit's author and the log are told: a heading, and then a line for each warning.
import zone { Zone }
import ./book { Book }
import ./changes { Change }
import ./menu { Menu, Name, ScheduledMenu }
import ./resolve
import ./wording { change_text, menu_text, scheduled_text }

pub fn published(menu: Menu, author: Name, warnings: [Text]) -> Text {
  with_warnings("{author} published a {menu_text(menu)}", warnings)
}

pub fn scheduled(entry: ScheduledMenu, warnings: [Text], local: Zone) -> Text {
  with_warnings("scheduled {scheduled_text(entry, local)}", warnings)
}

pub fn withdrew(item: Name, author: Name) -> Text { "{author} withdrew {item}" }

pub fn added(change: Change, warnings: [Text], local: Zone) -> Text {
  with_warnings("added {change_text(change, local)}", warnings)
}

pub fn canceled_menu(entry: ScheduledMenu, author: Name, local: Zone) -> Text {
  "{author} canceled {scheduled_text(entry, local)}"
}

pub fn canceled_change(change: Change, author: Name, local: Zone) -> Text {
  "{author} canceled {change_text(change, local)}"
}

fn with_warnings(heading: Str, warnings: [Text]) -> Text {
  heading + warnings.map(line => "\n  {line}").join("")
}

// Returns the warnings for a menu that's to take over at `starts`. `book` mustn't have it yet.
pub fn menu_warnings(
  book: Book,
  menu: Menu,
  starts: Moment,
  now: Moment,
  local: Zone,
) -> List<Text> {
  dropped_items(book.menu_as_published(starts), menu)
    + offered_again(book, menu, now)
    + still_to_come(book, starts, local)
}

// A file that was cut off between rows looks like a shorter menu, so its author has to be told.
fn dropped_items(menu: Menu, replacement: Menu) -> List<Text> {
  var lines = List<Text>()
  for name, _ in menu {
    if not replacement.has(name) { lines.push("dropped: {name}") }
  }

  lines
}

// An old file can end a recall by mistake, so its author has to be told.
fn offered_again(book: Book, menu: Menu, now: Moment) -> List<Text> {
  menu.filter_map((name, item) => {
    if item.is_available and book.is_withdrawn(name, now) { "offered again: {name}" } else { none }
  })
}

// These will replace a menu that takes over at `starts`, so its author has to be told.
fn still_to_come(book: Book, starts: Moment, local: Zone) -> List<Text> {
  book.waiting(starts).map(entry => "still to come: {scheduled_text(entry, local)}")
}

// Returns a line for each way in which a change may do less or more than its author expects. It
// has just been added to `book`.
pub fn change_warnings(book: Book, change: Change, now: Moment, local: Zone) -> List<Text> {
  first_covered = book.first_covered(change.scope, change.hours, now)
  covered = book.menu_with_withdrawals(first_covered)
    .filter((name, item) => change.scope.covers(name, item))

  var lines = held_prices(covered, change)
  lines.append(still_withdrawn(covered, change))
  lines.append(overlaps(book.changes, covered, change, local))
  for entry in book.waiting(first_covered) {
    if change.hours.has_ended(entry.starts) { continue }
    lines.append(held_prices(entry.menu, change, suffix: ", under menu #{entry.id}"))
  }

  lines
}

// Returns a line for each price from `change` that `menu` would hold at a bound.
fn held_prices(menu: Menu, change: Change, suffix: Str = "") -> List<Text> {
  menu.filter_map((name, item) => {
    if not change.scope.covers(name, item) { return none }
    asked = resolve.asked_price(change.effect, item.price)
    if item.min <= asked <= item.max { return none }
    (bound, price) = if asked < item.min { ("minimum", item.min) } else { ("maximum", item.max) }
    "{name} is held at head office's {bound} of {price}{suffix}"
  })
}

fn still_withdrawn(covered: Menu, change: Change) -> List<Text> {
  if change.effect is not :available { return [] }
  covered.filter_map((name, item) => {
    if item.is_available { return none }
    "{name} stays unavailable, since head office has withdrawn it"
  })
}

// Names the changes that beat `change` on a covered item, and then those that it beats. None of
// them has ended, since adding a change forgets those that have.
fn overlaps(changes: [Change], covered: Menu, change: Change, local: Zone) -> List<Text> {
  rivals = changes.filter(
    other => other.effect.aspect() == change.effect.aspect()
      and covered.any((name, item) => other.scope.covers(name, item))
  )
  var winners = List<Text>(), losers = List<Text>()
  for rival in rivals {
    if rival.outranks(change) {
      winners.push("a narrower change wins during its own hours: {change_text(rival, local)}")
    } else if change.outranks(rival) {
      losers.push("during its own hours, it overrides: {change_text(rival, local)}")
    }
  }

  winners + losers
}
