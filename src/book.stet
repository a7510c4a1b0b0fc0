// All that the daemon has been told, which is all that it saves.
import json { Json }
import ./changes { Change, Effect, Scope }
import ./hours { Hours }
import ./menu { Item, Menu, Name, ScheduledMenu }
import ./refusal { refuse }

pub type Book {
  // The menu before any in `scheduled`. It's empty only until head office first publishes.
  pub readonly base_menu: Menu = Map(),
  // A menu stays here when its time comes, so taking over needs no save.
  pub readonly scheduled: List<ScheduledMenu> = [],
  // The withdrawn items, each with what `last_id` was then, so that a menu with a higher id is one
  // that was scheduled afterward. An item stays here when such a menu ends its withdrawal, so that
  // needs no save either.
  pub readonly withdrawals: Map<Name, Int> = Map(),
  pub readonly changes: List<Change> = [],
  pub readonly last_id: Int = 0,
}
  // An id is never used twice, and a newer change has a higher one.
  claim every change in @changes { change.id <= @last_id }
  claim every at in 1..@changes.size { @changes[at - 1].id < @changes[at].id }
  claim every method { @last_id >= old @last_id }
  // Scheduled menus take their ids from the same series, and are in order of time.
  // allow(slow-guard): it's tested once, at the start, and each entry has already cost a whole save
  claim every entry in @scheduled {
    entry.id <= @last_id and every change in @changes { change.id != entry.id }
  }
  // allow(slow-guard): as above
  claim every later in 0..@scheduled.size {
    every earlier in 0..later {
      @scheduled[earlier].starts < @scheduled[later].starts
        and @scheduled[earlier].id != @scheduled[later].id
    }
  }
  claim every entry in @scheduled { not entry.menu.is_empty() and not @base_menu.is_empty() }
  claim every _, last_id in @withdrawals { last_id <= @last_id }

pub Book is Json {
  is_saved = true
  base_menu as "menu"
}

// Book's claim compares only neighbors, so that it's quick to test when the book is loaded.
pub proof fn ids_are_unique(book: Book) {
  claim every newer in 0..book.changes.size {
    every older in 0..newer { book.changes[older].id < book.changes[newer].id }
  }
}

pub fn Book.new() -> Book { Book {} }

pub spec fn Book.has_same_menus(self, other: Book) -> Bool {
  identical(@base_menu, other.base_menu)
    and identical(@scheduled, other.scheduled)
    and identical(@withdrawals, other.withdrawals)
}

// Whether no menu takes over after `start`, up to and including `end`.
spec fn Book.has_no_takeover(self, start: Moment, end: Moment) -> Bool {
  every entry in @scheduled { not (start < entry.starts <= end) }
}

// Counts the scheduled menus whose time has come by `moment`.
fn Book.count_due(self, moment: Moment) -> Size {
  claim result <= @scheduled.size
  claim every at, entry in @scheduled { (at < result) == (entry.starts <= moment) }

  @scheduled.find_where(entry => entry.starts > moment) else @scheduled.size
}

// Returns the scheduled menu that's due at `moment`, or none if the base menu is.
pub fn Book.scheduled_at(self, moment: Moment) -> read ScheduledMenu? {
  @scheduled.get(@count_due(moment) - 1)
}

// Returns the menu that's due at `moment` as it was published, without any withdrawals.
pub fn Book.menu_as_published(self, moment: Moment) -> read Menu {
  // It's the one whose time came last, and so is never one whose time is still to come.
  claim if every entry in @scheduled { moment < entry.starts } { identical(result, @base_menu) }
  claim every entry in @scheduled {
    if entry.starts <= moment and @has_no_takeover(entry.starts, moment) {
      identical(result, entry.menu)
    }
  }

  claim result.is_empty() == @base_menu.is_empty()

  if @scheduled_at(moment) is some(entry) { entry.menu } else { @base_menu }
}

// This doesn't call `says_yes`, so that a slip there can't change the claims as well.
spec fn offers(menu: Menu, name: Name) -> Bool {
  menu.get(name) is some(item) and item.is_available
}

fn says_yes(menu: Menu, name: Name) -> Bool { menu.get(name)?.is_available else false }

// A withdrawal lasts until a menu takes over that came after it, and that offers the item.
pub fn Book.is_withdrawn(self, name: Name, moment: Moment) -> Bool {
  last_id = @withdrawals.get(name) else return false
  not @scheduled.any(
    entry => entry.id > last_id and entry.starts <= moment and says_yes(entry.menu, name)
  )
}

// Returns the menu that a branch goes by at `moment`.
pub fn Book.menu_with_withdrawals(self, moment: Moment) -> Menu {
  // It's the one that was published, in the same order, but with `no` in each withdrawn item's row.
  spec published = @menu_as_published(moment)
  claim result.keys() == published.keys()
  claim every name, item in published {
    result.get(name)
      == Item { ..item, is_available: item.is_available and not @is_withdrawn(name, moment) }
  }

  var menu = copy @menu_as_published(moment)
  for name, _ in @withdrawals {
    invariant every other, item in published {
      menu[other].is_available
        == (item.is_available and (_rest.has(other) or not @is_withdrawn(other, moment)))
    }

    if @is_withdrawn(name, moment) { mark_withdrawn(edit menu, name) }
  }

  menu
}

fn mark_withdrawn(edit menu: Menu, name: Name) {
  if edit menu.get(name) is some(item) { item.is_available = false }
}

// Whether the same menu is due at `moment`, with the same items withdrawn.
pub spec fn Book.has_same_menu_at(self, other: Book, moment: Moment) -> Bool {
  identical(@menu_as_published(moment), other.menu_as_published(moment)) and every name: Name {
    @is_withdrawn(name, moment) == other.is_withdrawn(name, moment)
  }
}

// Returns the menus that are still to come at `moment`, in order of time.
pub fn Book.waiting(self, moment: Moment) -> [ScheduledMenu] { @scheduled[@count_due(moment)..] }

// Whether `menu` is due from `starts` until the next takeover, and the rest of the future is as it
// was.
pub spec fn Book.has_gained(self, was: Book, menu: Menu, starts: Moment, now: Moment) -> Bool {
  every moment: Moment {
    if starts <= moment and was.has_no_takeover(starts, moment) {
      identical(@menu_as_published(moment), menu)
    } else {
      moment < now or identical(@menu_as_published(moment), was.menu_as_published(moment))
    }
  }
}

// Whether the withdrawals of the items that `menu` offers are over for good from `starts`, and the
// others last just as long as they did.
pub spec fn Book.has_ended_withdrawals(
  self,
  was: Book,
  menu: Menu,
  starts: Moment,
  now: Moment,
) -> Bool {
  every name: Name, moment: Moment {
    if now <= moment {
      @is_withdrawn(name, moment)
        == (was.is_withdrawn(name, moment) and not (starts <= moment and offers(menu, name)))
    }
  }
}

pub fn Book.publish(edit self, take menu: Menu, now: Moment) {
  claim @changes == old @changes
  claim fails == (old menu).is_empty()
  claim if succeeds {
    identical(@menu_as_published(now), old menu)
  } else {
    identical(self, old self)
  }

  claim if succeeds { @has_gained(old self, old menu, now, now) }
  claim if succeeds { @has_ended_withdrawals(old self, old menu, now, now) }

  check_items(menu)
  @withdrawals.retain((name, _) => not says_yes(menu, name))
  @replace_due_menus(menu, now)
}

// Makes `menu` the base, and forgets the menus whose time has come, with the withdrawals that they
// ended.
fn Book.replace_due_menus(edit self, take menu: Menu, now: Moment) {
  proved require not menu.is_empty()

  var lasting = copy @withdrawals
  lasting.retain((name, _) => @is_withdrawn(name, now))
  due = @count_due(now)
  @withdrawals = lasting
  @base_menu = menu
  @scheduled.remove_range(0, due)
}

// This also forgets the menus that have been replaced, so that the book doesn't grow forever.
pub fn Book.schedule(
  edit self,
  take menu: Menu,
  starts: Moment,
  author: Name,
  now: Moment,
) -> ScheduledMenu {
  require starts > now

  claim @changes == old @changes
  claim fails
    == ((old menu).is_empty()
      or (old @base_menu).is_empty()
      or any entry in old @scheduled { entry.starts == starts })
  claim if succeeds {
    identical(@menu_as_published(starts), old menu)
  } else {
    identical(self, old self)
  }

  claim if succeeds { @has_gained(old self, old menu, starts, now) }
  claim if succeeds { @has_ended_withdrawals(old self, old menu, starts, now) }
  claim if succeeds { result.id == @last_id and @last_id == old @last_id + 1 }

  check_items(menu)
  @require_menu()
  if @scheduled.first_where(entry => entry.starts == starts) is some(first) {
    fail refuse("menu #{first.id} is already scheduled for that time")
  }

  @replace_due_menus(@menu_as_published(now), now)
  position = @count_due(starts)
  @last_id += 1
  entry = ScheduledMenu { id: @last_id, menu, starts, author }
  @scheduled.insert(position, entry)
  entry
}

// Returns none if no menu with this id is waiting.
pub fn Book.cancel_menu(edit self, id: Int, now: Moment) -> ScheduledMenu? {
  claim @changes == old @changes and identical(@base_menu, old @base_menu)
  claim (result is not none)
    == any entry in old @scheduled { entry.id == id and entry.starts > now }
  claim if result is none {
    identical(self, old self)
  } else {
    identical(@scheduled, (old @scheduled).filter(entry => entry.id != id))
  }

  // A cancellation never brings back an older menu, or cuts a withdrawal short.
  claim @has_same_menu_at(old self, now)
  claim identical(@withdrawals, old @withdrawals)
  claim every name: Name, moment: Moment {
    if (old self).is_withdrawn(name, moment) { @is_withdrawn(name, moment) }
  }

  position = try @scheduled.find_where(entry => entry.id == id and entry.starts > now)
  @scheduled.remove(position)
}

// Whether no menu offers this item, or else it's withdrawn and no later menu does.
pub spec fn Book.never_offers(self, name: Name) -> Bool {
  claim if result {
    every moment: Moment {
      @is_withdrawn(name, moment) or not offers(@menu_as_published(moment), name)
    }
  }

  if @withdrawals.get(name) is some(last_id) {
    every entry in @scheduled { entry.id <= last_id or not offers(entry.menu, name) }
  } else {
    not offers(@base_menu, name) and every entry in @scheduled { not offers(entry.menu, name) }
  }
}

// Whether this item is withdrawn at every moment, and all else is as it was.
pub spec fn Book.has_only_withdrawn(self, was: Book, withdrawn: Name) -> Bool {
  @changes == was.changes
    and @last_id == was.last_id
    and identical(@base_menu, was.base_menu)
    and identical(@scheduled, was.scheduled)
    and every name: Name, moment: Moment {
      @is_withdrawn(name, moment) == (name == withdrawn or was.is_withdrawn(name, moment))
    }
}

// A withdrawal has no time of its own, so a clock that's set back doesn't undo it.
pub fn Book.withdraw(edit self, name: Name, now: Moment) {
  claim succeeds
    == ((old @menu_as_published(now)).has(name)
      or any entry in old @scheduled { entry.starts > now and entry.menu.has(name) })
  claim if succeeds { @has_only_withdrawn(old self, name) } else { identical(self, old self) }

  // A refusal means that there's nothing to recall, now or later.
  claim every moment: Moment {
    if fails and now <= moment { not @menu_as_published(moment).has(name) }
  }

  // The item is then on sale at no moment, and no earlier withdrawal is undone.
  claim if succeeds { @never_offers(name) }
  claim every other: Name {
    if (old self).never_offers(other) { @never_offers(other) }
  }

  @require_menu()
  if not @waiting(now).any(entry => entry.menu.has(name)) {
    check_scope(@menu_as_published(now), :item(name))
  }

  @withdrawals[name] = @last_id
}

pub fn Book.require_menu(self) {
  if @base_menu.is_empty() { fail refuse("head office hasn't published a menu yet") }
}

spec fn is_on_menu(scope: Scope, menu: Menu) -> Bool {
  any name, item in menu { scope.covers(name, item) }
}

spec fn is_in_bounds(effect: Effect, scope: Scope, menu: Menu) -> Bool {
  :price(price) = effect else return true
  every name, item in menu {
    if scope.covers(name, item) { item.min <= price <= item.max }
  }
}

spec fn has_time_left(hours: Hours, now: Moment) -> Bool {
  hours.ends is not some(end) or max(now, hours.starts else now) < end
}

// Returns the moment whose menu a new change is checked against. That's the first between its start
// and its end at which it covers an item, or else its start.
pub fn Book.first_covered(self, scope: Scope, hours: Hours, now: Moment) -> Moment {
  spec from = max(now, hours.starts else now)
  claim result == from
    or (result > from
      and not hours.has_ended(result)
      and is_on_menu(scope, @menu_as_published(result)))
  claim every moment: Moment {
    if from <= moment
        and not hours.has_ended(moment)
        and is_on_menu(scope, @menu_as_published(moment)) {
      result <= moment and is_on_menu(scope, @menu_as_published(result))
    }
  }

  start = max(now, hours.starts else now)
  if covers_an_item(scope, @menu_as_published(start)) { return start }
  first: read ScheduledMenu? = @waiting(start)
    .first_where(entry => not hours.has_ended(entry.starts) and covers_an_item(scope, entry.menu))
  first?.starts else start
}

fn covers_an_item(scope: Scope, menu: Menu) -> Bool {
  menu.any((name, item) => scope.covers(name, item))
}

// This also forgets the changes that have ended, so that the book doesn't grow forever.
pub fn Book.add_change(
  edit self,
  scope: Scope,
  effect: Effect,
  hours: Hours,
  author: Name,
  now: Moment,
) -> Change {
  claim @has_same_menus(old self)
  claim every change in old @changes { change.hours.has_ended(now) or @changes.has(change) }
  claim if succeeds { @changes.has(result) and result.id > old @last_id }
  claim if fails { identical(self, old self) }

  // The new change is the one that was asked for, and no other appears.
  claim if succeeds {
    result == Change { id: @last_id, scope, effect, hours, author }
  }

  claim if succeeds {
    @changes == (old @changes).filter(change => not change.hours.has_ended(now)) + [result]
  }

  // A fair change is never refused.
  spec stand_in = old @menu_as_published(@first_covered(scope, hours, now))
  claim succeeds
    == (is_on_menu(scope, stand_in)
      and is_in_bounds(effect, scope, stand_in)
      and has_time_left(hours, now))

  @require_menu()
  menu = @menu_as_published(@first_covered(scope, hours, now))
  check_scope(menu, scope)
  check_price(menu, scope, effect)
  check_hours(hours, now)

  proof ids_are_unique(self)
  @last_id += 1
  change = Change { id: @last_id, scope, effect, hours, author }
  @changes.retain(other => not other.hours.has_ended(now))
  @changes.push(change)
  change
}

pub fn Book.cancel_change(edit self, id: Int, now: Moment) -> Change {
  claim @has_same_menus(old self)
  claim @changes
    == if succeeds { (old @changes).filter(change => change.id != id) } else { old @changes }

  // The one change that's removed is the one that's named in the reply.
  claim succeeds
    == any change in old @changes { change.id == id and not change.hours.has_ended(now) }
  claim if succeeds { result.id == id and (old @changes).has(result) }
  claim if succeeds {
    every change in old @changes { change == result or @changes.has(change) }
  }

  proof ids_are_unique(self)
  canceled = copy (@changes.first_where(
    change => change.id == id and not change.hours.has_ended(now)
  ) else fail refuse("there's no change {id}, or it's already over"))
  @changes.retain(change => change.id != id)
  canceled
}

fn check_items(menu: Menu) {
  if menu.is_empty() { fail refuse("the menu has no items") }
}

fn check_scope(menu: Menu, scope: Scope) {
  match scope {
    :all => {}
    :item(name) => if not menu.has(name) { fail refuse("the menu has no item named {name}") }
    :category(name) => if not menu.any((_, item) => item.category == name) {
      fail refuse("the menu has no category named {name}")
    }
  }
}

// A named price that's out of bounds is probably a slip, so it's refused and not quietly moved.
fn check_price(menu: Menu, scope: Scope, effect: Effect) {
  :price(price) = effect else return
  for name, item in menu {
    if scope.covers(name, item) and not (item.min <= price <= item.max) {
      fail refuse("{name} has to cost from {item.min} to {item.max}")
    }
  }
}

fn check_hours(hours: Hours, now: Moment) {
  if hours.has_ended(now) { fail refuse("those hours are already over") }
  if hours.starts is some(start) and hours.has_ended(start) {
    fail refuse("a change has to end after it starts")
  }
}
