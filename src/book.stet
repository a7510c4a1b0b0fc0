// All that the daemon has been told, which is all that it saves.
import json { Json }
import ./changes { Change, Effect, Scope }
import ./hours { Hours }
import ./menu { Item, Menu, Name, ScheduledMenu }
import ./refusal { refuse }

pub type Book {
  // The menu before any in `scheduled`. It's empty only until head office first publishes.
  pub readonly base_menu: Menu = Map(),
  // A menu stays here when its time comes, so taking over needs no save.
  pub readonly scheduled: List<ScheduledMenu> = [],
  pub readonly changes: List<Change> = [],
  pub readonly last_id: Int = 0,
}
  // An id is never used twice, and a newer change has a higher one.
  claim every change in @changes { change.id <= @last_id }
  claim every at in 1..@changes.size { @changes[at - 1].id < @changes[at].id }
  claim every method { @last_id >= old @last_id }
  // Scheduled menus take their ids from the same series, and are in order of time.
  // allow(slow-guard): it's tested once, at the start, and each entry has already cost a whole save
  claim every entry in @scheduled {
    entry.id <= @last_id and every change in @changes { change.id != entry.id }
  }
  // allow(slow-guard): as above
  claim every later in 0..@scheduled.size {
    every earlier in 0..later {
      @scheduled[earlier].starts < @scheduled[later].starts
        and @scheduled[earlier].id != @scheduled[later].id
    }
  }
  claim every entry in @scheduled { not entry.menu.is_empty() and not @base_menu.is_empty() }

pub Book is Json {
  is_saved = true
  base_menu as "menu"
}

// Book's claim compares only neighbors, so that it's quick to test when the book is loaded.
pub proof fn ids_are_unique(book: Book) {
  claim every newer in 0..book.changes.size {
    every older in 0..newer { book.changes[older].id < book.changes[newer].id }
  }
}

pub fn Book.new() -> Book { Book {} }

pub spec fn Book.has_same_menus(self, other: Book) -> Bool {
  identical(@base_menu, other.base_menu) and identical(@scheduled, other.scheduled)
}

// Whether no menu takes over after `start`, up to and including `end`.
spec fn Book.has_no_takeover(self, start: Moment, end: Moment) -> Bool {
  every entry in @scheduled { not (start < entry.starts <= end) }
}

// Counts the scheduled menus whose time has come by `moment`.
fn Book.count_due(self, moment: Moment) -> Size {
  claim result <= @scheduled.size
  claim every at, entry in @scheduled { (at < result) == (entry.starts <= moment) }

  @scheduled.find_where(entry => entry.starts > moment) else @scheduled.size
}

// Returns the scheduled menu that's due at `moment`, or none if the base menu is.
pub fn Book.scheduled_at(self, moment: Moment) -> read ScheduledMenu? {
  @scheduled.get(@count_due(moment) - 1)
}

// Returns head office's menu as of `moment`.
pub fn Book.menu_at(self, moment: Moment) -> read Menu {
  // It's the one whose time came last, and so is never one whose time is still to come.
  claim if every entry in @scheduled { moment < entry.starts } { identical(result, @base_menu) }
  claim every entry in @scheduled {
    if entry.starts <= moment and @has_no_takeover(entry.starts, moment) {
      identical(result, entry.menu)
    }
  }

  claim result.is_empty() == @base_menu.is_empty()

  if @scheduled_at(moment) is some(entry) { entry.menu } else { @base_menu }
}

// Returns the menus that are still to come at `moment`, in order of time.
pub fn Book.waiting(self, moment: Moment) -> [ScheduledMenu] { @scheduled[@count_due(moment)..] }

// Whether `menu` is due from `starts` until the next takeover, and the rest of the future is as it
// was.
pub spec fn Book.has_gained(self, was: Book, menu: Menu, starts: Moment, now: Moment) -> Bool {
  every moment: Moment {
    if starts <= moment and was.has_no_takeover(starts, moment) {
      identical(@menu_at(moment), menu)
    } else {
      moment < now or identical(@menu_at(moment), was.menu_at(moment))
    }
  }
}

pub fn Book.publish(edit self, take menu: Menu, now: Moment) {
  claim @changes == old @changes
  claim fails == (old menu).is_empty()
  claim if succeeds { identical(@menu_at(now), old menu) } else { identical(self, old self) }
  claim if succeeds { @has_gained(old self, old menu, now, now) }

  check_items(menu)
  due = @count_due(now)
  @base_menu = menu
  @scheduled.remove_range(0, due)
}

// This also forgets the menus that have been replaced, so that the book doesn't grow forever.
pub fn Book.schedule(
  edit self,
  take menu: Menu,
  starts: Moment,
  author: Name,
  now: Moment,
) -> ScheduledMenu {
  require starts > now

  claim @changes == old @changes
  claim fails
    == ((old menu).is_empty()
      or (old @base_menu).is_empty()
      or any entry in old @scheduled { entry.starts == starts })
  claim if succeeds { identical(@menu_at(starts), old menu) } else { identical(self, old self) }
  claim if succeeds { @has_gained(old self, old menu, starts, now) }
  claim if succeeds { result.id == @last_id and @last_id == old @last_id + 1 }

  check_items(menu)
  @require_menu()
  if @scheduled.first_where(entry => entry.starts == starts) is some(first) {
    fail refuse("menu #{first.id} is already scheduled for that time")
  }

  @publish(@menu_at(now), now)
  position = @count_due(starts)
  @last_id += 1
  entry = ScheduledMenu { id: @last_id, menu, starts, author }
  @scheduled.insert(position, entry)
  entry
}

// Returns none if no menu with this id is waiting.
pub fn Book.cancel_menu(edit self, id: Int, now: Moment) -> ScheduledMenu? {
  claim @changes == old @changes and identical(@base_menu, old @base_menu)
  claim (result is not none)
    == any entry in old @scheduled { entry.id == id and entry.starts > now }
  claim if result is none {
    identical(self, old self)
  } else {
    identical(@scheduled, (old @scheduled).filter(entry => entry.id != id))
  }

  // A cancellation never brings back an older menu.
  claim identical(@menu_at(now), old @menu_at(now))

  position = try @scheduled.find_where(entry => entry.id == id and entry.starts > now)
  @scheduled.remove(position)
}

spec fn offers(menu: Menu, name: Name) -> Bool {
  menu.get(name) is some(item) and item.is_available
}

pub spec fn Book.never_offers(self, name: Name) -> Bool {
  claim if result {
    every moment: Moment { not offers(@menu_at(moment), name) }
  }

  not offers(@base_menu, name) and every entry in @scheduled { not offers(entry.menu, name) }
}

// Whether `menu` is `was`, in the same order, but with `no` in that item's row if it has one.
spec fn is_marked(menu: Menu, was: Menu, withdrawn: Name) -> Bool {
  menu.keys() == was.keys() and every name, item in was {
    menu.get(name) == Item { ..item, is_available: item.is_available and name != withdrawn }
  }
}

// Whether this item is marked in every menu, and all else is as it was.
pub spec fn Book.has_only_withdrawn(self, was: Book, name: Name) -> Bool {
  @changes == was.changes
    and @last_id == was.last_id
    and is_marked(@base_menu, was.base_menu, name)
    and @scheduled.size == was.scheduled.size
    and every at, entry in @scheduled {
      identical(entry, ScheduledMenu { ..was.scheduled[at], menu: entry.menu })
        and is_marked(entry.menu, was.scheduled[at].menu, name)
    }
}

// This marks every menu, so that neither a waiting one nor a clock that's set back undoes a recall.
pub fn Book.withdraw(edit self, name: Name, now: Moment) {
  claim succeeds
    == ((old @menu_at(now)).has(name)
      or any entry in old @scheduled { entry.starts > now and entry.menu.has(name) })
  claim if succeeds { @has_only_withdrawn(old self, name) } else { identical(self, old self) }

  // A refusal means that there's nothing to recall, now or later.
  claim every moment: Moment {
    if fails and now <= moment { not @menu_at(moment).has(name) }
  }

  // The item is then on sale at no moment, and no earlier withdrawal is undone.
  claim if succeeds { @never_offers(name) }
  claim every other: Name {
    if (old self).never_offers(other) { @never_offers(other) }
  }

  @require_menu()
  if not @waiting(now).any(entry => entry.menu.has(name)) {
    check_scope(@menu_at(now), :item(name))
  }

  mark_withdrawn(edit @base_menu, name)
  for edit entry in @scheduled { mark_withdrawn(edit entry.menu, name) }
}

fn mark_withdrawn(edit menu: Menu, name: Name) {
  if edit menu.get(name) is some(item) { item.is_available = false }
}

pub fn Book.require_menu(self) {
  if @base_menu.is_empty() { fail refuse("head office hasn't published a menu yet") }
}

spec fn is_on_menu(scope: Scope, menu: Menu) -> Bool {
  any name, item in menu { scope.covers(name, item) }
}

spec fn is_in_bounds(effect: Effect, scope: Scope, menu: Menu) -> Bool {
  :price(price) = effect else return true
  every name, item in menu {
    if scope.covers(name, item) { item.min <= price <= item.max }
  }
}

spec fn has_time_left(hours: Hours, now: Moment) -> Bool {
  hours.ends is not some(end) or max(now, hours.starts else now) < end
}

// Returns the moment whose menu a new change is checked against. That's the first between its start
// and its end at which it covers an item, or else its start.
pub fn Book.first_covered(self, scope: Scope, hours: Hours, now: Moment) -> Moment {
  spec from = max(now, hours.starts else now)
  claim result == from
    or (result > from and not hours.has_ended(result) and is_on_menu(scope, @menu_at(result)))
  claim every moment: Moment {
    if from <= moment and not hours.has_ended(moment) and is_on_menu(scope, @menu_at(moment)) {
      result <= moment and is_on_menu(scope, @menu_at(result))
    }
  }

  start = max(now, hours.starts else now)
  if covers_an_item(scope, @menu_at(start)) { return start }
  first: read ScheduledMenu? = @waiting(start)
    .first_where(entry => not hours.has_ended(entry.starts) and covers_an_item(scope, entry.menu))
  first?.starts else start
}

fn covers_an_item(scope: Scope, menu: Menu) -> Bool {
  menu.any((name, item) => scope.covers(name, item))
}

// This also forgets the changes that have ended, so that the book doesn't grow forever.
pub fn Book.add(
  edit self,
  scope: Scope,
  effect: Effect,
  hours: Hours,
  author: Name,
  now: Moment,
) -> Change {
  claim @has_same_menus(old self)
  claim every change in old @changes { change.hours.has_ended(now) or @changes.has(change) }
  claim if succeeds { @changes.has(result) and result.id > old @last_id }
  claim if fails { identical(self, old self) }

  // The new change is the one that was asked for, and no other appears.
  claim if succeeds {
    result == Change { id: @last_id, scope, effect, hours, author }
  }

  claim if succeeds {
    @changes == (old @changes).filter(change => not change.hours.has_ended(now)) + [result]
  }

  // A fair change is never refused.
  spec stand_in = old @menu_at(@first_covered(scope, hours, now))
  claim succeeds
    == (is_on_menu(scope, stand_in)
      and is_in_bounds(effect, scope, stand_in)
      and has_time_left(hours, now))

  @require_menu()
  menu = @menu_at(@first_covered(scope, hours, now))
  check_scope(menu, scope)
  check_price(menu, scope, effect)
  check_hours(hours, now)

  proof ids_are_unique(self)
  @last_id += 1
  change = Change { id: @last_id, scope, effect, hours, author }
  @changes.retain(other => not other.hours.has_ended(now))
  @changes.push(change)
  change
}

pub fn Book.cancel(edit self, id: Int, now: Moment) -> Change {
  claim @has_same_menus(old self)
  claim @changes
    == if succeeds { (old @changes).filter(change => change.id != id) } else { old @changes }

  // The one change that's removed is the one that's named in the reply.
  claim succeeds
    == any change in old @changes { change.id == id and not change.hours.has_ended(now) }
  claim if succeeds { result.id == id and (old @changes).has(result) }
  claim if succeeds {
    every change in old @changes { change == result or @changes.has(change) }
  }

  proof ids_are_unique(self)
  canceled = copy (@changes.first_where(
    change => change.id == id and not change.hours.has_ended(now)
  ) else fail refuse("there's no change {id}, or it's already over"))
  @changes.retain(change => change.id != id)
  canceled
}

fn check_items(menu: Menu) {
  if menu.is_empty() { fail refuse("the menu has no items") }
}

fn check_scope(menu: Menu, scope: Scope) {
  match scope {
    :all => {}
    :item(name) => if not menu.has(name) { fail refuse("the menu has no item named {name}") }
    :category(name) => if not menu.any((_, item) => item.category == name) {
      fail refuse("the menu has no category named {name}")
    }
  }
}

// A named price that's out of bounds is probably a slip, so it's refused and not quietly moved.
fn check_price(menu: Menu, scope: Scope, effect: Effect) {
  :price(price) = effect else return
  for name, item in menu {
    if scope.covers(name, item) and not (item.min <= price <= item.max) {
      fail refuse("{name} has to cost from {item.min} to {item.max}")
    }
  }
}

fn check_hours(hours: Hours, now: Moment) {
  if hours.has_ended(now) { fail refuse("those hours are already over") }
  if hours.starts is some(start) and hours.has_ended(start) {
    fail refuse("a change has to end after it starts")
  }
}
