// Adding and canceling a branch's changes.
part of book

// This also forgets the changes that have ended, so that the book doesn't grow forever.
pub fn Book.add_change(
  edit self,
  scope: Scope,
  effect: Effect,
  hours: Hours,
  author: Name,
  now: Moment,
) -> Change {
  claim @has_same_menus_and_withdrawals(old self)
  claim every change in old @changes { change.hours.has_ended(now) or @changes.has(change) }
  claim if succeeds { @changes.has(result) and result.id > old @last_id }
  claim if fails { identical(self, old self) }

  // The new change is the one that was asked for, and no other appears.
  claim if succeeds {
    result == Change { id: @last_id, scope, effect, hours, author }
  }

  claim if succeeds {
    @changes == (old @changes).filter(change => not change.hours.has_ended(now)) + [result]
  }

  // A fair change is never refused.
  spec stand_in = old @menu_as_published(@first_covered(scope, hours, now))
  claim succeeds
    == (is_on_menu(scope, stand_in)
      and is_in_bounds(effect, scope, stand_in)
      and has_time_left(hours, now))

  @require_menu()
  menu = @menu_as_published(@first_covered(scope, hours, now))
  check_scope(menu, scope)
  check_price(menu, scope, effect)
  check_hours(hours, now)

  proof ids_are_unique(self)
  @last_id += 1
  change = Change { id: @last_id, scope, effect, hours, author }
  @changes.retain(other => not other.hours.has_ended(now))
  @changes.push(change)
  change
}

// Returns the moment whose menu a new change is checked against. That's the first between its start
// and its end at which it covers an item, or else its start.
pub fn Book.first_covered(self, scope: Scope, hours: Hours, now: Moment) -> Moment {
  spec from = max(now, hours.starts else now)
  claim result == from
    or (result > from
      and not hours.has_ended(result)
      and is_on_menu(scope, @menu_as_published(result)))
  claim every moment: Moment {
    if from <= moment
        and not hours.has_ended(moment)
        and is_on_menu(scope, @menu_as_published(moment)) {
      result <= moment and is_on_menu(scope, @menu_as_published(result))
    }
  }

  start = max(now, hours.starts else now)
  if covers_an_item(scope, @menu_as_published(start)) { return start }
  first: read ScheduledMenu? = @waiting(start)
    .first_where(entry => not hours.has_ended(entry.starts) and covers_an_item(scope, entry.menu))
  first?.starts else start
}

fn covers_an_item(scope: Scope, menu: Menu) -> Bool {
  menu.any((name, item) => scope.covers(name, item))
}

fn check_scope(menu: Menu, scope: Scope) {
  match scope {
    :all => {}
    :item(name) => if not menu.has(name) { fail no_such_item(name) }
    :category(name) => if not menu.any((_, item) => item.category == name) {
      fail refuse("the menu has no category named {name}")
    }
  }
}

// A named price that's out of bounds is probably a slip, so it's refused and not quietly moved.
fn check_price(menu: Menu, scope: Scope, effect: Effect) {
  :price(price) = effect else return
  for name, item in menu {
    if scope.covers(name, item) and not (item.min <= price <= item.max) {
      fail refuse("{name} has to cost from {item.min} to {item.max}")
    }
  }
}

fn check_hours(hours: Hours, now: Moment) {
  if hours.has_ended(now) { fail refuse("those hours are already over") }
  if hours.starts is some(start) and hours.has_ended(start) {
    fail refuse("a change has to end after it starts")
  }
}

pub fn Book.cancel_change(edit self, id: Int, now: Moment) -> Change {
  claim @has_same_menus_and_withdrawals(old self)
  claim @changes
    == if succeeds { (old @changes).filter(change => change.id != id) } else { old @changes }

  // The one change that's removed is the one that's named in the reply.
  claim succeeds
    == any change in old @changes { change.id == id and not change.hours.has_ended(now) }
  claim if succeeds { result.id == id and (old @changes).has(result) }
  claim if succeeds {
    every change in old @changes { change == result or @changes.has(change) }
  }

  proof ids_are_unique(self)
  canceled = copy (@changes.first_where(
    change => change.id == id and not change.hours.has_ended(now)
  ) else fail refuse("there's no change {id}, or it's already over"))
  @changes.retain(change => change.id != id)
  canceled
}

spec fn is_on_menu(scope: Scope, menu: Menu) -> Bool {
  any name, item in menu { scope.covers(name, item) }
}

spec fn is_in_bounds(effect: Effect, scope: Scope, menu: Menu) -> Bool {
  :price(price) = effect else return true
  every name, item in menu {
    if scope.covers(name, item) { item.min <= price <= item.max }
  }
}

spec fn has_time_left(hours: Hours, now: Moment) -> Bool {
  hours.ends is not some(end) or max(now, hours.starts else now) < end
}

// Book's claim compares only neighbors, so that it's quick to test when the book is loaded.
pub proof fn ids_are_unique(book: Book) {
  claim every newer in 0..book.changes.size {
    every older in 0..newer { book.changes[older].id < book.changes[newer].id }
  }
}
