// Head office's withdrawals: how one begins, how long it lasts and what it does to a menu.
part of book

// A withdrawal takes no id, so this marks its place in the series. It's the highest id that had
// been given out by then, and a menu with a higher one was scheduled afterward.
pub type Cutoff = distinct Int

// A withdrawal has no time of its own, so a clock that's set back doesn't undo it.
pub fn Book.withdraw(edit self, name: Name, now: Moment) {
  claim succeeds
    == ((old @menu_as_published(now)).has(name)
      or any entry in old @scheduled { entry.starts > now and entry.menu.has(name) })
  claim if succeeds { @has_only_withdrawn(old self, name) } else { identical(self, old self) }

  // A refusal means that there's nothing to recall, now or later.
  claim every moment: Moment {
    if fails and now <= moment { not @menu_as_published(moment).has(name) }
  }

  // The item is then on sale at no moment, and no earlier withdrawal is undone.
  claim if succeeds { @never_offers(name) }
  claim every other: Name {
    if (old self).never_offers(other) { @never_offers(other) }
  }

  @require_menu()
  is_listed = @waiting(now).any(entry => entry.menu.has(name)) or @menu_as_published(now).has(name)
  if not is_listed { fail no_such_item(name) }

  @withdrawals[name] = Cutoff(@last_id)
}

// A withdrawal lasts until a menu takes over that came after it, and that offers the item.
pub fn Book.is_withdrawn(self, name: Name, moment: Moment) -> Bool {
  cutoff = @withdrawals.get(name) else return false
  not @scheduled.any(
    entry => entry.id > Int(cutoff) and entry.starts <= moment and says_yes(entry.menu, name)
  )
}

fn says_yes(menu: Menu, name: Name) -> Bool { menu.get(name)?.is_available else false }

// Returns the menu that a branch goes by at `moment`.
pub fn Book.menu_with_withdrawals(self, moment: Moment) -> Menu {
  // It's the one that was published, in the same order, but with `no` in each withdrawn item's row.
  spec published = @menu_as_published(moment)
  claim result.keys() == published.keys()
  claim every name, item in published {
    result.get(name)
      == Item { ..item, is_available: item.is_available and not @is_withdrawn(name, moment) }
  }

  var menu = copy @menu_as_published(moment)
  for name, _ in @withdrawals {
    invariant every other, item in published {
      menu[other].is_available
        == (item.is_available and (_rest.has(other) or not @is_withdrawn(other, moment)))
    }

    if @is_withdrawn(name, moment) { mark_withdrawn(edit menu, name) }
  }

  menu
}

fn mark_withdrawn(edit menu: Menu, name: Name) {
  if edit menu.get(name) is some(item) { item.is_available = false }
}

// This doesn't call `says_yes`, so that a slip there can't change the claims as well.
spec fn offers(menu: Menu, name: Name) -> Bool {
  menu.get(name) is some(item) and item.is_available
}

// Whether no menu offers this item, or else it's withdrawn and no later menu does.
pub spec fn Book.never_offers(self, name: Name) -> Bool {
  claim if result {
    every moment: Moment {
      @is_withdrawn(name, moment) or not offers(@menu_as_published(moment), name)
    }
  }

  if @withdrawals.get(name) is some(cutoff) {
    every entry in @scheduled { entry.id <= Int(cutoff) or not offers(entry.menu, name) }
  } else {
    not offers(@base_menu, name) and every entry in @scheduled { not offers(entry.menu, name) }
  }
}

// Whether this item is withdrawn at every moment, and all else is as it was.
pub spec fn Book.has_only_withdrawn(self, was: Book, withdrawn: Name) -> Bool {
  @changes == was.changes
    and @last_id == was.last_id
    and identical(@base_menu, was.base_menu)
    and identical(@scheduled, was.scheduled)
    and every name: Name, moment: Moment {
      @is_withdrawn(name, moment) == (name == withdrawn or was.is_withdrawn(name, moment))
    }
}

// Whether the withdrawals of the items that `menu` offers are over for good from `starts`, and the
// others last just as long as they did.
pub spec fn Book.has_ended_withdrawals(
  self,
  was: Book,
  menu: Menu,
  starts: Moment,
  now: Moment,
) -> Bool {
  every name: Name, moment: Moment {
    if now <= moment {
      @is_withdrawn(name, moment)
        == (was.is_withdrawn(name, moment) and not (starts <= moment and offers(menu, name)))
    }
  }
}
