// Head office's menus as they were published: which one is due, and those that are waiting.
part of book

pub fn Book.require_menu(self) {
  if @base_menu.is_empty() { fail refuse("head office hasn't published a menu yet") }
}

// Counts the scheduled menus whose time has come by `moment`.
fn Book.count_due(self, moment: Moment) -> Size {
  claim result <= @scheduled.size
  claim every at, entry in @scheduled { (at < result) == (entry.starts <= moment) }

  @scheduled.find_where(entry => entry.starts > moment) else @scheduled.size
}

// Returns the scheduled menu that's due at `moment`, or none if the base menu is.
pub fn Book.scheduled_at(self, moment: Moment) -> read ScheduledMenu? {
  @scheduled.get(@count_due(moment) - 1)
}

// Returns the menus that are still to come at `moment`, in order of time.
pub fn Book.waiting(self, moment: Moment) -> [ScheduledMenu] { @scheduled[@count_due(moment)..] }

// Whether no menu takes over after `start`, up to and including `end`.
spec fn Book.has_no_takeover(self, start: Moment, end: Moment) -> Bool {
  every entry in @scheduled { not (start < entry.starts <= end) }
}

// Returns the menu that's due at `moment` as it was published, without any withdrawals.
pub fn Book.menu_as_published(self, moment: Moment) -> read Menu {
  // It's the one whose time came last, and so is never one whose time is still to come.
  claim if every entry in @scheduled { moment < entry.starts } { identical(result, @base_menu) }
  claim every entry in @scheduled {
    if entry.starts <= moment and @has_no_takeover(entry.starts, moment) {
      identical(result, entry.menu)
    }
  }

  claim result.is_empty() == @base_menu.is_empty()

  if @scheduled_at(moment) is some(entry) { entry.menu } else { @base_menu }
}

// Whether `menu` is due from `starts` until the next takeover, and the rest of the future is as it
// was.
pub spec fn Book.has_gained(self, was: Book, menu: Menu, starts: Moment, now: Moment) -> Bool {
  every moment: Moment {
    if starts <= moment and was.has_no_takeover(starts, moment) {
      identical(@menu_as_published(moment), menu)
    } else {
      moment < now or identical(@menu_as_published(moment), was.menu_as_published(moment))
    }
  }
}

pub fn Book.publish(edit self, take menu: Menu, now: Moment) {
  claim @changes == old @changes
  claim fails == (old menu).is_empty()
  claim if succeeds {
    identical(@menu_as_published(now), old menu)
  } else {
    identical(self, old self)
  }

  claim if succeeds { @has_gained(old self, old menu, now, now) }
  claim if succeeds { @has_ended_withdrawals(old self, old menu, now, now) }

  check_items(menu)
  @withdrawals.retain((name, _) => not says_yes(menu, name))
  @replace_due_menus(menu, now)
}

// This also forgets the menus that have been replaced, so that the book doesn't grow forever.
pub fn Book.schedule(
  edit self,
  take menu: Menu,
  starts: Moment,
  author: Name,
  now: Moment,
) -> ScheduledMenu {
  require starts > now

  claim @changes == old @changes
  claim fails
    == ((old menu).is_empty()
      or (old @base_menu).is_empty()
      or any entry in old @scheduled { entry.starts == starts })
  claim if succeeds {
    identical(@menu_as_published(starts), old menu)
  } else {
    identical(self, old self)
  }

  claim if succeeds { @has_gained(old self, old menu, starts, now) }
  claim if succeeds { @has_ended_withdrawals(old self, old menu, starts, now) }
  claim if succeeds { result.id == @last_id and @last_id == old @last_id + 1 }

  check_items(menu)
  @require_menu()
  if @scheduled.first_where(entry => entry.starts == starts) is some(first) {
    fail refuse("menu #{first.id} is already scheduled for that time")
  }

  @replace_due_menus(@menu_as_published(now), now)
  position = @count_due(starts)
  @last_id += 1
  entry = ScheduledMenu { id: @last_id, menu, starts, author }
  @scheduled.insert(position, entry)
  entry
}

fn check_items(menu: Menu) {
  if menu.is_empty() { fail refuse("the menu has no items") }
}

// Makes `menu` the base, and forgets the menus whose time has come, with the withdrawals that they
// ended.
fn Book.replace_due_menus(edit self, take menu: Menu, now: Moment) {
  proved require not menu.is_empty()

  var lasting = copy @withdrawals
  lasting.retain((name, _) => @is_withdrawn(name, now))
  due = @count_due(now)
  @withdrawals = lasting
  @base_menu = menu
  @scheduled.remove_range(0, due)
}

// Returns none if no menu with this id is waiting.
pub fn Book.cancel_menu(edit self, id: Int, now: Moment) -> ScheduledMenu? {
  claim @changes == old @changes and identical(@base_menu, old @base_menu)
  claim (result is not none)
    == any entry in old @scheduled { entry.id == id and entry.starts > now }
  claim if result is none {
    identical(self, old self)
  } else {
    identical(@scheduled, (old @scheduled).filter(entry => entry.id != id))
  }

  // A cancellation never brings back an older menu, or cuts a withdrawal short.
  claim @has_same_menu_and_withdrawals_at(old self, now)
  claim identical(@withdrawals, old @withdrawals)
  claim every name: Name, moment: Moment {
    if (old self).is_withdrawn(name, moment) { @is_withdrawn(name, moment) }
  }

  position = try @scheduled.find_where(entry => entry.id == id and entry.starts > now)
  @scheduled.remove(position)
}
