// All that the daemon has been told, which is all that it saves.
part book/menus, book/withdrawals, book/branch_changes

import json { Json }
import ./changes { Change, Effect, Scope }
import ./hours { Hours }
import ./menu { Item, Menu, Name, ScheduledMenu }
import ./refusal { no_such_item, refuse }

pub type Book {
  // The menu before any in `scheduled`. It's empty only until head office first publishes.
  pub readonly base_menu: Menu = Map(),
  // A menu stays here when its time comes, so taking over needs no save.
  pub readonly scheduled: List<ScheduledMenu> = [],
  // An item stays here when a scheduled menu ends its withdrawal, so that needs no save either.
  pub readonly withdrawals: Map<Name, Cutoff> = Map(),
  pub readonly changes: List<Change> = [],
  pub readonly last_id: Int = 0,
}
  // An id is never used twice, and a newer change has a higher one.
  claim every change in @changes { change.id <= @last_id }
  claim every at in 1..@changes.size { @changes[at - 1].id < @changes[at].id }
  claim every method { @last_id >= old @last_id }
  // Scheduled menus take their ids from the same series, and are in order of time.
  // allow(slow-guard): it's tested once, at the start, and each entry has already cost a whole save
  claim every entry in @scheduled {
    entry.id <= @last_id and every change in @changes { change.id != entry.id }
  }
  // allow(slow-guard): as above
  claim every later in 0..@scheduled.size {
    every earlier in 0..later {
      @scheduled[earlier].starts < @scheduled[later].starts
        and @scheduled[earlier].id != @scheduled[later].id
    }
  }
  claim every entry in @scheduled { not entry.menu.is_empty() and not @base_menu.is_empty() }
  claim every _, cutoff in @withdrawals { Int(cutoff) <= @last_id }

pub Book is Json {
  is_saved = true
  base_menu as "menu"
}

pub fn Book.new() -> Book { Book {} }

pub spec fn Book.has_same_menus_and_withdrawals(self, other: Book) -> Bool {
  identical(@base_menu, other.base_menu)
    and identical(@scheduled, other.scheduled)
    and identical(@withdrawals, other.withdrawals)
}

// Whether the same menu is due at `moment`, with the same items withdrawn.
pub spec fn Book.has_same_menu_and_withdrawals_at(self, other: Book, moment: Moment) -> Bool {
  identical(@menu_as_published(moment), other.menu_as_published(moment)) and every name: Name {
    @is_withdrawn(name, moment) == other.is_withdrawn(name, moment)
  }
}
