// What the daemon knows about the registers, and the least that it has to send them.
import json { Json }
import ./menu { Name }
import ./resolve { Listing, Listings }

// The register command's input. With `is_whole_menu`, any item that isn't in `set` is removed.
pub data Update { is_whole_menu: Bool, set: Listings, remove: List<Name> }

pub Update is Json { is_whole_menu as "whole_menu" }

pub fn Update.is_empty(self) -> Bool { @set.is_empty() and @remove.is_empty() }

// What a register shows for an item after this update. None means that it doesn't have the item.
pub spec fn Update.outcome(self, name: Name, before: Listing?) -> Listing? {
  if @set.has(name) { return @set.get(name) }
  if @is_whole_menu or @remove.has(name) { none } else { before }
}

// None of this is saved, since after a restart the registers could be showing anything.
pub type Registers {
  // The menu as of the last update that succeeded.
  confirmed: Listings? = none,
  // The items of the updates that have failed since, which may have been applied in part.
  in_doubt: Set<Name> = Set(),
}

pub spec fn Registers.are_unknown(self) -> Bool { @confirmed is none }

// This is false until an update succeeds, and again from when one fails.
pub fn Registers.are_confirmed(self) -> Bool { @confirmed is not none and @in_doubt.is_empty() }

pub spec fn Registers.may_show(self, name: Name, real: Listing?) -> Bool {
  confirmed = @confirmed else return true
  @in_doubt.has(name) or real == confirmed.get(name)
}

pub fn Registers.unknown() -> Registers {
  claim every name: Name, real: Listing? { result.may_show(name, real) }

  Registers {}
}

// What's known once the command has accepted the update that was planned for `wanted`.
pub fn Registers.showing(take wanted: Listings) -> Registers {
  claim every name: Name, real: Listing? {
    result.may_show(name, real) == (real == (old wanted).get(name))
  }

  Registers { confirmed: wanted }
}

pub fn Registers.plan(self, wanted: Listings) -> Update {
  // Whatever the registers may be showing now, they show exactly `wanted` afterward.
  claim every name: Name, real: Listing? {
    if @may_show(name, real) { result.outcome(name, real) == wanted.get(name) }
  }

  claim every name, listing in result.set { wanted.get(name) == listing }

  // Nothing is sent that the registers are known to have.
  claim result.is_whole_menu == (@confirmed is none)
  claim if @confirmed is some(confirmed) {
    every name: Name {
      if result.set.has(name) or result.remove.has(name) {
        @in_doubt.has(name) or confirmed.get(name) != wanted.get(name)
      }
    }
  }

  confirmed = @confirmed else return Update { is_whole_menu: true, set: wanted, remove: [] }
  Update {
    is_whole_menu: false,
    set: to_set(confirmed, @in_doubt, wanted),
    remove: to_remove(confirmed, @in_doubt, wanted),
  }
}

fn to_set(confirmed: Listings, in_doubt: Set<Name>, wanted: Listings) -> Listings {
  claim every name: Name {
    result.get(name)
      == if in_doubt.has(name) or confirmed.get(name) != wanted.get(name) {
        wanted.get(name)
      } else {
        none
      }
  }

  var set = copy wanted
  set.retain((name, listing) => in_doubt.has(name) or confirmed.get(name) != listing)
  set
}

fn to_remove(confirmed: Listings, in_doubt: Set<Name>, wanted: Listings) -> List<Name> {
  claim every name: Name {
    result.has(name) == ((confirmed.has(name) or in_doubt.has(name)) and not wanted.has(name))
  }

  var maybe_listed = copy in_doubt
  maybe_listed.extend(confirmed.keys())
  maybe_listed.keys().filter(name => not wanted.has(name))
}

pub fn Registers.record_failure(edit self, update: Update) {
  // Each item is allowed for, whether or not the command got as far as it.
  claim every name: Name, real: Listing? {
    if (old self).may_show(name, real) {
      @may_show(name, real) and @may_show(name, update.outcome(name, real))
    }
  }

  // No other item comes into doubt, so a retry still has only what may differ.
  claim every name: Name, real: Listing? {
    if not (update.is_whole_menu or update.set.has(name) or update.remove.has(name)) {
      @may_show(name, real) == (old self).may_show(name, real)
    }
  }

  if update.is_whole_menu { @confirmed = none }
  @in_doubt.extend(update.set.keys())
  @in_doubt.extend(update.remove)
}
