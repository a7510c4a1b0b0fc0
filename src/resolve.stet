// Works out the menu for any moment, from head office's menu and the changes alone.
import json { Json }
import zone { Zone }
import ./changes { Aspect, Change, Effect }
import ./hours { Instant }
import ./menu { Item, Menu, Money, Name, Price }

// What the registers show for one item.
pub data Listing { price: Price, is_available: Bool }

pub Listing is Json { is_available as "available" }

pub type Listings = Map<Name, Listing>

pub fn in_force(changes: [Change], at: Instant) -> List<Change> {
  claim every change in result { changes.has(change) and change.hours.include(at) }
  claim every change in changes {
    if change.hours.include(at) { result.has(change) }
  }

  changes.filter(change => change.hours.include(at))
}

pub fn competes(change: Change, aspect: Aspect, name: Str, item: Item) -> Bool {
  claim result == (change.scope.covers(name, item) and aspect == change.effect.aspect())

  change.effect.aspect() == aspect and change.scope.covers(name, item)
}

// Returns the position of the change that decides one aspect of an item, if any does.
pub fn find_winner(active: [Change], aspect: Aspect, name: Str, item: Item) -> Size? {
  claim (result is none) == every change in active { not competes(change, aspect, name, item) }
  claim if result is some(at) {
    at < active.size and competes(active[at], aspect, name, item)
  }

  claim if result is some(at) {
    every other in active {
      if competes(other, aspect, name, item) { not other.outranks(active[at]) }
    }
  }

  var winner: Size? = none
  for at, change in active {
    if not competes(change, aspect, name, item) { continue }
    if winner is some(best) and not change.outranks(active[best]) { continue }
    winner = at
  }

  winner
}

// Returns the price that an effect asks for, before the bounds. It may be negative.
pub fn asked_price(effect: Effect, list_price: Price) -> Money {
  claim if effect is :price(price) { result == price }
  claim if effect is :amount_off(amount) { result + amount == list_price }

  // A customer gets at least the advertised discount, and less than a cent more.
  claim if effect is :percent_off(percent) {
    0 <= list_price.units * (10_000 - percent.units) - result.units * 10_000 < 10_000
  }

  match effect {
    :price(price) => price
    :amount_off(amount) => list_price - amount
    :percent_off(percent) => list_price.mul_div(10_000 - percent.units, 10_000, :down) else never
    :sold_out | :available => list_price
  }
}

// This doesn't call `Scope.covers`, so that a slip there can't change the claims as well.
spec fn is_meant_for(change: Change, name: Str, item: Item) -> Bool {
  (change.scope is not :item(named) or named == name)
    and (change.scope is not :category(category) or category == item.category)
}

pub fn listing(name: Str, item: Item, active: [Change]) -> Listing {
  spec price_winner = find_winner(active, :price, name, item)
  spec availability_winner = find_winner(active, :availability, name, item)

  claim item.min <= result.price <= item.max
  claim if price_winner is none { result.price == item.price }
  claim if price_winner is some(at) {
    result.price == max(item.min, min(item.max, asked_price(active[at].effect, item.price)))
  }

  // Only a change that names a price can make a customer pay more than head office asks.
  claim result.price <= item.price or any change in active { change.effect is :price(_) }
  claim result.is_available
    == (item.is_available
      and not (availability_winner is some(at) and active[at].effect is :sold_out))

  // An item isn't repriced or sold out by a change that was meant for something else.
  claim result.price == item.price or any change in active {
    is_meant_for(change, name, item) and change.effect is not :sold_out | :available
  }

  claim result.is_available == item.is_available or any change in active {
    is_meant_for(change, name, item) and change.effect is :sold_out
  }

  // What's sold out isn't on sale, unless someone has made an exception for it.
  claim if any change in active {
    is_meant_for(change, name, item) and change.effect is :sold_out
  } {
    not result.is_available or any change in active {
      is_meant_for(change, name, item) and change.effect is :available
    }
  }

  price: Price = if find_winner(active, :price, name, item) is some(at) {
    asked_price(active[at].effect, item.price).clamp(item.min, item.max)
  } else {
    item.price
  }

  is_sold_out =
    find_winner(active, :availability, name, item) is some(at) and active[at].effect is :sold_out
  Listing { price, is_available: item.is_available and not is_sold_out }
}

pub fn listings(menu: Menu, changes: [Change], at: Instant) -> Listings {
  claim every name, _ in result { menu.has(name) }
  claim every name, item in menu {
    result.get(name) == listing(name, item, in_force(changes, at))
  }

  claim every name, shown in result { menu[name].min <= shown.price <= menu[name].max }
  claim every name, shown in result { menu[name].is_available or not shown.is_available }

  active = in_force(changes, at)
  var all = Map<Name, Listing>()
  for name, item in menu { all[name] = listing(name, item, active) }
  all
}

// Outside its hours, it's as if a change had never been made.
pub proof fn leaves_no_trace(older: [Change], change: Change, newer: [Change], at: Instant) {
  require older.size + newer.size < 1 << 40, not change.hours.include(at)

  claim in_force(older + [change] + newer, at) == in_force(older + newer, at)
}

// Returns how long it is until any change may next begin or end, if the clocks aren't changed.
pub fn time_to_boundary(changes: [Change], now: Instant) -> Duration {
  claim result > 0s
  claim every change in changes { result <= change.hours.time_to_boundary(now) }

  var soonest = forever
  for change in changes { soonest = min(soonest, change.hours.time_to_boundary(now)) }
  soonest
}

// No change begins or ends before the boundary, if the clocks aren't changed.
pub proof fn same_changes_until_the_boundary(changes: [Change], now: Instant, later: Instant) {
  require later.offset == now.offset, now.moment <= later.moment
  require later.moment - now.moment < time_to_boundary(changes, now)

  claim every change in changes { change.hours.include(later) == change.hours.include(now) } by {
    hours.nothing_happens_before_the_boundary(change.hours, now, later)
  }
}

// Whether the same changes are in force from `start` up to `end`, by the branch's clocks.
spec fn is_quiet(changes: [Change], start: Moment, end: Moment, local: Zone) -> Bool {
  every later: Moment {
    if start <= later < end {
      every change in changes {
        change.hours.include(Instant.in_zone(later, local))
          == change.hours.include(Instant.in_zone(start, local))
      }
    }
  }
}

// Returns when the menu next has to be worked out, allowing for a change of the clocks.
pub fn next_boundary(changes: [Change], start: Moment, local: Zone) -> Moment {
  claim is_quiet(changes, start, result, local)
  claim result >= start + 1us

  now = Instant.in_zone(start, local)
  boundary = now.wake_after(time_to_boundary(changes, now), local)
  prove every later: Moment {
    if start <= later < boundary {
      every change in changes {
        change.hours.include(Instant.in_zone(later, local)) == change.hours.include(now)
      }
    }
  } by {
    same_changes_until_the_boundary(changes, now, Instant.in_zone(later, local))
  }

  boundary
}
