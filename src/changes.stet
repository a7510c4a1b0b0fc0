// A branch's timed changes, and which of two wins where they overlap.
import json { Json }
import ./hours { Hours }
import ./menu { Item, Name, Price }

pub type Hundredths = Decimal(2)
pub type Percent = Hundredths where 0 <= it <= 100, "has to be from 0 to 100"

pub type Scope = all | category(Name) | item(Name)

pub type Effect = price(Price) | percent_off(Percent) | amount_off(Price) | sold_out | available

// Changes compete only with others of the same aspect.
pub type Aspect = price | availability

// A change never holds the value that it replaced, so there's no old copy to restore.
// A newer change has a higher id.
pub data Change { id: Int, scope: Scope, effect: Effect, hours: Hours, author: Name }

pub Change is Json

pub fn Scope.covers(self, name: Str, item: Item) -> Bool {
  claim result
    == (self is :all
      or self == :category(item.category)
      or (self is :item(named) and named == name))

  match self {
    :all => true
    :category(category) => item.category == category
    :item(named) => name == named
  }
}

fn Scope.narrowness(self) -> Int {
  match self {
    :all => 0
    :category(_) => 1
    :item(_) => 2
  }
}

pub fn Effect.aspect(self) -> Aspect {
  claim (result is :availability) == (self is :sold_out | :available)

  match self {
    :price(_) | :percent_off(_) | :amount_off(_) => :price
    :sold_out | :available => :availability
  }
}

// The narrower scope wins, and between equals, the newer change.
pub fn Change.outranks(self, other: Change) -> Bool {
  claim if @scope is :item(_) and other.scope is not :item(_) { result }
  claim if @scope is not :item(_) and other.scope is :item(_) { not result }
  claim if @scope is not :all and other.scope is :all { result }
  claim if @scope is :all and other.scope is not :all { not result }
  claim if (@scope, other.scope) is (:all, :all)
      | (:category(_), :category(_))
      | (:item(_), :item(_)) {
    result == (@id > other.id)
  }

  (@scope.narrowness(), @id) > (other.scope.narrowness(), other.id)
}
