import ./changes { Scope }
import ./hours { Hours }

const soup = Item { category: "lunch", price: 6.50, min: 5, max: 8, is_available: true }

fn hour(count: Int) -> Moment { Moment.epoch() + 1h * count }

fn change(id: Int, scope: Scope, effect: Effect, starts: Int = 0, ends: Int = 24) -> Change {
  hours = Hours { starts: hour(starts), ends: hour(ends), weekly: none }
  Change { id, scope, effect, hours, author: "ann" }
}

fn soup_at(time: Int, changes: [Change], item: Item = soup) -> Listing {
  listings(Map.of_pairs([("soup", item)]), changes, Instant {
    moment: hour(time),
    offset: 0,
  })["soup"]
}

fn price_under(effect: Effect) -> Price { soup_at(1, [change(1, :all, effect)]).price }

test price_under {
  :percent_off(15)   => 5.52
  :percent_off(12.5) => 5.68
  :percent_off(100)  => 5.00
  :amount_off(1.49)  => 5.01
  :amount_off(1.51)  => 5.00
  :amount_off(99)    => 5.00
  :price(7.99)       => 7.99
  :price(8.01)       => 8.00
  :sold_out          => 6.50
}

test "the narrowest scope wins, then the newest, and discounts don't add up" {
  changes = [
    change(1, :item("soup"), :price(7), ends: 2),
    change(2, :category("lunch"), :amount_off(0.50), ends: 6),
    change(3, :category("lunch"), :amount_off(0.25), ends: 4),
    change(4, :all, :amount_off(1), ends: 8),
    change(5, :item("tea"), :price(5)),
    change(6, :category("soup"), :price(5)),
  ]

  expect [1, 2, 4, 6, 8].map(time => soup_at(time, changes).price) == [7, 6.25, 6, 5.50, 6.50]
}

test "a change that ends underneath another doesn't come back when that one ends" {
  changes = [change(1, :all, :price(6), ends: 3), change(2, :all, :price(7), starts: 2, ends: 5)]
  expect [1, 2, 4, 5].map(time => soup_at(time, changes).price) == [6, 7, 7, 6.50]
}

test "price and availability are decided separately" {
  changes = [change(1, :all, :sold_out), change(2, :item("soup"), :price(7))]
  expect soup_at(1, changes) == Listing { price: 7, is_available: false }
}

test "a branch can make an exception to its own sold-out, but not to head office's" {
  changes = [change(1, :item("soup"), :available), change(2, :all, :sold_out)]
  expect soup_at(1, changes).is_available
  expect not soup_at(1, changes, Item { ..soup, is_available: false }).is_available
}
