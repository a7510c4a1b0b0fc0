import ./menu { Item }
import ./refusal { Refusal }

const soup = Item { category: "lunch", price: 6.50, min: 5, max: 8, is_available: true }

fn hour(count: Int) -> Moment { Moment.epoch() + 1h * count }

fn until(end: Int) -> Hours { Hours { starts: none, ends: hour(end), weekly: none } }

fn with_soup() -> Book { Book { base_menu: Map.of_pairs([("soup", soup)]) } }

fn refusal_of(scope: Scope, effect: Effect, hours: Hours) -> Text? {
  var book = with_soup()
  _ = book.add_change(scope, effect, hours, "ann", hour(1)) catch e { return e.reason }
  none
}

test refusal_of {
  :item("soup"), :price(5), until(2)                     => none
  :item("soup"), :price(8), until(2)                     => none
  :all, :percent_off(100), until(2)                      => none
  :item("soup"), :price(4.99), until(2)                  => "soup has to cost from 5.00 to 8.00"
  :category("lunch"), :price(8.01), until(2)             => "soup has to cost from 5.00 to 8.00"
  :item("lunch"), :sold_out, until(2)                    => "the menu has no item named lunch"
  :category("soup"), :sold_out, until(2)                 => "the menu has no category named soup"
  :all, :sold_out, until(1)                              => "those hours are already over"
  :all, :sold_out, Hours { ..until(3), starts: hour(3) } => "a change has to end after it starts"
}

test "ended changes are forgotten, and no id is used again" {
  var book = with_soup()
  for end in [2, 9, 9] {
    _ = book.add_change(:all, :sold_out, until(end), "ann", hour(1))
  }

  expect book.cancel_change(1, hour(2)) fails Refusal { .. }
  expect book.cancel_change(3, hour(2)).id == 3
  expect book.cancel_change(3, hour(2)) fails Refusal { .. }
  _ = book.add_change(:all, :sold_out, until(9), "ann", hour(2))
  expect book.changes.map(change => change.id) == [2, 4]
}
