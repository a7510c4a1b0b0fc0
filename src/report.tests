import ./changes { Effect, Scope }
import ./hours { Hours }

const soup = Item { category: "lunch", price: 6.50, min: 5, max: 8, is_available: true }
const start = Instant { moment: Moment.epoch(), offset: 0 }

fn publish(edit book: Book, item: Item) {
  book.publish(Map.of_pairs([("soup", item)]), start.moment)
}

// Each change ends on January 2, 1970.
fn add(edit book: Book, scope: Scope, effect: Effect, starts: Moment? = none) {
  hours = Hours { starts, ends: start.moment + 24h, weekly: none }
  _ = book.add_change(scope, effect, hours, "ann", start.moment)
}

fn explanation(book: Book) -> Text {
  explain(book, "soup", start, start.moment, Zone.new_utc())
    .replace("until Fri 1970-01-02 00:00 UTC, by ann", "…")
}

test "an explanation names the winner, and says why each other change lost" {
  var book = Book.new()
  publish(edit book, soup)
  add(edit book, :category("lunch"), :price(7))
  add(edit book, :category("lunch"), :percent_off(30))
  add(edit book, :all, :amount_off(1))
  add(edit book, :item("soup"), :sold_out, start.moment + 1h)
  expect explanation(book) == """
    at Thu 1970-01-01 00:00 UTC
    soup costs 5.00
      head office asks 6.50, and allows 5.00 to 8.00
      #2 30% off category lunch, …: gives 4.55, which is raised to the minimum
      #1 category lunch at 7.00, …: loses to #2, which is newer
      #3 1.00 off everything, …: loses to #2, which is narrower
    soup is available
      head office offers it
      #4 soup sold out, from Thu 1970-01-01 01:00 UTC …: outside its hours
    """
}

test "an explanation shows where head office has since overruled the branch" {
  var book = Book.new()
  publish(edit book, soup)
  add(edit book, :item("soup"), :price(8))
  add(edit book, :item("soup"), :available)
  publish(edit book, Item { ..soup, max: 7.50, is_available: false })
  expect explanation(book) == """
    at Thu 1970-01-01 00:00 UTC
    soup costs 7.50
      head office asks 6.50, and allows 5.00 to 7.50
      #1 soup at 8.00, …: gives 8.00, which is lowered to the maximum
    soup is unavailable
      head office has withdrawn it
      #2 soup available, …: loses to head office
    """
}
