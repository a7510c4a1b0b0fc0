import ./menu { Price }

fn priced(prices: [(Name, Price)]) -> Listings {
  Map.of(prices, ((name, price)) => (name, Listing { price, is_available: true }))
}

test "the first update is the whole menu" {
  expect json.encode(Registers.unknown().plan(priced([("tea", 2)])))
    == `{"whole_menu":true,"set":{"tea":{"price":2.00,"available":true}},"remove":[]}`
}

test "a later update has only what differs" {
  registers = Registers.showing(priced([("soup", 6), ("tea", 2), ("pie", 4)]))
  expect registers.plan(priced([("pie", 4), ("soup", 6), ("tea", 2)])).is_empty()
  expect registers.plan(priced([("soup", 5), ("tea", 2), ("bun", 1)]))
    == Update { is_whole_menu: false, set: priced([("soup", 5), ("bun", 1)]), remove: ["pie"] }
}

test "after a failure its items are sent again, even if they're back to what they were" {
  usual = priced([("soup", 6), ("tea", 2), ("pie", 4)])
  var registers = Registers.showing(usual)
  registers.record_failure(registers.plan(priced([("soup", 5), ("tea", 2), ("bun", 1)])))
  expect registers.plan(usual)
    == Update { is_whole_menu: false, set: priced([("soup", 6), ("pie", 4)]), remove: ["bun"] }
}
