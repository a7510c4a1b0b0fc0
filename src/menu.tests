import ./refusal { Refusal }

const header = "item,category,price,min,max,available\n"

test "a spreadsheet is read in its own order" {
  menu = parse_csv(header + "soup, lunch, 6.5, 5, 8.00, yes\n\"tea, iced\",drinks,2,2,2,no\n")
  expect menu.keys() == ["soup", "tea, iced"]
  expect menu["soup"] == Item { category: "lunch", price: 6.50, min: 5, max: 8, is_available: true }
  expect not menu["tea, iced"].is_available
}

test "a price outside its own bounds is refused" {
  expect parse_csv(header + "soup,lunch,4.99,5,8,yes\n") fails Refusal {
    reason: "soup costs 4.99, which is outside its bounds of 5.00 to 8.00",
  }
}

test "an item that's listed twice is refused" {
  expect parse_csv(header + "soup,lunch,6,5,8,yes\nsoup,lunch,7,5,8,yes\n") fails Refusal {
    reason: "soup is listed twice",
  }
}

test "a row that doesn't fit is refused" {
  row = each(
    "soup,lunch,6.505,5,8,yes",
    "soup,lunch,0,-1,8,yes",
    "soup,lunch,6,,8,yes",
    "soup,lunch,6,5,8,maybe",
    ",lunch,6,5,8,yes",
    "\"so\nup\",lunch,6,5,8,yes",
  )
  expect parse_csv(header + row) fails Refusal { .. }
}
