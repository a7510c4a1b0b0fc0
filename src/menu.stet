// Head office's menu, and the spreadsheet that it arrives in.
import csv
import json { Json }
import ./refusal { refuse }

pub type Money = Decimal(2)
pub type Price = Money where it >= 0, "can't be negative"

// The name of an item, a category or a person.
pub type Name = Text where is_name(it), "can't be blank or have control characters"

fn is_name(text: Str) -> Bool {
  not text.is_blank() and not text.chars.any(char => char.is_unsafe_to_print())
}

// A branch may charge from `min` to `max`, including both.
pub data Item { category: Name, price: Price, min: Price, max: Price, is_available: Bool }
  where min <= price <= max, "the price has to be from min to max"

pub Item is Json { is_available as "available" }

// The items by name, in head office's order.
pub type Menu = Map<Name, Item>

// A menu that replaces head office's whole menu at `starts`.
pub data ScheduledMenu { id: Int, menu: Menu, starts: Moment, author: Name }

data Row { item: Name, category: Name, price: Price, min: Price, max: Price, available: Bool }
Row is csv.Csv

pub fn parse_csv(text: Str) -> Menu {
  rows = csv.decode<Row>(text, ',', csv.RecordOptions { trim_cells: true }) catch e {
    fail refuse("{e}")
  }

  var menu = Map<Name, Item>()
  for Row { item, category, price, min, max, available } in rows {
    if menu.has(item) { fail refuse("{item} is listed twice") }
    if not (min <= price <= max) {
      fail refuse("{item} costs {price}, which is outside its bounds of {min} to {max}")
    }

    menu[item] = Item { category, price, min, max, is_available: available }
  }

  menu
}
