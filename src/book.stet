// All that the daemon has been told, which is all that it saves.
import json { Json }
import ./menu { Menu }
import ./refusal { refuse }

pub type Book {
  // This is empty only until head office first publishes.
  pub readonly menu: Menu = Map(),
}

pub Book is Json { is_saved = true }

pub fn Book.new() -> Book { Book {} }

pub fn Book.publish(edit self, take menu: Menu) {
  if menu.is_empty() { fail refuse("the menu has no items") }
  @menu = menu
}
