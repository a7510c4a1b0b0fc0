// A request that the daemon won't carry out, with the reason to show to whoever made it.
pub data Refusal { reason: Text }

pub fn refuse(reason: Str) -> Refusal { Refusal { reason } }

pub fn no_such_item(name: Str) -> Refusal { refuse("the menu has no item named {name}") }
