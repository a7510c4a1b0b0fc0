// What goes over the socket: one line of JSON with a Request, and then one with a Reply.
import json { Json }
import ./changes { Effect, Scope }
import ./menu { Menu, Name }
import ./times { WrittenHours }

// This has room for a menu of over 100,000 items.
pub const max_request_bytes = 16 << 20

pub type Request =
  | publish(Publication)
  | withdraw(Withdrawal)
  | add(Draft)
  | cancel(Cancellation)
  | changes
  | preview(Preview)
  | explain(Question)
  | status

pub data Publication { menu: Menu, from: Text?, author: Name }
pub data Withdrawal { item: Name, author: Name }
pub data Draft { scope: Scope, effect: Effect, when: WrittenHours, author: Name }
pub data Cancellation { id: Int, author: Name }
pub data Preview { at: Text? }
pub data Question { item: Name?, at: Text? }

pub Request is Json { tag = :member("do") }

// Each case holds text for a person. After `:failed`, the request may have taken effect.
pub type Reply = done(Text) | refused(Text) | failed(Text)

pub Reply is Json

pub fn socket_in(folder: Path) -> Path { "{folder}/socket" }
