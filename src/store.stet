// Keeps the book on disk, and a copy in memory for the daemon's tasks to read.
import error
import io
import json
import semaphore
import tasks
import ./book { Book }

pub const edited = tasks.Notify.new()

pub shared port Latest = Held { book, replace }

// Writers take turns, since other tasks run while one waits for the disk.
pub shared port Writing = semaphore.Semaphore

pub type Held { current: Frozen<Book> }

pub fn Held.new(take book: Book) -> Held { Held { current: Frozen.of(book) } }

pub fn Held.book(self) -> Frozen<Book> { @current }

pub fn Held.replace(edit self, take book: Frozen<Book>) {
  @current = book
  edited.wake_all()
}

fn file_in(folder: Path) -> Path { "{folder}/book.json" }

pub fn load(folder: Path) -> Book {
  saved = io.read(file_in(folder)) catch io.Error { reason: :missing, .. } { return Book.new() }
  json.decode_saved<Book>(saved) catch e { fail error.other("book.json is damaged: {e}") }
}

// Edits the book, and saves it before anyone sees the edit. If `change` fails, nothing changes.
pub fn update<E>(folder: Path, change: fn(edit Book) -> Text fails E) -> Text {
  claim if succeeds { io.save_private returned _ }

  semaphore.with_permit(Writing, () => {
    var book: Book = copy Latest.book()
    summary = change(edit book)
    encoded = json.encode(book)
    io.save_private(file_in(folder), encoded) catch e {
      // A save can fail after it has replaced the file, and a restart would then find the edit.
      found = io.read(file_in(folder)) catch _ { fail e }
      if found == encoded.bytes { Latest.replace(Frozen.of(book)) }
      fail e
    }

    Latest.replace(Frozen.of(book))
    summary
  })
}
