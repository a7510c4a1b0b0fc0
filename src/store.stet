// Keeps the book on disk, and a copy in memory for the daemon's tasks to read.
import error
import io
import json
import semaphore
import system
import tasks
import ./book { Book }
import ./home { Home }
import ./refusal { Refusal }

pub const edited = tasks.Notify.new()

pub shared port Latest = Held { book, replace }

// Writers take turns, since other tasks run while one waits for the disk.
pub shared port Writing = semaphore.Semaphore

pub type Held { current: Frozen<Book> }

pub fn Held.new(take book: Book) -> Held {
  claim identical(result.current, old book)

  Held { current: Frozen.of(book) }
}

pub fn Held.book(self) -> Frozen<Book> {
  claim identical(result, @current)

  @current
}

pub fn Held.replace(edit self, take book: Frozen<Book>) {
  claim identical(@current, old book)

  @current = book
  edited.wake_all()
}

fn file_in(folder: Path) -> Path { "{folder}/book.json" }

spec fn was_saved(folder: Path, book: Book) -> Bool {
  any io.save_private(path, contents) returned _ {
    path == file_in(folder) and json.spells(contents, book)
  }
}

spec fn was_read(folder: Path, book: Book) -> Bool {
  any io.read(path, _) returned contents { path == file_in(folder) and json.spells(contents, book) }
}

// The book is on the disk, and the daemon goes by it.
pub spec fn was_committed(folder: Path, book: Book) -> Bool {
  was_saved(folder, book) and last Latest.replace(adopted) returned _ and identical(adopted, book)
}

pub fn load(folder: Path) -> Book {
  // Whatever book was saved is the one that's loaded, and only a missing file means a new book.
  claim every book: Book {
    if was_read(folder, book) { succeeds and result == book }
  }

  claim if succeeds {
    io.read(file_in(folder)) returned _
      or io.read(file_in(folder)) failed io.Error { reason: :missing, .. }
  }

  saved = io.read(file_in(folder)) catch io.Error { reason: :missing, .. } { return Book.new() }
  json.decode_saved<Book>(saved) catch e { fail error.other("book.json is damaged: {e}") }
}

// Edits the book, and saves it before anyone sees the edit. If `change` fails, nothing changes.
// `change` returns a summary, which is logged as the edit takes effect.
pub fn update(home: Home, change: fn(edit Book) -> Text fails Refusal) -> Text {
  // The edit starts from the daemon's book, and only its outcome is committed.
  claim before edit_copy(start, _) {
    last Latest.book returned current and identical(start, current)
  }

  claim before commit(_, book, _) {
    last edit_copy returned (changed, _) and identical(book, changed)
  }

  claim if succeeds {
    last edit_copy returned (book, summary)
      and result == summary
      and was_committed(home.folder, book)
  }

  semaphore.with_permit(Writing, () => {
    (book, summary) = edit_copy(Latest.book(), change)
    commit(home, book, summary)
    summary
  })
}

fn edit_copy(start: Book, change: fn(edit Book) -> Text fails Refusal) -> (Book, Text) {
  var book = copy start
  summary = change(edit book)
  (book, summary)
}

fn commit(home: Home, take book: Book, summary: Str) {
  // Nothing but this book is written.
  claim before io.save_private(_, contents) { json.spells(contents, old book) }
  claim never uses files except [files.read, io.save_private]

  // The folder is checked first, so that another daemon's book isn't overwritten.
  claim before io.save_private(path, _) {
    last Home.require_own(checked) returned _ and path == file_in(checked.folder)
  }

  // Even if the save fails, the daemon never turns to a book that the file doesn't hold.
  claim before Latest.replace(adopted) {
    identical(adopted, old book)
      and (was_saved(home.folder, old book) or was_read(home.folder, old book))
  }

  encoded = json.encode(book)
  home.require_own()
  io.save_private(file_in(home.folder), encoded) catch e {
    // A save can fail after it has replaced the file, and a restart would then find the edit.
    found = io.read(file_in(home.folder)) catch _ { fail e }
    if found == encoded.bytes { adopt(book, summary) }
    fail e
  }

  adopt(book, summary)
}

fn adopt(take book: Book, summary: Str) {
  Latest.replace(Frozen.of(book))
  log_edit(summary)
}

// The log is the only record of a change once it's over.
fn log_edit(summary: Str) {
  claim Log.line.calls.size == summary.lines().size

  for line in summary.lines() { Log.line(system.unquoted_line(line)) }
}
