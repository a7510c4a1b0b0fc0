// Answers the requests that arrive on the socket.
import json
import net
import sockets
import streams
import tasks
import zone { Zone }
import ./book { Book }
import ./confirmation
import ./home { Home }
import ./hours { Instant }
import ./menu { Name }
import ./progress { Progress }
import ./protocol { Cancellation, Draft, Publication, Reply, Request, Withdrawal }
import ./refusal { Refusal, refuse }
import ./report
import ./store { Latest }
import ./times

const max_clients = 64
const client_timeout = 10s

pub data Server { home: Home, head_office_user: Int, local: Zone }

pub fn Server.serve(self, listener: net.Conn) {
  claim never uses files except [store.commit]

  tasks.workers(
    max_tasks: max_clients,
    () => listener.next_client(),
    client => @serve_client(client) catch e { Log.line("dropped a client: {e}") },
  )
}

spec fn Server.is_serving_head_office(self) -> Bool {
  last Sockets.peer_credentials returned :known(peer) and peer.user == @head_office_user
}

fn Server.serve_client(self, client: net.Conn) {
  // Whatever another user asks for, head office's menus and withdrawals stay as they were.
  claim before store.commit(_, book, _) {
    @is_serving_head_office()
      or (last Latest.book returned was and book.has_same_menus_and_withdrawals(was))
  }

  claim before Server.answer(_, _, is_head_office) { is_head_office == @is_serving_head_office() }

  // This has to come from the kernel, since a request can name any author.
  is_head_office =
    Sockets.peer_credentials(client) is :known(peer) and peer.user == @head_office_user

  var lines = streams.LineReader.new(protocol.max_request_bytes)
  if not tasks.limit_waits(client_timeout, () => client.next_line(edit lines)) { return }
  reply = @reply_to(lines.line(), is_head_office)
  tasks.limit_waits(client_timeout, () => client.add("{json.encode(reply)}\n"))
}

fn Server.reply_to(self, line: [u8], is_head_office: Bool) -> Reply {
  claim if result is :done(text) { last Server.answer returned answered and answered == text }

  request = json.decode_strict<Request>(line) catch e { return :refused("bad request: {e}") }
  text = @answer(request, is_head_office) catch e {
    if e is Refusal(refusal) { return :refused(refusal.reason) }
    Log.line("couldn't save: {e}")
    return :failed("couldn't save: {e}")
  }

  :done(text)
}

spec fn Server.has_published(self, publication: Publication) -> Bool {
  last Server.start_of(_, publication.from, _) returned starts
    and last store.edit_copy returned (book, _)
    and identical(book.menu_as_published(starts), publication.menu)
    and store.was_committed(@home.folder, book)
}

spec fn Server.has_withdrawn(self, withdrawal: Withdrawal) -> Bool {
  last store.edit_copy returned (book, _)
    and book.never_offers(withdrawal.item)
    and store.was_committed(@home.folder, book)
}

spec fn Server.has_added(self, draft: Draft) -> Bool {
  any Book.add_change(book, _, _, _, _, _) returned change {
    (change.scope, change.effect, change.author) == (draft.scope, draft.effect, draft.author)
      and (last times.WrittenHours.read(draft.when) returned hours and hours == change.hours)
      and book.changes.has(change)
      and store.was_committed(@home.folder, book)
  }
}

spec fn Server.has_canceled(self, cancellation: Cancellation) -> Bool {
  last store.edit_copy returned (book, _)
    and book.changes.all(change => change.id != cancellation.id)
    and book.scheduled.all(entry => entry.id != cancellation.id)
    and store.was_committed(@home.folder, book)
}

fn Server.answer(self, request: Request, is_head_office: Bool) -> Text {
  // An edit is confirmed only once a book that has it is on the disk, and in use.
  claim if succeeds {
    match request {
      :publish(publication) => @has_published(publication)
      :withdraw(withdrawal) => @has_withdrawn(withdrawal)
      :add(draft) => @has_added(draft)
      :cancel(cancellation) => @has_canceled(cancellation)
      :status | :changes | :preview(_) | :explain(_) => true
    }
  }

  // No request frees an id, or loses a change that hasn't ended and that it doesn't cancel.
  claim before store.commit(_, book, _) {
    last Latest.book returned was and book.last_id >= was.last_id and every change in was.changes {
      book.changes.has(change)
        or (request is :cancel(cancellation) and cancellation.id == change.id)
        or (last Clock.now returned now and change.hours.has_ended(now))
    }
  }

  // Only a publish replaces the menu in force, a withdrawal alters just its own item, and no other
  // request loses a menu that it doesn't cancel.
  claim before store.commit(_, book, _) {
    request is :publish(_)
      or (request is :withdraw(withdrawal)
        and last Latest.book returned was
        and book.has_only_withdrawn(was, withdrawal.item))
      or (last Latest.book returned was
        and last Clock.now returned now
        and book.has_same_menu_and_withdrawals_at(was, now)
        and every entry in was.scheduled {
          book.scheduled.has(entry)
            or (request is :cancel(cancellation) and cancellation.id == entry.id)
        })
  }

  // Only a publish can put a recalled item back on sale, at any moment.
  claim before store.commit(_, book, _) {
    request is :publish(_)
      or (last Latest.book returned was and every name: Name {
        if was.never_offers(name) { book.never_offers(name) }
      })
  }

  // Whether or not the request succeeds, an edit is logged once if it takes effect, or else never.
  claim store.log_edit.calls.size <= 1
  claim after Latest.replace(_) returned _ { store.log_edit called }
  claim before store.log_edit(logged) {
    last store.edit_copy returned (book, summary)
      and logged == summary
      and last Latest.replace(adopted) returned _
      and identical(adopted, book)
  }

  // A preview or an explanation is of the daemon's book, at the time that was asked for.
  claim if succeeds and request is :preview(preview) {
    last Latest.book returned book
      and last Server.instant(_, preview.at) returned at
      and result == report.preview(book, at, @local)
  }

  claim if succeeds and request is :explain(question) {
    last Latest.book returned book
      and last Server.instant(_, question.at) returned at
      and last Clock.now returned now
      and result == report.explain(book, question.item, at, now, @local)
  }

  match request {
    :publish(publication) => @publish(publication, is_head_office)
    :withdraw(withdrawal) => @withdraw(withdrawal, is_head_office)
    :add(draft) => @add(draft)
    :cancel(cancellation) => @cancel(cancellation, is_head_office)
    :status => Progress.text(@local)
    :changes => report.list_changes(Latest.book(), @instant(none), @local)
    :preview(preview) => report.preview(Latest.book(), @instant(preview.at), @local)
    :explain(question) =>
      report.explain(Latest.book(), question.item, @instant(question.at), Clock.now(), @local)
  }
}

// The book has no history, so an answer about the past could be wrong.
fn Server.instant(self, at: Str?) -> Instant {
  // It's the time that was asked for, or else now, by the branch's clocks.
  claim if succeeds { result == Instant.in_zone(result.moment, @local) }
  claim if at is none {
    succeeds and last Clock.now returned now and result.moment == now
  }

  claim if succeeds and at is some(text) {
    last Clock.now returned now
      and last times.read_question_moment(text, now, @local) returned asked
      and result.moment == max(now, asked)
  }

  now = Clock.now()
  moment = if at is some(text) { times.read_question_moment(text, now, @local) } else { now }
  if moment < times.whole_second(now) { fail refuse("that time has passed") }
  Instant.in_zone(max(moment, now), @local)
}

// Returns when a menu that's published now takes over.
fn Server.start_of(self, from: Str?, now: Moment) -> Moment {
  claim if from is none { succeeds and result == now }
  claim if succeeds and from is some(text) {
    last times.read_start_moment(text, now, @local) returned asked and result == max(now, asked)
  }

  if from is some(text) { max(now, times.read_start_moment(text, now, @local)) } else { now }
}

// Each edit that's only for head office calls this before it alters the book.
fn require_head_office(is_head_office: Bool, action: Str) {
  if not is_head_office { fail refuse("only head office's user may {action}") }
}

fn Server.publish(self, publication: Publication, is_head_office: Bool) -> Text {
  claim if succeeds { @has_published(publication) }

  // The menu takes over no sooner than was asked, displaces none that's due later, and ends the
  // withdrawals of just the items that it offers.
  claim before store.commit(_, book, _) {
    last Latest.book returned was
      and last Clock.now returned now
      and last Server.start_of(_, publication.from, now) returned starts
      and book.has_gained(was, publication.menu, starts, now)
      and book.has_ended_withdrawals(was, publication.menu, starts, now)
  }

  require_head_office(is_head_office, "publish the menu")
  store.update(@home, (edit book) => {
    now = Clock.now()
    starts = @start_of(publication.from, now)
    warnings = confirmation.menu_warnings(book, publication.menu, starts, now, @local)
    if starts > now {
      entry = book.schedule(publication.menu, starts, publication.author, now)
      confirmation.scheduled(entry, warnings, @local)
    } else {
      book.publish(publication.menu, now)
      confirmation.published(publication.menu, publication.author, warnings)
    }
  })
}

fn Server.withdraw(self, withdrawal: Withdrawal, is_head_office: Bool) -> Text {
  claim if succeeds { @has_withdrawn(withdrawal) }
  claim before store.commit(_, book, _) {
    last Latest.book returned was and book.has_only_withdrawn(was, withdrawal.item)
  }

  require_head_office(is_head_office, "withdraw an item")
  store.update(@home, (edit book) => {
    book.withdraw(withdrawal.item, Clock.now())
    confirmation.withdrew(withdrawal.item, withdrawal.author)
  })
}

fn Server.add(self, draft: Draft) -> Text {
  claim if succeeds { @has_added(draft) }

  store.update(@home, (edit book) => {
    now = Clock.now()
    hours = draft.when.read(now, @local)
    change = book.add_change(draft.scope, draft.effect, hours, draft.author, now)
    warnings = confirmation.change_warnings(book, change, now, @local)
    confirmation.added(change, warnings, @local)
  })
}

fn Server.cancel(self, cancellation: Cancellation, is_head_office: Bool) -> Text {
  claim if succeeds { @has_canceled(cancellation) }

  store.update(@home, (edit book) => {
    now = Clock.now()

    // Anyone may cancel a change, and only the book can tell which kind of id this is.
    if book.waiting(now).any(entry => entry.id == cancellation.id) {
      require_head_office(is_head_office, "cancel a menu")
    }

    if book.cancel_menu(cancellation.id, now) is some(entry) {
      return confirmation.canceled_menu(entry, cancellation.author, @local)
    }

    change = book.cancel_change(cancellation.id, now)
    confirmation.canceled_change(change, cancellation.author, @local)
  })
}
