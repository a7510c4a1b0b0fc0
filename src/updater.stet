// Decides when to update the registers, so that they keep in step with the book and the clock.
import backoff { Backoff }
import tasks
import zone { Zone }
import ./book { Book }
import ./home { Home }
import ./hours { Instant }
import ./menu { Name }
import ./progress { Progress }
import ./register_command { RegisterCommand }
import ./registers { Registers }
import ./resolve { Listing }
import ./store { Latest }
import ./strays { Mark }

// A sleep doesn't notice that the clock was set or the machine suspended, so it's checked this
// often.
const clock_check = 5s
const first_retry = 1s
const longest_retry = 30s

type Updater {
  command: RegisterCommand,
  mark: Mark,
  local: Zone,
  registers: Registers,
  retries: Backoff,
}

// Runs until it's canceled, or fails once the folder is no longer this daemon's. There's no queue
// of updates: each round, including a retry, starts from the book and the clock, so whatever began
// and ended in the meantime is never sent.
pub fn run(home: Home, command: RegisterCommand, local: Zone) {
  // The whole menu is sent until the command has accepted it, and never again.
  claim before RegisterCommand.send(_, sent, _, _) {
    sent.is_whole_menu == (RegisterCommand.send never returned _)
  }

  // The folder is checked before each update, so that another daemon's updates aren't undone.
  claim before RegisterCommand.send(_, _, _, _) {
    last Home.require_own returned _
      and after RegisterCommand.send returned _ { Home.require_own called }
      and after RegisterCommand.send failed _ { Home.require_own called }
  }

  // Every run has this folder's mark, and strays are looked for unless the last update succeeded.
  claim before RegisterCommand.send(_, _, mark, may_have_strays) {
    identical(mark, home.mark) and (may_have_strays or last RegisterCommand.send returned _)
  }

  retries =
    Backoff.new(max_attempts: Int.max_value(), first_delay: first_retry, max_delay: longest_retry)
  var updater = Updater { command, mark: home.mark, local, registers: Registers.unknown(), retries }
  while not tasks.is_canceled() {
    invariant updater.registers.are_unknown() == (RegisterCommand.send never returned _)
    invariant not updater.registers.are_confirmed() or last RegisterCommand.send returned _

    home.require_own()

    // The watch begins before the book is read, so that an edit during the round isn't missed.
    store.edited.watch(watch => updater.round(watch))
  }
}

// That the delay is at most `longest_retry` is only tested.
spec fn is_in_time_to_retry(wake: Moment) -> Bool {
  last Clock.now returned now and last Backoff.next_delay returned delay and wake <= now + delay
}

fn Updater.round(edit self, watch: tasks.Watch) {
  // Each round updates the registers from the daemon's book and the clock.
  claim Updater.update_registers.calls.size == 1
  claim before Updater.update_registers(_, used, at) {
    (last Latest.book returned current and identical(used, current))
      and (last Clock.now returned moment and at == Instant.in_zone(moment, old @local))
  }

  // It then sleeps until the next boundary, or after a failure, until the retry if that's sooner.
  claim before sleep_between(start, end, _) {
    (any Updater.update_registers(_, used, at) returned _ {
      start == at.moment and end == next_boundary_or_takeover(used, start, old @local)
    })
      or (any Updater.update_registers(_, used, at) failed _ {
        start == at.moment
          and end <= next_boundary_or_takeover(used, start, old @local)
          and is_in_time_to_retry(end)
      })
  }

  book = Latest.book()
  now = Instant.in_zone(Clock.now(), @local)
  var wake = next_boundary_or_takeover(book, now.moment, @local)

  @update_registers(book, now) catch e {
    if tasks.is_canceled() { return }
    Log.line("the registers weren't updated: {e}")
    Progress.record(:behind(now.moment, "{e}"))
    wake = min(wake, Clock.now() + @retries.next_delay())
  }

  sleep_between(now.moment, wake, watch)
}

// Returns when a change may next begin or end, or a menu takes over if that's sooner.
fn next_boundary_or_takeover(book: Book, now: Moment, local: Zone) -> Moment {
  claim now + 1us <= result <= resolve.next_boundary(book.changes, now, local)
  claim every later: Moment {
    if now <= later < result {
      identical(book.menu_as_published(later), book.menu_as_published(now)) and every name: Name {
        book.is_withdrawn(name, later) == book.is_withdrawn(name, now)
      }
    }
  }

  boundary = resolve.next_boundary(book.changes, now, local)
  min(boundary, book.waiting(now).first()?.starts else boundary)
}

// Returns when the book is edited, or the clock leaves this stretch of time in either direction.
fn sleep_between(start: Moment, end: Moment, watch: tasks.Watch) {
  // No wait runs past the end, or leaves the clock unread for more than 5 seconds.
  claim before nap(length, _) {
    last Clock.now returned now and start <= now and now + length <= end and 0s < length <= 5s
  }

  // The clock is read between waits, and none follows an edit.
  claim before nap(_, _) {
    nap never returned :woke and after nap returned _ { Clock.now called }
  }

  loop {
    now = Clock.now()
    if not (start <= now < end) { return }
    if nap(min(end - now, clock_check), watch) is not :timed_out { return }
  }
}

// A claim can't name `Watch.wait`, so it names this.
fn nap(length: Duration, watch: tasks.Watch) -> tasks.WaitEnd { watch.wait(length) }

// Whether an item that was showing `before` now shows `after`, given what the command has accepted.
spec fn has_become(name: Name, before: Listing?, after: Listing?) -> Bool {
  (RegisterCommand.send never called and before == after)
    or (last RegisterCommand.send(_, sent, _, _) returned _ and sent.outcome(name, before) == after)
}

fn Updater.update_registers(edit self, book: Book, now: Instant) {
  spec due = book.menu_with_withdrawals(now.moment)

  // Whatever goes to the command is the menu for `now`, and within head office's bounds.
  claim before RegisterCommand.send(_, sent, _, _) {
    every name, listing in sent.set {
      due.get(name) is some(item)
        and item.min <= listing.price <= item.max
        and (item.is_available or not listing.is_available)
        and listing == resolve.listing(name, item, resolve.in_force(book.changes, now))
    }
  }

  // The command is run at most once, with just what's planned, and only if there's something to do.
  spec present = resolve.listings(due, book.changes, now)
  claim before RegisterCommand.send(_, sent, _, _) {
    identical(sent, (old @registers).plan(present))
      and not (sent.is_empty() or due.is_empty() or RegisterCommand.send called)
  }

  claim fails == (RegisterCommand.send failed _)

  // Whatever the registers may have shown, they now show the present menu, and that's recorded.
  claim if succeeds and not due.is_empty() {
    every name: Name, real: Listing? {
      if (old @registers).may_show(name, real) { has_become(name, real, present.get(name)) }
    }
  }

  claim if succeeds and not due.is_empty() {
    every name: Name, real: Listing? {
      @registers.may_show(name, real) == (real == present.get(name))
    }
  }

  // After a failed run, the record allows for each item having been updated or not.
  claim every RegisterCommand.send(_, sent, _, _) failed _ {
    every name: Name, real: Listing? {
      if (old @registers).may_show(name, real) {
        @registers.may_show(name, real) and @registers.may_show(name, sent.outcome(name, real))
      }
    }
  }

  // An empty menu would clear the registers.
  menu = book.menu_with_withdrawals(now.moment)
  if menu.is_empty() { return }

  wanted = resolve.listings(menu, book.changes, now)
  update = @registers.plan(wanted)
  if update.is_empty() { return }

  // Only a run that failed, or an earlier daemon's, can have left a process behind. The registers
  // are confirmed only if an update has succeeded since then, and that one found none left.
  may_have_strays = not @registers.are_confirmed()

  Progress.record(:sending)
  @command.send(update, @mark, may_have_strays) catch e {
    @registers.record_failure(update)
    fail e
  }

  @registers = Registers.showing(wanted)
  @retries.reset()
  Progress.record(:up_to_date)
  Log.line("updated the registers: {update.set.size} set, {update.remove.size} removed")
}
