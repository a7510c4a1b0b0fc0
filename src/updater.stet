// Keeps the registers in step with the book and the clock.
import backoff { Backoff }
import cli
import error
import exec
import json
import system
import tasks
import zone { Zone }
import ./book { Book }
import ./hours { Instant }
import ./menu { Name }
import ./progress { Progress }
import ./registers { Registers, Update }
import ./resolve { Listing }
import ./store { Latest }

// A sleep doesn't notice that the clock was set or the machine suspended, so it's checked this
// often.
const clock_check = 5s
const first_retry = 1s
const longest_retry = 30s

pub data RegisterCommand { program: cli.Setting, timeout: Duration }

type Updater { command: RegisterCommand, local: Zone, registers: Registers, retries: Backoff }

// Runs until it's canceled. There's no queue of updates: each round, including a retry, starts from
// the book and the clock, so whatever began and ended in the meantime is never sent.
pub fn run(command: RegisterCommand, local: Zone) {
  // The whole menu is sent until the command has accepted it, and never again.
  claim before RegisterCommand.send(_, sent) {
    sent.is_whole_menu == (RegisterCommand.send never returned _)
  }

  retries =
    Backoff.new(max_attempts: Int.max_value(), first_delay: first_retry, max_delay: longest_retry)
  var updater = Updater { command, local, registers: Registers.unknown(), retries }
  while not tasks.is_canceled() {
    invariant updater.registers.are_unknown() == (RegisterCommand.send never returned _)

    // The watch begins before the book is read, so that an edit during the round isn't missed.
    store.edited.watch(watch => updater.round(watch))
  }
}

fn Updater.round(edit self, watch: tasks.Watch) {
  book = Latest.book()
  now = Instant.in_zone(Clock.now(), @local)
  var wake = now.wake_after(resolve.time_to_boundary(book.changes, now), @local)

  @update_registers(book, now) catch e {
    if tasks.is_canceled() { return }
    Log.line("the registers weren't updated: {e}")
    Progress.record(:behind(now.moment, "{e}"))
    wake = min(wake, Clock.now() + @retries.next_delay())
  }

  sleep_between(now.moment, wake, watch)
}

// Returns when the book is edited, or the clock leaves this stretch of time in either direction.
fn sleep_between(start: Moment, end: Moment, watch: tasks.Watch) {
  loop {
    now = Clock.now()
    if not (start <= now < end) { return }
    if watch.wait(min(end - now, clock_check)) is not :timed_out { return }
  }
}

// Whether an item that was showing `before` now shows `after`, given what the command has accepted.
spec fn has_become(name: Name, before: Listing?, after: Listing?) -> Bool {
  (RegisterCommand.send never called and before == after)
    or (last RegisterCommand.send(_, sent) returned _ and sent.outcome(name, before) == after)
}

fn Updater.update_registers(edit self, book: Book, now: Instant) {
  // Whatever goes to the command is the menu for `now`, and within head office's bounds.
  claim before RegisterCommand.send(_, sent) {
    every name, listing in sent.set {
      book.menu.get(name) is some(item)
        and item.min <= listing.price <= item.max
        and (item.is_available or not listing.is_available)
        and listing == resolve.listing(name, item, resolve.in_force(book.changes, now))
    }
  }

  // The command is run at most once, with just what's planned, and only if there's something to do.
  spec present = resolve.listings(book.menu, book.changes, now)
  claim before RegisterCommand.send(_, sent) {
    identical(sent, (old @registers).plan(present))
      and not (sent.is_empty() or book.menu.is_empty() or RegisterCommand.send called)
  }

  claim fails == (RegisterCommand.send failed _)

  // Whatever the registers may have shown, they now show the present menu, and that's recorded.
  claim if succeeds and not book.menu.is_empty() {
    every name: Name, real: Listing? {
      if (old @registers).may_show(name, real) { has_become(name, real, present.get(name)) }
    }
  }

  claim if succeeds and not book.menu.is_empty() {
    every name: Name, real: Listing? {
      @registers.may_show(name, real) == (real == present.get(name))
    }
  }

  // After a failed run, the record allows for each item having been updated or not.
  claim every RegisterCommand.send(_, sent) failed _ {
    every name: Name, real: Listing? {
      if (old @registers).may_show(name, real) {
        @registers.may_show(name, real) and @registers.may_show(name, sent.outcome(name, real))
      }
    }
  }

  // An empty menu would clear the registers.
  if book.menu.is_empty() { return }

  wanted = resolve.listings(book.menu, book.changes, now)
  update = @registers.plan(wanted)
  if update.is_empty() { return }

  Progress.record(:sending)
  @command.send(update) catch e {
    @registers.record_failure(update)
    fail e
  }

  @registers = Registers.showing(wanted)
  @retries.reset()
  Progress.record(:up_to_date)
  Log.line("updated the registers: {update.set.size} set, {update.remove.size} removed")
}

fn RegisterCommand.send(self, update: Update) {
  claim before exec.run(input: line) { line == "{json.encode(update)}\n".bytes }
  claim succeeds == (last exec.run returned run and run.status is :exited(0))

  options = exec.Start {
    output: :inherit,
    error: :inherit,
    // Nothing that the command starts may outlive it, and go on to overwrite a later update.
    group: :tree(0s),
    input_permit: exec.any_input(),
  }

  input = "{json.encode(update)}\n"
  ended = exec.run("{@program.setting()}", options, timeout: @timeout, input: input.bytes) catch e {
    // The process that had to be killed may have been the one doing the update.
    if e.result.status is :exited(_) { fail error.other("the command left a process running") }
    fail e
  }

  match ended.status {
    :exited(0) => {}
    :exited(code) => fail error.other("the command exited with {code}")
    else => fail error.other("the command was killed")
  }
}
