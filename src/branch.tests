// A simulated branch, for the tests that run the real main as the daemon and as its clients.
import io
import json
import tasks
import time
import server/scenarios { CommandResult, HostProcess, run_command, start_command, wait }
import ./main
import ./registers { Update }

pub const menu_csv = """
  item,category,price,min,max,available
  soup,lunch,6.50,5.00,8.00,yes
  sandwich,lunch,9.00,6.00,11.00,yes
  tea,drinks,2.00,2.00,3.00,yes
  """

// The machine's clock starts on Monday 2027-03-01, just after 09:00 UTC.
pub fn on_machine(time_zone: Str = "UTC", scene: fn()) {
  files: [(Str, [u8])] = [("menu.csv", menu_csv)]
  scenarios.run(
    main.main,
    other_programs: _ => till(),
    autostart: false,
    settings: ["MENU_DIR=branch", "TZ={time_zone}"],
    files: files,
    scene,
  )
}

pub fn start_daemon(options: Str = "") -> HostProcess {
  process = start_command("serve --run till {options}")
  wait(1s)
  expect process.exit_code() is none
  process
}

// Kills the daemon, as a crash would, and starts another.
pub fn restart(process: HostProcess, options: Str = "") -> HostProcess {
  process.signal(:kill)
  start_daemon(options)
}

// Runs a command that has to succeed, and returns what it printed.
pub fn ask(arguments: Str) -> Text {
  result = run_command(arguments)
  expect result.stderr == "" and result.exit_code == 0
  result.stdout.trim_end()
}

pub fn expect_refusal(arguments: Str, reason: Str) {
  expect run_command(arguments) == CommandResult { exit_code: 1, stderr: "menu: {reason}\n" }
}

pub data PreviewRow { item: Text, price: Text, availability: Text }

pub fn preview_rows(options: Str) -> List<PreviewRow> {
  ask("preview {options}").lines()[1..].map(line => {
    [item, price, availability] = line.words().list() else panic("a row has three columns")
    PreviewRow { item, price, availability }
  })
}

// Returns a preview in the same form as `registers_show`.
pub fn previewed(options: Str = "") -> List<Text> {
  preview_rows(options).map(row => "{row.item} {row.price} {row.availability}").sorted()
}

pub fn prices_at(at: Str) -> Text {
  preview_rows("--at {at}").map(row => "{row.item} {row.price}").join(", ")
}

// Returns the items that a preview has as unavailable.
pub fn off_sale(at: Str) -> List<Text> {
  preview_rows("--at {at}").filter(row => row.availability == "unavailable").map(row => row.item)
}

// Kills the daemon, and replaces `good` in its book with `bad`. The next daemon has to refuse that
// book, and leave it alone.
pub fn expect_damage_refused(process: HostProcess, good: Str, bad: Str) {
  process.signal(:kill)
  saved = scenarios.read_file("branch/book.json") else panic("the book was saved")
  damaged = saved.replace(good, bad)
  scenarios.write_file("branch/book.json", damaged)

  restarted = start_command("serve --run till")
  expect restarted.wait_for_exit(1s) == 3 and restarted.stderr().contains("book.json is damaged")
  expect scenarios.read_file("branch/book.json") == damaged
}

pub fn open_branch() -> HostProcess {
  process = start_daemon()
  _ = ask("publish menu.csv --by hq")
  process
}

// Opens the branch, and then sets its clock to `now`, which is in RFC 3339.
pub fn open_branch_at(now: Str) -> HostProcess {
  process = open_branch()
  wait(1s)
  scenarios.move_clock((time.parse(now) else panic("that's a time")) - Clock.now())
  process
}

// The scene begins on 2027-01-07 at 21:22:11 UTC, once the registers have menu.csv.
pub fn on_thursday_night(scene: fn(HostProcess)) {
  on_machine(() => {
    process = open_branch_at("2027-01-07T21:22:11Z")
    _ = sent()
    scene(process)
  })
}

pub type Trouble = fails_late | slow | hangs

// The registers are other machines, so they don't share the faults of the daemon's disk.
pub shared port Tills = FakeTills { receive, set_trouble, updates, take_updates }

pub type FakeTills { received: List<Text> = [], trouble: Trouble? = none }

pub fn FakeTills.new() -> FakeTills { FakeTills {} }

pub fn FakeTills.receive(edit self, update: Str) -> Trouble? {
  @received.push(update)
  @trouble
}

pub fn FakeTills.set_trouble(edit self, trouble: Trouble?) { @trouble = trouble }

pub fn FakeTills.updates(self) -> List<Text> { @received }

pub fn FakeTills.take_updates(edit self) -> List<Text> { replace(edit @received, []) }

// Returns the updates since the last call, each in a short form such as "soup 5.20 off, -tea".
pub fn sent() -> List<Text> {
  wait(100ms)
  Tills.take_updates().map(line => {
    update = json.decode<Update>(line) catch e { panic("an update is JSON: {e}") }
    set = update.set.map(
      (name, listing) => "{name} {listing.price}{if listing.is_available { "" } else { " off" }}"
    )
    (if update.is_whole_menu { "whole: " } else { "" })
      + (set + update.remove.map(name => "-{name}")).join(", ")
  })
}

// Replays every update, as a register would, and returns a sorted line for each item.
pub fn registers_show() -> List<Text> {
  var items = Map<Text, Text>()
  for line in Tills.updates() {
    update = json.parse(line)
    if update.at("whole_menu").bool() { items.clear() }
    for name in update.at("remove").items() { items.swap_remove(name.text()) }
    for json.Member { name, value: listing } in update.at("set").entries() {
      status = if listing.at("available").bool() { "available" } else { "unavailable" }
      items[name] = "{name} {listing.at("price").json()} {status}"
    }
  }

  items.values().sorted()
}

// The register command. Even when it goes on to fail, it has applied the update.
fn till() -> u8 {
  input = io.read_stdin() catch _ { return 2 }
  update = input.utf8()?.strip_suffix("\n") else return 2
  match Tills.receive(update) {
    none => {}
    some(:fails_late) => return 1
    some(:slow) => _ = tasks.sleep(10s)
    some(:hangs) => _ = tasks.sleep(forever)
  }

  0
}
