// A simulated branch, for the tests that run the real main as the daemon and as its clients.
import io
import tasks
import server/scenarios { CommandResult, HostProcess, read_file, run_command, start_command, wait }
import ./main

pub const menu_csv = """
  item,category,price,min,max,available
  soup,lunch,6.50,5.00,8.00,yes
  sandwich,lunch,9.00,6.00,11.00,yes
  tea,drinks,2.00,2.00,3.00,yes
  """

// The machine's clock starts on Monday 2027-03-01, just after 09:00 UTC.
pub fn on_machine(time_zone: Str = "UTC", scene: fn()) {
  files: [(Str, [u8])] = [("menu.csv", menu_csv)]
  scenarios.run(
    main.main,
    other_programs: _ => till(),
    autostart: false,
    settings: ["MENU_DIR=branch", "TZ={time_zone}"],
    files: files,
    scene,
  )
}

pub fn start_daemon(options: Str = "") -> HostProcess {
  process = start_command("serve --run till {options}")
  wait(1s)
  expect process.exit_code() is none
  process
}

// Runs a command that has to succeed, and returns what it printed.
pub fn ask(arguments: Str) -> Text {
  result = run_command(arguments)
  expect result.stderr == "" and result.exit_code == 0
  result.stdout.trim_end()
}

pub fn expect_refusal(arguments: Str, reason: Str) {
  expect run_command(arguments) == CommandResult { exit_code: 1, stderr: "menu: {reason}\n" }
}

pub fn open_branch() -> HostProcess {
  process = start_daemon()
  _ = ask("publish menu.csv --by hq")
  process
}

// The register command. It records its input, and then does what the file branch/trouble says.
fn till() -> u8 {
  {
    io.append_lines("branch/updates", io.read_stdin())
    trouble = io.read_text("branch/trouble") catch io.Error { reason: :missing, .. } { "" }
    if trouble == "slow" { _ = tasks.sleep(10s) }
    if trouble == "hang" { _ = tasks.sleep(forever) }
    if trouble == "fail" { 1 } else { 0 }
  } catch _ {
    2
  }
}

// The input of each run of the register command so far.
pub fn updates() -> List<Text> {
  (read_file("branch/updates") else "").lines().map(line => Text(line))
}
