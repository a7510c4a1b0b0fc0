// These tests run the real main, as the daemon and as its clients, on a simulated machine.
import server/scenarios {
  CommandResult, HostProcess, read_file, run_command, start_command, wait, write_file,
}

with scenarios

const menu_csv = """
  item,category,price,min,max,available
  soup,lunch,6.50,5.00,8.00,yes
  sandwich,lunch,9.00,6.00,11.00,yes
  tea,drinks,2.00,2.00,3.00,yes
  """

// The machine's clock starts on Monday 2027-03-01, just after 09:00 UTC.
fn on_machine(scene: fn()) {
  files: [(Str, [u8])] = [("menu.csv", menu_csv)]
  scenarios.run(main, autostart: false, settings: ["MENU_DIR=branch"], files: files, scene)
}

fn start_daemon(options: Str = "") -> HostProcess {
  process = start_command("serve {options}")
  wait(1s)
  expect process.exit_code() is none
  process
}

// Runs a command that has to succeed, and returns what it printed.
fn ask(arguments: Str) -> Text {
  result = run_command(arguments)
  expect result.stderr == "" and result.exit_code == 0
  result.stdout.trim_end()
}

fn expect_refusal(arguments: Str, reason: Str) {
  expect run_command(arguments) == CommandResult { exit_code: 1, stderr: "menu: {reason}\n" }
}

test "head office's menu is saved, and the daemon stops at SIGTERM" {
  on_machine(() => {
    process = start_daemon()
    expect ask("publish menu.csv --by hq") == "hq published a menu of 3 items"
    expect read_file("branch/book.json") is some(saved) and saved.contains("sandwich")
    process.signal(:term)
    expect process.wait_for_exit(1s) == 0
  })
}

test "only head office's user may publish" {
  on_machine(() => {
    _ = start_daemon("--head-office-user 4321")
    expect_refusal("publish menu.csv --by hq", "only head office's user may publish the menu")
  })
}

test "an empty menu is refused" {
  on_machine(() => {
    _ = start_daemon()
    write_file("empty.csv", "item,category,price,min,max,available\n")
    expect_refusal("publish empty.csv --by hq", "the menu has no items")
  })
}

test "a second daemon refuses to start, and leaves the first one's socket alone" {
  on_machine(() => {
    _ = start_daemon()
    expect run_command("serve")
      == CommandResult { exit_code: 3, stderr: "menu: another daemon is using branch\n" }
    _ = ask("publish menu.csv --by hq")
  })
}

test "a damaged book stops the daemon, and isn't replaced" {
  on_machine(() => {
    write_file("branch/book.json", `{"menu":`)
    result = run_command("serve")
    expect result.exit_code == 3 and result.stderr.contains("book.json is damaged")
    expect read_file("branch/book.json") == `{"menu":`
  })
}

test "a client says so when there's no daemon" {
  on_machine(() => {
    result = run_command("publish menu.csv --by hq")
    expect result.exit_code == 3 and result.stderr.contains("can't reach a daemon in branch")
  })
}
