// Tests of clients that act at the same time, through the real main.
import tasks
import server/scenarios { run_command, wait, write_file }
import ./branch { FakeTills, Tills, ask, menu_csv, on_machine, open_branch, registers_show }

with scenarios, Tills = FakeTills.new()

test "clients that act at once each get their own change, and none is lost" {
  on_machine(() => {
    process = open_branch()
    write_file("menu.csv", menu_csv.replace("9.00", "10.00"))
    commands: List<Text> = [
      "sold-out --item soup --until 12:00 --by bo",
      "discount 1 --item sandwich --until 12:00 --by ann",
      "price 3 --item tea --until 12:00 --by cy",
      "publish menu.csv --by di",
    ]

    replies = simulate(only: [], () => tasks.map(commands, command => ask(command)))
    expect replies[..3].map(reply => Text(reply.first_bytes(8))).sorted()
      == ["added #1", "added #2", "added #3"]
    wait(1m)
    for reply in replies { expect process.stderr().count("{reply}\n") == 1 }
    expect registers_show()
      == ["sandwich 9.00 available", "soup 6.50 unavailable", "tea 3.00 available"]
  })
}

test "of clients that schedule at once, only one gets each moment, and no edit is lost" {
  on_machine(() => {
    _ = open_branch()
    _ = ask("publish menu.csv --from 11:00 --by hq")
    commands: List<Text> = [
      "publish menu.csv --from 12:00 --by ann",
      "publish menu.csv --from 12:00 --by bo",
      "publish menu.csv --from 10:00 --by cy",
      "sold-out --item soup --until 12:00 --by di",
      "cancel 1 --by hq",
    ]

    codes = simulate(only: [], () => tasks.map(commands, command => run_command(command).exit_code))
    expect codes == [0, 1, 0, 0, 0] or codes == [1, 0, 0, 0, 0]
    listed = ask("changes")
    expect listed.lines().map(line => Text(line.cut_text(", by ").1 else line))
      == ["di", "cy", if codes[0] == 0 { "ann" } else { "bo" }]
    for id in 2..=4 { expect listed.count("#{id} ") == 1 }
  })
}

test "withdrawals that arrive at once, among other edits, are all accepted and none is lost" {
  on_machine(() => {
    _ = open_branch()
    commands: List<Text> = [
      "withdraw soup --by ann",
      "withdraw soup --by bo",
      "withdraw tea --by cy",
      "discount 1 --category lunch --until 12:00 --by di",
    ]

    replies = simulate(only: [], () => tasks.map(commands, command => ask(command)))
    expect replies[..3] == ["ann withdrew soup", "bo withdrew soup", "cy withdrew tea"]
    expect replies[3].starts_with("added #1 ")
    wait(1m)
    expect registers_show()
      == ["sandwich 8.00 available", "soup 5.50 unavailable", "tea 2.00 unavailable"]
  })
}

test "if a publish and a withdrawal arrive at once, the item is on sale only if the reply says so" {
  on_machine(() => {
    _ = open_branch()
    commands: List<Text> = ["publish menu.csv --by hq", "withdraw soup --by hq"]
    replies = simulate(only: [], () => tasks.map(commands, command => ask(command)))
    wait(1m)
    expect registers_show().has("soup 6.50 available") == replies[0].contains("offered again: soup")
  })
}
