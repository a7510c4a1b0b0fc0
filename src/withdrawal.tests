// Tests of withdrawing one item, through the real main.
import server/scenarios { move_clock, read_file, run_command, wait, write_file }
import ./branch {
  FakeTills, Tills, ask, expect_damage_refused, expect_refusal, menu_csv, off_sale, on_machine,
  on_thursday_night, restart, sent, start_daemon,
}
import ./friday_noon { next_csv, noon_menu, wait_until_friday, with_noon_menu }

with scenarios, Tills = FakeTills.new()

const friday = "2027-01-08T06:00"
const saturday = "2027-01-09T06:00"
const monday = "2027-01-11T06:00"
const tuesday = "2027-01-12T06:00"
const monday_menu = "#1 menu of 3 items, from Mon 2027-01-11 06:00 UTC, by hq"

test "a withdrawal is logged and sent, can be repeated, and isn't a change" {
  on_thursday_night(process => {
    expect ask("withdraw soup --by hq") == "hq withdrew soup"
    expect process.stderr().count("hq withdrew soup\n") == 1
    wait(100ms)
    expect Tills.take_updates()
      == [`{"whole_menu":false,"set":{"soup":{"price":6.50,"available":false}},"remove":[]}`]
    expect ask("changes") == "no changes"
    expect ask("explain soup").ends_with("\nsoup is unavailable\n  head office has withdrawn it")

    expect ask("withdraw soup --by hq") == "hq withdrew soup"
    expect process.stderr().count("hq withdrew soup\n") == 2
    expect_refusal("cancel 1 --by hq", "there's no change 1, or it's already over")
    expect sent() == []
    expect ask("sold-out --item tea --until 23:00 --by bo").starts_with("added #1 ")
  })
}

test "a withdrawn item keeps its place and its discount, and stays withdrawn when that ends" {
  on_thursday_night(_ => {
    _ = ask("discount 20% --category lunch --until 23:00 --by ann")
    _ = ask("withdraw soup --by hq")
    expect ask("preview").lines()[1..]
      == ["soup      5.20  unavailable", "sandwich  7.20  available", "tea       2.00  available"]
    _ = sent()
    wait(97m + 47s)
    expect sent() == []
    wait(2s)
    expect sent() == ["soup 6.50 off, sandwich 9.00"]
  })
}

test "a branch can't bring a withdrawn item back" {
  on_thursday_night(_ => {
    _ = ask("withdraw soup --by hq")
    _ = sent()
    expect ask("available --item soup --until 23:00 --by bo").lines()[1..]
      == ["  soup stays unavailable, since head office has withdrawn it"]
    expect sent() == []
  })
}

test "a withdrawal outlasts a crash, and ends when a file offers the item again" {
  on_thursday_night(process => {
    expect ask("withdraw tea --by hq") == "hq withdrew tea"
    process.signal(:kill)
    _ = sent()
    _ = start_daemon()
    expect sent() == ["whole: soup 6.50, sandwich 9.00, tea 2.00 off"]
    expect ask("publish menu.csv --by hq") == "hq published a menu of 3 items\n  offered again: tea"
    expect sent() == ["tea 2.00"]
  })
}

test "the daemon stops at SIGINT or SIGHUP, and the next one sends the withdrawal with the menu" {
  on_thursday_night(process => {
    _ = ask("withdraw soup --by hq")
    process.signal(each(:int, :hup))
    expect process.wait_for_exit(1s) == 0
    _ = sent()
    _ = start_daemon()
    expect sent() == ["whole: soup 6.50 off, sandwich 9.00, tea 2.00"]
  })
}

test "an unknown item or another user is refused, and nothing is saved, logged or sent" {
  (options, item, reason) = each(
    ("", "Soup", "the menu has no item named Soup"),
    ("", "lunch", "the menu has no item named lunch"),
    ("--head-office-user 4321", "soup", "only head office's user may withdraw an item"),
  )
  on_thursday_night(first => {
    process = restart(first, options)
    _ = sent()
    (saved, logged) = (read_file("branch/book.json"), process.stderr())
    expect_refusal("withdraw {item} --by hq", reason)
    expect sent() == [] and process.stderr() == logged and read_file("branch/book.json") == saved
  })
}

test "nothing can be withdrawn before there's a menu" {
  on_machine(() => {
    _ = start_daemon()
    expect_refusal("withdraw soup --by hq", "head office hasn't published a menu yet")
  })
}

test "a withdrawal takes one item, an author and no hours" {
  on_thursday_night(_ => {
    saved = read_file("branch/book.json")
    for arguments in ["soup", "--by hq", "soup tea --by hq", "soup --until 23:00 --by hq"] {
      expect run_command("withdraw {arguments}").exit_code == 2
    }

    expect sent() == [] and read_file("branch/book.json") == saved
  })
}

test "an item that's only on a waiting menu can be withdrawn" {
  on_thursday_night(process => {
    write_file("pie.csv", "{menu_csv}\npie,lunch,4.00,3.00,5.00,yes")
    _ = ask("publish pie.csv --from {monday} --by hq")
    expect ask("withdraw pie --by hq") == "hq withdrew pie"
    expect process.stderr().count("hq withdrew pie\n") == 1
    expect sent() == []

    if each(false, true) { _ = restart(process) }
    expect not ask("preview").contains("pie")
    expect ask("preview --at {monday}").lines()[1..] == [
      "soup      6.50  available",
      "sandwich  9.00  available",
      "tea       2.00  available",
      "pie       4.00  unavailable",
    ]

    expect_refusal("withdraw cake --by hq", "the menu has no item named cake")
  })
}

test "a publish ends a withdrawal for the menus that were already waiting too" {
  on_thursday_night(process => {
    _ = ask("publish menu.csv --from {monday} --by hq")
    _ = ask("withdraw tea --by hq")
    _ = ask("withdraw soup --by hq")
    reply = ask("publish menu.csv --by hq")
    expect reply == """
      hq published a menu of 3 items
        offered again: soup
        offered again: tea
        still to come: {monday_menu}
      """
    expect process.stderr().count("{reply}\n") == 1

    if each(false, true) { _ = restart(process) }
    expect off_sale("0s") == [] and off_sale(monday) == []
    expect not ask("publish menu.csv --by hq").contains("offered again")
  })
}

test "a later file ends a withdrawal at its time, unless it's canceled or the withdrawal is repeated" {
  on_thursday_night(process => {
    _ = ask("publish menu.csv --from {monday} --by hq")
    _ = ask("withdraw soup --by hq")
    expect ask("publish menu.csv --from {saturday} --by hq") == """
      scheduled #2 menu of 3 items, from Sat 2027-01-09 06:00 UTC, by hq
        offered again: soup
        still to come: {monday_menu}
      """

    if each(false, true) { _ = restart(process) }
    expect off_sale(friday) == ["soup"] and off_sale(saturday) == [] and off_sale(monday) == []
    _ = ask(each("cancel 2 --by hq", "withdraw soup --by hq"))
    for day in [friday, saturday, monday] { expect off_sale(day) == ["soup"] }
  })
}

test "a file that leaves an item out or says no doesn't end its withdrawal" {
  on_thursday_night(_ => {
    write_file("no.csv", menu_csv.replace("8.00,yes", "8.00,no"))
    write_file("without.csv", menu_csv.replace("soup,lunch,6.50,5.00,8.00,yes\n", ""))
    _ = ask("publish menu.csv --from {monday} --by hq")
    _ = ask("publish no.csv --from {tuesday} --by hq")
    _ = ask("withdraw soup --by hq")
    for file in ["without.csv", "no.csv"] {
      expect not ask("publish {file} --by hq").contains("offered again")
      expect off_sale(monday) == ["soup"]
    }

    expect ask("publish menu.csv --by hq").contains("\n  offered again: soup\n")
    expect off_sale(monday) == [] and off_sale(tuesday) == ["soup"]
  })
}

test "each file that would end a withdrawal says so, in its own order, until one has taken over" {
  on_thursday_night(_ => {
    _ = ask("withdraw sandwich --by hq")
    _ = ask("withdraw soup --by hq")
    for day in [friday, saturday] {
      expect ask("publish menu.csv --from {day} --by hq").lines()[1..]
        == ["  offered again: soup", "  offered again: sandwich"]
    }

    move_clock(9h)
    expect ask("publish menu.csv --from {monday} --by hq").lines().size == 1
  })
}

test "a menu that was scheduled before a withdrawal doesn't put the item back on sale" {
  with_noon_menu(_ => {
    expect ask("withdraw soup --by hq") == "hq withdrew soup"
    expect sent() == ["soup 6.50 off"]
    expect ask("changes") == "waiting  {noon_menu}"
    expect ask("explain soup --at 12:00").ends_with("head office has withdrawn it")
    wait_until_friday("12:00:00")
    expect sent() == ["soup 7.50 off, sandwich 10.00, pie 4.00, -tea"]
  })
}

test "an item that's only on a replaced menu can't be withdrawn, and no menu gains an item" {
  with_noon_menu(_ => {
    _ = ask("withdraw tea --by hq")
    expect sent() == ["tea 2.00 off"]
    wait_until_friday("12:00:00")
    expect sent() == ["soup 7.50, sandwich 10.00, pie 4.00, -tea"]
    expect_refusal("withdraw tea --by hq", "the menu has no item named tea")
    _ = ask("withdraw pie --by hq")
    expect sent() == ["pie 4.00 off"]
  })
}

test "setting the clock back to an older menu doesn't undo a withdrawal" {
  with_noon_menu(_ => {
    wait_until_friday("12:30:00")
    _ = sent()
    _ = ask("withdraw soup --by hq")
    expect sent() == ["soup 7.50 off"]
    wait_until_friday("08:00:00")
    expect sent() == ["soup 6.50 off, sandwich 9.00, tea 2.00, -pie"]
  })
}

test "a withdrawal returns if the clock is set back to before the menu that ended it" {
  on_thursday_night(_ => {
    _ = ask("withdraw soup --by hq")
    _ = ask("publish menu.csv --from {friday} --by hq")
    expect sent() == ["soup 6.50 off"]
    wait_until_friday("07:00:00")
    expect sent() == ["soup 6.50"]

    move_clock(-2h)
    wait(5s)
    expect sent() == ["soup 6.50 off"]
    wait_until_friday("05:59:59")
    expect sent() == []
    wait(1s)
    expect sent() == ["soup 6.50"]
  })
}

test "a menu that's scheduled after the last withdrawal offers the item again, at its time" {
  (is_repeated, updates) = each((false, "soup 6.50"), (true, ""))
  with_noon_menu(_ => {
    _ = ask("withdraw soup --by hq")
    expect ask("publish menu.csv --from 09:00 --by hq").starts_with("scheduled #2 ")
    if is_repeated { _ = ask("withdraw soup --by hq") }
    expect sent() == ["soup 6.50 off"]
    wait_until_friday("09:00:00")
    expect sent().join("; ") == updates
  })
}

test "a waiting menu goes by its own row once a publish has ended the withdrawal" {
  with_noon_menu(_ => {
    _ = ask("withdraw soup --by hq")
    _ = sent()
    expect ask("publish menu.csv --by hq").ends_with("still to come: {noon_menu}")
    expect sent() == ["soup 6.50"]
    if each(false, true) {
      _ = ask("cancel 1 --by hq")
      _ = ask("publish next.csv --from 12:00 --by hq")
    }

    wait_until_friday("12:00:00")
    expect sent() == ["soup 7.50, sandwich 10.00, pie 4.00, -tea"]
  })
}

test "a withdrawal that a scheduled menu has ended stays over once that menu is forgotten" {
  with_noon_menu(_ => {
    _ = ask("withdraw soup --by hq")
    _ = ask("publish menu.csv --from 09:00 --by hq")
    wait_until_friday("10:00:00")
    write_file("no.csv", next_csv.replace("9.00,yes", "9.00,no"))
    _ = ask("publish no.csv {each("", "--from 11:00")} --by hq")
    expect ask("explain soup --at 12:00").ends_with("head office offers it")
  })
}

test "a book whose withdrawal is ahead of the count of ids is damaged" {
  with_noon_menu(process => {
    _ = ask("withdraw soup --by hq")
    expect_damage_refused(process, `"soup":1`, `"soup":2`)
  })
}

// The program wrote this when it kept a withdrawal as a `no` in every menu.
const marked_menu = `{`
  + `"soup":{"category":"lunch","price":6.50,"min":5.00,"max":8.00,"available":false},`
  + `"sandwich":{"category":"lunch","price":9.00,"min":6.00,"max":11.00,"available":true},`
  + `"tea":{"category":"drinks","price":2.00,"min":2.00,"max":3.00,"available":true}}`

const marked_book = `{"menu":`
  + marked_menu
  + `,"scheduled":[{"id":1,"menu":`
  + marked_menu
  + `,"starts":"2027-01-11T06:00:00.000Z","author":"hq"}],"changes":[],"last_id":1}`

test "a withdrawal that an earlier version saved still holds" {
  on_thursday_night(process => {
    write_file("branch/book.json", marked_book)
    _ = restart(process)
    expect sent() == ["whole: soup 6.50 off, sandwich 9.00, tea 2.00"]
    expect off_sale("0s") == ["soup"] and off_sale(monday) == ["soup"]
  })
}
