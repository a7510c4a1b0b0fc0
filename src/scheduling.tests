// Tests of menus that head office schedules ahead, through the real main.
import server/scenarios { read_file, remove_file, set_disk_fault, wait, write_file }
import ./branch {
  FakeTills, Tills, ask, expect_damage_refused, expect_refusal, on_machine, prices_at, restart,
  sent, start_daemon,
}
import ./friday_noon { next_csv, noon_menu, wait_until_friday, with_noon_menu }

with scenarios, Tills = FakeTills.new()

test "a scheduled menu takes over at its time, even if nothing can be saved" {
  with_noon_menu(process => {
    expect process.stderr().contains("scheduled {noon_menu}\n  dropped: tea\n")
    expect prices_at("11:59") == "soup 6.50, sandwich 9.00, tea 2.00"
    expect prices_at("12:00") == "soup 7.50, sandwich 10.00, pie 4.00"

    remove_file("next.csv")
    set_disk_fault(each(:ok, :full), optional: true)
    wait_until_friday("11:59:59")
    expect sent() == []
    wait(1s)
    expect sent() == ["soup 7.50, sandwich 10.00, pie 4.00, -tea"]
  })
}

test "a menu can't be scheduled before one is in force" {
  on_machine(() => {
    _ = start_daemon()
    expect_refusal(
      "publish menu.csv --from 12:00 --by hq",
      "head office hasn't published a menu yet",
    )
    expect ask("status") == "waiting for head office's menu"
    expect ask("publish menu.csv --from 09:00 --by hq") == "hq published a menu of 3 items"
  })
}

test "a menu is refused for a moment that's taken, a bad time or a bad file" {
  with_noon_menu(_ => {
    saved = read_file("branch/book.json")
    write_file("empty.csv", next_csv.lines()[0])
    write_file("dear.csv", next_csv.replace("7.50", "9.50"))
    for (arguments, reason) in [
      ("menu.csv --from 12:00", "menu #1 is already scheduled for that time"),
      ("menu.csv --from 2027-01-08T13:00:00+01:00", "menu #1 is already scheduled for that time"),
      ("menu.csv --from noon", "noon isn't a time, such as 14:00, 2027-03-01T14:00 or 90m"),
      ("empty.csv --from 13:00", "the menu has no items"),
      ("dear.csv --from 13:00", "soup costs 9.50, which is outside its bounds of 7.00 to 9.00"),
    ] {
      expect_refusal("publish {arguments} --by hq", reason)
    }

    expect read_file("branch/book.json") == saved
  })
}

test "scheduling forgets the menus that have been replaced, and keeps the one in force" {
  with_noon_menu(process => {
    wait_until_friday("12:30:00")
    _ = ask("publish soup.csv --from 1h --by hq")
    expect read_file("branch/book.json") is some(saved) and not saved.contains("tea")

    _ = sent()
    _ = restart(process)
    expect sent() == ["whole: soup 7.50, sandwich 10.00, pie 4.00"]
  })
}

test "a branch's edit under a clock that's too fast doesn't bring a menu forward for good" {
  with_noon_menu(_ => {
    wait_until_friday("12:30:00")
    _ = ask("sold-out --item soup --days sun --by bo")
    _ = sent()
    wait_until_friday("08:00:00")
    expect sent() == ["soup 6.50, sandwich 9.00, tea 2.00, -pie"]
    wait_until_friday("12:00:00")
    expect sent() == ["soup 7.50, sandwich 10.00, pie 4.00, -tea"]
  })
}

test "waiting menus are listed after the changes, until they take over" {
  with_noon_menu(_ => {
    expect ask("changes") == "waiting  {noon_menu}"
    _ = ask("sold-out --item soup --until 06:00 --by bo")
    expect ask("changes") == """
      in force  #2 soup sold out, until Fri 2027-01-08 06:00 UTC, by bo
      waiting   {noon_menu}
      """
    wait_until_friday("12:00:00")
    expect ask("changes") == "no changes"
  })
}

test "an explanation says which menu it goes by, while that's still waiting" {
  with_noon_menu(_ => {
    expect ask("explain pie --at 12:00").lines()[1..3] == ["going by {noon_menu}", "pie costs 4.00"]
    expect ask("explain tea --at 11:59").lines()[1] == "tea costs 2.00"
    expect_refusal("explain pie", "the menu has no item named pie")
    expect_refusal("explain tea --at 12:00", "the menu has no item named tea")
    wait_until_friday("12:00:00")
    expect ask("explain pie {each("", "--at 13:00")}").lines()[1] == "pie costs 4.00"
  })
}

test "menus wait in order of time, and after downtime only the last that's due is sent" {
  with_noon_menu(process => {
    morning_menu = "#2 menu of 1 item, from Fri 2027-01-08 09:00 UTC, by hq"
    expect ask("publish soup.csv --from 09:00 --by hq") == """
      scheduled {morning_menu}
        dropped: sandwich
        dropped: tea
        still to come: {noon_menu}
      """
    expect ask("changes") == "waiting  {morning_menu}\nwaiting  {noon_menu}"

    wait_until_friday("08:00:00")
    process.signal(:kill)
    wait_until_friday("13:00:00")
    _ = start_daemon()
    expect sent() == ["whole: soup 7.50, sandwich 10.00, pie 4.00"]
  })
}

test "a later menu's dropped items are those of the menu due just before it" {
  with_noon_menu(_ => {
    expect ask("publish menu.csv --from 13:00 --by hq") == """
      scheduled #2 menu of 3 items, from Fri 2027-01-08 13:00 UTC, by hq
        dropped: pie
      """
  })
}

test "a plain publish leaves a waiting menu alone, and replaces one that has taken over" {
  with_noon_menu(process => {
    from = each("", "--from 21:22", "--from 0s", "--from 2027-01-01T09:00")
    expect ask("publish menu.csv {from} --by hq")
      == "hq published a menu of 3 items\n  still to come: {noon_menu}"
    wait_until_friday("12:00:00")
    expect sent() == ["soup 7.50, sandwich 10.00, pie 4.00, -tea"]

    // A time that has passed means now, and so is later than noon.
    wait_until_friday("12:30:00")
    expect ask("publish menu.csv {each("", "--from 2027-01-08T11:00")} --by hq")
      == "hq published a menu of 3 items\n  dropped: pie"
    expect sent() == ["soup 6.50, sandwich 9.00, tea 2.00, -pie"]
    _ = restart(process)
    expect sent() == ["whole: soup 6.50, sandwich 9.00, tea 2.00"]
  })
}

test "only head office may schedule or cancel a menu" {
  with_noon_menu(process => {
    _ = restart(process, "--head-office-user 4321")
    saved = read_file("branch/book.json")
    expect_refusal("cancel 1 --by hq", "only head office's user may cancel a menu")
    expect_refusal(
      "publish next.csv --from 13:00 --by hq",
      "only head office's user may publish the menu",
    )
    expect read_file("branch/book.json") == saved and ask("changes") == "waiting  {noon_menu}"

    expect ask("sold-out --all --until 14:00 --by bo").starts_with("added #2")
    expect ask("cancel 2 --by bo").starts_with("bo canceled #2")
  })
}

test "a canceled menu never takes over, even after a restart" {
  with_noon_menu(process => {
    expect ask("cancel 1 --by hq") == "hq canceled {noon_menu}"
    expect process.stderr().contains("hq canceled {noon_menu}\n")
    _ = restart(process)
    expect ask("changes") == "no changes"
    wait_until_friday("12:00:00")
    expect sent() == ["whole: soup 6.50, sandwich 9.00, tea 2.00"]
  })
}

test "a menu that has taken over can't be canceled" {
  with_noon_menu(_ => {
    wait_until_friday("12:00:00")
    expect_refusal("cancel 1 --by hq", "there's no change 1, or it's already over")
    expect sent() == ["soup 7.50, sandwich 10.00, pie 4.00, -tea"]
  })
}

test "a discount that spans a new menu follows it, and its author is warned" {
  with_noon_menu(_ => {
    expect ask("discount 20% --category lunch --from 11:30 --until 14:00 --by ann") == """
      added #2 20% off category lunch, from Fri 2027-01-08 11:30 UTC until Fri 2027-01-08 14:00 UTC, by ann
        soup is held at head office's minimum of 7.00, under menu #1
      """
    expect ask("explain pie --at 12:00").lines()[1..3] == ["going by {noon_menu}", "pie costs 3.20"]
    for (time_of_day, update) in [
      ("11:30:00", "soup 5.20, sandwich 7.20"),
      ("12:00:00", "soup 7.00, sandwich 8.00, pie 3.20, -tea"),
      ("14:00:00", "soup 7.50, sandwich 10.00, pie 4.00"),
    ] {
      wait_until_friday(time_of_day)
      expect sent() == [update]
    }
  })
}

test "a change is checked against the first menu in its hours on which it covers an item" {
  with_noon_menu(_ => {
    for (change, reason) in [
      ("sold-out --item pie --until 12:00", "the menu has no item named pie"),
      ("sold-out --item tea --from 12:00 --until 14:00", "the menu has no item named tea"),
      (
        "sold-out --category drinks --from 12:00 --days sat",
        "the menu has no category named drinks",
      ),
      ("price 8.50 --item soup --until 14:00", "soup has to cost from 5.00 to 8.00"),
      ("price 8.50 --item soup --days sat", "soup has to cost from 5.00 to 8.00"),
      ("price 5.01 --item pie --until 14:00", "pie has to cost from 3.00 to 5.00"),
    ] {
      expect_refusal("{change} --by bo", reason)
    }

    expect ask("price 8.50 --item soup --from 12:00 --until 14:00 --by bo").lines().size == 1
    expect ask("price 3.50 --item pie --until 14:00 --by bo").lines().size == 1
    expect ask("price 11.00 --item sandwich --until 14:00 --by bo").lines()[1..]
      == ["  sandwich is held at head office's maximum of 10.50, under menu #1"]
    expect prices_at("12:00") == "soup 8.50, sandwich 10.50, pie 3.50"
  })
}

test "a reply goes by the menu that stands in, and ends with the later ones in order of time" {
  with_noon_menu(_ => {
    _ = ask("discount 0 --all --days sat --by bo")
    for from in ["16:00", "15:00", "14:00"] { _ = ask("publish next.csv --from {from} --by hq") }
    _ = ask("publish soup.csv --from 13:00 --by hq")
    expect ask("discount 50% --item pie --until 16:00 --by ann") == """
      added #7 50% off pie, until Fri 2027-01-08 16:00 UTC, by ann
        pie is held at head office's minimum of 3.00
        during its own hours, it overrides: #2 0.00 off everything, sat 00:00-24:00, by bo
        pie is held at head office's minimum of 3.00, under menu #5
        pie is held at head office's minimum of 3.00, under menu #4
      """

    // A price that's exactly at a bound isn't held there.
    for price in [3, 5] {
      expect not ask("price {price} --item pie --until 16:00 --by ann").contains("held")
    }
  })
}

test "a menu and the changes that begin or end at its time make one update" {
  with_noon_menu(_ => {
    _ = ask("sold-out --item soup --until 12:00 --by bo")
    _ = ask("price 3.50 --item pie --from 12:00 --until 14:00 --by bo")
    _ = sent()
    wait_until_friday("12:00:00")
    expect sent() == ["soup 7.50, sandwich 10.00, pie 3.50, -tea"]
  })
}

test "a change that was prepared for a canceled menu stays" {
  with_noon_menu(_ => {
    _ = ask("price 3.50 --item pie --until 14:00 --by bo")
    expect ask("cancel 1 --by hq") == "hq canceled {noon_menu}"
    expect ask("changes") == "in force  #2 pie at 3.50, until Fri 2027-01-08 14:00 UTC, by bo"
    wait_until_friday("12:00:00")
    expect sent() == []
    expect ask("publish next.csv --from 13:00 --by hq").starts_with("scheduled #3 ")
  })
}

test "after a save fails, a menu is logged as scheduled or canceled only if that took effect" {
  (command, description) = each(
    ("publish soup.csv --from 13:00 --by hq", "scheduled #2 menu of 1 item"),
    ("cancel 1 --by hq", "hq canceled #1 menu of 3 items"),
  )

  // The file is replaced between a save's two syncs.
  (good_syncs, is_replaced) = each((0, false), (1, true))
  with_noon_menu(process => {
    scenarios.main_host().edit_disk(disk => disk.syncs_before_failure = good_syncs)
    expect scenarios.run_command(command).exit_code == 3
    expect (ask("changes") != "waiting  {noon_menu}") == is_replaced
    expect process.stderr().contains(description) == is_replaced
  })
}

test "a book whose menus share an id or a moment, or are out of order, is damaged" {
  (good, bad) = each(
    (`"id":2`, `"id":1`),
    (`"id":2`, `"id":3`),
    (`"id":2`, `"id":4`),
    ("T13:00", "T12:00"),
    ("T13:00", "T11:00"),
  )
  with_noon_menu(process => {
    _ = ask("publish soup.csv --from 13:00 --by hq")
    _ = ask("sold-out --item soup --until 1h --by bo")
    expect_damage_refused(process, good, bad)
  })
}
