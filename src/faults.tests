// Tests of edits that meet crashes, power cuts and disk faults, through the real main.
import server/scenarios {
  move_clock, power_loss, remove_file, run_command, set_disk_fault, wait, write_file,
}
import ./branch {
  FakeTills, Tills, ask, menu_csv, on_machine, on_thursday_night, open_branch, previewed,
  registers_show, restart, start_daemon,
}

with scenarios, Tills = FakeTills.new()

test "whatever fails, a confirmed change is kept, and the registers end up showing the menu" {
  on_machine(() => {
    process = open_branch()
    _ = ask("price 3 --item tea --until 12:00 --by ann")
    wait(1s)
    result = simulate(() => {
      answer = run_command("sold-out --item soup --until 12:00 --by bo")
      wait(1s)
      answer
    })

    if process.exit_code() is none {
      expect previewed().has("soup 6.50 unavailable") == process.stderr().contains("added #2 soup")
    } else {
      _ = start_daemon()
    }

    wait(2m)
    expect registers_show() == previewed()

    power_loss()
    _ = start_daemon()
    menu = previewed()
    expect result.exit_code != 1 and registers_show() == menu and menu.has("tea 3.00 available")
    if result.exit_code == 0 { expect menu.has("soup 6.50 unavailable") }
  })
}

test "whatever fails, a confirmed menu, withdrawal or cancellation is kept, and an unconfirmed one is all or nothing" {
  (command, tea) = each(
    ("cancel 1 --by ann", "tea 2.00 available"),
    ("publish menu.csv --by hq", "tea 2.50 available"),
    ("withdraw tea --by hq", "tea 3.00 unavailable"),
  )
  on_machine(() => {
    process = open_branch()
    _ = ask("price 3 --item tea --until 12:00 --by ann")
    write_file("menu.csv", menu_csv.replace("3.00", "2.50"))
    unedited = previewed()
    edited = unedited[..2] + [Text(tea)]
    result = simulate(() => run_command(command))

    if process.exit_code() is not none { _ = start_daemon() }
    expect result.exit_code != 1
    expect previewed() == edited or (result.exit_code != 0 and previewed() == unedited)

    power_loss()
    _ = start_daemon()
    expect previewed() == edited or (result.exit_code != 0 and previewed() == unedited)
    expect registers_show() == previewed()
  })
}

test "whatever fails, scheduling or canceling a menu is kept if it's confirmed, and is all or nothing" {
  (command, tea) = each(
    ("cancel 1 --by hq", "tea 2.00 available"),
    ("publish later.csv --from 11:00 --by hq", "tea 3.00 available"),
  )
  on_machine(() => {
    _ = open_branch()
    write_file("next.csv", menu_csv.replace("drinks,2.00", "drinks,2.50"))
    write_file("later.csv", menu_csv.replace("drinks,2.00", "drinks,3.00"))
    _ = ask("publish next.csv --from 10:00 --by hq")
    result = simulate(() => run_command(command))
    expect result.exit_code != 1

    power_loss()
    _ = start_daemon()
    expect registers_show().has("tea 2.00 available")
    move_clock(2h)
    wait(6s)
    expect registers_show().has(tea)
      or (result.exit_code != 0 and registers_show().has("tea 2.50 available"))
  })
}

test "after a save fails, the daemon goes by what a restart would find" {
  // The first sync is the new file's, and the second is its folder's, after the rename.
  (sync, tea) = each((1, "tea 2.00 available"), (2, "tea 3.00 available"))
  on_machine(() => {
    process = open_branch()
    scenarios.main_host().edit_disk(disk => disk.syncs_before_failure = sync - 1)
    expect run_command("price 3 --item tea --until 12:00 --by ann").exit_code == 3
    scenarios.main_host().edit_disk(disk => disk.syncs_before_failure = none)
    wait(1s)
    expect previewed().has(tea) and registers_show().has(tea)

    _ = restart(process)
    expect previewed().has(tea)
  })
}

test "after a save fails, the log describes the edit only if it took effect" {
  (command, description) = each(
    (
      "sold-out --item soup --until 06:00 --by bo",
      "added #1 soup sold out, until Fri 2027-01-08 06:00 UTC, by bo",
    ),
    ("cancel 1 --by bo", "bo canceled #1 tea at 3.00, until Fri 2027-01-08 06:00 UTC, by ann"),
    ("publish menu.csv --by cy", "cy published a menu of 3 items\n  dropped: tea"),
    ("withdraw soup --by cy", "cy withdrew soup"),
  )

  // The file is replaced between a save's two syncs.
  (good_syncs, is_replaced) = each((0, false), (1, true))
  on_thursday_night(process => {
    if command.starts_with("cancel") { _ = ask("price 3 --item tea --until 06:00 --by ann") }
    write_file("menu.csv", menu_csv.replace("tea", "coffee"))
    wait(1s)
    (unedited, log_size) = (registers_show(), process.stderr().size)

    scenarios.main_host().edit_disk(disk => disk.syncs_before_failure = good_syncs)
    result = run_command(command)
    expect result.exit_code == 3 and result.stdout == ""
    expect result.stderr.lines() is [failure] and failure.starts_with("menu: couldn't save: ")

    wait(1s)
    logged = process.stderr()[log_size..]
    expect (registers_show() != unedited) == is_replaced
    expect logged.count("couldn't save: ") == 1
    expect if is_replaced { logged.count("{description}\n") == 1 } else { logged.lines().size == 1 }
  })
}

test "a save that fails while book.json is missing doesn't make the daemon forget the book" {
  on_machine(() => {
    _ = open_branch()
    _ = ask("price 3 --item tea --until 10:00 --by ann")
    _ = ask("sold-out --item soup --until 12:00 --by bo")
    remove_file("branch/book.json")
    set_disk_fault(:full)
    expect run_command("sold-out --all --until 12:00 --by bo").exit_code == 3
    set_disk_fault(:ok)

    wait(1h)
    expect registers_show()
      == ["sandwich 9.00 available", "soup 6.50 unavailable", "tea 2.00 available"]

    // The next save puts the file back.
    expect ask("price 8 --item sandwich --until 12:00 --by ann").starts_with("added #3")
    power_loss()
    _ = start_daemon()
    expect previewed() == ["sandwich 8.00 available", "soup 6.50 unavailable", "tea 2.00 available"]
  })
}
