// These tests run the real main, as the daemon and as its clients, on a simulated machine.
import server/scenarios { CommandResult, read_file, run_command, wait, write_file }
import ./branch {
  FakeTills, Tills, ask, expect_damage_refused, expect_refusal, off_sale, on_machine,
  on_thursday_night, open_branch, open_branch_at, prices_at, restart, start_daemon,
}

with scenarios, Tills = FakeTills.new()

test "head office's menu is saved, and the daemon stops at SIGTERM" {
  on_machine(() => {
    process = start_daemon()
    expect ask("publish menu.csv --by hq") == "hq published a menu of 3 items"
    expect read_file("branch/book.json") is some(saved) and saved.contains("sandwich")
    process.signal(:term)
    expect process.wait_for_exit(1s) == 0
  })
}

test "only head office's user may publish" {
  on_machine(() => {
    _ = start_daemon("--head-office-user 4321")
    expect_refusal("publish menu.csv --by hq", "only head office's user may publish the menu")
  })
}

test "another user can add and cancel changes, but can't alter head office's menu" {
  on_machine(() => {
    _ = restart(open_branch(), "--head-office-user 4321")
    _ = Tills.take_updates()
    saved = read_file("branch/book.json")
    explained = ask("explain --at 10:00")

    write_file("menu.csv", branch.menu_csv.replace("6.50,5.00", "4.00,1.00"))
    expect_refusal("publish menu.csv --by hq", "only head office's user may publish the menu")
    wait(1s)
    expect read_file("branch/book.json") == saved and Tills.updates() == []
    expect ask("explain --at 10:00") == explained

    expect ask("discount 50% --item soup --until 12:00 --by ann").starts_with("added #1")
    wait(1s)
    expect ask("cancel 1 --by ann").starts_with("ann canceled #1")
    wait(1s)
    expect Tills.updates() == [
      `{"whole_menu":false,"set":{"soup":{"price":5.00,"available":true}},"remove":[]}`,
      `{"whole_menu":false,"set":{"soup":{"price":6.50,"available":true}},"remove":[]}`,
    ]

    expect ask("explain --at 10:00") == explained
  })
}

test "head office and the log are told which items a new menu drops, in the old menu's order" {
  on_machine(() => {
    process = open_branch()
    [header, soup, _, tea] = branch.menu_csv.lines() else panic("the menu has three items")
    write_file("soup.csv", "{header}\n{soup}\n")
    reply = ask("publish soup.csv --by hq")
    expect reply == """
      hq published a menu of 1 item
        dropped: sandwich
        dropped: tea
      """
    expect process.stderr().contains("{reply}\n")
    expect ask("publish soup.csv --by hq") == "hq published a menu of 1 item"
    expect ask("publish menu.csv --by hq") == "hq published a menu of 3 items"

    write_file("tea.csv", "{header}\n{tea}\n")
    expect ask("publish tea.csv --by hq") == """
      hq published a menu of 1 item
        dropped: soup
        dropped: sandwich
      """
  })
}

test "an empty menu is refused" {
  on_machine(() => {
    _ = start_daemon()
    write_file("empty.csv", "item,category,price,min,max,available\n")
    expect_refusal("publish empty.csv --by hq", "the menu has no items")
  })
}

test "a second daemon refuses to start, and leaves the first one's socket alone" {
  on_machine(() => {
    _ = start_daemon()
    expect run_command("serve --run till")
      == CommandResult { exit_code: 3, stderr: "menu: another daemon is using branch\n" }
    _ = ask("publish menu.csv --by hq")
  })
}

// The program wrote this before it told authors what they override.
const earlier_book = `{"menu":{`
  + `"soup":{"category":"lunch","price":6.50,"min":5.00,"max":8.00,"available":true},`
  + `"tea":{"category":"drinks","price":2.00,"min":2.00,"max":3.00,"available":true}},"changes":[`
  + `{"id":1,"scope":{"category":"lunch"},"effect":{"percent_off":20.00},`
  + `"hours":{"weekly":{"days":["mon"],"opens":480,"closes":840}},"author":"ann"},`
  + `{"id":2,"scope":{"item":"soup"},"effect":{"percent_off":5.00},`
  + `"hours":{"ends":"2027-03-01T10:00:00.000Z"},"author":"bo"},`
  + `{"id":3,"scope":"all","effect":"sold_out",`
  + `"hours":{"starts":"2027-03-01T10:00:00.000Z","ends":"2027-03-01T11:00:00.000Z"},"author":"bo"}`
  + `],"last_id":3}`

test "an earlier version's book opens, and gives the same menu" {
  on_machine(() => {
    write_file("branch/book.json", earlier_book)
    _ = start_daemon()
    expect ask("preview").ends_with("\nsoup  6.17  available\ntea   2.00  available")
    expect ask("preview --at 10:00").ends_with("\nsoup  5.20  unavailable\ntea   2.00  unavailable")
  })
}

test "a damaged book stops the daemon, and isn't replaced" {
  on_machine(() => {
    write_file("branch/book.json", `{"menu":`)
    result = run_command("serve --run till")
    expect result.exit_code == 3 and result.stderr.contains("book.json is damaged")
    expect read_file("branch/book.json") == `{"menu":`
  })
}

test "a book whose ids are repeated, out of order or ahead of the count is damaged" {
  on_machine(() => {
    process = open_branch()
    _ = ask("sold-out --item soup --until 1h --by bo")
    _ = ask("sold-out --item tea --until 1h --by bo")
    expect_damage_refused(process, `"id":2`, each(`"id":1`, `"id":0`, `"id":3`))
  })
}

test "a client says so when there's no daemon" {
  on_machine(() => {
    result = run_command("publish menu.csv --by hq")
    expect result.exit_code == 3 and result.stderr.contains("can't reach a daemon in branch")
  })
}

test "each kind of change is confirmed in words, and outlasts a restart" {
  on_machine(() => {
    process = open_branch()
    expect ask("discount 12.5% --category lunch --hours 11:30-14:00 --days mon,fri --by ann")
      == "added #1 12.5% off category lunch, mon,fri 11:30-14:00, by ann"
    expect ask("sold-out --item soup --until 06:00 --by bo")
      == "added #2 soup sold out, until Tue 2027-03-02 06:00 UTC, by bo"
    expect ask("price 2.5 --item tea --from 15:00 --until 90s --by ann")
      == "added #3 tea at 2.50, from Mon 2027-03-01 15:00 UTC until Mon 2027-03-01 15:01:30 UTC, by ann"
    expect ask("available --all --hours 22:00-24:00 --by ann")
      == "added #4 everything available, daily 22:00-24:00, by ann\n"
        + "  a narrower change wins during its own hours: #2 soup sold out, until Tue 2027-03-02 06:00 UTC, by bo"
    expect ask("discount 0.5 --item soup --days sun --by ann")
      == "added #5 0.50 off soup, sun 00:00-24:00, by ann\n"
        + "  during its own hours, it overrides: #1 12.5% off category lunch, mon,fri 11:30-14:00, by ann"
    expect process.stderr().contains("added #2 soup sold out")

    _ = restart(process)
    expect ask("cancel 2 --by ann")
      == "ann canceled #2 soup sold out, until Tue 2027-03-02 06:00 UTC, by bo"
    expect_refusal("cancel 2 --by ann", "there's no change 2, or it's already over")
  })
}

test "a change that makes no sense is refused" {
  on_machine(() => {
    _ = start_daemon()
    expect_refusal("sold-out --all --until 1h --by bo", "head office hasn't published a menu yet")
    _ = ask("publish menu.csv --by hq")
    expect_refusal(
      "price 0.45 --item soup --until 1h --by bo",
      "soup has to cost from 5.00 to 8.00",
    )
    expect_refusal("sold-out --all --by bo", "a change needs --until, --hours or --days")
    for scope in ["", "--all --item soup"] {
      expect_refusal(
        "sold-out {scope} --until 1h --by bo",
        "a change needs just one of --item, --category and --all",
      )
    }

    for amount in ["101%", "-5%", "-1", "0.005", "half"] {
      expect_refusal(
        "discount {amount} --all --until 1h --by bo",
        "a discount is a share up to 100%, or an amount such as 1.50",
      )
    }

    expect run_command("sold-out --all --until 1h").exit_code == 2
  })
}

test "any future moment can be previewed and explained, but not a past one" {
  on_machine(() => {
    _ = open_branch()
    _ = ask("discount 20% --category lunch --hours 11:30-14:00 --days mon-fri --by ann")
    _ = ask("sold-out --item soup --until 06:00 --by bo")
    expect ask("preview --at 12:00") == """
      at Mon 2027-03-01 12:00 UTC
      soup      5.20  unavailable
      sandwich  7.20  available
      tea       2.00  available
      """
    expect ask("preview --at 2031-06-06T13:59").contains("soup      5.20  available")
    expect ask("preview --at 2031-06-07T13:59").contains("soup      6.50  available")
    expect ask("explain soup --at 12:00").contains("by ann: gives 5.20\n")
    expect ask("explain").count(" costs ") == 3
    expect_refusal("explain stew", "the menu has no item named stew")
    expect_refusal("preview --at 2027-03-01T08:59", "that time has passed")
  })
}

test "a discount of 0 exempts an item from a wider discount, until it ends" {
  on_thursday_night(_ => {
    _ = ask("discount 20% --category lunch --until 23:00 --by ann")
    _ = ask("discount 0 --item soup --until 22:00 --by bo")
    expect prices_at("21:59") == "soup 6.50, sandwich 7.20, tea 2.00"
    expect prices_at("22:00") == "soup 5.20, sandwich 7.20, tea 2.00"
    expect prices_at("23:00") == "soup 6.50, sandwich 9.00, tea 2.00"
  })
}

test "equal times make a window of 24 hours, from the day on which it opens" {
  on_thursday_night(_ => {
    expect ask("sold-out --item tea --hours 06:00-06:00 --days fri --by bo")
      == "added #1 tea sold out, fri 06:00-06:00, by bo"
    expect off_sale("2027-01-08T05:59") == [] and off_sale("2027-01-08T06:00") == ["tea"]
    expect off_sale("2027-01-09T05:59") == ["tea"] and off_sale("2027-01-09T06:00") == []
  })
}

test "the changes are listed until they're over" {
  on_machine(() => {
    _ = open_branch()
    _ = ask("sold-out --item soup --until 10:00 --by bo")
    _ = ask("sold-out --item tea --from 09:30 --until 10:00 --by bo")
    expect ask("changes") == """
      in force  #1 soup sold out, until Mon 2027-03-01 10:00 UTC, by bo
      waiting   #2 tea sold out, from Mon 2027-03-01 09:30 UTC until Mon 2027-03-01 10:00 UTC, by bo
      """
    wait(1h)
    expect ask("changes") == "no changes"
  })
}

test "the author is told where a change won't have its full effect" {
  on_machine(() => {
    _ = open_branch()
    _ = ask("price 8 --item sandwich --days sat --by bo")
    _ = ask("price 3 --item tea --days sat --by bo")
    _ = ask("sold-out --item soup --days sat --by bo")
    expect ask("discount 25% --category lunch --hours 11:30-14:00 --by ann") == """
      added #4 25% off category lunch, daily 11:30-14:00, by ann
        soup is held at head office's minimum of 5.00
        a narrower change wins during its own hours: #1 sandwich at 8.00, sat 00:00-24:00, by bo
      """

    write_file("menu.csv", branch.menu_csv.replace("3.00,yes", "3.00,no"))
    _ = ask("publish menu.csv --by hq")
    expect ask("available --item tea --days sun --by bo") == """
      added #5 tea available, sun 00:00-24:00, by bo
        tea stays unavailable, since head office has withdrawn it
      """
  })
}

test "the folder comes from --dir before MENU_DIR" {
  on_machine(() => {
    _ = start_daemon("--dir other")
    expect ask("status --dir other") == "waiting for head office's menu"
    expect run_command("status").exit_code == 3
  })
}

test "it's a wrong command line if neither --dir nor MENU_DIR names the folder" {
  scenarios.run(main, autostart: false, () => {
    stderr = "menu: name the daemon's folder with --dir or MENU_DIR\n"
    expect run_command("status") == CommandResult { exit_code: 2, stderr }
  })
}

test "an option that's given twice is a wrong command line, and changes nothing" {
  on_machine(() => {
    _ = open_branch()
    saved = read_file("branch/book.json")
    for (option, command) in [
      ("--item", "sold-out --item tea --item soup --until 1h --by bo"),
      ("--days", "discount 10% --all --days mon --days fri --by bo"),
      ("--hours", "discount 10% --all --hours 11:00-12:00 --hours 17:00-18:00 --by bo"),
      ("--category", "available --category lunch --until 1h --by bo --category=drinks"),
      ("--all", "sold-out --all --all --until 1h --by bo"),
      ("--from", "price 6 --item soup --from 1h --from 2h --until 1h --by bo"),
      ("--from", "publish menu.csv --from 1h --from 2h --by hq"),
      ("--until", "price 6 --item soup --until 1h --until 2h --by bo"),
      ("--by", "publish menu.csv --by hq --by bo"),
      ("--by", "withdraw soup --by hq --by bo"),
      ("--by", "cancel 1 --by ann --by bo"),
      ("--at", "preview --at 1h --at 1h"),
      ("--at", "explain --at 1h soup --at 2h"),
      ("--dir", "changes --dir other --dir branch"),
      ("--dir", "--dir other status --dir branch"),
      ("--run", "serve --run other --run till"),
      ("--timeout", "serve --run till --timeout 1s --timeout 2s"),
      ("--head-office-user", "serve --run till --head-office-user 1 --head-office-user 2"),
    ] {
      result = run_command(command)
      expect result.exit_code == 2 and result.stdout == ""
      expect result.stderr.contains("{option} was given twice")
    }

    expect ask("changes") == "no changes" and read_file("branch/book.json") == saved
  })
}

test "a change from the present minute begins at once" {
  on_thursday_night(_ => {
    expect ask("discount 10% --item soup --from 21:22 --until 2h --by bo")
      == "added #1 10% off soup, from Thu 2027-01-07 21:22 UTC until Thu 2027-01-07 23:22 UTC, by bo"
    wait(1s)
    expect Tills.updates().last()
      == `{"whole_menu":false,"set":{"soup":{"price":5.85,"available":true}},"remove":[]}`
  })
}

test "in a repeated hour, the present minute is the one that's running" {
  on_machine("EST5EDT,M3.2.0,M11.1.0", () => {
    _ = open_branch_at("2027-11-07T06:30:20Z")
    _ = ask("sold-out --item soup --from 01:30 --until {each("10m", "01:40")} --by bo")
    expect ask("changes")
      == "in force  #1 soup sold out, from Sun 2027-11-07 01:30 EST until Sun 2027-11-07 01:40 EST, by bo"
    expect ask("preview --at 2027-11-07T01:30") == ask("preview")
  })
}

test "a preview or an explanation at the present minute is for now" {
  on_thursday_night(_ => {
    for command in ["preview", "explain"] {
      expect ask("{command} --at 21:22") == ask(command)
      expect ask("{command} --at 2027-01-07T21:22") == ask(command)
    }
  })
}

test "the minute before, a time with seconds and an end aren't taken for the present minute" {
  on_thursday_night(_ => {
    expect ask("discount 10% --item soup --from 21:21 --until 2h --by bo")
      == "added #1 10% off soup, from Fri 2027-01-08 21:21 UTC until Fri 2027-01-08 23:21 UTC, by bo"
    expect ask("sold-out --item tea --until 21:22 --by bo")
      == "added #2 tea sold out, until Fri 2027-01-08 21:22 UTC, by bo"
    expect ask("sold-out --item soup --from 21:22:00 --until 2h --by bo")
      == "added #3 soup sold out, from Fri 2027-01-08 21:22 UTC until Fri 2027-01-08 23:22 UTC, by bo"
    expect ask("preview --at 21:22:00").starts_with("at Fri 2027-01-08 21:22 UTC")
    expect_refusal("preview --at 2027-01-07T21:21", "that time has passed")
    expect_refusal("preview --at 2027-01-07T21:22:00", "that time has passed")
  })
}

test "the author and the log are told which changes a new one overrides" {
  on_thursday_night(process => {
    for change in [
      "discount 20% --category lunch",
      "sold-out --item soup",
      "price 2.50 --item tea",
    ] {
      expect ask("{change} --until 23:00 --by ann").lines().size == 1
    }

    reply = ask("discount 5% --item soup --until 22:00 --by bo")
    expect reply == """
      added #4 5% off soup, until Thu 2027-01-07 22:00 UTC, by bo
        during its own hours, it overrides: #1 20% off category lunch, until Thu 2027-01-07 23:00 UTC, by ann
      """
    expect process.stderr().contains("{reply}\n")
    expect ask("preview").contains("soup      6.17")
  })
}

test "the overridden changes come last, by id, and leave out those that are over or off the menu" {
  on_machine(() => {
    _ = open_branch()
    _ = ask("discount 1% --category lunch --days sat --by bo")
    _ = ask("discount 0 --all --days sun --by bo")
    _ = ask("price 8 --item sandwich --days sat --by bo")
    _ = ask("price 3 --category drinks --days sat --by bo")
    _ = ask("discount 2% --category lunch --until 1m --by bo")
    write_file("menu.csv", branch.menu_csv.replace("drinks", "hot drinks"))
    _ = ask("publish menu.csv --by hq")
    wait(1m)
    expect ask("discount 25% --category lunch --days mon --by ann") == """
      added #6 25% off category lunch, mon 00:00-24:00, by ann
        soup is held at head office's minimum of 5.00
        a narrower change wins during its own hours: #3 sandwich at 8.00, sat 00:00-24:00, by bo
        during its own hours, it overrides: #1 1% off category lunch, sat 00:00-24:00, by bo
        during its own hours, it overrides: #2 0.00 off everything, sun 00:00-24:00, by bo
      """
  })
}
