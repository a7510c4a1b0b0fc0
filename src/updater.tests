import server/scenarios { move_clock, wait, write_file }
import ./branch { FakeTills, Tills, ask, menu_csv, on_machine, open_branch, sent, start_daemon }

with scenarios, Tills = FakeTills.new()

fn publish(csv: Str) {
  write_file("menu.csv", csv)
  _ = ask("publish menu.csv --by hq")
}

// Waits until this time of day, in UTC.
fn wait_until(hour: Int, minute: Int = 0, second: Int = 0) {
  wait((Moment.epoch() + 1h * hour + 1m * minute + 1s * second - Clock.now()) % 24h + 24h)
}

test "a lunch discount, sold-out soup, and new prices in between" {
  on_machine(() => {
    _ = start_daemon()
    expect sent() == []
    publish(menu_csv)
    expect sent() == ["whole: soup 6.50, sandwich 9.00, tea 2.00"]

    _ = ask("discount 20% --category lunch --hours 11:30-14:00 --by ann")
    wait_until(11, 29, 59)
    expect sent() == []
    wait(1s)
    expect sent() == ["soup 5.20, sandwich 7.20"]

    _ = ask("sold-out --item soup --until 06:00 --by bo")
    expect sent() == ["soup 5.20 off"]
    publish(menu_csv.replace("6.50,5.00", "7.00,6.00"))
    expect sent() == ["soup 6.00 off"]

    wait_until(14)
    expect sent() == ["soup 7.00 off, sandwich 9.00"]
    wait_until(6)
    expect sent() == ["soup 7.00"]
  })
}

test "after downtime only the present menu is sent" {
  on_machine(() => {
    process = open_branch()
    _ = ask("sold-out --item tea --until 10:00 --by bo")
    _ = ask("discount 1 --all --from 10:00 --until 11:00 --by ann")
    _ = ask("price 10 --item sandwich --from 11:00 --until 13:00 --by ann")
    _ = sent()
    process.signal(:kill)
    wait_until(12)
    _ = start_daemon()
    expect sent() == ["whole: soup 6.50, sandwich 10.00, tea 2.00"]
  })
}

test "a failed update is retried with present values, and not with an offer that has expired" {
  on_machine(() => {
    _ = open_branch()
    _ = sent()
    Tills.set_trouble(each(branch.Trouble.fails_late, :hangs))
    _ = ask("price 5 --item soup --until 09:05 --by ann")
    wait_until(9, 5)
    attempts = sent()
    expect 2 <= attempts.size <= 40 and attempts[0] == "soup 5.00"

    Tills.set_trouble(none)
    wait(2m)
    retries = sent()
    expect retries.size > 0 and retries.all(update => update == "soup 6.50")
    wait(2m)
    expect sent() == []
  })
}

test "however long the command has been failing, it's tried again within 30 seconds" {
  on_machine(() => {
    _ = open_branch()
    _ = sent()
    Tills.set_trouble(:fails_late)
    _ = ask("price 5 --item soup --until 1h --by ann")
    for _ in 0..20 {
      _ = sent()
      wait(30s)
      expect sent().has("soup 5.00")
    }
  })
}

test "an edit or a boundary that comes while the command is running isn't missed" {
  on_machine(() => {
    _ = open_branch()
    _ = sent()
    Tills.set_trouble(:slow)
    _ = ask("price 5 --item soup --until 15s --by ann")
    _ = ask("sold-out --item tea --until 1h --by bo")
    wait(1m)
    expect sent() == ["soup 5.00", "tea 2.00 off", "soup 6.50"]
  })
}

test "an item that head office drops is removed, and its change applies again if it returns" {
  on_machine(() => {
    _ = open_branch()
    _ = ask("price 3 --item tea --until 1h --by ann")
    _ = sent()
    publish(menu_csv.replace("tea,", "coffee,"))
    expect sent() == ["coffee 2.00, -tea"]
    publish(menu_csv)
    expect sent() == ["tea 3.00, -coffee"]
    _ = ask("cancel 1 --by ann")
    expect sent() == ["tea 2.00"]
  })
}

test "the registers follow a clock that's set forward or back" {
  on_machine(() => {
    _ = open_branch()
    _ = ask("price 3 --item tea --hours 11:00-14:00 --by ann")
    _ = sent()
    move_clock(3h)
    wait(5s)
    expect sent() == ["tea 3.00"]
    move_clock(-2h)
    wait(5s)
    expect sent() == ["tea 2.00"]
  })
}

test "a window opens by the branch's clocks on the day that they change" {
  // These clocks jump from 10:00 to 11:00 on March 1.
  on_machine("STD0DST,J60/10,J300", () => {
    _ = open_branch()
    _ = ask("price 3 --item tea --hours 10:30-11:30 --by ann")
    _ = sent()
    wait_until(10)
    expect sent() == ["tea 3.00"]
    wait_until(10, 30)
    expect sent() == ["tea 2.00"]
  })
}

test "status says whether the registers are up to date" {
  on_machine(() => {
    _ = start_daemon()
    expect ask("status") == "waiting for head office's menu"
    Tills.set_trouble(:slow)
    publish(menu_csv)
    expect ask("status") == "updating the registers"
    wait(11s)
    expect ask("status") == "the registers are up to date"

    Tills.set_trouble(:fails_late)
    _ = ask("sold-out --all --from 09:05 --until 1h --by bo")
    wait_until(9, 10)
    expect ask("status")
      == "the registers have been behind since Mon 2027-03-01 09:05 UTC: the command exited with 1"
    Tills.set_trouble(none)
    wait(1m)
    expect ask("status") == "the registers are up to date"
  })
}

test "while an earlier run can't be ruled out, updates go on, but the registers aren't up to date" {
  on_machine(() => {
    // The processes can't be listed if this is a file.
    write_file("/proc", "")
    _ = open_branch()
    expect sent() == ["whole: soup 6.50, sandwich 9.00, tea 2.00"]
    _ = ask("withdraw soup --by hq")
    expect sent() == ["whole: soup 6.50 off, sandwich 9.00, tea 2.00"]
    wait(5m)
    expect ask("status").ends_with(": an earlier run may still be going")

    // That run may have altered the registers at any time until now.
    _ = sent()
    scenarios.remove_file("/proc")
    wait(30s)
    expect sent() == ["whole: soup 6.50 off, sandwich 9.00, tea 2.00"]
    expect ask("status") == "the registers are up to date"
  })
}
