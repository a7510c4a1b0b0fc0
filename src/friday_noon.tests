// A branch with a menu waiting, for the tests of scheduling and of withdrawals.
import tasks
import time
import server/scenarios { HostProcess, move_clock, write_file }
import ./branch { ask, menu_csv, on_thursday_night }

pub const next_csv = """
  item,category,price,min,max,available
  soup,lunch,7.50,7.00,9.00,yes
  sandwich,lunch,10.00,6.00,10.50,yes
  pie,lunch,4.00,3.00,5.00,yes
  """

pub const noon_menu = "#1 menu of 3 items, from Fri 2027-01-08 12:00 UTC, by hq"

// The scene begins on Thursday night, with next.csv scheduled for noon on Friday.
pub fn with_noon_menu(scene: fn(HostProcess)) {
  on_thursday_night(process => {
    write_file("next.csv", next_csv)
    write_file("soup.csv", menu_csv.lines()[..2].join("\n"))
    expect ask("publish next.csv --from 12:00 --by hq") == "scheduled {noon_menu}\n  dropped: tea"
    scene(process)
  })
}

// Skips all but the last 7 seconds, so that the daemon has to wake on time by itself.
pub fn wait_until_friday(time_of_day: Str) {
  moment = time.parse("2027-01-08T{time_of_day}Z") else panic("that's a time")
  move_clock(moment - 7s - Clock.now())
  _ = tasks.sleep(moment - Clock.now())
}
