import time
import tzdata

// March 1, 2027 is a Monday.
fn moment(text: Str) -> Moment { time.parse("2027-{text}Z") else panic("that's a time") }

fn utc(text: Str) -> Instant { Instant { moment: moment(text), offset: 0 } }

fn every_week(weekly: Weekly) -> Hours { Hours { starts: none, ends: none, weekly } }

const lunch = Weekly { days: [:mon, :fri], opens: 11 * 60 + 30, closes: 14 * 60 }

test "hours include their start, but not their end" {
  hours = Hours { starts: moment("03-01T10:00:00"), ends: moment("03-01T11:00:00"), weekly: none }
  expect not hours.include(utc("03-01T09:59:59.999999"))
  expect hours.include(utc("03-01T10:00:00"))
  expect hours.include(utc("03-01T10:59:59.999999"))
  expect not hours.include(utc("03-01T11:00:00"))
}

test "a weekly window opens only on its days" {
  expect every_week(lunch).include(utc("03-01T11:30:00"))
  expect not every_week(lunch).include(utc("03-01T14:00:00"))
  expect not every_week(lunch).include(utc("03-02T12:00:00"))
  expect every_week(lunch).include(utc("03-05T12:00:00"))
}

test "a window that passes midnight belongs to the day on which it opens" {
  late = every_week(Weekly { days: [:sun], opens: 22 * 60, closes: 2 * 60 })
  expect not late.include(utc("03-07T01:00:00"))
  expect late.include(utc("03-07T22:00:00"))
  expect late.include(utc("03-08T01:59:59"))
  expect not late.include(utc("03-08T22:00:00"))
}

test "a window follows the branch's clocks into summer time" {
  new_york = tzdata.load("America/New_York") else panic("that's a zone")
  expect every_week(lunch).include(Instant.in_zone(moment("03-12T16:30:00"), new_york))
  expect not every_week(lunch).include(Instant.in_zone(moment("03-12T15:30:00"), new_york))
  expect every_week(lunch).include(Instant.in_zone(moment("03-15T15:30:00"), new_york))
}

test "the next boundary is the nearest start or end" {
  hours = Hours { starts: moment("03-01T10:00:00"), ends: moment("03-02T13:00:00"), weekly: lunch }
  expect hours.time_to_boundary(utc("03-01T09:00:00")) == 1h
  expect hours.time_to_boundary(utc("03-01T10:00:00")) == 90m
  expect hours.time_to_boundary(utc("03-01T11:30:00")) == 150m
  expect hours.time_to_boundary(utc("03-02T12:00:00")) == 1h
  expect hours.time_to_boundary(utc("03-02T13:00:00")) == forever
}
