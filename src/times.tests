import tzdata
import ./refusal { Refusal }

fn new_york() -> Zone { tzdata.load("America/New_York") else panic("that's a zone") }

fn at(text: Str) -> Moment { time.parse("2027-{text}") else panic("that's a time") }

fn read_at_noon(written: WrittenHours) -> Hours {
  written.read(at("03-01T12:00:00-05:00"), new_york())
}

fn end_of(until: Str) -> Moment? { read_at_noon(WrittenHours { until }).ends }

test end_of {
  "14:00"                => at("03-01T14:00:00-05:00")
  "06:00"                => at("03-02T06:00:00-05:00")
  "12:00"                => at("03-02T12:00:00-05:00")
  "90m"                  => at("03-01T13:30:00-05:00")
  "2027-07-04 09:00"     => at("07-04T09:00:00-04:00")
  "2027-07-04T09:00"     => at("07-04T09:00:00-04:00")
  "2027-07-04T09:00:00Z" => at("07-04T09:00:00Z")
  "2027-03-14T02:30"     => at("03-14T03:00:00-04:00")
  "2027-11-07T01:30"     => at("11-07T01:30:00-04:00")
}

test "a time of day is the next one even in the hour that's repeated" {
  expect read_question_moment("01:30", at("11-07T01:10:00-05:00"), new_york())
    == at("11-07T01:30:00-05:00")
}

test "a moment is rounded down to its second, even before 1970" {
  expect whole_second(Moment.epoch() + 1999ms) == Moment.epoch() + 1s
  expect whole_second(Moment.epoch() - 1us) == Moment.epoch() - 1s
}

test "an end is counted from the start" {
  hours = read_at_noon(WrittenHours { from: "2027-03-05T22:00", until: each("02:00", "4h") })
  expect hours.starts == at("03-05T22:00:00-05:00") and hours.ends == at("03-06T02:00:00-05:00")
}

test "two times of day mean the stretch that has begun, or else the next" {
  begun = read_at_noon(WrittenHours { from: "11:30", until: "14:00" })
  expect begun.starts == at("03-01T11:30:00-05:00") and begun.ends == at("03-01T14:00:00-05:00")
  night = read_at_noon(WrittenHours { from: "22:00", until: "02:00" })
  expect night.starts == at("03-01T22:00:00-05:00") and night.ends == at("03-02T02:00:00-05:00")
}

test "a stretch that has just ended doesn't begin again at once when the clocks go back" {
  // It's 23:40, and at midnight Santiago's clocks go back to 23:00.
  santiago = tzdata.load("America/Santiago") else panic("that's a zone")
  hours = WrittenHours { from: "18:00", until: "23:30" }.read(at("04-03T23:40:00-03:00"), santiago)
  expect hours.starts == at("04-04T18:00:00-04:00") and hours.ends == at("04-04T23:30:00-04:00")
}

test "a stretch can end at a time that the clocks skip, even if they jump to the next day" {
  // Nuuk's clocks jump from 23:00 to midnight.
  nuuk = tzdata.load("America/Nuuk") else panic("that's a zone")
  hours = WrittenHours { from: "18:00", until: "23:00" }.read(at("03-27T12:00:00-02:00"), nuuk)
  expect hours.starts == at("03-27T18:00:00-02:00") and hours.ends == at("03-27T23:00:00-02:00")
}

test "a stretch that the clocks skip is empty, and doesn't last until the next day" {
  hours = read_at_noon(WrittenHours { from: "2027-03-14T02:00", until: each("02:30", "03:00") })
  expect hours.starts == at("03-14T03:00:00-04:00") and hours.ends == hours.starts
}

test "hours default to every day, and days to the whole day" {
  expect read_at_noon(WrittenHours { hours: "11:30-14:00" }).weekly
    == Weekly { days: [:mon, :tue, :wed, :thu, :fri, :sat, :sun], opens: 690, closes: 840 }
  expect read_at_noon(WrittenHours { days: "Sat-mon,wed,sun" }).weekly
    == Weekly { days: [:mon, :wed, :sat, :sun], opens: 0, closes: 0 }
}

test "a schedule that can't be read, or never ends, is refused" {
  written = each(
    WrittenHours {},
    WrittenHours { from: "14:00" },
    WrittenHours { until: "morning" },
    WrittenHours { until: "2027-03-02" },
    WrittenHours { until: "9000y" },
    WrittenHours { until: "9999-12-31T23:00" },
    WrittenHours { from: "9999-12-31T12:00", until: "06:00" },
    WrittenHours { hours: "11:30" },
    WrittenHours { hours: "11:30:10-14:00" },
    WrittenHours { days: "" },
    WrittenHours { days: "mon-" },
  )
  expect read_at_noon(written) fails Refusal { .. }
}

test "days and hours that never come before the end are refused" {
  written = each(
    WrittenHours { days: "sat", until: "14:00" },
    WrittenHours { hours: "14:00-15:00", until: "14:00" },
    WrittenHours { hours: "02:10-02:40", from: "2027-03-14T00:00", until: "12h" },
  )
  expect read_at_noon(written) fails Refusal {
    reason: "the change would end before its days and hours come round",
  }

  expect read_at_noon(WrittenHours { days: "sat", until: "2027-03-06T00:01" }) succeeds
}

// The days on which the clocks change. Lord Howe's move by half an hour.
table ClockChange  | zone: Str             | day: Str {
  new_york_forward | "America/New_York"    | "03-14"
  new_york_back    | "America/New_York"    | "11-07"
  santiago_forward | "America/Santiago"    | "09-05"
  santiago_back    | "America/Santiago"    | "04-04"
  nuuk_forward     | "America/Nuuk"        | "03-28"
  nuuk_back        | "America/Nuuk"        | "10-31"
  havana_back      | "America/Havana"      | "11-07"
  howe_forward     | "Australia/Lord_Howe" | "10-02"
  howe_back        | "Australia/Lord_Howe" | "04-03"
}

// The clocks reach a quarter of an hour, which is counted from 1970, by showing it or skipping it.
data Tick { moment: Moment, quarter: Int }

// Watches the clocks for three days on each side of `middle`.
fn ticks_around(middle: Moment, local: Zone) -> List<Tick> {
  var ticks = List<Tick>()
  for step in -288..=288 {
    moment = middle + 15m * step
    shown = (moment.seconds() + local.offset_at(moment).seconds) / 900
    first = if ticks.last() is some(tick) { min(tick.quarter + 1, shown) } else { shown }
    for quarter in first..=shown { ticks.push(Tick { moment, quarter }) }
  }

  ticks
}

// Returns the position of the first tick after `position` that has the same time of day as `like`.
fn next_tick(ticks: [Tick], position: Int, like: Int) -> Int {
  later = ticks[position + 1..].find_where(tick => (tick.quarter - like).floor_mod(96) == 0)
  position + 1 + (later else panic("every day has that time"))
}

fn dated_text(quarter: Int) -> Text {
  Zone.new_utc().format("%Y-%m-%dT%H:%M", Moment.epoch() + 15m * quarter)
}

fn time_text(quarter: Int) -> Text { dated_text(quarter).last_bytes(5) }

test "a change begins and ends when someone who watched the clocks would begin and end it" {
  change = each(ClockChange.all)
  local = tzdata.load(change.zone) else panic("that's a zone")
  jump = local.next_change(at("{change.day}T00:00:00Z")) else panic("the clocks change")
  ticks = ticks_around(jump, local)
  middle = ticks.first_where(tick => tick.moment == jump)?.quarter else panic("that's a tick")
  steps = [-40, -9, -5, -4, -3, -1, 0, 1, 2, 3, 4, 5, 9, 40]
  now = jump + 15m * each(steps) + each(0m, 5m)
  present = ticks.find_last_where(tick => tick.moment <= now) else panic("that's a tick")

  for opens in steps.map(step => middle + step) {
    for closes in steps.map(step => middle + step) {
      until = time_text(closes)
      (opening, closing) = (next_tick(ticks, present, opens), next_tick(ticks, present, closes))

      // The clocks are between the two times if the second is nearer on the dial, or they're equal.
      shown = ticks[present].quarter
      has_begun = (closes - shown - 1).floor_mod(96) <= (opens - shown - 1).floor_mod(96)
      hours = WrittenHours { from: time_text(opens), until }.read(now, local)
      if has_begun {
        expect hours.starts is some(start) and start <= now and hours.ends == ticks[closing].moment
      } else {
        expect hours.starts == ticks[opening].moment
        expect hours.ends == ticks[next_tick(ticks, opening, closes)].moment
      }

      first = ticks.find_where(tick => tick.quarter == opens) else panic("that's a tick")
      dated = WrittenHours { from: dated_text(opens), until }.read(now, local)
      expect dated.starts == ticks[first].moment
      expect dated.ends == ticks[next_tick(ticks, first, closes)].moment
    }
  }
}

test "a time that's read off the clocks means now while they show it, and no other time does" {
  change = each(ClockChange.all)
  local = tzdata.load(change.zone) else panic("that's a zone")
  jump = local.next_change(at("{change.day}T00:00:00Z")) else panic("the clocks change")
  ticks = ticks_around(jump, local)
  since_tick = each(0s, 20s, 1m - 1us, 1m)
  now = jump + 15m * each(-40, -4, -2, -1, 0, 1, 2, 4, 40) + since_tick
  present = ticks.find_last_where(tick => tick.moment <= now) else panic("that's a tick")
  shown = ticks[present].quarter

  for named in [-96, -4, -1, 0, 1, 4, 96].map(step => shown + step) {
    (time_of_day, dated) = (time_text(named), dated_text(named))
    next = ticks[next_tick(ticks, present, named)].moment
    first = ticks.first_where(tick => tick.quarter == named)?.moment else panic("that's a tick")
    is_on_dial = since_tick < 1m and (named - shown) % 96 == 0

    start = if is_on_dial { ticks[present].moment } else { next }
    expect WrittenHours { from: time_of_day, until: "2h" }.read(now, local)
      == Hours { starts: start, ends: start + 2h, weekly: none }
    expect WrittenHours { from: time_of_day, days: "mon" }.read(now, local).starts == start
    expect read_question_moment(time_of_day, now, local) == if is_on_dial { now } else { next }
    for text in [dated, dated.replace("T", " ")] {
      expect read_question_moment(text, now, local)
        == if is_on_dial and named == shown { now } else { first }
    }

    expect WrittenHours { from: dated, until: "2h" }.read(now, local).starts == first
    expect WrittenHours { until: dated }.read(now, local).ends == first
    expect WrittenHours { until: time_of_day }.read(now, local).ends == next
    if since_tick < 1m {
      expect WrittenHours { from: time_text(shown), until: time_of_day }.read(now, local)
        == Hours { starts: ticks[present].moment, ends: next, weekly: none }
    }
  }
}
