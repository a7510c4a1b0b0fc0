// Times and hours as people write them, in the branch's time zone.
import time { TimeOfDay }
import zone { LocalTime, Zone }
import ./hours { Hours, Instant, MinuteOfDay, Weekday, Weekdays, Weekly }
import ./refusal { refuse }

// A change's hours, as its author wrote them.
pub data WrittenHours {
  from: Text? = none,
  until: Text? = none,
  hours: Text? = none,
  days: Text? = none,
}

pub fn WrittenHours.read(self, now: Moment, local: Zone) -> Hours {
  parsed = @parse(now, local)

  // "On Saturday, until 14:00" would otherwise end today, and do nothing.
  if parsed.weekly is not none and not ever_applies(parsed, now, local) {
    fail refuse("the change would end before its days and hours come round")
  }

  parsed
}

// A weekly window opens within days, so this takes few steps.
fn ever_applies(hours: Hours, now: Moment, local: Zone) -> Bool {
  var at = Instant.in_zone(max(now, hours.starts else now), local)
  while not hours.include(at) {
    if hours.has_ended(at.moment) { return false }
    at = Instant.in_zone(at.wake_after(hours.time_to_boundary(at), local), local)
  }

  true
}

fn WrittenHours.parse(self, now: Moment, local: Zone) -> Hours {
  weekly = read_weekly(@hours, @days)
  if @until is none and weekly is none { fail refuse("a change needs --until, --hours or --days") }
  present = Showing.of(now, local)

  // "From 11:30 until 14:00" still means today when it's said at 11:35.
  if @from is some(from)
      and from != present.minute_text()
      and TimeOfDay.parse(from) is some(opens)
      and @until is some(until)
      and TimeOfDay.parse(until) is some(closes)
      and is_between(present.wall.time, opens, closes) {
    date = plus_days(present.wall.date, if opens <= present.wall.time { 0 } else { -1 })
    start = showings(LocalTime { date, time: opens }, local)[0]
    return Hours { starts: start.moment, ends: next_showing(closes, present, local).moment, weekly }
  }

  start: Showing? = if @from is some(from) {
    read_start_showing(from, present, local)
  } else {
    none
  }

  starts = start?.moment
  until = @until else return Hours { starts, ends: none, weekly }
  Hours { starts, ends: read_showing(until, start else present, local).moment, weekly }
}

fn is_between(time_of_day: TimeOfDay, opens: TimeOfDay, closes: TimeOfDay) -> Bool {
  if opens < closes { return opens <= time_of_day < closes }
  opens <= time_of_day or time_of_day < closes
}

// A time on the clocks, and the moment when they show it or jump over it. All the times in a jump
// share one moment, so only `wall` can put them in order.
data Showing { moment: Moment, wall: LocalTime }

fn Showing.of(moment: Moment, local: Zone) -> Showing {
  Showing { moment, wall: local.to_local(moment) }
}

fn Showing.is_after(self, other: Showing) -> Bool {
  (@moment, @wall.date, @wall.time) > (other.moment, other.wall.date, other.wall.time)
}

// Someone who reads the clocks leaves out the seconds, and doesn't mean tomorrow.
fn Showing.minute_text(self) -> Text {
  "{@wall.time.hour.zero_pad(2)}:{@wall.time.minute.zero_pad(2)}"
}

// Reads a question's `--at`, for which the present minute means now, with or without its date.
pub fn read_question_moment(text: Str, now: Moment, local: Zone) -> Moment {
  present = Showing.of(now, local)
  (today, minute) = (present.wall.date, present.minute_text())
  if text == minute or text == "{today}T{minute}" or text == "{today} {minute}" { return now }
  read_showing(text, present, local).moment
}

// Reads a menu's `--from`, in the same way as a change's.
pub fn read_start_moment(text: Str, now: Moment, local: Zone) -> Moment {
  read_start_showing(text, Showing.of(now, local), local).moment
}

// Reads `--from`, for which the present minute means its start. A change needs the showing, and not
// just the moment, since its `--until` counts from there.
fn read_start_showing(text: Str, present: Showing, local: Zone) -> Showing {
  if text != present.minute_text() { return read_showing(text, present, local) }
  Showing.of(whole_second(present.moment) - 1s * present.wall.time.second, local)
}

// A time of day or a length of time is counted from `base`.
fn read_showing(text: Str, base: Showing, local: Zone) -> Showing {
  showing = if TimeOfDay.parse(text) is some(time_of_day) {
    next_showing(time_of_day, base, local)
  } else if read_local_time(text) is some(wall) {
    showings(wall, local)[0]
  } else if time.parse_duration(text) is some(length) {
    Showing.of(whole_second(base.moment) + length, local)
  } else if time.parse(text) is some(moment) {
    Showing.of(moment, local)
  } else {
    fail refuse("{text} isn't a time, such as 14:00, 2027-03-01T14:00 or 90m")
  }

  // Dates are saved with four digits for the year.
  if not (time.min_millis <= showing.moment.ms() <= time.max_millis) {
    fail refuse("{text} is too far off")
  }

  showing
}

pub fn whole_second(moment: Moment) -> Moment {
  moment - 1us * moment.micros().floor_mod(1_000_000)
}

fn read_local_time(text: Str) -> LocalTime? {
  (date, rest) = text.cut(if text.has('T') { 'T' } else { ' ' })
  LocalTime { date: try time.Date.parse(date), time: try TimeOfDay.parse(try rest) }
}

// Returns when the clocks show `wall`, in order. If they jump over it, that's the time of the jump.
fn showings(wall: LocalTime, local: Zone) -> List<Showing> {
  moments: List<Moment> = match local.to_moment(wall) {
    :unique(moment) => [moment]
    :ambiguous(first, second) => [first, second]
    :skipped(before, _) => [local.next_change(before) else panic("the clocks jumped")]
  }

  moments.map(moment => Showing { moment, wall })
}

fn next_showing(time_of_day: TimeOfDay, after: Showing, local: Zone) -> Showing {
  var date = after.wall.date
  loop {
    candidates = showings(LocalTime { date, time: time_of_day }, local)
    if candidates.first_where(showing => showing.is_after(after)) is some(next) { return next }
    date = plus_days(date, 1)
  }
}

fn plus_days(date: time.Date, days: Int) -> time.Date {
  date.plus_days(days) else fail refuse("{date} is too far off")
}

fn read_weekly(window: Str?, days: Str?) -> Weekly? {
  if window is none and days is none { return none }
  (opens, closes) = read_window(window else "00:00-24:00")
    else fail refuse("--hours takes two times, such as 11:30-14:00")
  weekdays =
    read_days(days else "mon-sun") else fail refuse("--days takes days such as mon-fri or sat,sun")
  Weekly { days: weekdays, opens, closes }
}

fn read_window(text: Str) -> (MinuteOfDay, MinuteOfDay)? {
  (opens, some(closes)) = text.cut('-') else return none
  (try read_minute(opens), if closes == "24:00" { 0 } else { try read_minute(closes) })
}

fn read_minute(text: Str) -> MinuteOfDay? {
  time_of_day = try TimeOfDay.parse(text)
  if time_of_day.second != 0 or time_of_day.ms != 0 { return none }
  time_of_day.hour * 60 + time_of_day.minute
}

// A range may wrap around the end of the week, as fri-mon does.
fn read_days(text: Str) -> Weekdays? {
  var chosen = Set<Weekday>()
  for part in text.lower_ascii().split(',') {
    (first_name, last_name) = part.cut('-')
    first = Int(try Weekday.from_name(first_name))
    last = Int(try Weekday.from_name(last_name else first_name))
    for step in 0..=(last - first).floor_mod(7) { chosen.add(Weekday.all[(first + step) % 7]) }
  }

  Weekdays.of(Weekday.all.filter(day => chosen.has(day)))
}
