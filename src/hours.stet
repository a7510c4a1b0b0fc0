// When a change is in force, and when that can next change.
import json { Json }
import zone { Zone }

const minutes_per_day = 1440
const micros_per_second = 1_000_000
const micros_per_minute = 60_000_000

// A moment, and how far ahead of UTC the branch's clocks are at that moment.
pub data Instant { moment: Moment, offset: zone.OffsetSeconds }

pub fn Instant.in_zone(moment: Moment, local: Zone) -> Instant {
  claim result.moment == moment and result.offset == local.offset_at(moment).seconds

  Instant { moment, offset: local.offset_at(moment).seconds }
}

// Returns the moment that's `wait` later, or the next change of the clocks if that comes first,
// since a wait that was worked out at this offset holds only until then.
pub fn Instant.wake_after(self, wait: Duration, local: Zone) -> Moment {
  claim result <= @moment + wait
  claim result == @moment + wait or result == local.next_change(@moment)
  claim every later: Moment {
    if @moment <= later < result { local.offset_at(later) == local.offset_at(@moment) }
  }

  wake = @moment + wait
  min(wake, local.next_change(@moment) else wake)
}

// Counts from the start of 1970 by the branch's clocks.
fn Instant.local_micros(self) -> Int { @moment.micros() + @offset * micros_per_second }

fn Instant.local_minute(self) -> Int { @local_micros().floor_div(micros_per_minute) }

pub type Weekday = mon | tue | wed | thu | fri | sat | sun
pub type Weekdays = List<Weekday> where it.size > 0, "needs at least one day"
pub type MinuteOfDay = Int where 0 <= it < minutes_per_day

// A window that opens on each of `days`. If `closes` isn't after `opens`, it's on the next day.
pub data Weekly { days: Weekdays, opens: MinuteOfDay, closes: MinuteOfDay }

// From `starts` up to but not including `ends`, and within that, only while `weekly` is open.
// Hours that begin at once have no `starts`, so that setting the clock back can't suspend them.
pub data Hours { starts: Moment?, ends: Moment?, weekly: Weekly? }

pub Hours is Json

// Days count from January 1, 1970, which was a Thursday.
fn Weekly.opens_on(self, day: Int) -> Bool { @days.has(Weekday.all[(day.floor_mod(7) + 3) % 7]) }

// Whether the window that opens on `day` includes `minute`.
spec fn Weekly.window_has(self, day: Int, minute: Int) -> Bool {
  closing_day = if @closes > @opens { day } else { day + 1 }
  day * minutes_per_day + @opens <= minute < closing_day * minutes_per_day + @closes
}

fn Weekly.is_open(self, at: Instant) -> Bool {
  claim result == any day: Int { @window_has(day, at.local_minute()) and @opens_on(day) }

  today = at.local_minute().floor_div(minutes_per_day)
  minute = at.local_minute().floor_mod(minutes_per_day)
  if @opens < @closes { return @opens_on(today) and @opens <= minute < @closes }
  (@opens_on(today) and minute >= @opens) or (@opens_on(today - 1) and minute < @closes)
}

// Returns how long it is until the clocks next show `minute`, unless they're changed meanwhile.
fn Instant.time_until(self, minute: MinuteOfDay) -> Duration {
  claim 0s < result <= 24h

  micros_per_day = minutes_per_day * micros_per_minute
  since = (@local_micros() - minute * micros_per_minute).floor_mod(micros_per_day)
  1us * (micros_per_day - since)
}

pub fn Hours.has_ended(self, now: Moment) -> Bool {
  claim result == (@ends is some(end) and end <= now)

  @ends is some(end) and now >= end
}

pub fn Hours.include(self, at: Instant) -> Bool {
  claim result
    == ((@starts else at.moment) <= at.moment
      and (@ends is not some(end) or at.moment < end)
      and (@weekly?.is_open(at) else true))

  if @starts is some(start) and at.moment < start { return false }
  if @has_ended(at.moment) { return false }
  if @weekly is some(weekly) { weekly.is_open(at) } else { true }
}

// A change that has ended can be forgotten, since it never applies again.
pub proof fn an_end_is_final(hours: Hours, now: Moment, later: Instant) {
  require hours.has_ended(now), now <= later.moment

  claim not hours.include(later)
}

// Returns how long it is until these hours may next begin or end, or `forever` if they're settled.
// It doesn't allow for a change of the clocks.
pub fn Hours.time_to_boundary(self, now: Instant) -> Duration {
  claim result > 0s

  if @has_ended(now.moment) { return forever }
  if @starts is some(start) and now.moment < start { return start - now.moment }
  to_end = if @ends is some(end) { end - now.moment } else { forever }
  weekly = @weekly else return to_end
  min(to_end, min(now.time_until(weekly.opens), now.time_until(weekly.closes)))
}

// Sleeping until the boundary never misses the beginning or the end of a change.
pub proof fn nothing_happens_before_the_boundary(hours: Hours, now: Instant, later: Instant) {
  require later.offset == now.offset, now.moment <= later.moment
  require later.moment - now.moment < hours.time_to_boundary(now)

  claim hours.include(later) == hours.include(now)
}
