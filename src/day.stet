// One local day, which isn't always 24 hours long.
import time
import zone { Zone }

pub data Day { date: time.Date, here: Zone, start: Moment, end: Moment } where start <= end

pub fn Day.of(date: time.Date, here: Zone) -> Day? {
  end = here.start_of_day(try date.plus_days(1))
  Day { date, here, start: here.start_of_day(date), end }
}

pub fn Day.has(self, at: Moment) -> Bool { @start <= at < @end }

// A period with no end is still going on.
pub fn Day.overlaps(self, start: Moment, end: Moment?) -> Bool {
  start < @end and (end else @end) >= @start
}

// The same, for a period during which the clock may have been set back.
pub fn Day.is_between(self, start: Moment, end: Moment?) -> Bool {
  other = end else return @overlaps(start, none)
  @overlaps(min(start, other), max(start, other))
}

// Adds the date to a time on another day, and the zone on a day when the clocks change.
pub fn Day.format(self, pattern: Str, at: Moment) -> Text {
  date = if @has(at) { "" } else { "%Y-%m-%d " }
  zone_name = if @end - @start == 24h { "" } else { " %Z" }
  @here.format("{date}{pattern}{zone_name}", at)
}
