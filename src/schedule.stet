// When rounds are due. They follow the clock on the wall, counting from local midnight.
import time
import zone { LocalTime, Zone }
import ./profile { Minutes }

// The day's times, in order. When the clocks go back, a repeated time is due twice. When they go
// forward, a skipped one is due once they've changed, unless that's the next day.
pub fn due_on(date: time.Date, every_minutes: Minutes, here: Zone) -> List<Moment> {
  // A round is on the sheet of the day when it's taken, so it can't be due on another.
  claim every at in result { here.to_local(at).date == date }

  var due = List<Moment>()
  for minute in 0..24 * 60 by every_minutes {
    wall = LocalTime { date, time: time.TimeOfDay.from_ms_since_midnight(minute * 60_000) }
    match here.to_moment(wall) {
      :unique(at) | :skipped(_, at) => due.push(at)
      :ambiguous(first, second) => due.append([first, second])
    }
  }

  due.sort()
  due.dedup()
  due.filter(at => here.to_local(at).date == date)
}

pub fn next_after(now: Moment, every_minutes: Minutes, here: Zone) -> Moment {
  claim result > now

  var date = here.to_local(now).date
  loop {
    if due_on(date, every_minutes, here).first_where(at => at > now) is some(at) { return at }
    date = date.plus_days(1) else panic("the clock is before the year 10000")
  }
}
