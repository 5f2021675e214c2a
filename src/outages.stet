// The periods in which nothing was listening to the console, so that a day with no alarms can be
// told from one when none could be heard.
import ./day { Day }
import ./events { Entry }
import ./profile { Minutes }
import ./schedule

// A collector that has recorded nothing this long after a round was due is taken to have died.
const overdue = 5m

const died = "the collector ended without warning, at this time or later"

pub data Period { start: Moment, end: Moment? = none, reasons: List<Text> = [] }

// Of those that have ended, only the day's are kept.
pub type Outages {
  current: Period? = none,
  // One of the day's entries came during it. If the clock was wrong, its ends don't show that.
  was_current_that_day: Bool = false,
  ended: List<Period> = [],
  last_entry: Moment? = none,
}

pub fn Outages.new() -> Outages { Outages {} }

pub fn Outages.add(edit self, entry: Entry, day: Day) {
  claim if entry.event is :logged(_) | :struck(_) { identical(self, old self) }

  match entry.event {
    :not_listening(outage) => @begin(entry.at, outage.reason)
    :started(_) => if @current is none and @last_entry is some(last) { @begin(last, died) }
    :listening => if @current.take() is some(period) {
      // If the clock was set back in between, it's shown on the days of its two ends.
      if @was_current_that_day
          or day.overlaps(period.start, entry.at)
          or day.has(period.start)
          or day.has(entry.at) {
        @ended.push(Period { ..period, end: entry.at })
      }
    }
    :reading(_) | :raised(_) | :cleared(_) | :unclear_alarm(_) | :kept(_) => {}
    :logged(_) | :struck(_) => return  // They're no sign of the collector.
  }

  @was_current_that_day = @current is not none and (@was_current_that_day or day.has(entry.at))
  @last_entry = entry.at
}

fn Outages.begin(edit self, at: Moment, reason: Str) {
  var period = @current.take() else Period { start: at }
  period.reasons.push_unique(reason)
  @current = period
}

pub fn Outages.on(self, day: Day, now: Moment, every_minutes: Minutes) -> List<Period> {
  var current = copy @current
  if current is none
      and @last_entry is some(last)
      and last < day.end
      and now > schedule.next_after(last, every_minutes, day.here) + overdue {
    current = Period { start: last, reasons: [died] }
  }

  if current is some(period) and (@was_current_that_day or day.overlaps(period.start, none)) {
    return @ended + [period]
  }

  @ended
}
