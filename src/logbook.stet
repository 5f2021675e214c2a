// The operator's entries whose time is in the day.
import ./day { Day }
import ./events { Entry, HandReading, Logged, Strike }

pub data Written { at: Moment, logged: Logged, strike: Strike? }

pub type Logbook { written: List<Written> = [] }

pub fn Logbook.new() -> Logbook { Logbook {} }

pub fn Logbook.add(edit self, entry: Entry, strike: Strike?, day: Day) {
  if entry.event is :logged(logged) and day.has(entry.at) {
    @written.push(Written { at: entry.at, logged, strike })
  }
}

pub fn Logbook.in_order(self) -> List<Written> {
  @written.sorted_by(each => (each.at.seconds(), each.logged.number))
}

pub fn Logbook.readings(self) -> List<(Moment, HandReading)> {
  @in_order().filter_map(each => {
    if each.strike is not none { return none }
    :reading(reading) = each.logged.act else return none
    (each.at, reading)
  })
}
