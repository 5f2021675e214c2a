// The operator's entries whose time is in the day.
import ./day { Day }
import ./events { Entry, HandReading, Logged, Strike }

pub data Written { at: Moment, logged: Logged, strike: Strike? }

pub type Logbook { written: List<Written> = [] }

pub fn Logbook.new() -> Logbook { Logbook {} }

pub fn Logbook.add(edit self, entry: Entry, strike: Strike?, day: Day) {
  // Each of the day's entries is kept, whether or not it's struck.
  claim if entry.event is :logged(logged) and day.start <= entry.at < day.end {
    @written == old @written + [Written { at: entry.at, logged, strike }]
  } else {
    @written == old @written
  }

  if entry.event is :logged(logged) and day.has(entry.at) {
    @written.push(Written { at: entry.at, logged, strike })
  }
}

pub fn Logbook.in_order(self) -> List<Written> {
  claim every each in @written { result.has(each) }

  @written.sorted_by(each => (each.at.seconds(), each.logged.number))
}

pub fn Logbook.readings(self) -> List<(Moment, HandReading)> {
  @in_order().filter_map(each => {
    if each.strike is not none { return none }
    :reading(reading) = each.logged.act else return none
    (each.at, reading)
  })
}
