// Builds journal entries for the tests of the sheet. Times are in UTC, on 2027-01-07 unless they
// have a date.
import time
import zone { Zone }
import ./day { Day }
import ./events { Act, Column, Entry, Event, Logged, Outcome, Plan, Result }
import ./profile { Minutes }

pub fn at(when: Str) -> Moment {
  full = if when.has(' ') { when.replace(" ", "T") } else { "2027-01-07T{when}" }
  time.parse("{full}:00Z") else panic("that's a time")
}

pub fn the_day(when: Str = "00:00") -> Day {
  Day.of(time.date(at(when)), Zone.new_utc()) else panic("that's a day")
}

pub fn entry(when: Str, event: Event) -> Entry { Entry { at: at(when), event } }

pub fn started(when: Str, every_minutes: Minutes, names: [Str]) -> Entry {
  columns = names.map(name => Column { name, unit: "%" })
  entry(when, :started(Plan { plant: "Test plant", every_minutes, columns }))
}

pub fn taken(when: Str, name: Str, outcome: Outcome) -> Entry {
  entry(when, :reading(Result { round: at(when), column: Column { name, unit: "%" }, outcome }))
}

pub fn logged(number: Int, take act: Act) -> Event { :logged(Logged { number, by: "Op", act }) }
