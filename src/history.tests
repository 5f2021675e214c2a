// Builds journal entries for every test. Times are in UTC, on 2027-01-07 unless they have a date. A
// column's title is its name and unit, as "Tower (m)" is, or just its name if it's in percent.
import time
import zone { Zone }
import ./day { Day }
import ./events {
  Act, AlarmMessage, Closing, Column, Entry, Event, HandReading, KeptText, Logged, Outage, Outcome,
  Plan, Result, UnclearAlarm, WhyKept,
}
import ./profile { Minutes }

pub fn at(when: Str) -> Moment {
  full = if when.has(' ') { when.replace(" ", "T") } else { "2027-01-07T{when}" }
  time.parse("{full}:00Z") else panic("that's a time")
}

pub fn the_day(when: Str = "00:00") -> Day {
  Day.of(time.date(at(when)), Zone.new_utc()) else panic("that's a day")
}

pub fn column_of(title: Str) -> Column {
  (name, unit) = title.cut_text(" (")
  Column { name, unit: unit?.trim_suffix(")") else "%" }
}

fn entry(when: Str, event: Event) -> Entry { Entry { at: at(when), event } }

pub fn started(when: Str, every_minutes: Minutes, titles: [Str]) -> Entry {
  entry(when, :started(Plan { plant: "Plant", every_minutes, columns: titles.map(column_of) }))
}

pub fn listening(when: Str) -> Entry { entry(when, :listening) }

pub fn down(when: Str, reason: Str) -> Entry { entry(when, :not_listening(Outage { reason })) }

pub fn taken(when: Str, title: Str, outcome: Outcome) -> Entry {
  entry(when, :reading(Result { round: at(when), column: column_of(title), outcome }))
}

// Takes a reading each second. Each word is a value, or _ for no reply, or ? for a refusal.
pub fn round(when: Str, titles: [Str], words: Str) -> List<Entry> {
  outcomes = words.words().map(word => match word {
    "_" => Outcome.missing(:no_reply)
    "?" => Outcome.missing(:refused("ERROR: IN CALIBRATION"))
    else => Outcome.value(word)
  })

  List.filled_by(outcomes.size, index => Entry {
    ..taken(when, titles[index], outcomes[index]),
    at: at(when) + 1s * (index + 1),
  })
}

pub fn raised(when: Str, alarm: Str, text: Str = "ON") -> Entry {
  entry(when, :raised(AlarmMessage { alarm, text }))
}

pub fn cleared(when: Str, alarm: Str, text: Str = "OFF") -> Entry {
  entry(when, :cleared(AlarmMessage { alarm, text }))
}

pub fn unclear_message(
  when: Str,
  could_be: List<Text>,
  text: Str,
  may_be_several: Bool = false,
) -> Entry {
  entry(when, :unclear_alarm(UnclearAlarm { could_be, text, may_be_several }))
}

// "!F232" or "!R232" may be about any of three faults.
pub fn unclear_232(when: Str, is_clearing: Bool = false) -> Entry {
  (verb, text) = if is_clearing { ("cleared", "!R232") } else { ("raised", "!F232") }
  unclear_message(when, ["2", "23", "232"].map(id => "Fault {id} {verb}"), text)
}

pub fn kept_text(when: Str, text: Str, why: WhyKept = :unknown) -> Entry {
  entry(when, :kept(KeptText { why, text }))
}

pub fn logged(when: Str, take act: Act, number: Int = 1) -> Entry {
  entry(when, :logged(Logged { number, by: "Op", act }))
}

pub fn entered(when: Str, title: Str, value: Str) -> Entry {
  logged(when, :reading(HandReading { column: column_of(title), value }))
}

pub fn closed(when: Str, alarm: Str) -> Entry {
  logged(when, :closing(Closing { alarm, why: "off" }))
}
