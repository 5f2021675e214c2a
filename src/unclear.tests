// Which days' sheets list an unclear message.
import ./drawn_journal { Journal, Landmark, date_of, dates }
import ./events { AlarmMessage, Event, Outage, UnclearAlarm }
import ./history {
  at, cleared, closed, listening, raised, started, taken, the_day, unclear_232, unclear_message,
}
import ./listed_texts { Noted, Wording, model_of_texts }
import ./read_back { as_lines, print_sheet, sheet_of }

// The collector starts on 4 May 2026, and reads the tank at each midnight.
fn sheet_in_may(alarms: [Entry], date: Str) -> Text {
  var entries: List<Entry> = [
    started("2026-05-04 00:00", 1440, ["Tank"]),
    listening("2026-05-04 00:00"),
  ]
  for day in 4..=8 {
    entries.push(taken("2026-05-0{day} 00:00", "Tank", :value("72.4")))
  }

  entries.extend(alarms)

  print_sheet(as_lines(entries.sorted_by(each => each.at)), the_day("{date} 00:00"), at("00:00"))
}

fn quiet_sheet_with(date: Str, alarms: Str, unclear: Str) -> Text {
  "Plant\nDaily sheet for {date} (UTC)\n\nREADINGS\nTime   Tank\n          %\n00:00  72.4\n\n"
    + "GAPS\nnone\n\nALARMS\n{alarms}\n\n"
    + "UNCLEAR ALARM MESSAGES (check these at the console)\n{unclear}\n\n"
    + "NOT LISTENING (alarms may have been missed)\nnone\n\nTEXT KEPT FOR THE OPERATOR\nnone\n"
}

fn lists_unclear_alarm(entries: [Entry]) -> Bool { sheet_of(as_lines(entries)).contains("!F232") }

fn both_faults(when: Str) -> Entry {
  unclear_message(when, ["Fault 17 raised", "Fault 23 raised"], "!F1!F237", may_be_several: true)
}

// The entries are in the order that they were written.
fn days_in_may_with_both(entries: [Entry]) -> List<Int> {
  var days = List<Int>()
  for day in 4..=9 {
    text = print_sheet(as_lines(entries), the_day("2026-05-0{day} 00:00"), at("00:00"))
    if text.contains("Fault 17 raised, or Fault 23 raised") { days.push(day) }
  }

  days
}

fn ended(when: Str, alarm: Str) -> Entry { each(cleared(when, alarm), closed(when, alarm)) }

// Each name begins as the first does, and two end as a meaning does.
table Alarm | title: Str {
  one       | "Gate 1"
  seventeen | "Gate 17"
  up        | "Gate 1 raised"
  free      | "Gate 1 cleared"
}

type Guess = raised(Alarm) | cleared(Alarm) | cut_short

fn Guess.written(self) -> Text {
  match self {
    :raised(alarm) => "{alarm.title} raised"
    :cleared(alarm) => "{alarm.title} cleared"
    :cut_short => "the start of a longer message"
  }
}

data Doubt { guesses: [Guess; 3], wording: Wording, may_be_several: Bool }

fn Doubt.recorded(self) -> UnclearAlarm {
  UnclearAlarm {
    could_be: @guesses.map(guess => guess.written()),
    text: @wording.written(),
    may_be_several: @may_be_several,
  }
}

// A journal has only three kinds of unclear message, so that they repeat.
type Kind = Int where 0 <= it < 3

type Step = unclear(Kind) | raise(Alarm) | clear(Alarm) | reading | outage | listening | start

fn Step.event(self, doubts: [Doubt]) -> Event {
  match self {
    :unclear(kind) => :unclear_alarm(doubts[kind].recorded())
    :raise(alarm) => :raised(AlarmMessage { alarm: alarm.title, text: "ON" })
    :clear(alarm) => :cleared(AlarmMessage { alarm: alarm.title, text: "OFF" })
    :reading => taken("01:00", "Level", :value("1")).event
    :outage => :not_listening(Outage { reason: "silent" })
    :listening => :listening
    :start => started("01:00", 1440, ["Level"]).event
  }
}

// Whether this meaning of the first step, which may be several messages, may be on that day.
fn keeps_listed(guess: Guess, steps: [Step], times: [Moment], date: Str) -> Bool {
  :raised(alarm) = guess else return false
  clearing = steps.find(:clear(alarm))
  last_date = clearing.map(at => date_of(times[at])) else "9999"
  for at in 0..(clearing else steps.size) {
    if steps[at] is :reading and date_of(times[at]) == date { return true }
  }

  date == last_date or date_of(times[0]) <= date <= last_date
}

// Each step wrote the entry with the same index.
fn model_of_unclear(doubts: [Doubt], steps: [Step], times: [Moment], date: Str) -> Text {
  var listed = List<Noted>()
  for first, step in steps {
    :unclear(kind) = step else continue
    guesses = doubts[kind].guesses
    var is_listed = date_of(times[first]) == date
    if doubts[kind].may_be_several {
      if guesses.any(guess => keeps_listed(guess, steps[first..], times[first..], date)) {
        is_listed = true
      }
    } else if guesses.any(guess => guess is :raised(_)) {
      var last_date = "9999"
      for at in first..steps.size {
        if steps[at] is :reading and date_of(times[at]) == date { is_listed = true }
        if steps[at] is :clear(alarm) and guesses.has(:raised(alarm)) {
          last_date = date_of(times[at])
          break
        }
      }

      first_date = date_of(times[first])
      if first_date <= date <= last_date or last_date <= date <= first_date { is_listed = true }
    }

    if not is_listed { continue }
    UnclearAlarm { could_be, text, .. } = doubts[kind].recorded()
    listed.push(Noted { at: times[first], description: could_be.join(", or "), text })
  }

  model_of_texts(listed, date)
}

test "an unclear alarm that nothing has cleared is still listed the next morning" {
  expect sheet_of([:entry(unclear_232("2027-01-06 23:50"))])
    .contains("2027-01-06 23:50:00  Fault 2 raised, or Fault 23 raised, or Fault 232 raised:")
}

test "an unclear alarm's last day is that of the clearing" {
  alarms = [unclear_232("2026-05-04 23:50"), cleared("2026-05-06 09:00", "Fault 23", "!R23")]
  carried = """
    2026-05-04 23:50:00  Fault 2 raised, or Fault 23 raised, or Fault 232 raised:
                         !F232
    """
  clearing = """
    Alarm     First seen  Cleared   Message
    Fault 23  not heard   09:00:00  !R23
    """
  expect sheet_in_may(alarms, "2026-05-05") == quiet_sheet_with("2026-05-05", "none", carried)
  expect sheet_in_may(alarms, "2026-05-06") == quiet_sheet_with("2026-05-06", clearing, carried)
  expect sheet_in_may(alarms, "2026-05-07") == quiet_sheet_with("2026-05-07", "none", "none")
}

test "an unclear alarm's times and count cover just the messages that are listed that day" {
  alarms = [
    unclear_232("2026-05-04 08:00"),
    cleared("2026-05-04 09:00", "Fault 23"),
    unclear_232("2026-05-04 12:00"),
    unclear_232("2026-05-05 08:00", is_clearing: true),
    cleared("2026-05-05 09:00", "Fault 3"),
    unclear_message("2026-05-05 10:00", ["Fault 8 raised", "the start of a longer message"], "!F8"),
    unclear_232("2026-05-06 07:00"),
    unclear_232("2026-05-07 07:00"),
  ]
  listed = """
    2026-05-04 12:00:00  Fault 2 raised, or Fault 23 raised, or Fault 232 raised (2 times, the last at 07:00:00):
                         !F232
    2026-05-05 10:00:00  Fault 8 raised, or the start of a longer message:
                         !F8
    """
  expect sheet_in_may(alarms, "2026-05-06") == quiet_sheet_with("2026-05-06", "none", listed)
}

test "closings end only the unclear messages that were recorded before them" {
  heard = [unclear_232("2027-01-05 08:00")]
  closings = ["2", "23", "232"].map(id => closed("2027-01-06 08:00", "Fault {id}"))
  expect not lists_unclear_alarm(heard + closings)
  expect lists_unclear_alarm(heard + closings[..1] + heard + closings[1..])
}

test "a closing that's written after a heard clearing can still end an unclear message first" {
  entries = [
    unclear_232("2027-01-05 08:00"),
    closed("2027-01-05 09:00", "Fault 2"),
    closed("2027-01-05 09:00", "Fault 232"),
    raised("2027-01-05 10:00", "Fault 23", "!F23"),
    cleared("09:00", "Fault 2"),
  ]
  expect lists_unclear_alarm(entries)
  expect not lists_unclear_alarm(entries + [closed("2027-01-06 08:00", "Fault 23")])
}

test "a message that was closed while the clock was ahead is listed only if it was open that day" {
  heard = [unclear_232("2031-01-01 08:00")]
  closings = ["2", "23", "232"].map(id => closed("2031-01-01 09:00", "Fault {id}"))
  reading = [taken("01:00", "Level", :value("1"))]
  expect lists_unclear_alarm(heard[..] + reading + closings)
  expect not lists_unclear_alarm(heard + closings + reading)
}

test "what may be two alarms lasts to the latest of their first clearings or closings" {
  entries = [
    ended("2026-05-04 08:00", "Fault 23"),
    both_faults("2026-05-05 08:00"),
    ended("2026-05-05 09:00", "Fault 17"),
    ended("2026-05-07 09:00", "Fault 23"),
    ended("2026-05-08 09:00", "Fault 17"),
  ]
  expect days_in_may_with_both(entries[..3]) == [5, 6, 7, 8, 9]
  expect days_in_may_with_both(entries) == [5, 6, 7]
}

test "a closing that's written last needn't be the latest" {
  expect days_in_may_with_both([
    both_faults("2026-05-05 08:00"),
    ended("2026-05-07 09:00", "Fault 17"),
    taken("2026-05-08 00:00", "Tank", :value("1")),
    closed("2026-05-06 09:00", "Fault 23"),
  ]) == [5, 6, 7]
}

test "what may be two alarms isn't listed after they end, though the clock was ahead when it came" {
  expect days_in_may_with_both([
    both_faults("2031-01-01 08:00"),
    taken("2026-05-06 00:00", "Tank", :value("1")),
    cleared("2026-05-06 09:00", "Fault 17"),
    cleared("2026-05-07 09:00", "Fault 23"),
  ]) == [6, 7]
}

test "an alarm that may have been raised is printed each day until its message ends" (
  doubts: [Doubt; 3],
  drawn: List<(Landmark?, Step)>,
) {
  var written = Journal {}
  for (landmark, step) in drawn {
    written.set_clock(landmark)
    written.write(step.event(doubts))
  }

  (steps, times) = (drawn.map(pair => pair.1), written.entries.map(each => each.at))
  certain = Journal { entries: written.entries.filter(each => each.event is not :unclear_alarm(_)) }
  for date in dates {
    expect written.printed(date, "UNCLEAR") == model_of_unclear(doubts, steps, times, date)
    expect written.printed(date, "ALARMS") == certain.printed(date, "ALARMS")
  }
}
