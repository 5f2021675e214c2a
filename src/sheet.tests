import ./drawn_journal { Journal, Landmark, date_of, dates, shown_on, table_of }
import ./events { AlarmMessage, Event, KeptText, Outage, UnclearAlarm, WhyKept }
import ./history {
  at, cleared, closed, column_of, down, entered, kept_text, listening, raised, started, taken,
  the_day, unclear_232, unclear_message,
}
import ./read_back { as_lines, print_sheet }

fn sheet_of(lines: [Line]) -> Text { print_sheet(lines, the_day(), at("2027-01-08 00:00")) }

test "a whole sheet" {
  entries = [
    started("2027-01-06 20:00", 480, ["Level", "Tower"]),
    listening("2027-01-06 20:00"),
    raised("2027-01-06 21:00", "Alarm 3", "<3 LOW>"),
    kept_text("2027-01-06 23:59", `PAPER 7\n`),
    taken("00:00", "Level", :value("72.40")),
    taken("00:00", "Tower", :value("-1")),
    raised("01:00", "Alarm 3", "<3 LOW>"),
    cleared("02:00", "Alarm 3", "<3 OK>"),
    raised("03:00", "Alarm 4", "<4 HIGH>"),
    kept_text("04:00", `PAPER 7\n`),
    kept_text("05:00", `PAPER 7\n`),
    unclear_message("06:00", ["F 1 raised", "F 17 raised"], "!17"),
    taken("08:00", "Level", :missing(:ambiguous)),
    taken("08:00", "Tower", :value("12")),
    down("09:00", "the collector was stopped"),
  ]
  expect sheet_of(as_lines(entries)) == """
    Plant
    Daily sheet for 2027-01-07 (UTC)

    READINGS
    Time   Level  Tower
               %      %
    00:00  72.40     -1
    08:00            12
    16:00

    GAPS
    08:00  Level          the reply could be read in more than one way
    16:00  every reading  no round was taken: the collector was off or held up

    ALARMS
    Alarm    First seen           Cleared   Message
    Alarm 3  2027-01-06 21:00:00  02:00:00  <3 LOW> (2 times)
    Alarm 4  03:00:00             NOT YET   <4 HIGH> (not listening for part of this)

    UNCLEAR ALARM MESSAGES (check these at the console)
    06:00:00  F 1 raised, or F 17 raised:
              !17

    NOT LISTENING (alarms may have been missed)
    09:00:00 onward  the collector was stopped

    TEXT KEPT FOR THE OPERATOR
    04:00:00  fits no known shape (2 times, the last at 05:00:00):
              PAPER 7\\n

    """
}

test "a damaged line is shown only if it may be from this day" {
  lines: List<Line> = [
    :damaged(1),
    :entry(kept_text("2027-01-06 23:00", `PAPER 7\n`)),
    :damaged(3),
    :entry(kept_text("01:00", `PAPER 7\n`)),
    :damaged(5),
    :entry(kept_text("2027-01-08 01:00", `PAPER 7\n`)),
    :damaged(7),
  ]
  expect sheet_of(lines).ends_with("DAMAGED LINES IN THE JOURNAL\n3, 5\n")
  expect sheet_of(lines[..3]).ends_with("DAMAGED LINES IN THE JOURNAL\n3\n")
}

test "a day before the collector first ran doesn't pass for a quiet one" {
  expect sheet_of([:entry(started("2027-01-08 00:00", 60, ["A"]))])
    .contains("The collector hadn't been started")
}

test "a day on which the collector died doesn't pass for a quiet one" {
  entries = [started("09:00", 60, ["A"]), listening("09:00")]
  expect sheet_of(as_lines(entries))
    .contains("09:00:00 onward  the collector ended without warning")
}

test "an unclear alarm that nothing has cleared is still listed the next morning" {
  expect sheet_of([:entry(unclear_232("2027-01-06 23:50"))])
    .contains("2027-01-06 23:50:00  Fault 2 raised, or Fault 23 raised, or Fault 232 raised:")
}

// The collector starts on 4 May 2026, and reads the tank at each midnight.
fn sheet_in_may(alarms: [Entry], date: Str) -> Text {
  var entries: List<Entry> = [
    started("2026-05-04 00:00", 1440, ["Tank"]),
    listening("2026-05-04 00:00"),
  ]
  for day in 4..=8 {
    entries.push(taken("2026-05-0{day} 00:00", "Tank", :value("72.4")))
  }

  entries.extend(alarms)

  print_sheet(as_lines(entries.sorted_by(each => each.at)), the_day("{date} 00:00"), at("00:00"))
}

fn quiet_sheet_with(date: Str, alarms: Str, unclear: Str) -> Text {
  "Plant\nDaily sheet for {date} (UTC)\n\nREADINGS\nTime   Tank\n          %\n00:00  72.4\n\n"
    + "GAPS\nnone\n\nALARMS\n{alarms}\n\n"
    + "UNCLEAR ALARM MESSAGES (check these at the console)\n{unclear}\n\n"
    + "NOT LISTENING (alarms may have been missed)\nnone\n\nTEXT KEPT FOR THE OPERATOR\nnone\n"
}

test "an unclear alarm's last day is that of the clearing" {
  alarms = [unclear_232("2026-05-04 23:50"), cleared("2026-05-06 09:00", "Fault 23", "!R23")]
  carried = """
    2026-05-04 23:50:00  Fault 2 raised, or Fault 23 raised, or Fault 232 raised:
                         !F232
    """
  clearing = """
    Alarm     First seen  Cleared   Message
    Fault 23  not heard   09:00:00  !R23
    """
  expect sheet_in_may(alarms, "2026-05-05") == quiet_sheet_with("2026-05-05", "none", carried)
  expect sheet_in_may(alarms, "2026-05-06") == quiet_sheet_with("2026-05-06", clearing, carried)
  expect sheet_in_may(alarms, "2026-05-07") == quiet_sheet_with("2026-05-07", "none", "none")
}

test "an unclear alarm's times and count cover just the messages that are listed that day" {
  alarms = [
    unclear_232("2026-05-04 08:00"),
    cleared("2026-05-04 09:00", "Fault 23"),
    unclear_232("2026-05-04 12:00"),
    unclear_232("2026-05-05 08:00", is_clearing: true),
    cleared("2026-05-05 09:00", "Fault 3"),
    unclear_message("2026-05-05 10:00", ["Fault 8 raised", "the start of a longer message"], "!F8"),
    unclear_232("2026-05-06 07:00"),
    unclear_232("2026-05-07 07:00"),
  ]
  listed = """
    2026-05-04 12:00:00  Fault 2 raised, or Fault 23 raised, or Fault 232 raised (2 times, the last at 07:00:00):
                         !F232
    2026-05-05 10:00:00  Fault 8 raised, or the start of a longer message:
                         !F8
    """
  expect sheet_in_may(alarms, "2026-05-06") == quiet_sheet_with("2026-05-06", "none", listed)
}

fn lists_unclear_alarm(entries: [Entry]) -> Bool { sheet_of(as_lines(entries)).contains("!F232") }

test "closings end only the unclear messages that were recorded before them" {
  heard = [unclear_232("2027-01-05 08:00")]
  closings = ["2", "23", "232"].map(id => closed("2027-01-06 08:00", "Fault {id}"))
  expect not lists_unclear_alarm(heard + closings)
  expect lists_unclear_alarm(heard + closings[..1] + heard + closings[1..])
}

test "a closing that's written after a heard clearing can still end an unclear message first" {
  entries = [
    unclear_232("2027-01-05 08:00"),
    closed("2027-01-05 09:00", "Fault 2"),
    closed("2027-01-05 09:00", "Fault 232"),
    raised("2027-01-05 10:00", "Fault 23", "!F23"),
    cleared("09:00", "Fault 2"),
  ]
  expect lists_unclear_alarm(entries)
  expect not lists_unclear_alarm(entries + [closed("2027-01-06 08:00", "Fault 23")])
}

test "a message that was closed while the clock was ahead is listed only if it was open that day" {
  heard = [unclear_232("2031-01-01 08:00")]
  closings = ["2", "23", "232"].map(id => closed("2031-01-01 09:00", "Fault {id}"))
  reading = [taken("01:00", "Level", :value("1"))]
  expect lists_unclear_alarm(heard[..] + reading + closings)
  expect not lists_unclear_alarm(heard + closings + reading)
}

fn both_faults(when: Str) -> Entry {
  unclear_message(when, ["Fault 17 raised", "Fault 23 raised"], "!F1!F237", may_be_several: true)
}

// The entries are in the order that they were written.
fn days_in_may_with_both(entries: [Entry]) -> List<Int> {
  var days = List<Int>()
  for day in 4..=9 {
    text = print_sheet(as_lines(entries), the_day("2026-05-0{day} 00:00"), at("00:00"))
    if text.contains("Fault 17 raised, or Fault 23 raised") { days.push(day) }
  }

  days
}

fn ended(when: Str, alarm: Str) -> Entry { each(cleared(when, alarm), closed(when, alarm)) }

test "what may be two alarms lasts to the latest of their first clearings or closings" {
  entries = [
    ended("2026-05-04 08:00", "Fault 23"),
    both_faults("2026-05-05 08:00"),
    ended("2026-05-05 09:00", "Fault 17"),
    ended("2026-05-07 09:00", "Fault 23"),
    ended("2026-05-08 09:00", "Fault 17"),
  ]
  expect days_in_may_with_both(entries[..3]) == [5, 6, 7, 8, 9]
  expect days_in_may_with_both(entries) == [5, 6, 7]
}

test "a closing that's written last needn't be the latest" {
  expect days_in_may_with_both([
    both_faults("2026-05-05 08:00"),
    ended("2026-05-07 09:00", "Fault 17"),
    taken("2026-05-08 00:00", "Tank", :value("1")),
    closed("2026-05-06 09:00", "Fault 23"),
  ]) == [5, 6, 7]
}

test "what may be two alarms isn't listed after they end, though the clock was ahead when it came" {
  expect days_in_may_with_both([
    both_faults("2031-01-01 08:00"),
    taken("2026-05-06 00:00", "Tank", :value("1")),
    cleared("2026-05-06 09:00", "Fault 17"),
    cleared("2026-05-07 09:00", "Fault 23"),
  ]) == [6, 7]
}

// Few enough to repeat, and so alike that any shortening or tidying would make two into one.
type Wording = plain | lower_case | spaced | other_digit | long | long_other_end | long_other_start

fn Wording.written(self) -> Text {
  filler = `4 °C \x1b\r\n`.repeat(400)
  match self {
    :plain => "PAPER 7"
    :lower_case => "paper 7"
    :spaced => " PAPER 7"
    :other_digit => "PAPER 8"
    :long => "1{filler}1"
    :long_other_end => "1{filler}2"
    :long_other_start => "2{filler}1"
  }
}

data Noted { at: Moment, description: Text, text: Text }

fn of_date(all: [Noted], date: Str) -> List<Noted> {
  all.filter(noted => date_of(noted.at) == date)
}

fn model_of_texts(that_day: [Noted], date: Str) -> Text {
  var rows = List<List<Text>>()
  for index, noted in that_day {
    if that_day[..index].any(other => other.repeats(noted)) { continue }
    same = that_day.filter(other => other.repeats(noted))
    last = shown_on(date, same[same.size - 1].at)
    again = if same.size > 1 { " ({same.size} times, the last at {last})" } else { "" }
    rows.push([shown_on(date, noted.at), "{noted.description}{again}:"])
    rows.push(["", noted.text])
  }

  table_of(rows)
}

fn Noted.repeats(self, other: Noted) -> Bool {
  @description == other.description and @text == other.text
}

test "each kept text and unclear clearing is printed whole, on its own day and in its own section" (
  steps: List<(Landmark?, WhyKept, Wording, Bool)>,
) {
  var written = Journal {}, kept = List<Noted>(), unclear = List<Noted>()
  for (landmark, why, wording, is_alarm) in steps {
    written.set_clock(landmark)
    text = wording.written()
    if is_alarm {
      unclear.push(Noted { at: written.clock, description: "F 1 cleared, or {why.name}", text })
      written.write(:unclear_alarm(UnclearAlarm { could_be: ["F 1 cleared", why.name], text }))
    } else {
      kept.push(Noted { at: written.clock, description: why.label, text })
      written.write(:kept(KeptText { why, text }))
    }
  }

  for date in dates {
    expect written.printed(date, "TEXT KEPT") == model_of_texts(of_date(kept, date), date)
    expect written.printed(date, "UNCLEAR") == model_of_texts(of_date(unclear, date), date)
  }
}

// Each name begins as the first does, and two end as a meaning does.
table Alarm | title: Str {
  one       | "Gate 1"
  seventeen | "Gate 17"
  up        | "Gate 1 raised"
  free      | "Gate 1 cleared"
}

type Guess = raised(Alarm) | cleared(Alarm) | cut_short

fn Guess.written(self) -> Text {
  match self {
    :raised(alarm) => "{alarm.title} raised"
    :cleared(alarm) => "{alarm.title} cleared"
    :cut_short => "the start of a longer message"
  }
}

data Doubt { guesses: [Guess; 3], wording: Wording, may_be_several: Bool }

fn Doubt.recorded(self) -> UnclearAlarm {
  UnclearAlarm {
    could_be: @guesses.map(guess => guess.written()),
    text: @wording.written(),
    may_be_several: @may_be_several,
  }
}

// A journal has only three kinds of unclear message, so that they repeat.
type Kind = Int where 0 <= it < 3

type Step = unclear(Kind) | raise(Alarm) | clear(Alarm) | reading | outage | listening | start

fn Step.event(self, doubts: [Doubt]) -> Event {
  match self {
    :unclear(kind) => :unclear_alarm(doubts[kind].recorded())
    :raise(alarm) => :raised(AlarmMessage { alarm: alarm.title, text: "ON" })
    :clear(alarm) => :cleared(AlarmMessage { alarm: alarm.title, text: "OFF" })
    :reading => taken("01:00", "Level", :value("1")).event
    :outage => :not_listening(Outage { reason: "silent" })
    :listening => :listening
    :start => started("01:00", 1440, ["Level"]).event
  }
}

// Whether this meaning of the first step, which may be several messages, may be on that day.
fn keeps_listed(guess: Guess, steps: [Step], times: [Moment], date: Str) -> Bool {
  :raised(alarm) = guess else return false
  clearing = steps.find(:clear(alarm))
  last_date = clearing.map(at => date_of(times[at])) else "9999"
  for at in 0..(clearing else steps.size) {
    if steps[at] is :reading and date_of(times[at]) == date { return true }
  }

  date == last_date or date_of(times[0]) <= date <= last_date
}

// Each step wrote the entry with the same index.
fn model_of_unclear(doubts: [Doubt], steps: [Step], times: [Moment], date: Str) -> Text {
  var listed = List<Noted>()
  for first, step in steps {
    :unclear(kind) = step else continue
    guesses = doubts[kind].guesses
    var is_listed = date_of(times[first]) == date
    if doubts[kind].may_be_several {
      if guesses.any(guess => keeps_listed(guess, steps[first..], times[first..], date)) {
        is_listed = true
      }
    } else if guesses.any(guess => guess is :raised(_)) {
      var last_date = "9999"
      for at in first..steps.size {
        if steps[at] is :reading and date_of(times[at]) == date { is_listed = true }
        if steps[at] is :clear(alarm) and guesses.has(:raised(alarm)) {
          last_date = date_of(times[at])
          break
        }
      }

      first_date = date_of(times[first])
      if first_date <= date <= last_date or last_date <= date <= first_date { is_listed = true }
    }

    if not is_listed { continue }
    UnclearAlarm { could_be, text, .. } = doubts[kind].recorded()
    listed.push(Noted { at: times[first], description: could_be.join(", or "), text })
  }

  model_of_texts(listed, date)
}

test "an alarm that may have been raised is printed each day until its message ends" (
  doubts: [Doubt; 3],
  drawn: List<(Landmark?, Step)>,
) {
  var written = Journal {}
  for (landmark, step) in drawn {
    written.set_clock(landmark)
    written.write(step.event(doubts))
  }

  (steps, times) = (drawn.map(pair => pair.1), written.entries.map(each => each.at))
  certain = Journal { entries: written.entries.filter(each => each.event is not :unclear_alarm(_)) }
  for date in dates {
    expect written.printed(date, "UNCLEAR") == model_of_unclear(doubts, steps, times, date)
    expect written.printed(date, "ALARMS") == certain.printed(date, "ALARMS")
  }
}

test "however many texts a day has, they're all printed" {
  var written = Journal {}
  written.set_clock(:midnight)
  texts = List.filled_by(5000, number => "PAPER {number}")
  for text in texts { written.write(:kept(KeptText { why: :unknown, text })) }
  printed = written.printed("2027-11-07", "TEXT KEPT")
  expect printed.lines().chunks(2).map(pair => copy pair[1].trim()) == texts
}

test "a round that began within the second ties with a reading by hand, and a later one doesn't" {
  (lateness, first_row) = each((3ms, "08:00  "), (1s, "08:00 by hand"))
  round = at("08:00") + lateness
  result = events.Result { round, column: column_of("A"), outcome: :value("1") }
  text = sheet_of([
    :entry(entered("08:00", "pH ()", "7")),
    :entry(Entry { at: at("08:01"), event: :reading(result) }),
  ])
  expect text.lines().first_where(line => line.starts_with("08:00")) is some(row)
    and row.starts_with(first_row)
}

test "a reading by hand is shown on a day with no round, and may have no unit" {
  text = sheet_of([:entry(entered("08:00", "pH ()", "7"))])
  expect text.contains("READINGS\nTime           pH\n\n08:00 by hand   7\n\nGAPS\nnone\n")
  expect text.contains("Op  pH 7\n")
}
