import ./drawn_journal { Journal, Landmark, date_of, dates }
import ./events { Outage }
import ./history { at, down, listening, started, taken, the_day }

fn periods(entries: [Entry], now: Str) -> List<Period> {
  var outages = Outages.new()
  for each in [started("2027-01-06 08:00", 60, ["A"]), listening("2027-01-06 08:00")] + entries {
    outages.add(each, the_day())
  }

  outages.on(the_day(), at(now), 60)
}

test "an outage lasts until the console answers again, whatever its reasons" {
  entries = [
    down("2027-01-06 09:00", "yesterday's"),
    listening("2027-01-06 10:00"),
    down("2027-01-06 23:00", "stopped"),
    started("01:00", 60, ["A"]),
    down("01:01", "silent"),
    listening("02:00"),
    down("03:00", "silent"),
  ]
  expect periods(entries, "03:30") == [
    Period { start: at("2027-01-06 23:00"), end: at("02:00"), reasons: ["stopped", "silent"] },
    Period { start: at("03:00"), reasons: ["silent"] },
  ]
}

test "a start with no stop before it shows a crash" {
  entries = [taken("01:00", "A", :value("1")), started("03:00", 60, ["A"]), listening("03:01")]
  expect periods(entries, "03:30")
    == [Period { start: at("01:00"), end: at("03:01"), reasons: [died] }]
}

test "a collector that died and never came back shows once a round is overdue" {
  entries = [taken("01:00", "A", :value("1"))]
  expect periods(entries, "02:05").is_empty()
  expect periods(entries, "02:06") == [Period { start: at("01:00"), reasons: [died] }]
}

test "an outage isn't lost if the machine comes back with its clock behind" {
  entries = [down("03:00", "stopped"), listening("1970-01-01 00:00")]
  expect periods(entries, "03:30")
    .has(Period { start: at("03:00"), end: at("1970-01-01 00:00"), reasons: ["stopped"] })
}

test "an outage is shown on a day that it covers, and not on one before it" {
  covering = [down("2027-01-06 09:00", "silent"), listening("2027-01-08 09:00")]
  expect periods(covering + [down("2027-01-08 10:00", "stopped")], "2027-01-09 00:00")
    == [Period { start: at("2027-01-06 09:00"), end: at("2027-01-08 09:00"), reasons: ["silent"] }]
}

test "an outage that began while the clock was ahead is shown once the clock is right" {
  entries = [down("2031-01-01 00:00", "silent"), taken("01:00", "A", :missing(:no_console))]
  expect periods(entries, "01:30")
    == [Period { start: at("2031-01-01 00:00"), reasons: ["silent"] }]
}

type Step = outage | listening | reading

test "an outage is on the sheet of each day when something was recorded during it" (
  steps: List<(Landmark?, Step)>,
) {
  var written = Journal {}, reason: Text? = none, expected = List<(Text, Text)>()
  for index, (landmark, step) in steps {
    written.set_clock(landmark)
    if step is :outage { reason = "<{index}>" }
    if reason is some(known) { expected.push((date_of(written.clock), known)) }
    written.write(match step {
      :outage => :not_listening(Outage { reason: "<{index}>" })
      :listening => :listening
      :reading => taken("01:00", "A", :missing(:no_console)).event
    })

    if step is :listening { reason = none }
  }

  for date in dates {
    printed = written.printed(date, "NOT LISTENING")
    for (when, known) in expected { expect when != date or printed.contains(known) }
  }
}
