import unicode
import ./drawn_journal { Journal, Landmark, date_of, dates, moment, shown_on, table_of }
import ./events { Gap, Result }
import ./history { at, started, taken, the_day }

// Each row in brief, with the first words of a blank's reason.
fn rows(entries: [Entry], now: Str = "2027-01-09 00:00") -> List<Text> {
  var rounds = Rounds.new()
  for entry in entries { rounds.add(entry, the_day()) }
  rounds.table(the_day(), at(now)).rows.map(row => {
    cells = row.cells.map(cell => match cell {
      :value(value) => copy value
      :blank(reason) => "({reason.words().list()[..2].join(" ")})"
    })

    "{the_day().format("%H:%M", row.at)} {cells.join(" ")}"
  })
}

test "a missed round is a row of blanks, and a late one doesn't stand in for it" {
  expect rows([
    started("2027-01-06 23:00", 480, ["A", "B"]),
    taken("2027-01-06 23:00", "A", :value("1")),
    taken("00:00", "A", :value("2")),
    taken("00:00", "B", :missing(:no_reply)),
    taken("08:01", "A", :value("3")),
    taken("2027-01-08 00:00", "A", :value("4")),
  ])
    == [
      "00:00 2 (no whole)",
      "08:00 (no round) (no round)",
      "08:01 3 (not recorded:)",
      "16:00 (no round) (no round)",
    ]
}

test "nothing is due before the first start, or in the future" {
  expect rows([started("09:30", 60, ["A"])], now: "11:00") == ["10:00 (no round)"]
  expect rows([]).is_empty()
}

test "each part of the day goes by the profile of its time" {
  expect rows([
    started("00:00", 720, ["A"]),
    taken("00:00", "A", :value("1")),
    started("11:00", 480, ["B"]),
    taken("11:00", "B", :value("2")),
    started("2027-01-08 09:00", 60, ["C"]),
  ]) == ["00:00 1 (not in)", "11:00 (not in) 2", "16:00 (no round) (no round)"]
}

test "a later start with a wrong clock doesn't change the day" {
  expect rows([started("00:00", 1440, ["A"]), started("1970-01-01 00:00", 60, ["B"])])
    == ["00:00 (no round)"]
}

test "a profile counts from its first round, though its start was dated by a wrong clock" {
  expect rows([
    started("2027-01-06 09:00", 1440, ["A"]),
    started(each("1970-01-01 00:00", "2031-01-01 00:00"), 480, ["B"]),
    taken("00:00", "B", :value("1")),
  ]) == ["00:00 1", "08:00 (no round)", "16:00 (no round)"]
}

test "a round that's taken again after the clock is set back doesn't fill the first one's gap" {
  expect rows([
    taken("10:00", "A", :value("1")),
    taken("10:00", "B", :missing(:no_reply)),
    taken("10:00", "A", :value("3")),
    taken("10:00", "B", :value("4")),
  ]) == ["10:00 1 (no whole)", "10:00 3 4"]
}

// The two profiles share one column, and have another whose unit differs.
type Setup = daily | twice_daily

fn Setup.plan(self) -> Plan {
  level = Column { name: "Level", unit: "%" }
  tower = Column { name: "Tower", unit: if self is :daily { "m" } else { "ft" } }
  match self {
    :daily => Plan { plant: "Test plant", every_minutes: 1440, columns: [level, tower] }
    :twice_daily => Plan { plant: "Test plant", every_minutes: 720, columns: [tower, level] }
  }
}

// When each is due on the three days, written out by hand.
const due_times: [(Str, Setup)] = [
  ("2027-11-06T00:00:00-05:00", :daily),
  ("2027-11-07T00:00:00-05:00", :daily),
  ("2027-11-08T00:00:00-06:00", :daily),
  ("2027-11-06T00:00:00-05:00", :twice_daily),
  ("2027-11-06T12:00:00-05:00", :twice_daily),
  ("2027-11-07T00:00:00-05:00", :twice_daily),
  ("2027-11-07T12:00:00-06:00", :twice_daily),
  ("2027-11-08T00:00:00-06:00", :twice_daily),
  ("2027-11-08T12:00:00-06:00", :twice_daily),
]

// A round that was missed has no outcomes.
data ModelRound { began: Moment, outcomes: List<(Column, Outcome)> = [] }

// A profile is known to be in use when it's started, and at each round of that run.
data Model { uses: List<(Moment, Setup)> = [], rounds: List<ModelRound> = [] }

fn Journal.take_round(edit self, setup: Setup, outcomes: [Outcome]) -> ModelRound {
  var round = ModelRound { began: @clock }
  for index, outcome in outcomes {
    column = copy setup.plan().columns[index]
    @clock += 5s
    @write(:reading(Result { round: round.began, column, outcome }))
    round.outcomes.push((column, outcome))
  }

  round
}

fn Model.setup_at(self, when: Moment) -> Setup? {
  earlier = @uses.filter(use => use.0 <= when).sorted_by(use => use.0)
  (try earlier.last()).1
}

fn Model.planned(self, round: ModelRound) -> List<Column>? {
  (try @setup_at(round.began)).plan().columns
}

fn Model.rounds_on(self, date: Str) -> List<ModelRound> {
  var all = copy @rounds
  for (text, setup) in due_times {
    due = moment(text)
    if @setup_at(due) == setup and not @rounds.any(round => 0s <= round.began - due < 60s) {
      all.push(ModelRound { began: due })
    }
  }

  all.filter(round => date_of(round.began) == date).sorted_by(round => round.began)
}

// The value and the reason for the gap, one of which is empty.
fn Model.cell(self, round: ModelRound, column: Column) -> (Text, Text) {
  if round.outcomes.is_empty() {
    return ("", "no round was taken: the collector was off or held up")
  }

  match round.outcomes.first_where(pair => pair.0 == column) {
    some((_, :value(value))) => (value, "")
    some((_, :missing(gap))) => ("", gap.reason())
    none if @planned(round) is some(columns) and not columns.has(column) =>
      ("", "not in the profile at the time")
    none => ("", "not recorded: the round was cut short, or is still going")
  }
}

// The table of readings, and the list of gaps.
fn Model.sections(self, date: Str) -> (Text, Text) {
  rounds = @rounds_on(date)
  if rounds.is_empty() { return ("none", "none") }

  var columns = List<Column>()
  for round in rounds {
    for column in @planned(round) else [] { columns.push_unique(column) }
    for (column, _) in round.outcomes { columns.push_unique(column) }
  }

  var readings: List<List<Text>> = [["Time"], [""]], gaps = List<List<Text>>()
  readings[0].append(columns.map(column => copy column.name))
  readings[1].append(columns.map(column => copy column.unit))
  for round in rounds {
    time = shown_on(date, round.began, "%H:%M")
    readings.push([copy time] + columns.map(column => @cell(round, column).0))
    for reason in Set.of(columns.map(column => @cell(round, column).1)) {
      blank = columns.filter(column => @cell(round, column).1 == reason)
      names = blank.map(column => copy column.name).join(", ")
      if reason != "" {
        gaps.push([time, if blank == columns { "every reading" } else { names }, reason])
      }
    }
  }

  alignments = [unicode.Align.left] + columns.map(_ => unicode.Align.right)
  (table_of(readings, alignments), table_of(gaps))
}

// A reading with no gap has a value, which is like no other.
type Step = start(Setup) | round(Gap?, Gap?) | half_round(Gap?)

test "each value and gap is printed in its own round and column, on the day when the round began" (
  steps: List<(Landmark?, Step)>,
) {
  var written = Journal {}, model = Model {}, setup = Setup.daily
  for number, (landmark, step) in steps {
    written.set_clock(landmark)
    gaps: List<Gap?> = match step {
      :round(first, second) => [first, second]
      :half_round(first) => [first]
      :start(next) => {
        setup = next
        model.uses.push((written.clock, setup))
        written.write(:started(setup.plan()))
        continue
      }
    }

    outcomes = List.filled_by(gaps.size, index => match gaps[index] {
      some(gap) => Outcome.missing(gap)
      none => Outcome.value("+0{number}.{index}00000000000000000000000")
    })

    if not model.uses.is_empty() { model.uses.push((written.clock, setup)) }
    model.rounds.push(written.take_round(setup, outcomes))

    // Only the collector's death cuts a round short.
    if step is :half_round(_) {
      model.uses.push((written.clock, setup))
      written.write(:started(setup.plan()))
    }
  }

  for date in dates {
    expect (written.printed(date, "READINGS"), written.printed(date, "GAPS"))
      == model.sections(date)
  }
}

test "how a run's start was dated makes no difference to the days after one of its rounds" {
  (before, after, dated) =
    (each(Setup.all), each(Setup.all), each(Landmark.years_behind, Landmark.years_ahead))
  sheets = [Landmark.eve, dated].map(start => {
    var written = Journal {}
    written.set_clock(:eve)
    written.write(:started(before.plan()))
    written.set_clock(start)
    written.write(:started(after.plan()))
    written.set_clock(:end_of_eve)
    _ = written.take_round(after, [:value("1"), :value("2")])
    dates[1..].map(date => written.printed(date, "READINGS") + written.printed(date, "GAPS"))
  })

  expect sheets[0] == sheets[1]
}

test "a round that runs over midnight is whole on the day when it began, and not on the next" {
  var written = Journal {}
  _ = written.take_round(:daily, [:value("1"), :value("2")])
  expect written.entries.map(entry => date_of(entry.at)) == ["2027-11-06", "2027-11-07"]
  expect written.printed("2027-11-06", "READINGS").ends_with("\n23:59      1      2")
  expect written.printed("2027-11-07", "READINGS") == "none"
}

test "each kind of gap has a reason of its own" (one: Gap, other: Gap) {
  expect (one.reason() == other.reason()) == (one == other)
}
