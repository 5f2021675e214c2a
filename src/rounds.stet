// The day's table of readings: a row for each round that was taken or should have been.
import ./day { Day }
import ./events { Column, Entry, Outcome, Plan, Result }
import ./schedule

// A round counts as the one that was due if it began within this time.
const punctual = 1m

pub type Cell = value(Text) | blank(reason: Text)

pub data Row { at: Moment, cells: List<Cell> }

pub data Table { columns: List<Column>, rows: List<Row> }

// A round that was missed has no outcomes.
data Round { began: Moment, outcomes: Map<Column, Outcome> = Map() }

pub type Rounds {
  running: Frozen<Plan>? = none,  // The plan of the run whose entries are being read.
  // When a plan is known to have been in use, in order: each time in the day, and the last before.
  plans: List<(Moment, Frozen<Plan>)> = [],
  // In the journal's order. If the clock was set back, two may have begun at the very same time.
  taken: List<Round> = [],
  has_restarted: Bool = false,  // Since the last of them.
}

spec fn outcome_in(rounds: [Round], index: Int, column: Column) -> Outcome? {
  if 0 <= index < rounds.size { rounds[index].outcomes.get(column) } else { none }
}

pub fn Rounds.new() -> Rounds { Rounds {} }

pub fn Rounds.add(edit self, entry: Entry, day: Day) {
  // A reading belongs to the day on which its round began, whenever it was recorded. It goes in its
  // own column of a round with that time, and nowhere else.
  claim if entry.event is :reading(reading) and day.start <= reading.round < day.end {
    @taken.last()?.began == reading.round and every index: Size, column: Column {
      outcome_in(@taken, index, column)
        == if index == @taken.size - 1 and column == reading.column {
          reading.outcome
        } else {
          outcome_in(old @taken, index, column)
        }
    }
  } else {
    identical(@taken, old @taken)
  }

  // No later entry fills a gap, replaces a value or moves a round.
  claim every index, round in old @taken {
    @taken.get(index)?.began == round.began
      and every column, outcome in round.outcomes { outcome_in(@taken, index, column) == outcome }
  }

  if entry.event is :started(plan) {
    @running = Frozen.of(plan)
    @note_running(entry.at, day)
    @has_restarted = true
  }

  // The clock may have been wrong when the run started.
  if entry.event is :reading(reading) { @note_running(reading.round, day) }

  if entry.event is :reading(reading) and day.has(reading.round) {
    if not @is_in_last_round(reading) { @taken.push(Round { began: reading.round }) }
    @taken[@taken.size - 1].outcomes[reading.column] = reading.outcome
    @has_restarted = false
  }
}

fn Rounds.note_running(edit self, at: Moment, day: Day) {
  plan = @running else return
  if at >= day.end { return }
  @plans.insert(@plans.partition_point(((since, _)) => since <= at), (at, plan))
  if @plans.get(1) is some((since, _)) and since <= day.start { _ = @plans.remove(0) }
}

// A round is the work of one run, and asks for each reading once.
fn Rounds.is_in_last_round(self, reading: Result) -> Bool {
  last = @taken.last() else return false
  last.began == reading.round and not @has_restarted and not last.outcomes.has(reading.column)
}

pub fn Rounds.plan_at(self, at: Moment) -> read Plan? {
  (try @plans.get(@plans.partition_point(((since, _)) => since <= at) - 1)).1.value
}

pub fn Rounds.table(self, day: Day, now: Moment) -> Table {
  rounds = (@taken + @missed(day, now)).sorted_by(round => round.began)
  var columns = Set<Column>()
  for round in rounds {
    if @plan_at(round.began) is some(plan) { columns.extend(plan.columns) }
    columns.extend(round.outcomes.keys())
  }

  rows =
    rounds.map(round => Row { at: round.began, cells: columns.map(column => @cell(round, column)) })
  Table { columns: columns.keys(), rows }
}

fn Rounds.missed(self, day: Day, now: Moment) -> List<Round> {
  var missed = List<Round>()
  for every_minutes in Set.of(@plans.map(((_, plan)) => plan.every_minutes)) {
    for due in schedule.due_on(day.date, every_minutes, day.here) {
      if @plan_at(due)?.every_minutes != every_minutes or now < due + punctual { continue }
      if not @taken.any(round => due <= round.began < due + punctual) {
        missed.push(Round { began: due })
      }
    }
  }

  missed
}

fn Rounds.cell(self, round: Round, column: Column) -> Cell {
  // A cell has a value exactly when that round recorded it for that column.
  claim every value: Text {
    (result == :value(value)) == (round.outcomes.get(column) == :value(value))
  }

  claim if result is :blank(reason) { reason.size > 0 }

  if round.outcomes.is_empty() {
    return :blank("no round was taken: the collector was off or held up")
  }

  match round.outcomes.get(column) {
    some(:value(value)) => :value(value)
    some(:missing(gap)) => :blank(gap.reason())
    none if @plan_at(round.began) is some(plan) and not plan.columns.has(column) =>
      :blank("not in the profile at the time")
    none => :blank("not recorded: the round was cut short, or is still going")
  }
}
