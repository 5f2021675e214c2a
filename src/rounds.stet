// The day's table of readings: a row for each round that was taken or should have been.
import ./day { Day }
import ./events { Column, Entry, Outcome, Plan }
import ./schedule

// A round counts as the one that was due if it began within this time.
const punctual = 1m

pub type Cell = value(Text) | blank(reason: Text)

pub data Row { at: Moment, cells: List<Cell> }

pub data Table { columns: List<Column>, rows: List<Row> }

pub type Rounds {
  plans: List<(Moment, Plan)> = [],
  taken: Map<Moment, Map<Column, Outcome>> = Map(),
}

pub fn Rounds.new() -> Rounds { Rounds {} }

pub fn Rounds.add(edit self, entry: Entry, day: Day) {
  if entry.event is :started(plan) {
    @plans.insert(@plans.partition_point(((since, _)) => since <= entry.at), (entry.at, plan))
  }

  if entry.event is :reading(result) and day.has(result.round) {
    @taken.get_or_insert(result.round, Map())[result.column] = result.outcome
  }
}

pub fn Rounds.plan_at(self, at: Moment) -> read Plan? {
  (try @plans.last_where(((since, _)) => since <= at)).1
}

pub fn Rounds.table(self, day: Day, now: Moment) -> Table {
  times = (@taken.keys() + @missed(day, now)).sorted()
  var columns = Set<Column>()
  for at in times {
    if @plan_at(at) is some(plan) { columns.extend(plan.columns) }
    if @taken.get(at) is some(outcomes) { columns.extend(outcomes.keys()) }
  }

  rows = times.map(at => Row { at, cells: columns.map(column => @cell(at, column)) })
  Table { columns: columns.keys(), rows }
}

fn Rounds.missed(self, day: Day, now: Moment) -> List<Moment> {
  var missed = List<Moment>()
  rounds = @taken.keys()
  for every_minutes in Set.of(@plans.map(((_, plan)) => plan.every_minutes)) {
    for due in schedule.due_on(day.date, every_minutes, day.here) {
      if @plan_at(due)?.every_minutes != every_minutes or now < due + punctual { continue }
      if not rounds.any(round => due <= round < due + punctual) { missed.push(due) }
    }
  }

  missed
}

fn Rounds.cell(self, round: Moment, column: Column) -> Cell {
  // A cell has a value exactly when that round recorded it for that column.
  claim every value: Text {
    (result == :value(value))
      == (@taken.get(round) is some(outcomes) and outcomes.get(column) == :value(value))
  }

  claim if result is :blank(reason) { reason.size > 0 }

  outcomes =
    @taken.get(round) else return :blank("no round was taken: the collector was off or held up")
  match outcomes.get(column) {
    some(:value(value)) => :value(value)
    some(:missing(gap)) => :blank(gap.reason())
    none if @plan_at(round) is some(plan) and not plan.columns.has(column) =>
      :blank("not in the profile at the time")
    none => :blank("not recorded: the round was cut short, or is still going")
  }
}
