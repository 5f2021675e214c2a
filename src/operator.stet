// Checks what the operator wants to write against the journal, and adds it.
import system
import unicode
import zone { LocalTime, Zone }
import ./day { Day }
import ./events { Act, Closing, Entry, HandReading, Logged, Strike }
import ./journal
import ./number { Number }
import ./printable { printable }
import ./rounds { Rounds }
import ./shapes
import ./watch { Watch }

pub data Refusal { message: Text }

fn refuse(message: Str) -> never { fail Refusal { message } }

// A name or a text from the command line, in the form that's recorded.
pub fn words(option: Str, typed: Str) -> Text {
  if unicode.trim(typed).is_empty() { refuse("{option} can't be blank") }
  printable(system.raw_name_bytes(typed))
}

// The time that --at stands for.
pub fn time_of(typed: Str?, here: Zone, now: Moment) -> Moment {
  text = typed else return now
  wall = local_time(text) else refuse("--at {text} isn't a time such as 2026-05-05T08:15")
  match here.to_moment(wall) {
    :skipped(_, _) => refuse("--at {text} doesn't exist, since the clocks went forward")
    :unique(at) | :ambiguous(at, _) => if at <= now {
      at
    } else {
      refuse("--at {text} hasn't come yet")
    }
  }
}

// The library reads other forms too, and would take a date alone for its midnight.
fn local_time(text: Str) -> LocalTime? {
  wall = try LocalTime.read(text)
  if text.size == 16 and "{wall}".starts_with(text) { wall } else { none }
}

// A value by hand may be as long as one of the console's.
fn is_value(typed: Str) -> Bool {
  typed.size <= shapes.max_blank_bytes and Number.parse(typed) is not none
}

type Numbers { logged: Set<Int> = Set(), struck: Set<Int> = Set() }

fn Numbers.learn(edit self, entry: Entry) {
  if entry.event is :logged(logged) { @logged.add(logged.number) }
  if entry.event is :struck(strike) { @struck.add(strike.number) }
}

// If a struck entry's line has been damaged, a new one with its number would be struck too.
fn Numbers.next(self) -> Int {
  claim if succeeds { not @logged.has(result) and not @struck.has(result) }

  highest = max(@logged.keys().max() else 0, @struck.keys().max() else 0)
  highest.checked_add(1) else refuse("no entry can follow number {highest}")
}

pub type Request = reading(name: Text, value: Text) | note(Text) | closing(Watch, why: Text)

// A request, with what the journal says about it so far.
type Draft {
  request: Request,
  at: Moment,
  day: Day,
  rounds: Rounds = Rounds.new(),
  numbers: Numbers = Numbers {},
}

fn Draft.learn(edit self, entry: Entry, now: Moment) {
  claim if old @request is :closing(_, _) { Watch.add(entry: entry, now: now) called }

  @rounds.add(entry, @day)
  if edit @request is :closing(watch, _) { watch.add(entry, now) }
  @numbers.learn(entry)
}

fn Draft.act(self) -> Act {
  // No closing is dated before a raising, or before what the journal has ahead of one.
  claim if succeeds and result is :closing(closing) {
    @request is :closing(watch, _)
      and watch.alarm == closing.alarm
      and (watch.latest_raising else @at) <= @at
      and (watch.raised_after else @at) <= @at
  }

  time = @day.here.format("%Y-%m-%dT%H:%M", @at)
  plan = @rounds.plan_at(@at) else refuse("{time} is before the collector's first start")
  match @request {
    :reading(name, value) => {
      column = plan.columns.first_where(each => each.name == name)
        else refuse("{name} isn't in the profile that was in use at {time}")
      if not is_value(value) { refuse("--value {value} isn't a decimal number") }
      :reading(HandReading { column, value })
    }
    :note(text) => :note(text)
    :closing(watch, why) => {
      if not watch.may_be_on() { refuse("{watch.alarm} isn't open") }
      if watch.latest_raising is some(raised) and @at < raised {
        when = @day.here.format("%Y-%m-%dT%H:%M:%S", raised)
        refuse("{watch.alarm} can't be closed before its latest raising, at {when}")
      }

      if watch.raised_after is some(date) and @at < date {
        when = @day.here.format("%Y-%m-%dT%H:%M:%S", date)
        refuse("{watch.alarm} can't be closed before its latest raising, recorded after {when}")
      }

      :closing(Closing { alarm: watch.alarm, why })
    }
  }
}

// Returns the entry's number, once it's on the disk.
pub fn write(folder: Path, by: Str, at: Moment, here: Zone, take request: Request) -> Int {
  claim if succeeds {
    last journal.Turn.add(_, added) returned _
      and added.at == at
      and added.event is :logged(logged)
      and logged.number == result
      and last Draft.act returned act
      and logged.act == act
  }

  claim if fails Refusal(_) { journal.Turn.add never called }

  day = Day.of(here.to_local(at).date, here) else panic("the clock is before the year 10000")
  var draft = Draft { request, at, day }

  // What the collector adds while this runs is later than the command, but isn't in the future.
  turn =
    journal.take_turn(folder, edit draft, (edit known, entry) => known.learn(entry, Clock.now()))
  number = draft.numbers.next()
  turn.add(Entry { at, event: :logged(Logged { number, by, act: draft.act() }) })
  number
}

pub fn strike(folder: Path, take wanted: Strike, now: Moment) {
  claim if succeeds { journal.Turn.add returned _ }
  claim if fails Refusal(_) { journal.Turn.add never called }

  var numbers = Numbers {}
  turn = journal.take_turn(folder, edit numbers, (edit known, entry) => known.learn(entry))
  if not numbers.logged.has(wanted.number) { refuse("there's no entry {wanted.number}") }
  if numbers.struck.has(wanted.number) { refuse("entry {wanted.number} is already struck") }
  turn.add(Entry { at: now, event: :struck(wanted) })
}
