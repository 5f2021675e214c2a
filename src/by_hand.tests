// Generated journals, in which the operator writes between the collector's entries, often hours or
// days after the time that's given. Plain models say what's accepted, and what the sheets show.
import io
import system { FakeDisk }
import tasks
import ./drawn_journal { Journal, Landmark, central, date_of, dates, moment, section_of }
import ./events { AlarmMessage, Entry, Event, Outage, Result, Strike, UnclearAlarm }
import ./history { column_of, started }
import ./journal
import ./operator { Refusal, Request }
import ./read_back { lines_in }
import ./watch { Watch }

with Fs, Disk, FileInfo, FileControl = FakeDisk.new()

type Alarm = a | b

// How many steps back the operator's time is, or an entry's number.
type Small = Int where 0 <= it <= 4

type Step =
  | raise(Alarm)
  | clear(Alarm)
  | unclear(Alarm, Alarm)
  | several(Alarm, Alarm)  // An unclear message that may have raised both.
  | reading
  | outage
  | listening
  | close(Alarm, Small)
  | enter(Small)
  | strike(Small)

// A step that was recorded. The operator's have numbers.
data Done { at: Moment, step: Step, number: Int? = none }

data Plant { done: List<Done> = [], collected: Journal = Journal {}, times: List<Moment> = [] }

fn Plant.start() -> Plant {
  io.make_folders("d")
  _ = tasks.sleep(moment("2027-12-01T00:00:00Z") - Clock.now())  // Only a wrong clock is past this.
  var plant = Plant {}
  plant.record(moment(Landmark.years_behind.text), started("00:00", 720, ["Level"]).event)
  plant
}

fn Plant.record(edit self, at: Moment, event: Event) {
  journal.add("d", [Entry { at, event }])
  @collected.entries.push(Entry { at, event })
}

fn Plant.take_step(edit self, now: Moment, step: Step) {
  @times.push(now)
  event: Event = match step {
    :raise(alarm) => :raised(AlarmMessage { alarm: alarm.name, text: "ON" })
    :clear(alarm) => :cleared(AlarmMessage { alarm: alarm.name, text: "OFF" })
    :unclear(one, other) | :several(one, other) => :unclear_alarm(UnclearAlarm {
      could_be: ["{one.name} raised", "{other.name} raised", "b cleared"],
      text: "<{@done.size}>",
      may_be_several: step is :several(_, _),
    })
    :reading => :reading(Result { round: now, column: column_of("Level"), outcome: :value("1") })
    :outage => :not_listening(Outage { reason: "silent" })
    :listening => :listening
    :close(alarm, back) => {
      at = @time_back(back)
      return @write(at, step, :closing(Watch.new(alarm.name), "off"), @may_close(alarm, at))
    }
    :enter(back) => return @write(@time_back(back), step, :reading("Level", "2"), true)
    :strike(number) => return @strike(number, now)
  }

  @record(now, event)
  @done.push(Done { at: now, step })
}

// Only the operator's times have five seconds.
fn Plant.time_back(self, steps: Small) -> Moment { @times[max(@times.size - 1 - steps, 0)] + 5s }

fn Plant.write(edit self, at: Moment, step: Step, request: Request, is_allowed: Bool) {
  number = operator.write("d", "Op", at, central(), request) catch Refusal { .. } {
    expect not is_allowed
    return
  }

  expect is_allowed and number == @done.count(done => done.number is not none) + 1
  @done.push(Done { at, step, number })
}

fn Plant.strike(edit self, number: Small, now: Moment) {
  is_allowed = @standing().any(done => done.number == number)
  operator.strike("d", Strike { number, by: "Op", why: "wrong" }, now) catch Refusal { .. } {
    expect not is_allowed
    return
  }

  expect is_allowed
  @done.push(Done { at: now, step: :strike(number) })
}

fn Plant.standing(self) -> List<Done> {
  @done.filter(done => not @done.any(other => other.step is :strike(n) and done.number == n))
}

fn Step.could_raise(self) -> List<Alarm> {
  match self {
    :raise(alarm) => [alarm]
    :unclear(one, other) | :several(one, other) => [one, other]
    else => []
  }
}

fn Step.closes(self, alarm: Alarm) -> Bool { self is :close(closed, _) and closed == alarm }

fn Step.clears_any(self, alarms: [Alarm]) -> Bool { self is :clear(alarm) and alarms.has(alarm) }

// Whether this step ends a raising, or a possible one, as far as that alarm goes.
fn Step.ends(self, alarm: Alarm, raising: Step) -> Bool {
  @closes(alarm)
    or @clears_any(if raising is :unclear(one, other) { [one, other] } else { [alarm] })
}

// Whether the journal shows that this step came after that time, by its date or by its place.
fn Plant.is_later(self, index: Size, than: Moment) -> Bool {
  @done[index].at > than or @done[..index].any(earlier => {
    earlier.step is not :close(_, _) | :enter(_) | :strike(_) and than < earlier.at <= Clock.now()
  })
}

fn Plant.may_close(self, alarm: Alarm, at: Moment) -> Bool {
  standing = @standing()
  var is_open = false
  for index, done in @done {
    (alarms, later) = (done.step.could_raise(), @done[index..].filter(next => standing.has(next)))
    if not alarms.has(alarm) or later.any(next => next.step == :clear(alarm)) { continue }
    if @is_later(index, at) { return false }
    if not later.any(next => next.step.ends(alarm, done.step)) { is_open = true }
  }

  is_open
}

fn printed(date: Str, title: Str) -> Text { section_of(lines_in("d"), date, title) }

// The same journal, if the console had cleared each alarm at the time of its closing.
fn Plant.as_if_heard(self) -> Journal {
  clearings = @standing().filter_map(done => {
    :close(alarm, _) = done.step else return none
    Entry { at: done.at, event: :cleared(AlarmMessage { alarm: alarm.name, text: "" }) }
  })

  Journal { entries: (@collected.entries + clearings).sorted_by(entry => entry.at) }
}

fn words_of(section: Str) -> List<Text> { section.words().map(word => copy word) }

fn Plant.model_of_alarms(self, date: Str) -> List<Text> {
  var words = List<Text>(), is_by_hand = false
  for word in words_of(@as_if_heard().printed(date, "ALARMS")) {
    if is_by_hand and word is not "CDT" | "CST" {
      words.append(["by", "hand"])
      is_by_hand = false
    }

    if word.ends_with(":05") { is_by_hand = true }
    words.push(word.trim_suffix(":05"))
  }

  if is_by_hand { words + ["by", "hand"] } else { words }
}

// The texts of the messages that are listed.
fn Plant.model_of_unclear(self, date: Str) -> List<Text> {
  var listed = List<Text>()
  for index, done in @done {
    :unclear(one, other) | :several(one, other) = done.step else continue
    later = @standing().filter(next => next.at > done.at)
    var ends = List<Moment>()
    if done.step is :unclear(_, _) {
      ends = later.filter(next => next.step.clears_any([one, other])).map(next => next.at)
    }

    if later.first_where(next => next.step.ends(one, done.step)) is some(first)
        and later.first_where(next => next.step.ends(other, done.step)) is some(second) {
      ends.push(max(first.at, second.at))
    }

    if date_of(done.at) <= date and ends.all(end => date <= date_of(end)) {
      listed.push("<{index}>")
    }
  }

  listed
}

test "a closing counts as a clearing at its own time, and entries change nothing else" (
  steps: List<(Bool, Step)>,
  more_steps: [(Bool, Step); 8],
) {
  var plant = Plant.start(), now = moment(Landmark.eve.text)

  // Most drawn closings would otherwise find nothing open, or come too soon to follow anything.
  plant.take_step(now - 1h, :raise(:a))
  plant.take_step(now, :raise(:b))
  for (is_much_later, step) in steps + more_steps {
    now += if is_much_later { 9h } else { 1h }
    plant.take_step(now, step)
  }

  for date in dates {
    expect words_of(printed(date, "ALARMS")) == plant.model_of_alarms(date)
    expect words_of(printed(date, "UNCLEAR")).filter(word => word.starts_with("<"))
      == plant.model_of_unclear(date)
    for title in ["GAPS", "NOT LISTENING", "TEXT KEPT"] {
      expect printed(date, title) == plant.collected.printed(date, title)
    }

    rows = printed(date, "READINGS").lines().map(words_of)
    expect rows.filter(row => not row.has("hand"))
      == plant.collected.printed(date, "READINGS").lines().map(words_of)
    expect rows.count(row => row.last_items(3) == ["by", "hand", "2"])
      == plant.standing().count(done => done.step is :enter(_) and date_of(done.at) == date)
  }
}

test "however the clock is set, no closing hides what was dated or recorded after it" (
  steps: List<(Landmark?, Step)>,
) {
  var plant = Plant.start(), now = moment(Landmark.eve.text)
  for (landmark, step) in steps {
    now = if landmark is some(to) { moment(to.text) } else { now + 10s }
    plant.take_step(now, step)
  }

  for index, done in plant.done {
    (alarms, later, date) = (done.step.could_raise(), plant.done[index..], date_of(done.at))
    is_over = alarms.all(alarm => later.any(next => {
      is_too_early = next.step.closes(alarm) and plant.is_later(index, next.at)
      next.step.ends(alarm, done.step) and not is_too_early and plant.standing().has(next)
    }))

    if is_over { continue }
    if done.step is :raise(alarm) {
      expect printed(date, "ALARMS")
        .lines()
        .any(line => line.starts_with(alarm.name) and line.contains("NOT YET"))
    } else {
      expect printed(max(date, "2027-11-08"), "UNCLEAR").contains("<{index}>")
    }
  }
}

test "a closing is refused just when the journal shows a raising to be later" (
  steps: List<(Landmark, Step)>,
  last_raising: Landmark,
  looked: Landmark,
) {
  var plant = Plant.start()
  for (landmark, step) in steps { plant.take_step(moment(landmark.text), step) }
  plant.take_step(
    moment(last_raising.text),
    each(Step.raise(:a), Step.unclear(:a, :b), Step.several(:a, :b)),
  )

  at = moment(looked.text)
  plant.write(at, :close(:a, 0), :closing(Watch.new("a"), "off"), plant.may_close(:a, at))
}
