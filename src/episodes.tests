import ./drawn_journal { Journal, Landmark, date_of, dates, shown_on, table_of }
import ./events { AlarmMessage, Event, Outage, UnclearAlarm }
import ./history {
  cleared, closed, down, listening, raised, started, taken, the_day, unclear_message,
}

fn episodes_of(entries: [Entry]) -> List<Episode> {
  var episodes = Episodes.new()
  for each in entries { episodes.add(each, the_day()) }
  episodes.on(the_day())
}

fn spans(entries: [Entry]) -> List<Text> {
  episodes_of(entries).map(episode => {
    ends = [episode.first, episode.cleared].map(
      end => end.map(time => the_day().format("%H:%M", time)) else "?"
    )
    "{episode.alarm} {ends.join(" to ")}"
  })
}

test "a repeat doesn't move the first appearance, and a return is a new episode" {
  entries = [
    raised("01:00", "A", "first words"),
    raised("02:00", "B"),
    raised("03:00", "A"),
    cleared("04:00", "A"),
    raised("05:00", "A"),
  ]
  expect spans(entries) == ["A 01:00 to 04:00", "B 02:00 to ?", "A 05:00 to ?"]
  expect episodes_of(entries)[0].times_raised == 2 and episodes_of(entries)[0].text == "first words"
}

test "an alarm is on the sheet of each day that it touches, and no other" {
  expect spans([
    raised("2027-01-05 10:00", "long"),
    raised("2027-01-06 10:00", "before"),
    cleared("2027-01-06 23:59", "before"),
    raised("2027-01-08 00:00", "after"),
    cleared("2027-01-09 10:00", "long"),
  ]) == ["long 2027-01-05 10:00 to 2027-01-09 10:00"]
}

test "a clearing whose alarm wasn't heard is still shown" {
  expect spans([cleared("04:00", "A")]) == ["A ? to 04:00"]
}

test "an alarm isn't lost if the clock is set back before it clears" {
  expect spans([raised("01:00", "A"), cleared("1970-01-01 00:00", "A")])
    == ["A 01:00 to 1970-01-01 00:00"]
}

test "neither an unclear message nor an outage clears an alarm" {
  episodes = episodes_of([
    raised("01:00", "A"),
    unclear_message("02:00", ["A cleared", "B cleared"], ""),
    down("03:00", ""),
    listening("04:00"),
    raised("05:00", "B"),
  ])
  expect episodes.map(episode => (episode.cleared is none, episode.has_gap()))
    == [(true, true), (true, false)]
}

test "an alarm that began while the clock was years ahead is shown once the clock is right" {
  later = each(raised("01:00", "A"), taken("01:00", "Level", :value("1")))
  expect spans([raised("2031-01-01 00:00", "A"), later]) == ["A 2031-01-01 00:00 to ?"]
}

test "a closing ends its own alarm, and a raising that's recorded after it is a new episode" {
  again = each("02:59", "03:00", "04:00")
  expect spans([
    raised("01:00", "A"),
    raised("02:00", "B"),
    closed("03:00", "A"),
    raised(again, "A"),
  ]) == ["A 01:00 to 03:00", "B 02:00 to ?", "A {again} to ?"]
}

test "an alarm isn't shown after its closing's day, though the closing was written later" {
  expect spans([
    raised("2027-01-06 01:00", "A"),
    taken("01:00", "Level", :value("1")),
    closed("2027-01-06 23:59", "A"),
  ]).is_empty()
}

test "an outage that began after a closing's time is no part of the alarm" {
  (when, has_gap) = each(("01:59", false), ("02:01", true))
  outage = down("02:00", "")
  episodes =
    episodes_of([raised("01:00", "A"), outage, started("03:00", 60, []), closed(when, "A")])
  expect episodes.map(episode => episode.has_gap()) == [has_gap]
}

table Alarm | title: Str {
  one       | "Low free chlorine at the clearwell 1"
  seventeen | "Low free chlorine at the clearwell 17"
}

type Step = raise(Alarm) | clear(Alarm) | unclear(Alarm) | reading | outage | listening | start

fn Step.event(self, text: Str) -> Event {
  match self {
    :raise(alarm) => :raised(AlarmMessage { alarm: alarm.title, text })
    :clear(alarm) => :cleared(AlarmMessage { alarm: alarm.title, text })
    :unclear(alarm) => :unclear_alarm(UnclearAlarm { could_be: ["{alarm.title} cleared"], text })
    :reading => taken("01:00", "Level", :value("1")).event
    :outage => :not_listening(Outage { reason: "silent" })
    :listening => :listening
    :start => started("01:00", 1440, ["Level"]).event
  }
}

fn message_at(index: Int) -> Text { "{"CL2 ".repeat(70)}{index}" }

// Each step wrote the entry with the same index.
fn model_of_alarms(steps: [Step], times: [Moment], date: Str) -> Text {
  var rows = List<(Moment, List<Text>)>()
  for first, step in steps {
    :raise(alarm) | :clear(alarm) = step else continue
    previous = steps[..first].last_where(other => other == :raise(alarm) or other == :clear(alarm))
    if previous is some(:raise(_)) { continue }

    clearing = steps[first..].find(:clear(alarm)).map(offset => first + offset)
    end = clearing else steps.size
    (first_date, last_date) =
      (date_of(times[first]), clearing.map(at => date_of(times[at])) else "9999")
    var is_shown = first_date <= date <= last_date or last_date <= date <= first_date
    for at in first..end {
      is_sign_of_day = steps[at] is :reading or steps[at] == :raise(alarm)
      if is_sign_of_day and date_of(times[at]) == date { is_shown = true }
    }

    if not is_shown { continue }

    var message = message_at(first)
    count = steps[first..end].count(other => other == :raise(alarm))
    if count > 1 { message.add(" ({count} times)") }
    if steps[first..end].any(other => other is :outage | :start) {
      message.add(" (not listening for part of this)")
    }

    seen = if step is :raise(_) { shown_on(date, times[first]) } else { "not heard" }
    ended = clearing.map(at => shown_on(date, times[at])) else "NOT YET"
    rows.push((times[first], [alarm.title, seen, ended, message]))
  }

  if rows.is_empty() { return "none" }
  heading: List<Text> = ["Alarm", "First seen", "Cleared", "Message"]
  table_of([heading] + rows.sorted_by(row => row.0).map(row => copy row.1))
}

test "each alarm is printed from its first appearance to its clearing, on each day that it's open" (
  drawn: List<(Landmark?, Step)>,
) {
  var written = Journal {}
  for index, (landmark, step) in drawn {
    written.set_clock(landmark)
    written.clock += 1ms * index  // The order of two alarms of the very same time is no rule.
    written.write(step.event(message_at(index)))
    written.clock -= 1ms * index
  }

  (steps, times) = (drawn.map(pair => pair.1), written.entries.map(each => each.at))
  for date in dates {
    expect written.printed(date, "ALARMS") == model_of_alarms(steps, times, date)
  }
}
