import ./events { Outage, UnclearAlarm }
import ./history { entry, the_day }

fn raised(when: Str, alarm: Str) -> Entry {
  entry(when, :raised(AlarmMessage { alarm, text: "raised {when}" }))
}

fn cleared(when: Str, alarm: Str) -> Entry {
  entry(when, :cleared(AlarmMessage { alarm, text: "cleared" }))
}

fn episodes_of(entries: [Entry]) -> List<Episode> {
  var episodes = Episodes.new()
  for each in entries { episodes.add(each, the_day()) }
  episodes.on(the_day())
}

fn spans(entries: [Entry]) -> List<Text> {
  episodes_of(entries).map(episode => {
    ends = [episode.first, episode.cleared].map(
      end => end.map(time => the_day().format("%H:%M", time)) else "?"
    )
    "{episode.alarm} {ends.join(" to ")}"
  })
}

test "a repeat doesn't move the first appearance, and a return is a new episode" {
  entries = [
    raised("01:00", "A"),
    raised("02:00", "B"),
    raised("03:00", "A"),
    cleared("04:00", "A"),
    raised("05:00", "A"),
  ]
  expect spans(entries) == ["A 01:00 to 04:00", "B 02:00 to ?", "A 05:00 to ?"]
  expect episodes_of(entries)[0].times_raised == 2
    and episodes_of(entries)[0].text == "raised 01:00"
}

test "an alarm is on the sheet of each day that it touches, and no other" {
  expect spans([
    raised("2027-01-05 10:00", "long"),
    raised("2027-01-06 10:00", "before"),
    cleared("2027-01-06 23:59", "before"),
    raised("2027-01-08 00:00", "after"),
    cleared("2027-01-09 10:00", "long"),
  ]) == ["long 2027-01-05 10:00 to 2027-01-09 10:00"]
}

test "a clearing whose alarm wasn't heard is still shown" {
  expect spans([cleared("04:00", "A")]) == ["A ? to 04:00"]
}

test "an alarm isn't lost if the clock is set back before it clears" {
  expect spans([raised("01:00", "A"), cleared("1970-01-01 00:00", "A")])
    == ["A 01:00 to 1970-01-01 00:00"]
}

test "neither an unclear message nor an outage clears an alarm" {
  episodes = episodes_of([
    raised("01:00", "A"),
    entry("02:00", :unclear_alarm(UnclearAlarm { could_be: ["A cleared", "B cleared"], text: "" })),
    entry("03:00", :not_listening(Outage { reason: "" })),
    entry("04:00", :listening),
    raised("05:00", "B"),
  ])
  expect episodes.map(episode => (episode.cleared is none, episode.has_gap))
    == [(true, true), (true, false)]
}
