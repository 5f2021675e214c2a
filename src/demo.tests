// Every user starts from the demo's profile, so it has to be a safe one to copy.
import json { Json }
import ./profile { Profile }
import ./samples { verdict_on }
import ./sorting

const demo_json: [u8] = embed "../demo/plant.json"

// What's raised or cleared if the console prints this, and is then quiet for the whole timeout.
fn alarms_in(text: Str, plant: Profile) -> List<Text> {
  sorting.sort_unasked(text, :nothing, plant).findings.filter_map(finding => match finding.event {
    :raised(message) => some("+{message.alarm}")
    :cleared(message) => some("-{message.alarm}")
    else => none
  })
}

test "a fault that the reply breaks into leaves no digit in the reading" {
  expect verdict_on("READ LT101\r\n!F1LT101 = 74.5 %\r\nWTP> ", profile.parse(demo_json))
    == :garbled
}

test "half of a fault's clearing clears no other fault" {
  plant = profile.parse(demo_json)
  expect alarms_in("!R1", plant) == []
  expect alarms_in("!R17", plant) == ["-Fault 17"]
}

data DemoFile is Json { alarms: List<DemoAlarm> }
data DemoAlarm { raised: Text, cleared: Text }

// One of each shape, so that an alarm that's added to the demo is tried too.
fn messages() -> List<Text> {
  sources = json.decode<DemoFile>(demo_json).alarms.flat_map(alarm => [alarm.raised, alarm.cleared])
  sources.map(
    source => source
      .replace(`{id:digits}`, "17")
      .replace(`{id:digits:2}`, "17")
      .replace(`{text}`, "CL2 0.19")
  )
}

test "each of the demo's alarms is heard when it's whole, and no piece of one passes for an alarm" {
  plant = profile.parse(demo_json)
  for message in messages() {
    expect alarms_in(message, plant) is [alarm] and alarm.ends_with(" 17")
    for cut in 1..message.size {
      expect alarms_in(message[..cut], plant) == [] and alarms_in(message[cut..], plant) == []
    }
  }
}

test "wherever the answer goes on inside one of the demo's alarms, a value is the true one" {
  (answer, plant) = ("READ LT101\r\nLT101 = 4.5 %\r\nWTP> ", profile.parse(demo_json))
  start = each(0..=answer.size)
  end = each(start..=answer.size)
  (before, inside, after) = (answer[..start], answer[start..end], answer[end..])

  // A digit that takes the place of one of the id's gives the very text of another whole alarm.
  if inside.parse_digits(10) is not none { return }
  for message in messages() {
    for cut in 1..message.size {
      verdict = verdict_on("{before}{message[..cut]}{inside}{message[cut..]}{after}", plant)
      if inside.is_empty() or verdict is :answered(_) { expect verdict == :answered("4.5".bytes) }
    }
  }
}
