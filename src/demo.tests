// Every user starts from the demo's profile, so it has to be a safe one to copy.
import ./answers { Verdict }
import ./profile { Profile }
import ./sorting

const demo_json: [u8] = embed "../demo/plant.json"

fn verdict_on(text: Str, plant: Profile) -> Verdict {
  answers.judge(text, plant.readings[0].question, plant.interruptions)
}

// What's raised or cleared if the console prints this, and is then quiet for the whole timeout.
fn alarms_in(text: Str, plant: Profile) -> List<Text> {
  sorting.sort_unasked(text, true, plant).findings.filter_map(finding => match finding.event {
    :raised(message) => some("+{message.alarm}")
    :cleared(message) => some("-{message.alarm}")
    else => none
  })
}

test "a fault that the reply breaks into leaves no digit in the reading" {
  expect verdict_on("READ LT101\r\n!F1LT101 = 74.5 %\r\nWTP> ", profile.parse(demo_json))
    == :garbled
}

test "half of a fault's clearing clears no other fault" {
  plant = profile.parse(demo_json)
  expect alarms_in("!R1", plant) == []
  expect alarms_in("!R17", plant) == ["-Fault 17"]
}
