import ./drawn_journal { Journal }
import ./events { AlarmMessage, Event }
import ./samples { sample, sample_with }
import ./scripted_console { Make, Message, Wording }

fn summary(text: Str, sorted: Sorted) -> Text {
  var lines = List<Text>()
  for finding in sorted.findings {
    lines.push(match finding.event {
      :raised(message) => "+{message.alarm}"
      :cleared(message) => "-{message.alarm}"
      :unclear_alarm(unclear) => unclear.could_be.join(" or ")
      :kept(kept) => "{kept.why.name} {kept.text}"
      else => panic("sorting finds only alarms and text to keep")
    })
  }

  if sorted.end < text.size { lines.push("held {text[sorted.end..]}") }
  lines.join(" | ")
}

fn after_asking(text: Str) -> Text {
  plant = sample()
  question = plant.readings[0].question
  judgment = answers.judge(text, question, plant.interruptions)
  summary(text, sort_answer(text, question, judgment, plant))
}

fn unasked(text: Str, hold: Hold = :alarm_with_line, plant: Profile = sample()) -> Text {
  summary(text, sort_unasked(text, hold, plant))
}

test "a clean answer leaves only its alarms" {
  expect after_asking("lev!17el\n=4<3 OK>\n2(pump 1)\n$ ") == "+Fault 17 | -Alarm 3"
}

test "an ambiguous answer is kept whole, and its alarm isn't guessed" {
  expect after_asking("level\n=4~172\n$ ")
    == `ambiguous level\n=4~172\n$  | Fault 1 cleared or Fault 17 cleared or Fault 172 cleared`
}

test "alarms are still found in a garbled answer, and the rest is kept" {
  expect after_asking("level\n=4<3 LOW>\n2PAPER 7\n.5\n$ ")
    == `unknown =4<3 LOW>\n2PAPER 7\n.5\n | +Alarm 3 | held $ `
}

test "half a reply is kept, and an echo alone isn't" {
  expect after_asking("level\n=4") == "held =4" and unasked("=4") == "unknown =4"
  expect after_asking("level!17<3 LOW>\n\n") == "+Fault 17 | +Alarm 3"
}

test "a late reply is kept as one" {
  expect after_asking("level\n=41\n$ =42\n$ ")
    == `unused_reply =41\n | unused_reply =42\n | held $ `
  expect unasked("=4<3 LOW>\n1\n$ ") == `unused_reply =4<3 LOW>\n1\n | +Alarm 3`
}

test "a late marker is routine, but a word as long as a token isn't" {
  expect unasked("say BCDFGHJKLM\nBCDFGHJKLM\n$ POWERFAILS\n") == `unknown POWERFAILS\n`
}

test "an alarm that may still be arriving is held back" {
  expect after_asking("level\n=42\n$ !1") == "held !1"
  expect after_asking("level\n!17<3 LOW>\n") == "held !17<3 LOW>\n"
  expect unasked("<3 LOW>\n<4 HI") == "+Alarm 3 | held <4 HI"
  expect unasked("HELLO\n<4 HI") == `unknown HELLO\n | held <4 HI`
}

test "nothing is held back once the console has gone quiet" {
  expect unasked("!17", :nothing) == "+Fault 17"
  expect unasked("<4 HI", :nothing) == "unknown <4 HI"
}

test "at a hang-up, only an alarm that could have gone on is in doubt" {
  text = "<3 OK>\n!1"
  expect summary(text, sort_last(text, sample()))
    == "-Alarm 3 | Fault 1 raised or the start of a longer message"
}

test "the end of one alarm isn't taken for the start of the next" {
  plant = sample_with(`"<{id:digits} {text}>`, `"\n<{id:digits} {text}>`)
  expect unasked("HELLO\n<3 LOW>\n", plant: plant) == "unknown HELLO | +Alarm 3"
}

test "a line isn't cut in two because its ending could begin an alarm" {
  plant = sample_with(`"<{id:digits} {text}>`, `"\n<{id:digits} {text}>`)
  expect unasked("HELLO\nlevel\n", plant: plant) == "unknown HELLO\\n | held level\n"
}

test "an alarm isn't cut short where another may be beginning" {
  plant = sample_with(`"!{id:digits}"`, `"{id:digits} TRIP"`)
  expect unasked("~17 ", plant: plant) == "held ~17 "
  expect unasked("~1723 T", plant: plant) == "held ~1723 T"
  expect unasked("x\n~1723 T", plant: plant) == `unknown x\n | held ~1723 T`
}

// Only a stray has an x in it.
table Piece   | text: Str {
  stray       | "x"
  line_end    | "\n"
  digit       | "7"
  echo        | "level\n"
  reply       | "=4\n"
  prompt      | "$ "
  alarm       | "<3 LOW>\n"
  alarm_start | "<3 "
  alarm_end   | ">\n"
  fault       | "!1"
  chatter     | "(pump 1)"
}

test "stray text is never dropped, whatever is around it" (pieces: List<Piece>) {
  text = pieces.map(piece => piece.text).join("")
  sorted = sort_unasked(text, :nothing, sample())
  expect sorted.end == text.size

  var is_shown = List.filled(text.size, false)
  for finding in sorted.findings {
    escaped = match finding.event {
      :raised(message) | :cleared(message) => message.text
      :unclear_alarm(unclear) => unclear.text
      :kept(kept) => kept.text
      else => panic("sorting finds only alarms and text to keep")
    }

    shown = escaped.replace(`\n`, "\n")
    expect text[finding.start..].starts_with(shown)
    for at in finding.start..finding.start + shown.size { is_shown[at] = true }
  }

  for at, byte in text.bytes { expect byte != 'x' or is_shown[at] }
}

test "a clearing that another alarm breaks into doesn't clear a shorter id" {
  expect unasked("~1<3 LOW>\n7", :nothing)
    == "Fault 1 cleared or Fault 17 cleared or Alarm 3 raised"
  expect unasked("~1(pump 1)7")
    == "Fault 1 cleared or part of a message that another broke into | unknown 7"
}

test "wherever another message breaks into an alarm, no alarm is made up" {
  plant = sample_with(`"!{id:digits}"`, `"{id:digits} TRIP"`)
  (outer, inner) = (each("~172", "172 TRIP"), each("<3 LOW>\n", "(pump 1)", "(pump 1)<3 OK>\n"))
  cut = each(1..outer.size)
  broken = "{outer[..cut]}{inner}{outer[cut..]}"

  question = plant.readings[0].question
  text = "level\n={broken}\n$ "
  sorted = each(
    sort_unasked(broken, :alarm_with_line, plant),
    sort_last(broken, plant),
    sort_answer(text, question, answers.judge(text, question, plant.interruptions), plant),
  )
  for finding in sorted.findings {
    if finding.event is :raised(message) | :cleared(message) {
      expect message.alarm is "Fault 172" | "Alarm 3"
    }
  }
}

test "a message isn't unclear for holding chatter, or its own ending" {
  expect unasked("<3 LO(pump 1)W>\n") == "+Alarm 3"
  plant = sample_with(`!{id:digits}`, `[{id:digits} {text}]`)
  expect unasked("[3 TANK [B] LOW]", :nothing, plant) == "+Fault 3"
}

test "a clearing isn't unclear for spelling out its raising" {
  (shape, text) = each(
    (`end <{id:digits} {text}>\n`, "end <3 LOW>\n"),
    (`<{id:digits} {text}>\nend\n`, "<3 LOW>\nend\n"),
  )
  expect unasked(text, :nothing, sample_with(`<{id:digits} OK>\n`, shape)) == "-Alarm 3"
}

test "an alarm that passes for part of a word isn't lost" {
  plant = profile.parse(
    samples.sample_json.replace(`!{id:digits}`, `F{id:digits:2}`).replace(`pump {digits}`, `{word}`)
  )
  expect unasked("(puF23mp)", :nothing, plant) == "chatter or Fault 23 raised"
}

test "two alarms stay certain if the reply needs the text between them" {
  plant = sample_with(`!{id:digits}`, `[{id:digits} {text}]`)
  (text, question) = ("level\n[1 LOW]=[2 LOW]4\n$ ", plant.readings[0].question)
  judgment = answers.judge(text, question, plant.interruptions)
  expect summary(text, sort_answer(text, question, judgment, plant)) == "+Fault 1 | +Fault 2"
}

test "a message is found around several others, and around one that holds a third" {
  expect unasked("<3 L<4 HI>\nO<5 OK>\n>\n")
    == "Alarm 3 raised or Alarm 4 raised or Alarm 5 cleared"
  expect unasked("<<<5 OK>\n4 HI>\n3 LOW>\n")
    == "Alarm 3 raised or Alarm 4 raised or Alarm 5 cleared"
}

test "alarms that only follow each other stay certain, whatever is around them" {
  expect unasked("!17!18<3 LOW>\n~19", :nothing) == "+Fault 17 | +Fault 18 | +Alarm 3 | -Fault 19"
  expect unasked("<<3 LOW>\n<4 OK>\nx", :nothing)
    == `unknown <<3 LOW>\n<4 OK>\nx | +Alarm 3 | -Alarm 4`
}

test "an alarm waits for one that it may have landed in, but not for a line's ending" {
  plant = sample_with(`"<{id:digits} {text}>`, `"\n<{id:digits} {text}>`)
  expect unasked("HELLO\n<3 L<4 OK>\n", plant: plant) == "held HELLO\n<3 L<4 OK>\n"
  expect unasked("HELLO\n\n<4 LOW>\n", plant: plant) == `unknown HELLO\n | +Alarm 4`
}

// Ways to word an alarm. Most have no clear edge, so two may run together.
table Kind        | raised: Str             | before: Str | after: Str {
  brackets        | `[A{id:digits} {text}]` | "[A"        | " LOW]"
  line            | `B{id:digits} {text}\n` | "B"         | " LOW\n"
  fixed           | `C{id:digits:2}`        | "C"         | ""
  trailing_digits | `D{id:digits}`          | "D"         | ""
  trailing_word   | `E{id:word}`            | "E"         | ""
  leading_digits  | `{id:digits}F`          | ""          | "F"
  leading_word    | `{id:word}G`            | ""          | "G"
}

fn Kind.raising(self, id: Int) -> Text { "{@before}{id}{@after}" }

fn findings_with(kinds: [Kind], text: Str) -> List<Finding> {
  alarms = Set.of(kinds).map(
    kind => `{ "name": "` + kind.name + `", "raised": "` + kind.raised + `", "cleared": "#{id}" },`
  )
  sort_unasked(text, :nothing, sample_with(`"alarms": [`, `"alarms": [` + alarms.join(""))).findings
}

// Whether the next day's sheet has the message, if one alarm was heard to clear straight after it.
fn outlasts(message: Event, alarm: Str) -> Bool {
  var written = Journal {}
  written.write(message)
  written.write(:cleared(AlarmMessage { alarm, text: "OFF" }))
  written.printed("2027-11-07", "UNCLEAR") != "none"
}

test "whatever their shapes, two alarms that are listed as one outlast either's clearing" {
  (first, second) = (each(Kind.all), each(Kind.all))
  real: List<Text> = ["{first.name} 17", "{second.name} 23"]
  outer = first.raising(17)
  cut = each(1..=outer.size)
  for finding in findings_with([first, second], outer[..cut] + second.raising(23) + outer[cut..]) {
    :unclear_alarm(heard) = finding.event else continue
    if heard.could_have_raised().has(real[0]) and heard.could_have_raised().has(real[1]) {
      expect outlasts(finding.event, each(real))
    }
  }
}

test "at whatever bytes three alarms are inside each other, each is recorded or is a meaning" {
  make = Make { wording: each(Wording.all) }
  var text = "", real = List<Text>()
  for id in ["21", "22", "23"] {
    message = Message { is_fault: each(true, false), is_clearing: false, id: 17 }
    around = make.text_of(message).replace("17", id)
    cut = if text.is_empty() { 0 } else { each(1..around.size) }
    text = around[..cut] + text + around[cut..]
    real.push("{if message.is_fault { "Fault" } else { "Alarm" }} {id}")
  }

  found = sort_unasked(text, :nothing, make.profile()).findings.map(finding => copy finding.event)
  for alarm in real {
    expect found.any(event => {
      (event is :raised(message) and message.alarm == alarm)
        or (event is :unclear_alarm(heard) and heard.could_have_raised().has(alarm))
    })
  }
}

test "whatever its shape, one alarm that's listed as unclear ends with its own clearing" {
  kind = each(Kind.all)
  for finding in findings_with([kind], "x {kind.raising(17)} x") {
    expect not outlasts(finding.event, "{kind.name} 17")
  }
}
