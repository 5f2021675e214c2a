import ./profile
import ./samples { sample, sample_json, sample_with, verdict_on }

fn answered(value: Str) -> Verdict { :answered(value.bytes) }

test "an alarm may land at any byte of the echo, the reply or the prompt" {
  (answer, plant) = ("level\n=42.5\n$ ", sample())
  for at in 0..=answer.size {
    expect verdict_on("{answer[..at]}<17 CL2 0.19>\n{answer[at..]}", plant) == answered("42.5")
  }
}

test "an alarm that ends in digits is harmless until it touches the number" {
  expect verdict_on("level\n!17=42.5\n$ ") == answered("42.5")
  expect verdict_on("level\n=4!172.5\n$ ") == :ambiguous
  expect verdict_on("level\n=42.5!17\n$ ") == :ambiguous
}

test "a fixed number of places can settle it" {
  plant = sample_with(`{value}`, `{value:1}`)
  expect verdict_on("level\n=42.!175\n$ ", plant) == answered("42.5")
}

test "a reply whose own shape can be split in two ways is ambiguous" {
  expect verdict_on("level\n=425\n$ ", sample_with(`{value}`, `{value}{digits}`)) == :ambiguous
}

test "a reply that can be read in too many ways to follow is ambiguous" {
  expect verdict_on("level\n={"!123456".repeat(30)}\n$ ") == :ambiguous
}

test "an answer counts only once its prompt has come" {
  expect verdict_on(each("", "lev", "level\n=42", "level\n=42\n$", "level\n=4<17 LO"))
    == :unfinished
  expect verdict_on("level\n=42\n$ <17 LO") == answered("42")
}

test "a console may have no echo and no prompt" {
  plant = profile.parse(sample_json.replace(`"{ask}\n"`, `""`).replace(`"$ "`, `""`))
  expect verdict_on("=4<17 LOW>\n2\n", plant) == answered("42")
  expect verdict_on("=4<17 LOW>\n", plant) == :unfinished
  expect verdict_on("level\n=42\n", plant) == :garbled
}

test "unknown text, a wrong echo or a second reply spoils the answer" {
  expect verdict_on(
    each(
      "level\n=4PAPER LOW 7\n2\n$ ",
      "cl2\n=42\n$ ",
      "=42\n$ ",
      "level\n=41\n$ =42\n$ ",
      "level\n=4<17 LO<18 HI>\n9>\n2\n$ ",
    )
  ) == :garbled
}

test "a refusal is passed on in the console's words" {
  expect verdict_on("level\n? SENSOR 4 OPEN\n$ ") == :refused("? SENSOR 4 OPEN".bytes)
}

test "only the marker's own token answers it" {
  plant = sample()
  marker = plant.marker.with_token("BCDFGHJKLM")
  expect judge("say BCDFGHJKLM\nBCDFGHJKLM\n$ ", marker, plant.interruptions).verdict
    == answered("")
  expect judge("say BCDFGHJKLM\nZZZZZZZZZZ\n$ ", marker, plant.interruptions).verdict == :garbled
}

// These alarms are as like a reading as they can be.
table Blurt | text: Str     | has_edges: Bool {
  bracketed | "<17 =9.5>\n" | true
  chatter   | "(pump 3)"    | true
  trailing  | "!17"         | false
  one_digit | "!5"          | false
  leading   | "80#"         | false
  new_line  | "\n6*"        | false
}

type Blurts = List<(u8, Blurt)> where it.size <= 5

test "however alarms land, and wherever the text stops, a value is the true one" (
  whole: u16,
  tenths: u8?,
  blurts: Blurts,
) {
  plant = sample_with(
    `"alarms": [`,
    `"alarms": [{"name": "Pump", "raised": "{id:digits}#", "cleared": "\n{id:digits}*"},`,
  )
  value = if tenths is some(digit) { "{whole}.{digit % 10}" } else { "{whole}" }
  answer = "level\n={value}\n$ "
  var text = ""
  for at in 0..=answer.size {
    for (place, blurt) in blurts {
      if Int(place) % (answer.size + 1) == at { text.add(blurt.text) }
    }

    text.add(answer[at..].first_bytes(1))
  }

  for size in 0..=text.size {
    verdict = verdict_on(text[..size], plant)
    expect verdict == answered(value) or verdict is :ambiguous | :unfinished
  }

  if blurts.all(((_, blurt)) => blurt.has_edges) {
    expect verdict_on(text, plant) == answered(value)
  }
}

test "an alarm that another breaks into leaves no digit in the reading" {
  // The reading is 72.4, and alarm 17 lands inside fault 23.
  expect verdict_on("level\n=7!2<17 LOW>\n32.4\n$ ") == :ambiguous
}

// A piece of each of these passes for a whole alarm, and the rest for part of a reading.
table Breakable | text: Str {
  trailing      | "!17"
  leading       | "80#"
  fixed_width   | "36*"
  to_line_end   | "ALARM CL2 0.19\n"
  bracketed     | "<17 =9.5>\n"
  chatter       | "(pump 3)"
}

// Where it lands, counted from the number or from the one before it.
type Breaks = List<(u8, Breakable)> where it.size <= 4

test "however alarms land inside each other, a value is the true one" (
  breaks: Breaks,
  has_prompt: Bool,
) {
  prompt = if has_prompt { "$ " } else { "" }
  alarms = `"alarms": [{"name": "Pump", "raised": "{id:digits}#", "cleared": "{id:digits:2}*"},`
    + `{"name": "Line", "raised": "ALARM {text}\n", "cleared": "NORMAL\n"},`
  plant = profile.parse(sample_json.replace(`"alarms": [`, alarms).replace("$ ", prompt))

  var text = "level\n=42.5\n{prompt}", start = 7, room = 4
  for (place, alarm) in breaks {
    start += Int(place) % (room + 1)
    text.insert(start, alarm.text)
    room = alarm.text.size
  }

  for size in 0..=text.size {
    verdict = verdict_on(text[..size], plant)
    expect verdict is not :answered(_) or verdict == answered("42.5")
  }
}

test "alarms that only follow each other cost no second question, unless there are too many" {
  expect verdict_on("level\n=4{"<17 LOW>\n".repeat(1000)}2.5\n$ ") == answered("42.5")
  expect verdict_on("level\n!10!21!32!43!54!65!76!87!98!19=42.5\n$ ") == answered("42.5")
  expect verdict_on("level\n{"!17".repeat(1000)}=42.5\n$ ") == :ambiguous
}

test "a number that the profile lists as a refusal isn't a reading" {
  plant = sample_with(`"? {text}\n"`, `"=-999.9\n"`)
  expect verdict_on("level\n=-999.9\n$ ", plant) == :refused("=-999.9".bytes)
}

test "a reply that fits a refusal too is refused just when that singles out its number" {
  value = each("0", "0.00", "10", "42.5", "-1", "-999.9", "999.9")
  (refusal, is_refused) = each(
    (`L10 = -999.9`, value == "-999.9"),
    (`{word} = 0`, value == "0"),
    (`L10 = -{number}`, value.starts_with("-")),
    (`L10 = 999.{digits}`, value == "999.9"),
    (`L10 = {text}`, false),
    (`L10 = {word}`, false),
  )
  plant = profile.parse(
    sample_json.replace(`={value}`, `L10 ={spaces}{value}`).replace(`? {text}`, refusal)
  )
  reply = "L10 = {value}"
  expect verdict_on("level\n{reply}\n$ ", plant)
    == if is_refused { Verdict.refused(reply.bytes) } else { answered(value) }
}

test "a refusal's words aren't taken from the echo" {
  plant = sample_with(`"level"`, `"level? 1"`)
  expect verdict_on("level? 1\n? SENSOR OPEN\n$ ", plant) == :refused("? SENSOR OPEN".bytes)
}

test "a refusal's words are its own, whatever the echo and the prompt look like" {
  (ask, prompt) = (each("level", "? level", "level? 1"), each("$ ", "? next;"))
  (echo_end, ending) = (each(`\n`, " "), each(`\n`, ";"))
  plant = profile.parse(
    sample_json
      .replace(`"level"`, "\"{ask}\"")
      .replace(`{ask}\n`, `{ask}` + echo_end)
      .replace("$ ", prompt)
      .replace(`? {text}\n`, `? {text}` + ending)
  )
  (echo, reply) = ("{ask}{echo_end}".replace(`\n`, "\n"), "? NO; 4? 5{ending}".replace(`\n`, "\n"))
  expect verdict_on("{echo}{reply}{prompt}", plant) == :refused(reply.trim().bytes)
}

test "what looks like the end of a reply may be the middle of an alarm that was broken into" {
  plant = profile.parse(sample_json.replace(`~{id:digits}`, `!{id:digits}\nOK`).replace("$ ", ""))
  expect verdict_on("level\n=4!1<17 LOW>\n7\n{each("", "<18 HI")}", plant) == :ambiguous
}

test "a refusal may spell out its number in bytes" {
  plant = sample_with(`"? {text}\n"`, `"={byte:2d}{byte:39}{digits}\n"`)
  expect verdict_on("level\n=-99\n$ ", plant) == :refused("=-99".bytes)
  expect verdict_on("level\n=-89\n$ ", plant) == answered("-89")
}

// Among them are both halves of UTF-8's degree sign, and all that a number can be made of.
const odd_bytes: [u8] = [0x00, 0xb0, 0xc2, 0xff, '7', '.', '-', '{', '\n']

test "whatever bytes the shapes name, and wherever the alarm lands, a value is the true one" {
  (unit, edge, is_leading) = (each(odd_bytes), each(odd_bytes), each(true, false))
  (named, id) = ("\{byte:{Int(edge).hex(2)}}", each(`{id:digits}`, `{id:digits:2}`))
  source = sample_json
    .replace(`={value}`, "=\{value}\{byte:{Int(unit).hex(2)}}C")
    .replace(`!{id:digits}`, if is_leading { "{named}{id}" } else { "{id}{named}" })
  plant = profile.parse(source)

  answer = concat(["level\n=42.5", [unit], "C\n$ "])
  alarm = if is_leading { concat([[edge], "18"]) } else { concat(["18", [edge]]) }
  for at in 0..=answer.size {
    text = concat([answer[..at], alarm, answer[at..]])
    verdict = verdict_on(text, plant)

    // If a point is the alarm's only fixed text, the reading's own ".5" or "42." may be that alarm.
    may_be_unclear = at > "level".size or edge == '.'
    if not (may_be_unclear and verdict is :ambiguous) { expect verdict == answered("42.5") }
  }
}
