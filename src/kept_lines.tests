// A line of unknown text is kept whole, however it pauses.
import system { FakeDisk, FakeLog }
import ./outbursts { Alarm, install, kept_texts, listen_to, meanings }
import ./scripted_console { Make, ScriptedConsole, Step }
import ./session { Session }
import ./wire { Wire }

with Wire = ScriptedConsole {}, Log = FakeLog.new()
with Fs, Disk, FileInfo, FileControl = FakeDisk.new()

// Alone, some of these would pass for routine text, a reply or the start of an alarm.
table Words       | text: Str   | times: Size {
  plain           | "CL2 LEAK " | 1
  number          | "1100"      | 1
  degrees         | "°C"        | 1
  prompt          | "WTP> "     | 1
  reply           | "LT = 4"    | 1
  fault_start     | "! "        | 1
  carriage_return | "\r"        | 1
  many            | "PUMP "     | 60
}

type Line = List<Words> where it.size <= 4

type Lines = List<Line> where 1 <= it.size <= 3

// The timeout is five seconds.
type Hesitation = Int where 0 <= it < 5000

test "three lines that pause before their results are each kept whole" {
  var steps = List<Step>()
  for (pump, outcome) in [(1, "FAILED"), (2, "FAILED"), (1, "PASSED")] {
    steps.append([
      :print("PUMP {pump} TEST: "),
      :pause(300ms),
      :print("{outcome}\r\n"),
      :pause(12s),
    ])
  }

  listen_to(Make {}, steps)
  expect kept_texts()
    == [`PUMP 1 TEST: FAILED\r\n`, `PUMP 2 TEST: FAILED\r\n`, `PUMP 1 TEST: PASSED\r\n`]
}

test "no pause shorter than the timeout splits a line, and an unfinished one is kept at a stop" (
  make: Make,
  lines: Lines,
  hesitations: [Hesitation; 3],
  is_finished: Bool,
) {
  var text =
    lines.map(line => "x{line.map(each => each.text.repeat(each.times)).join("")}").join("\r\n")
  if is_finished { text.add("\r\n") }

  var steps = List<Step>()
  for at, char in text.char_list() {
    steps.append([:pause(Duration.from_ms(hesitations[at % 3])), :print("{char}")])
  }

  listen_to(make, steps, stop_after: each(1s, 1m))
  pieces = kept_texts()
  expect pieces.join("") == text.replace("\r", `\r`).replace("\n", `\n`)
  expect pieces[..pieces.size - 1].all(piece => piece.ends_with(`\n`))
}

test "an unfinished line doesn't hold up an alarm, or put it in doubt" {
  var session = Session.new(install(Make { code: :trailing }), "data")
  expect session.get_in_step()
  Wire.perform([:print("TEST: "), :pause(1s), :print("\r\n*** ALARM 17 LOW ***\r\n")])
  for _ in 0..2 { session.listen(2s) }
  expect meanings() == [["Alarm 17 raised"]] and kept_texts() == ["TEST: "]

  Wire.perform([:print("WTP> "), :pause(1s), :print("!F23")])
  for _ in 0..3 { session.listen(5s) }
  expect meanings() == [["Alarm 17 raised"], ["Fault 23 raised"]]
}
