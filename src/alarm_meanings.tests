// However alarms come together, each is recorded or is among an unclear message's meanings.
import system { FakeDisk, FakeLog }
import ./consoles { recorded }
import ./outbursts {
  Alarm, Between, Landing, Pause, Place, hear, install, kept_texts, listen_to, meanings, raisings,
}
import ./scripted_console { Code, Make, Message, ScriptedConsole, Step, Wording }
import ./session { Session }
import ./wire { Wire }

with Wire = ScriptedConsole {}, Log = FakeLog.new()
with Fs, Disk, FileInfo, FileControl = FakeDisk.new()

fn expect_one_unclear(outer: Str, inner: Str) {
  expect meanings() is [only] and only.size > 1 and only.has(outer) and only.has(inner)
  expect recorded().any(entry => entry.event is :unclear_alarm(heard) and heard.may_be_several)
}

fn expect_unclear_at_each_byte(
  make: Make,
  place: Place,
  outer: Message,
  inner: Message,
  pause: Duration,
) {
  text = make.text_of(outer)
  cut = each(1..text.size)

  // Two ids of no fixed width run together, and pass for another (NOTES.md, limit 3).
  is_in_id = text[cut - 1].is_digit()
  if is_in_id and outer.is_fault and inner.is_fault and make.code is not :fixed { return }

  hear(make, place, [:print(text[..cut] + make.text_of(inner)), :pause(pause), :print(text[cut..])])
  expect_one_unclear(outer.meaning(), inner.meaning())
}

// Each message is followed by some text, and maybe by a pause.
type Series = List<(Message, Between, Pause?)> where 1 <= it.size <= 4

// A certain entry stands for just the next message, and an unclear one for the next few.
fn accounts_for(entries: [List<Text>], real: [Text]) -> Bool {
  first = entries.first() else return real.is_empty()
  if real.is_empty() or not first.has(real[0]) { return false }
  accounts_for(entries[1..], real[1..]) or (first.size > 1 and accounts_for(entries, real[1..]))
}

test "an alarm inside another's words makes it unclear, with both meanings" {
  (wording, text, outer, inner) = each(
    (Wording.starred, "\r\n*** ALARM 17 FREE CL2 !F23LOW 0.19 ***\r\n", "raised", "Fault 23"),
    (Wording.starred, "\r\n*** ALARM 17 CLE!F23ARED ***\r\n", "cleared", "Fault 23"),
    (Wording.brackets, "[CLEARED 17 CL2 [ALARM 18 TANK LOW]NORMAL]", "cleared", "Alarm 18"),
    (Wording.wordy_line, "NORMAL 17 CL2 ALARM 17 CL2 LOW\r\nOK\r\n", "cleared", "Alarm 17"),
  )
  hear(Make { wording }, each(Place.all), [:print(text + each("", "WTP> "))])
  expect_one_unclear("Alarm 17 {outer}", "{inner} raised")
}

test "at whatever byte a message holds another, it's unclear, with both meanings" {
  make = Make { wording: each(Wording.all), code: each(Code.all) }
  outer = Message { is_fault: each(true, false), is_clearing: each(true, false), id: 17 }
  inner = Message { is_fault: each(true, false), is_clearing: not outer.is_clearing, id: 17 }
  expect_unclear_at_each_byte(make, :between_rounds, outer, inner, 0s)
}

test "a message that holds another is unclear wherever it lands, and though it pauses" (
  make: Make,
  place: Place,
  outer: Message,
  inner: Message,
) {
  expect_unclear_at_each_byte(make, place, outer, inner, each(0s, 300ms))
}

test "an alarm isn't lost around one that another broke into just before its line ending" {
  text = "!\r\n*** ALARM 17 CL2 LOW ***\r\n*** ALARM 18 TANK LOW ***\r\n\r\nF23"
  hear(Make {}, each(Place.all), [:print(text)])
  expect_one_unclear("Fault 23 raised", "Alarm 17 raised")
  expect_one_unclear("Fault 23 raised", "Alarm 18 raised")
}

test "an alarm isn't lost, or read as a number, when its start passes for another's words" {
  make = Make { wording: :brackets }
  hear(make, :in_a_number, [:print("[ALARM 17 CL2 LOW] !F[ALARM 18 TANK LOW]23")])
  expect_one_unclear("Fault 23 raised", "Alarm 17 raised")
}

test "two whole alarms with a prompt or a space between them are both among the meanings" {
  (wording, first, second, first_meaning, second_meaning) = each(
    (Wording.brackets, "[CLEARED 17 CL2 OK]", "[ALARM 18 TANK LOW]", "17 cleared", "18 raised"),
    (Wording.brackets, "[CLEARED 17 CL2 OK]", "[ALARM 17 CL2 LOW]", "17 cleared", "17 raised"),
    (Wording.brackets, "[ALARM 17 CL2 LOW]", "[ALARM 18 TANK LOW]", "17 raised", "18 raised"),
    (
      Wording.suffixed_brackets,
      "[ALARM 17 CL2 LOW]",
      "[ALARM 18 TANK LOW CLEARED]",
      "17 raised",
      "18 cleared",
    ),
  )
  steps: List<Step> = [:print(first + each("WTP> ", " ")), :pause(each(0s, 1s)), :print(second)]
  hear(Make { wording }, each(Place.all), steps)
  expect_one_unclear("Alarm {first_meaning}", "Alarm {second_meaning}")
}

test "whatever is between whole alarms, each is recorded or is a meaning, and none is guessed" (
  drawn: Make,
  place: Place,
  series: Series,
) {
  make = Make { ..drawn, wording: each(Wording.all) }
  steps = series.flat_map(((message, between, pause)) => [
    Step.print(make.text_of(message) + between.text),
    Step.pause(pause?.time else 0s),
  ])
  hear(
    make,
    place,
    steps,
    has_strays: series.any(((_, between, _)) => between is :reply | :line_end),
  )
  expect accounts_for(meanings(), series.map(((message, _, _)) => message.meaning()))
}

test "an id isn't cut short to make a reply of what came before the question" {
  steps: List<Step> = [:print("!R17\r\n"), :pause(300ms), :print("!F18"), :pause(6s)]
  hear(Make { code: :trailing, has_echo: false, has_label: false }, :after_an_answer, steps)
  expect accounts_for(meanings(), ["Fault 17 cleared", "Fault 18 raised"])
}

test "alarms that keep coming don't wait long for one that's never finished" {
  var session = Session.new(install(Make { code: each(Code.fixed, Code.trailing) }), "data")
  expect session.get_in_step()
  Wire.perform([:print(each("\r\n", "\r\n*** AL", "!"))])
  for _ in 0..60 { Wire.perform([:print("!F23"), :pause(1s)]) }

  end = Clock.now() + 7s
  while Clock.now() < end { session.listen(1s) }
  expect meanings().first() is some(first) and first.has("Fault 23 raised")
}

test "a flood of alarms inside each other loses none, wherever it's cut into pieces" {
  var flood = ""
  for id in 0..2000 {
    alarm = "\r\n*** ALARM {id} CL2 LOW ***\r\n"
    cut = 1 + id % (alarm.size - 1)
    flood.add("{alarm[..cut]}!F23{alarm[cut..]}")
  }

  listen_to(
    Make {},
    flood.bytes.chunks(each(4090..4096)).map(piece => Step.print(piece.utf8_lossy())),
  )
  expect kept_texts().is_empty() and meanings().size == 2000
  for id, could_be in meanings() { expect could_be == ["Alarm {id} raised", "Fault 23 raised"] }
}

test "whatever is between a whole alarm and a broken one, none is lost or joins a reading" {
  make = Make { wording: each(Wording.brackets, Wording.suffixed_brackets), code: each(Code.all) }
  between = each(Between.all)
  followers = [(Landing.after(between), Alarm.fault_17), (:inside(each(0, 1, 2)), :alarm_18)]
  hear(
    make,
    each(Place.all),
    [:print(raisings(make, :alarm_17, followers))],
    has_strays: between is :reply | :line_end,
  )
  for alarm in ["Alarm 17", "Fault 17", "Alarm 18"] {
    expect meanings().any(could_be => could_be.has("{alarm} raised"))
  }
}
