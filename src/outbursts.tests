// Runs the collector against consoles whose messages land in each other, follow each other and
// pause.
import io
import sim
import system { FakeDisk, FakeLog }
import tasks
import time
import zone { Zone }
import ./collector
import ./consoles { recorded }
import ./day { Day }
import ./events { Strike }
import ./history { started }
import ./journal
import ./operator { Refusal }
import ./profile { Profile }
import ./read_back { lines_in, print_sheet, under }
import ./scripted_console { Code, Id, Make, Message, Outburst, ScriptedConsole, Step, Wording }
import ./session { Session }
import ./watch { Watch }
import ./wire { Wire }

with Wire = ScriptedConsole {}, Log = FakeLog.new()
with Fs, Disk, FileInfo, FileControl = FakeDisk.new()

// Sets the console up, and returns its profile.
fn install(make: Make, take outburst: Outburst? = none) -> Profile {
  sim.set_max_delay(0ms)
  io.make_folders("data")
  Wire.make = make
  Wire.outburst = outburst
  make.profile()
}

// Takes one round, and listens until the outburst is over. Returns each value, or its gap.
fn round_with(make: Make, take outburst: Outburst) -> List<Text> {
  plant = install(make, outburst)
  tasks.cancel_when(
    () => collector.collect(plant, "data", Zone.new_utc()),
    () => { _ = tasks.sleep(5m) },
  )
  recorded().filter_map(entry => {
    :reading(taken) = entry.event else return none
    match taken.outcome {
      :value(value) => copy value
      :missing(gap) => "{gap}"
    }
  })
}

test "the end of an alarm that another broke into isn't the next reading" {
  is_answered = each(true, false)
  if not is_answered { _ = Wire.values.swap_remove("TOWER") }
  make = Make { wording: :line, has_echo: false, has_label: false, has_prompt: false }
  values = round_with(make, Outburst {
    answer: 1,
    steps: [:print("ALARM 17 CL2 LOW ALARM 18 PUMP OFF\r\n"), :pause(300ms), :print("0.19\r\n")],
  })

  expect values == ["72.4", if is_answered { "12.85" } else { "no_reply" }, "0.62"]
}

test "the end of an id that another alarm broke into doesn't join the next reading" {
  (reply, outcome) = each(("4.5", "4.5"), ("999.9", `refused("999.9")`))
  Wire.values["TOWER"] = reply
  values = round_with(
    Make { code: :trailing, has_echo: false, has_label: false },
    Outburst {
      answer: 1,
      steps: [:print("!F1\r\n*** ALARM 18 PUMP OFF ***\r\n"), :pause(300ms), :print("7")],
    },
  )
  expect values == ["72.4", outcome, "0.62"]
}

// These end a gathering, outlast a timeout, and outlast all the marker's tries.
table Pause | time: Duration {
  brief     | 300ms
  long      | 6s
  very_long | 40s
}

fn expect_true_or_blank(values: [Text]) {
  expect values.size == 3
  for index, truth in ["72.4", "12.85", "0.62"] {
    expect values[index] == truth or values[index].to_float() is none
  }
}

// Here a reply has nothing around its number, so the harm is likeliest.
test "wherever one alarm breaks into another between two answers, each reading is true or blank" {
  make = Make {
    wording: each(Wording.all),
    code: each(Code.all),
    has_echo: false,
    has_label: false,
    has_prompt: false,
  }

  outer = make.text_of(Message { is_fault: each(true, false), is_clearing: false, id: 17 })
  inner = make.text_of(Message { is_fault: each(true, false), is_clearing: false, id: 18 })
  cut = each(1..outer.size)
  expect_true_or_blank(round_with(make, Outburst {
    answer: 1,
    steps: [:print(outer[..cut] + inner), :pause(300ms), :print(outer[cut..])],
  }))
}

type Answer = Int where 0 <= it <= 2

// Each is inside the one before, which it cuts at some byte, and may be followed by a pause.
type Nest = List<(Message, u8, Pause?)> where 2 <= it.size <= 3

test "however alarms break into each other and pause, each reading is true or blank" (
  make: Make,
  answer: Answer,
  bytes_left: u8,
  nest: Nest,
) {
  var before = List<Step>(), after = List<Step>()
  for (message, position, pause) in nest {
    text = make.text_of(message)
    cut = 1 + Int(position) % (text.size - 1)
    before.push(:print(text[..cut]))
    after = [Step.print(text[cut..]), Step.pause(pause?.time else 0s)] + after
  }

  expect_true_or_blank(round_with(make, Outburst {
    answer,
    bytes_left: each(0, Size(bytes_left % 32)),
    steps: before + after,
  }))
}

// The console does this while no question is waiting. The collector is stopped a while later.
fn listen_to(make: Make, steps: [Step], stop_after: Duration = 1m) {
  var session = Session.new(install(make), "data")
  expect session.get_in_step()
  Wire.perform(steps)
  end = Wire.busy_until + stop_after
  while Clock.now() < end { session.listen(min(end - Clock.now(), 5s)) }
  session.hang_up("stopped", Clock.now())
}

type Place = between_rounds | in_a_number | before_the_prompt | after_an_answer

fn hear(make: Make, place: Place, steps: List<Step>, has_strays: Bool = false) {
  bytes_left = match place {
    :between_rounds => return listen_to(make, steps)
    :in_a_number => "2.4\r\n".size + make.prompt().size
    :before_the_prompt => make.prompt().size
    :after_an_answer => 0
  }

  values = round_with(make, Outburst { answer: 1, bytes_left, steps })

  // A stray reply or line ending can pass for the real one (NOTES.md, limit 4).
  if not has_strays { expect_true_or_blank(values) }
}

// The meanings of each alarm message in the journal. Only an unclear one has several.
fn meanings() -> List<List<Text>> {
  recorded().filter_map(entry => match entry.event {
    :raised(message) => some(List.filled(1, "{message.alarm} raised"))
    :cleared(message) => some(List.filled(1, "{message.alarm} cleared"))
    :unclear_alarm(unclear) => some(unclear.could_be)
    else => none
  })
}

fn expect_one_unclear(outer: Str, inner: Str) {
  expect meanings() is [only] and only.size > 1 and only.has(outer) and only.has(inner)
  expect recorded().any(entry => entry.event is :unclear_alarm(heard) and heard.may_be_several)
}

test "an alarm inside another's words makes it unclear, with both meanings" {
  (wording, text, outer, inner) = each(
    (Wording.starred, "\r\n*** ALARM 17 FREE CL2 !F23LOW 0.19 ***\r\n", "raised", "Fault 23"),
    (Wording.starred, "\r\n*** ALARM 17 CLE!F23ARED ***\r\n", "cleared", "Fault 23"),
    (Wording.brackets, "[CLEARED 17 CL2 [ALARM 18 TANK LOW]NORMAL]", "cleared", "Alarm 18"),
    (Wording.wordy_line, "NORMAL 17 CL2 ALARM 17 CL2 LOW\r\nOK\r\n", "cleared", "Alarm 17"),
  )
  hear(Make { wording }, each(Place.all), [:print(text + each("", "WTP> "))])
  expect_one_unclear("Alarm 17 {outer}", "{inner} raised")
}

fn expect_unclear_at_each_byte(
  make: Make,
  place: Place,
  outer: Message,
  inner: Message,
  pause: Duration,
) {
  text = make.text_of(outer)
  cut = each(1..text.size)

  // Two ids of no fixed width run together, and pass for another (NOTES.md, limit 3).
  is_in_id = text[cut - 1].is_digit()
  if is_in_id and outer.is_fault and inner.is_fault and make.code is not :fixed { return }

  hear(make, place, [:print(text[..cut] + make.text_of(inner)), :pause(pause), :print(text[cut..])])
  expect_one_unclear(outer.meaning(), inner.meaning())
}

test "at whatever byte a message holds another, it's unclear, with both meanings" {
  make = Make { wording: each(Wording.all), code: each(Code.all) }
  outer = Message { is_fault: each(true, false), is_clearing: each(true, false), id: 17 }
  inner = Message { is_fault: each(true, false), is_clearing: not outer.is_clearing, id: 17 }
  expect_unclear_at_each_byte(make, :between_rounds, outer, inner, 0s)
}

test "a message that holds another is unclear wherever it lands, and though it pauses" (
  make: Make,
  place: Place,
  outer: Message,
  inner: Message,
) {
  expect_unclear_at_each_byte(make, place, outer, inner, each(0s, 300ms))
}

test "an alarm isn't lost around one that another broke into just before its line ending" {
  text = "!\r\n*** ALARM 17 CL2 LOW ***\r\n*** ALARM 18 TANK LOW ***\r\n\r\nF23"
  hear(Make {}, each(Place.all), [:print(text)])
  expect_one_unclear("Fault 23 raised", "Alarm 17 raised")
  expect_one_unclear("Fault 23 raised", "Alarm 18 raised")
}

test "an alarm isn't lost, or read as a number, when its start passes for another's words" {
  make = Make { wording: :brackets }
  hear(make, :in_a_number, [:print("[ALARM 17 CL2 LOW] !F[ALARM 18 TANK LOW]23")])
  expect_one_unclear("Fault 23 raised", "Alarm 17 raised")
}

test "two whole alarms with a prompt or a space between them are both among the meanings" {
  (wording, first, second, first_meaning, second_meaning) = each(
    (Wording.brackets, "[CLEARED 17 CL2 OK]", "[ALARM 18 TANK LOW]", "17 cleared", "18 raised"),
    (Wording.brackets, "[CLEARED 17 CL2 OK]", "[ALARM 17 CL2 LOW]", "17 cleared", "17 raised"),
    (Wording.brackets, "[ALARM 17 CL2 LOW]", "[ALARM 18 TANK LOW]", "17 raised", "18 raised"),
    (
      Wording.suffixed_brackets,
      "[ALARM 17 CL2 LOW]",
      "[ALARM 18 TANK LOW CLEARED]",
      "17 raised",
      "18 cleared",
    ),
  )
  steps: List<Step> = [:print(first + each("WTP> ", " ")), :pause(each(0s, 1s)), :print(second)]
  hear(Make { wording }, each(Place.all), steps)
  expect_one_unclear("Alarm {first_meaning}", "Alarm {second_meaning}")
}

table Between | text: Str {
  nothing     | ""
  space       | " "
  prompt      | "WTP> "
  line_end    | "\r\n"
  echo        | "TANK\r\n"
  reply       | "LT = 9.5\r\n"
  words       | " AND "
  ending      | " [FILTER CLEARED]"
}

// Each message is followed by some text, and maybe by a pause.
type Series = List<(Message, Between, Pause?)> where 1 <= it.size <= 4

test "whatever is between whole alarms, each is recorded or is a meaning, and none is guessed" (
  drawn: Make,
  place: Place,
  series: Series,
) {
  make = Make { ..drawn, wording: each(Wording.all) }
  steps = series.flat_map(((message, between, pause)) => [
    Step.print(make.text_of(message) + between.text),
    Step.pause(pause?.time else 0s),
  ])
  hear(
    make,
    place,
    steps,
    has_strays: series.any(((_, between, _)) => between is :reply | :line_end),
  )
  expect accounts_for(meanings(), series.map(((message, _, _)) => message.meaning()))
}

// A certain entry stands for just the next message, and an unclear one for the next few.
fn accounts_for(entries: [List<Text>], real: [Text]) -> Bool {
  first = entries.first() else return real.is_empty()
  if real.is_empty() or not first.has(real[0]) { return false }
  accounts_for(entries[1..], real[1..]) or (first.size > 1 and accounts_for(entries, real[1..]))
}

test "an id isn't cut short to make a reply of what came before the question" {
  steps: List<Step> = [:print("!R17\r\n"), :pause(300ms), :print("!F18"), :pause(6s)]
  hear(Make { code: :trailing, has_echo: false, has_label: false }, :after_an_answer, steps)
  expect accounts_for(meanings(), ["Fault 17 cleared", "Fault 18 raised"])
}

test "alarms that keep coming don't wait long for one that's never finished" {
  var session = Session.new(install(Make { code: each(Code.fixed, Code.trailing) }), "data")
  expect session.get_in_step()
  Wire.perform([:print(each("\r\n", "\r\n*** AL", "!"))])
  for _ in 0..60 { Wire.perform([:print("!F23"), :pause(1s)]) }

  end = Clock.now() + 7s
  while Clock.now() < end { session.listen(1s) }
  expect meanings().first() is some(first) and first.has("Fault 23 raised")
}

test "a flood of alarms inside each other loses none, wherever it's cut into pieces" {
  var flood = ""
  for id in 0..2000 {
    alarm = "\r\n*** ALARM {id} CL2 LOW ***\r\n"
    cut = 1 + id % (alarm.size - 1)
    flood.add("{alarm[..cut]}!F23{alarm[cut..]}")
  }

  listen_to(
    Make {},
    flood.bytes.chunks(each(4090..4096)).map(piece => Step.print(piece.utf8_lossy())),
  )
  expect kept().is_empty() and meanings().size == 2000
  for id, could_be in meanings() { expect could_be == ["Alarm {id} raised", "Fault 23 raised"] }
}

fn kept() -> List<Text> {
  recorded().filter_map(entry => if entry.event is :kept(each) { some(each.text) } else { none })
}

test "three lines that pause before their results are each kept whole" {
  var steps = List<Step>()
  for (pump, outcome) in [(1, "FAILED"), (2, "FAILED"), (1, "PASSED")] {
    steps.append([
      :print("PUMP {pump} TEST: "),
      :pause(300ms),
      :print("{outcome}\r\n"),
      :pause(12s),
    ])
  }

  listen_to(Make {}, steps)
  expect kept() == [`PUMP 1 TEST: FAILED\r\n`, `PUMP 2 TEST: FAILED\r\n`, `PUMP 1 TEST: PASSED\r\n`]
}

// Alone, some of these would pass for routine text, a reply or the start of an alarm.
table Words       | text: Str   | times: Size {
  plain           | "CL2 LEAK " | 1
  number          | "1100"      | 1
  degrees         | "°C"        | 1
  prompt          | "WTP> "     | 1
  reply           | "LT = 4"    | 1
  fault_start     | "! "        | 1
  carriage_return | "\r"        | 1
  many            | "PUMP "     | 60
}

type Line = List<Words> where it.size <= 4
type Lines = List<Line> where 1 <= it.size <= 3

// The timeout is five seconds.
type Hesitation = Int where 0 <= it < 5000

test "no pause shorter than the timeout splits a line, and an unfinished one is kept at a stop" (
  make: Make,
  lines: Lines,
  hesitations: [Hesitation; 3],
  is_finished: Bool,
) {
  var text =
    lines.map(line => "x{line.map(each => each.text.repeat(each.times)).join("")}").join("\r\n")
  if is_finished { text.add("\r\n") }

  var steps = List<Step>()
  for at, char in text.char_list() {
    steps.append([:pause(Duration.from_ms(hesitations[at % 3])), :print("{char}")])
  }

  listen_to(make, steps, stop_after: each(1s, 1m))
  pieces = kept()
  expect pieces.join("") == text.replace("\r", `\r`).replace("\n", `\n`)
  expect pieces[..pieces.size - 1].all(piece => piece.ends_with(`\n`))
}

test "an unfinished line doesn't hold up an alarm, or put it in doubt" {
  var session = Session.new(install(Make { code: :trailing }), "data")
  expect session.get_in_step()
  Wire.perform([:print("TEST: "), :pause(1s), :print("\r\n*** ALARM 17 LOW ***\r\n")])
  for _ in 0..2 { session.listen(2s) }
  expect meanings() == [["Alarm 17 raised"]] and kept() == ["TEST: "]

  Wire.perform([:print("WTP> "), :pause(1s), :print("!F23")])
  for _ in 0..3 { session.listen(5s) }
  expect meanings() == [["Alarm 17 raised"], ["Fault 23 raised"]]
}

// Begins a journal in which the operator may write.
fn start_at_noon() {
  _ = tasks.sleep(history.at("2030-05-05 12:00") - Clock.now())
  io.make_folders("data")
  journal.add("data", [started("2030-05-05 12:00", 60, [])])
}

fn next_day() { _ = tasks.sleep(24h) }

fn todays(title: Str) -> Text {
  today = Day.of(time.date(Clock.now()), Zone.new_utc()) else panic("that's a day")
  under(title, print_sheet(lines_in("data"), today, Clock.now()))
}

// Returns the entry's number, or none if the alarm isn't open.
fn close(alarm: Str) -> Int? {
  operator.write(
    "data",
    "Op",
    Clock.now(),
    Zone.new_utc(),
    :closing(Watch.new(alarm), "off"),
  ) catch Refusal { message } {
    expect message == "{alarm} isn't open"
    return none
  }
}

test "one alarm's clearing leaves the other on the sheet, until that's closed" {
  (wording, first, second, clearing, other) = each(
    (
      Wording.starred,
      "\r\n*** AL!F23ARM 17 FREE CL2 LOW ***\r\n",
      "",
      "\r\n*** ALARM 17 CLEARED ***\r\n",
      "Fault 23",
    ),
    (
      Wording.brackets,
      "[ALARM 17 CL2 LOW]",
      " [ALARM 18 TANK LOW]",
      "[CLEARED 17 CL2 OK]",
      "Alarm 18",
    ),
  )
  start_at_noon()
  hear(Make { wording }, each(Place.all), [:print(first), :pause(each(0s, 1s)), :print(second)])
  listen_to(Make { wording }, [:print(clearing)])

  next_day()
  listed = todays("UNCLEAR")
  expect listed.contains("Alarm 17 raised, or {other} raised:")
  expect close("Alarm 17") is none
  expect close(other) == 1
  expect close(other) is none
  expect todays("UNCLEAR") == listed

  next_day()
  expect todays("UNCLEAR") == "none"
}

test "a single message with several meanings ends when any of them clears" {
  make = Make { code: :trailing }
  start_at_noon()
  hear(make, :in_a_number, [:print("!F23")])
  expect todays("UNCLEAR").contains("Fault 2 raised, or Fault 23 raised")
  listen_to(make, [:print("!R23")])
  expect close("Fault 2") is none

  next_day()
  expect todays("UNCLEAR") == "none"
}

// An alarm is on the sheet if it's open under ALARMS, or if a listed message could have raised it.
fn is_shown(alarm: Str) -> Bool {
  todays("ALARMS").lines().any(line => line.starts_with("{alarm} ") and line.contains("NOT YET"))
    or todays("UNCLEAR").contains("{alarm} raised")
}

table Alarm | is_fault: Bool | id: Id | title: Str {
  alarm_17  | false          | 17     | "Alarm 17"
  alarm_18  | false          | 18     | "Alarm 18"
  fault_17  | true           | 17     | "Fault 17"
  fault_18  | true           | 18     | "Fault 18"
}

fn Alarm.text(self, make: Make, is_clearing: Bool = false) -> Text {
  make.text_of(Message { is_fault: @is_fault, is_clearing, id: @id })
}

// Where an alarm comes: at some byte of the one before it, or after that one and some other text.
type Landing = inside(u8) | after(Between)

type Followers = List<(Landing, Alarm)> where 1 <= it.size <= 2

// Only alarms go inside an alarm. With other text there it fits no shape, and is kept as text.
fn raisings(
  make: Make,
  first: Alarm,
  followers: [(Landing, Alarm)],
  is_inside: Bool = false,
) -> Text {
  text = first.text(make)
  (landing, next) = followers.first() else return text
  rest = raisings(make, next, followers[1..], is_inside or landing is :inside(_))
  cut = match landing {
    :inside(position) => 1 + Int(position) % (text.size - 1)
    :after(between) => return text + (if is_inside { "" } else { between.text }) + rest
  }

  // Ids of no fixed width run together, and pass for others (NOTES.md, limit 3).
  if first.is_fault and make.code is not :fixed and text[cut - 1].is_digit() { return text + rest }
  text[..cut] + rest + text[cut..]
}

test "whatever is between a whole alarm and a broken one, none is lost or joins a reading" {
  make = Make { wording: each(Wording.brackets, Wording.suffixed_brackets), code: each(Code.all) }
  between = each(Between.all)
  followers = [(Landing.after(between), Alarm.fault_17), (:inside(each(0, 1, 2)), :alarm_18)]
  hear(
    make,
    each(Place.all),
    [:print(raisings(make, :alarm_17, followers))],
    has_strays: between is :reply | :line_end,
  )
  for alarm in ["Alarm 17", "Fault 17", "Alarm 18"] {
    expect meanings().any(could_be => could_be.has("{alarm} raised"))
  }
}

type Ending = heard | closed | closed_and_struck

// Each day, one of the alarms that are still on is chosen.
type Days = List<(u8, Ending)> where 1 <= it.size <= 4

test "however alarms come together, each stays on the sheets until it ends, and then none does" (
  make: Make,
  place: Place,
  first: Alarm,
  followers: Followers,
  days: Days,
) {
  start_at_noon()
  hear(make, place, [:print(raisings(make, first, followers))], has_strays: true)

  var on = Set.of([first] + followers.map(follower => follower.1))
  for (choice, ending) in days {
    if on.is_empty() { break }
    alarm = on.keys()[Int(choice) % on.size]
    if ending is :heard {
      listen_to(make, [:print(alarm.text(make, is_clearing: true))])
    } else {
      number = close(alarm.title) else panic("{alarm.title} is on, so it can be closed")
      if ending is :closed_and_struck {
        operator.strike("data", Strike { number, by: "Op", why: "wrong" }, Clock.now())
      }
    }

    if ending is not :closed_and_struck {
      _ = on.swap_remove(alarm)
      expect close(alarm.title) is none
    }

    next_day()
    for other in on { expect is_shown(other.title) }
  }

  // An id of no fixed width may also have given meanings that the console didn't have.
  for alarm in on { expect close(alarm.title) is not none }
  for meaning in meanings().join([]) { _ = close(meaning.strip_suffix(" raised") else continue) }
  next_day()
  expect todays("ALARMS") == "none" and todays("UNCLEAR") == "none"
}
