// Accounts for every byte that a console prints, from the wire to the journal.
import clock { FakeRandom }
import io
import sim
import system { FakeDisk, FakeLog }
import ./consoles { recorded }
import ./events { Event }
import ./profile { Profile }
import ./samples { sample, sample_with }
import ./session { Session }
import ./unruly_console { Act, UnrulyConsole }
import ./wire { Wire }

with Wire = UnrulyConsole {}, Random = FakeRandom.new(), Log = FakeLog.new()
with Fs, Disk, FileInfo, FileControl = FakeDisk.new()

table Piece   | text: Str {
  letter      | "x"
  digit       | "7"
  space       | " "
  line_end    | "\n"
  line        | "paper 7\n"
  lines       | "\na\n$ b\n=8\nc\nlevel\nd\n$ e\n=9\nf\n"
  reply       | "=4\n"
  prompt      | "$ "
  alarm       | "<3 LOW>\n"
  own_line    | "\n<3 LOW>\n"
  clearing    | "<3 OK>\n"
  alarm_start | "<3 "
  fault       | "!17"
  chatter     | "(pump 1)"
}

// The pauses end a gathering, outlast a timeout, and outlast all the marker's tries.
type Mishap =
  | print(Piece)
  | print_more(Piece)
  | hesitate
  | stall
  | go_silent
  | refuse
  | forget
  | exit

fn Mishap.act(self) -> Act {
  match self {
    :print(piece) => :print(piece.text)
    :print_more(piece) => :print(piece.text.repeat(3))
    :hesitate => :pause(300ms)
    :stall => :pause(6s)
    :go_silent => :pause(40s)
    :refuse => :refuse
    :forget => :forget
    :exit => :exit
  }
}

// `truth` is what the console answered to the latest question.
data Value { text: Text, truth: Text }

// Takes rounds until the script is over, and hangs up. Returns the values that it read.
fn converse(take script: List<(Size, Act)>, plant: Profile = sample()) -> List<Value> {
  sim.set_max_delay(0ms)
  io.make_folders("data")
  Wire.script = script
  var console = Session.new(plant, "data"), values = List<Value>()
  loop {
    for reading in plant.readings {
      if console.take_reading(reading.question) is :value(value) {
        values.push(Value { text: value, truth: "{Wire.questions}.5" })
      }
    }

    if Wire.script.is_empty() { break }
    for _ in 0..3 {
      if console.is_connected() { console.listen(3s) }
    }
  }

  console.hang_up("stopped", Clock.now())
  values
}

fn console_text(event: Event) -> Text? {
  escaped = match event {
    :kept(kept) => kept.text
    :raised(message) | :cleared(message) => message.text
    :unclear_alarm(unclear) => unclear.text
    :started(_) | :listening | :not_listening(_) | :reading(_) | :logged(_) | :struck(_) =>
      return none
  }

  text = escaped.replace(`\n`, "\n")

  // An alarm is recorded without the line endings around it.
  if event is not :kept(_) and text.ends_with(">") { "{text}\n" } else { text }
}

// Checks that each text in the journal was printed at the time that it says, and that nothing was
// kept twice. Returns the rest of what was printed.
//
// An unclear message may end with a line ending for each alarm in it, which the journal doesn't
// show. So those that may be its own are returned as "\r".
fn unrecorded() -> Text {
  var is_recorded = List.filled(Wire.printed.size, false), kept_until = 0
  var printed = copy Wire.printed
  for entry in recorded() {
    var text = console_text(entry.event) else continue
    start = Wire.times.find(entry.at) else panic("an entry has the time of its first byte")
    if entry.event is :kept(_) {
      expect start >= kept_until
      kept_until = start + text.size
    } else {
      text.insert(0, "\n".repeat(Wire.printed.skip(start, "\n") - start))
    }

    expect Wire.printed.utf8_lossy()[start..].starts_with(text)
    end = start + text.size
    for at in start..end { is_recorded[at] = true }
    if entry.event is :unclear_alarm(_) {
      others = text.trim_suffix(">\n").count(">")
      for at in end..min(end + others, Wire.printed.skip(end, "\n")) { printed[at] = '\r' }
    }
  }

  var rest = List<u8>()
  for at, is_there in is_recorded {
    if not is_there { rest.push(printed[at]) }
  }

  rest.utf8_lossy()
}

fn is_routine(line: Str) -> Bool {
  token = line.trim_prefix("say ")
  line is "level" | "cl2" or (token.size == 10 and token.bytes.all(byte => byte is 'B'..='Z'))
}

fn without_chatter(text: Str) -> Text {
  (before, some(after)) = text.cut_text("(pump ") else return text
  (digits, some(rest)) = after.cut(')') else return text
  if digits.bytes.all(byte => byte.is_digit()) { before + without_chatter(rest) } else { text }
}

// Apart from chatter, prompts, echoes and markers, all that's missing from the journal is one reply
// for each value.
fn expect_all_accounted_for(values: [Value]) {
  expect possible_replies(unrecorded()).has(values.map(value => "={value.text}\n").join(""))
}

fn possible_replies(text: Str) -> List<Text> {
  if text.cut('\r') is (before, some(after)) {
    return possible_replies(before + after) + possible_replies("{before}\n{after}")
  }

  rest = without_chatter(text).replace("$ ", "")
  [rest.split('\n').filter(line => not is_routine(line)).join("\n")]
}

type Distance = Int where 0 <= it <= 40
type Mishaps = List<(Distance, Mishap)> where it.size <= 24

test "every byte is in the journal, or is routine, or is part of a reply that was used" (
  mishaps: Mishaps,
  begins_with_line_end: Bool,
) {
  script = mishaps.map(((distance, mishap)) => (Size(distance), mishap.act()))
  plant = if begins_with_line_end {
    sample_with(`"<{id:digits} {text}`, `"\n<{id:digits} {text}`)
  } else {
    sample()
  }

  expect_all_accounted_for(converse(script, plant))
}

test "unknown text may land at any byte of a round, and be cut by a pause or an exit" {
  cut = each(Mishap.hesitate, Mishap.stall, Mishap.go_silent, Mishap.exit)
  expect_all_accounted_for(converse([(each(0..54), :print(Piece.lines.text)), (22, cut.act())]))
}

test "an alarm may land just inside either line ending of another" {
  plant = sample_with(`"<{id:digits} {text}`, `"\n<{id:digits} {text}`)
  text = each("\n\n<3 LOW>\n<3 LOW>\n", "\n<3 LOW>!17\n", "<<3 OK>\n3 OK>\n<3 OK>\n<3 OK>\n")
  expect_all_accounted_for(converse([(each(0..54), :print(text))], plant))
}

test "unknown text inside a refusal is kept, though the next try succeeds" {
  values = converse([(0, :refuse), (each(28..44), :print("paper 7"))])
  expect values.map(value => copy value.text) == ["2.5", "3.5"]
  expect_all_accounted_for(values)
}

// These alarms run into each other and into a reading as readily as they can.
table Blurt | text: Str     | meaning: Str {
  low       | "<17 =9.5>\n" | "Alarm 17 raised"
  nested    | "<18 ~1 M>\n" | "Alarm 18 raised"
  ok        | "<17 OK>\n"   | "Alarm 17 cleared"
  fault     | "!17"         | "Fault 17 raised"
  mended    | "~17"         | "Fault 17 cleared"
  trip      | "23 TRIP"     | "Pump 23 raised"
  reset     | "23 RESET"    | "Pump 23 cleared"
}

fn with_pumps() -> Profile {
  sample_with(
    `"alarms": [`,
    `"alarms": [{"name": "Pump", "raised": "{id:digits} TRIP", "cleared": "{id:digits} RESET"},`,
  )
}

// Each may hesitate after some of its bytes.
type Blurts = List<(Distance, Blurt, Distance?)> where it.size <= 8

test "wherever alarms land or hesitate, each is recorded, none is made up, and each value is true" (
  blurts: Blurts,
) {
  var script = List<(Size, Act)>(), real = List<(Int, Blurt)>(), position = 0
  for (distance, blurt, hesitation) in blurts {
    cut = (hesitation else 0) % blurt.text.size
    script.push((distance, :print(blurt.text)))
    script.push((cut, :pause(if hesitation is none { 0s } else { 300ms })))
    script.push((blurt.text.size - cut, :pause(0s)))
    real.push((position + distance, blurt))
    position += distance + blurt.text.size
  }

  for value in converse(script, with_pumps()) { expect value.text == value.truth }

  var unheard = copy real
  for entry in recorded() {
    meanings: List<Text> = match entry.event {
      :raised(message) => ["{message.alarm} raised"]
      :cleared(message) => ["{message.alarm} cleared"]
      :unclear_alarm(unclear) => unclear.could_be
      else => continue
    }

    start = Wire.times.find(entry.at) else panic("an entry has the time of its first byte")
    end = start + (console_text(entry.event) else panic("an alarm has a text")).size
    inside = unheard.filter(((at, _)) => start <= at < end)
    unheard.retain(((at, _)) => not start <= at < end)
    for (_, blurt) in inside { expect meanings.has(blurt.meaning) }
    if entry.event is not :unclear_alarm(_) { expect inside is [(at, _)] and at == start }
  }

  expect unheard.is_empty()
}
