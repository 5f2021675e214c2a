// Accounts for every byte that a console prints, from the wire to the journal.
import clock { FakeRandom }
import io
import sim
import system { FakeDisk, FakeLog }
import ./events { Event }
import ./fake_console { recorded }
import ./samples { sample, sample_with }
import ./session { Session }
import ./unruly_console { Act, UnrulyConsole }
import ./wire { Wire }

with Wire = UnrulyConsole {}, Random = FakeRandom.new(), Log = FakeLog.new()
with Fs, Disk, FileInfo, FileControl = FakeDisk.new()

table Piece   | text: Str {
  letter      | "x"
  digit       | "7"
  space       | " "
  line_end    | "\n"
  line        | "paper 7\n"
  lines       | "\na\n$ b\n=8\nc\nlevel\nd\n$ e\n=9\nf\n"
  reply       | "=4\n"
  prompt      | "$ "
  alarm       | "<3 LOW>\n"
  own_line    | "\n<3 LOW>\n"
  clearing    | "<3 OK>\n"
  alarm_start | "<3 "
  fault       | "!17"
  chatter     | "(pump 1)"
}

// The pauses end a gathering, outlast a timeout, and outlast all the marker's tries.
type Mishap =
  | print(Piece)
  | print_more(Piece)
  | hesitate
  | stall
  | go_silent
  | refuse
  | forget
  | exit

fn Mishap.act(self) -> Act {
  match self {
    :print(piece) => :print(piece.text)
    :print_more(piece) => :print(piece.text.repeat(3))
    :hesitate => :pause(300ms)
    :stall => :pause(6s)
    :go_silent => :pause(40s)
    :refuse => :refuse
    :forget => :forget
    :exit => :exit
  }
}

// Takes rounds until the script is over, and hangs up. Returns the values that it read.
fn converse(take script: List<(Size, Act)>, begins_with_line_end: Bool = false) -> List<Text> {
  sim.set_max_delay(0ms)
  io.make_folders("data")
  Wire.script = script
  plant = if begins_with_line_end {
    sample_with(`"<{id:digits} {text}`, `"\n<{id:digits} {text}`)
  } else {
    sample()
  }

  var console = Session.new(plant, "data"), values = List<Text>()
  loop {
    for reading in plant.readings {
      if console.take_reading(reading.question) is :value(value) { values.push(value) }
    }

    if Wire.script.is_empty() { break }
    for _ in 0..3 {
      if console.is_connected() { console.listen(3s) }
    }
  }

  console.hang_up("stopped", Clock.now())
  values
}

fn console_text(event: Event) -> Text? {
  escaped = match event {
    :kept(kept) => kept.text
    :raised(message) | :cleared(message) => message.text
    :unclear_alarm(unclear) => unclear.text
    :started(_) | :listening | :not_listening(_) | :reading(_) => return none
  }

  text = escaped.replace(`\n`, "\n")

  // An alarm is recorded without the line endings around it.
  if event is not :kept(_) and text.ends_with(">") { "{text}\n" } else { text }
}

// Checks that each text in the journal was printed at the time that it says, and that nothing was
// kept twice. Returns the rest of what was printed.
fn unrecorded() -> Text {
  var is_recorded = List.filled(Wire.printed.size, false), kept_until = 0
  for entry in recorded() {
    var text = console_text(entry.event) else continue
    start = Wire.times.find(entry.at) else panic("an entry has the time of its first byte")
    if entry.event is :kept(_) {
      expect start >= kept_until
      kept_until = start + text.size
    } else if Wire.printed[start] == '\n' {
      text.insert(0, "\n")
    }

    expect Wire.printed.utf8_lossy()[start..].starts_with(text)
    for at in start..start + text.size { is_recorded[at] = true }
  }

  var rest = List<u8>()
  for at, is_there in is_recorded {
    if not is_there { rest.push(Wire.printed[at]) }
  }

  rest.utf8_lossy()
}

fn is_routine(line: Str) -> Bool {
  token = line.trim_prefix("say ")
  line is "level" | "cl2" or (token.size == 10 and token.bytes.all(byte => byte is 'B'..='Z'))
}

fn without_chatter(text: Str) -> Text {
  (before, some(after)) = text.cut_text("(pump ") else return text
  (digits, some(rest)) = after.cut(')') else return text
  if digits.bytes.all(byte => byte.is_digit()) { before + without_chatter(rest) } else { text }
}

// Apart from chatter, prompts, echoes and markers, all that's missing from the journal is one reply
// for each value.
fn expect_all_accounted_for(values: [Text]) {
  rest = without_chatter(unrecorded()).replace("$ ", "")
  replies = rest.split('\n').filter(line => not is_routine(line)).join("\n")
  expect replies == values.map(value => "={value}\n").join("")
}

type Distance = Int where 0 <= it <= 40
type Mishaps = List<(Distance, Mishap)> where it.size <= 24

test "every byte is in the journal, or is routine, or is part of a reply that was used" (
  mishaps: Mishaps,
  begins_with_line_end: Bool,
) {
  script = mishaps.map(((distance, mishap)) => (Size(distance), mishap.act()))
  expect_all_accounted_for(converse(script, begins_with_line_end))
}

test "unknown text may land at any byte of a round, and be cut by a pause or an exit" {
  cut = each(Mishap.hesitate, Mishap.stall, Mishap.go_silent, Mishap.exit)
  expect_all_accounted_for(converse([(each(0..54), :print(Piece.lines.text)), (22, cut.act())]))
}

test "unknown text inside a refusal is kept, though the next try succeeds" {
  values = converse([(0, :refuse), (each(28..44), :print("paper 7"))])
  expect values == ["2.5", "3.5"]
  expect_all_accounted_for(values)
}
