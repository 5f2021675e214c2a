// Runs the collector against a scripted console whose messages land in each other, follow each
// other and pause.
import io
import sim
import system { FakeDisk, FakeLog }
import tasks
import zone { Zone }
import ./collector
import ./consoles { recorded }
import ./profile { Profile }
import ./scripted_console { Id, Make, Message, Outburst, ScriptedConsole, Step }
import ./session { Session }
import ./wire { Wire }

with Wire = ScriptedConsole {}, Log = FakeLog.new()
with Fs, Disk, FileInfo, FileControl = FakeDisk.new()

// Sets the console up, and returns its profile.
pub fn install(make: Make, take outburst: Outburst? = none) -> Profile {
  sim.set_max_delay(0ms)
  io.make_folders("data")
  Wire.make = make
  Wire.outburst = outburst
  make.profile()
}

// Takes one round, and listens until the outburst is over. Returns each value, or its gap.
pub fn round_with(make: Make, take outburst: Outburst) -> List<Text> {
  plant = install(make, outburst)
  tasks.cancel_when(
    () => collector.collect(plant, "data", Zone.new_utc()),
    () => { _ = tasks.sleep(5m) },
  )
  recorded().filter_map(entry => {
    :reading(taken) = entry.event else return none
    match taken.outcome {
      :value(value) => copy value
      :missing(gap) => "{gap}"
    }
  })
}

// These end a gathering, outlast a timeout, and outlast all the marker's tries.
pub table Pause | time: Duration {
  brief         | 300ms
  long          | 6s
  very_long     | 40s
}

pub fn expect_true_or_blank(values: [Text]) {
  expect values.size == 3
  for index, truth in ["72.4", "12.85", "0.62"] {
    expect values[index] == truth or values[index].to_float() is none
  }
}

// The console does this while no question is waiting. The collector is stopped a while later.
pub fn listen_to(make: Make, steps: [Step], stop_after: Duration = 1m) {
  var session = Session.new(install(make), "data")
  expect session.get_in_step()
  Wire.perform(steps)
  end = Wire.busy_until + stop_after
  while Clock.now() < end { session.listen(min(end - Clock.now(), 5s)) }
  session.hang_up("stopped", Clock.now())
}

pub type Place = between_rounds | in_a_number | before_the_prompt | after_an_answer

pub fn hear(make: Make, place: Place, steps: List<Step>, has_strays: Bool = false) {
  bytes_left = match place {
    :between_rounds => return listen_to(make, steps)
    :in_a_number => "2.4\r\n".size + make.prompt().size
    :before_the_prompt => make.prompt().size
    :after_an_answer => 0
  }

  values = round_with(make, Outburst { answer: 1, bytes_left, steps })

  // A stray reply or line ending can pass for the real one (NOTES.md, limit 4).
  if not has_strays { expect_true_or_blank(values) }
}

// The meanings of each alarm message in the journal. Only an unclear one has several.
pub fn meanings() -> List<List<Text>> {
  recorded().filter_map(entry => match entry.event {
    :raised(message) => some(List.filled(1, "{message.alarm} raised"))
    :cleared(message) => some(List.filled(1, "{message.alarm} cleared"))
    :unclear_alarm(unclear) => some(unclear.could_be)
    else => none
  })
}

pub table Between | text: Str {
  nothing         | ""
  space           | " "
  prompt          | "WTP> "
  line_end        | "\r\n"
  echo            | "TANK\r\n"
  reply           | "LT = 9.5\r\n"
  words           | " AND "
  ending          | " [FILTER CLEARED]"
}

pub fn kept_texts() -> List<Text> {
  recorded().filter_map(entry => if entry.event is :kept(each) { some(each.text) } else { none })
}

pub table Alarm | is_fault: Bool | id: Id | title: Str {
  alarm_17      | false          | 17     | "Alarm 17"
  alarm_18      | false          | 18     | "Alarm 18"
  fault_17      | true           | 17     | "Fault 17"
  fault_18      | true           | 18     | "Fault 18"
}

pub fn Alarm.text(self, make: Make, is_clearing: Bool = false) -> Text {
  make.text_of(Message { is_fault: @is_fault, is_clearing, id: @id })
}

// Where an alarm comes: at some byte of the one before it, or after that one and some other text.
pub type Landing = inside(u8) | after(Between)

// Only alarms go inside an alarm. With other text there it fits no shape, and is kept as text.
pub fn raisings(
  make: Make,
  first: Alarm,
  followers: [(Landing, Alarm)],
  is_inside: Bool = false,
) -> Text {
  text = first.text(make)
  (landing, next) = followers.first() else return text
  rest = raisings(make, next, followers[1..], is_inside or landing is :inside(_))
  cut = match landing {
    :inside(position) => 1 + Int(position) % (text.size - 1)
    :after(between) => return text + (if is_inside { "" } else { between.text }) + rest
  }

  // Ids of no fixed width run together, and pass for others (NOTES.md, limit 3).
  if first.is_fault and make.code is not :fixed and text[cut - 1].is_digit() { return text + rest }
  text[..cut] + rest + text[cut..]
}
