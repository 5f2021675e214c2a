import clock { FakeClock }
import io
import sim
import system { FakeDisk, FakeLog }
import ./consoles { recorded, story }
import ./day { Day }
import ./episodes { Episode, Episodes }
import ./fake_console { FakeConsole }
import ./samples { sample }
import ./wire { Wire }

with Wire = FakeConsole {}, Fs, Disk, FileInfo, FileControl = FakeDisk.new(), Log = FakeLog.new()

// The clock starts just after 09:00.
fn collect_for(time: Duration) {
  io.make_folders("data")
  tasks.cancel_when(
    () => collect(sample(), "data", Zone.new_utc()),
    () => { _ = tasks.sleep(time) },
  )
}

fn readings() -> List<Text> {
  recorded().filter_map(entry => {
    :reading(taken) = entry.event else return none
    shown = match taken.outcome {
      :value(value) => value
      :missing(gap) => "{gap}"
    }

    "{zone.format("%H:%M", taken.round)} {shown}"
  })
}

test "it takes a round at once, and then on the hour" {
  _ = tasks.sleep(20m)
  collect_for(2h)
  expect readings()
    == ["09:20 1.5", "09:20 2.5", "10:00 3.5", "10:00 4.5", "11:00 5.5", "11:00 6.5"]
  expect Wire.typed.count(line => line.starts_with("say")) == 3
  expect story().ends_with("not listening: the collector was stopped") and not Wire.is_open
}

test "each value is recorded under the reading that was asked for" {
  collect_for(1m)
  expect Wire.typed[1..] == ["level\n", "cl2\n"]

  (level, chlorine) =
    (Column { name: "Level", unit: "%" }, Column { name: "Chlorine", unit: "mg/L" })
  expect recorded().map(entry => copy entry.event)
      is [:started(plan), :listening, :reading(first), :reading(second), :not_listening(_)]
    and plan == Plan { plant: "Test plant", every_minutes: 60, columns: [level, chlorine] }
    and first == Result { round: first.round, column: level, outcome: :value("1.5") }
    and second == Result { round: first.round, column: chlorine, outcome: :value("2.5") }
}

test "a gap isn't filled from the reading or the round before it" {
  Wire.moods = [:prompt, :prompt, :prompt, :ignore, :ignore, :ignore]
  collect_for(90m)
  expect readings() == ["09:00 1.5", "09:00 2.5", "10:00 3.5", "10:00 no_reply"]
}

test "rounds follow the machine's clock when it's set"
    with Clock = FakeClock.new(), Wire = FakeConsole {} {
  (jump, next) = each((-3h, "07:00"), (40m, "10:00"))
  Clock.jump_after(10m, jump)
  _ = tasks.all(
    () => collect_for(70m),
    () => {
      _ = tasks.sleep(10m)
      Wire.busy_until += jump  // Unlike a real console, this one goes by the machine's clock.
    },
  )
  expect readings() == ["09:00 1.5", "09:00 2.5", "{next} 3.5", "{next} 4.5"]
}

test "an alarm is soon on the disk, though the console never pauses" {
  start = Clock.now() + 1m
  for tick in 0..200 { Wire.print_at(start + 50ms * tick, "<{tick} LOW>\n") }
  _ = tasks.all(
    () => collect_for(2m),
    () => {
      _ = tasks.sleep(1m + 3s)
      expect story().contains("+Alarm 0 |")
    },
  )
}

test "a round that falls due during another is taken as soon as that's over" {
  _ = tasks.sleep(59m + 57s)
  Wire.moods = [:after(4s)]
  collect_for(1m)
  expect readings() == ["09:59 1.5", "09:59 2.5", "10:00 3.5", "10:00 4.5"]
}

test "alarms between rounds are recorded at the time when they came" {
  sim.set_max_delay(0ms)
  start = Clock.now()
  Wire.print_at(start + 10m, "<17 LO")
  Wire.print_at(start + 10m + 2s, "W>\n")
  Wire.print_at(start + 25m, "<17 OK>\n!8")
  collect_for(30m)
  expect story().contains("+Alarm 17 | -Alarm 17 | +Fault 8")
  expect recorded()
      .filter(entry => entry.event is :raised(_) | :cleared(_))
      .map(entry => entry.at - start)
    == [10m, 25m, 25m]
}

test "a console that goes away leaves gaps, and is picked up again when it's back" {
  Wire.is_missing = true
  _ = tasks.all(
    () => collect_for(90m),
    () => {
      _ = tasks.sleep(30m)
      Wire.is_missing = false
    },
  )
  expect readings() == ["09:00 no_console", "09:00 no_console", "10:00 1.5", "10:00 2.5"]
  expect story().count("it's missing") == 1
  expect recorded().first_where(entry => entry.event is :listening) is some(entry)
    and zone.format("%H:%M", entry.at) == "09:30"
}

fn alarms_today() -> List<Episode> {
  today = Day.of(Zone.new_utc().to_local(Clock.now()).date, Zone.new_utc()) else panic("it's 2027")
  var episodes = Episodes.new()
  for entry in recorded() { episodes.add(entry, today) }
  episodes.on(today)
}

// The connection ends the same way each time, and may bring an alarm first.
fn visit(edit console: Session, answers: Bool, alarm: Int?) {
  Wire.exits_at_once = not answers
  if alarm is some(id) { Wire.print_at(Clock.now(), "<{id} LOW>\n") }
  if console.get_in_step() {
    Wire.is_open = false
    console.listen(1s)
  }
}

test "an alarm that's heard in the middle of an outage says that its clearing may be missed" {
  io.make_folders("data")
  var console = begin(sample(), "data")
  visit(edit console, false, none)
  visit(edit console, false, 17)
  expect alarms_today() is [alarm] and alarm.has_gap()
}

type Visits = List<(Bool, Bool)> where it.size <= 6

test "whenever the line is down, each open alarm has its note" (visits: Visits) {
  io.make_folders("data")
  var console = begin(sample(), "data"), heard = 0
  for (answers, has_alarm) in visits {
    if has_alarm { heard += 1 }
    visit(edit console, answers, if has_alarm { heard } else { none })
    expect not console.is_connected() and alarms_today().count(alarm => alarm.has_gap()) == heard
  }
}

test "a line that died between rounds is reopened in time for the first reading" {
  _ = tasks.all(
    () => collect_for(90m),
    () => {
      _ = tasks.sleep(30m)
      Wire.is_dead = true
      while Wire.opens == 1 and tasks.sleep(500ms) is :woke {}
      Wire.is_dead = false
    },
  )
  expect readings() == ["09:00 1.5", "09:00 2.5", "10:00 3.5", "10:00 4.5"] and Wire.opens == 2
}

test "stopping in the middle of a round leaves blanks, and keeps the half reply" {
  Wire.moods = [:stall(1m)]
  collect_for(3s)
  expect readings() == ["09:00 stopped", "09:00 stopped"] and story().contains("unknown =1")
}

test "one round says whether it's complete" {
  io.make_folders("data")
  Wire.moods = [:refuse, :refuse, :refuse]
  expect not collect_once(sample(), "data")
  expect collect_once(sample(), "data")
}

test "after a crash, a new run doesn't take the last one's late reply" {
  io.make_folders("data")
  Wire.moods = [:after(4s)]
  Wire.echoes_at_once = true

  // The first run dies as soon as it has asked.
  _ = Wire.open()
  _ = Wire.send("level\n", 1s)
  expect collect_once(sample(), "data")
  expect readings() == ["09:00 2.5", "09:00 3.5"]
}

test "if the journal can't be written it stops, and otherwise nothing is missing from it" {
  io.make_folders("data")
  Wire.moods = [:interrupt("<17 LOW>\n")]
  is_done = simulate(() => {
    _ = collect_once(sample(), "data") catch io.Error(_) { return false }
    true
  })

  Disk.restart(Sim.below(9))
  if is_done { expect readings().size == 2 }
}
