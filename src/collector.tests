import io
import sim
import system { FakeDisk, FakeLog }
import ./fake_console { FakeConsole, recorded, story }
import ./samples { sample }
import ./wire { Wire }

with Wire = FakeConsole {}, Fs, Disk, FileInfo, FileControl = FakeDisk.new(), Log = FakeLog.new()

// The clock starts just after 09:00.
fn collect_for(time: Duration) {
  io.make_folders("data")
  tasks.cancel_when(
    () => collect(sample(), "data", Zone.new_utc()),
    () => { _ = tasks.sleep(time) },
  )
}

fn readings() -> List<Text> {
  recorded().filter_map(entry => {
    :reading(taken) = entry.event else return none
    shown = match taken.outcome {
      :value(value) => value
      :missing(gap) => "{gap}"
    }

    "{zone.format("%H:%M", taken.round)} {shown}"
  })
}

test "it takes a round at once, and then on the hour" {
  _ = tasks.sleep(20m)
  collect_for(2h)
  expect readings()
    == ["09:20 1.5", "09:20 2.5", "10:00 3.5", "10:00 4.5", "11:00 5.5", "11:00 6.5"]
  expect Wire.typed.count(line => line.starts_with("say")) == 3
  expect story().ends_with("not listening: the collector was stopped") and not Wire.is_open
}

test "a round that falls due during another is taken as soon as that's over" {
  _ = tasks.sleep(59m + 57s)
  Wire.moods = [:after(4s)]
  collect_for(1m)
  expect readings() == ["09:59 1.5", "09:59 2.5", "10:00 3.5", "10:00 4.5"]
}

test "alarms between rounds are recorded at the time when they came" {
  sim.set_max_delay(0ms)
  start = Clock.now()
  Wire.print_at(start + 10m, "<17 LO")
  Wire.print_at(start + 10m + 2s, "W>\n")
  Wire.print_at(start + 25m, "<17 OK>\n!8")
  collect_for(30m)
  expect story().contains("+Alarm 17 | -Alarm 17 | +Fault 8")
  expect recorded()
      .filter(entry => entry.event is :raised(_) | :cleared(_))
      .map(entry => entry.at - start)
    == [10m, 25m, 25m]
}

test "a console that goes away leaves gaps, and is picked up again when it's back" {
  Wire.is_missing = true
  _ = tasks.all(
    () => collect_for(90m),
    () => {
      _ = tasks.sleep(30m)
      Wire.is_missing = false
    },
  )
  expect readings() == ["09:00 no_console", "09:00 no_console", "10:00 1.5", "10:00 2.5"]
  expect story().count("it's missing") == 1
  expect recorded().first_where(entry => entry.event is :listening) is some(entry)
    and zone.format("%H:%M", entry.at) == "09:30"
}

test "a line that died between rounds is reopened in time for the first reading" {
  _ = tasks.all(
    () => collect_for(90m),
    () => {
      _ = tasks.sleep(30m)
      Wire.is_dead = true
      while Wire.opens == 1 and tasks.sleep(500ms) is :woke {}
      Wire.is_dead = false
    },
  )
  expect readings() == ["09:00 1.5", "09:00 2.5", "10:00 3.5", "10:00 4.5"] and Wire.opens == 2
}

test "stopping in the middle of a round leaves blanks, and keeps the half reply" {
  Wire.moods = [:stall(1m)]
  collect_for(3s)
  expect readings() == ["09:00 stopped", "09:00 stopped"] and story().contains("unknown =1")
}

test "one round says whether it's complete" {
  io.make_folders("data")
  Wire.moods = [:refuse, :refuse, :refuse]
  expect not collect_once(sample(), "data")
  expect collect_once(sample(), "data")
}

test "after a crash, a new run doesn't take the last one's late reply" {
  io.make_folders("data")
  Wire.moods = [:after(4s)]
  Wire.echoes_at_once = true

  // The first run dies as soon as it has asked.
  _ = Wire.open()
  _ = Wire.send("level\n", 1s)
  expect collect_once(sample(), "data")
  expect readings() == ["09:00 2.5", "09:00 3.5"]
}

test "if the journal can't be written it stops, and otherwise nothing is missing from it" {
  io.make_folders("data")
  Wire.moods = [:interrupt("<17 LOW>\n")]
  is_done = simulate(() => {
    _ = collect_once(sample(), "data") catch io.Error(_) { return false }
    true
  })

  Disk.restart(Sim.below(9))
  if is_done { expect readings().size == 2 }
}
