// From the console to the sheets: an unclear message stays until its alarms have ended.
import io
import system { FakeDisk, FakeLog }
import tasks
import time
import zone { Zone }
import ./collector
import ./day { Day }
import ./events { Strike }
import ./history { started }
import ./journal
import ./operator { Refusal }
import ./outbursts { Alarm, Landing, Place, hear, install, listen_to, meanings, raisings }
import ./profile { Profile }
import ./read_back { lines_in, print_sheet, under }
import ./scripted_console { Make, Outburst, ScriptedConsole, Wording }
import ./watch { Watch }
import ./wire { Wire }

with Wire = ScriptedConsole {}, Log = FakeLog.new()
with Fs, Disk, FileInfo, FileControl = FakeDisk.new()

// Begins a journal in which the operator may write.
fn start_at_noon() {
  _ = tasks.sleep(history.at("2030-05-05 12:00") - Clock.now())
  io.make_folders("data")
  journal.add("data", [started("2030-05-05 12:00", 60, [])])
}

fn next_day() { _ = tasks.sleep(24h) }

fn todays(title: Str) -> Text {
  today = Day.of(time.date(Clock.now()), Zone.new_utc()) else panic("that's a day")
  under(title, print_sheet(lines_in("data"), today, Clock.now()))
}

// Returns the entry's number, or none if the alarm isn't open.
fn close(alarm: Str) -> Int? {
  operator.write(
    "data",
    "Op",
    Clock.now(),
    Zone.new_utc(),
    :closing(Watch.new(alarm), "off"),
  ) catch Refusal { message } {
    expect message == "{alarm} isn't open"
    return none
  }
}

// An alarm is on the sheet if it's open under ALARMS, or if a listed message could have raised it.
fn is_shown(alarm: Str) -> Bool {
  todays("ALARMS").lines().any(line => line.starts_with("{alarm} ") and line.contains("NOT YET"))
    or todays("UNCLEAR").contains("{alarm} raised")
}

type Followers = List<(Landing, Alarm)> where 1 <= it.size <= 2

type Ending = heard | closed | closed_and_struck

// Each day, one of the alarms that are still on is chosen.
type Days = List<(u8, Ending)> where 1 <= it.size <= 4

test "one alarm's clearing leaves the other on the sheet, until that's closed" {
  (wording, first, second, clearing, other) = each(
    (
      Wording.starred,
      "\r\n*** AL!F23ARM 17 FREE CL2 LOW ***\r\n",
      "",
      "\r\n*** ALARM 17 CLEARED ***\r\n",
      "Fault 23",
    ),
    (
      Wording.brackets,
      "[ALARM 17 CL2 LOW]",
      " [ALARM 18 TANK LOW]",
      "[CLEARED 17 CL2 OK]",
      "Alarm 18",
    ),
  )
  start_at_noon()
  hear(Make { wording }, each(Place.all), [:print(first), :pause(each(0s, 1s)), :print(second)])
  listen_to(Make { wording }, [:print(clearing)])

  next_day()
  listed = todays("UNCLEAR")
  expect listed.contains("Alarm 17 raised, or {other} raised:")
  expect close("Alarm 17") is none
  expect close(other) == 1
  expect close(other) is none
  expect todays("UNCLEAR") == listed

  next_day()
  expect todays("UNCLEAR") == "none"
}

test "a fault that spoils the only try leaves a gap, and can be closed" {
  start_at_noon()
  make = Make { wording: :brackets }
  plant = install(make, Outburst {
    answer: 1,
    bytes_left: "2.4\r\nWTP> ".size,
    steps: [:print("[ALARM 17 CL2 LOW] !F[ALARM 18 TANK LOW]23")],
  })

  expect not collector.collect_once(Profile { ..plant, tries: 1 }, "data")
  expect todays("GAPS") == "12:00  Tank  the reply could be read in more than one way"
  expect close("Fault 23") == 1
}

test "a single message with several meanings ends when any of them clears" {
  make = Make { code: :trailing }
  start_at_noon()
  hear(make, :in_a_number, [:print("!F23")])
  expect todays("UNCLEAR").contains("Fault 2 raised, or Fault 23 raised")
  listen_to(make, [:print("!R23")])
  expect close("Fault 2") is none

  next_day()
  expect todays("UNCLEAR") == "none"
}

test "however alarms come together, each stays on the sheets until it ends, and then none does" (
  make: Make,
  place: Place,
  first: Alarm,
  followers: Followers,
  days: Days,
) {
  start_at_noon()
  hear(make, place, [:print(raisings(make, first, followers))], has_strays: true)

  var on = Set.of([first] + followers.map(follower => follower.1))
  for (choice, ending) in days {
    if on.is_empty() { break }
    alarm = on.keys()[Int(choice) % on.size]
    if ending is :heard {
      listen_to(make, [:print(alarm.text(make, is_clearing: true))])
    } else {
      number = close(alarm.title) else panic("{alarm.title} is on, so it can be closed")
      if ending is :closed_and_struck {
        operator.strike("data", Strike { number, by: "Op", why: "wrong" }, Clock.now())
      }
    }

    if ending is not :closed_and_struck {
      _ = on.swap_remove(alarm)
      expect close(alarm.title) is none
    }

    next_day()
    for other in on { expect is_shown(other.title) }
  }

  // An id of no fixed width may also have given meanings that the console didn't have.
  for alarm in on { expect close(alarm.title) is not none }
  for meaning in meanings().join([]) { _ = close(meaning.strip_suffix(" raised") else continue) }
  next_day()
  expect todays("ALARMS") == "none" and todays("UNCLEAR") == "none"
}
