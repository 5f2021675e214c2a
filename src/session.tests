import io
import system { FakeDisk, FakeLog }
import ./consoles { recorded, story }
import ./fake_console { FakeConsole, Mood }
import ./samples { sample, sample_json, sample_with }

with Wire = FakeConsole {}, Fs, Disk, FileInfo, FileControl = FakeDisk.new(), Log = FakeLog.new()

fn session_with(moods: [Mood], take plant: Profile = sample()) -> Session {
  io.make_folders("data")
  Wire.moods = copy moods
  Session.new(plant, "data")
}

fn Session.read(edit self, index: Size = 0) -> Outcome {
  @take_reading(copy @plant.readings[index].question)
}

fn commands() -> Text {
  Wire.typed.map(line => copy line.cut(' ').0.trim()).join(" ")
}

test "one marker serves for as long as the answers are clean" {
  var session = session_with([:interrupt("<17 CL2 0.19>\n")])
  expect session.read(0) == :value("1.5") and session.read(1) == :value("2.5")
  expect commands() == "say level cl2" and story() == "listening | +Alarm 17"
}

test "it asks again when a reply can be read in more than one way" {
  var session = session_with([:interrupt("!17")])
  expect session.read() == :value("2.5")
  expect commands() == "say level say level"
  expect story() == `listening | ambiguous level\n=1!17.5\n$  | unclear !17`
}

test "a late reply is kept, and isn't the next question's" {
  Wire.echoes_at_once = each(true, false)
  var session = session_with([:after(7s)])
  expect session.read() == :value("2.5")
  expect story() == `listening | unused_reply =1.5\n`
}

test "a late reply isn't credited to a question on a new connection" {
  var session = session_with([:after(22s)])
  expect session.read(0) == :missing(:no_reply)
  expect session.read(1) == :value("2.5") and Wire.opens == 2
}

test "when the tries run out, the reason is the last one's" {
  (mood, gap) = each(
    (Mood.ignore, Gap.no_reply),
    (Mood.refuse, Gap.refused("? BUSY")),
    (Mood.interrupt("!17"), Gap.ambiguous),
    (Mood.interrupt("PAPER 7\n"), Gap.garbled),
    (Mood.exit, Gap.no_console),
  )
  var session = session_with([:ignore, :refuse, mood])
  expect session.read() == :missing(gap) and Wire.questions == 3
}

test "a silent console is asked for no reading, and is hung up on" {
  Wire.is_dead = true
  var session = session_with([])
  expect session.read() == :missing(:no_console)
  expect commands() == "say say say" and not Wire.is_open
  expect story() == "not listening: the console was silent"
}

test "a silence is dated from the console's last byte" {
  var session = session_with([])
  _ = session.read()
  last_heard = Clock.now()
  Wire.is_dead = true
  session.listen(1h)
  _ = session.read()
  expect recorded().last() is some(outage)
    and outage.event is :not_listening(_)
    and last_heard - 1s < outage.at <= last_heard
}

test "a console that prints but doesn't answer stays connected for its alarms" {
  Wire.is_dead = true
  Wire.print_at(Clock.now() + 3s, "<3 LOW>\n")
  var session = session_with([])
  expect session.read() == :missing(:out_of_step) and Wire.is_open
  expect story() == "+Alarm 3 | not listening: the console wasn't answering cleanly"
}

test "an alarm that begins after one answer and ends before the next is still one alarm" {
  var session = session_with([:followed_by("<17 CL2 0.")])
  expect session.read(0) == :value("1.5")
  first_seen = Clock.now()
  Wire.busy_until = first_seen + 2s
  Wire.print_at(first_seen + 2s, "19>\n")
  expect session.read(1) == :value("2.5") and story() == "listening | +Alarm 17"
  expect recorded()[1].at <= first_seen
}

test "half an alarm is kept when the console goes quiet or exits" {
  var session = session_with([:followed_by("<17 CL")])
  _ = session.read()
  if each(true, false) { Wire.is_open = false }
  session.listen(6s)
  expect story().starts_with("listening | unknown <17 CL")
}

test "an unfinished line is kept at a question, a silence, an exit or a stop" {
  var session = session_with([])
  _ = session.read()
  Wire.print_at(Clock.now(), "PUMP TEST: ")
  session.listen(1s)

  began = Clock.now()
  match each(0..4) {
    0 => expect session.read() == :value("2.5") and Clock.now() - began < 1s
    1 => session.listen(6s)
    2 => {
      Wire.is_open = false
      session.listen(1s)
    }
    else => session.hang_up("stopped", Clock.now())
  }

  expect story().starts_with("listening | unknown PUMP TEST: ")
}

test "a line isn't split where the last try runs out" {
  var session = session_with([:ignore, :ignore, :ignore])
  expect session.get_in_step()
  start = Clock.now()
  for at, letter in "PUMP 2 FAILED\n".char_list() {
    Wire.print_at(start + 13s + 1s * at, "{letter}")
  }

  expect session.read() == :missing(:garbled)
  while Clock.now() < start + 1m { session.listen(5s) }
  expect story() == `listening | unknown PUMP 2 FAILED\n`
}

test "a clearing that may have been cut off clears nothing" {
  var session = session_with([:followed_by("<3 OK>\n~1")])
  _ = session.read()
  session.hang_up("stopped", Clock.now())
  expect story() == "listening | -Alarm 3 | unclear ~1 | not listening: stopped"
}

test "a clearing whose id may have begun before the connection clears nothing" {
  var session = session_with_leading_ids()
  for _ in 0..2 {
    Wire.print_at(Clock.now(), "7 O")
    Wire.print_at(Clock.now() + 2s, "K\n")
    Wire.print_at(Clock.now() + 4s, "18 OK\n")
    expect session.get_in_step()
    session.listen(5s)
    session.hang_up("stopped", Clock.now())
  }

  once = "unclear 7 OK | listening | -Fault 18 | not listening: stopped"
  expect story() == "{once} | {once}"
}

fn session_with_leading_ids() -> Session {
  session_with([], sample_with(`"~{id:digits}"`, `"{id:digits} OK\n"`))
}

test "a greeting doesn't hide that the connection began inside a clearing" {
  var session = session_with_leading_ids()
  Wire.print_at(Clock.now(), "Terminal ready\n7 OK\n")
  expect session.get_in_step()
  expect story() == `unknown Terminal ready\n | unclear 7 OK | listening`
}

test "however the start of an id is lost, the rest clears nothing, and the next clearing counts" {
  var session = session_with_leading_ids()
  (is_under_way, before) = each(
    (false, ""),
    (false, "Terminal ready\n"),
    (false, "(pump 1)"),
    (true, "1"),
    (true, "<3 LOW>\nPAPER\n1"),
    (true, "1<3 LOW>\n"),
    (true, "1(pump 1)"),
  )
  if is_under_way { expect session.get_in_step() }

  start = Clock.now()
  Wire.print_at(start, before)
  Wire.print_at(start + each(2s, 20s), "7 OK\n")
  Wire.print_at(start + 30s, "8 OK\n")
  if not is_under_way { session.connect() }
  while Clock.now() < start + 40s { session.listen(5s) }
  expect not story().contains("-Fault 7") and story().ends_with("-Fault 8")
}

test "whole lines of unknown text put no later clearing in doubt" {
  var session = session_with_leading_ids()
  Wire.print_at(Clock.now(), "Terminal ready\n")
  expect session.get_in_step()

  start = Clock.now()
  Wire.print_at(start, each("", "PAPER 1\n", "!1"))
  Wire.print_at(start + 20s, "7 OK\n")
  while Clock.now() < start + 30s { session.listen(5s) }
  expect story().ends_with("-Fault 7")
}

test "an endless run of overlapping alarms isn't held back forever" {
  var session = session_with([], sample_with(`"<{id:digits} {text}>`, `"\n<{id:digits} {text}>`))
  expect session.get_in_step()
  for _ in 0..5 {
    Wire.print_at(Clock.now(), "{"LOW ".repeat(60)}>\n<3 ".repeat(70))
    session.listen(1s)
  }

  expect story().contains("unclear <3 LOW")
}

test "a console's last words are kept, though typing to it has failed" {
  var session = session_with([])
  _ = session.read()
  Wire.print_at(Clock.now(), "NO CARRIER\n")
  Wire.is_open = false
  Wire.is_missing = true
  expect session.read() == :missing(:no_console) and story().contains("unknown NO CARRIER")
}

test "an echo that ends as an alarm may begin isn't kept, and costs no extra marker" {
  var session =
    session_with([:ignore], sample_with(`"<{id:digits} {text}>`, `"\n<{id:digits} {text}>`))
  expect session.read() == :value("2.5")
  expect commands() == "say level say level" and story() == "listening"
}

test "a backlog of alarms doesn't use up the tries" {
  var session = session_with([])
  for _ in 0..5 {
    Wire.print_at(Clock.now(), "<3 {"LOW ".repeat(60)}>\n".repeat(70))
  }

  expect session.read() == :value("1.5") and commands() == "say level"
  expect recorded().count(entry => entry.event is :raised(_)) == 350
}

test "a flood ends the wait for an answer, and is all kept" {
  var session = session_with([:interrupt("x".repeat(20_000))])
  began = Clock.now()
  expect session.read() == :value("2.5") and Clock.now() - began < 5s
  expect story().count("x") == 20_000
}

test "a question and its reply may carry a token" {
  plant = sample_with(`"level", "reply": "=`, `"level {token}", "reply": "{token}=`)
  var session = session_with([], plant)
  expect session.read() == :missing(:garbled)  // This console doesn't repeat it.
}

test "a token doesn't come again, and any letter may be at any place in it" {
  tokens = List.filled_by(20_000, _ => new_token())
  expect Set.of(tokens).size == tokens.size
  for place in 0..10 { expect Set.of(tokens.map(token => token[place])).size == 20 }
}

test "each question has a new token, from try to try and from run to run" {
  plant = sample_with(`"level", "reply": "=`, `"level {token}", "reply": "{token}=`)
  for _ in 0..3 {
    var session = session_with([], plant)
    _ = session.read()
  }

  tokens = Wire.typed.map(line => copy line.last_bytes(11))
  expect tokens.size == 18 and Set.of(tokens).size == 18
}

test "the answer to an earlier marker doesn't bring the session into step" {
  Wire.is_dead = true
  var session = session_with([])
  expect not session.get_in_step()

  // It's whole and clean, and comes while a later marker is waiting.
  earlier = copy Wire.typed[each(0..3)]
  Wire.print_at(Clock.now() + 2s, "{earlier}{earlier.trim_prefix("say ")}$ ")
  expect session.read() == :missing(:out_of_step) and not commands().contains("level")
}

fn bare_session(moods: [Mood]) -> Session {
  Wire.is_bare = true
  bare = sample_json.replace(`"{ask}\n"`, `""`).replace(`={value}`, `{value}`)
  session_with(moods, profile.parse(bare.replace(`!{id:digits}`, `{id:number} TRIP`)))
}

test "digits that came before the question aren't part of its answer" {
  var session = bare_session([:followed_by("23")])
  expect session.read(0) == :value("1.5") and session.read(1) == :value("3.5")
  expect story() == `listening | unused_reply 232.5\n`
}

test "wherever an alarm breaks off before a question, the value is the console's own" {
  alarm = each("23 TRIP", "-2.3 TRIP", "~17", "<17 LOW>\n23 TRIP")
  var session = bare_session([:followed_by(alarm[..each(1..=alarm.size)])])
  for turn in 0..2 { expect session.read(turn) == :value("{Wire.questions}.5") }
}

// Its marker is an error that quotes the command, so an earlier one's answer fits a refusal.
fn quoting_session(busy_for: Duration, pace: Duration) -> Session {
  Wire.marker_prefix = "? "
  Wire.pace = pace
  Wire.busy_until = Clock.now() + busy_for
  session_with([], sample_with(`"reply": "{token}`, `"reply": "? {token}`))
}

test "one late marker doesn't leave each later one an answer behind" {
  Wire.echoes_at_once = true
  var session = quoting_session(7s, 300ms)
  expect session.read(0) == :value("1.5") and session.read(1) == :value("2.5")
}

type Seconds = Int where 0 <= it <= 40

test "however long the console was busy, the session catches up with it" (
  busy_for: Seconds,
  pace: u8,
  echoes_at_once: Bool,
) {
  Wire.echoes_at_once = echoes_at_once
  var session = quoting_session(Duration.from_seconds(busy_for), 5ms * Int(pace))
  recovered = Wire.busy_until + 10s
  while Clock.now() < recovered and session.read() is :missing(_) {}
  expect session.read() == :value("{Wire.questions}.5")
}

type Trouble =
  | fine
  | late(Seconds)
  | stall(Seconds)
  | alarm
  | fault
  | noise
  | ignore
  | refuse
  | exit

type Troubles = List<Trouble> where it.size <= 8

fn Trouble.mood(self) -> Mood {
  match self {
    :fine => :prompt
    :late(seconds) => :after(Duration.from_seconds(seconds))
    :stall(seconds) => :stall(Duration.from_seconds(seconds))
    :alarm => :interrupt("<17 =9.5>\n")
    :fault => :interrupt("!17")
    :noise => :interrupt("7 PAPER\n")
    :ignore => :ignore
    :refuse => :refuse
    :exit => :exit
  }
}

// Both readings have the same reply, so only the order of things tells them apart.
test "whatever the console does, a value is the answer to the latest question" (
  troubles: Troubles,
  echoes_at_once: Bool,
) {
  Wire.echoes_at_once = echoes_at_once
  var session = session_with(troubles.map(trouble => trouble.mood()))
  var turn = 0
  while Wire.questions < troubles.size or Clock.now() < Wire.busy_until {
    if session.read(turn % 2) is :value(value) {
      expect value == "{Wire.questions}.5"
      expect Wire.typed.last() == if turn % 2 == 0 { "level\n" } else { "cl2\n" }
    }

    turn += 1
  }

  // Once the trouble is over, it recovers.
  expect session.read() == :value("{Wire.questions}.5")
  expect recorded().count(entry => entry.event is :raised(m) and m.alarm == "Alarm 17")
    == troubles.count(trouble => trouble is :alarm)
}
