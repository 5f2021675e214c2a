// A plant for the tests of the operator's commands, which run the real main on a simulated machine.
// Its journal is of 4 to 6 May 2026, in UTC.
import json
import server/scenarios { CommandResult, read_file, run_command, write_file }
import ./events { Entry }
import ./history { listening, raised, round, started, unclear_232, unclear_message }
import ./simulated_machine { with_tool }

pub const journal_file = "d/journal.jsonl"

pub fn lines_of(entries: [Entry]) -> Text { entries.map(each => "{json.encode(each)}\n").join("") }

pub const tank_and_chlorine: [Str] = ["Tank", "Free chlorine (mg/L)"]

pub fn may_journal() -> Text {
  lines_of([started("2026-05-04 00:00", 720, tank_and_chlorine), listening("2026-05-04 00:00")])
    + lines_of(round("2026-05-04 00:00", tank_and_chlorine, "72.4 0.62"))
    + lines_of([
      raised("2026-05-04 08:00", "Fault 23", "!F23"),
      unclear_232("2026-05-04 09:00"),
      unclear_message(
        "2026-05-04 10:00",
        ["Fault 23 raised", "the start of a longer message"],
        "!F23",
      ),
    ])
    + lines_of(round("2026-05-04 12:00", tank_and_chlorine, "70.1 0.60"))
    + lines_of(round("2026-05-05 00:00", tank_and_chlorine, "68.0 ?"))
    + lines_of([raised("2026-05-05 07:00", "Fault 23", "!F23")])
    + lines_of(round("2026-05-05 12:00", tank_and_chlorine, "71.5 0.61"))
    + lines_of(round("2026-05-06 00:00", tank_and_chlorine, "73.2 0.64"))
}

pub fn sheet_on(date: Str) -> Text {
  result = run_command("sheet --data d --date {date}")
  expect result.exit_code == 0
  result.stdout
}

pub fn expect_entry(number: Int, command: Str) {
  expect run_command("{command} --data d") == CommandResult { stdout: "entry {number}\n" }
}

pub fn expect_refusal(command: Str, reason: Str) {
  before = read_file(journal_file)
  expect run_command("{command} --data d")
    == CommandResult { exit_code: 2, stderr: "readings: {reason}\n" }
  expect read_file(journal_file) == before
}

pub fn in_may(scene: fn()) {
  with_tool(() => {
    write_file(journal_file, may_journal())
    scene()
  })
}

pub fn close_fault(id: Int, when: Str) -> Text {
  "close --by Op1 --text off --alarm 'Fault {id}' --at 2026-05-{when}"
}

pub fn expect_strike(number: Int, why: Str) {
  expect run_command("strike --data d --by Op2 --entry {number} --text '{why}'") == CommandResult {}
}

pub fn write_journal(parts: [List<Entry>]) { write_file(journal_file, lines_of(parts.join([]))) }
