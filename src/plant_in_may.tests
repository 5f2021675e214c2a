// A plant for the tests of the operator's commands, which run the real main on a simulated machine.
// Its journal is of 4 to 6 May 2026, in UTC.
import json
import server/scenarios { CommandResult, read_file, run_command }
import ./events { AlarmMessage, Column, Entry, Event, Outcome, Plan, Result, UnclearAlarm }
import ./history { at, entry }
import ./profile { Minutes }

pub const journal_file = "d/journal.jsonl"

pub fn lines_of(entries: [Entry]) -> Text { entries.map(each => "{json.encode(each)}\n").join("") }

pub fn fault_23(when: Str) -> Entry {
  entry(when, :raised(AlarmMessage { alarm: "Fault 23", text: "!F23" }))
}

fn unclear(when: Str, text: Str, could_be: List<Text>) -> Entry {
  entry(when, :unclear_alarm(UnclearAlarm { could_be, text }))
}

pub fn columns() -> List<Column> {
  [Column { name: "Tank", unit: "%" }, Column { name: "Free chlorine", unit: "mg/L" }]
}

pub fn round(when: Str, outcomes: [Outcome], asked: List<Column> = columns()) -> List<Entry> {
  List.filled_by(outcomes.size, index => Entry {
    at: at(when) + 1s * (index + 1),
    event: :reading(Result { round: at(when), column: asked[index], outcome: outcomes[index] }),
  })
}

pub fn start(when: Str, every_minutes: Minutes, asked: List<Column> = columns()) -> List<Entry> {
  plan = Plan { plant: "Plant", every_minutes, columns: asked }
  [entry(when, :started(plan)), entry(when, :listening)]
}

pub fn may_journal() -> Text {
  lines_of(start("2026-05-04 00:00", 720))
    + lines_of(round("2026-05-04 00:00", [:value("72.4"), :value("0.62")]))
    + lines_of([
      fault_23("2026-05-04 08:00"),
      unclear("2026-05-04 09:00", "!F232", ["2", "23", "232"].map(id => "Fault {id} raised")),
      unclear("2026-05-04 10:00", "!F23", ["Fault 23 raised", "the start of a longer message"]),
    ])
    + lines_of(round("2026-05-04 12:00", [:value("70.1"), :value("0.60")]))
    + lines_of(round("2026-05-05 00:00", [
      :value("68.0"),
      :missing(:refused("ERROR: IN CALIBRATION")),
    ]))
    + lines_of([fault_23("2026-05-05 07:00")])
    + lines_of(round("2026-05-05 12:00", [:value("71.5"), :value("0.61")]))
    + lines_of(round("2026-05-06 00:00", [:value("73.2"), :value("0.64")]))
}

pub fn sheet_on(date: Str) -> Text {
  result = run_command("sheet --data d --date {date}")
  expect result.exit_code == 0
  result.stdout
}

pub fn expect_entry(number: Int, command: Str) {
  expect run_command("{command} --data d") == CommandResult { stdout: "entry {number}\n" }
}

pub fn expect_refusal(command: Str, reason: Str) {
  before = read_file(journal_file)
  expect run_command("{command} --data d")
    == CommandResult { exit_code: 2, stderr: "readings: {reason}\n" }
  expect read_file(journal_file) == before
}
