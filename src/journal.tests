import system { FakeDisk }
import ./events { Column, Result }
import ./read_back { lines_in }

with Fs, Disk, FileInfo, FileControl = FakeDisk.new()

fn level(value: Str) -> Entry {
  (at, column) = (Moment.epoch(), Column { name: "Level", unit: "%" })
  Entry { at, event: :reading(Result { round: at, column, outcome: :value(value) }) }
}

test "every kind of entry reads back, even after a power cut" (
  recorded: List<events.Event>,
  lost: u8,
) {
  entries = [level("1")] + recorded.map(event => Entry { at: Clock.now(), event })
  io.make_folders("data")
  add("data", entries)
  Disk.restart(Int(lost))
  expect lines_in("data") == entries.map(entry => {
    :logged(logged) = entry.event else return Line.entry(entry)
    last = recorded.last_where(event => event is :struck(strike) and strike.number == logged.number)
    if last is some(:struck(strike)) { Line.struck(entry, strike) } else { Line.entry(entry) }
  })
}

test "a line that was cut short is never read as a shorter number, and spoils no other" {
  io.make_folders("data")
  whole = json.encode(level("42.5"))
  Fs.files["data/journal.jsonl"] = copy whole.bytes[..each(1..whole.size)]
  add("data", [level("43.0")])
  expect lines_in("data") == [Line.damaged(1), Line.entry(level("43.0"))]
}
