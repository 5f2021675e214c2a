// The journal is the only thing that's saved: a line of JSON for each event, only ever added to.
import io
import json
import tasks
import ./events { Entry }

fn file_in(folder: Path) -> Path { "{folder}/journal.jsonl" }

// The entries are on the disk when this returns. A signal to stop doesn't interrupt it.
pub fn add(folder: Path, entries: [Entry]) {
  claim if succeeds and not entries.is_empty() { io.append_lines returned _ }

  if entries.is_empty() { return }
  lines = entries.map(entry => "{json.encode(entry)}\n").join("")
  tasks.uncanceled(forever, () => io.append_lines(file_in(folder), lines))
}

// A power cut may leave part of a line, which is no reason to give up on the others.
pub type Line = entry(Entry) | damaged(number: Int)

pub fn each_line(folder: Path, handle: fn(Line)) {
  var number = 0
  io.reader(file_in(folder)).each_line(line => {
    number += 1
    handle(if decode(line) is some(entry) { :entry(entry) } else { :damaged(number) })
  })
}

fn decode(line: [u8]) -> Entry? { json.try_decode<Entry>(try line.utf8()) }
