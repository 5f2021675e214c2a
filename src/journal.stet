// The journal is the only thing that's saved: a line of JSON for each event, only ever added to.
import io
import json
import tasks
import ./events { Entry, Strike }

fn file_in(folder: Path) -> Path { "{folder}/journal.jsonl" }

// The entries are on the disk when this returns. A signal to stop doesn't interrupt it.
pub fn add(folder: Path, entries: [Entry]) {
  claim if succeeds and not entries.is_empty() { io.append_lines returned _ }

  if entries.is_empty() { return }
  lines = entries.map(entry => "{json.encode(entry)}\n").join("")
  tasks.uncanceled(forever, () => io.append_lines(file_in(folder), lines))
}

pub type Line =
  | entry(Entry)
  | struck(Entry, Strike)  // An operator's entry that a later line takes back.
  | damaged(number: Int)   // A power cut may leave part of one, which is no reason to give up.

pub fn each_line(folder: Path, handle: fn(Line)) {
  file = io.open(file_in(folder))
  size = file.size()  // Both passes read the same lines, whatever is added meanwhile.
  strikes = strikes_in(file.reader(0, size))
  var number = 0
  file.reader(0, size).each_line(line => {
    number += 1
    handle(if decode(line) is some(entry) { line_of(entry, strikes) } else { :damaged(number) })
  })
}

fn strikes_in(take reader: io.Reader) -> Map<Int, Strike> {
  var strikes = Map<Int, Strike>()
  reader.each_line(line => {
    // Decoding every line would double the time that a sheet takes.
    if line.contains(`"struck"`) and decode(line)?.event is some(:struck(strike)) {
      strikes[strike.number] = strike
    }
  })

  strikes
}

fn line_of(take entry: Entry, strikes: Map<Int, Strike>) -> Line {
  if entry.event is :logged(logged) and strikes.get(logged.number) is some(strike) {
    return :struck(entry, strike)
  }

  :entry(entry)
}

fn decode(line: [u8]) -> Entry? { json.try_decode<Entry>(try line.utf8()) }

// The right to add one entry that depends on all those before it. The collector can't write while
// it's held, so it mustn't be held for long.
pub type Turn { appender: io.Appender }

// Has `known` learn every entry up to the turn. Nearly all of that is done before the turn begins.
pub fn take_turn<T: Copy>(folder: Path, edit known: T, learn: fn(edit T, Entry)) -> Turn {
  _ = io.open(file_in(folder))  // An appender would create a journal that's missing.
  nothing_known = copy known
  first = io.open_appender(file_in(folder))
  size = first.size
  bookmark = first.into_bookmark()
  each_entry(io.open(file_in(folder)).into_reader(0, size), entry => learn(edit known, entry))

  appender = io.open_appender(file_in(folder), bookmark)
  unread = match appender.change {
    :same => appender.size
    :grown(from) => from
    :other => {
      known = nothing_known
      0
    }
  }

  each_entry(appender.file.reader(unread), entry => learn(edit known, entry))
  Turn { appender }
}

fn each_entry(take reader: io.Reader, handle: fn(Entry)) {
  reader.each_line(line => if decode(line) is some(entry) { handle(entry) })
}

// The entry is on the disk when this returns.
pub fn Turn.add(take self, entry: Entry) {
  claim if succeeds { io.Appender.sync returned _ }
  claim before io.Appender.sync(_) { io.Appender.add returned _ }

  var appender = take @appender
  is_torn = appender.file.read_exact(max(appender.size - 1, 0), 1) is some([last]) and last != '\n'
  appender.add("{if is_torn { "\n" } else { "" }}{json.encode(entry)}\n")
  appender.sync()
}
