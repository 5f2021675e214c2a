// What the three simulated consoles share. Choose one by what the test is about:
// - fake_console, for how the collector copes with a question that's answered late, refused or
//   dropped, or with a connection that ends. Use it unless you need one of the others.
// - scripted_console, for how alarms are read on several makes of console. It always answers truly,
//   and outbursts.tests runs the collector against it.
// - unruly_console, for what becomes of each byte, whichever byte the trouble comes at.
import sim
import ./events { Entry }
import ./read_back { lines_in }

// What a console has yet to print, and when.
pub data Output { pieces: List<(Moment, Text)> = [] }

pub fn Output.add(edit self, at: Moment, text: Str) {
  @pieces.insert(@pieces.partition_point(((time, _)) => time <= at), (at, copy text))
}

pub fn Output.is_due_within(self, wait: Duration) -> Bool {
  @pieces.first() is some((at, _)) and at <= Clock.now() + wait
}

// Lets the time pass until the next piece, or returns nothing after the whole wait.
pub fn Output.receive(edit self, wait: Duration) -> List<u8> {
  if not @is_due_within(wait) {
    Sim.delay(wait.ms())
    return []
  }

  (at, text) = @pieces.remove(0)
  Sim.delay(max((at - Clock.now()).ms(), 0))
  text.into_bytes()
}

// The journal that the collector has written.
pub fn recorded() -> List<Entry> {
  lines_in("data").filter_map(line => if line is :entry(entry) { some(entry) } else { none })
}

// The journal in brief, with a few words for each entry.
pub fn story() -> Text {
  recorded()
    .map(entry => match entry.event {
      :started(_) => "started"
      :listening => "listening"
      :not_listening(outage) => "not listening: {outage.reason}"
      :reading(taken) => "{taken.column.name} {taken.outcome}"
      :raised(message) => "+{message.alarm}"
      :cleared(message) => "-{message.alarm}"
      :unclear_alarm(unclear) => "unclear {unclear.text}"
      :kept(kept) => "{kept.why.name} {kept.text}"
      :logged(_) | :struck(_) => panic("only the operator writes that")
    })
    .join(" | ")
}
