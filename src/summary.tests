// Generated journals, whose summaries are compared with a plain model. Like the operator, the model
// has only the printed sheet, and runs a finger down its columns.
import ./drawn_journal { Journal, Landmark, dates, table_of, whole_sheet }
import ./events { Event, Result, Strike }
import ./history { column_of, entered, round, started }
import ./journal { Line }
import ./read_back { under }

// There are few enough ways to write a value that many of them tie.
table Sign | text: Str {
  unsigned | ""
  plus     | "+"
  minus    | "-"
}

table Digits | text: Str {
  zero       | "0"
  five       | "5"
  padded     | "05"
  ten        | "10"
  fifty      | "50"
  long       | "5000000000000000000000000000000000000000"
  just_above | "5000000000000000000000000000000000000001"
}

data Value { sign: Sign, whole: Digits, fraction: Digits? }

fn Value.written(self) -> Text {
  "{@sign.text}{@whole.text}{@fraction.map(digits => ".{digits.text}") else ""}"
}

table Gauge | title: Str {
  level     | "Level"
  meters    | "Tower (m)"
  feet      | "Tower (ft)"
}

type Step = start(Gauge) | round(Gauge, Value?) | enter(Gauge, Value) | struck(Gauge, Value)

fn Step.event(self, now: Moment) -> Event {
  match self {
    :start(gauge) => started("00:00", 720, [gauge.title]).event
    :round(gauge, value) => :reading(Result {
      round: now,
      column: column_of(gauge.title),
      outcome: if value is some(given) { :value(given.written()) } else { :missing(:no_reply) },
    })
    :enter(gauge, value) | :struck(gauge, value) =>
      entered("00:00", gauge.title, value.written()).event
  }
}

fn journal_of(steps: [(Landmark?, Step)]) -> List<Line> {
  var written = Journal {}, lines = List<Line>()
  for index, (landmark, step) in steps {
    written.set_clock(landmark)
    written.write(step.event(written.clock))
    (entry, strike) = (written.entries[index], Strike { number: 1, by: "Op", why: "wrong" })
    lines.push(if step is :struck(_, _) { :struck(entry, strike) } else { :entry(entry) })
  }

  lines
}

// With their points lined up and the sign on every digit, values sort as lists do.
fn sort_key(value: Str) -> List<Int> {
  (whole, fraction) = value.trim_prefix("+").trim_prefix("-").cut('.')
  digits = whole.pad_start(50, '0') + (fraction else "").pad_end(50, '0')
  digits.bytes.map(digit => Int(digit - '0') * if value.starts_with("-") { -1 } else { 1 })
}

// The columns are aligned right, so each one ends where its unit does.
fn model_of_summary(readings: Str) -> Text {
  if readings == "none" { return "none" }

  lines = readings.lines()
  var rows: List<List<Text>> = [["Reading", "Unit", "Low", "At", "High", "At"]]
  for end in 1..=lines[1].size {
    unit = word_ending_at(lines[1], end) else continue
    var row: List<Text> = [word_ending_at(lines[0], end) else panic("it has a name"), unit]
    shown =
      lines[2..].filter_map(line => (try word_ending_at(line, end), copy line.cut_text("  ").0))
    if shown.min_by(pair => sort_key(pair.0)) is some((value, at)) { row.append([value, at]) }
    if shown.max_by(pair => sort_key(pair.0)) is some((value, at)) { row.append([value, at]) }
    rows.push(row)
  }

  table_of(rows, [:left, :left, :right, :left, :right, :left])
}

fn word_ending_at(line: Str, end: Int) -> Text? {
  if try line.get(end - 1) == ' ' or (line.get(end) else ' ') != ' ' { return none }
  copy try line[..end].words().last()
}

test "the summary is what its own sheet shows, and the rest of the sheet is unchanged" (
  steps: List<(Landmark?, Step)>,
  more_steps: [(Landmark?, Step); 12],
) {
  lines = journal_of(steps + more_steps)
  for date in dates {
    plain = whole_sheet(lines, date)
    summary = model_of_summary(under("READINGS", plain))
    expect whole_sheet(lines, date, has_summary: true)
      == plain.replace("\nGAPS\n", "\nLOWS AND HIGHS\n{summary}\n\nGAPS\n")
  }
}

test "when the clocks go back, the zone says which one o'clock it was" {
  five = Value { sign: :unsigned, whole: :five, fraction: none }
  lines = journal_of([
    (:first_one, :round(:level, five)),
    (:second_one, :enter(:level, Value { ..five, sign: :minus })),
  ])
  expect under("LOWS AND HIGHS", whole_sheet(lines, "2027-11-07", has_summary: true)) == """
    Reading  Unit  Low  At                 High  At
    Level    %      -5  01:00 CST by hand     5  01:00 CDT
    """
}
