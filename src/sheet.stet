// The daily sheet. It's built from the journal's lines, in order, and keeps only what the day
// needs.
import unicode
import ./day { Day }
import ./episodes { Episode, Episodes }
import ./events { Act, Entry, HandReading }
import ./extremes { Extremes, is_high, is_low }
import ./journal { Line }
import ./logbook { Logbook, Written }
import ./number { is_number }
import ./outages { Outages, Period }
import ./printable { printable }
import ./rounds { Rounds, Table }
import ./tally { Tally, count_in, times_counted }
import ./unclear { Message, UnclearMessages }
import ./values { ValueRow, Values }

const minutes = "%H:%M"
const seconds = "%H:%M:%S"

pub type Sheet {
  day: Day,
  rounds: Rounds = Rounds.new(),
  episodes: Episodes = Episodes.new(),
  outages: Outages = Outages.new(),
  unclear: UnclearMessages = UnclearMessages.new(),
  logbook: Logbook = Logbook.new(),
  kept: Tally = Map(),
  // A damaged line has no time, so it's shown on every day between its neighbors.
  damaged: List<Int> = [],
  damaged_since_last_entry: List<Int> = [],
  last_entry: Moment? = none,
}

pub fn Sheet.new(take day: Day) -> Sheet { Sheet { day } }

pub fn Sheet.add(edit self, line: Line) {
  // Each entry reaches these three, whatever its date, so their claims apply to it.
  claim if line is :entry(given) {
    Rounds.add(entry: given) called
      and Episodes.add(entry: given) called
      and UnclearMessages.add(entry: given) called
  }

  // A struck entry reaches the log, and nothing else.
  claim if line is :entry(given) | :struck(given, _) { Logbook.add(entry: given) called }
  claim if line is :struck(_, _) { identical(self, Sheet { ..old self, logbook: @logbook }) }

  match line {
    :entry(entry) => {
      @logbook.add(entry, none, @day)
      @add_entry(entry)
    }
    :struck(entry, strike) => @logbook.add(entry, strike, @day)
    :damaged(number) => if (@last_entry else @day.start) < @day.end {
      @damaged_since_last_entry.push(number)
    }
  }
}

fn Sheet.add_entry(edit self, entry: Entry) {
  // Each of the day's texts is counted once under its whole self, and no other count changes.
  claim every key: (Text, Text) {
    is_its_entry = entry.event is :kept(kept) and key.0 == kept.why.label and key.1 == kept.text
    times_counted(@kept, key) - times_counted(old @kept, key)
      == if is_its_entry and @day.start <= entry.at < @day.end { 1 } else { 0 }
  }

  // The operator's times say nothing of when the lines around them were written.
  if not entry.event.is_by_hand() {
    damaged = replace(edit @damaged_since_last_entry, [])
    if entry.at >= @day.start { @damaged.append(damaged) }
    @last_entry = entry.at
  }

  @rounds.add(entry, @day)
  @episodes.add(entry, @day)
  @outages.add(entry, @day)
  @unclear.add(entry, @day)
  if entry.event is :kept(kept) and @day.has(entry.at) {
    count_in(edit @kept, kept.why.label, kept.text, entry.at)
  }
}

pub fn Sheet.text(self, now: Moment, has_summary: Bool = false) -> Text {
  plan = @rounds.plan_at(@day.end - 1ms)
  var sections: List<Text> = [
    "Daily sheet for {@day.date} ({@day.here.format("%Z", @day.start)})\n",
  ]
  if plan is some(known) {
    sections[0].insert(0, "{printable(known.plant)}\n")
  } else {
    sections.push("The collector hadn't been started by this day.\n")
  }

  table = @rounds.table(@day, now)
  values = Values.of(table, @logbook.readings())
  log = @logbook.in_order()
  outages = @outages.on(@day, now, plan?.every_minutes else 1440)
  damaged = @damaged + @damaged_since_last_entry
  sections.push(readings_section(values, @day))
  if has_summary { sections.push(summary_section(values, @day)) }
  sections.append([
    section("GAPS", gap_rows(table, @day)),
    section("ALARMS", alarm_rows(@episodes.on(@day), @day)),
    section(
      "UNCLEAR ALARM MESSAGES (check these at the console)",
      unclear_rows(@unclear.on(@day), @day),
    ),
    section(
      "NOT LISTENING (alarms may have been missed)",
      outages.map(each => outage_row(each, @day)),
    ),
  ])
  if not log.is_empty() {
    sections.push(section("OPERATOR'S LOG", log_rows(log, @day)))
  }

  sections.push(section("TEXT KEPT FOR THE OPERATOR", text_rows(@kept, @day)))
  if not damaged.is_empty() {
    sections.push("DAMAGED LINES IN THE JOURNAL\n{damaged.map(number => "{number}").join(", ")}\n")
  }

  sections.join("\n")
}

fn section(title: Str, rows: [List<Text>], alignments: [unicode.Align] = []) -> Text {
  if rows.is_empty() { return "{title}\nnone\n" }
  "{title}\n{unicode.format_table(rows, alignments)}"
}

fn readings_section(values: Values, day: Day) -> Text {
  if values.rows.is_empty() { return section("READINGS", []) }

  var headings: List<List<Text>> = [["Time"], [""]], alignments: List<unicode.Align> = [:left]
  for column in values.columns {
    headings[0].push(column.name)
    headings[1].push(column.unit)
    alignments.push(:right)
  }

  section("READINGS", headings + values.rows.map(row => readings_row(row, day)), alignments)
}

fn readings_row(row: ValueRow, day: Day) -> List<Text> {
  // A row by hand says so, and each cell stays in its column.
  claim result.size == row.cells.size + 1 and result[1..] == row.cells
  claim if row.is_by_hand { result[0].ends_with(" by hand") }

  [time_of(row, day)] + row.cells
}

fn time_of(row: ValueRow, day: Day) -> Text {
  if row.is_by_hand { time_by_hand(row.at, day) } else { day.format(minutes, row.at) }
}

fn time_by_hand(at: Moment, day: Day) -> Text { "{day.format(minutes, at)} by hand" }

fn summary_section(values: Values, day: Day) -> Text {
  if values.rows.is_empty() { return section("LOWS AND HIGHS", []) }

  var rows: List<List<Text>> = [["Reading", "Unit", "Low", "At", "High", "At"]]
  for index in 0..values.columns.size { rows.push(summary_row(values, index, day)) }
  section("LOWS AND HIGHS", rows, [:left, :left, :right, :left, :right, :left])
}

// Each time is just as its row has it, so a value by hand doesn't pass for the console's.
fn summary_row(values: Values, index: Size, day: Day) -> List<Text> {
  spec shown = values.rows.map(row => row.cells.get(index) else "")
  claim result.get(0) == values.columns[index].name and result.get(1) == values.columns[index].unit
  claim result.size == if (any cell in shown { is_number(cell) }) { 6 } else { 2 }
  claim if result is [_, _, low, low_time, high, high_time] {
    (any at, row in values.rows {
      is_low(shown, at) and low == shown[at] and low_time == time_of(row, day)
    })
      and any at, row in values.rows {
        is_high(shown, at) and high == shown[at] and high_time == time_of(row, day)
      }
  }

  column = values.columns[index]
  cells = values.rows.map(row => copy row.cells[index])
  Extremes { low, high } = Extremes.of(cells) else return [column.name, column.unit]
  (low_at, high_at) = (time_of(values.rows[low], day), time_of(values.rows[high], day))
  [column.name, column.unit, cells[low], low_at, cells[high], high_at]
}

// A line for each reason in each round, with the readings that it left blank.
fn gap_rows(table: Table, day: Day) -> List<List<Text>> {
  var rows = List<List<Text>>()
  for row in table.rows {
    var names_by_reason = Map<Text, List<Text>>()
    for index, cell in row.cells {
      if cell is :blank(reason) {
        names_by_reason.get_or_insert(reason, []).push(table.columns[index].name)
      }
    }

    for reason, names in names_by_reason {
      which = if names.size == table.columns.size { "every reading" } else { names.join(", ") }
      rows.push([day.format(minutes, row.at), which, reason])
    }
  }

  rows
}

fn alarm_rows(episodes: [Episode], day: Day) -> List<List<Text>> {
  if episodes.is_empty() { return [] }

  var rows: List<List<Text>> = [["Alarm", "First seen", "Cleared", "Message"]]
  for episode in episodes {
    var message = copy episode.text
    if episode.times_raised > 1 { message.add(" ({episode.times_raised} times)") }
    if episode.has_gap() { message.add(" (not listening for part of this)") }
    rows.push([
      episode.alarm,
      episode.first.map(at => day.format(seconds, at)) else "not heard",
      match episode.cleared {
        some(at) if episode.is_closed_by_hand => time_by_hand(at, day)
        some(at) => day.format(seconds, at)
        none => "NOT YET"
      },
      message,
    ])
  }

  rows
}

fn unclear_rows(take messages: List<Message>, day: Day) -> List<List<Text>> {
  messages.sort_by(message => message.number)
  var texts = Tally()
  for message in messages {
    count_in(edit texts, message.heard.could_be.join(", or "), message.heard.text, message.at)
  }

  text_rows(texts, day)
}

fn outage_row(period: Period, day: Day) -> List<Text> {
  end = period.end.map(at => "to {day.format(seconds, at)}") else "onward"
  ["{day.format(seconds, period.start)} {end}", period.reasons.join("; ")]
}

fn log_rows(log: [Written], day: Day) -> List<List<Text>> {
  var rows: List<List<Text>> = [["No.", "Time", "By", "Entry"]]
  for written in log {
    logged = written.logged
    var what = describe(logged.act)
    if written.strike is some(strike) { what.add(" (STRUCK by {strike.by}: {strike.why})") }
    rows.push(["{logged.number}", day.format(minutes, written.at), logged.by, what])
  }

  rows
}

fn describe(act: Act) -> Text {
  match act {
    :reading(HandReading { column, value }) => printable(
      if column.unit == "" {
        "{column.name} {value}"
      } else {
        "{column.name} {value} {column.unit}"
      }
    )
    :note(text) => "note: {text}"
    :closing(closing) => "closed {printable(closing.alarm)}: {closing.why}"
  }
}

// The console's text has a line to itself, since it may be long.
fn text_rows(texts: Tally, day: Day) -> List<List<Text>> {
  var rows = List<List<Text>>()
  for (description, text), repeats in texts {
    again = if repeats.count == 1 {
      ""
    } else {
      " ({repeats.count} times, the last at {day.format(seconds, repeats.last)})"
    }

    rows.push([day.format(seconds, repeats.first), "{description}{again}:"])
    rows.push(["", text])
  }

  rows
}
