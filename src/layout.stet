// Lays a day's sheet out as text.
import unicode
import ./day { Day }
import ./episodes { Episode }
import ./events { Act, HandReading }
import ./extremes { Extremes, is_high, is_low }
import ./logbook { Written }
import ./number { is_number }
import ./outages { Period }
import ./printable { printable }
import ./rounds { Table }
import ./sheet { Contents }
import ./tally { Tally }
import ./values { ValueRow, Values }

const minutes = "%H:%M"
const seconds = "%H:%M:%S"

pub fn text_of(contents: Contents, has_summary: Bool) -> Text {
  day = contents.day
  var sections: List<Text> = [heading(contents.plant, day), readings_section(contents.values, day)]
  if has_summary { sections.push(summary_section(contents.values, day)) }
  sections.append([
    section("GAPS", gap_rows(contents.rounds, day)),
    section("ALARMS", alarm_rows(contents.alarms, day)),
    section(
      "UNCLEAR ALARM MESSAGES (check these at the console)",
      text_rows(contents.unclear, day),
    ),
    section(
      "NOT LISTENING (alarms may have been missed)",
      contents.outages.map(each => outage_row(each, day)),
    ),
  ])
  if not contents.log.is_empty() {
    sections.push(section("OPERATOR'S LOG", log_rows(contents.log, day)))
  }

  sections.push(section("TEXT KEPT FOR THE OPERATOR", text_rows(contents.kept, day)))
  if not contents.damaged.is_empty() {
    numbers = contents.damaged.map(number => "{number}").join(", ")
    sections.push("DAMAGED LINES IN THE JOURNAL\n{numbers}\n")
  }

  sections.join("\n")
}

fn heading(plant: Str?, day: Day) -> Text {
  title = "Daily sheet for {day.date} ({day.here.format("%Z", day.start)})\n"
  name = plant else return "{title}\nThe collector hadn't been started by this day.\n"
  "{printable(name)}\n{title}"
}

fn section(title: Str, rows: [List<Text>], alignments: [unicode.Align] = []) -> Text {
  if rows.is_empty() { return "{title}\nnone\n" }
  "{title}\n{unicode.format_table(rows, alignments)}"
}

fn readings_section(values: Values, day: Day) -> Text {
  if values.rows.is_empty() { return section("READINGS", []) }

  var headings: List<List<Text>> = [["Time"], [""]], alignments: List<unicode.Align> = [:left]
  for column in values.columns {
    headings[0].push(column.name)
    headings[1].push(column.unit)
    alignments.push(:right)
  }

  section("READINGS", headings + values.rows.map(row => readings_row(row, day)), alignments)
}

fn readings_row(row: ValueRow, day: Day) -> List<Text> {
  // A row by hand says so, and each cell stays in its column.
  claim result.get(0) == time_of(row, day) and result[1..] == row.cells
  claim if row.is_by_hand { result[0].ends_with(" by hand") }

  [time_of(row, day)] + row.cells
}

fn time_of(row: ValueRow, day: Day) -> Text {
  if row.is_by_hand { time_by_hand(row.at, day) } else { day.format(minutes, row.at) }
}

fn time_by_hand(at: Moment, day: Day) -> Text { "{day.format(minutes, at)} by hand" }

fn summary_section(values: Values, day: Day) -> Text {
  if values.rows.is_empty() { return section("LOWS AND HIGHS", []) }

  var rows: List<List<Text>> = [["Reading", "Unit", "Low", "At", "High", "At"]]
  for index in 0..values.columns.size { rows.push(summary_row(values, index, day)) }
  section("LOWS AND HIGHS", rows, [:left, :left, :right, :left, :right, :left])
}

// Each time is just as its row has it, so a value by hand doesn't pass for the console's.
fn summary_row(values: Values, index: Size, day: Day) -> List<Text> {
  spec shown = values.rows.map(row => row.cells.get(index) else "")
  claim result.get(0) == values.columns[index].name and result.get(1) == values.columns[index].unit
  claim result.size == if (any cell in shown { is_number(cell) }) { 6 } else { 2 }
  claim if result is [_, _, low, low_time, high, high_time] {
    (any at, row in values.rows {
      is_low(shown, at) and low == shown[at] and low_time == time_of(row, day)
    })
      and any at, row in values.rows {
        is_high(shown, at) and high == shown[at] and high_time == time_of(row, day)
      }
  }

  column = values.columns[index]
  cells = values.rows.map(row => copy row.cells[index])
  Extremes { low, high } = Extremes.of(cells) else return [column.name, column.unit]
  (low_at, high_at) = (time_of(values.rows[low], day), time_of(values.rows[high], day))
  [column.name, column.unit, cells[low], low_at, cells[high], high_at]
}

// A line for each reason in each round, with the readings that it left blank.
fn gap_rows(table: Table, day: Day) -> List<List<Text>> {
  var rows = List<List<Text>>()
  for row in table.rows {
    var names_by_reason = Map<Text, List<Text>>()
    for index, cell in row.cells {
      if cell is :blank(reason) {
        names_by_reason.get_or_insert(reason, []).push(table.columns[index].name)
      }
    }

    for reason, names in names_by_reason {
      which = if names.size == table.columns.size { "every reading" } else { names.join(", ") }
      rows.push([day.format(minutes, row.at), which, reason])
    }
  }

  rows
}

fn alarm_rows(episodes: [Episode], day: Day) -> List<List<Text>> {
  if episodes.is_empty() { return [] }

  var rows: List<List<Text>> = [["Alarm", "First seen", "Cleared", "Message"]]
  for episode in episodes {
    var message = copy episode.text
    if episode.times_raised > 1 { message.add(" ({episode.times_raised} times)") }
    if episode.has_gap() { message.add(" (not listening for part of this)") }
    rows.push([
      episode.alarm,
      episode.first.map(at => day.format(seconds, at)) else "not heard",
      match episode.cleared {
        some(at) if episode.is_closed_by_hand => time_by_hand(at, day)
        some(at) => day.format(seconds, at)
        none => "NOT YET"
      },
      message,
    ])
  }

  rows
}

fn outage_row(period: Period, day: Day) -> List<Text> {
  end = period.end.map(at => "to {day.format(seconds, at)}") else "onward"
  ["{day.format(seconds, period.start)} {end}", period.reasons.join("; ")]
}

fn log_rows(log: [Written], day: Day) -> List<List<Text>> {
  var rows: List<List<Text>> = [["No.", "Time", "By", "Entry"]]
  for written in log {
    logged = written.logged
    var what = describe(logged.act)
    if written.strike is some(strike) { what.add(" (STRUCK by {strike.by}: {strike.why})") }
    rows.push(["{logged.number}", day.format(minutes, written.at), logged.by, what])
  }

  rows
}

fn describe(act: Act) -> Text {
  match act {
    :reading(HandReading { column, value }) => printable(
      if column.unit == "" {
        "{column.name} {value}"
      } else {
        "{column.name} {value} {column.unit}"
      }
    )
    :note(text) => "note: {text}"
    :closing(closing) => "closed {printable(closing.alarm)}: {closing.why}"
  }
}

// The console's text has a line to itself, since it may be long.
fn text_rows(texts: Tally, day: Day) -> List<List<Text>> {
  var rows = List<List<Text>>()
  for (description, text), repeats in texts {
    again = if repeats.count == 1 {
      ""
    } else {
      " ({repeats.count} times, the last at {day.format(seconds, repeats.last)})"
    }

    rows.push([day.format(seconds, repeats.first), "{description}{again}:"])
    rows.push(["", text])
  }

  rows
}
