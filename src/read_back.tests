// Reads a journal back for every test, as its lines or as a day's sheet.
import ./day { Day }
import ./events { Entry }
import ./history { at, the_day }
import ./journal { Line }
import ./layout
import ./sheet { Sheet }

pub fn lines_in(folder: Path) -> List<Line> {
  var lines = List<Line>()
  journal.each_line(folder, line => lines.push(line))
  lines
}

pub fn as_lines(entries: [Entry]) -> List<Line> { entries.map(entry => Line.entry(entry)) }

pub fn print_sheet(lines: [Line], day: Day, now: Moment, has_summary: Bool = false) -> Text {
  var daily = Sheet.new(day)
  for line in lines { daily.add(line) }
  layout.text_of(daily.contents(now), has_summary)
}

// The sheet for history's own day, printed when that's over.
pub fn sheet_of(lines: [Line]) -> Text { print_sheet(lines, the_day(), at("2027-01-08 00:00")) }

// The body of the sheet's section whose title begins so.
pub fn under(title: Str, text: Str) -> Text {
  (_, some(from_title)) = text.cut_text("\n\n{title}") else panic("the sheet has that section")
  (_, some(body)) = from_title.cut_text("\n\n").0.cut('\n') else panic("a section has a body")
  body.trim_suffix("\n")
}
