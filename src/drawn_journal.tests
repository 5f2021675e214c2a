// Journals for generated tests of the sheet. They crowd around the two midnights of 2027-11-07, a
// day of 25 hours in a zone that isn't UTC, and the machine's clock may be set either way.
import time
import unicode
import zone { Zone }
import ./day { Day }
import ./events { Entry, Event }
import ./journal { Line }
import ./read_back { as_lines, print_sheet, under }

pub const dates: [Str] = ["2027-11-06", "2027-11-07", "2027-11-08"]

pub table Landmark | text: Str {
  eve              | "2027-11-06T12:00:00-05:00"
  end_of_eve       | "2027-11-06T23:59:40-05:00"
  midnight         | "2027-11-07T00:00:00-05:00"
  first_one        | "2027-11-07T01:00:00-05:00"
  second_one       | "2027-11-07T01:00:00-06:00"
  just_past_noon   | "2027-11-07T12:00:50-06:00"
  end_of_day       | "2027-11-07T23:59:40-06:00"
  next_midnight    | "2027-11-08T00:00:00-06:00"
  years_ahead      | "2031-01-01T12:00:00-06:00"
  years_behind     | "1980-01-01T12:00:00-06:00"
}

pub fn central() -> Zone {
  zone.parse_posix("CST6CDT,M3.2.0,M11.1.0") else panic("that's a zone")
}

pub fn moment(text: Str) -> Moment { time.parse(text) else panic("that's a time") }

pub data Journal { entries: List<Entry> = [], clock: Moment = moment(Landmark.end_of_eve.text) }

pub fn Journal.set_clock(edit self, landmark: Landmark?) {
  if landmark is some(to) { @clock = moment(to.text) }
}

pub fn Journal.write(edit self, take event: Event) {
  @entries.push(Entry { at: @clock, event })
  @clock += 10s
}

pub fn Journal.printed(self, date: Str, title: Str) -> Text {
  section_of(as_lines(@entries), date, title)
}

// The real sheet, when it's printed after all three days.
pub fn whole_sheet(lines: [Line], date: Str, has_summary: Bool = false) -> Text {
  day = Day.of(time.Date.read(date) else panic("that's a date"), central())
  print_sheet(lines, day else panic("that's a day"), moment("2027-11-10T00:00:00Z"), has_summary)
}

pub fn section_of(lines: [Line], date: Str, title: Str) -> Text {
  under(title, whole_sheet(lines, date))
}

// The models use the rest, in place of the program's own Day.

pub fn table_of(rows: [List<Text>], alignments: [unicode.Align] = []) -> Text {
  if rows.is_empty() { return "none" }
  unicode.format_table(rows, alignments).trim_suffix("\n")
}

pub fn date_of(at: Moment) -> Text { central().format("%Y-%m-%d", at) }

pub fn shown_on(date: Str, at: Moment, pattern: Str = "%H:%M:%S") -> Text {
  var shown = central().format(pattern, at)
  if date_of(at) != date { shown = "{date_of(at)} {shown}" }
  if date == "2027-11-07" { shown.add(central().format(" %Z", at)) }
  shown
}
