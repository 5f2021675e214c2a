// A plain model of how a sheet lists texts, for the tests of kept text and of unclear messages.
import ./drawn_journal { shown_on, table_of }

// Few enough to repeat, and so alike that any shortening or tidying would make two into one.
pub type Wording =
  | plain
  | lower_case
  | spaced
  | other_digit
  | long
  | long_other_end
  | long_other_start

pub fn Wording.written(self) -> Text {
  filler = `4 °C \x1b\r\n`.repeat(400)
  match self {
    :plain => "PAPER 7"
    :lower_case => "paper 7"
    :spaced => " PAPER 7"
    :other_digit => "PAPER 8"
    :long => "1{filler}1"
    :long_other_end => "1{filler}2"
    :long_other_start => "2{filler}1"
  }
}

pub data Noted { at: Moment, description: Text, text: Text }

pub fn model_of_texts(that_day: [Noted], date: Str) -> Text {
  var rows = List<List<Text>>()
  for index, noted in that_day {
    if that_day[..index].any(other => other.repeats(noted)) { continue }
    same = that_day.filter(other => other.repeats(noted))
    last = shown_on(date, same[same.size - 1].at)
    again = if same.size > 1 { " ({same.size} times, the last at {last})" } else { "" }
    rows.push([shown_on(date, noted.at), "{noted.description}{again}:"])
    rows.push(["", noted.text])
  }

  table_of(rows)
}

fn Noted.repeats(self, other: Noted) -> Bool {
  @description == other.description and @text == other.text
}
