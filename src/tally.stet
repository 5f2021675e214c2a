// Counts the times when the very same text came, so that a sheet lists it once.
pub data Repeats { first: Moment, last: Moment, count: Int = 0 }

// Each key is a description and the console's text.
pub type Tally = Map<(Text, Text), Repeats>

pub spec fn times_counted(tally: Tally, key: (Text, Text)) -> Int { tally.get(key)?.count else 0 }

pub fn count_in(edit tally: Tally, description: Str, text: Str, at: Moment) {
  edit repeats = tally.get_or_insert((copy description, copy text), Repeats { first: at, last: at })
  repeats.last = at
  repeats.count += 1
}
