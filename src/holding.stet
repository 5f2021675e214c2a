// Works out how much of the end of a text to hold back, so that it's sorted along with what comes
// next. Each function returns where the held text would begin.
import ./interruptions { Cluster }
import ./shapes

// Each of these holds back all that the one before it does.
pub type Hold =
  | nothing          // No more is expected.
  | alarm            // An interruption that may still be arriving.
  | alarm_with_line  // The start of its line, too.
  | any_line         // A line that hasn't ended, even with no interruption in it.

// The ending of the last interruption isn't taken for the start of another, until more follows.
pub fn first_arriving(text: [u8], clusters: [Cluster], open_starts: [Size]) -> Size {
  open_starts.first_where(
    at => not (clusters.last() is some(last) and last.start < at and last.end == text.size)
  ) else text.size
}

// An interruption that may still be arriving unsettles those that it overlaps, since it isn't known
// yet where one ends and the other begins.
pub fn before_overlap(clusters: [Cluster], held: Size) -> Size {
  clusters.first_where(each => each.start < held < each.end)?.start else held
}

// Many alarms begin with a line ending. Holding back only that would cut an echo or a reply in two,
// and neither half would fit a shape.
pub fn Hold.before_alarms_line(self, text: [u8], clusters: [Cluster], held: Size) -> Size {
  if self is :nothing | :alarm or held == text.size { return held }
  line_start(text, max(clusters.last()?.end else 0, held - shapes.max_blank_bytes), held)
}

// The sheet merges repeats, so the pieces of several lines could read as something else.
pub fn Hold.before_unfinished_line(self, text: [u8], clusters: [Cluster], held: Size) -> Size {
  if self is :any_line { line_start(text, clusters.last()?.end else 0, held) } else { held }
}

fn line_start(text: [u8], earliest: Size, end: Size) -> Size {
  var start = end
  while start > earliest and text[start - 1] != '\n' { start -= 1 }
  start
}
