// Sorts what the console printed into alarms, text to keep for the operator, and routine text.
// Nothing here makes a reading. That's for the answers module alone.
import ./answers { Verdict }
import ./doubts
import ./findings { Finding }
import ./interruptions { Cluster, Search, Sighting }
import ./leftovers { loses_no_text }
import ./nesting { search_all }
import ./profile { Profile, Question }
import ./shapes { Shape }
import ./untangling { could_be_arriving }

// The findings are all from text[..end]. The rest has to be sorted again along with what comes
// next. Its first `unfinished` bytes only wait for their line to end, and the others may be an
// alarm's.
pub data Sorted { findings: List<Finding>, end: Size, unfinished: Size }

// What has been waiting at the front of a text, and what may go on waiting.
pub data Waiting {
  unfinished: Size = 0,  // As the last sorting found. No alarm is looked for there again.
  overdue: Size = 0,  // An alarm in these bytes no longer waits for one that it may have landed in.
  for_line_end: Bool = false,
}

// Sorts the text of an exchange. The bytes before `asked_at` came before its question.
pub fn sort_answer(
  text: [u8],
  question: Question,
  verdict: Verdict,
  plant: Profile,
  asked_at: Size = 0,
) -> Sorted {
  // Unless it's a clean answer, each byte is held back, kept, in an interruption or routine.
  claim if verdict is not :answered(_)
      and locate_in_answer(text, question, verdict, plant, asked_at) returns located {
    result.end == located.end
      and loses_no_text(result.findings, text, located.clusters, located.end, plant)
  }

  // After a clean answer, the next question is typed at once. So an alarm that may still be
  // arriving is held back from its first byte, even if others have landed in it.
  claim if verdict is :answered(_)
      and nesting.candidates(text, plant.interruptions) is some(nested) {
    every start in nested.open_starts {
      if could_be_arriving(text, nested, question.expected(), start) { result.end <= start }
    }
  }

  located = locate_in_answer(text, question, verdict, plant, asked_at)
  kept: List<Finding> = match verdict {
    :answered(_) => []
    :ambiguous if located.end > 0 => [Finding.kept(text, 0, located.end, :ambiguous)]
    // A refusal is kept too, since its free text may have swallowed an unknown alarm.
    :refused(_) | :ambiguous | :garbled | :unfinished =>
      leftovers.to_keep(text, located.clusters, located.end, plant)
  }

  prove if verdict is not :answered(_) {
    loses_no_text(kept, text, located.clusters, located.end, plant)
  }

  with_alarms(kept, text, located)
}

fn locate_in_answer(
  text: [u8],
  question: Question,
  verdict: Verdict,
  plant: Profile,
  asked_at: Size,
) -> Located {
  known = plant.interruptions
  limit = if verdict is :answered(_) {
    answers.settled_end(text, question, known)
  } else {
    text.size
  }

  var located = locate(text, search_all(text, known), question.expected(), limit, asked_at)
  if verdict is :garbled | :unfinished {
    located.hold_whole_line(text)
    located.hold_unfinished_line(text)
  }

  if verdict is not :answered(_) {
    interruptions.mark_broken(edit located.clusters, text, known)
  }

  located
}

// Sorts text that came while no question was waiting. If `is_complete`, it holds none of it back.
pub fn sort_unasked(
  text: [u8],
  is_complete: Bool,
  plant: Profile,
  waiting: Waiting = Waiting {},
) -> Sorted {
  claim if locate_in_unasked(text, is_complete, plant, waiting) returns located {
    result.end == located.end
      and loses_no_text(result.findings, text, located.clusters, located.end, plant)
  }

  located = locate_in_unasked(text, is_complete, plant, waiting)
  with_alarms(leftovers.to_keep(text, located.clusters, located.end, plant), text, located)
}

fn locate_in_unasked(text: [u8], is_complete: Bool, plant: Profile, waiting: Waiting) -> Located {
  rest = text[waiting.unfinished..]
  var search = search_all(rest, plant.interruptions, max(waiting.overdue - waiting.unfinished, 0))
  if is_complete { search.candidates.open_starts.clear() }
  var located = locate(rest, search, [Shape.empty()], rest.size)
  located.hold_whole_line(rest)
  interruptions.mark_broken(edit located.clusters, rest, plant.interruptions)
  located.move_by(waiting.unfinished)
  if waiting.for_line_end and not is_complete { located.hold_unfinished_line(text) }
  located
}

// Sorts the last text before the connection ended. An alarm that could have gone on is unclear,
// since it may have lost the end of its id.
pub fn sort_last(text: [u8], plant: Profile, unfinished: Size = 0) -> Sorted {
  waiting = Waiting { unfinished, overdue: text.size }
  settled_end = sort_unasked(text, false, plant, waiting).end
  var sorted = sort_unasked(text, true, plant, waiting)
  doubts.doubt_end(edit sorted.findings, settled_end)
  sorted
}

// The interruptions in text[..end]. `unfinished` is as in Sorted.
data Located { clusters: List<Cluster>, end: Size, unfinished: Size = 0 }

fn Located.move_by(edit self, bytes: Size) {
  @end += bytes
  for edit cluster in @clusters {
    cluster.start += bytes
    cluster.end += bytes
  }
}

// If the text can be read as one of the expected shapes, begun no sooner than `asked_at`, that
// narrows down where the interruptions are. If it can't, everything that looks like one counts.
// Whatever follows `limit` is held back.
fn locate(
  text: [u8],
  search: Search,
  expected: [Shape],
  limit: Size,
  asked_at: Size = 0,
) -> Located {
  claim result.end <= limit

  Search { sightings, candidates } = search
  if untangling.untangle(text, candidates, expected) is some(tangle)
      and not tangle.remainders.is_empty()
      and (asked_at == 0
        or tangle.first_uncut(text, candidates) >= min(asked_at, tangle.settled_end())) {
    cuts = tangle.cuts(text, candidates)
    if not search.has_alarm_overlooked_by(cuts) {
      starts = Set.of(cuts.map(((start, _)) => start))
      widest = search.clusters(sightings.filter(each => starts.has(each.start)), text)
      end = before_overlap(min(tangle.settled_end(), limit), widest)
      real = sightings.filter(each => each.end <= end and cuts.has((each.start, each.end)))
      return Located { clusters: search.clusters(real, text), end }
    }
  }

  // The ending of the last interruption isn't taken for the start of another, until more follows.
  all = search.clusters(sightings, text)
  first_open = candidates.open_starts.first_where(
    at => not (all.last() is some(last) and last.start < at and last.end == text.size)
  )

  end = before_overlap(min(first_open else limit, limit), all)
  Located { clusters: all.filter(each => each.end <= end), end }
}

// An interruption that may still be arriving unsettles those that it overlaps, since it isn't known
// yet where one ends and the other begins.
fn before_overlap(first_open: Size, clusters: [Cluster]) -> Size {
  clusters.first_where(each => each.start < first_open < each.end)?.start else first_open
}

// Many alarms begin with a line ending. Holding back only that would cut an echo or a reply in two,
// and neither half would fit a shape.
fn Located.hold_whole_line(edit self, text: [u8]) {
  if @end == text.size { return }
  earliest = max(@clusters.last()?.end else 0, @end - shapes.max_blank_bytes)
  while @end > earliest and text[@end - 1] != '\n' { @end -= 1 }
}

// The sheet merges repeats, so the pieces of several lines could read as something else.
fn Located.hold_unfinished_line(edit self, text: [u8]) {
  earliest = @clusters.last()?.end else 0
  while @end > earliest and text[@end - 1] != '\n' {
    @end -= 1
    @unfinished += 1
  }
}

fn with_alarms(take findings: List<Finding>, text: [u8], located: Located) -> Sorted {
  claim result.end == located.end
  claim every finding in old findings { result.findings.has(finding) }

  // Of the interruptions, only those that can be nothing but chatter go unrecorded.
  claim every cluster in located.clusters {
    cluster.meanings is [:chatter] or any finding in result.findings {
      finding.start == cluster.start and finding.end == cluster.end
    }
  }

  for cluster in located.clusters {
    if Finding.alarm(text, cluster) is some(finding) { findings.push(finding) }
  }

  findings.sort_by(finding => finding.start)
  Sorted { findings, end: located.end, unfinished: located.unfinished }
}
