// Decides where the interruptions in a text are, as far as the first that may still be arriving.
import ./broken_alarms
import ./holding { Hold }
import ./interruptions { Cluster, Search }
import ./profile { Interruption, Question }
import ./shapes { Shape }
import ./untangling

// The interruptions in text[..end].
pub data Located { clusters: List<Cluster>, end: Size }

// What the console should have printed, apart from interruptions, beginning no sooner than `since`.
pub data Expected { shapes: List<Shape>, since: Size }

pub fn Expected.answer(question: Question, asked_at: Size) -> Expected {
  Expected { shapes: question.expected(), since: asked_at }
}

pub fn Expected.silence() -> Expected { Expected { shapes: [Shape.empty()], since: 0 } }

pub fn in_clean_answer(
  text: [u8],
  known: [Interruption],
  expected: Expected,
  settled_end: Size,
) -> Located {
  claim result.end <= settled_end

  locate(text, broken_alarms.search_all(text, known), expected, settled_end)
}

// The first `unfinished` bytes have been searched before, and are skipped. An alarm in the first
// `overdue` bytes no longer waits for one that it may have landed in.
pub fn in_other_text(
  text: [u8],
  known: [Interruption],
  expected: Expected,
  hold: Hold,
  unfinished: Size = 0,
  overdue: Size = 0,
) -> Located {
  rest = text[unfinished..]
  var search = broken_alarms.search_all(rest, known, max(overdue - unfinished, 0))
  if hold is :nothing { search.candidates.open_starts.clear() }

  var located = locate(rest, search, expected, rest.size)
  located.end = hold.before_alarms_line(rest, located.clusters, located.end)
  interruptions.mark_fragments(edit located.clusters, rest, known)
  located.move_by(unfinished)
  located
}

fn Located.move_by(edit self, bytes: Size) {
  @end += bytes
  for edit cluster in @clusters {
    cluster.start += bytes
    cluster.end += bytes
  }
}

// Whatever follows `limit` is held back.
fn locate(text: [u8], search: Search, expected: Expected, limit: Size) -> Located {
  claim result.end <= limit

  narrowed(text, search, expected, limit) else everywhere(text, search, limit)
}

// If the text can be read as what's expected, that narrows down where the interruptions are.
fn narrowed(text: [u8], search: Search, expected: Expected, limit: Size) -> Located? {
  Search { sightings, candidates } = search
  tangle = try untangling.untangle(text, candidates, expected.shapes)
  if tangle.remainders.is_empty() { return none }

  cuts = tangle.cuts(text, candidates)
  if untangling.has_uncut_before(cuts, min(expected.since, tangle.settled_end())) { return none }
  if search.has_alarm_overlooked_by(cuts) { return none }

  starts = Set.of(cuts.map(((start, _)) => start))
  widest = search.clusters(sightings.filter(each => starts.has(each.start)), text)
  end = holding.before_overlap(widest, min(tangle.settled_end(), limit))
  real = sightings.filter(each => each.end <= end and cuts.has((each.start, each.end)))
  Located { clusters: search.clusters(real, text), end }
}

// Otherwise, everything that looks like one counts.
fn everywhere(text: [u8], search: Search, limit: Size) -> Located {
  all = search.clusters(search.sightings, text)
  arriving = holding.first_arriving(text, all, search.candidates.open_starts)
  end = holding.before_overlap(all, min(arriving, limit))
  Located { clusters: all.filter(each => each.end <= end), end }
}
