// Finds where an interruption could be, if others have landed inside it.
//
// "!2<17 LOW>3" may be fault 23, so the 3 can't be trusted in a reading, and 23 mustn't be lost.
// To judge a reading, `candidates` tries every way. The broken_alarms module tries only the likely
// ones, to record them.
import ./profile { Interruption }
import ./shapes { Match, Shape }
import ./untangling { Candidates }

// Each interruption may be inside any that it touches, so a long run of them has many ways to
// follow. This allows for hundreds with clear edges, or about a dozen that end in digits.
const max_ways = 100_000

// An interruption has printed `so_far` by the time that the text reaches `at`.
pub data Way { at: Size, so_far: List<u8> }

pub fn Way.from(start: Size) -> Way { Way { at: start, so_far: [] } }

// Where the interruptions that begin at one place may end, and whether one may still be arriving.
pub data Endings { ends: List<Size> = [], is_open: Bool = false }

// The text is searched from its end, so whatever could be inside an interruption is already known.
pub data Nests { by_start: List<Endings> }

pub fn Nests.new(text_size: Size) -> Nests {
  Nests { by_start: List.filled(text_size, Endings {}) }
}

// These include the interruptions that are in one piece. Returns none if there are too many ways.
pub fn candidates(text: [u8], known: [Interruption]) -> Candidates? {
  var nests = Nests.new(text.size), ways_left = max_ways
  for start in reverse 0..text.size {
    for kind in known {
      _ = nests.follow(kind.shape, text, start, Way.from(start), edit ways_left)
      if ways_left < 0 { return none }
    }
  }

  var found = Candidates { starts_by_end: List.filled(text.size + 1, []), open_starts: [] }
  for start, endings in nests.by_start {
    for end in endings.ends { found.starts_by_end[end].push(start) }
    if endings.is_open { found.open_starts.push(start) }
  }

  found
}

// Follows one shape from `start`, both through and over each later interruption, and notes where it
// may end. Returns the ways in which it fits by going over some. If it has to give up, `ways_left`
// ends below zero.
pub fn Nests.follow(
  edit self,
  shape: Shape,
  text: [u8],
  start: Size,
  take first: Way,
  edit ways_left: Int,
) -> List<Match> {
  if not shape.may_begin_with(text[start..start + 1]) { return [] }

  var waiting: List<Way> = [first], followed = Set<Way>(), broken = Set<Match>()
  while waiting.pop() is some(way) {
    if followed.has(way) { continue }
    followed.add(way)
    ways_left -= 1
    if ways_left < 0 { break }
    if way.at == text.size {
      @by_start[start].is_open = true
      continue
    }

    if way.at > start {
      if @by_start[way.at].is_open { @by_start[start].is_open = true }
      for end in @by_start[way.at].ends { waiting.push(Way { ..way, at: end }) }
    }

    next = @next_stop(way.at)
    joined = concat([way.so_far, text[way.at..next]])
    fit = shape.fit(joined, 0)
    for whole in fit.matches {
      if whole.end <= way.so_far.size { continue }
      end = way.at + whole.end - way.so_far.size
      @by_start[start].ends.push_unique(end)
      if end - start > whole.end { broken.add(Match { ..whole, end }) }
    }

    if fit.is_open { waiting.push(Way { at: next, so_far: joined }) }
  }

  broken.keys()
}

// The next place where an interruption may begin, or the end of the text. It stops sooner in a long
// stretch with none, so that a way which soon fails doesn't copy all of it.
fn Nests.next_stop(self, after: Size) -> Size {
  farthest = min(after + shapes.max_blank_bytes, @by_start.size)
  for at in after + 1..farthest {
    if @by_start[at].is_open or not @by_start[at].ends.is_empty() { return at }
  }

  farthest
}
