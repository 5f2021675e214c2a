// Finds where an interruption could be, if others have landed inside it.
//
// This is only for doubting an answer. "!2<17 LOW>3" may be fault 23, so the 3 can't be trusted.
import ./profile { Interruption }
import ./shapes { Shape }
import ./untangling { Candidates }

// Each interruption may be inside any that it touches, so a long run of them has many ways to
// follow. This allows for hundreds with clear edges, or about a dozen that end in digits.
const max_ways = 100_000

// An interruption has printed `so_far` by the time that the text reaches `at`.
data Way { at: Size, so_far: List<u8> }

// Where the interruptions that begin at one place may end, and whether one may still be arriving.
data Endings { ends: List<Size> = [], is_open: Bool = false }

// The text is searched from its end, so whatever could be inside an interruption is already known.
type Nests { by_start: List<Endings>, ways_followed: Int = 0 }

// These include the interruptions that are in one piece. Returns none if there are too many ways.
pub fn candidates(text: [u8], known: [Interruption]) -> Candidates? {
  var nests = Nests { by_start: List.filled(text.size, Endings {}) }
  for start in reverse 0..text.size {
    for kind in known {
      if not nests.follow(kind.shape, text, start) { return none }
    }
  }

  var found = Candidates { starts_by_end: List.filled(text.size + 1, []), open_starts: [] }
  for start, endings in nests.by_start {
    for end in endings.ends { found.starts_by_end[end].push(start) }
    if endings.is_open { found.open_starts.push(start) }
  }

  found
}

// Follows one shape from `start`, both through and over each later interruption. Returns false if
// it gave up.
fn Nests.follow(edit self, shape: Shape, text: [u8], start: Size) -> Bool {
  if not shape.may_begin_with(text[start..start + 1]) { return true }

  var waiting: List<Way> = [Way { at: start, so_far: [] }], followed = Set<Way>()
  while waiting.pop() is some(way) {
    if followed.has(way) { continue }
    followed.add(way)
    @ways_followed += 1
    if @ways_followed > max_ways { return false }
    if way.at == text.size {
      @by_start[start].is_open = true
      continue
    }

    if way.at > start {
      if @by_start[way.at].is_open { @by_start[start].is_open = true }
      for end in @by_start[way.at].ends { waiting.push(Way { ..way, at: end }) }
    }

    next = @next_start(way.at)
    joined = concat([way.so_far, text[way.at..next]])
    fit = shape.fit(joined, 0)
    for whole in fit.matches {
      added = whole.end - way.so_far.size
      if added > 0 { @by_start[start].ends.push_unique(way.at + added) }
    }

    if fit.is_open { waiting.push(Way { at: next, so_far: joined }) }
  }

  true
}

// The next place where an interruption may begin, or the end of the text.
fn Nests.next_start(self, after: Size) -> Size {
  for at in after + 1..@by_start.size {
    if @by_start[at].is_open or not @by_start[at].ends.is_empty() { return at }
  }

  @by_start.size
}
