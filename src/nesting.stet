// Finds where an interruption could be, if others have landed inside it.
//
// "!2<17 LOW>3" may be fault 23, so the 3 can't be trusted in a reading, and 23 mustn't be lost.
import ./interruptions { Search, Sighting }
import ./profile { Interruption }
import ./shapes { Match, Shape }
import ./untangling { Candidates }

// Each interruption may be inside any that it touches, so a long run of them has many ways to
// follow. This allows for hundreds with clear edges, or about a dozen that end in digits.
const max_ways = 100_000

// Text has to be sorted however tangled it is, so there each alarm's search gives up by itself.
const max_ways_for_one_alarm = 64

// Nor is the rest of an alarm waited for once this much has come since it began.
const max_waiting_bytes = 4 * shapes.max_blank_bytes

// An interruption has printed `so_far` by the time that the text reaches `at`.
data Way { at: Size, so_far: List<u8> }

// Where the interruptions that begin at one place may end, and whether one may still be arriving.
data Endings { ends: List<Size> = [], is_open: Bool = false }

// The text is searched from its end, so whatever could be inside an interruption is already known.
type Nests { by_start: List<Endings>, ways_left: Int = max_ways }

// These include the interruptions that are in one piece. Returns none if there are too many ways.
pub fn candidates(text: [u8], known: [Interruption]) -> Candidates? {
  var nests = Nests { by_start: List.filled(text.size, Endings {}) }
  for start in reverse 0..text.size {
    for kind in known {
      _ = nests.follow(kind.shape, text, start, Way { at: start, so_far: [] })
      if nests.ways_left < 0 { return none }
    }
  }

  var found = Candidates { starts_by_end: List.filled(text.size + 1, []), open_starts: [] }
  for start, endings in nests.by_start {
    for end in endings.ends { found.starts_by_end[end].push(start) }
    if endings.is_open { found.open_starts.push(start) }
  }

  found
}

// Finds the whole interruptions and the broken alarms.
pub fn search_all(text: [u8], known: [Interruption], overdue: Size = 0) -> Search {
  add_broken_alarms(interruptions.search(text, known), text, known, overdue)
}

// Adds the alarms that other alarms may have broken into. Each has some text that no whole message
// accounts for, so alarms that just follow each other aren't taken for one.
//
// One that may still be arriving is added too, unless a message inside it ended within the first
// `overdue` bytes.
fn add_broken_alarms(
  take search: Search,
  text: [u8],
  known: [Interruption],
  overdue: Size,
) -> Search {
  from search, known

  is_covered = covered_by_plain_messages(search.sightings, text)
  var nests = Nests.of_whole_alarms(search, text.size), next_uncovered = text.size
  last_overdue = search.sightings.last_where(each => each.end <= overdue)?.start else 0
  ending_left = fixed_endings(search.sightings, text.size)
  for start in reverse 0..text.size {
    is_midway = is_covered[start] and nests.by_start[start].ends.is_empty()
    if is_midway and not (0 < ending_left[start] <= next_uncovered - start) { continue }
    if not is_covered[start] { next_uncovered = start }
    for kind in known {
      if kind.meaning is :chatter { continue }
      first = (if is_midway {
        way_from_ending(kind.shape, text[start..start + ending_left[start]], text, next_uncovered)
      } else {
        nests.first_way(kind.shape, text, start, next_uncovered)
      }) else continue

      nests.ways_left = max_ways_for_one_alarm
      for way in nests.follow(kind.shape, text, start, first) {
        if way.end <= next_uncovered { continue }
        search.sightings.push(Sighting { ..Sighting.of(kind, start, way), is_broken: true })
        search.candidates.starts_by_end[way.end].push_unique(start)
      }
    }
  }

  line_ending = last_line_ending(text, is_covered)
  for start in max(last_overdue, text.size - max_waiting_bytes)..text.size {
    if nests.by_start[start].is_open and line_ending != start {
      search.candidates.open_starts.push_unique(start)
    }
  }

  search.candidates.open_starts.sort()
  search.sightings.sort_by_int(each => each.start)
  search
}

fn Nests.of_whole_alarms(search: Search, text_size: Size) -> Nests {
  var nests = Nests { by_start: List.filled(text_size, Endings {}) }
  for each in search.sightings {
    if each.meaning is not :chatter { nests.by_start[each.start].ends.push(each.end) }
  }

  for start in search.candidates.open_starts { nests.by_start[start].is_open = true }
  nests
}

// For each byte, whether it's in a whole message that holds no alarm.
fn covered_by_plain_messages(sightings: [Sighting], text: [u8]) -> List<Bool> {
  var is_covered = List.filled(text.size, false)
  for same_start in sightings.chunks_by(each => each.start) {
    for each in same_start.sorted_by(each => each.end) {
      if each.holds_any(sightings, text) { break }
      for at in each.start..each.end { is_covered[at] = true }
    }
  }

  is_covered
}

// For each byte in the fixed ending of a whole message, how much of that ending is left.
fn fixed_endings(sightings: [Sighting], text_size: Size) -> List<Size> {
  var left = List.filled(text_size, Size(0))
  for each in sightings {
    ending = each.shape.fixed_ending() else continue
    for size in 1..=ending.size { left[each.end - size] = size }
  }

  left
}

// Where the last line of other text ends. Many alarms begin with a line ending, but that's no
// reason to hold back each one that follows a line.
fn last_line_ending(text: [u8], is_covered: [Bool]) -> Size? {
  for at in reverse 0..text.size {
    if is_covered[at] or text[at].is_space() { continue }
    return if text.get(at + 1) is some('\r' | '\n') { at + 1 } else { none }
  }

  none
}

// A whole message can be the start of a longer one if it ends in a blank, as "!2" does. The rest of
// it would come after the alarms that follow it. One with a fixed ending may only look whole, if
// that's really the start of an alarm that broke into it.
fn Nests.first_way(self, shape: Shape, text: [u8], start: Size, next_uncovered: Size) -> Way? {
  if start == next_uncovered { return Way { at: start, so_far: [] } }
  if shape.fixed_ending() is not none {
    is_rest_near = next_uncovered - start <= max_waiting_bytes
    return if is_rest_near and @is_overlapped(start) { Way { at: start, so_far: [] } } else { none }
  }

  end = try shape.longest_end(text, start)
  if end > next_uncovered or not shape.fit(text[..end], start).is_open { return none }
  if end < next_uncovered and @by_start[end].ends.is_empty() { return none }
  Way { at: next_uncovered, so_far: text[start..end] }
}

// The alarm that began in such an ending may have been broken into in turn. That shows if the next
// stray text goes on with it.
fn way_from_ending(shape: Shape, ending: [u8], text: [u8], next_uncovered: Size) -> Way? {
  next = try text.slice(next_uncovered, next_uncovered + 1)
  if not shape.may_begin_with(concat([ending, next])) { return none }
  Way { at: next_uncovered, so_far: ending }
}

// Whether an alarm begins inside the one at `start`, and goes on past its end.
fn Nests.is_overlapped(self, start: Size) -> Bool {
  end = @by_start[start].ends.min() else return false
  @by_start[start + 1..end].any(inner => inner.ends.any(inner_end => inner_end > end))
}

// Follows one shape from `start`, both through and over each later interruption, until the ways run
// out. Returns those in which it fits by going over some.
fn Nests.follow(edit self, shape: Shape, text: [u8], start: Size, take first: Way) -> List<Match> {
  if not shape.may_begin_with(text[start..start + 1]) { return [] }

  var waiting: List<Way> = [first], followed = Set<Way>(), broken = Set<Match>()
  while waiting.pop() is some(way) {
    if followed.has(way) { continue }
    followed.add(way)
    @ways_left -= 1
    if @ways_left < 0 { break }
    if way.at == text.size {
      @by_start[start].is_open = true
      continue
    }

    if way.at > start {
      if @by_start[way.at].is_open { @by_start[start].is_open = true }
      for end in @by_start[way.at].ends { waiting.push(Way { ..way, at: end }) }
    }

    next = @next_stop(way.at)
    joined = concat([way.so_far, text[way.at..next]])
    fit = shape.fit(joined, 0)
    for whole in fit.matches {
      if whole.end <= way.so_far.size { continue }
      end = way.at + whole.end - way.so_far.size
      @by_start[start].ends.push_unique(end)
      if end - start > whole.end { broken.add(Match { ..whole, end }) }
    }

    if fit.is_open { waiting.push(Way { at: next, so_far: joined }) }
  }

  broken.keys()
}

// The next place where an interruption may begin, or the end of the text. It stops sooner in a long
// stretch with none, so that a way which soon fails doesn't copy all of it.
fn Nests.next_stop(self, after: Size) -> Size {
  farthest = min(after + shapes.max_blank_bytes, @by_start.size)
  for at in after + 1..farthest {
    if @by_start[at].is_open or not @by_start[at].ends.is_empty() { return at }
  }

  farthest
}
