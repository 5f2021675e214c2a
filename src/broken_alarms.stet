// Finds the *broken* alarms, which fit their shape once other alarms inside them are taken out.
//
// Each has some *stray* text, which no whole message accounts for, so alarms that just follow each
// other aren't taken for one. `first_way` lists the four kinds that are looked for.
import ./interruptions { Search, Sighting }
import ./nesting { Nests, Way }
import ./profile { Interruption }
import ./shapes { Shape }

// Text has to be sorted however tangled it is, so each alarm's search gives up by itself.
const max_ways_for_one_alarm = 64

// Nor is the rest of an alarm waited for once this much has come since it began.
const max_waiting_bytes = 4 * shapes.max_blank_bytes

// What the first byte of a broken alarm looks like.
type Place =
  | stray
  | start_of_alarm
  | fixed_ending(left: Size)  // It's in that of a whole message, with this many bytes left.

// Where a broken alarm may begin, and the first stray byte from there on, or the end of the text.
data Suspect { start: Size, place: Place, next_stray: Size }

// Finds the whole interruptions and the broken alarms.
pub fn search_all(text: [u8], known: [Interruption], overdue: Size = 0) -> Search {
  add_to(interruptions.search(text, known), text, known, overdue)
}

// One that may still be arriving is added too, unless a message inside it ended within the first
// `overdue` bytes.
pub fn add_to(take search: Search, text: [u8], known: [Interruption], overdue: Size = 0) -> Search {
  from search, known

  is_stray = stray_bytes(search.sightings, text)
  last_overdue = search.sightings.last_where(each => each.end <= overdue)?.start else 0
  var nests = whole_alarms(search, text.size)
  for suspect in suspects(search.sightings, nests, is_stray) {
    for kind in known {
      if kind.meaning is :chatter { continue }
      first = first_way(kind.shape, suspect, text, nests) else continue
      var ways_left = max_ways_for_one_alarm
      for way in nests.follow(kind.shape, text, suspect.start, first, edit ways_left) {
        if way.end <= suspect.next_stray { continue }
        search.sightings.push(Sighting { ..Sighting.of(kind, suspect.start, way), is_broken: true })
        search.candidates.starts_by_end[way.end].push_unique(suspect.start)
      }
    }
  }

  for start in still_arriving(nests, text, is_stray, last_overdue) {
    search.candidates.open_starts.push_unique(start)
  }

  search.candidates.open_starts.sort()
  search.sightings.sort_by_int(each => each.start)
  search
}

// Where to take up a broken alarm of this shape, if one may begin here.
fn first_way(shape: Shape, suspect: Suspect, text: [u8], nests: Nests) -> Way? {
  match suspect.place {
    :stray => Way.from(suspect.start)  // As "<3 L" is in "<3 L<4 OK>OW>".
    :start_of_alarm if shape.fixed_ending() is none => way_past_blank(shape, suspect, text, nests)
    :start_of_alarm => way_past_borrowed_ending(suspect, nests)
    :fixed_ending(left) => way_from_lent_ending(shape, suspect, text, left)
  }
}

// An alarm that ends in a blank may only look whole, as "!2" does in "!2<4 OK>3". The rest of it
// would come after the alarms that follow it.
fn way_past_blank(shape: Shape, suspect: Suspect, text: [u8], nests: Nests) -> Way? {
  Suspect { start, next_stray, .. } = suspect
  end = try shape.longest_end(text, start)
  if end > next_stray or not shape.fit(text[..end], start).is_open { return none }
  if end < next_stray and nests.by_start[end].ends.is_empty() { return none }
  Way { at: next_stray, so_far: text[start..end] }
}

// So may one with a fixed ending, if that's really the start of an alarm that broke into it, as the
// second line ending is in "\n<3 LOW>\n<4 OK>\n\n".
fn way_past_borrowed_ending(suspect: Suspect, nests: Nests) -> Way? {
  Suspect { start, next_stray, .. } = suspect
  if next_stray - start > max_waiting_bytes { return none }
  end = try nests.by_start[start].ends.min()
  is_overlapped =
    nests.by_start[start + 1..end].any(inner => inner.ends.any(inner_end => inner_end > end))
  if is_overlapped { Way.from(start) } else { none }
}

// The alarm that began in such an ending may have been broken into in turn. That shows if the next
// stray text goes on with it.
fn way_from_lent_ending(shape: Shape, suspect: Suspect, text: [u8], size: Size) -> Way? {
  Suspect { start, next_stray, .. } = suspect
  ending = text[start..start + size]
  next = try text.slice(next_stray, next_stray + 1)
  if not shape.may_begin_with(concat([ending, next])) { return none }
  Way { at: next_stray, so_far: ending }
}

// The last comes first, so that whatever could be inside an alarm is already known.
fn suspects(sightings: [Sighting], nests: Nests, is_stray: [Bool]) -> List<Suspect> {
  ending_left = fixed_endings(sightings, is_stray.size)
  var found = List<Suspect>(), next_stray = is_stray.size
  for start in reverse 0..is_stray.size {
    if is_stray[start] {
      next_stray = start
      found.push(Suspect { start, place: :stray, next_stray })
    } else if not nests.by_start[start].ends.is_empty() {
      found.push(Suspect { start, place: :start_of_alarm, next_stray })
    } else if 0 < ending_left[start] <= next_stray - start {
      found.push(Suspect { start, place: :fixed_ending(ending_left[start]), next_stray })
    }
  }

  found
}

fn whole_alarms(search: Search, text_size: Size) -> Nests {
  var nests = Nests.new(text_size)
  for each in search.sightings {
    if each.meaning is not :chatter { nests.by_start[each.start].ends.push(each.end) }
  }

  for start in search.candidates.open_starts { nests.by_start[start].is_open = true }
  nests
}

// A byte is stray unless it's in a whole message that holds no alarm.
fn stray_bytes(sightings: [Sighting], text: [u8]) -> List<Bool> {
  var is_stray = List.filled(text.size, true)
  for same_start in sightings.chunks_by(each => each.start) {
    for each in same_start.sorted_by(each => each.end) {
      if each.holds_alarm(sightings, text) { break }
      for at in each.start..each.end { is_stray[at] = false }
    }
  }

  is_stray
}

// For each byte in the fixed ending of a whole message, how much of that ending is left.
fn fixed_endings(sightings: [Sighting], text_size: Size) -> List<Size> {
  var left = List.filled(text_size, Size(0))
  for each in sightings {
    ending = each.shape.fixed_ending() else continue
    for size in 1..=ending.size { left[each.end - size] = size }
  }

  left
}

// The starts of the alarms that are worth waiting for, from `earliest` on.
fn still_arriving(nests: Nests, text: [u8], is_stray: [Bool], earliest: Size) -> List<Size> {
  line_ending = last_line_ending(text, is_stray)
  var starts = List<Size>()
  for start in max(earliest, text.size - max_waiting_bytes)..text.size {
    if nests.by_start[start].is_open and line_ending != start { starts.push(start) }
  }

  starts
}

// Where the last line of stray text ends. Many alarms begin with a line ending, but that's no
// reason to hold back each one that follows a line.
fn last_line_ending(text: [u8], is_stray: [Bool]) -> Size? {
  for at in reverse 0..text.size {
    if not is_stray[at] or text[at].is_space() { continue }
    return if text.get(at + 1) is some('\r' | '\n') { at + 1 } else { none }
  }

  none
}
