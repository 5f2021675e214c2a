// Finds the places in a text where an alarm or chatter could be, and works out what each one says.
import ./printable { printable }
import ./profile { Interruption, Meaning }
import ./shapes { Fit, Match, Shape }
import ./untangling { Candidates }

// One way in which an interruption's shape fits. Here an alarm's name includes its id.
pub data Sighting {
  start: Size,
  end: Size,
  meaning: Meaning,
  shape: read Shape,
  fixed_size: Int,
  is_broken: Bool = false,  // The shape fits once some alarms inside it are taken out.
}

pub fn Sighting.of(kind: Interruption, start: Size, way: Match) -> Sighting {
  from kind

  meaning = with_id(kind.meaning, way.field)
  Sighting { start, end: way.end, meaning, shape: kind.shape, fixed_size: kind.shape.fixed_size() }
}

// The sightings are in order of their starts.
pub data Search { sightings: List<Sighting>, candidates: Candidates }

spec fn is_listed(fit: Fit, start: Size, candidates: Candidates) -> Bool {
  (not fit.is_open or candidates.open_starts.has(start))
    and every way in fit.matches { has_start(candidates.starts_by_end, way.end, start) }
}

spec fn has_start(starts_by_end: [List<Size>], end: Int, start: Size) -> Bool {
  0 <= end < starts_by_end.size and starts_by_end[end].has(start)
}

pub fn search(text: [u8], known: [Interruption]) -> Search {
  // No place is missed where a known shape fits, or may still be arriving.
  claim every start in 0..text.size {
    every kind in known {
      is_listed(kind.shape.fit(text, start), start, result.candidates)
    }
  }

  var sightings = List<Sighting>()
  var candidates = Candidates { starts_by_end: List.filled(text.size + 1, []), open_starts: [] }
  for start in 0..text.size {
    for kind in known {
      invariant every earlier in 0..start {
        every other in known {
          is_listed(other.shape.fit(text, earlier), earlier, candidates)
        }
      }

      fit = kind.shape.fit(text, start)
      add_candidates(fit, start, edit candidates)
      for way in fit.matches { sightings.push(Sighting.of(kind, start, way)) }
    }
  }

  Search { sightings, candidates }
}

fn add_candidates(fit: Fit, start: Size, edit candidates: Candidates) {
  claim is_listed(fit, start, candidates)
  claim every other: Fit, at: Size {
    if is_listed(other, at, old candidates) { is_listed(other, at, candidates) }
  }

  if fit.is_open and candidates.open_starts.last() != start { candidates.open_starts.push(start) }
  for way in fit.matches { candidates.starts_by_end[way.end].push_unique(start) }
}

fn with_id(meaning: Meaning, id: [u8]) -> Meaning {
  suffix = if id.is_empty() { "" } else { " {printable(id.trim())}" }
  match meaning {
    :raised(name) => :raised("{name}{suffix}")
    :cleared(name) => :cleared("{name}{suffix}")
    :chatter => :chatter
  }
}

// Whether `inner` is an alarm message of its own inside this one. It isn't if this one's shape
// spells it out, as "CLEARED ALARM 17" does "ALARM 17".
fn Sighting.holds(self, inner: Sighting, text: [u8]) -> Bool {
  if inner.meaning is :chatter or inner.start < @start or inner.end > @end { return false }
  (before, after) = (text[@start..inner.start], text[inner.end..@end])
  if before.is_empty() and after.is_empty() { return false }
  @is_broken
    or @shape.has_free_text_at(text[@start..@end], inner.start - @start)
    or @shape.has_free_text_at(text[@start..@end], inner.end - 1 - @start)
    or (not before.is_empty() and not after.is_empty() and @shape.fits(concat([before, after])))
}

pub fn Sighting.holds_alarm(self, all: [Sighting], text: [u8]) -> Bool {
  starting_in(all, @start, @end).any(inner => @holds(inner, text))
}

// Only such an alarm can be a second message. "[17 TANK [2] LOW]" holds "[17 TANK [2]", but that's
// the same one with an earlier end.
fn Sighting.holds_alarm_past_its_start(self, all: [Sighting], text: [u8]) -> Bool {
  starting_in(all, @start + 1, @end).any(inner => @holds(inner, text))
}

fn starting_in(all: [Sighting], start: Size, end: Size) -> [Sighting] {
  first = all.partition_point(each => each.start < start)
  all[first..all.partition_point(each => each.start < end)]
}

// Whether a tangle's cuts overlook a broken alarm, by taking out just its start, as part of another
// message. In "[1 LOW] !F[2 LOW]23", that would leave the 23 for a reading.
pub fn Search.has_alarm_overlooked_by(self, cuts: Set<(Size, Size)>) -> Bool {
  @sightings.any(alarm => {
    if not alarm.is_broken or cuts.has((alarm.start, alarm.end)) { return false }
    for end in alarm.start + 1..alarm.end {
      starts = @candidates.starts_by_end[end]
      if starts.any(start => start < alarm.start and cuts.has((start, end))) { return true }
    }

    false
  })
}

// A stretch of text that's covered by overlapping sightings, and all that it may mean.
pub data Cluster {
  start: Size,
  end: Size,
  meanings: List<Meaning>,
  may_be_several: Bool,           // It may be two messages or more, which may mean the same.
  may_be_fragment: Bool = false,  // It may be only a part of a message, with another meaning.
}

// `sightings` are some or all of the search's. Where one of them holds an alarm, nothing there can
// be ruled out, so the search's others count too.
pub fn Search.clusters(self, sightings: [Sighting], text: [u8]) -> List<Cluster> {
  var found = List<Cluster>(), first = 0
  while first < sightings.size {
    start = sightings[first].start
    var end = sightings[first].end, next = first + 1
    while next < sightings.size and sightings[next].start < end {
      end = max(end, sightings[next].end)
      next += 1
    }

    rivals = sightings[first..next]
    meanings = if rivals.any(rival => rival.holds_alarm(@sightings, text)) {
      meanings_of(starting_in(@sightings, start, end).filter(each => each.end <= end), text)
    } else {
      meanings_of(rivals, text)
    }

    may_be_several = rivals.any(rival => rival.holds_alarm_past_its_start(@sightings, text))
      or not rivals.any(rival => (rival.start, rival.end) == (start, end))
      or (meanings.size > 1 and has_two_alarms_apart(rivals))
    found.push(Cluster { start, end, meanings, may_be_several })
    first = next
  }

  found
}

// Two alarms can pass for one that holds neither, as "F1" and "F2" do for "F{id:word}".
fn has_two_alarms_apart(rivals: [Sighting]) -> Bool {
  alarms = rivals.filter(rival => rival.meaning is not :chatter)
  first_end = alarms.map(alarm => alarm.end).min() else return false
  alarms.any(alarm => alarm.start >= first_end)
}

fn meanings_of(rivals: [Sighting], text: [u8]) -> List<Meaning> {
  most_fixed = rivals.map(rival => rival.fixed_size).max()
  var meanings = Set<Meaning>()
  for sighting in rivals {
    if meanings.has(sighting.meaning) { continue }
    if most_fixed == sighting.fixed_size or not sighting.is_overruled(rivals, text) {
      meanings.add(sighting.meaning)
    }
  }

  meanings.keys()
}

// The more exact shape wins where two fit the same text, as "ALARM 17 CLEARED" does over
// "ALARM 17 {text}". It also wins where it spells out another message about the same alarm, as
// "CLEARED ALARM 17" does "ALARM 17", unless that could be one of two messages side by side. It
// never wins over a message that holds an alarm, since its "CLEARED" may be that alarm's.
fn Sighting.is_overruled(self, rivals: [Sighting], text: [u8]) -> Bool {
  if @holds_alarm(rivals, text) { return false }
  has_neighbor = rivals.any(rival => rival.end <= @start or rival.start >= @end)
  rivals.any(rival => {
    if rival.fixed_size <= @fixed_size or @start < rival.start or @end > rival.end { return false }
    (@start, @end) == (rival.start, rival.end)
      or (not has_neighbor
        and are_same_alarm(@meaning, rival.meaning)
        and not rival.holds(self, text))
  })
}

fn are_same_alarm(a: Meaning, b: Meaning) -> Bool {
  (:raised(one) | :cleared(one), :raised(other) | :cleared(other)) = (a, b) else return false
  one == other
}

// Where interruptions touch, one may have landed in another and cut off part of its id. That shows
// if a cluster would mean something else with the bytes on each side of the whole run.
pub fn mark_fragments(edit found: [Cluster], text: [u8], known: [Interruption]) {
  var first = 0
  while first < found.size {
    var last = first
    while last + 1 < found.size and found[last + 1].start == found[last].end { last += 1 }
    if last > first {
      before = text[..found[first].start].last_items(1)
      after = text[found[last].end..].first_items(1)
      for edit cluster in found[first..=last] {
        joined = concat([before, text[cluster.start..cluster.end], after])
        cluster.may_be_fragment = search(joined, known).sightings.any(
          wider => wider.end - wider.start > cluster.end - cluster.start
            and not cluster.meanings.has(wider.meaning)
        )
      }
    }

    first = last + 1
  }
}
