// Sorts what the console printed into alarms, text to keep for the operator, and routine text.
// Nothing here makes a reading. That's for the answers module alone.
import ./answers { Verdict }
import ./events { AlarmMessage, Event, KeptText, UnclearAlarm, WhyKept }
import ./interruptions { Cluster, Search, Sighting }
import ./printable { printable }
import ./profile { Meaning, Profile, Question }
import ./shapes { Shape }
import ./untangling

// `start` is where in the text the event began.
pub data Finding { start: Size, event: Event }

// The findings are all from text[..end]. The rest may be the start of an alarm, so it has to be
// sorted again along with what comes next.
pub data Sorted { findings: List<Finding>, end: Size }

// Sorts the text that came after a question.
pub fn sort_answer(text: [u8], question: Question, verdict: Verdict, plant: Profile) -> Sorted {
  var located = locate(text, interruptions.search(text, plant.interruptions), question.expected())
  if verdict is :garbled | :unfinished { located.hold_whole_line(text) }
  kept: List<Finding> = match verdict {
    :answered(_) => []
    :ambiguous if located.end > 0 => [keep(text, 0, located.end, :ambiguous)]
    // A refusal is kept too, since its free text may have swallowed an unknown alarm.
    :refused(_) | :ambiguous | :garbled | :unfinished => sort_leftovers(text, located, plant)
  }

  with_alarms(kept, text, located)
}

// Sorts text that came while no question was waiting. If `is_complete`, it holds none of it back.
pub fn sort_unasked(text: [u8], is_complete: Bool, plant: Profile) -> Sorted {
  var search = interruptions.search(text, plant.interruptions)
  if is_complete { search.candidates.open_starts.clear() }
  var located = locate(text, search, [Shape.empty()])
  located.hold_whole_line(text)
  with_alarms(sort_leftovers(text, located, plant), text, located)
}

// Sorts the last text before the connection ended. An alarm that could have gone on is unclear,
// since it may have lost the end of its id.
pub fn sort_last(text: [u8], plant: Profile) -> Sorted {
  settled_end = sort_unasked(text, false, plant).end
  var sorted = sort_unasked(text, true, plant)
  for edit finding in sorted.findings {
    if finding.start >= settled_end { finding.doubt("the start of a longer message") }
  }

  sorted
}

// This is for a text that may begin in the middle of a message. An alarm that begins it with an id
// is unclear, since it may have lost the start of that.
pub fn Sorted.doubt_start(edit self, text: [u8], plant: Profile) {
  exposed =
    plant.interruptions.map(kind => copy kind.shape).filter(shape => shape.begins_with_field())
  if longest_end(exposed, text, 0) is none { return }
  for edit finding in @findings {
    if finding.start == 0 { finding.doubt("the end of a longer message") }
  }
}

fn Finding.doubt(edit self, alternative: Str) {
  (meaning, text) = match @event {
    :raised(message) => (Meaning.raised(message.alarm), copy message.text)
    :cleared(message) => (Meaning.cleared(message.alarm), copy message.text)
    else => return
  }

  @event = :unclear_alarm(UnclearAlarm { could_be: [describe(meaning), alternative], text })
}

// The interruptions in text[..end].
data Located { clusters: List<Cluster>, end: Size }

// If the text can be read as one of the expected shapes, that narrows down where the interruptions
// are. If it can't, everything that looks like one counts.
fn locate(text: [u8], search: Search, expected: [Shape]) -> Located {
  Search { sightings, candidates } = search
  if untangling.untangle(text, candidates, expected) is some(tangle)
      and not tangle.remainders.is_empty() {
    cuts = tangle.cuts(text, candidates)
    starts = Set.of(cuts.map(((start, _)) => start))
    widest = interruptions.clusters(sightings.filter(each => starts.has(each.start)))
    end = before_overlap(tangle.settled_end(), widest)
    real = sightings.filter(each => each.end <= end and cuts.has((each.start, each.end)))
    return Located { clusters: interruptions.clusters(real), end }
  }

  // The ending of the last interruption isn't taken for the start of another, until more follows.
  all = interruptions.clusters(sightings)
  first_open = candidates.open_starts.first_where(
    at => not (all.last() is some(last) and last.start < at and last.end == text.size)
  )

  end = before_overlap(first_open else text.size, all)
  Located { clusters: all.filter(each => each.end <= end), end }
}

// An interruption that may still be arriving unsettles those that it overlaps, since it isn't known
// yet where one ends and the other begins.
fn before_overlap(first_open: Size, clusters: [Cluster]) -> Size {
  clusters.first_where(each => each.start < first_open < each.end)?.start else first_open
}

// Many alarms begin with a line ending. Holding back only that would cut an echo or a reply in two,
// and neither half would fit a shape.
fn Located.hold_whole_line(edit self, text: [u8]) {
  if @end == text.size { return }
  earliest = max(@clusters.last()?.end else 0, @end - shapes.max_blank_bytes)
  while @end > earliest and text[@end - 1] != '\n' { @end -= 1 }
}

fn with_alarms(take findings: List<Finding>, text: [u8], located: Located) -> Sorted {
  for cluster in located.clusters {
    if alarm_event(cluster.meanings, printable(text[cluster.start..cluster.end].trim()))
        is some(event) {
      findings.push(Finding { start: cluster.start, event })
    }
  }

  findings.sort_by(finding => finding.start)
  Sorted { findings, end: located.end }
}

fn alarm_event(meanings: [Meaning], text: Str) -> Event? {
  // An alarm is cleared only by a message that can mean nothing else.
  claim if result is some(:cleared(message)) {
    meanings is [:cleared(alarm)] and alarm == message.alarm
  }

  claim (result is none) == (meanings is [:chatter])

  match meanings {
    [:raised(alarm)] => :raised(AlarmMessage { alarm, text })
    [:cleared(alarm)] => :cleared(AlarmMessage { alarm, text })
    [:chatter] => none
    else => :unclear_alarm(UnclearAlarm { could_be: meanings.map(describe), text })
  }
}

fn describe(meaning: Meaning) -> Text {
  match meaning {
    :raised(alarm) => "{alarm} raised"
    :cleared(alarm) => "{alarm} cleared"
    :chatter => "chatter"
  }
}

// Goes through what's outside the interruptions. It drops routine text, and keeps the rest just as
// the console printed it, along with any interruption inside it.
fn sort_leftovers(text: [u8], located: Located, plant: Profile) -> List<Finding> {
  places = places_outside(located)
  leftovers = places.map(place => text[place])
  var findings = List<Finding>(), at = 0
  while at < leftovers.size {
    if longest_end(plant.routine, leftovers, at) is some(end) {
      at = end
      continue
    }

    (end, why) = match longest_end(plant.replies, leftovers, at) {
      some(reply_end) => (reply_end, WhyKept.unused_reply)
      none => (end_of_unknown_lines(leftovers, at, plant), WhyKept.unknown)
    }

    findings.push(keep(text, places[at], places[end - 1] + 1, why))
    at = end
  }

  findings
}

fn places_outside(located: Located) -> List<Size> {
  var places = List<Size>(), from = 0
  for cluster in located.clusters {
    for place in from..cluster.start { places.push(place) }
    from = cluster.end
  }

  for place in from..located.end { places.push(place) }
  places
}

// An empty match, as of a console's missing echo, doesn't count.
fn longest_end(known: [Shape], text: [u8], start: Size) -> Size? {
  known.filter_map(shape => shape.longest_end(text, start)).filter(end => end > start).max()
}

fn end_of_unknown_lines(text: [u8], start: Size, plant: Profile) -> Size {
  for end in start + 1..text.size {
    if text[end - 1] != '\n' { continue }
    if longest_end(plant.routine, text, end) is not none
        or longest_end(plant.replies, text, end) is not none {
      return end
    }
  }

  text.size
}

fn keep(text: [u8], start: Size, end: Size, why: WhyKept) -> Finding {
  Finding { start, event: :kept(KeptText { why, text: printable(text[start..end]) }) }
}
