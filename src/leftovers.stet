// Goes through the text that's outside the interruptions. It drops what's routine, and keeps the
// rest just as the console printed it, along with any interruption inside it.
import ./events { WhyKept }
import ./findings { Finding }
import ./interruptions { Cluster }
import ./printable { printable }
import ./profile { Profile }
import ./shapes { longest_end_of_any }

// Whether each byte before `end` is kept, is in an interruption, or is routine.
pub spec fn loses_no_text(
  findings: [Finding],
  text: [u8],
  clusters: [Cluster],
  end: Size,
  plant: Profile,
) -> Bool {
  places = places_outside(clusters, end)
  leftovers = bytes_at(places, text)
  every index, place in places {
    is_kept(findings, text, place) or is_routine(leftovers, index, plant)
  }
}

spec fn is_kept(findings: [Finding], text: [u8], place: Int) -> Bool {
  any finding in findings {
    finding.start <= place < finding.end and is_whole(finding, text)
  }
}

spec fn is_whole(finding: Finding, text: [u8]) -> Bool {
  finding.start <= finding.end <= text.size
    and finding.event is :kept(kept)
    and kept.text == printable(text[finding.start..finding.end])
}

// Whether this byte is in a whole echo, prompt or marker's reply.
spec fn is_routine(leftovers: [u8], index: Int, plant: Profile) -> Bool {
  any start in 0..leftovers.size {
    longest_end_of_any(plant.routine, leftovers, start) is some(end) and start <= index < end
  }
}

spec fn is_inside(clusters: [Cluster], place: Int) -> Bool {
  any cluster in clusters { cluster.start <= place < cluster.end }
}

// Returns what's kept of text[..end].
pub fn to_keep(text: [u8], clusters: [Cluster], end: Size, plant: Profile) -> List<Finding> {
  claim loses_no_text(result, text, clusters, end, plant)

  places = places_outside(clusters, end)
  leftovers = bytes_at(places, text)
  var findings = List<Finding>(), at = 0
  while at < leftovers.size {
    invariant every index, place in places {
      index >= at or is_kept(findings, text, place) or is_routine(leftovers, index, plant)
    }

    if longest_end_of_any(plant.routine, leftovers, at) is some(routine_end) {
      at = routine_end
      continue
    }

    (kept_end, why) = match longest_end_of_any(plant.replies, leftovers, at) {
      some(reply_end) => (reply_end, WhyKept.unused_reply)
      none => (end_of_unknown_lines(leftovers, at, plant), WhyKept.unknown)
    }

    findings.push(Finding.kept(text, places[at], places[kept_end - 1] + 1, why))
    at = kept_end
  }

  findings
}

fn bytes_at(places: [Size], text: [u8]) -> List<u8> { places.map(place => text[place]) }

fn places_outside(clusters: [Cluster], end: Size) -> List<Size> {
  claim every place in 0..end { result.has(place) or is_inside(clusters, place) }
  claim result.is_sorted() and result.all(place => place < end)

  var places = List<Size>(), next = 0
  for place in 0..end {
    if clusters.get(next) is some(cluster) and cluster.start <= place < cluster.end {
      if place + 1 == cluster.end { next += 1 }
    } else {
      places.push(place)
    }
  }

  places
}

fn end_of_unknown_lines(text: [u8], start: Size, plant: Profile) -> Size {
  for end in start + 1..text.size {
    if text[end - 1] != '\n' { continue }
    if longest_end_of_any(plant.routine, text, end) is not none
        or longest_end_of_any(plant.replies, text, end) is not none {
      return end
    }
  }

  text.size
}
