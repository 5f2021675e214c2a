// Takes the interruptions out of what the console printed, in every way that it can be done.
//
// An interruption is an alarm or some other message that may land anywhere. What's left when some
// of them are taken out is a *remainder*. One of the remainders is the console's real answer, so
// the answer is known only when there's just one.
import ./shapes { Shape }

// Each interruption that has no clear edge multiplies the remainders. Past this many, the search
// gives up, and the text counts as unclear.
const max_remainders = 64

// Where interruptions may be in a text. These are only candidates, and they may overlap.
pub data Candidates {
  // For each position, including the text's end, the starts of those that end there.
  starts_by_end: List<List<Size>>,
  // The starts of those that may still be arriving, in order.
  open_starts: List<Size>,
}

pub fn Candidates.are_within(self, text: [u8]) -> Bool {
  @starts_by_end.size == text.size + 1
    and (every end in 0..=text.size { @starts_by_end[end].all(start => start < end) })
    and @open_starts.all(start => start < text.size)
}

type Remainders = List<List<u8>>

pub type Tangle {
  // Everything that the console may have printed so far, apart from interruptions.
  pub readonly remainders: List<List<u8>>,
  // For each position in the text, the remainders of what's before it.
  by_end: List<Remainders>,
  open_starts: List<Size>,
}

fn is_possible(expected: [Shape], kept: [u8]) -> Bool {
  expected.any(shape => shape.may_begin_with(kept))
}

// Whether the console could have printed text[..end] while it was printing `kept`, which begins
// one of the expected shapes, by breaking in with interruptions.
spec fn could_print(
  text: [u8],
  candidates: Candidates,
  expected: [Shape],
  end: Int,
  kept: [u8],
) -> Bool {
  decreases end

  if end <= 0 or end > text.size or end >= candidates.starts_by_end.size {
    return end == 0 and kept.size == 0
  }

  if kept.size > 0
      and kept.size <= end
      and kept[kept.size - 1] == text[end - 1]
      and is_possible(expected, kept)
      and could_print(text, candidates, expected, end - 1, kept[..kept.size - 1]) {
    return true
  }

  any start in candidates.starts_by_end[end] {
    start < end and could_print(text, candidates, expected, start, kept)
  }
}

// The same for the whole text, which may stop in the middle of an interruption.
pub spec fn could_be_printing(
  text: [u8],
  candidates: Candidates,
  expected: [Shape],
  kept: [u8],
) -> Bool {
  could_print(text, candidates, expected, text.size, kept)
    or any start in candidates.open_starts { could_print(text, candidates, expected, start, kept) }
}

// Whether an interruption that began at `start` may be what the console is still printing.
pub spec fn could_be_arriving(
  text: [u8],
  candidates: Candidates,
  expected: [Shape],
  start: Size,
) -> Bool {
  candidates.open_starts.has(start)
    and any kept: List<u8> { could_print(text, candidates, expected, start, kept) }
}

// Returns none if there are too many ways to follow.
pub fn untangle(text: [u8], candidates: Candidates, expected: [Shape]) -> Tangle? {
  require candidates.are_within(text)

  // Whatever the console was really printing, it's among the remainders.
  claim if result is some(tangle) {
    every kept: List<u8> {
      if could_be_printing(text, candidates, expected, kept) { tangle.remainders.has(kept) }
    }
  }

  // Nothing is settled from the start of an interruption that may still be arriving.
  claim if result is some(tangle) {
    every start in candidates.open_starts {
      if could_be_arriving(text, candidates, expected, start) { tangle.settled_end() <= start }
    }
  }

  var by_end: List<Remainders> = [[[]]]
  for at, byte in text {
    invariant by_end.size == at + 1
    invariant every end in 0..=at {
      every kept: List<u8> {
        if could_print(text, candidates, expected, end, kept) { by_end[end].has(kept) }
      }
    }

    here = merged(extended(by_end[at], byte, expected), by_end, candidates.starts_by_end[at + 1])
    if here.size > max_remainders { return none }
    by_end.push(here)
  }

  remainders = merged(by_end[text.size], by_end, candidates.open_starts)
  Tangle { remainders, by_end, open_starts: candidates.open_starts }
}

// The remainders that can go on with this byte.
fn extended(remainders: [List<u8>], byte: u8, expected: [Shape]) -> Remainders {
  claim every kept: List<u8> {
    if kept.size > 0
        and kept[kept.size - 1] == byte
        and is_possible(expected, kept)
        and remainders.has(kept[..kept.size - 1]) {
      result.has(kept)
    }
  }

  remainders.map(kept => kept + [byte]).filter(longer => is_possible(expected, longer))
}

// Adds the remainders from just before each of these interruptions.
fn merged(take remainders: Remainders, by_end: [Remainders], starts: [Size]) -> Remainders {
  require starts.all(start => start < by_end.size)
  claim every kept in old remainders { result.has(kept) }
  claim every start in starts {
    every kept in by_end[start] { result.has(kept) }
  }

  for start in starts {
    for kept in by_end[start] { remainders.push_unique(kept) }
  }

  remainders
}

// Where the text stops being settled. Whatever follows may be an interruption that's still
// arriving.
pub fn Tangle.settled_end(self) -> Size {
  @open_starts.filter(start => not @by_end[start].is_empty()).min() else @by_end.size - 1
}

// The candidates, as (start, end), that some way of reading the text takes out. The others only
// looked like interruptions.
pub fn Tangle.cuts(self, text: [u8], candidates: Candidates) -> Set<(Size, Size)> {
  // They have to be the text and candidates that were untangled.
  require candidates.are_within(text), @by_end.size == text.size + 1

  var cuts = Set<(Size, Size)>(), useful = List.filled(text.size + 1, Remainders())
  for end in @open_starts + [text.size] { useful[end] = @by_end[end] }
  for at in reverse 1..=text.size {
    for kept in replace(edit useful[at], []) {
      if kept.last() == text[at - 1] {
        shorter = copy kept[..kept.size - 1]
        if @by_end[at - 1].has(shorter) { useful[at - 1].push_unique(shorter) }
      }

      for start in candidates.starts_by_end[at] {
        if not @by_end[start].has(kept) { continue }
        cuts.add((start, at))
        useful[start].push_unique(kept)
      }
    }
  }

  cuts
}

// Whether some byte before `end` is taken out by none of the cuts.
pub fn has_uncut_before(cuts: Set<(Size, Size)>, end: Size) -> Bool {
  var first_uncut: Size = 0
  for (start, cut_end) in cuts.filter(((start, _)) => start < end).keys().sorted() {
    if start <= first_uncut { first_uncut = max(first_uncut, cut_end) }
  }

  first_uncut < end
}
