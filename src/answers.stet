// Decides whether what the console has printed since a question is a clean answer to it.
import ./broken_alarms
import ./interruptions
import ./nesting
import ./profile { Interruption, Question }
import ./shapes { Shape }
import ./untangling { Candidates, could_be_arriving, could_be_printing }

pub type Verdict =
  | answered(value: List<u8>)  // The value is empty if the question asks for none.
  | refused(reply: List<u8>)
  | ambiguous   // It can be read in more than one way.
  | garbled     // It can't be read in any way.
  | unfinished  // It's right so far, but it isn't all there.

// Whatever follows `settled_end` may be an interruption that's still arriving. It's only worked out
// for a clean answer.
pub data Judgment { verdict: Verdict, settled_end: Size = 0 }

// Whether no interruption that may still be arriving begins before `end`, even if others have
// landed in it.
pub spec fn is_settled(text: [u8], question: Question, nested: Candidates, end: Size) -> Bool {
  every start in nested.open_starts {
    if could_be_arriving(text, nested, question.expected(), start) { end <= start }
  }
}

// Every byte of the text has to be part of the answer or of a known interruption. Those before
// `asked_at` came before the question was typed, so they can't be part of the answer.
pub fn judge(
  text: [u8],
  question: Question,
  known: [Interruption],
  asked_at: Size = 0,
) -> Judgment {
  // Wherever the interruptions really were, the console's answer had this value and no other.
  claim if result.verdict is :answered(value) {
    every kept: List<u8> {
      if could_be_printing(
        text,
        interruptions.search(text, known).candidates,
        question.expected(),
        kept,
      ) {
        question.answer.fields_in(kept) == [value]
      }
    }
  }

  // The same holds if they landed inside each other.
  claim if result.verdict is :answered(value) {
    nesting.candidates(text, known) is some(nested) and every kept: List<u8> {
      if could_be_printing(text, nested, question.expected(), kept) {
        question.answer.fields_in(kept) == [value]
      }
    }
  }

  claim if result.verdict is :answered(_) {
    nesting.candidates(text, known) is some(nested)
      and is_settled(text, question, nested, result.settled_end)
  }

  ambiguous = Judgment { verdict: :ambiguous }
  search = interruptions.search(text, known)
  tangle = untangling.untangle(text, search.candidates, question.expected()) else return ambiguous
  [only] = tangle.remainders
    else return Judgment { verdict: why_not_clean(tangle.remainders, question) }
  verdict = judge_remainder(only, question)
  if verdict is not :answered(_) { return Judgment { verdict } }

  cuts = tangle.cuts(text, search.candidates)
  if untangling.has_uncut_before(cuts, asked_at) { return Judgment { verdict: :garbled } }

  // Only an answer that's clean so far is worth searching for alarms inside each other.
  settled_end = settled_end_if_nested(only, text, question, known) else return ambiguous
  if broken_alarms.add_to(search, text, known).has_alarm_overlooked_by(cuts) { return ambiguous }
  Judgment { verdict, settled_end }
}

// Returns none unless this is still the only remainder if interruptions land inside each other.
fn settled_end_if_nested(
  only: [u8],
  text: [u8],
  question: Question,
  known: [Interruption],
) -> Size? {
  claim if result is some(end) {
    nesting.candidates(text, known) is some(nested)
      and is_settled(text, question, nested, end)
      and every kept: List<u8> {
        if could_be_printing(text, nested, question.expected(), kept) { kept == only }
      }
  }

  tangle = try untangling.untangle(text, try nesting.candidates(text, known), question.expected())
  if tangle.remainders.all(kept => kept == only) { tangle.settled_end() } else { none }
}

// For a text with no remainder, or with several.
fn why_not_clean(remainders: [List<u8>], question: Question) -> Verdict {
  if remainders.is_empty() { return :garbled }
  is_over = remainders.any(kept => judge_remainder(kept, question) is not :unfinished)
  if is_over { :ambiguous } else { :unfinished }
}

fn judge_remainder(kept: [u8], question: Question) -> Verdict {
  claim if result is :answered(value) { question.answer.fields_in(kept) == [value] }

  values = question.answer.fields_in(kept)
  if values is [value]
      and not question.refusals.any(refusal => singles_out(refusal.whole, value, kept, question)) {
    return :answered(value)
  }

  if values.size > 1 { return :ambiguous }

  for refusal in question.refusals {
    if refusal.reply_in(kept) is some(reply) { return :refused(reply.trim()) }
  }

  :unfinished
}

// Whether the refusal fits because of what the value is, as "=-999" does and "={text}" doesn't.
fn singles_out(refusal: Shape, value: [u8], kept: [u8], question: Question) -> Bool {
  if not refusal.fits(kept) { return false }
  for at, byte in kept {
    var changed = copy kept
    changed[at] = if byte == '0' { '1' } else { '0' }
    is_another_value =
      question.answer.fields_in(changed).any(other => other.size == value.size and other != value)
    if is_another_value and not refusal.fits(changed) { return true }
  }

  false
}
