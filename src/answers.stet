// Decides whether what the console has printed since a question is a clean answer to it.
import ./broken_alarms
import ./interruptions
import ./nesting
import ./profile { Interruption, Question }
import ./shapes { Shape }
import ./untangling { could_be_arriving, could_be_printing }

pub type Verdict =
  | answered(value: List<u8>)  // The value is empty if the question asks for none.
  | refused(reply: List<u8>)
  | ambiguous   // It can be read in more than one way.
  | garbled     // It can't be read in any way.
  | unfinished  // It's right so far, but it isn't all there.

// Every byte of the text has to be part of the answer or of a known interruption. Those before
// `asked_at` came before the question was typed, so they can't be part of the answer.
pub fn judge(text: [u8], question: Question, known: [Interruption], asked_at: Size = 0) -> Verdict {
  // Wherever the interruptions really were, the console's answer had this value and no other.
  claim if result is :answered(value) {
    every kept: List<u8> {
      if could_be_printing(
        text,
        interruptions.search(text, known).candidates,
        question.expected(),
        kept,
      ) {
        question.answer.fields_in(kept) == [value]
      }
    }
  }

  // The same holds if they landed inside each other.
  claim if result is :answered(value) {
    nesting.candidates(text, known) is some(nested) and every kept: List<u8> {
      if could_be_printing(text, nested, question.expected(), kept) {
        question.answer.fields_in(kept) == [value]
      }
    }
  }

  candidates = interruptions.search(text, known).candidates
  tangle = untangling.untangle(text, candidates, question.expected()) else return :ambiguous
  match tangle.remainders {
    [] => :garbled
    [only] => {
      verdict = judge_remainder(only, question)
      if verdict is not :answered(_) { return verdict }
      cuts = tangle.cuts(text, candidates)
      if untangling.has_uncut_before(cuts, asked_at) { return :garbled }
      if not survives_nesting(only, text, question, known) { return :ambiguous }
      if broken_alarms.search_all(text, known).has_alarm_overlooked_by(cuts) {
        :ambiguous
      } else {
        verdict
      }
    }
    else => {
      is_over = tangle.remainders.any(kept => judge_remainder(kept, question) is not :unfinished)
      if is_over { :ambiguous } else { :unfinished }
    }
  }
}

// Whether this is still the only remainder if interruptions may land inside each other.
fn survives_nesting(only: [u8], text: [u8], question: Question, known: [Interruption]) -> Bool {
  claim if result {
    nesting.candidates(text, known) is some(nested) and every kept: List<u8> {
      if could_be_printing(text, nested, question.expected(), kept) { kept == only }
    }
  }

  candidates = nesting.candidates(text, known) else return false
  tangle = untangling.untangle(text, candidates, question.expected()) else return false
  tangle.remainders.all(kept => kept == only)
}

// Where the text of a clean answer stops being settled, if interruptions may land inside each
// other.
pub fn settled_end(text: [u8], question: Question, known: [Interruption]) -> Size {
  claim if nesting.candidates(text, known) is some(nested) {
    every start in nested.open_starts {
      if could_be_arriving(text, nested, question.expected(), start) { result <= start }
    }
  }

  candidates = nesting.candidates(text, known) else panic("a clean answer has few enough ways")
  tangle = untangling.untangle(text, candidates, question.expected())
    else panic("a clean answer has one remainder")
  tangle.settled_end()
}

fn judge_remainder(kept: [u8], question: Question) -> Verdict {
  claim if result is :answered(value) { question.answer.fields_in(kept) == [value] }

  values = question.answer.fields_in(kept)
  if values is [value]
      and not question.refusals.any(refusal => singles_out(refusal.whole, value, kept, question)) {
    return :answered(value)
  }

  if values.size > 1 { return :ambiguous }

  for refusal in question.refusals {
    if refusal.reply_in(kept) is some(reply) { return :refused(reply.trim()) }
  }

  :unfinished
}

// Whether the refusal fits because of what the value is, as "=-999" does and "={text}" doesn't.
fn singles_out(refusal: Shape, value: [u8], kept: [u8], question: Question) -> Bool {
  if not refusal.fits(kept) { return false }
  for at, byte in kept {
    var changed = copy kept
    changed[at] = if byte == '0' { '1' } else { '0' }
    is_another_value =
      question.answer.fields_in(changed).any(other => other.size == value.size and other != value)
    if is_another_value and not refusal.fits(changed) { return true }
  }

  false
}
