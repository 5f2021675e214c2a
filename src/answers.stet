// Decides whether what the console has printed since a question is a clean answer to it.
import ./interruptions
import ./profile { Interruption, Question }
import ./untangling { could_be_printing }

pub type Verdict =
  | answered(value: List<u8>)  // The value is empty if the question asks for none.
  | refused(reply: List<u8>)
  | ambiguous   // It can be read in more than one way.
  | garbled     // It can't be read in any way.
  | unfinished  // It's right so far, but it isn't all there.

// Every byte of the text has to be part of the answer or of a known interruption.
pub fn judge(text: [u8], question: Question, known: [Interruption]) -> Verdict {
  // Wherever the interruptions really were, the console's answer had this value and no other.
  claim if result is :answered(value) {
    every kept: List<u8> {
      if could_be_printing(
        text,
        interruptions.search(text, known).candidates,
        question.expected(),
        kept,
      ) {
        question.answer.fields_in(kept) == [value]
      }
    }
  }

  candidates = interruptions.search(text, known).candidates
  tangle = untangling.untangle(text, candidates, question.expected()) else return :ambiguous
  match tangle.remainders {
    [] => :garbled
    [only] => judge_remainder(only, question)
    else => {
      is_over = tangle.remainders.any(kept => judge_remainder(kept, question) is not :unfinished)
      if is_over { :ambiguous } else { :unfinished }
    }
  }
}

fn judge_remainder(kept: [u8], question: Question) -> Verdict {
  claim if result is :answered(value) { question.answer.fields_in(kept) == [value] }

  values = question.answer.fields_in(kept)
  if values is [value] { return :answered(value) }
  if values.size > 1 { return :ambiguous }

  for refusal in question.refusals {
    if refusal.whole.fields_in(kept).is_empty() { continue }
    for start in 0..kept.size {
      if refusal.reply.longest_end(kept, start) is some(end) {
        return :refused(kept[start..end].trim())
      }
    }
  }

  :unfinished
}
