// Sorts what the console printed into alarms, text to keep for the operator, and routine text.
// Nothing here makes a reading. That's for the answers module alone.
import ./answers { Judgment, Verdict, is_settled }
import ./doubts
import ./findings { Finding }
import ./holding { Hold }
import ./interruptions { Cluster }
import ./leftovers { loses_no_text }
import ./locating { Expected, Located }
import ./nesting
import ./profile { Profile, Question }
import ./untangling { could_be_arriving }

// The findings are all from text[..end]. The rest has to be sorted again along with what comes
// next. Its first `unfinished` bytes only wait for their line to end, and the others may be an
// alarm's.
pub data Sorted { findings: List<Finding>, end: Size, unfinished: Size = 0 }

// Whether each byte is held back, kept, in an interruption or routine.
spec fn Sorted.accounts_for(
  self,
  text: [u8],
  located: Located,
  hold: Hold,
  plant: Profile,
) -> Bool {
  @end == hold.before_unfinished_line(text, located.clusters, located.end)
    and loses_no_text(@findings, text, located.clusters, @end, plant)
}

// Sorts the text of an exchange. The bytes before `asked_at` came before its question.
pub fn sort_answer(
  text: [u8],
  question: Question,
  judgment: Judgment,
  plant: Profile,
  asked_at: Size = 0,
) -> Sorted {
  // A clean answer's judgment has to be the one for this text.
  proved require if judgment.verdict is :answered(_) {
    nesting.candidates(text, plant.interruptions) is some(nested)
      and is_settled(text, question, nested, judgment.settled_end)
  }

  claim if judgment.verdict is not :answered(_)
      and locating.in_other_text(
        text,
        plant.interruptions,
        Expected.answer(question, asked_at),
        hold_after(judgment.verdict),
      ) returns located {
    result.accounts_for(text, located, hold_after(judgment.verdict), plant)
  }

  // After a clean answer, the next question is typed at once. So an alarm that may still be
  // arriving is held back from its first byte, even if others have landed in it.
  claim if judgment.verdict is :answered(_)
      and nesting.candidates(text, plant.interruptions) is some(nested) {
    every start in nested.open_starts {
      if could_be_arriving(text, nested, question.expected(), start) { result.end <= start }
    }
  }

  Judgment { verdict, settled_end } = judgment
  known = plant.interruptions
  expected = Expected.answer(question, asked_at)
  if verdict is :answered(_) {
    Located { clusters, end } = locating.in_clean_answer(text, known, expected, settled_end)
    return Sorted { findings: with_alarms([], text, clusters), end }
  }

  hold = hold_after(verdict)
  located = locating.in_other_text(text, known, expected, hold)
  if verdict is :ambiguous and located.end > 0 {
    whole = Finding.kept(text, 0, located.end, :ambiguous)
    return Sorted { findings: with_alarms([whole], text, located.clusters), end: located.end }
  }

  // A refusal is kept too, since its free text may have swallowed an unknown alarm.
  sort_other_text(text, located, hold, plant)
}

// An answer that's over isn't waiting for the end of a line.
fn hold_after(verdict: Verdict) -> Hold {
  match verdict {
    :answered(_) | :refused(_) | :ambiguous => :alarm
    :garbled | :unfinished => :any_line
  }
}

// Sorts text that came while no question was waiting. `unfinished` is as the last sorting found it,
// and an alarm in the first `overdue` bytes no longer waits for one that it may have landed in.
pub fn sort_unasked(
  text: [u8],
  hold: Hold,
  plant: Profile,
  unfinished: Size = 0,
  overdue: Size = 0,
) -> Sorted {
  claim if locating.in_other_text(
    text,
    plant.interruptions,
    Expected.silence(),
    hold,
    unfinished,
    overdue,
  ) returns located {
    result.accounts_for(text, located, hold, plant)
  }

  located =
    locating.in_other_text(text, plant.interruptions, Expected.silence(), hold, unfinished, overdue)
  sort_other_text(text, located, hold, plant)
}

// Sorts the last text before the connection ended, so nothing is held back. But what would have
// been, if more could come, may have been cut short. That takes a second look at the text.
pub fn sort_last(text: [u8], plant: Profile, unfinished: Size = 0) -> Sorted {
  if_more_came = locating.in_other_text(
    text,
    plant.interruptions,
    Expected.silence(),
    :alarm_with_line,
    unfinished,
    overdue: text.size,
  )

  var sorted = sort_unasked(text, :nothing, plant, unfinished)
  doubts.doubt_end(edit sorted.findings, if_more_came.end)
  sorted
}

fn sort_other_text(text: [u8], located: Located, hold: Hold, plant: Profile) -> Sorted {
  claim result.accounts_for(text, located, hold, plant)

  end = hold.before_unfinished_line(text, located.clusters, located.end)
  kept = leftovers.to_keep(text, located.clusters, end, plant)
  Sorted { findings: with_alarms(kept, text, located.clusters), end, unfinished: located.end - end }
}

// Adds the alarms, and puts all the findings in order.
fn with_alarms(take findings: List<Finding>, text: [u8], clusters: [Cluster]) -> List<Finding> {
  claim every finding in old findings { result.has(finding) }

  // Of the interruptions, only those that can be nothing but chatter go unrecorded.
  claim every cluster in clusters {
    cluster.meanings is [:chatter] or any finding in result {
      finding.start == cluster.start and finding.end == cluster.end
    }
  }

  for cluster in clusters {
    if Finding.alarm(text, cluster) is some(finding) { findings.push(finding) }
  }

  findings.sort_by(finding => finding.start)
  findings
}
