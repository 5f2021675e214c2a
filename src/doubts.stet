// Doubts the alarms at the edges of a text, since part of an id may be beyond them.
import ./events { Doubt, UnclearAlarm }
import ./findings { Finding }
import ./profile { Meaning, Profile }
import ./shapes

// No more text will come, so an alarm that could have gone on may have lost the end of its id.
pub fn doubt_end(edit findings: [Finding], settled_end: Size) {
  for edit finding in findings {
    if finding.start >= settled_end { doubt_if_certain(edit finding, :cut_short) }
  }
}

// If the text may begin in the middle of a message, its first alarm may have lost the start of its
// id, even after other text, such as picocom's greeting. Returns whether the next text may too.
pub fn doubt_start(
  edit findings: [Finding],
  text: [u8],
  may_begin_midway: Bool,
  plant: Profile,
) -> Bool {
  exposed =
    plant.interruptions.map(kind => copy kind.shape).filter(shape => shape.begins_with_field())
  if may_begin_midway {
    edit first = findings.first_where(finding => finding.event is not :kept(_)) else return true
    if shapes.longest_end_of_any(exposed, text, first.start) is not none {
      doubt_if_certain(edit first, :began_unheard)
    }
  }

  // What was kept last may be the start of such an alarm, whose rest is still to come.
  last = findings.last_where(finding => finding.event is :kept(_)) else return false
  exposed.any(shape => shape.may_begin_with(text[..last.end].last_items(1)))
}

// A message that's unclear already raises and clears nothing, so it's left as it is.
fn doubt_if_certain(edit finding: Finding, doubt: Doubt) {
  (meaning, text) = match finding.event {
    :raised(message) => (Meaning.raised(message.alarm), copy message.text)
    :cleared(message) => (Meaning.cleared(message.alarm), copy message.text)
    else => return
  }

  finding.event = :unclear_alarm(UnclearAlarm.of([meaning], doubt, text, may_be_several: false))
}
