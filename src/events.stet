// What the collector records. Console text in an event is in `printable`'s form.

pub type Event =
  | raised(AlarmMessage)
  | cleared(AlarmMessage)
  | unclear_alarm(UnclearAlarm)
  | kept(KeptText)

pub data AlarmMessage { alarm: Text, text: Text }

// An alarm message that can be read in more than one way. It neither raises nor clears anything.
pub data UnclearAlarm { could_be: List<Text>, text: Text }

pub data KeptText { why: WhyKept, text: Text }

pub table WhyKept | label: Str {
  unknown         | "fits no known shape"
  ambiguous       | "can be read in more than one way"
  unused_reply    | "a late or disturbed reply, not used"
}
