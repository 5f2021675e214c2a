// What's recorded about one piece of the console's text.
import ./events { AlarmMessage, Doubt, Event, KeptText, UnclearAlarm, WhyKept }
import ./interruptions { Cluster }
import ./printable { printable }

// The event is about text[start..end].
pub data Finding { start: Size, end: Size, event: Event }

pub fn Finding.kept(text: [u8], start: Size, end: Size, why: WhyKept) -> Finding {
  Finding { start, end, event: :kept(KeptText { why, text: printable(text[start..end]) }) }
}

pub fn Finding.alarm(text: [u8], cluster: Cluster) -> Finding? {
  // Only what can be nothing but chatter goes unrecorded.
  claim (result is none) == (cluster.meanings is [:chatter])

  // An alarm is cleared only by a message that can mean nothing else.
  claim if result is some(finding) and finding.event is :cleared(message) {
    cluster.meanings is [:cleared(alarm)] and alarm == message.alarm
  }

  shown = printable(text[cluster.start..cluster.end].trim())
  event: Event = match (cluster.meanings, doubt_about(cluster)) {
    ([:chatter], _) => return none
    ([:raised(alarm)], none) => :raised(AlarmMessage { alarm, text: shown })
    ([:cleared(alarm)], none) => :cleared(AlarmMessage { alarm, text: shown })
    (meanings, doubt) =>
      :unclear_alarm(UnclearAlarm.of(meanings, doubt, shown, cluster.may_be_several))
  }

  Finding { start: cluster.start, end: cluster.end, event }
}

// One with several meanings is unclear for those, and needs no other reason.
fn doubt_about(cluster: Cluster) -> Doubt? {
  if cluster.meanings.size != 1 { return none }
  if cluster.may_be_several { return :several }
  if cluster.may_be_fragment { :broken_into } else { none }
}
