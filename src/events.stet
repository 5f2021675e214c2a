// What the collector and the operator record. Console text in an event is in `printable`'s form,
// and so are the operator's own names and texts.
import json { Json }
import ./profile { Meaning, Minutes }

pub data Entry { at: Moment, event: Event }

pub Entry is Json { is_saved = true }

pub type Event =
  | started(Plan)
  | listening  // The console has shown that it's there, so alarms are being heard.
  | not_listening(Outage)
  | reading(Result)
  | raised(AlarmMessage)
  | cleared(AlarmMessage)
  | unclear_alarm(UnclearAlarm)
  | kept(KeptText)
  | logged(Logged)  // Its time is the one that the operator gave.
  | struck(Strike)

pub Event is Json { tag = :member("type") }

pub fn Event.is_by_hand(self) -> Bool { self is :logged(_) | :struck(_) }

pub fn Event.closed_alarm(self) -> Str? {
  claim if result is some(alarm) {
    self is :logged(logged) and logged.act is :closing(closing) and closing.alarm == alarm
  }

  if self is :logged(logged) and logged.act is :closing(closing) { closing.alarm } else { none }
}

// The part of the profile that a sheet needs. It's recorded so that editing the profile doesn't
// change the sheets of earlier days.
pub data Plan { plant: Text, every_minutes: Minutes, columns: List<Column> }

pub data Column { name: Text, unit: Text }

pub data Outage { reason: Text }

// A round asks for each reading once. `round` is the time when it began.
pub data Result { round: Moment, column: Column, outcome: Outcome }

// A value is kept just as the console wrote it.
pub type Outcome = value(Text) | missing(Gap)

pub type Gap = no_reply | ambiguous | garbled | refused(Text) | out_of_step | no_console | stopped

pub fn Gap.reason(self) -> Text {
  match self {
    :no_reply => "no whole reply came in time"
    :ambiguous => "the reply could be read in more than one way"
    :garbled => "the reply was mixed with text that didn't belong"
    :refused(reply) => "the console said: {reply}"
    :out_of_step => "not asked, since the console wasn't answering cleanly"
    :no_console => "the console was silent or disconnected"
    :stopped => "the collector was stopped"
  }
}

pub data AlarmMessage { alarm: Text, text: Text }

// An alarm message that can be read in more than one way. It neither raises nor clears anything.
pub data UnclearAlarm {
  could_be: List<Text>,
  text: Text,
  // More than one of its meanings may have happened. Older journals don't say.
  may_be_several: Bool = false,
}

// What else a message with just one meaning may be.
pub table Doubt | words: Str {
  cut_short     | "the start of a longer message"
  began_unheard | "the end of a longer message"
  broken_into   | "part of a message that another broke into"
  several       | "more than one message"
}

// The journal has an unclear message's meanings only as words. So in every journal, a raising is
// worded as "Fault 2 raised", and nothing else ends so.
const raised_suffix = " raised"

pub fn UnclearAlarm.of(
  meanings: [Meaning],
  doubt: Doubt?,
  text: Str,
  may_be_several: Bool,
) -> UnclearAlarm {
  // The words give back just the alarms that the meanings raise.
  claim every alarm: Text {
    result.could_have_raised().has(alarm) == meanings.has(:raised(alarm))
  }

  var could_be = meanings.map(in_words)
  if doubt is some(other) { could_be.push(other.words) }
  UnclearAlarm { could_be, text, may_be_several }
}

fn in_words(meaning: Meaning) -> Text {
  match meaning {
    :raised(alarm) => "{alarm}{raised_suffix}"
    :cleared(alarm) => "{alarm} cleared"
    :chatter => "chatter"
  }
}

pub fn UnclearAlarm.could_have_raised(self) -> List<Text> {
  @could_be.filter_map(words => copy try words.strip_suffix(raised_suffix))
}

pub data KeptText { why: WhyKept, text: Text }

pub table WhyKept | label: Str {
  unknown         | "fits no known shape"
  ambiguous       | "can be read in more than one way"
  unused_reply    | "a refusal, or a late or disturbed reply, not used"
}

// An entry in the operator's log.
pub data Logged { number: Int, by: Text, act: Act }

pub type Act = reading(HandReading) | note(Text) | closing(Closing)

// The value is kept as it was typed.
pub data HandReading { column: Column, value: Text }

// The operator looked at the console, and the alarm was off.
pub data Closing { alarm: Text, why: Text }

// Takes back the entry with that number.
pub data Strike { number: Int, by: Text, why: Text }
