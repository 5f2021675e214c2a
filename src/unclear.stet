// Follows each unclear alarm message. One that could have raised an alarm is *open* until any alarm
// that it could have raised is heard to clear. The others end at once.
import ./day { Day }
import ./events { Entry, UnclearAlarm }

// They're numbered in the journal's order, which a wrong clock can't change.
pub data Message { number: Int, at: Moment, heard: UnclearAlarm }

// Of those that have ended, only the day's are kept.
pub type UnclearMessages {
  open: Map<Int, Message> = Map(),
  ended: List<Message> = [],
  // The messages that could have raised each alarm since it last cleared. Some may have ended.
  numbers_by_alarm: Map<Text, List<Int>> = Map(),
  count: Int = 0,
  // How many came before the day's latest reading. Any that's still open was open that day, even if
  // the clock was wrong at its ends.
  count_at_reading: Int = 0,
}

pub fn UnclearMessages.new() -> UnclearMessages { UnclearMessages {} }

pub fn UnclearMessages.add(edit self, entry: Entry, day: Day) {
  match entry.event {
    :unclear_alarm(heard) => @begin(heard, entry.at, day)
    :cleared(clearing) => @clear(clearing.alarm, entry.at, day)
    :reading(_) => if day.has(entry.at) { @count_at_reading = @count }
    :started(_) | :listening | :not_listening(_) | :raised(_) | :kept(_) => {}
  }
}

fn UnclearMessages.begin(edit self, heard: UnclearAlarm, at: Moment, day: Day) {
  message = Message { number: @count, at, heard }
  @count += 1

  alarms = heard.could_have_raised()
  for alarm in alarms {
    @numbers_by_alarm.get_or_insert(alarm, []).push(message.number)
  }

  if not alarms.is_empty() {
    @open[message.number] = message
  } else if day.has(at) {
    @ended.push(message)
  }
}

fn UnclearMessages.clear(edit self, alarm: Str, at: Moment, day: Day) {
  numbers = @numbers_by_alarm.swap_remove(alarm) else return
  for number in numbers {
    message = @open.swap_remove(number) else continue
    if number < @count_at_reading or day.is_between(message.at, at) { @ended.push(message) }
  }
}

// The messages that touch the day, in the journal's order.
pub fn UnclearMessages.on(self, day: Day) -> List<Message> {
  still_open = @open.values()
    .filter(message => message.number < @count_at_reading or day.is_between(message.at, none))
  (@ended + still_open).sorted_by(message => message.number)
}
