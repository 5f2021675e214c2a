// Follows each unclear alarm message that the several module doesn't. One that could have raised an
// alarm is *open* until any alarm that it could have raised is heard to clear. The others end at
// once.
//
// Closing all of those alarms by hand ends it too. A closing may be written days after its time,
// and even after such a clearing, so that's worked out last, when the day's messages are chosen.
import ./day { Day }
import ./events { Entry, UnclearAlarm }

// They're numbered in the journal's order, which a wrong clock can't change.
pub data Message { number: Int, at: Moment, heard: UnclearAlarm }

// A closing by hand, with the two counts below as they were when it was read.
data Closed { at: Moment, count: Int, count_at_reading: Int }

// Of those that have ended, only the day's are kept.
pub type UnclearMessages {
  open: Map<Int, Message> = Map(),
  ended: List<Message> = [],
  // The messages that could have raised each alarm since it last cleared. Some may have ended.
  numbers_by_alarm: Map<Text, List<Int>> = Map(),
  count: Int = 0,
  // How many came before the day's latest reading. Any that's still open was open that day, even if
  // the clock was wrong at its ends.
  count_at_reading: Int = 0,
  closings_by_alarm: Map<Text, List<Closed>> = Map(),
}
  claim every number, _ in @open { number < @count }
  claim every _, numbers in @numbers_by_alarm { numbers.all(number => number < @count) }
  claim every number, message in @open {
    every alarm: Text {
      is_filed(@numbers_by_alarm, alarm, number) == message.heard.could_have_raised().has(alarm)
    }
  }
  // No closing counts for a message that's still to come.
  claim every _, closings in @closings_by_alarm { closings.all(closed => closed.count <= @count) }

pub spec fn is_filed(numbers_by_alarm: Map<Text, List<Int>>, alarm: Str, number: Int) -> Bool {
  numbers_by_alarm.get(alarm) is some(numbers) and numbers.has(number)
}

// Whether each alarm that it could have raised was closed after it came, and before the day began.
spec fn was_seen_off(
  closings_by_alarm: Map<Text, List<Closed>>,
  message: Message,
  day: Day,
) -> Bool {
  every alarm in message.heard.could_have_raised() {
    closings_by_alarm.get(alarm) is some(closings)
      and any closed in closings { closed.count > message.number and closed.at < day.start }
  }
}

pub fn UnclearMessages.new() -> UnclearMessages { UnclearMessages {} }

pub fn UnclearMessages.add(edit self, entry: Entry, day: Day) {
  claim if entry.event is :unclear_alarm(heard)
      and not heard.could_have_raised().is_empty()
      and not heard.may_be_several {
    @open.get(old @count) is some(message) and message.at == entry.at and message.heard == heard
  }

  // A message stays open until an alarm that it could have raised clears, and no longer. Then it's
  // kept for each day from the one to the other.
  claim every number, message in old @open {
    if entry.event is :cleared(clearing) and message.heard.could_have_raised().has(clearing.alarm) {
      not @open.has(number)
        and if message.at < day.end and entry.at >= day.start { @ended.has(message) }
    } else {
      @open.get(number) == message
    }
  }

  claim every message in old @ended { @ended.has(message) }

  // A closing is kept with its own time, and counts for no other alarm.
  claim if entry.event.closed_alarm() is some(alarm) {
    closed = Closed { at: entry.at, count: @count, count_at_reading: @count_at_reading }
    @closings_by_alarm.get(alarm) == ((old @closings_by_alarm).get(alarm) else []) + [closed]
  }

  claim every alarm: Text {
    if entry.event.closed_alarm() != alarm {
      @closings_by_alarm.get(alarm) == (old @closings_by_alarm).get(alarm)
    }
  }

  match entry.event {
    :unclear_alarm(heard) if heard.waits_for_each() => @count += 1
    :unclear_alarm(heard) => @begin(heard, entry.at, day)
    :cleared(clearing) => @clear(clearing.alarm, entry.at, day)
    :reading(_) => if day.has(entry.at) { @count_at_reading = @count }
    :logged(_) => if entry.event.closed_alarm() is some(alarm) {
      closed = Closed { at: entry.at, count: @count, count_at_reading: @count_at_reading }
      @closings_by_alarm.get_or_insert(alarm, []).push(closed)
    }
    :started(_) | :listening | :not_listening(_) | :raised(_) | :kept(_) | :struck(_) => {}
  }
}

fn UnclearMessages.begin(edit self, heard: UnclearAlarm, at: Moment, day: Day) {
  message = Message { number: @count, at, heard }
  @count += 1

  alarms = heard.could_have_raised()
  for index, alarm in alarms {
    invariant every other: Text, number: Int {
      is_filed(@numbers_by_alarm, other, number)
        == (is_filed(old @numbers_by_alarm, other, number)
          or (number == message.number and alarms[..index].has(other)))
    }

    @numbers_by_alarm.get_or_insert(alarm, []).push(message.number)
  }

  if not alarms.is_empty() {
    @open[message.number] = message
  } else if day.has(at) {
    @ended.push(message)
  }
}

fn UnclearMessages.clear(edit self, alarm: Str, at: Moment, day: Day) {
  numbers = @numbers_by_alarm.swap_remove(alarm) else return
  for index, number in numbers {
    invariant every other, before in old @open {
      if numbers[..index].has(other) {
        not @open.has(other) and if before.at < day.end and at >= day.start { @ended.has(before) }
      } else {
        @open.get(other) == before
      }
    }

    message = @open.swap_remove(number) else continue
    if number < @count_at_reading or day.is_between(message.at, at) { @ended.push(message) }
  }
}

// Whether each alarm that it could have raised has been closed since, and it missed this day.
fn UnclearMessages.is_closed_for(self, day: Day, message: Message) -> Bool {
  claim if result { not message.heard.could_have_raised().is_empty() }
  claim if result and message.at < day.end { was_seen_off(@closings_by_alarm, message, day) }

  alarms = message.heard.could_have_raised()
  var is_before_day = true, is_after_day = message.at >= day.end
  for alarm in alarms {
    closings = @closings_by_alarm.get(alarm) else return false
    first = closings.first_where(closed => closed.count > message.number) else return false
    if first.at >= day.start { is_before_day = false }
    if first.count_at_reading > message.number { is_after_day = false }
  }

  not alarms.is_empty() and (is_before_day or is_after_day)
}

// The messages that touch the day, in no order.
pub fn UnclearMessages.on(self, day: Day) -> List<Message> {
  // None that was kept for the day is left out, nor any that came by then and is still open,
  // unless it was closed by hand.
  claim every message in @ended { result.has(message) or @is_closed_for(day, message) }
  claim every _, message in @open {
    if message.at < day.end {
      result.has(message) or was_seen_off(@closings_by_alarm, message, day)
    }
  }

  still_open = @open.values()
    .filter(message => message.number < @count_at_reading or day.is_between(message.at, none))
  var listed = @ended + still_open
  listed.retain(message => not @is_closed_for(day, message))
  listed
}
