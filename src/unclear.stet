// Follows each unclear alarm message through the journal. It's *open* while it waits for an alarm
// that it could have raised, and `is_ended_by` says which clearings end that wait.
//
// For what may be several messages, a closing by hand is just like a clearing. A single message
// goes on waiting, and ends by hand only once all of its alarms are closed. A closing may be
// written days after its time, and even after a clearing, so that's worked out last.
import ./day { Day }
import ./events { Entry, UnclearAlarm }

// They're numbered in the journal's order, which a wrong clock can't change.
pub data Message { number: Int, at: Moment, heard: UnclearAlarm }

// What may be several messages may really have raised all of its alarms, so each has to end by
// itself. A single message raised one at most, and the first to clear is taken for that one.
spec fn is_ended_by(heard: UnclearAlarm, alarm: Str, cleared: Str) -> Bool {
  if heard.may_be_several { cleared == alarm } else { heard.could_have_raised().has(cleared) }
}

// The alarms whose clearing would end the message's wait for this one. That's among them only if
// the message could have raised it.
pub fn clearings_that_end(heard: UnclearAlarm, alarm: Str) -> List<Text> {
  claim every cleared: Text {
    result.has(cleared)
      == (heard.could_have_raised().has(cleared) and is_ended_by(heard, alarm, cleared))
  }

  var alarms = heard.could_have_raised()
  if heard.may_be_several { alarms.retain(cleared => cleared == alarm) }
  alarms
}

data Followed {
  message: Message,
  left: Set<Text>,          // The alarms that have yet to end by themselves.
  is_on_day: Bool = false,  // One that has ended puts it on the day's sheet.
}

spec fn Followed.waits_for(self, alarm: Str) -> Bool {
  if @message.heard.may_be_several {
    @left.has(alarm)
  } else {
    @message.heard.could_have_raised().has(alarm)
  }
}

// A clearing or a closing, with UnclearMessages' two counts as they were when it was read.
data Ending { at: Moment, is_by_hand: Bool, count: Int, count_at_reading: Int }

// The messages that wait for one alarm, some of which may have ended. The two kinds are apart so
// that a closing needn't go through the single ones.
data Numbers { single: List<Int> = [], several: List<Int> = [] }

// Of those that have ended, only the day's are kept.
pub type UnclearMessages {
  open: Map<Int, Followed> = Map(),
  ended: List<Message> = [],
  numbers_by_alarm: Map<Text, Numbers> = Map(),
  closings_by_alarm: Map<Text, List<Ending>> = Map(),
  count: Int = 0,
  // How many came before the day's latest reading. Any that's still open was open that day, even if
  // the clock was wrong at its ends.
  count_at_reading: Int = 0,
}
  claim every number, _ in @open { number < @count }
  claim every _, followed in @open {
    followed.left.is_empty() != followed.message.heard.may_be_several
  }
  claim every alarm: Text, number: Int, is_several: Bool {
    if is_filed(@numbers_by_alarm, alarm, number, is_several) { number < @count }
  }
  claim every number, followed in @open {
    every alarm: Text, is_several: Bool {
      is_filed(@numbers_by_alarm, alarm, number, is_several)
        == (followed.waits_for(alarm) and is_several == followed.message.heard.may_be_several)
    }
  }
  // No closing counts for a message that's still to come.
  claim every _, closings in @closings_by_alarm { closings.all(closed => closed.count <= @count) }

spec fn is_filed(by_alarm: Map<Text, Numbers>, alarm: Str, number: Int, is_several: Bool) -> Bool {
  by_alarm.get(alarm) is some(numbers)
    and if is_several { numbers.several.has(number) } else { numbers.single.has(number) }
}

// Whether the entry ends this message's wait for that alarm.
spec fn ends(entry: Entry, heard: UnclearAlarm, alarm: Str) -> Bool {
  (entry.event is :cleared(clearing) and is_ended_by(heard, alarm, clearing.alarm))
    or (heard.may_be_several and entry.event.closed_alarm() == alarm)
}

// Whether the day is among those from the message's own to that of an ending.
spec fn spans(message: Message, ending: Moment, day: Day) -> Bool {
  message.at < day.end and max(message.at, ending) >= day.start
}

// Whether it's single, and each alarm that it could have raised was closed after it came, and
// before the day began.
spec fn was_seen_off(
  closings_by_alarm: Map<Text, List<Ending>>,
  message: Message,
  day: Day,
) -> Bool {
  not message.heard.may_be_several and every alarm in message.heard.could_have_raised() {
    closings_by_alarm.get(alarm) is some(closings)
      and any closed in closings { closed.count > message.number and closed.at < day.start }
  }
}

pub fn UnclearMessages.new() -> UnclearMessages { UnclearMessages {} }

pub fn UnclearMessages.add(edit self, entry: Entry, day: Day) {
  // A message begins by waiting for every alarm that it could have raised.
  claim if entry.event is :unclear_alarm(heard) {
    every alarm in heard.could_have_raised() {
      @open.get(old @count) is some(followed)
        and followed.message.at == entry.at
        and followed.message.heard == heard
        and followed.waits_for(alarm)
    }
  }

  // It waits for each one until an entry ends that, and no longer.
  claim every number, before in old @open {
    every alarm: Text {
      (@open.get(number) is some(after) and after.waits_for(alarm))
        == (before.waits_for(alarm) and not ends(entry, before.message.heard, alarm))
    }
  }

  // A single message is over as soon as one of its alarms clears.
  claim every number, before in old @open {
    if not before.message.heard.may_be_several
        and entry.event is :cleared(clearing)
        and before.waits_for(clearing.alarm) {
      not @open.has(number)
    }
  }

  // A message is kept for each day from its own to that of the latest ending.
  claim every number, before in old @open {
    is_on_day = before.is_on_day
      or (spans(before.message, entry.at, day) and any alarm: Text {
        before.waits_for(alarm) and ends(entry, before.message.heard, alarm)
      })

    if @open.get(number) is some(after) {
      after.message == before.message and if is_on_day { after.is_on_day }
    } else {
      if is_on_day { @ended.has(before.message) }
    }
  }

  claim every message in old @ended { @ended.has(message) }

  // A closing is kept with its own time, and counts for no other alarm.
  claim if entry.event.closed_alarm() is some(alarm) {
    closed = Ending {
      at: entry.at,
      is_by_hand: true,
      count: @count,
      count_at_reading: @count_at_reading,
    }

    @closings_by_alarm.get(alarm) == ((old @closings_by_alarm).get(alarm) else []) + [closed]
  }

  claim every alarm: Text {
    if entry.event.closed_alarm() != alarm {
      @closings_by_alarm.get(alarm) == (old @closings_by_alarm).get(alarm)
    }
  }

  match entry.event {
    :unclear_alarm(heard) => @begin(heard, entry.at, day)
    :cleared(clearing) => @end(clearing.alarm, @ending(entry), day)
    :logged(_) => if entry.event.closed_alarm() is some(alarm) {
      closing = @ending(entry)
      @end(alarm, closing, day)
      @closings_by_alarm.get_or_insert(alarm, []).push(closing)
    }
    :reading(_) => if day.has(entry.at) { @count_at_reading = @count }
    :started(_) | :listening | :not_listening(_) | :raised(_) | :kept(_) | :struck(_) => {}
  }
}

fn UnclearMessages.begin(edit self, heard: UnclearAlarm, at: Moment, day: Day) {
  number = @count
  @count += 1

  alarms = heard.could_have_raised()
  for index, alarm in alarms {
    invariant every other: Text, filed: Int, is_several: Bool {
      is_filed(@numbers_by_alarm, other, filed, is_several)
        == (is_filed(old @numbers_by_alarm, other, filed, is_several)
          or (filed == number
            and is_several == heard.may_be_several
            and alarms[..index].has(other)))
    }

    edit numbers = @numbers_by_alarm.get_or_insert(alarm, Numbers {})
    if heard.may_be_several { numbers.several.push(number) } else { numbers.single.push(number) }
  }

  message = Message { number, at, heard }
  if not alarms.is_empty() {
    left = if heard.may_be_several { Set.of(alarms) } else { Set<Text>() }
    @open[number] = Followed { message, left }
  } else if day.has(at) {
    @ended.push(message)
  }
}

fn UnclearMessages.ending(self, entry: Entry) -> Ending {
  Ending {
    at: entry.at,
    is_by_hand: entry.event.is_by_hand(),
    count: @count,
    count_at_reading: @count_at_reading,
  }
}

fn UnclearMessages.end(edit self, alarm: Str, ending: Ending, day: Day) {
  claim every number, before in old @open {
    if before.waits_for(alarm) and (before.message.heard.may_be_several or not ending.is_by_hand) {
      is_on_day = before.is_on_day or spans(before.message, ending.at, day)
      is_kept = if @open.get(number) is some(after) {
        after.message == before.message and if is_on_day { after.is_on_day }
      } else {
        if is_on_day { @ended.has(before.message) }
      }

      is_kept and every other: Text {
        (@open.get(number) is some(after) and after.waits_for(other))
          == (before.waits_for(other) and not is_ended_by(before.message.heard, other, alarm))
      }
    } else {
      @open.get(number) == before
    }
  }

  numbers = take_numbers(edit @numbers_by_alarm, alarm, ending)
  for index, number in numbers {
    invariant every other, _ in @open { (old @open).has(other) }
    invariant every other, before in old @open {
      is_on_day = before.is_on_day or spans(before.message, ending.at, day)
      if not numbers[..index].has(other) {
        @open.get(other) == before
      } else if @open.get(other) is some(after) {
        before.message.heard.may_be_several
          and after.message == before.message
          and (if is_on_day { after.is_on_day })
          and every each: Text {
            after.left.has(each) == (before.left.has(each) and each != alarm)
          }
      } else {
        (every each in before.left { each == alarm })
          and if is_on_day { @ended.has(before.message) }
      }
    }

    var followed = @open.swap_remove(number) else continue
    _ = followed.left.swap_remove(alarm)
    if ending.puts_on(day, followed.message) { followed.is_on_day = true }

    if not followed.left.is_empty() {
      @open[number] = followed
    } else if followed.is_on_day {
      @ended.push(followed.message)
    }
  }
}

// Takes out the messages whose wait for this alarm is over.
fn take_numbers(edit by_alarm: Map<Text, Numbers>, alarm: Str, ending: Ending) -> List<Int> {
  if ending.is_by_hand {
    edit numbers = by_alarm.get(alarm) else return []
    return replace(edit numbers.several, [])
  }

  var numbers = by_alarm.swap_remove(alarm) else return []
  numbers.single.extend(numbers.several)
  numbers.single
}

// Whether the message is on the day's sheet, since it waited until this.
fn Ending.puts_on(self, day: Day, message: Message) -> Bool {
  // A closing may be written days after its time, and the readings since then don't count.
  if message.number < @count_at_reading and not (@is_by_hand and @at < day.start) { return true }

  // They differ only if a wrong clock dated the message after this.
  if message.heard.may_be_several {
    day.has(@at) or day.overlaps(message.at, max(message.at, @at))
  } else {
    day.is_between(message.at, @at)
  }
}

// Whether it's a single message whose alarms have all been closed since, and it missed this day.
fn UnclearMessages.is_closed_for(self, day: Day, message: Message) -> Bool {
  claim if result { not message.heard.may_be_several }
  claim if result { not message.heard.could_have_raised().is_empty() }
  claim if result and message.at < day.end { was_seen_off(@closings_by_alarm, message, day) }

  if message.heard.may_be_several { return false }

  alarms = message.heard.could_have_raised()
  var is_before_day = true, is_after_day = message.at >= day.end
  for alarm in alarms {
    closings = @closings_by_alarm.get(alarm) else return false
    first = closings.first_where(closed => closed.count > message.number) else return false
    if first.at >= day.start { is_before_day = false }
    if first.count_at_reading > message.number { is_after_day = false }
  }

  not alarms.is_empty() and (is_before_day or is_after_day)
}

// The messages that touch the day, in no order.
pub fn UnclearMessages.on(self, day: Day) -> List<Message> {
  // None that was kept for the day is left out, nor any that came by then and is still open,
  // unless it's a single one that was closed by hand.
  claim every message in @ended { result.has(message) or @is_closed_for(day, message) }
  claim every _, followed in @open {
    if followed.message.at < day.end {
      result.has(followed.message) or was_seen_off(@closings_by_alarm, followed.message, day)
    }
  }

  var listed = copy @ended
  for number, followed in @open {
    if followed.message.at < day.end or number < @count_at_reading or followed.is_on_day {
      listed.push(followed.message)
    }
  }

  listed.retain(message => not @is_closed_for(day, message))
  listed
}
