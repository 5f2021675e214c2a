// Follows each unclear message that may be several messages. Any alarm that it could have raised
// may really be on, so it's *open* until every one of them has been heard to clear, or been closed.
import ./day { Day }
import ./events { Entry, UnclearAlarm }
import ./unclear { Message, is_filed }

data Followed {
  message: Message,
  left: Set<Text>,  // Its alarms that haven't ended since it came.
  latest: Moment,   // Of its own time and those of the endings that counted.
  // If the clock was wrong, its times don't show that it was open during the day.
  was_open_that_day: Bool = false,
}

// Of those that have ended, only the day's are kept. The counts are as in UnclearMessages.
pub type SeveralMessages {
  open: Map<Int, Followed> = Map(),
  ended: List<Message> = [],
  // The messages that are waiting for each alarm to end.
  numbers_by_alarm: Map<Text, List<Int>> = Map(),
  count: Int = 0,
  count_at_reading: Int = 0,
}
  claim every number, followed in @open { number < @count and not followed.left.is_empty() }
  claim every _, numbers in @numbers_by_alarm { numbers.all(number => number < @count) }
  claim every number, followed in @open {
    every alarm: Text {
      is_filed(@numbers_by_alarm, alarm, number) == followed.left.has(alarm)
    }
  }

spec fn ends(entry: Entry, alarm: Str) -> Bool {
  (entry.event is :cleared(clearing) and clearing.alarm == alarm)
    or entry.event.closed_alarm() == alarm
}

pub fn SeveralMessages.new() -> SeveralMessages { SeveralMessages {} }

pub fn SeveralMessages.add(edit self, entry: Entry, day: Day) {
  // A message begins by waiting for every alarm that it could have raised.
  claim if entry.event is :unclear_alarm(heard) and heard.may_be_several {
    every alarm in heard.could_have_raised() {
      @open.get(old @count) is some(followed)
        and followed.message.at == entry.at
        and followed.message.heard == heard
        and followed.left.has(alarm)
    }
  }

  // It waits for each one until that very alarm ends, and no longer.
  claim every number, before in old @open {
    every alarm: Text {
      (@open.get(number) is some(after) and after.left.has(alarm))
        == (before.left.has(alarm) and not ends(entry, alarm))
    }
  }

  // It's then kept for each day from its own to that of the latest ending.
  claim every number, before in old @open {
    latest = if (any alarm in before.left { ends(entry, alarm) }) {
      max(before.latest, entry.at)
    } else {
      before.latest
    }

    if @open.get(number) is some(after) {
      after.message == before.message and after.latest == latest
    } else {
      if before.message.at < day.end and latest >= day.start { @ended.has(before.message) }
    }
  }

  claim every message in old @ended { @ended.has(message) }

  match entry.event {
    :unclear_alarm(heard) => @begin(heard, entry.at)
    :cleared(clearing) => @end(clearing.alarm, entry.at, @count_at_reading, day)
    // A closing may be written days after its time, and the readings since then don't count.
    :logged(_) => if entry.event.closed_alarm() is some(alarm) {
      @end(alarm, entry.at, if entry.at < day.start { 0 } else { @count_at_reading }, day)
    }
    :reading(_) => if day.has(entry.at) { @count_at_reading = @count }
    :started(_) | :listening | :not_listening(_) | :raised(_) | :kept(_) | :struck(_) => {}
  }
}

fn SeveralMessages.begin(edit self, heard: UnclearAlarm, at: Moment) {
  number = @count
  @count += 1
  if not heard.waits_for_each() { return }

  alarms = heard.could_have_raised()
  for index, alarm in alarms {
    invariant every other: Text, filed: Int {
      is_filed(@numbers_by_alarm, other, filed)
        == (is_filed(old @numbers_by_alarm, other, filed)
          or (filed == number and alarms[..index].has(other)))
    }

    @numbers_by_alarm.get_or_insert(alarm, []).push(number)
  }

  @open[number] = Followed {
    message: Message { number, at, heard },
    left: Set.of(alarms),
    latest: at,
  }
}

fn SeveralMessages.end(edit self, alarm: Str, at: Moment, count_at_reading: Int, day: Day) {
  numbers = @numbers_by_alarm.swap_remove(alarm) else return
  for index, number in numbers {
    invariant every other, _ in @open { (old @open).has(other) }
    invariant every other, before in old @open {
      if not numbers[..index].has(other) {
        @open.get(other) == before
      } else if @open.get(other) is some(after) {
        after.message == before.message
          and after.latest == max(before.latest, at)
          and every each: Text {
            after.left.has(each) == (before.left.has(each) and each != alarm)
          }
      } else {
        (every each in before.left { each == alarm })
          and if before.message.at < day.end and max(before.latest, at) >= day.start {
            @ended.has(before.message)
          }
      }
    }

    var followed = @open.swap_remove(number) else continue  // A meaning may be listed twice.
    _ = followed.left.swap_remove(alarm)
    followed.latest = max(followed.latest, at)
    if number < count_at_reading or day.has(at) { followed.was_open_that_day = true }

    if not followed.left.is_empty() {
      @open[number] = followed
    } else if followed.was_open_that_day or day.overlaps(followed.message.at, followed.latest) {
      @ended.push(followed.message)
    }
  }
}

// The messages that touch the day, in no order.
pub fn SeveralMessages.on(self, day: Day) -> List<Message> {
  // None that was kept for the day is left out, nor any that came by then and is still open.
  claim every message in @ended { result.has(message) }
  claim every _, followed in @open {
    if followed.message.at < day.end { result.has(followed.message) }
  }

  var listed = copy @ended
  for number, followed in @open {
    if followed.message.at < day.end or number < @count_at_reading or followed.was_open_that_day {
      listed.push(followed.message)
    }
  }

  listed
}
