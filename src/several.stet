// Follows each unclear message that may be several messages. Any alarm that it could have raised
// may really be on, so it's *open* until every one of them has been heard to clear, or been closed.
import ./day { Day }
import ./events { Entry }
import ./unclear { Message }

data Followed {
  message: Message,
  left: Set<Text>,  // Its alarms that haven't ended since it came.
  latest: Moment,   // Of its own time and those of the endings that counted.
  // If the clock was wrong, its times don't show that it was open during the day.
  was_open_that_day: Bool = false,
}

// Of those that have ended, only the day's are kept. The counts are as in UnclearMessages.
pub type SeveralMessages {
  open: Map<Int, Followed> = Map(),
  ended: List<Message> = [],
  // The messages that are waiting for each alarm to end.
  numbers_by_alarm: Map<Text, List<Int>> = Map(),
  count: Int = 0,
  count_at_reading: Int = 0,
}

pub fn SeveralMessages.new() -> SeveralMessages { SeveralMessages {} }

pub fn SeveralMessages.add(edit self, entry: Entry, day: Day) {
  match entry.event {
    :unclear_alarm(heard) => {
      if heard.waits_for_each() { @begin(Message { number: @count, at: entry.at, heard }) }
      @count += 1
    }
    :cleared(clearing) => @end(clearing.alarm, entry.at, @count_at_reading, day)
    // A closing may be written days after its time, and the readings since then don't count.
    :logged(_) => if entry.event.closed_alarm() is some(alarm) {
      @end(alarm, entry.at, if entry.at < day.start { 0 } else { @count_at_reading }, day)
    }
    :reading(_) => if day.has(entry.at) { @count_at_reading = @count }
    :started(_) | :listening | :not_listening(_) | :raised(_) | :kept(_) | :struck(_) => {}
  }
}

fn SeveralMessages.begin(edit self, take message: Message) {
  left = Set.of(message.heard.could_have_raised())
  for alarm in left {
    @numbers_by_alarm.get_or_insert(alarm, []).push(message.number)
  }

  @open[message.number] = Followed { left, latest: message.at, message }
}

fn SeveralMessages.end(edit self, alarm: Str, at: Moment, count_at_reading: Int, day: Day) {
  numbers = @numbers_by_alarm.swap_remove(alarm) else return
  for number in numbers {
    var followed = @open.swap_remove(number) else panic("a message is open while it waits")
    _ = followed.left.swap_remove(alarm)
    followed.latest = max(followed.latest, at)
    if number < count_at_reading or day.has(at) { followed.was_open_that_day = true }

    if not followed.left.is_empty() {
      @open[number] = followed
    } else if followed.was_open_that_day or day.overlaps(followed.message.at, followed.latest) {
      @ended.push(followed.message)
    }
  }
}

// The messages that touch the day, in no order.
pub fn SeveralMessages.on(self, day: Day) -> List<Message> {
  var listed = copy @ended
  for number, followed in @open {
    if followed.message.at < day.end or number < @count_at_reading or followed.was_open_that_day {
      listed.push(followed.message)
    }
  }

  listed
}
