// Follows one alarm through the journal, to tell whether the operator may close it, and how early.
import ./events { Entry }
import ./unclear

pub type Watch {
  pub readonly alarm: Text,
  // Since it was last heard to clear. If the clock was set back, this isn't the journal's last.
  pub readonly latest_raising: Moment? = none,
  // The latest date that the collector has given anything, unless that's still in the future.
  latest_date: Moment? = none,
  // What that was at the last of those raisings, which came no sooner, however it's dated.
  pub readonly raised_after: Moment? = none,
  // The rest are positions in the journal, which a wrong clock can't change.
  position: Int = 0,
  // The last message that could have raised it, for each list of the alarms whose clearing would
  // rule that out.
  raisings: Map<List<Text>, Int> = Map(),
  last_clearings: Map<Text, Int> = Map(),
  closings_by_number: Map<Int, Int> = Map(),
}
  claim if @raised_after is some(date) { reaches(@latest_date, date) }

spec fn reaches(latest: Moment?, date: Moment) -> Bool { latest is some(at) and at >= date }

pub fn Watch.new(alarm: Str) -> Watch { Watch { alarm } }

pub fn Watch.add(edit self, entry: Entry, now: Moment) {
  spec may_raise = (entry.event is :raised(message) and message.alarm == old @alarm)
    or (entry.event is :unclear_alarm(heard) and heard.could_have_raised().has(old @alarm))
  spec clears = entry.event is :cleared(message) and message.alarm == old @alarm

  // Each raising, certain or possible, holds a closing back until the alarm is heard to clear.
  claim if may_raise { reaches(@latest_raising, entry.at) }
  claim if old @latest_raising is some(before) and not clears { reaches(@latest_raising, before) }

  // So does each date that the collector gave before such a raising.
  claim if entry.event is not :logged(_) | :struck(_) and entry.at <= now {
    reaches(@latest_date, entry.at)
  }

  claim if entry.event is :reading(taken) and taken.round <= now {
    reaches(@latest_date, taken.round)
  }

  claim if old @latest_date is some(before) {
    reaches(@latest_date, before) and if may_raise { reaches(@raised_after, before) }
  }

  claim if old @raised_after is some(before) and not clears { reaches(@raised_after, before) }

  // But a clock that was once ahead doesn't block closings for years.
  claim @latest_date == old @latest_date or (@latest_date is some(date) and date <= now)

  claim @alarm == old @alarm

  @position += 1
  match entry.event {
    :raised(message) => @note_raising([message.alarm], entry.at)
    :unclear_alarm(heard) => @note_raising(unclear.clearings_that_end(heard, @alarm), entry.at)
    :cleared(message) => {
      @last_clearings[message.alarm] = @position
      if message.alarm == @alarm {
        @latest_raising = none
        @raised_after = none
      }
    }
    :logged(logged) => if entry.event.closed_alarm() == @alarm {
      @closings_by_number[logged.number] = @position
    }
    :struck(strike) => _ = @closings_by_number.swap_remove(strike.number)
    :started(_) | :listening | :not_listening(_) | :reading(_) | :kept(_) => {}
  }

  if not entry.event.is_by_hand() { @note_date(entry.at, now) }
  if entry.event is :reading(taken) { @note_date(taken.round, now) }
}

fn Watch.note_date(edit self, date: Moment, now: Moment) {
  if date <= now { @latest_date = max(@latest_date else date, date) }
}

fn Watch.note_raising(edit self, take alarms: List<Text>, at: Moment) {
  if not alarms.has(@alarm) { return }
  @raisings[alarms] = @position
  @latest_raising = max(@latest_raising else at, at)
  @raised_after = @latest_date
}

// Whether some raising has been followed by no closing, and by no clearing that rules it out.
pub fn Watch.may_be_on(self) -> Bool {
  last_closing = @closings_by_number.values().max() else 0
  @raisings.any((alarms, raised) => {
    last_closing < raised and alarms.all(alarm => (@last_clearings.get(alarm) else 0) < raised)
  })
}
