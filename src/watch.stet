// Follows one alarm through the journal, to tell whether the operator may close it, and how early.
import ./events { Entry }

pub type Watch {
  pub readonly alarm: Text,
  // Since it was last heard to clear. If the clock was set back, this isn't the journal's last.
  pub readonly latest_raising: Moment? = none,
  // The rest are positions in the journal, which a wrong clock can't change.
  position: Int = 0,
  // The last message that could have raised it, for each list of the alarms that one could have.
  raisings: Map<List<Text>, Int> = Map(),
  last_clearings: Map<Text, Int> = Map(),
  closings_by_number: Map<Int, Int> = Map(),
}

pub fn Watch.new(alarm: Str) -> Watch { Watch { alarm } }

pub fn Watch.add(edit self, entry: Entry) {
  // Each raising, certain or possible, holds a closing back until the alarm is heard to clear.
  claim if (entry.event is :raised(message) and message.alarm == @alarm)
      or (entry.event is :unclear_alarm(heard) and heard.could_have_raised().has(@alarm)) {
    @latest_raising is some(latest) and latest >= entry.at
  }

  claim if old @latest_raising is some(before)
      and not (entry.event is :cleared(message) and message.alarm == @alarm) {
    @latest_raising is some(latest) and latest >= before
  }

  claim @alarm == old @alarm

  @position += 1
  match entry.event {
    :raised(message) => @note_raising([message.alarm], entry.at)
    :unclear_alarm(heard) => @note_raising(heard.could_have_raised(), entry.at)
    :cleared(message) => {
      @last_clearings[message.alarm] = @position
      if message.alarm == @alarm { @latest_raising = none }
    }
    :logged(logged) => if entry.event.closed_alarm() == @alarm {
      @closings_by_number[logged.number] = @position
    }
    :struck(strike) => _ = @closings_by_number.swap_remove(strike.number)
    :started(_) | :listening | :not_listening(_) | :reading(_) | :kept(_) => {}
  }
}

fn Watch.note_raising(edit self, take alarms: List<Text>, at: Moment) {
  if not alarms.has(@alarm) { return }
  @raisings[alarms] = @position
  @latest_raising = max(@latest_raising else at, at)
}

// Whether some raising has been followed by no closing, and by no clearing of any of its meanings.
pub fn Watch.may_be_on(self) -> Bool {
  last_closing = @closings_by_number.values().max() else 0
  @raisings.any((alarms, raised) => {
    last_closing < raised and alarms.all(alarm => (@last_clearings.get(alarm) else 0) < raised)
  })
}
