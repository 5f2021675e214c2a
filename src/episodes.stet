// Follows each alarm from its first appearance to its clearing, however many days that takes.
import ./day { Day }
import ./events { Entry }

pub data Episode {
  alarm: Text,
  text: Text,      // Its first message, if it had one.
  first: Moment?,  // This is none if its raising wasn't heard.
  cleared: Moment? = none,
  is_closed_by_hand: Bool = false,
  times_raised: Int = 0,
  // When the collector first stopped listening during it. It may have cleared and come back
  // unheard.
  first_gap: Moment? = none,
  // It was raised during the day, or was open at one of the day's readings. If the clock was wrong
  // at either of its ends, those don't show that.
  was_open_that_day: Bool = false,
}

pub fn Episode.has_gap(self) -> Bool { @first_gap is not none }

fn Episode.began(self) -> Moment {
  @first else @cleared else panic("an episode has at least one end")
}

fn Episode.touches(self, day: Day) -> Bool {
  @was_open_that_day or day.is_between(@began(), @cleared)
}

// A closing may be written days after its time, so what has happened since then is taken back.
fn Episode.close(edit self, at: Moment, day: Day) {
  @cleared = at
  @is_closed_by_hand = true
  if @first_gap is some(gap) and gap > at { @first_gap = none }
  if at < day.start { @was_open_that_day = false }
}

// Of those that have ended, only the day's are kept.
pub type Episodes { open: Map<Text, Episode> = Map(), ended: List<Episode> = [] }
  claim every _, episode in @open { episode.cleared is none }

pub fn Episodes.new() -> Episodes { Episodes {} }

pub fn Episodes.add(edit self, entry: Entry, day: Day) {
  // An alarm stays open, with the time when it first appeared, until its own clearing or closing.
  claim every alarm, before in old @open {
    if not (entry.event is :cleared(message) and message.alarm == alarm)
        and entry.event.closed_alarm() != alarm {
      @open.get(alarm) is some(after) and after.first == before.first
    }
  }

  claim if entry.event is :raised(message) and not (old @open).has(message.alarm) {
    @open.get(message.alarm) is some(episode) and episode.first == entry.at
  }

  claim if entry.event is :cleared(message) { not @open.has(message.alarm) }

  // Once it clears, it's kept with both of its times for each day from the one to the other.
  claim if entry.event is :cleared(message)
      and (old @open).get(message.alarm) is some(before)
      and before.first is some(first)
      and first < day.end
      and entry.at >= day.start {
    @ended == old @ended + [Episode { ..before, cleared: entry.at }]
  }

  // So is one that's closed, which is marked as closed by hand.
  claim if entry.event is :logged(logged)
      and logged.act is :closing(closing)
      and (old @open).get(closing.alarm) is some(before)
      and before.first is some(first)
      and first < day.end
      and entry.at >= day.start {
    @ended.last() is some(after)
      and after.alarm == before.alarm
      and after.first == first
      and after.cleared == entry.at
      and after.is_closed_by_hand
  }

  claim every episode in old @ended { @ended.has(episode) }

  match entry.event {
    :raised(message) => {
      edit episode = @open.get_or_insert(message.alarm, Episode {
        alarm: message.alarm,
        text: message.text,
        first: entry.at,
      })

      episode.times_raised += 1
      if day.has(entry.at) { episode.was_open_that_day = true }
    }
    :cleared(message) => {
      var episode = @open.swap_remove(message.alarm) else unheard(message.alarm, message.text)
      episode.cleared = entry.at
      if episode.touches(day) { @ended.push(episode) }
    }
    :logged(_) => if entry.event.closed_alarm() is some(alarm) {
      var episode = @open.swap_remove(alarm) else unheard(alarm, "")
      episode.close(entry.at, day)
      if episode.touches(day) { @ended.push(episode) }
    }
    :started(_) | :not_listening(_) => for _, edit episode in @open {
      episode.first_gap = min(episode.first_gap else entry.at, entry.at)
    }
    :reading(_) if day.has(entry.at) => for _, edit episode in @open {
      episode.was_open_that_day = true
    }
    :listening | :reading(_) | :unclear_alarm(_) | :kept(_) | :struck(_) => {}
  }
}

fn unheard(alarm: Str, text: Str) -> Episode { Episode { alarm, text, first: none } }

// The episodes that touch the day, oldest first.
pub fn Episodes.on(self, day: Day) -> List<Episode> {
  // None that was kept for the day is left out, nor any that began by then and is still open.
  claim every episode in @ended { result.has(episode) }
  claim every _, episode in @open {
    if episode.first is some(first) and first < day.end { result.has(episode) }
  }

  still_open = @open.values().filter(episode => episode.touches(day))
  (@ended + still_open).sorted_by(episode => episode.began())
}
