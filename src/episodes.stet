// Follows each alarm from its first appearance to its clearing, however many days that takes.
import ./day { Day }
import ./events { AlarmMessage, Entry }

pub data Episode {
  alarm: Text,
  text: Text,      // Its first message.
  first: Moment?,  // This is none if only its clearing was heard.
  cleared: Moment? = none,
  times_raised: Int = 0,
  // The collector wasn't listening for part of it, so it may have cleared and come back unheard.
  has_gap: Bool = false,
  // It was raised during the day, or was open at one of the day's readings. If the clock was wrong
  // at either of its ends, those don't show that.
  was_open_that_day: Bool = false,
}

fn Episode.began(self) -> Moment {
  @first else @cleared else panic("an episode has at least one end")
}

fn Episode.touches(self, day: Day) -> Bool {
  @was_open_that_day or day.is_between(@began(), @cleared)
}

// Of those that have ended, only the day's are kept.
pub type Episodes { open: Map<Text, Episode> = Map(), ended: List<Episode> = [] }
  claim every _, episode in @open { episode.cleared is none }

pub fn Episodes.new() -> Episodes { Episodes {} }

pub fn Episodes.add(edit self, entry: Entry, day: Day) {
  // An alarm stays open, with the time when it first appeared, until its own clearing.
  claim every alarm, before in old @open {
    if not (entry.event is :cleared(message) and message.alarm == alarm) {
      @open.get(alarm) is some(after) and after.first == before.first
    }
  }

  claim if entry.event is :raised(message) and not (old @open).has(message.alarm) {
    @open.get(message.alarm) is some(episode) and episode.first == entry.at
  }

  claim if entry.event is :cleared(message) { not @open.has(message.alarm) }

  // Once it clears, it's kept with both of its times for each day from the one to the other.
  claim if entry.event is :cleared(message)
      and (old @open).get(message.alarm) is some(before)
      and before.first is some(first)
      and first < day.end
      and entry.at >= day.start {
    @ended == old @ended + [Episode { ..before, cleared: entry.at }]
  }

  claim every episode in old @ended { @ended.has(episode) }

  match entry.event {
    :raised(message) => {
      edit episode = @open.get_or_insert(message.alarm, new_episode(message, entry.at))
      episode.times_raised += 1
      if day.has(entry.at) { episode.was_open_that_day = true }
    }
    :cleared(message) => {
      var episode = @open.swap_remove(message.alarm) else new_episode(message, none)
      episode.cleared = entry.at
      if episode.touches(day) { @ended.push(episode) }
    }
    :started(_) | :not_listening(_) => for _, edit episode in @open { episode.has_gap = true }
    :reading(_) if day.has(entry.at) => for _, edit episode in @open {
      episode.was_open_that_day = true
    }
    :listening | :reading(_) | :unclear_alarm(_) | :kept(_) | :logged(_) => {}
  }
}

fn new_episode(message: AlarmMessage, first: Moment?) -> Episode {
  Episode { alarm: message.alarm, text: message.text, first }
}

// The episodes that touch the day, oldest first.
pub fn Episodes.on(self, day: Day) -> List<Episode> {
  // None that was kept for the day is left out, nor any that began by then and is still open.
  claim every episode in @ended { result.has(episode) }
  claim every _, episode in @open {
    if episode.first is some(first) and first < day.end { result.has(episode) }
  }

  still_open = @open.values().filter(episode => episode.touches(day))
  (@ended + still_open).sorted_by(episode => episode.began())
}
