// Follows each alarm from its first appearance to its clearing, however many days that takes.
import ./day { Day }
import ./events { AlarmMessage, Entry }

pub data Episode {
  alarm: Text,
  text: Text,      // Its first message.
  first: Moment?,  // This is none if only its clearing was heard.
  cleared: Moment? = none,
  times_raised: Int = 0,
  // The collector wasn't listening for part of it, so it may have cleared and come back unheard.
  has_gap: Bool = false,
}

// Of those that have ended, only the day's are kept.
pub type Episodes { open: Map<Text, Episode> = Map(), ended: List<Episode> = [] }

pub fn Episodes.new() -> Episodes { Episodes {} }

pub fn Episodes.add(edit self, entry: Entry, day: Day) {
  // An alarm stays open, with the time when it first appeared, until its own clearing.
  claim every alarm, before in old @open {
    if not (entry.event is :cleared(message) and message.alarm == alarm) {
      @open.get(alarm) is some(after) and after.first == before.first
    }
  }

  claim if entry.event is :raised(message) and not (old @open).has(message.alarm) {
    @open.get(message.alarm) is some(episode) and episode.first == entry.at
  }

  claim if entry.event is :cleared(message) { not @open.has(message.alarm) }

  match entry.event {
    :raised(message) =>
      @open.get_or_insert(message.alarm, new_episode(message, entry.at)).times_raised += 1
    :cleared(message) => {
      var episode = @open.swap_remove(message.alarm) else new_episode(message, none)
      episode.cleared = entry.at

      // The clock may have been set back in between.
      first = episode.first else entry.at
      if day.overlaps(min(first, entry.at), max(first, entry.at)) { @ended.push(episode) }
    }
    :started(_) | :not_listening(_) => for _, edit episode in @open { episode.has_gap = true }
    :listening | :reading(_) | :unclear_alarm(_) | :kept(_) => {}
  }
}

fn new_episode(message: AlarmMessage, first: Moment?) -> Episode {
  Episode { alarm: message.alarm, text: message.text, first }
}

// The episodes that touch the day, oldest first.
pub fn Episodes.on(self, day: Day) -> List<Episode> {
  still_open =
    @open.values().filter(episode => episode.first is some(first) and day.overlaps(first, none))
  (@ended + still_open).sorted_by(
    episode => episode.first else episode.cleared else panic("an episode has at least one end")
  )
}
