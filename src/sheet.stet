// Gathers what a day's sheet shows, for the layout module to print. It goes through the journal's
// lines in order, and keeps only what the day needs.
import ./day { Day }
import ./episodes { Episode, Episodes }
import ./events { Entry }
import ./journal { Line }
import ./logbook { Logbook, Written }
import ./outages { Outages, Period }
import ./rounds { Rounds, Table }
import ./tally { Tally, count_in, times_counted }
import ./unclear { Message, UnclearMessages }
import ./values { Values }

pub type Sheet {
  day: Day,
  rounds: Rounds = Rounds.new(),
  episodes: Episodes = Episodes.new(),
  outages: Outages = Outages.new(),
  unclear: UnclearMessages = UnclearMessages.new(),
  logbook: Logbook = Logbook.new(),
  kept: Tally = Map(),
  // A damaged line has no time, so it's shown on every day between its neighbors.
  damaged: List<Int> = [],
  damaged_since_last_entry: List<Int> = [],
  last_entry: Moment? = none,
}

pub fn Sheet.new(take day: Day) -> Sheet { Sheet { day } }

pub fn Sheet.add(edit self, line: Line) {
  // Each entry reaches these three, whatever its date, so their claims apply to it.
  claim if line is :entry(given) {
    Rounds.add(entry: given) called
      and Episodes.add(entry: given) called
      and UnclearMessages.add(entry: given) called
  }

  // A struck entry reaches the log, and nothing else.
  claim if line is :entry(given) | :struck(given, _) { Logbook.add(entry: given) called }
  claim if line is :struck(_, _) { identical(self, Sheet { ..old self, logbook: @logbook }) }

  match line {
    :entry(entry) => {
      @logbook.add(entry, none, @day)
      @add_entry(entry)
    }
    :struck(entry, strike) => @logbook.add(entry, strike, @day)
    :damaged(number) => if (@last_entry else @day.start) < @day.end {
      @damaged_since_last_entry.push(number)
    }
  }
}

fn Sheet.add_entry(edit self, entry: Entry) {
  // Each of the day's texts is counted once under its whole self, and no other count changes.
  claim every key: (Text, Text) {
    is_its_entry = entry.event is :kept(kept) and key.0 == kept.why.label and key.1 == kept.text
    times_counted(@kept, key) - times_counted(old @kept, key)
      == if is_its_entry and @day.start <= entry.at < @day.end { 1 } else { 0 }
  }

  // The operator's times say nothing of when the lines around them were written.
  if not entry.event.is_by_hand() {
    damaged = replace(edit @damaged_since_last_entry, [])
    if entry.at >= @day.start { @damaged.append(damaged) }
    @last_entry = entry.at
  }

  @rounds.add(entry, @day)
  @episodes.add(entry, @day)
  @outages.add(entry, @day)
  @unclear.add(entry, @day)
  if entry.event is :kept(kept) and @day.has(entry.at) {
    count_in(edit @kept, kept.why.label, kept.text, entry.at)
  }
}

// All that a day's sheet shows.
pub data Contents {
  day: read Day,
  plant: Text?,  // This is none if the collector hadn't been started by then.
  rounds: Table,
  values: Values,
  alarms: List<Episode>,
  unclear: Tally,
  outages: List<Period>,
  log: List<Written>,
  kept: read Tally,
  damaged: List<Int>,
}

pub fn Sheet.contents(self, now: Moment) -> Contents {
  plan = @rounds.plan_at(@day.end - 1ms)
  rounds = @rounds.table(@day, now)
  values = Values.of(rounds, @logbook.readings())
  Contents {
    day: @day,
    plant: plan?.plant,
    rounds,
    values,
    alarms: @episodes.on(@day),
    unclear: tally_of(@unclear.on(@day)),
    outages: @outages.on(@day, now, plan?.every_minutes else 1440),
    log: @logbook.in_order(),
    kept: @kept,
    damaged: @damaged + @damaged_since_last_entry,
  }
}

fn tally_of(take messages: List<Message>) -> Tally {
  messages.sort_by(message => message.number)
  var texts = Tally()
  for message in messages {
    count_in(edit texts, message.heard.could_be.join(", or "), message.heard.text, message.at)
  }

  texts
}
