// Takes a round of readings whenever one is due, and listens for alarms in between.
import tasks
import zone { Zone }
import ./events { Column, Plan, Result }
import ./profile { Minutes, Profile, Reading }
import ./schedule
import ./session { Session }

const reconnect_delay = 10s

// How soon a change to the machine's clock is noticed.
const longest_wait = 5s

// Takes one round. Returns whether it has every reading.
pub fn collect_once(plant: Profile, folder: Path) -> Bool {
  var console = begin(plant, folder)
  is_complete = take_round(edit console, plant)
  finish(edit console)
  is_complete
}

// Takes a round at once, and goes on until the task is canceled.
pub fn collect(plant: Profile, folder: Path, here: Zone) {
  var console = begin(plant, folder)
  while not tasks.is_canceled() {
    began = Clock.now()
    _ = take_round(edit console, plant)
    listen_until_due(edit console, began, plant.every_minutes, here)
  }

  finish(edit console)
}

fn begin(plant: Profile, folder: Path) -> Session {
  console = Session.new(plant, folder)
  columns = plant.readings.map(column_of)
  console.record(:started(Plan { plant: plant.plant, every_minutes: plant.every_minutes, columns }))
  console
}

fn finish(edit console: Session) { console.hang_up("the collector was stopped", Clock.now()) }

fn column_of(reading: Reading) -> Column { Column { name: reading.name, unit: reading.unit } }

// A round is filed under the time when it really began, so one that's late never stands in for the
// one that was missed.
fn take_round(edit console: Session, plant: Profile) -> Bool {
  round = Clock.now()

  // If the line has died since the last round, finding that out mustn't cost the first reading.
  _ = console.get_in_step()

  var is_complete = true
  for reading in plant.readings {
    outcome = console.take_reading(reading.question)
    console.record(:reading(Result { round, column: column_of(reading), outcome }))
    if outcome is :missing(_) { is_complete = false }
  }

  is_complete
}

fn listen_until_due(edit console: Session, last_round: Moment, every_minutes: Minutes, here: Zone) {
  var now = Clock.now(), due = schedule.next_after(min(last_round, now), every_minutes, here)
  while now < due and not tasks.is_canceled() {
    if console.is_connected() {
      console.listen(min(due - now, longest_wait))
    } else if due - now <= reconnect_delay {
      _ = tasks.sleep(due - now)  // The round will connect.
    } else {
      _ = tasks.sleep(reconnect_delay)
      _ = console.get_in_step()
    }

    before = replace(edit now, Clock.now())
    if now < before { due = schedule.next_after(now, every_minutes, here) }
  }
}
