// readings collect --profile FILE --data FOLDER [--once] --console PROGRAM [-- ARGUMENT...]
// readings sheet --data FOLDER [--date DATE] [--summary]
// readings enter --data FOLDER --by NAME [--at TIME] --reading NAME --value V
// readings note --data FOLDER --by NAME [--at TIME] --text TEXT
// readings close --data FOLDER --by NAME [--at TIME] --alarm NAME --text WHY
// readings strike --data FOLDER --by NAME --entry N --text WHY
import cli
import exec
import io
import sockets
import system
import time
import zone { Zone }
import ./collector
import ./day { Day }
import ./events { Strike }
import ./journal
import ./layout
import ./operator { Refusal, Request }
import ./profile
import ./sheet { Sheet }
import ./watch { Watch }
import ./wire { Terminal, Wire }

// The program never replaces, cuts or removes a file. It only adds lines. What the console's own
// program does is beyond this claim.
claim never uses files except [
  files.read,
  io.make_folders,
  io.lock,
  io.append_lines,
  exec.start,
  io.open_appender,
  io.Appender.add,
  io.Appender.sync,
  io.Appender.into_bookmark,
]

// Takes a water plant's routine readings from its console.
type Readings =
  | collect(Collect)       // ask for readings on schedule, and listen for alarms
  | sheet(SheetOptions)    // print the daily sheet
  | enter(Enter)           // record a reading that was taken by hand
  | note(Note)             // record a remark
  | close(Close)           // record that an alarm was seen to be off at the console
  | strike(StrikeOptions)  // take an entry back

data Collect {
  profile: cli.File,      // what to ask, and the shapes of the console's messages
  data: cli.File,         // where to keep the journal
  once: Bool,             // take one round and exit, with 3 if a reading is missing
  console: cli.Setting,   // the program that reaches the console, such as picocom or ssh
  arguments: List<Text>,  // that program's arguments, after --
}

data SheetOptions {
  data: cli.File,    // where the journal is
  date: time.Date?,  // the day to print, as 2027-01-07, if it isn't today
  summary: Bool,     // add each reading's low and high for the day
}

data Enter {
  data: cli.File,  // where the journal is
  by: Text,        // who is writing
  at: Text?,       // the local time, as 2027-01-07T08:15, if it isn't now
  reading: Text,   // its name in the profile
  value: Text,     // a decimal number
}

data Note {
  data: cli.File,     // where the journal is
  by: Text,           // who is writing
  at: Text?,          // the local time, as 2027-01-07T08:15, if it isn't now
  text: cli.AnyText,  // the remark
}

data Close {
  data: cli.File,     // where the journal is
  by: Text,           // who is writing
  at: Text?,          // when you looked, in local time as 2027-01-07T08:15, if it isn't now
  alarm: Text,        // its name on the sheet
  text: cli.AnyText,  // why it's being closed
}

data StrikeOptions {
  data: cli.File,     // where the journal is
  by: Text,           // who is writing
  entry: Int,         // its number in the log
  text: cli.AnyText,  // why it's being struck
}

Readings is cli.Cli
SheetOptions is cli.Cli { data as "--data FOLDER", date as "--date DATE" }

Note is cli.Cli {
  data as "--data FOLDER", by as "--by NAME", at as "--at TIME"
}

StrikeOptions is cli.Cli {
  data as "--data FOLDER", by as "--by NAME", text as "--text WHY"
}

Enter is cli.Cli {
  data as "--data FOLDER"
  by as "--by NAME"
  at as "--at TIME"
  reading as "--reading NAME"
}

Close is cli.Cli {
  data as "--data FOLDER"
  by as "--by NAME"
  at as "--at TIME"
  alarm as "--alarm NAME"
  text as "--text WHY"
}

Collect is cli.Cli {
  profile as "--profile FILE"
  data as "--data FOLDER"
  console as "--console PROGRAM"
  arguments as "ARGUMENT"
}

// Long enough to stop the console's program, and to record the end of a round.
const shutdown_grace = 30s

fn run_collect(options: Collect, here: Zone) -> u8 {
  plant = profile.parse(io.read(options.profile.path())) catch e {
    return match e {
      profile.Invalid(invalid) => report(2, "{options.profile}: {invalid.message}")
      io.Error(error) => report(2, "{error}")
    }
  }

  folder = options.data.path()
  io.make_folders(folder)

  // Two collectors would take each other's replies.
  _lock = io.lock("{folder}/", 0s) catch io.Error { reason: :busy, .. } {
    return report(1, "another collector is using {options.data}")
  }

  command = exec.any_program(options.console.setting(), options.arguments)
  (is_complete, received) = sockets.until_signal([:int, :term, :hup], shutdown_grace, () => {
    with Wire = Terminal.new(command) {
      if options.once { return collector.collect_once(plant, folder) }
      collector.collect(plant, folder, here)
      true
    }
  })

  if received is some(signal) { Signals.exit_with_signal(signal) }
  if is_complete { 0 } else { 3 }
}

fn run_sheet(options: SheetOptions, here: Zone) -> u8 {
  now = Clock.now()
  today = here.to_local(now).date
  date = options.date else today
  if date > today { return report(2, "{date} hasn't come yet") }

  var daily = Sheet.new(Day.of(date, here) else panic("the clock is before the year 10000"))
  journal.each_line(options.data.path(), line => daily.add(line))
  io.write_stdout(layout.text_of(daily.contents(now), has_summary: options.summary))
  0
}

fn run_enter(options: Enter, here: Zone) -> u8 {
  request = Request.reading(options.reading, options.value)
  write_entry(options.data.path(), options.by, options.at, here, request)
}

fn run_note(options: Note, here: Zone) -> u8 {
  text = operator.words("--text", options.text.text())
  write_entry(options.data.path(), options.by, options.at, here, :note(text))
}

fn run_close(options: Close, here: Zone) -> u8 {
  request = Request.closing(Watch.new(options.alarm), operator.words("--text", options.text.text()))
  write_entry(options.data.path(), options.by, options.at, here, request)
}

fn write_entry(folder: Path, by: Str, typed_time: Str?, here: Zone, request: Request) -> u8 {
  claim before io.write_stdout(_) { operator.write returned _ }

  // The clock is read first, so that a wait for the journal doesn't move the entry past an alarm.
  at = operator.time_of(typed_time, here, Clock.now())
  number = operator.write(folder, operator.words("--by", by), at, here, request)
  io.write_stdout("entry {number}\n")
  0
}

fn run_strike(options: StrikeOptions) -> u8 {
  (by, why) = (operator.words("--by", options.by), operator.words("--text", options.text.text()))
  operator.strike(options.data.path(), Strike { number: options.entry, by, why }, Clock.now())
  0
}

fn report(exit_code: u8, message: Str) -> u8 {
  io.report(exit_code, "readings: {system.unquoted_line(message)}")
}

fn run(command: Readings, here: Zone) -> u8 {
  match command {
    :collect(options) => run_collect(options, here)
    :sheet(options) => run_sheet(options, here)
    :enter(options) => run_enter(options, here)
    :note(options) => run_note(options, here)
    :close(options) => run_close(options, here)
    :strike(options) => run_strike(options)
  }
}

fn main() -> u8 {
  command = cli.read<Readings>("readings") catch e { return cli.report(e) }
  here = zone.local(system.time_zone()) catch e { return report(2, "{e}") }
  run(command, here) catch e {
    match e {
      Refusal(refusal) => report(2, refusal.message)
      else => report(1, "{e}")
    }
  }
}
