// These run the real main on a simulated machine. test/console.py runs it on a real terminal.
import exec { Script }
import tasks
import server/scenarios {
  CommandResult, check_concurrent, power_loss, read_file, read_file_bytes, run_command,
  start_command, wait, write_file,
}
import ./events { Entry }
import ./history { down, listening, logged, raised, round, started }
import ./plant_in_may {
  expect_entry, expect_refusal, journal_file, lines_of, may_journal, sheet_on, tank_and_chlorine,
}
import ./samples { sample_json }

fn with_tool(settings: [Str] = [], scene: fn()) {
  files: [(Str, [u8])] = [
    ("plant.json", sample_json),
    ("bad.json", sample_json.replace(`={value}`, "=")),
  ]
  scenarios.run(main, autostart: false, settings: settings, files: files, scene)
}

// It prints one alarm, and never answers.
fn deaf_console() -> Script { Script { steps: [:stdout("<17 LOW>\n"), :read_to_end] } }

const collect = "collect --profile plant.json --data data --console console"

test "a profile that's missing or wrong is reported before anything starts" with scenarios {
  with_tool(() => {
    expect run_command("collect --profile bad.json --data data --console console")
      == CommandResult {
        exit_code: 2,
        stderr: "readings: bad.json: Level: the reply needs a \{value}\n",
      }

    expect run_command("collect --profile none.json --data data --console console").exit_code == 2
    expect Exec.calls.is_empty()
  })
}

test "a round with gaps exits with 3, and the console's options are its own" with scenarios {
  with_tool(() => {
    Exec.register("console", deaf_console())
    expect run_command("{collect} --once -- -b 9600").exit_code == 3
    expect Exec.calls[0] == ["console", "-b", "9600"]
    expect read_file("data/journal.jsonl") is some(text) and text.contains("Alarm 17")
  })
}

test "a second collector is refused, and the first stops cleanly at a signal" with scenarios {
  with_tool(() => {
    Exec.register("console", deaf_console())
    first = start_command(collect)
    wait(2s)
    expect run_command(collect)
      == CommandResult { exit_code: 1, stderr: "readings: another collector is using data\n" }
    first.signal(:term)
    expect first.wait_for_exit(10s) == 143
    expect read_file("data/journal.jsonl") is some(text)
      and text.contains("the collector was stopped")
  })
}

test "the sheet shows what was collected, for today unless it's given a date" with scenarios {
  with_tool(() => {
    Exec.register("console", deaf_console())
    _ = run_command("{collect} --once")
    today = run_command("sheet --data data")
    expect today.exit_code == 0 and today.stdout.contains("<17 LOW>")
    expect today.stdout.contains("every reading  the console was silent or disconnected")
    expect run_command("sheet --data data --date 2027-03-01") == today
    expect not run_command("sheet --data data --date 2027-02-28").stdout.contains("<17 LOW>")
  })
}

test "today is the machine's own, and not UTC's" with scenarios {
  with_tool(["TZ=HST10"], () => {
    Exec.register("console", deaf_console())
    _ = run_command("{collect} --once")
    expect todays_sheet().contains("for 2027-02-28 (HST)") and todays_sheet().contains("<17 LOW>")
  })
}

test "there's no sheet without a journal, or for a day to come" with scenarios {
  with_tool(() => {
    expect run_command("sheet --data data") == CommandResult {
      exit_code: 1,
      stderr: "readings: \"data/journal.jsonl\": no such file or folder\n",
    }

    expect run_command("sheet --data data --date 9999-12-31")
      == CommandResult { exit_code: 2, stderr: "readings: 9999-12-31 hasn't come yet\n" }
  })
}

fn console_that_exits_after(text: Str) -> Script { Script { steps: [:stdout(text)] } }

fn todays_sheet() -> Text {
  result = run_command("sheet --data data")
  expect result.exit_code == 0
  result.stdout
}

test "a fault that a hang-up cut short stays on the sheets until it's heard to clear"
    with scenarios {
  with_tool(() => {
    for (printed, is_listed) in [("!8", true), ("~8", true), ("~8\n", true), ("\n", false)] {
      Exec.register("console", console_that_exits_after(printed))
      _ = run_command("{collect} --once")
      expect todays_sheet().contains("Fault 8 raised, or the start") == is_listed
      wait(24h)
    }
  })
}

test "an alarm is on the sheet while the collector runs, and still is after a power cut"
    with scenarios {
  with_tool(() => {
    Exec.register("console", deaf_console())
    _ = start_command(collect)
    wait(1s)
    expect todays_sheet().contains("<17 LOW>")
    power_loss()
    expect todays_sheet().contains("<17 LOW>")
  })
}

test "a crash, a power cut or a bad disk spoils nothing recorded before it or after it"
    with scenarios {
  with_tool(() => {
    Exec.register("console", console_that_exits_after("<1 BEFORE>\n"))
    expect run_command("{collect} --once").exit_code == 3
    before = read_file("data/journal.jsonl") else panic("there's a journal")

    Exec.register("console", console_that_exits_after("<2 DURING>\n"))
    _ = simulate(() => run_command("{collect} --once"))

    Exec.register("console", console_that_exits_after("<3 AFTER>\n"))
    expect run_command("{collect} --once").exit_code == 3
    whole = read_file_bytes("data/journal.jsonl") else panic("there's a journal")
    power_loss()
    expect read_file_bytes("data/journal.jsonl") == whole and whole.starts_with(before)
    expect todays_sheet().contains("<1 BEFORE>") and todays_sheet().contains("<3 AFTER>")
  })
}

fn in_may(scene: fn()) {
  with_tool(() => {
    write_file(journal_file, may_journal())
    scene()
  })
}

test "notes are listed on their own day, by time and then number, and change nothing else"
    with scenarios {
  in_may(() => {
    (fifth, sixth) = (sheet_on("2026-05-05"), sheet_on("2026-05-06"))
    expect_entry(1, "note --by Op1 --at 2026-05-06T14:00 --text 'Power out.\nGenerator on.'")
    expect_entry(2, "note --by 'Op\t2' --at 2026-05-06T00:00 --text -ve")
    expect_entry(3, "note --by Op1 --at 2026-05-06T14:00 --text 'Power on.'")
    log = """
      OPERATOR'S LOG
      No.  Time   By       Entry
      2    00:00  Op\\x092  note: -ve
      1    14:00  Op1      note: Power out.\\nGenerator on.
      3    14:00  Op1      note: Power on.
      """
    expect sheet_on("2026-05-06") == sixth.replace("TEXT KEPT", "{log}\n\nTEXT KEPT")
    expect sheet_on("2026-05-05") == fifth

    expect_entry(4, "note --by Op1 --text today")
    expect sheet_on("2027-03-01").contains("Op1  note: today\n")
  })
}

test "a note is refused for a blank, or for a time that can't be right" with scenarios {
  in_may(() => {
    expect_refusal("note --by ' ' --text a", "--by can't be blank")
    expect_refusal("note --by Op1 --text ''", "--text can't be blank")
    note = "note --by Op1 --text a --at"
    expect_refusal("{note} 2027-03-02T00:00", "--at 2027-03-02T00:00 hasn't come yet")
    expect_refusal(
      "{note} 2026-05-03T23:59",
      "2026-05-03T23:59 is before the collector's first start",
    )
    expect_entry(1, "{note} 2026-05-04T00:00")
  })
}

test "an entry doesn't make a journal that's missing" with scenarios {
  with_tool(() => {
    write_file("d/other", "")
    expect run_command("note --data d --by Op1 --text a") == CommandResult {
      exit_code: 1,
      stderr: "readings: \"d/journal.jsonl\": no such file or folder\n",
    }

    expect read_file(journal_file) is none
  })
}

test "an entry after a torn line is whole, and doesn't date that line" with scenarios {
  in_may(() => {
    write_file(journal_file, may_journal() + `{"at":"2026-05-06T0`)
    expect_entry(1, "note --by Op1 --at 2026-05-04T08:00 --text early")
    expect sheet_on("2026-05-04").contains("note: early")
    expect not sheet_on("2026-05-04").contains("DAMAGED")
    expect sheet_on("2026-05-07").ends_with("DAMAGED LINES IN THE JOURNAL\n17\n")
  })
}

test "a reading by hand has its own row, after a round of the same time, and leaves its gap"
    with scenarios {
  in_may(() => {
    enter = "enter --by Op1 --at 2026-05-05T"
    expect_entry(1, "{enter}08:15 --reading Tank --value -0.50")
    expect_entry(2, "{enter}00:00 --reading 'Free chlorine' --value 0.58")
    expect_entry(3, "{enter}08:15 --reading Tank --value +007")
    expect sheet_on("2026-05-05").contains("""
      READINGS
      Time            Tank  Free chlorine
                         %           mg/L
      00:00           68.0
      00:00 by hand                  0.58
      08:15 by hand  -0.50
      08:15 by hand   +007
      12:00           71.5           0.61

      GAPS
      00:00  Free chlorine  the console said: ERROR: IN CALIBRATION

      ALARMS
      """)
    expect sheet_on("2026-05-05").contains("\n2    00:00  Op1  Free chlorine 0.58 mg/L\n")
  })
}

test "a reading by hand needs a decimal number" with scenarios {
  in_may(() => {
    for value in ["", "5,8", ".5", "5.", "1e3", " 5", "5 %", "+-5", "1.2.3"] {
      expect_refusal(
        "enter --by Op1 --reading Tank --value '{value}'",
        "--value {value} isn't a decimal number",
      )
    }
  })
}

test "a reading by hand has to be in the profile that was in use at its time" with scenarios {
  in_may(() => {
    write_file(journal_file, may_journal() + lines_of([started("2026-05-06 13:00", 1440, ["pH"])]))
    enter = "enter --by Op1 --value 7 --at 2026-05-06T"
    not_in_use = "isn't in the profile that was in use at 2026-05-06T"
    expect_refusal("{enter}12:59 --reading pH", "pH {not_in_use}12:59")
    expect_refusal("{enter}13:00 --reading Tank", "Tank {not_in_use}13:00")
    expect_entry(1, "{enter}12:59 --reading Tank")
    expect_entry(2, "{enter}13:00 --reading pH")

    // No round has the new column, so it's no gap of theirs.
    expect sheet_on("2026-05-06").contains("""
      Time           Tank  Free chlorine  pH
                        %           mg/L   %
      00:00          73.2           0.64
      12:00
      12:59 by hand     7
      13:00 by hand                        7

      GAPS
      12:00  every reading  no round was taken: the collector was off or held up

      ALARMS
      """)
  })
}

const close_23 = "close --by Op1 --alarm 'Fault 23' --text off"

test "a closed alarm shows the closing's time on each of its days, and is gone after them"
    with scenarios {
  in_may(() => {
    expect_entry(1, "{close_23} --at 2026-05-05T09:00")
    expect sheet_on("2026-05-04").contains("Fault 23  08:00:00    2026-05-05 09:00 by hand  !F23")
    expect sheet_on("2026-05-05").contains("08:00:00  09:00 by hand  !F23 (2 times)\n")
    expect sheet_on("2026-05-05").contains("1    09:00  Op1  closed Fault 23: off\n")
    expect sheet_on("2026-05-06").contains("ALARMS\nnone\n")
  })
}

test "an alarm is closed only while it's open, and not before its latest raising" with scenarios {
  in_may(() => {
    expect_refusal("close --by Op1 --alarm 'Fault 9' --text off", "Fault 9 isn't open")
    expect_refusal("close --by Op1 --alarm 'Fault 23' --text ' '", "--text can't be blank")
    expect_refusal(
      "{close_23} --at 2026-05-05T06:59",
      "Fault 23 can't be closed before its latest raising, at 2026-05-05T07:00:00",
    )
    expect_entry(1, "{close_23} --at 2026-05-05T07:00")
    expect_refusal(close_23, "Fault 23 isn't open")
  })
}

test "a closing doesn't hide a raising that was heard later, with the clock behind" with scenarios {
  with_tool(() => {
    write_journal([
      [started("2026-05-05 00:00", 360, tank_and_chlorine), listening("2026-05-05 00:00")],
      round("2026-05-05 00:00", ["Tank"], "72.4"),
      round("2099-01-01 00:00", ["Tank"], "72.4"),
      round("2026-05-05 06:00", ["Tank"], "72.4"),
      [raised("2026-05-05 08:00", "Fault 23")],
      round("2026-05-05 12:00", ["Tank"], "72.4"),
      round("2026-05-05 18:00", ["Tank"], "72.4"),
      round("2026-05-06 00:00", ["Tank"], "72.4"),
      [started("1970-01-01 00:00", 360, tank_and_chlorine), listening("1970-01-01 00:00")],
      round("1970-01-01 00:00", ["Tank"], "72.4"),
      [raised("1970-01-01 00:01", "Fault 23")],
      round("2026-05-06 06:00", ["Tank"], "72.4"),
    ])
    expect_refusal(
      "{close_23} --at 2026-05-05T09:00",
      "Fault 23 can't be closed before its latest raising, recorded after 2026-05-06T00:00:01",
    )
    expect sheet_on("2026-05-06").contains("NOT YET")
    expect_entry(1, "{close_23} --at 2026-05-06T07:00")
  })
}

test "a round's own time holds a closing back, if the clock was set back during it" with scenarios {
  in_may(() => {
    var late =
      round("2026-05-06 12:00", ["Tank"], "72.4") + [raised("1970-01-01 00:01", "Fault 23")]
    late[0].at = Moment.epoch()
    write_file(journal_file, may_journal() + lines_of(late))
    expect_refusal(
      "{close_23} --at 2026-05-06T11:59",
      "Fault 23 can't be closed before its latest raising, recorded after 2026-05-06T12:00:00",
    )
    expect_entry(1, "{close_23} --at 2026-05-06T12:00")
  })
}

fn close_fault(id: Int, when: Str) -> Text {
  "close --by Op1 --text off --alarm 'Fault {id}' --at 2026-05-{when}"
}

test "an unclear message ends with the latest closing, once all of its alarms are closed"
    with scenarios {
  in_may(() => {
    expect_refusal(
      close_fault(2, "04T08:59"),
      "Fault 2 can't be closed before its latest raising, at 2026-05-04T09:00:00",
    )
    expect_entry(1, close_fault(2, "06T10:00"))
    expect_refusal(close_fault(2, "06T11:00"), "Fault 2 isn't open")
    expect_entry(2, close_fault(23, "05T09:00"))
    expect sheet_on("2026-05-07").contains("!F232")
    expect not sheet_on("2026-05-06").contains("the start of a longer message")

    expect_entry(3, close_fault(232, "04T09:00"))
    expect sheet_on("2026-05-06").contains("!F232")
    expect sheet_on("2026-05-06").contains("\nFault 2  not heard   10:00 by hand\n")
    expect not sheet_on("2026-05-07").contains("!F232")
  })
}

fn expect_strike(number: Int, why: Str) {
  expect run_command("strike --data d --by Op2 --entry {number} --text '{why}'") == CommandResult {}
}

test "a morning's entries, with a mistake, give these sheets" with scenarios {
  in_may(() => {
    enter = "enter --by Op1 --at 2026-05-05T08:15 --reading 'Free chlorine' --value"
    expect_entry(1, "{enter} 5.8")
    expect_strike(1, "point misplaced")
    expect_entry(2, "{enter} 0.58")
    close = "close --by Op1 --alarm 'Fault 23' --text 'off at the console' --at"
    expect_refusal(
      "{close} 2026-05-05T06:30",
      "Fault 23 can't be closed before its latest raising, at 2026-05-05T07:00:00",
    )
    expect_entry(3, "{close} 2026-05-05T09:00")
    expect_entry(4, "note --by Op2 --at 2026-05-06T14:00 --text 'Power out.\nGenerator on.'")
    expect sheet_on("2026-05-05") == """
      Plant
      Daily sheet for 2026-05-05 (UTC)

      READINGS
      Time           Tank  Free chlorine
                        %           mg/L
      00:00          68.0
      08:15 by hand                 0.58
      12:00          71.5           0.61

      GAPS
      00:00  Free chlorine  the console said: ERROR: IN CALIBRATION

      ALARMS
      Alarm     First seen           Cleared        Message
      Fault 23  2026-05-04 08:00:00  09:00 by hand  !F23 (2 times)

      UNCLEAR ALARM MESSAGES (check these at the console)
      2026-05-04 09:00:00  Fault 2 raised, or Fault 23 raised, or Fault 232 raised:
                           !F232
      2026-05-04 10:00:00  Fault 23 raised, or the start of a longer message:
                           !F23

      NOT LISTENING (alarms may have been missed)
      none

      OPERATOR'S LOG
      No.  Time   By   Entry
      1    08:15  Op1  Free chlorine 5.8 mg/L (STRUCK by Op2: point misplaced)
      2    08:15  Op1  Free chlorine 0.58 mg/L
      3    09:00  Op1  closed Fault 23: off at the console

      TEXT KEPT FOR THE OPERATOR
      none

      """

    expect sheet_on("2026-05-06") == """
      Plant
      Daily sheet for 2026-05-06 (UTC)

      READINGS
      Time   Tank  Free chlorine
                %           mg/L
      00:00  73.2           0.64
      12:00

      GAPS
      12:00  every reading  no round was taken: the collector was off or held up

      ALARMS
      none

      UNCLEAR ALARM MESSAGES (check these at the console)
      2026-05-04 09:00:00  Fault 2 raised, or Fault 23 raised, or Fault 232 raised:
                           !F232

      NOT LISTENING (alarms may have been missed)
      00:00:02 onward  the collector ended without warning, at this time or later

      OPERATOR'S LOG
      No.  Time   By   Entry
      4    14:00  Op2  note: Power out.\\nGenerator on.

      TEXT KEPT FOR THE OPERATOR
      none

      """
  })
}

test "a struck closing leaves only its line in the log, and the alarm can be closed again"
    with scenarios {
  in_may(() => {
    (fifth, sixth) = (sheet_on("2026-05-05"), sheet_on("2026-05-06"))
    expect_entry(1, "{close_23} --at 2026-05-05T09:00")
    expect_strike(1, "wrong\nalarm")
    log = """
      OPERATOR'S LOG
      No.  Time   By   Entry
      1    09:00  Op1  closed Fault 23: off (STRUCK by Op2: wrong\\nalarm)
      """
    expect sheet_on("2026-05-05") == fifth.replace("TEXT KEPT", "{log}\n\nTEXT KEPT")
    expect sheet_on("2026-05-06") == sixth
    expect_entry(2, "{close_23} --at 2026-05-05T08:00")
  })
}

test "a strike needs a name, a reason and an entry that stands" with scenarios {
  in_may(() => {
    expect_entry(1, "note --by Op1 --text a")
    expect_refusal("strike --by '' --entry 1 --text a", "--by can't be blank")
    expect_refusal("strike --by Op1 --entry 1 --text ''", "--text can't be blank")
    for number in [-1, 0, 2] {
      expect_refusal("strike --by Op1 --entry {number} --text a", "there's no entry {number}")
    }

    expect_strike(1, "a")
    expect_refusal("strike --by Op1 --entry 1 --text a", "entry 1 is already struck")
  })
}

test "a struck entry's number isn't given again, even if its line is damaged" with scenarios {
  in_may(() => {
    expect_entry(1, "note --by Op1 --text a")
    expect_strike(1, "a")
    write_file(journal_file, (read_file(journal_file) else "").replace("logged", "lo#ged"))
    expect_entry(2, "note --by Op1 --text a")
  })
}

test "an entry is refused if a damaged line has left it no number" with scenarios {
  in_may(() => {
    damaged = logged("2026-05-06 08:00", :note("a"), Int.max_value())
    write_file(journal_file, may_journal() + lines_of([damaged]))
    expect_refusal("note --by Op1 --text a", "no entry can follow number {Int.max_value()}")
  })
}

const commands_of_each_kind: [Str] = [
  "enter --data d --by Op1 --at 2026-05-05T08:15 --reading Tank --value 5",
  "note --data d --by Op1 --at 2026-05-05T08:15 --text a",
  "close --data d --by Op1 --at 2026-05-05T10:00 --alarm 'Fault 23' --text off",
  "close --data d --by Op1 --at 2026-05-05T10:00 --alarm 'Fault 2' --text off",
  "strike --data d --by Op1 --entry 1 --text wrong",
]

test "two commands at once do what they'd do one after the other" with scenarios {
  (first, second) = each((0, 1), (2, 2), (3, 4), (4, 4))
  in_may(() => {
    expect_entry(1, close_fault(2, "05T09:00"))
    check_concurrent(commands_of_each_kind[first], commands_of_each_kind[second], reads: [
      "sheet --data d --date 2026-05-05",
    ])
  })
}

test "an entry whose number was printed survives a crash, a power cut or a bad disk"
    with scenarios {
  in_may(() => {
    note = "note --data d --by Op1 --at 2026-05-05T08:15 --text"
    texts = ["before", "one", "other", "after"]
    var results: List<CommandResult> = [run_command("{note} before")]
    results.append(simulate(() => tasks.map(texts[1..3], text => run_command("{note} {text}"))))
    results.push(run_command("{note} after"))
    expect results[0].exit_code == 0 and results[3].exit_code == 0
    power_loss()

    log = sheet_on("2026-05-05").lines().filter(line => line.contains("note: "))
    for index, line in log { expect line.starts_with("{index + 1} ") }
    for index, result in results {
      number = result.stdout.trim().strip_prefix("entry ") else continue
      expect log.has("{number}    08:15  Op1  note: {texts[index]}")
    }
  })
}

test "a strike that succeeded survives a power cut, and so does its entry" with scenarios {
  in_may(() => {
    expect_entry(1, "note --by Op1 --at 2026-05-05T08:15 --text a")
    result = simulate(() => run_command(commands_of_each_kind[4]))
    power_loss()
    expect sheet_on("2026-05-05").contains("note: a")
    expect result.exit_code != 0 or sheet_on("2026-05-05").contains("note: a (STRUCK")
  })
}

const collect_once = "collect --profile plant.json --data d --console console --once"

test "a closing and the collector's record of that alarm take turns" with scenarios {
  in_may(() => {
    Exec.register("console", console_that_exits_after("!23\n"))  // It may be fault 23.
    check_concurrent(commands_of_each_kind[2], collect_once, reads: [
      "sheet --data d --date 2026-05-05",
    ])
  })
}

// Either the closing is refused, or the alarm starts a new line.
test "an alarm that comes while it's being closed isn't hidden" with scenarios {
  with_tool(() => {
    write_file(journal_file, may_journal().replace("Fault 23", "Alarm 17"))
    Exec.register("console", console_that_exits_after("<17 LOW>\n"))
    close = "close --data d --by Op1 --at 2026-05-05T10:00 --alarm 'Alarm 17' --text off"
    results =
      simulate(only: [:slow], () => tasks.map([close, collect_once], line => run_command(line)))
    expect results[0].exit_code is 0 | 2 and results[1].exit_code == 3
    expect sheet_on("2027-03-01")
      .lines()
      .any(line => line.starts_with("Alarm 17") and line.contains("NOT YET"))
  })
}

// The rest of the sheet has to be just as it is without the option.
fn expect_summary(date: Str, summary: Str) {
  (top, some(rest)) = sheet_on(date).cut_text("\nGAPS\n") else panic("every sheet has GAPS")
  expect not top.contains("LOWS AND HIGHS")
  expect run_command("sheet --data d --date {date} --summary")
    == CommandResult { stdout: "{top}\nLOWS AND HIGHS\n{summary}\n\nGAPS\n{rest}" }
}

fn write_journal(parts: [List<Entry>]) { write_file(journal_file, lines_of(parts.join([]))) }

test "the summary has each reading's low and high, from that day's values alone" with scenarios {
  with_tool(() => {
    write_journal([
      [started("2026-05-04 00:00", 360, tank_and_chlorine), listening("2026-05-04 00:00")],
      round("2026-05-04 00:00", tank_and_chlorine, "72.4 0.62"),
      round("2026-05-04 06:00", tank_and_chlorine, "9.5 _"),
      round("2026-05-04 12:00", tank_and_chlorine, "10.2 0.05"),
      round("2026-05-04 18:00", tank_and_chlorine, "100.0 0.41"),
      round("2026-05-05 00:00", tank_and_chlorine, "70.0 _"),
      round("2026-05-05 12:00", tank_and_chlorine, "68.0 _"),
      round("2026-05-05 18:00", tank_and_chlorine, "70.0 _"),
      round("2026-05-06 00:00", tank_and_chlorine, "5.0 0.70"),
    ])
    expect sheet_on("2026-05-04") == """
      Plant
      Daily sheet for 2026-05-04 (UTC)

      READINGS
      Time    Tank  Free chlorine
                 %           mg/L
      00:00   72.4           0.62
      06:00    9.5
      12:00   10.2           0.05
      18:00  100.0           0.41

      GAPS
      06:00  Free chlorine  no whole reply came in time

      ALARMS
      none

      UNCLEAR ALARM MESSAGES (check these at the console)
      none

      NOT LISTENING (alarms may have been missed)
      none

      TEXT KEPT FOR THE OPERATOR
      none

      """

    expect_summary("2026-05-03", "none")
    expect_summary(
      "2026-05-04",
      """
        Reading        Unit   Low  At      High  At
        Tank           %      9.5  06:00  100.0  18:00
        Free chlorine  mg/L  0.05  12:00   0.62  00:00
        """,
    )
    expect_summary(
      "2026-05-05",
      """
        Reading        Unit   Low  At     High  At
        Tank           %     68.0  12:00  70.0  00:00
        Free chlorine  mg/L
        """,
    )

    // Every round was missed, so READINGS has rows, but no value.
    expect_summary(
      "2026-05-07",
      """
        Reading        Unit  Low  At  High  At
        Tank           %
        Free chlorine  mg/L
        """,
    )
  })
}

test "the summary compares values exactly, and prints them as they're written" with scenarios {
  asked: [Str] = ["Air (C)", "Free chlorine (mg/L)", "Meter (L)"]
  with_tool(() => {
    write_journal([
      [started("2026-05-04 00:00", 360, asked), listening("2026-05-04 00:00")],
      round("2026-05-04 00:00", asked, "-2.5 0.50 100000000000000000000.2"),
      round("2026-05-04 06:00", asked, "-10.0 +0.5 100000000000000000000.1"),
      round("2026-05-04 12:00", asked, "-0.0 0.5 100000000000000000000.25"),
      round("2026-05-04 18:00", asked, "0 00.500 100000000000000000000.3"),
      round("2026-05-05 00:00", asked, "1 1 1"),
    ])
    expect_summary(
      "2026-05-04",
      """
        Reading        Unit                      Low  At                        High  At
        Air            C                       -10.0  06:00                     -0.0  12:00
        Free chlorine  mg/L                     0.50  00:00                     0.50  00:00
        Meter          L     100000000000000000000.1  06:00  100000000000000000000.3  18:00
        """,
    )
  })
}

test "the summary has a line for each column, when the profile changes during the day"
    with scenarios {
  asked: [Str] = ["Tank (m)", "Free chlorine (mg/L)", "pH ()"]
  with_tool(() => {
    write_journal([
      [started("2026-05-04 00:00", 720, tank_and_chlorine), listening("2026-05-04 00:00")],
      round("2026-05-04 00:00", tank_and_chlorine, "72.4 0.62"),
      [down("2026-05-04 11:59", "the collector was stopped")],
      [started("2026-05-04 12:00", 720, asked), listening("2026-05-04 12:00")],
      round("2026-05-04 12:00", asked, "3.10 0.58 7.2"),
      round("2026-05-05 00:00", asked, "3.00 0.55 7.1"),
    ])
    expect_summary(
      "2026-05-04",
      """
        Reading        Unit   Low  At     High  At
        Tank           %     72.4  00:00  72.4  00:00
        Free chlorine  mg/L  0.58  12:00  0.62  00:00
        Tank           m     3.10  12:00  3.10  12:00
        pH                    7.2  12:00   7.2  12:00
        """,
    )
  })
}

test "a low or a high that was entered by hand says so, and a struck one doesn't count"
    with scenarios {
  in_may(() => {
    enter = "enter --by Op1 --at 2026-05-05T"
    expect_entry(1, "{enter}00:00 --reading 'Free chlorine' --value 0.58")  // Beside a gap.
    expect_entry(2, "{enter}08:15 --reading 'Free chlorine' --value 5.8")
    expect_strike(2, "point misplaced")
    expect_entry(3, "{enter}00:00 --reading Tank --value 68")  // It ties with the round above it.
    expect_entry(4, "{enter}08:15 --reading Tank --value 71.50")  // And this, with the one below.
    expect_summary(
      "2026-05-05",
      """
        Reading        Unit   Low  At              High  At
        Tank           %     68.0  00:00          71.50  08:15 by hand
        Free chlorine  mg/L  0.58  00:00 by hand   0.61  12:00
        """,
    )
  })
}

test "a column that only has readings by hand is in the summary" with scenarios {
  in_may(() => {
    write_file(journal_file, may_journal() + lines_of([started("2026-05-06 13:00", 1440, ["pH"])]))
    expect_entry(1, "enter --by Op1 --at 2026-05-06T12:59 --reading Tank --value 7")
    expect_entry(2, "enter --by Op1 --at 2026-05-06T13:00 --reading pH --value 7.2")
    expect_summary(
      "2026-05-06",
      """
        Reading        Unit   Low  At             High  At
        Tank           %        7  12:59 by hand  73.2  00:00
        Free chlorine  mg/L  0.64  00:00          0.64  00:00
        pH             %      7.2  13:00 by hand   7.2  13:00 by hand
        """,
    )
  })
}
