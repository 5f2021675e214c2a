// The sheet command: which day it prints.
import server/scenarios { CommandResult, run_command, write_file }
import ./history { cleared, down, kept_text, listening, raised, round, started, taken }
import ./plant_in_may { journal_file, lines_of, sheet_on, tank_and_chlorine }
import ./simulated_machine { collect, deaf_console, todays_sheet, with_tool }

test "the sheet shows what was collected, for today unless it's given a date" with scenarios {
  with_tool(() => {
    Exec.register("console", deaf_console())
    _ = run_command("{collect} --once")
    today = run_command("sheet --data data")
    expect today.exit_code == 0 and today.stdout.contains("<17 LOW>")
    expect today.stdout.contains("every reading  the console was silent or disconnected")
    expect run_command("sheet --data data --date 2027-03-01") == today
    expect not run_command("sheet --data data --date 2027-02-28").stdout.contains("<17 LOW>")
  })
}

test "today is the machine's own, and not UTC's" with scenarios {
  with_tool(["TZ=HST10"], () => {
    Exec.register("console", deaf_console())
    _ = run_command("{collect} --once")
    expect todays_sheet().contains("for 2027-02-28 (HST)") and todays_sheet().contains("<17 LOW>")
  })
}

test "there's no sheet without a journal, or for a day to come" with scenarios {
  with_tool(() => {
    expect run_command("sheet --data data") == CommandResult {
      exit_code: 1,
      stderr: "readings: \"data/journal.jsonl\": no such file or folder\n",
    }

    expect run_command("sheet --data data --date 9999-12-31")
      == CommandResult { exit_code: 2, stderr: "readings: 9999-12-31 hasn't come yet\n" }
  })
}

test "a day with a damaged line, an outage and a new profile has this sheet" with scenarios {
  with_tool(() => {
    before = lines_of([
      started("2026-05-05 00:00", 360, ["Tank"]),
      listening("2026-05-05 00:00"),
      taken("2026-05-05 00:00", "Tank", :value("72.4")),
      kept_text("2026-05-05 01:00", `PRINTER JAM\r\n`),
      raised("2026-05-05 02:00", "Fault 23", "!F23"),
    ])
    after = lines_of([
      kept_text("2026-05-05 03:00", `PRINTER JAM\r\n`),
      taken("2026-05-05 06:00", "Tank", :missing(:ambiguous)),
      kept_text("2026-05-05 06:00", `LT101 = 7!F232.4 %\r\n`, :ambiguous),
      down("2026-05-05 07:00", "the collector was stopped"),
      started("2026-05-05 13:10", 360, tank_and_chlorine),
      listening("2026-05-05 13:10"),
      taken("2026-05-05 13:10", "Tank", :value("68.0")),
      taken("2026-05-05 13:10", "Free chlorine (mg/L)", :missing(:garbled)),
      raised("2026-05-05 14:00", "Fault 23", "!F23"),
      cleared("2026-05-05 15:00", "Fault 23"),
    ])
      + lines_of(round("2026-05-05 18:00", tank_and_chlorine, "66.5 0.62"))
      + lines_of(round("2026-05-06 00:00", tank_and_chlorine, "65.0 0.60"))
    write_file(journal_file, before + `{"at": "2026-05-05T02:3` + "\n" + after)
    expect sheet_on("2026-05-05") == """
      Plant
      Daily sheet for 2026-05-05 (UTC)

      READINGS
      Time   Tank  Free chlorine
                %           mg/L
      00:00  72.4
      06:00
      12:00
      13:10  68.0
      18:00  66.5           0.62

      GAPS
      00:00  Free chlorine  not in the profile at the time
      06:00  Tank           the reply could be read in more than one way
      06:00  Free chlorine  not in the profile at the time
      12:00  every reading  no round was taken: the collector was off or held up
      13:10  Free chlorine  the reply was mixed with text that didn't belong

      ALARMS
      Alarm     First seen  Cleared   Message
      Fault 23  02:00:00    15:00:00  !F23 (2 times) (not listening for part of this)

      UNCLEAR ALARM MESSAGES (check these at the console)
      none

      NOT LISTENING (alarms may have been missed)
      07:00:00 to 13:10:00  the collector was stopped

      TEXT KEPT FOR THE OPERATOR
      01:00:00  fits no known shape (2 times, the last at 03:00:00):
                PRINTER JAM\\r\\n
      06:00:00  can be read in more than one way:
                LT101 = 7!F232.4 %\\r\\n

      DAMAGED LINES IN THE JOURNAL
      6

      """
  })
}
