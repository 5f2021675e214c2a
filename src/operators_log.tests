// The enter, note and strike commands, and the entries' numbers.
import server/scenarios { CommandResult, read_file, run_command, write_file }
import ./history { logged, raised, round, started }
import ./plant_in_may {
  expect_entry, expect_refusal, expect_strike, in_may, journal_file, lines_of, may_journal,
  sheet_on,
}
import ./simulated_machine { with_tool }

test "notes are listed on their own day, by time and then number, and change nothing else"
    with scenarios {
  in_may(() => {
    (fifth, sixth) = (sheet_on("2026-05-05"), sheet_on("2026-05-06"))
    expect_entry(1, "note --by Op1 --at 2026-05-06T14:00 --text 'Power out.\nGenerator on.'")
    expect_entry(2, "note --by 'Op\t2' --at 2026-05-06T00:00 --text -ve")
    expect_entry(3, "note --by Op1 --at 2026-05-06T14:00 --text 'Power on.'")
    log = """
      OPERATOR'S LOG
      No.  Time   By       Entry
      2    00:00  Op\\x092  note: -ve
      1    14:00  Op1      note: Power out.\\nGenerator on.
      3    14:00  Op1      note: Power on.
      """
    expect sheet_on("2026-05-06") == sixth.replace("TEXT KEPT", "{log}\n\nTEXT KEPT")
    expect sheet_on("2026-05-05") == fifth

    expect_entry(4, "note --by Op1 --text today")
    expect sheet_on("2027-03-01").contains("Op1  note: today\n")
  })
}

test "a note is refused for a blank, or for a time that can't be right" with scenarios {
  in_may(() => {
    expect_refusal("note --by ' ' --text a", "--by can't be blank")
    expect_refusal("note --by Op1 --text ''", "--text can't be blank")
    note = "note --by Op1 --text a --at"
    expect_refusal("{note} 2027-03-02T00:00", "--at 2027-03-02T00:00 hasn't come yet")
    expect_refusal(
      "{note} 2026-05-03T23:59",
      "2026-05-03T23:59 is before the collector's first start",
    )
    expect_entry(1, "{note} 2026-05-04T00:00")
  })
}

test "an entry doesn't make a journal that's missing" with scenarios {
  with_tool(() => {
    write_file("d/other", "")
    expect run_command("note --data d --by Op1 --text a") == CommandResult {
      exit_code: 1,
      stderr: "readings: \"d/journal.jsonl\": no such file or folder\n",
    }

    expect read_file(journal_file) is none
  })
}

test "an entry after a torn line is whole, and doesn't date that line" with scenarios {
  in_may(() => {
    write_file(journal_file, may_journal() + `{"at":"2026-05-06T0`)
    expect_entry(1, "note --by Op1 --at 2026-05-04T08:00 --text early")
    expect sheet_on("2026-05-04").contains("note: early")
    expect not sheet_on("2026-05-04").contains("DAMAGED")
    expect sheet_on("2026-05-07").ends_with("DAMAGED LINES IN THE JOURNAL\n17\n")
  })
}

test "a reading by hand has its own row, after a round of the same time, and leaves its gap"
    with scenarios {
  in_may(() => {
    enter = "enter --by Op1 --at 2026-05-05T"
    expect_entry(1, "{enter}08:15 --reading Tank --value -0.50")
    expect_entry(2, "{enter}00:00 --reading 'Free chlorine' --value 0.58")
    expect_entry(3, "{enter}08:15 --reading Tank --value +007")
    expect sheet_on("2026-05-05").contains("""
      READINGS
      Time            Tank  Free chlorine
                         %           mg/L
      00:00           68.0
      00:00 by hand                  0.58
      08:15 by hand  -0.50
      08:15 by hand   +007
      12:00           71.5           0.61

      GAPS
      00:00  Free chlorine  the console said: ERROR: IN CALIBRATION

      ALARMS
      """)
    expect sheet_on("2026-05-05").contains("\n2    00:00  Op1  Free chlorine 0.58 mg/L\n")
  })
}

test "a reading by hand needs a decimal number" with scenarios {
  in_may(() => {
    for value in ["", "5,8", ".5", "5.", "1e3", " 5", "5 %", "+-5", "1.2.3"] {
      expect_refusal(
        "enter --by Op1 --reading Tank --value '{value}'",
        "--value {value} isn't a decimal number",
      )
    }
  })
}

test "a reading by hand may have 256 bytes, as the console's may, and no more" with scenarios {
  in_may(() => {
    enter = "enter --by Op1 --reading Tank --value"
    expect_refusal("{enter} {"1".repeat(257)}", "--value {"1".repeat(257)} isn't a decimal number")
    expect_refusal("strike --by Op2 --entry 1 --text 'wrong sample'", "there's no entry 1")
    expect_entry(1, "{enter} {"1".repeat(256)}")
  })
}

test "a reading by hand has to be in the profile that was in use at its time" with scenarios {
  in_may(() => {
    write_file(journal_file, may_journal() + lines_of([started("2026-05-06 13:00", 1440, ["pH"])]))
    enter = "enter --by Op1 --value 7 --at 2026-05-06T"
    not_in_use = "isn't in the profile that was in use at 2026-05-06T"
    expect_refusal("{enter}12:59 --reading pH", "pH {not_in_use}12:59")
    expect_refusal("{enter}13:00 --reading Tank", "Tank {not_in_use}13:00")
    expect_entry(1, "{enter}12:59 --reading Tank")
    expect_entry(2, "{enter}13:00 --reading pH")

    // No round has the new column, so it's no gap of theirs.
    expect sheet_on("2026-05-06").contains("""
      Time           Tank  Free chlorine  pH
                        %           mg/L   %
      00:00          73.2           0.64
      12:00
      12:59 by hand     7
      13:00 by hand                        7

      GAPS
      12:00  every reading  no round was taken: the collector was off or held up

      ALARMS
      """)
  })
}

test "a morning's entries, with a mistake, give these sheets" with scenarios {
  in_may(() => {
    enter = "enter --by Op1 --at 2026-05-05T08:15 --reading 'Free chlorine' --value"
    expect_entry(1, "{enter} 5.8")
    expect_strike(1, "point misplaced")
    expect_entry(2, "{enter} 0.58")
    close = "close --by Op1 --alarm 'Fault 23' --text 'off at the console' --at"
    expect_refusal(
      "{close} 2026-05-05T06:30",
      "Fault 23 can't be closed before its latest raising, at 2026-05-05T07:00:00",
    )
    expect_entry(3, "{close} 2026-05-05T09:00")
    expect_entry(4, "note --by Op2 --at 2026-05-06T14:00 --text 'Power out.\nGenerator on.'")
    expect sheet_on("2026-05-05") == """
      Plant
      Daily sheet for 2026-05-05 (UTC)

      READINGS
      Time           Tank  Free chlorine
                        %           mg/L
      00:00          68.0
      08:15 by hand                 0.58
      12:00          71.5           0.61

      GAPS
      00:00  Free chlorine  the console said: ERROR: IN CALIBRATION

      ALARMS
      Alarm     First seen           Cleared        Message
      Fault 23  2026-05-04 08:00:00  09:00 by hand  !F23 (2 times)

      UNCLEAR ALARM MESSAGES (check these at the console)
      2026-05-04 09:00:00  Fault 2 raised, or Fault 23 raised, or Fault 232 raised:
                           !F232
      2026-05-04 10:00:00  Fault 23 raised, or the start of a longer message:
                           !F23

      NOT LISTENING (alarms may have been missed)
      none

      OPERATOR'S LOG
      No.  Time   By   Entry
      1    08:15  Op1  Free chlorine 5.8 mg/L (STRUCK by Op2: point misplaced)
      2    08:15  Op1  Free chlorine 0.58 mg/L
      3    09:00  Op1  closed Fault 23: off at the console

      TEXT KEPT FOR THE OPERATOR
      none

      """

    expect sheet_on("2026-05-06") == """
      Plant
      Daily sheet for 2026-05-06 (UTC)

      READINGS
      Time   Tank  Free chlorine
                %           mg/L
      00:00  73.2           0.64
      12:00

      GAPS
      12:00  every reading  no round was taken: the collector was off or held up

      ALARMS
      none

      UNCLEAR ALARM MESSAGES (check these at the console)
      2026-05-04 09:00:00  Fault 2 raised, or Fault 23 raised, or Fault 232 raised:
                           !F232

      NOT LISTENING (alarms may have been missed)
      00:00:02 onward  the collector ended without warning, at this time or later

      OPERATOR'S LOG
      No.  Time   By   Entry
      4    14:00  Op2  note: Power out.\\nGenerator on.

      TEXT KEPT FOR THE OPERATOR
      none

      """
  })
}

test "a strike needs a name, a reason and an entry that stands" with scenarios {
  in_may(() => {
    expect_entry(1, "note --by Op1 --text a")
    expect_refusal("strike --by '' --entry 1 --text a", "--by can't be blank")
    expect_refusal("strike --by Op1 --entry 1 --text ''", "--text can't be blank")
    for number in [-1, 0, 2] {
      expect_refusal("strike --by Op1 --entry {number} --text a", "there's no entry {number}")
    }

    expect_strike(1, "a")
    expect_refusal("strike --by Op1 --entry 1 --text a", "entry 1 is already struck")
  })
}

test "a struck entry's number isn't given again, even if its line is damaged" with scenarios {
  in_may(() => {
    expect_entry(1, "note --by Op1 --text a")
    expect_strike(1, "a")
    write_file(journal_file, (read_file(journal_file) else "").replace("logged", "lo#ged"))
    expect_entry(2, "note --by Op1 --text a")
  })
}

test "an entry is refused if a damaged line has left it no number" with scenarios {
  in_may(() => {
    damaged = logged("2026-05-06 08:00", :note("a"), Int.max_value())
    write_file(journal_file, may_journal() + lines_of([damaged]))
    expect_refusal("note --by Op1 --text a", "no entry can follow number {Int.max_value()}")
  })
}
