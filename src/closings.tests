// The close command: when it's refused, and what it ends.
import server/scenarios { write_file }
import ./history { cleared, listening, raised, round, started, taken, unclear_message }
import ./plant_in_may {
  close_fault, expect_entry, expect_refusal, expect_strike, in_may, journal_file, lines_of,
  may_journal, sheet_on, tank_and_chlorine, write_journal,
}
import ./simulated_machine { with_tool }

const close_23 = "close --by Op1 --alarm 'Fault 23' --text off"

test "a closed alarm shows the closing's time on each of its days, and is gone after them"
    with scenarios {
  in_may(() => {
    expect_entry(1, "{close_23} --at 2026-05-05T09:00")
    expect sheet_on("2026-05-04").contains("Fault 23  08:00:00    2026-05-05 09:00 by hand  !F23")
    expect sheet_on("2026-05-05").contains("08:00:00  09:00 by hand  !F23 (2 times)\n")
    expect sheet_on("2026-05-05").contains("1    09:00  Op1  closed Fault 23: off\n")
    expect sheet_on("2026-05-06").contains("ALARMS\nnone\n")
  })
}

test "an alarm is closed only while it's open, and not before its latest raising" with scenarios {
  in_may(() => {
    expect_refusal("close --by Op1 --alarm 'Fault 9' --text off", "Fault 9 isn't open")
    expect_refusal("close --by Op1 --alarm 'Fault 23' --text ' '", "--text can't be blank")
    expect_refusal(
      "{close_23} --at 2026-05-05T06:59",
      "Fault 23 can't be closed before its latest raising, at 2026-05-05T07:00:00",
    )
    expect_entry(1, "{close_23} --at 2026-05-05T07:00")
    expect_refusal(close_23, "Fault 23 isn't open")
  })
}

test "a closing doesn't hide a raising that was heard later, with the clock behind" with scenarios {
  with_tool(() => {
    write_journal([
      [started("2026-05-05 00:00", 360, tank_and_chlorine), listening("2026-05-05 00:00")],
      round("2026-05-05 00:00", ["Tank"], "72.4"),
      round("2099-01-01 00:00", ["Tank"], "72.4"),
      round("2026-05-05 06:00", ["Tank"], "72.4"),
      [raised("2026-05-05 08:00", "Fault 23")],
      round("2026-05-05 12:00", ["Tank"], "72.4"),
      round("2026-05-05 18:00", ["Tank"], "72.4"),
      round("2026-05-06 00:00", ["Tank"], "72.4"),
      [started("1970-01-01 00:00", 360, tank_and_chlorine), listening("1970-01-01 00:00")],
      round("1970-01-01 00:00", ["Tank"], "72.4"),
      [raised("1970-01-01 00:01", "Fault 23")],
      round("2026-05-06 06:00", ["Tank"], "72.4"),
    ])
    expect_refusal(
      "{close_23} --at 2026-05-05T09:00",
      "Fault 23 can't be closed before its latest raising, recorded after 2026-05-06T00:00:01",
    )
    expect sheet_on("2026-05-06").contains("NOT YET")
    expect_entry(1, "{close_23} --at 2026-05-06T07:00")
  })
}

test "a round's own time holds a closing back, if the clock was set back during it" with scenarios {
  in_may(() => {
    var late =
      round("2026-05-06 12:00", ["Tank"], "72.4") + [raised("1970-01-01 00:01", "Fault 23")]
    late[0].at = Moment.epoch()
    write_file(journal_file, may_journal() + lines_of(late))
    expect_refusal(
      "{close_23} --at 2026-05-06T11:59",
      "Fault 23 can't be closed before its latest raising, recorded after 2026-05-06T12:00:00",
    )
    expect_entry(1, "{close_23} --at 2026-05-06T12:00")
  })
}

test "an unclear message ends with the latest closing, once all of its alarms are closed"
    with scenarios {
  in_may(() => {
    expect_refusal(
      close_fault(2, "04T08:59"),
      "Fault 2 can't be closed before its latest raising, at 2026-05-04T09:00:00",
    )
    expect_entry(1, close_fault(2, "06T10:00"))
    expect_refusal(close_fault(2, "06T11:00"), "Fault 2 isn't open")
    expect_entry(2, close_fault(23, "05T09:00"))
    expect sheet_on("2026-05-07").contains("!F232")
    expect not sheet_on("2026-05-06").contains("the start of a longer message")

    expect_entry(3, close_fault(232, "04T09:00"))
    expect sheet_on("2026-05-06").contains("!F232")
    expect sheet_on("2026-05-06").contains("\nFault 2  not heard   10:00 by hand\n")
    expect not sheet_on("2026-05-07").contains("!F232")
  })
}

test "a struck closing leaves only its line in the log, and the alarm can be closed again"
    with scenarios {
  in_may(() => {
    (fifth, sixth) = (sheet_on("2026-05-05"), sheet_on("2026-05-06"))
    expect_entry(1, "{close_23} --at 2026-05-05T09:00")
    expect_strike(1, "wrong\nalarm")
    log = """
      OPERATOR'S LOG
      No.  Time   By   Entry
      1    09:00  Op1  closed Fault 23: off (STRUCK by Op2: wrong\\nalarm)
      """
    expect sheet_on("2026-05-05") == fifth.replace("TEXT KEPT", "{log}\n\nTEXT KEPT")
    expect sheet_on("2026-05-06") == sixth
    expect_entry(2, "{close_23} --at 2026-05-05T08:00")
  })
}

test "what may be two alarms outlasts an older journal's message, until the second is closed"
    with scenarios {
  with_tool(() => {
    entries = [
      started("2026-05-05 00:00", 1440, ["Tank"]),
      listening("2026-05-05 00:00"),
      taken("2026-05-05 00:00", "Tank", :value("72.4")),
      unclear_message(
        "2026-05-05 08:00",
        ["Alarm 17 raised", "Fault 23 raised"],
        "*** AL!F23ARM 17 FREE CL2 LOW ***",
        may_be_several: true,
      ),
      unclear_message(
        "2026-05-05 08:30",
        ["Alarm 17 raised", "Alarm 18 raised"],
        "[ALARM 17 CL2 LOW] [ALARM 18 TANK LOW]",
      ),
      cleared("2026-05-05 09:00", "Alarm 17"),
      taken("2026-05-06 00:00", "Tank", :value("71.0")),
      taken("2026-05-07 00:00", "Tank", :value("70.2")),
      taken("2026-05-08 00:00", "Tank", :value("69.8")),
      taken("2026-05-09 00:00", "Tank", :value("69.1")),
    ]
    write_file(journal_file, lines_of(entries).replace(`,"may_be_several":false`, ""))
    expect_entry(
      1,
      "close --by Op1 --alarm 'Fault 23' --at 2026-05-07T09:00 --text 'off at the console'",
    )
    expect sheet_on("2026-05-07") == """
      Plant
      Daily sheet for 2026-05-07 (UTC)

      READINGS
      Time   Tank
                %
      00:00  70.2

      GAPS
      none

      ALARMS
      Alarm     First seen  Cleared        Message
      Fault 23  not heard   09:00 by hand

      UNCLEAR ALARM MESSAGES (check these at the console)
      2026-05-05 08:00:00  Alarm 17 raised, or Fault 23 raised:
                           *** AL!F23ARM 17 FREE CL2 LOW ***

      NOT LISTENING (alarms may have been missed)
      none

      OPERATOR'S LOG
      No.  Time   By   Entry
      1    09:00  Op1  closed Fault 23: off at the console

      TEXT KEPT FOR THE OPERATOR
      none

      """

    expect sheet_on("2026-05-08") == """
      Plant
      Daily sheet for 2026-05-08 (UTC)

      READINGS
      Time   Tank
                %
      00:00  69.8

      GAPS
      none

      ALARMS
      none

      UNCLEAR ALARM MESSAGES (check these at the console)
      none

      NOT LISTENING (alarms may have been missed)
      none

      TEXT KEPT FOR THE OPERATOR
      none

      """
  })
}
