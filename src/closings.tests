// The close command: when it's refused, and what it ends.
import server/scenarios { write_file }
import ./history { listening, raised, round, started }
import ./plant_in_may {
  close_fault, expect_entry, expect_refusal, expect_strike, in_may, journal_file, lines_of,
  may_journal, sheet_on, tank_and_chlorine, write_journal,
}
import ./simulated_machine { with_tool }

const close_23 = "close --by Op1 --alarm 'Fault 23' --text off"

test "a closed alarm shows the closing's time on each of its days, and is gone after them"
    with scenarios {
  in_may(() => {
    expect_entry(1, "{close_23} --at 2026-05-05T09:00")
    expect sheet_on("2026-05-04").contains("Fault 23  08:00:00    2026-05-05 09:00 by hand  !F23")
    expect sheet_on("2026-05-05").contains("08:00:00  09:00 by hand  !F23 (2 times)\n")
    expect sheet_on("2026-05-05").contains("1    09:00  Op1  closed Fault 23: off\n")
    expect sheet_on("2026-05-06").contains("ALARMS\nnone\n")
  })
}

test "an alarm is closed only while it's open, and not before its latest raising" with scenarios {
  in_may(() => {
    expect_refusal("close --by Op1 --alarm 'Fault 9' --text off", "Fault 9 isn't open")
    expect_refusal("close --by Op1 --alarm 'Fault 23' --text ' '", "--text can't be blank")
    expect_refusal(
      "{close_23} --at 2026-05-05T06:59",
      "Fault 23 can't be closed before its latest raising, at 2026-05-05T07:00:00",
    )
    expect_entry(1, "{close_23} --at 2026-05-05T07:00")
    expect_refusal(close_23, "Fault 23 isn't open")
  })
}

test "a closing doesn't hide a raising that was heard later, with the clock behind" with scenarios {
  with_tool(() => {
    write_journal([
      [started("2026-05-05 00:00", 360, tank_and_chlorine), listening("2026-05-05 00:00")],
      round("2026-05-05 00:00", ["Tank"], "72.4"),
      round("2099-01-01 00:00", ["Tank"], "72.4"),
      round("2026-05-05 06:00", ["Tank"], "72.4"),
      [raised("2026-05-05 08:00", "Fault 23")],
      round("2026-05-05 12:00", ["Tank"], "72.4"),
      round("2026-05-05 18:00", ["Tank"], "72.4"),
      round("2026-05-06 00:00", ["Tank"], "72.4"),
      [started("1970-01-01 00:00", 360, tank_and_chlorine), listening("1970-01-01 00:00")],
      round("1970-01-01 00:00", ["Tank"], "72.4"),
      [raised("1970-01-01 00:01", "Fault 23")],
      round("2026-05-06 06:00", ["Tank"], "72.4"),
    ])
    expect_refusal(
      "{close_23} --at 2026-05-05T09:00",
      "Fault 23 can't be closed before its latest raising, recorded after 2026-05-06T00:00:01",
    )
    expect sheet_on("2026-05-06").contains("NOT YET")
    expect_entry(1, "{close_23} --at 2026-05-06T07:00")
  })
}

test "a round's own time holds a closing back, if the clock was set back during it" with scenarios {
  in_may(() => {
    var late =
      round("2026-05-06 12:00", ["Tank"], "72.4") + [raised("1970-01-01 00:01", "Fault 23")]
    late[0].at = Moment.epoch()
    write_file(journal_file, may_journal() + lines_of(late))
    expect_refusal(
      "{close_23} --at 2026-05-06T11:59",
      "Fault 23 can't be closed before its latest raising, recorded after 2026-05-06T12:00:00",
    )
    expect_entry(1, "{close_23} --at 2026-05-06T12:00")
  })
}

test "an unclear message ends with the latest closing, once all of its alarms are closed"
    with scenarios {
  in_may(() => {
    expect_refusal(
      close_fault(2, "04T08:59"),
      "Fault 2 can't be closed before its latest raising, at 2026-05-04T09:00:00",
    )
    expect_entry(1, close_fault(2, "06T10:00"))
    expect_refusal(close_fault(2, "06T11:00"), "Fault 2 isn't open")
    expect_entry(2, close_fault(23, "05T09:00"))
    expect sheet_on("2026-05-07").contains("!F232")
    expect not sheet_on("2026-05-06").contains("the start of a longer message")

    expect_entry(3, close_fault(232, "04T09:00"))
    expect sheet_on("2026-05-06").contains("!F232")
    expect sheet_on("2026-05-06").contains("\nFault 2  not heard   10:00 by hand\n")
    expect not sheet_on("2026-05-07").contains("!F232")
  })
}

test "a struck closing leaves only its line in the log, and the alarm can be closed again"
    with scenarios {
  in_may(() => {
    (fifth, sixth) = (sheet_on("2026-05-05"), sheet_on("2026-05-06"))
    expect_entry(1, "{close_23} --at 2026-05-05T09:00")
    expect_strike(1, "wrong\nalarm")
    log = """
      OPERATOR'S LOG
      No.  Time   By   Entry
      1    09:00  Op1  closed Fault 23: off (STRUCK by Op2: wrong\\nalarm)
      """
    expect sheet_on("2026-05-05") == fifth.replace("TEXT KEPT", "{log}\n\nTEXT KEPT")
    expect sheet_on("2026-05-06") == sixth
    expect_entry(2, "{close_23} --at 2026-05-05T08:00")
  })
}
