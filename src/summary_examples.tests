// Worked examples of `sheet --summary`. summary.tests compares generated ones with a plain model.
import server/scenarios { CommandResult, run_command, write_file }
import ./history { down, listening, round, started }
import ./plant_in_may {
  expect_entry, expect_strike, in_may, journal_file, lines_of, may_journal, sheet_on,
  tank_and_chlorine, write_journal,
}
import ./simulated_machine { with_tool }

// The rest of the sheet has to be just as it is without the option.
fn expect_summary(date: Str, summary: Str) {
  (top, some(rest)) = sheet_on(date).cut_text("\nGAPS\n") else panic("every sheet has GAPS")
  expect not top.contains("LOWS AND HIGHS")
  expect run_command("sheet --data d --date {date} --summary")
    == CommandResult { stdout: "{top}\nLOWS AND HIGHS\n{summary}\n\nGAPS\n{rest}" }
}

test "the summary has each reading's low and high, from that day's values alone" with scenarios {
  with_tool(() => {
    write_journal([
      [started("2026-05-04 00:00", 360, tank_and_chlorine), listening("2026-05-04 00:00")],
      round("2026-05-04 00:00", tank_and_chlorine, "72.4 0.62"),
      round("2026-05-04 06:00", tank_and_chlorine, "9.5 _"),
      round("2026-05-04 12:00", tank_and_chlorine, "10.2 0.05"),
      round("2026-05-04 18:00", tank_and_chlorine, "100.0 0.41"),
      round("2026-05-05 00:00", tank_and_chlorine, "70.0 _"),
      round("2026-05-05 12:00", tank_and_chlorine, "68.0 _"),
      round("2026-05-05 18:00", tank_and_chlorine, "70.0 _"),
      round("2026-05-06 00:00", tank_and_chlorine, "5.0 0.70"),
    ])
    expect sheet_on("2026-05-04") == """
      Plant
      Daily sheet for 2026-05-04 (UTC)

      READINGS
      Time    Tank  Free chlorine
                 %           mg/L
      00:00   72.4           0.62
      06:00    9.5
      12:00   10.2           0.05
      18:00  100.0           0.41

      GAPS
      06:00  Free chlorine  no whole reply came in time

      ALARMS
      none

      UNCLEAR ALARM MESSAGES (check these at the console)
      none

      NOT LISTENING (alarms may have been missed)
      none

      TEXT KEPT FOR THE OPERATOR
      none

      """

    expect_summary("2026-05-03", "none")
    expect_summary(
      "2026-05-04",
      """
        Reading        Unit   Low  At      High  At
        Tank           %      9.5  06:00  100.0  18:00
        Free chlorine  mg/L  0.05  12:00   0.62  00:00
        """,
    )
    expect_summary(
      "2026-05-05",
      """
        Reading        Unit   Low  At     High  At
        Tank           %     68.0  12:00  70.0  00:00
        Free chlorine  mg/L
        """,
    )

    // Every round was missed, so READINGS has rows, but no value.
    expect_summary(
      "2026-05-07",
      """
        Reading        Unit  Low  At  High  At
        Tank           %
        Free chlorine  mg/L
        """,
    )
  })
}

test "the summary compares values exactly, and prints them as they're written" with scenarios {
  asked: [Str] = ["Air (C)", "Free chlorine (mg/L)", "Meter (L)"]
  with_tool(() => {
    write_journal([
      [started("2026-05-04 00:00", 360, asked), listening("2026-05-04 00:00")],
      round("2026-05-04 00:00", asked, "-2.5 0.50 100000000000000000000.2"),
      round("2026-05-04 06:00", asked, "-10.0 +0.5 100000000000000000000.1"),
      round("2026-05-04 12:00", asked, "-0.0 0.5 100000000000000000000.25"),
      round("2026-05-04 18:00", asked, "0 00.500 100000000000000000000.3"),
      round("2026-05-05 00:00", asked, "1 1 1"),
    ])
    expect_summary(
      "2026-05-04",
      """
        Reading        Unit                      Low  At                        High  At
        Air            C                       -10.0  06:00                     -0.0  12:00
        Free chlorine  mg/L                     0.50  00:00                     0.50  00:00
        Meter          L     100000000000000000000.1  06:00  100000000000000000000.3  18:00
        """,
    )
  })
}

test "the summary has a line for each column, when the profile changes during the day"
    with scenarios {
  asked: [Str] = ["Tank (m)", "Free chlorine (mg/L)", "pH ()"]
  with_tool(() => {
    write_journal([
      [started("2026-05-04 00:00", 720, tank_and_chlorine), listening("2026-05-04 00:00")],
      round("2026-05-04 00:00", tank_and_chlorine, "72.4 0.62"),
      [down("2026-05-04 11:59", "the collector was stopped")],
      [started("2026-05-04 12:00", 720, asked), listening("2026-05-04 12:00")],
      round("2026-05-04 12:00", asked, "3.10 0.58 7.2"),
      round("2026-05-05 00:00", asked, "3.00 0.55 7.1"),
    ])
    expect_summary(
      "2026-05-04",
      """
        Reading        Unit   Low  At     High  At
        Tank           %     72.4  00:00  72.4  00:00
        Free chlorine  mg/L  0.58  12:00  0.62  00:00
        Tank           m     3.10  12:00  3.10  12:00
        pH                    7.2  12:00   7.2  12:00
        """,
    )
  })
}

test "a low or a high that was entered by hand says so, and a struck one doesn't count"
    with scenarios {
  in_may(() => {
    enter = "enter --by Op1 --at 2026-05-05T"
    expect_entry(1, "{enter}00:00 --reading 'Free chlorine' --value 0.58")  // Beside a gap.
    expect_entry(2, "{enter}08:15 --reading 'Free chlorine' --value 5.8")
    expect_strike(2, "point misplaced")
    expect_entry(3, "{enter}00:00 --reading Tank --value 68")  // It ties with the round above it.
    expect_entry(4, "{enter}08:15 --reading Tank --value 71.50")  // And this, with the one below.
    expect_summary(
      "2026-05-05",
      """
        Reading        Unit   Low  At              High  At
        Tank           %     68.0  00:00          71.50  08:15 by hand
        Free chlorine  mg/L  0.58  00:00 by hand   0.61  12:00
        """,
    )
  })
}

test "a column that only has readings by hand is in the summary" with scenarios {
  in_may(() => {
    write_file(journal_file, may_journal() + lines_of([started("2026-05-06 13:00", 1440, ["pH"])]))
    expect_entry(1, "enter --by Op1 --at 2026-05-06T12:59 --reading Tank --value 7")
    expect_entry(2, "enter --by Op1 --at 2026-05-06T13:00 --reading pH --value 7.2")
    expect_summary(
      "2026-05-06",
      """
        Reading        Unit   Low  At             High  At
        Tank           %        7  12:59 by hand  73.2  00:00
        Free chlorine  mg/L  0.64  00:00          0.64  00:00
        pH             %      7.2  13:00 by hand   7.2  13:00 by hand
        """,
    )
  })
}
