// The sheet as a whole, its damaged lines and its rows by hand.
import ./events
import ./history {
  at, cleared, column_of, down, entered, kept_text, listening, raised, started, taken,
  unclear_message,
}
import ./read_back { as_lines, sheet_of }

test "a whole sheet" {
  entries = [
    started("2027-01-06 20:00", 480, ["Level", "Tower"]),
    listening("2027-01-06 20:00"),
    raised("2027-01-06 21:00", "Alarm 3", "<3 LOW>"),
    kept_text("2027-01-06 23:59", `PAPER 7\n`),
    taken("00:00", "Level", :value("72.40")),
    taken("00:00", "Tower", :value("-1")),
    raised("01:00", "Alarm 3", "<3 LOW>"),
    cleared("02:00", "Alarm 3", "<3 OK>"),
    raised("03:00", "Alarm 4", "<4 HIGH>"),
    kept_text("04:00", `PAPER 7\n`),
    kept_text("05:00", `PAPER 7\n`),
    unclear_message("06:00", ["F 1 raised", "F 17 raised"], "!17"),
    taken("08:00", "Level", :missing(:ambiguous)),
    taken("08:00", "Tower", :value("12")),
    down("09:00", "the collector was stopped"),
  ]
  expect sheet_of(as_lines(entries)) == """
    Plant
    Daily sheet for 2027-01-07 (UTC)

    READINGS
    Time   Level  Tower
               %      %
    00:00  72.40     -1
    08:00            12
    16:00

    GAPS
    08:00  Level          the reply could be read in more than one way
    16:00  every reading  no round was taken: the collector was off or held up

    ALARMS
    Alarm    First seen           Cleared   Message
    Alarm 3  2027-01-06 21:00:00  02:00:00  <3 LOW> (2 times)
    Alarm 4  03:00:00             NOT YET   <4 HIGH> (not listening for part of this)

    UNCLEAR ALARM MESSAGES (check these at the console)
    06:00:00  F 1 raised, or F 17 raised:
              !17

    NOT LISTENING (alarms may have been missed)
    09:00:00 onward  the collector was stopped

    TEXT KEPT FOR THE OPERATOR
    04:00:00  fits no known shape (2 times, the last at 05:00:00):
              PAPER 7\\n

    """
}

test "a damaged line is shown only if it may be from this day" {
  lines: List<Line> = [
    :damaged(1),
    :entry(kept_text("2027-01-06 23:00", `PAPER 7\n`)),
    :damaged(3),
    :entry(kept_text("01:00", `PAPER 7\n`)),
    :damaged(5),
    :entry(kept_text("2027-01-08 01:00", `PAPER 7\n`)),
    :damaged(7),
  ]
  expect sheet_of(lines).ends_with("DAMAGED LINES IN THE JOURNAL\n3, 5\n")
  expect sheet_of(lines[..3]).ends_with("DAMAGED LINES IN THE JOURNAL\n3\n")
}

test "a day before the collector first ran doesn't pass for a quiet one" {
  expect sheet_of([:entry(started("2027-01-08 00:00", 60, ["A"]))])
    .contains("The collector hadn't been started")
}

test "a day on which the collector died doesn't pass for a quiet one" {
  entries = [started("09:00", 60, ["A"]), listening("09:00")]
  expect sheet_of(as_lines(entries))
    .contains("09:00:00 onward  the collector ended without warning")
}

test "a round that began within the second ties with a reading by hand, and a later one doesn't" {
  (lateness, first_row) = each((3ms, "08:00  "), (1s, "08:00 by hand"))
  round = at("08:00") + lateness
  result = events.Result { round, column: column_of("A"), outcome: :value("1") }
  text = sheet_of([
    :entry(entered("08:00", "pH ()", "7")),
    :entry(Entry { at: at("08:01"), event: :reading(result) }),
  ])
  expect text.lines().first_where(line => line.starts_with("08:00")) is some(row)
    and row.starts_with(first_row)
}

test "a reading by hand is shown on a day with no round, and may have no unit" {
  text = sheet_of([:entry(entered("08:00", "pH ()", "7"))])
  expect text.contains("READINGS\nTime           pH\n\n08:00 by hand   7\n\nGAPS\nnone\n")
  expect text.contains("Op  pH 7\n")
}
