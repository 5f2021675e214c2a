import ./history { at, started, taken, the_day }

// Each row in brief, with the first words of a blank's reason.
fn rows(entries: [Entry], now: Str = "2027-01-09 00:00") -> List<Text> {
  var rounds = Rounds.new()
  for entry in entries { rounds.add(entry, the_day()) }
  rounds.table(the_day(), at(now)).rows.map(row => {
    cells = row.cells.map(cell => match cell {
      :value(value) => copy value
      :blank(reason) => "({reason.words().list()[..2].join(" ")})"
    })

    "{the_day().format("%H:%M", row.at)} {cells.join(" ")}"
  })
}

test "a missed round is a row of blanks, and a late one doesn't stand in for it" {
  expect rows([
    started("2027-01-06 23:00", 480, ["A", "B"]),
    taken("2027-01-06 23:00", "A", :value("1")),
    taken("00:00", "A", :value("2")),
    taken("00:00", "B", :missing(:no_reply)),
    taken("08:01", "A", :value("3")),
    taken("2027-01-08 00:00", "A", :value("4")),
  ])
    == [
      "00:00 2 (no whole)",
      "08:00 (no round) (no round)",
      "08:01 3 (not recorded:)",
      "16:00 (no round) (no round)",
    ]
}

test "nothing is due before the first start, or in the future" {
  expect rows([started("09:30", 60, ["A"])], now: "11:00") == ["10:00 (no round)"]
  expect rows([]).is_empty()
}

test "each part of the day goes by the profile of its time" {
  expect rows([
    started("00:00", 720, ["A"]),
    taken("00:00", "A", :value("1")),
    started("11:00", 480, ["B"]),
    taken("11:00", "B", :value("2")),
    started("2027-01-08 09:00", 60, ["C"]),
  ]) == ["00:00 1 (not in)", "11:00 (not in) 2", "16:00 (no round) (no round)"]
}

test "a later start with a wrong clock doesn't change the day" {
  expect rows([started("00:00", 1440, ["A"]), started("1970-01-01 00:00", 60, ["B"])])
    == ["00:00 (no round)"]
}
