import ./drawn_journal { central, moment }

fn time_in_december(typed: Str) -> Moment {
  time_of(typed, central(), moment("2027-12-01T12:00:00-06:00"))
}

test "a time is local, and one that's repeated means the first" {
  expect time_in_december("2027-12-01T12:00") == moment("2027-12-01T18:00:00Z")
  expect time_in_december("2027-11-07T01:30") == moment("2027-11-07T01:30:00-05:00")
}

test "a time is refused if it's skipped, still to come or in another form" {
  expect time_in_december(
    each(
      "2027-03-14T02:30",
      "2027-12-01T12:01",
      "9999-12-31T23:59",
      "2027-02-29T08:00",
      "2027-05-05T24:00",
      "2027-05-05T08:15Z",
      "2027-05-05",
      "08:15",
      "",
    )
  ) fails Refusal { .. }
}

test "words that are only spaces are refused, and others are escaped" {
  expect words("--by", each("", " ", "\t\r\n", "\u{a0}")) fails Refusal {
    message: "--by can't be blank",
  }

  expect words("--by", " Zoë\\\n") == ` Zoë\\\n`
}
