// How a sheet lists the text that was kept.
import ./drawn_journal { Journal, Landmark, date_of, dates }
import ./events { KeptText, UnclearAlarm, WhyKept }
import ./listed_texts { Noted, Wording, model_of_texts }

fn of_date(all: [Noted], date: Str) -> List<Noted> {
  all.filter(noted => date_of(noted.at) == date)
}

test "each kept text and unclear clearing is printed whole, on its own day and in its own section" (
  steps: List<(Landmark?, WhyKept, Wording, Bool)>,
) {
  var written = Journal {}, kept = List<Noted>(), unclear = List<Noted>()
  for (landmark, why, wording, is_alarm) in steps {
    written.set_clock(landmark)
    text = wording.written()
    if is_alarm {
      unclear.push(Noted { at: written.clock, description: "F 1 cleared, or {why.name}", text })
      written.write(:unclear_alarm(UnclearAlarm { could_be: ["F 1 cleared", why.name], text }))
    } else {
      kept.push(Noted { at: written.clock, description: why.label, text })
      written.write(:kept(KeptText { why, text }))
    }
  }

  for date in dates {
    expect written.printed(date, "TEXT KEPT") == model_of_texts(of_date(kept, date), date)
    expect written.printed(date, "UNCLEAR") == model_of_texts(of_date(unclear, date), date)
  }
}

test "however many texts a day has, they're all printed" {
  var written = Journal {}
  written.set_clock(:midnight)
  texts = List.filled_by(5000, number => "PAPER {number}")
  for text in texts { written.write(:kept(KeptText { why: :unknown, text })) }
  printed = written.printed("2027-11-07", "TEXT KEPT")
  expect printed.lines().chunks(2).map(pair => copy pair[1].trim()) == texts
}
