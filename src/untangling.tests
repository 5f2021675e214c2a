fn candidates_in(text: Str, alarm: Str) -> Candidates {
  shape = shapes.parse(alarm)
  var found = Candidates { starts_by_end: List.filled(text.size + 1, []), open_starts: [] }
  for start in 0..text.size {
    fit = shape.fit(text, start)
    for way in fit.matches { found.starts_by_end[way.end].push(start) }
    if fit.is_open { found.open_starts.push(start) }
  }

  found
}

fn tangle_of(text: Str, alarm: Str) -> Tangle? {
  untangle(text, candidates_in(text, alarm), [shapes.parse(`L={value};`)])
}

fn remainders_of(text: Str, alarm: Str) -> Text {
  tangle = tangle_of(text, alarm) else return "too many"
  tangle.remainders.map(kept => kept.utf8_lossy()).sorted().join(" ")
}

test "an alarm with clear edges comes out of the middle of a number" {
  expect remainders_of("L=4<17>2.<8>5;", `<{digits}>`) == "L=42.5;"
}

test "an alarm that ends or begins with digits leaves several numbers" {
  expect remainders_of("L=4!172;", `!{digits}`) == "L=42; L=472; L=4;"
  expect remainders_of("L=417!2;", `{digits}!`) == "L=2; L=412; L=42;"
  expect remainders_of("L=4!172;", `!{digits:2}`) == "L=42;"
}

test "what looks like the end of the reply may be the start of an alarm" {
  expect remainders_of("L=4;", `;{digits}!`) == "L=4 L=4;"
  expect remainders_of("L=4;7!2;x", `;{digits}!`) == ""
}

test "text that fits nothing leaves no remainder" {
  expect remainders_of("L=4?17?2;", `<{digits}>`) == ""
}

test "the search gives up when the ways multiply" {
  expect remainders_of("L=" + "!123456".repeat(30) + ";", `!{digits}`) == "too many"
}

test "an alarm that's still arriving is left for later" {
  tangle = tangle_of("L=4;!17", `!{digits}`) else panic("there are few ways")
  expect tangle.settled_end() == 4
}

test "only the candidates that leave a remainder are cuts" {
  (text, alarm) = ("L!17=4;", `!{digits}`)
  tangle = tangle_of(text, alarm) else panic("there are few ways")
  expect tangle.cuts(text, candidates_in(text, alarm)).keys() == [(1, 4)]
}

test "a cut counts even where another way of reading the text is still open" {
  (text, alarm) = ("L=4<a>", `<{text}>`)
  tangle = tangle_of(text, alarm) else panic("there are few ways")
  expect tangle.settled_end() == 3
    and tangle.cuts(text, candidates_in(text, alarm)).keys() == [(3, 6)]
}
