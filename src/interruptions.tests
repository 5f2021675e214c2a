import ./samples { sample, sample_with }

fn clusters_in(text: Str, plant: profile.Profile = sample()) -> List<Cluster> {
  found = search(text, plant.interruptions)
  found.clusters(found.sightings, text)
}

fn meanings_in(text: Str, plant: profile.Profile = sample()) -> List<List<Meaning>> {
  clusters_in(text, plant).map(cluster => cluster.meanings)
}

test "each interruption is found, wherever it lands" {
  expect meanings_in("=4<17 LOW>\n2(pump 1).5\n") == [[:raised("Alarm 17")], [:chatter]]
}

test "the more exact shape wins" {
  expect meanings_in("<17 OK>\n") == [[:cleared("Alarm 17")]]
  plant = sample_with(`<{id:digits} OK>`, `end <{id:digits} {text}>`)
  expect meanings_in("end <17 LOW>\n", plant) == [[:cleared("Alarm 17")]]
}

test "an alarm with no clear edge has several meanings" {
  expect meanings_in("!17") == [[:raised("Fault 1"), :raised("Fault 17")]]
}

test "an alarm inside another isn't lost" {
  expect meanings_in("<17 LO<18 OK>\nW>\n") == [[:raised("Alarm 17"), :cleared("Alarm 18")]]
}

test "a more exact shape doesn't win over one that sticks out of it" {
  starts_sooner = sample_with(`<{id:digits} OK>\n`, `ended <{id:digits} L`)
  expect meanings_in("ended <17 LOW>\n", starts_sooner)
    == [[:cleared("Alarm 17"), :raised("Alarm 17")]]
  starts_later = sample_with(`<{id:digits} OK>\n`, `{id:digits:2} LOW>\n`)
  expect meanings_in("<17 LOW>\n", starts_later) == [[:raised("Alarm 17"), :cleared("Alarm 17")]]
}

test "chatter doesn't hide an alarm that's inside it" {
  plant = sample_with(`(pump {digits})`, `(pump !{digits})`)
  expect meanings_in("(pump !1)", plant) == [[:chatter, :raised("Fault 1")]]
}

test "a cluster covers all of its longest message" {
  expect clusters_in("<17 !1 ~2 LOW>\n") is [only] and (only.start, only.end) == (0, 15)
}

test "an id is the same however it's padded" {
  plant = sample_with(`!{id:digits}`, `[{id:text}]`)
  expect meanings_in(each("[P 1]", "[  P 1 ]"), plant) == [[:raised("Fault P 1")]]
}

test "an alarm that's cut off is open" {
  found = search("=4<17 LO", sample().interruptions)
  expect found.sightings.is_empty() and found.candidates.open_starts == [2]
}

test "a clearing's free text doesn't swallow the alarm's return" {
  plant = with_alarm(`[ALARM {id:digits} {text}]`, `[CLEARED {id:digits} {text}]`)
  expect meanings_in("[CLEARED 17 LOW][ALARM 17 LOW]", plant)
    == [[:cleared("Fault 17"), :raised("Fault 17")]]
}

fn with_alarm(raised: Str, cleared: Str) -> profile.Profile {
  sample_with(
    `"!{id:digits}", "cleared": "~{id:digits}"`,
    "\"{raised}\", \"cleared\": \"{cleared}\"",
  )
}

// None of these ends its line, so one message's free text can reach into the next.
table Wording  | raised: Str                  | cleared: Str {
  longer_clear | `[ALARM {id:digits} {text}]` | `[CLEARED {id:digits} {text}]`
  longer_raise | `[ALARM {id:digits} {text}]` | `[OK {id:digits} {text}]`
  prefixed     | `[{id:digits} {text}]`       | `END [{id:digits} {text}]`
  suffixed     | `[{id:digits} {text}]`       | `[{id:digits} {text} OK]`
}

type Messages = List<(Bool, Bool)> where it.size <= 6

test "each of several messages on one line is among the meanings of its place" (
  wording: Wording,
  messages: Messages,
) {
  var text = "", real = List<(Size, Meaning)>()
  for (is_raised, is_other) in messages {
    id = if is_other { "2" } else { "1" }
    real.push((text.size, if is_raised { :raised("Fault {id}") } else { :cleared("Fault {id}") }))
    shape = if is_raised { wording.raised } else { wording.cleared }
    text.add(shape.replace(`{id:digits}`, id).replace(`{text}`, "LOW"))
  }

  found = clusters_in(text, with_alarm(wording.raised, wording.cleared))
  for (at, meaning) in real {
    expect found.any(cluster => cluster.start <= at < cluster.end and cluster.meanings.has(meaning))
  }

  if real is [(_, only)] { expect found is [cluster] and cluster.meanings == [only] }
}
