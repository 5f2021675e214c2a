import ./samples { sample, sample_with }

fn meanings_in(text: Str, plant: profile.Profile = sample()) -> List<List<Meaning>> {
  clusters(search(text, plant.interruptions).sightings).map(cluster => cluster.meanings)
}

test "each interruption is found, wherever it lands" {
  expect meanings_in("=4<17 LOW>\n2(pump 1).5\n") == [[:raised("Alarm 17")], [:chatter]]
}

test "the more exact shape wins" {
  expect meanings_in("<17 OK>\n") == [[:cleared("Alarm 17")]]
  plant = sample_with(`<{id:digits} OK>`, `end <{id:digits} {text}>`)
  expect meanings_in("end <17 LOW>\n", plant) == [[:cleared("Alarm 17")]]
}

test "an alarm with no clear edge has several meanings" {
  expect meanings_in("!17") == [[:raised("Fault 1"), :raised("Fault 17")]]
}

test "an alarm inside another isn't lost" {
  expect meanings_in("<17 LO<18 OK>\nW>\n") == [[:raised("Alarm 17"), :cleared("Alarm 18")]]
}

test "an alarm that's cut off is open" {
  found = search("=4<17 LO", sample().interruptions)
  expect found.sightings.is_empty() and found.candidates.open_starts == [2]
}
