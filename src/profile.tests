import ./samples { sample, sample_json, sample_with }

test "a question's answer covers its echo, its reply and the prompt" {
  plant = parse(sample_json)
  question = plant.readings[0].question
  expect question.typed.only_text() == "level\n"
  expect question.answer == shapes.parse("level\n=\{value}\n$ ")
  expect question.refusals[0].whole == shapes.parse("level\n? \{text}\n$ ")
  expect plant.timeout == 5s and plant.tries == 3
}

test "a profile's own timeout and tries are used" {
  plant = sample_with(`"enter"`, `"timeout_seconds": 9, "tries": 7, "enter"`)
  expect plant.timeout == 9s and plant.tries == 7
}

test "the marker is typed with its token" {
  expect sample().marker.typed.with_token("XYZ").only_text() == "say XYZ\n"
}

fn problem_with(before: Str, after: Str) -> Text {
  _ = sample_with(before, after) catch Invalid(e) { return e.message }
  "accepted"
}

test "a profile that could give a wrong reading is refused" {
  expect problem_with(`"reply": "{token}`, `"reply": "OK`)
    == `marker: its ask and its reply need a {token}`
  expect problem_with(`say {token}`, "say")
    == `marker: the reply has a {token} that the ask doesn't`
  expect problem_with(`={value}`, `={value} {text}`)
    == `Level: {text} is only for alarms and refusals`
  expect problem_with(`"level"`, each(`"level\nlevel"`, `"level\rlevel"`))
    == "Level: an ask has to be one line"
  expect problem_with(`"$ "`, `"$ {digits}"`)
    == "refusals: the reply or the prompt has to end in fixed text"
  expect problem_with(`"$ "`, each(`"<"`, `"$<1 "`)).contains("would never be known to be over")
}

test "other mistakes say where they are" {
  expect problem_with(`={value}`, "=") == `Level: the reply needs a {value}`
  expect problem_with(`={value}`, `={valve}`) == `Level: in "={valve}\n", {valve} isn't a blank`
  expect problem_with(`"cl2"`, `"cl{digits}"`) == `Chlorine: the only blank in an ask is {token}`
  expect problem_with("Chlorine", "Level") == "Level: the name is used twice"
  expect problem_with(`~{id:digits}`, "~").contains("or neither")
  expect problem_with(`!{id:digits}`, `{id:digits}`) == "alarms: a shape needs some fixed text"
  expect problem_with(`!{id:digits}`, `!{id:text}`)
    == `alarms: a shape can't begin or end with {text}`
  expect problem_with(`pump {digits}`, `pump {text}`)
    == `chatter: {text} is only for alarms and refusals`
  expect problem_with(`? {text}`, `? {value}`) == `refusals: a shape here can't have {value}`
  expect problem_with("60", "0").contains("every_minutes")
  expect problem_with("chatter", "chater").contains("chater")
}

test "two alarms aren't made into one by leaving out their names" {
  two = `"alarms": [{"raised": "CL2 LOW", "cleared": "CL2 OK"},`
    + `{"raised": "TANK HIGH", "cleared": "TANK OK"},`
  expect problem_with(`"alarms": [`, two)
    == `alarms: two have no "name", so either one's clearing would clear the other`
}

test "two kinds of alarm share an identity only if the profile gives one of them that name" {
  names: List<Text?> = [none, "Alarm", "Pump"]
  var entries = "", chosen = List<(Text?, Bool)>()
  for kind in ["A", "B"] {
    (name, has_id) = (copy names[each(0..3)], each(true, false))
    member = name.map(given => "\"name\": \"{given}\",") else ""
    id = if has_id { `{id}` } else { "" }
    entries.add("\{{member} \"raised\": \"{kind}{id}+\", \"cleared\": \"{kind}{id}!\"},")
    chosen.push((name, has_id))
  }

  is_an_accident = chosen[0] == chosen[1] and chosen[0].0 is none
  problem = problem_with(`{ "raised"`, "{entries} \{ \"name\": \"Other\", \"raised\"")
  expect (problem != "accepted") == is_an_accident
}

test "a byte can't be typed, whether or not the console echoes it" {
  source = sample_json.replace(`"{ask}\n"`, each(`"{ask}\n"`, `""`))
  (before, after) = each(
    (`"cl2"`, `"cl{byte:32}"`),
    (`say {token}`, `say{byte:0d}{token}`),
    (`"enter": "\n"`, `"enter": "{byte:0a}"`),
  )
  expect parse(source.replace(before, after)) fails Invalid { .. }
  expect problem_with(before, after).ends_with(`a {byte} can't be used in an "ask" or in "enter"`)
}

test "an ask may have a real brace before the word byte" {
  expect sample_with(`"cl2"`, `"{{byte:32}"`).readings[1].question.typed.only_text()
    == "\{byte:32}\n"
}

// The rest of the program sees only the profile, so this covers each of its rules.
test "a profile is the very same if any of its fixed text is written as bytes" {
  (before, after) = each(
    (`{ask}\n`, `{ask}{byte:0a}`),
    (`"$ "`, `"{byte:24}{byte:20}"`),
    (`"{token}\n"`, `"{token}{byte:0A}"`),
    (`={value}\n`, `{byte:3d}{value}{byte:0a}`),
    (`? {text}\n`, `{byte:3f}{byte:20}{text}{byte:0a}`),
    (` OK>`, ` {byte:4f}{byte:4B}>`),
    (`!{id`, `{byte:21}{id`),
    (`(pump`, `(p{byte:75}mp`),
  )
  expect sample_with(before, after) == sample()
}

test "an answer can't end in bytes that an alarm begins with" {
  expect problem_with(`"$ "`, each(`"{byte:3c}"`, `"<{byte:31} "`))
    .contains("would never be known to be over")
}
