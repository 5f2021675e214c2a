import ./samples { sample, sample_json, sample_with }

test "a question's answer covers its echo, its reply and the prompt" {
  plant = parse(sample_json)
  question = plant.readings[0].question
  expect question.typed.only_text() == "level\n"
  expect question.answer == shapes.parse("level\n=\{value}\n$ ")
  expect question.refusals[0].whole == shapes.parse("level\n? \{text}\n$ ")
  expect plant.timeout == 5s and plant.tries == 3
}

test "a profile's own timeout and tries are used" {
  plant = sample_with(`"enter"`, `"timeout_seconds": 9, "tries": 7, "enter"`)
  expect plant.timeout == 9s and plant.tries == 7
}

test "the marker is typed with its token" {
  expect sample().marker.typed.with_token("XYZ").only_text() == "say XYZ\n"
}

fn problem_with(before: Str, after: Str) -> Text {
  _ = sample_with(before, after) catch Invalid(e) { return e.message }
  "accepted"
}

test "a profile that could give a wrong reading is refused" {
  expect problem_with(`"reply": "{token}`, `"reply": "OK`)
    == `marker: its ask and its reply need a {token}`
  expect problem_with(`say {token}`, "say")
    == `marker: the reply has a {token} that the ask doesn't`
  expect problem_with(`={value}`, `={value} {text}`)
    == `Level: {text} is only for alarms and refusals`
  expect problem_with(`"level"`, each(`"level\nlevel"`, `"level\rlevel"`))
    == "Level: an ask has to be one line"
  expect problem_with(`"$ "`, `"$ {digits}"`)
    == "refusals: the reply or the prompt has to end in fixed text"
  expect problem_with(`"$ "`, each(`"<"`, `"$<1 "`)).contains("would never be known to be over")
}

test "other mistakes say where they are" {
  expect problem_with(`={value}`, "=") == `Level: the reply needs a {value}`
  expect problem_with(`={value}`, `={valve}`) == `Level: in "={valve}\n", {valve} isn't a blank`
  expect problem_with(`"cl2"`, `"cl{digits}"`) == `Chlorine: the only blank in an ask is {token}`
  expect problem_with("Chlorine", "Level") == "Level: the name is used twice"
  expect problem_with(`~{id:digits}`, "~").contains("or neither")
  expect problem_with(`!{id:digits}`, `{id:digits}`) == "alarms: a shape needs some fixed text"
  expect problem_with(`!{id:digits}`, `!{id:text}`)
    == `alarms: a shape can't begin or end with {text}`
  expect problem_with(`pump {digits}`, `pump {text}`)
    == `chatter: {text} is only for alarms and refusals`
  expect problem_with(`? {text}`, `? {value}`) == `refusals: a shape here can't have {value}`
  expect problem_with("60", "0").contains("every_minutes")
  expect problem_with("chatter", "chater").contains("chater")
}

test "two alarms aren't made into one by leaving out their names" {
  two = `"alarms": [{"raised": "CL2 LOW", "cleared": "CL2 OK"},`
    + `{"raised": "TANK HIGH", "cleared": "TANK OK"},`
  expect problem_with(`"alarms": [`, two)
    == `alarms: two have no "name", so either one's clearing would clear the other`
}

test "two kinds of alarm share an identity only if the profile gives one of them that name" {
  names: List<Text?> = [none, "Alarm", "Pump"]
  var entries = "", chosen = List<(Text?, Bool)>()
  for kind in ["A", "B"] {
    (name, has_id) = (copy names[each(0..3)], each(true, false))
    member = name.map(given => "\"name\": \"{given}\",") else ""
    id = if has_id { `{id}` } else { "" }
    entries.add("\{{member} \"raised\": \"{kind}{id}+\", \"cleared\": \"{kind}{id}!\"},")
    chosen.push((name, has_id))
  }

  is_an_accident = chosen[0] == chosen[1] and chosen[0].0 is none
  problem = problem_with(`{ "raised"`, "{entries} \{ \"name\": \"Other\", \"raised\"")
  expect (problem != "accepted") == is_an_accident
}
