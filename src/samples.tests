// A small profile that the tests share.
import ./answers { Verdict }
import ./profile { Profile }

// It has an alarm with clear edges, <17 LOW>, and one that ends in digits, !17.
pub const sample_json = """
  \{
    "plant": "Test plant",
    "every_minutes": 60,
    "enter": "\\n",
    "echo": "\{ask}\\n",
    "prompt": "$ ",
    "marker": \{ "ask": "say \{token}", "reply": "\{token}\\n" },
    "readings": [
      \{ "name": "Level", "unit": "%", "ask": "level", "reply": "=\{value}\\n" },
      \{ "name": "Chlorine", "unit": "mg/L", "ask": "cl2", "reply": "=\{value}\\n" }
    ],
    "refusals": ["? \{text}\\n"],
    "alarms": [
      \{ "raised": "<\{id:digits} \{text}>\\n", "cleared": "<\{id:digits} OK>\\n" },
      \{ "name": "Fault", "raised": "!\{id:digits}", "cleared": "~\{id:digits}" }
    ],
    "chatter": ["(pump \{digits})"]
  }
  """

pub fn sample() -> Profile { profile.parse(sample_json) }

// The sample with one piece of its JSON replaced.
pub fn sample_with(before: Str, after: Str) -> Profile {
  expect sample_json.contains(before)
  profile.parse(sample_json.replace(before, after))
}

// How the text is judged as an answer about the profile's first reading.
pub fn verdict_on(text: [u8], plant: Profile = sample()) -> Verdict {
  answers.judge(text, plant.readings[0].question, plant.interruptions).verdict
}
