// The profile says what to ask a console, and the shapes of what it prints. It's read from JSON and
// checked here, so the rest of the program can rely on it.
import json { Json }
import ./shapes { Field, Shape }

pub type Minutes = Int where 1 <= it <= 1440
type Seconds = Int where 1 <= it <= 86_400
type Tries = Int where it >= 1
type Name = Text where not it.is_blank(), "can't be blank"

data ProfileFile is Json {
  plant: Name,
  every_minutes: Minutes,
  timeout_seconds: Seconds = 5,
  tries: Tries = 3,
  enter: Text = "\r",
  echo: Text = "\{ask}\r\n",
  prompt: Text,
  marker: MarkerEntry,
  readings: List<ReadingEntry>,
  refusals: List<Text> = [],
  alarms: List<AlarmEntry>,
  chatter: List<Text> = [],
}

data MarkerEntry { ask: Text, reply: Text }
data ReadingEntry { name: Name, unit: Text = "", ask: Text, reply: Text }
data AlarmEntry { name: Name?, raised: Text, cleared: Text }

// The answer and the refusals each cover all that the question leads to: echo, reply and prompt.
pub data Question { typed: Shape, answer: Shape, refusals: List<Refusal> }

// `whole` is as above, and the others are its parts.
pub data Refusal { whole: Shape, echo: Shape, reply: Shape, prompt: Shape }

// The part of the text that's worth showing, if the whole of it is this refusal.
pub fn Refusal.reply_in(self, text: [u8]) -> List<u8>? {
  if not @whole.fits(text) { return none }
  for echo in @echo.fit(text, 0).matches {
    for reply in @reply.fit(text, echo.end).matches {
      if @prompt.fits(text[reply.end..]) { return copy text[echo.end..reply.end] }
    }
  }

  panic("a whole refusal is its echo, its reply and the prompt")
}

pub fn Question.expected(self) -> List<Shape> {
  [copy @answer] + @refusals.map(refusal => copy refusal.whole)
}

pub fn Question.with_token(self, token: [u8]) -> Question {
  Question {
    typed: @typed.with_token(token),
    answer: @answer.with_token(token),
    refusals: @refusals.map(refusal => Refusal {
      ..refusal,
      whole: refusal.whole.with_token(token),
    }),
  }
}

pub data Reading { name: Text, unit: Text, question: Question }

// What an interruption says. The text is an alarm's name.
pub type Meaning = raised(Text) | cleared(Text) | chatter

pub data Interruption { shape: Shape, meaning: Meaning }

pub data Profile {
  plant: Text,
  every_minutes: Minutes,
  timeout: Duration,
  tries: Tries,
  // A question whose answer repeats a token, and so shows that no earlier answer is still to come.
  marker: Question,
  readings: List<Reading>,
  interruptions: List<Interruption>,
  // These two are for sorting text that wasn't a clean answer. Routine text is the echoes, the
  // prompt and the marker's reply.
  replies: List<Shape>,
  routine: List<Shape>,
}

pub data Invalid { message: Text }

pub fn parse(text: [u8]) -> Profile {
  file = json.decode_strict<ProfileFile>(text) catch e { fail Invalid { message: "{e}" } }
  interruptions = file.interruptions()
  if file.readings.is_empty() { reject("readings", "there has to be at least one") }

  var routine: List<Shape> = [exact_shape("prompt", file.prompt, none)], replies = List<Shape>()
  for refusal in file.refusals { replies.push(message_shape("refusals", refusal)) }

  marker = file.question("marker", file.marker.ask, file.marker.reply, interruptions)
  marker_reply = exact_shape("marker", file.marker.reply, none)
  if not marker_reply.has_token() { reject("marker", `its ask and its reply need a {token}`) }
  routine.append([marker_reply, file.echo_of(file.marker.ask)])

  var readings = List<Reading>()
  for entry in file.readings {
    if readings.any(other => other.name == entry.name) {
      reject(entry.name, "the name is used twice")
    }

    replies.push(exact_shape(entry.name, entry.reply, :value))
    question = file.question(entry.name, entry.ask, entry.reply, interruptions)
    readings.push(Reading { name: entry.name, unit: entry.unit, question })
    routine.push(file.echo_of(entry.ask))
  }

  Profile {
    plant: file.plant,
    every_minutes: file.every_minutes,
    timeout: Duration.from_seconds(file.timeout_seconds),
    tries: file.tries,
    marker,
    readings,
    interruptions,
    replies,
    routine,
  }
}

fn ProfileFile.interruptions(self) -> List<Interruption> {
  var all = List<Interruption>(), unnamed = List<Field?>()
  for alarm in @alarms {
    (raised, cleared) =
      (message_shape("alarms", alarm.raised, :id), message_shape("alarms", alarm.cleared, :id))
    if raised.field() != cleared.field() {
      reject("alarms", `"raised" and "cleared" must both have an {id}, or neither`)
    }

    if alarm.name is none {
      if unnamed.has(raised.field()) {
        reject("alarms", `two have no "name", so either one's clearing would clear the other`)
      }

      unnamed.push(raised.field())
    }

    name = alarm.name else "Alarm"
    all.push(Interruption { shape: raised, meaning: :raised(name) })
    all.push(Interruption { shape: cleared, meaning: :cleared(name) })
  }

  for source in @chatter {
    // Chatter isn't recorded, so free text in it could hide an alarm.
    _ = exact_shape("chatter", source, none)
    all.push(Interruption { shape: message_shape("chatter", source), meaning: :chatter })
  }

  all
}

fn ProfileFile.echo_source(self, ask: Str) -> Text { @echo.replace(`{ask}`, ask) }

fn ProfileFile.echo_of(self, ask: Str) -> Shape { exact_shape("echo", @echo_source(ask), none) }

fn ProfileFile.question(
  self,
  place: Str,
  ask: Str,
  reply: Str,
  interruptions: [Interruption],
) -> Question {
  typed = any_shape(place, "{ask}{@enter}", is_typed: true)
  if typed.with_token("").only_text() is none {
    reject(place, `the only blank in an ask is {token}`)
  }

  // A second line would get a second answer, which could be taken for the next question's.
  if ask.is_blank() or ask.has('\r') or ask.has('\n') { reject(place, "an ask has to be one line") }
  if any_shape(place, reply).has_token() and not typed.has_token() {
    reject(place, `the reply has a {token} that the ask doesn't`)
  }

  var refusals = List<Refusal>()
  for refusal in @refusals {
    whole = @whole_answer("refusals", ask, refusal, interruptions)
    refusals.push(Refusal {
      whole,
      echo: @echo_of(ask),
      reply: any_shape("refusals", refusal),
      prompt: any_shape("prompt", @prompt),
    })
  }

  Question { typed, answer: @whole_answer(place, ask, reply, interruptions), refusals }
}

fn ProfileFile.whole_answer(
  self,
  place: Str,
  ask: Str,
  reply: Str,
  interruptions: [Interruption],
) -> Shape {
  whole = any_shape(place, "{@echo_source(ask)}{reply}{@prompt}")
  ending =
    whole.fixed_ending() else reject(place, "the reply or the prompt has to end in fixed text")
  for at in 0..ending.size {
    if interruptions.any(each => each.shape.may_begin_with(ending[at..])) {
      reject(
        place,
        "its answer ends as an alarm or chatter may begin, so it would never be known to be over",
      )
    }
  }

  whole
}

// For the parts of an answer. Free text there could swallow an unknown alarm along with the rest of
// the number that it broke into.
fn exact_shape(place: Str, source: Str, field: Field?) -> Shape {
  shape = any_shape(place, source)
  if shape.has_free_text() { reject(place, `{text} is only for alarms and refusals`) }

  if shape.field() != field {
    reject(
      place,
      if field is none {
        `it can't have a {value} or an {id}`
      } else {
        `the reply needs a {value}`
      },
    )
  }

  shape
}

fn message_shape(place: Str, source: Str, allowed: Field? = none) -> Shape {
  shape = any_shape(place, source)
  if shape.fixed_size() == 0 { reject(place, "a shape needs some fixed text") }
  if shape.has_free_text_at_an_end() { reject(place, `a shape can't begin or end with {text}`) }
  if shape.field() is some(field) and allowed != field {
    reject(place, "a shape here can't have \{{field.name}}")
  }

  shape
}

fn any_shape(place: Str, source: Str, is_typed: Bool = false) -> Shape {
  shapes.parse(source, is_typed) catch e { reject(place, "in {json.quote(source)}, {e.message()}") }
}

fn reject(place: Str, problem: Str) -> never { fail Invalid { message: "{place}: {problem}" } }
