// Consoles of several makes, in simulated time, each with the profile that describes it. One
// answers every question truly and in order, and prints a test's own text where the test says.
//
// consoles.tests says which console suits which test.
import json
import ./consoles { Output }
import ./profile { Profile }
import ./wire { Wire }

// How a console words an Alarm.
pub table Wording   | raised: Str                                | cleared: Str {
  starred           | `\r\n*** ALARM {id:digits} {text} ***\r\n` | `\r\n*** ALARM {id:digits} CLEARED ***\r\n`
  line              | `ALARM {id:digits:2} {text}\r\n`           | `NORMAL {id:digits:2}\r\n`
  wordy_line        | `ALARM {id:digits:2} {text}\r\n`           | `NORMAL {id:digits:2} {text}\r\n`
  suffixed_line     | `ALARM {id:digits:2} {text}\r\n`           | `ALARM {id:digits:2} {text} CLEARED\r\n`
  brackets          | `[ALARM {id:digits:2} {text}]`             | `[CLEARED {id:digits:2} {text}]`
  suffixed_brackets | `[ALARM {id:digits:2} {text}]`             | `[ALARM {id:digits:2} {text} CLEARED]`
}

// How it words a Fault.
pub table Code | raised: Str       | cleared: Str {
  fixed        | `!F{id:digits:2}` | `!R{id:digits:2}`
  trailing     | `!F{id:digits}`   | `!R{id:digits}`
  leading      | `{id:digits}#F`   | `{id:digits}#R`
}

pub data Make {
  wording: Wording = :starred,
  code: Code = :fixed,
  has_echo: Bool = true,
  has_label: Bool = true,  // Without one, a reply is a bare number.
  has_prompt: Bool = true,
}

fn Make.label(self) -> Str {
  if @has_label { "LT = " } else { "" }
}

// A profile is refused if its answers end as an alarm may begin, so starred alarms need a prompt.
pub fn Make.prompt(self) -> Str {
  if @has_prompt or @wording is :starred { "WTP> " } else { "" }
}

pub fn Make.profile(self) -> Profile {
  reply = json.quote("{@label()}\{value}\r\n")
  profile.parse("""
    \{
      "plant": "Plant",
      "every_minutes": 60,
      "echo": "{if @has_echo { `{ask}\r\n` } else { "" }}",
      "prompt": "{@prompt()}",
      "marker": \{ "ask": "ECHO \{token}", "reply": "\{token}\\r\\n" },
      "readings": [
        \{ "name": "Tank", "ask": "TANK", "reply": {reply} },
        \{ "name": "Tower", "ask": "TOWER", "reply": {reply} },
        \{ "name": "Chlorine", "ask": "CL2", "reply": {reply} }
      ],
      "refusals": ["999.9\\r\\n"],
      "alarms": [
        \{ "raised": "{@wording.raised}", "cleared": "{@wording.cleared}" },
        \{ "name": "Fault", "raised": "{@code.raised}", "cleared": "{@code.cleared}" }
      ]
    }
    """)
}

pub type Id = Int where 17 <= it <= 18

pub data Message { is_fault: Bool, is_clearing: Bool, id: Id }

pub fn Message.meaning(self) -> Text {
  name = if @is_fault { "Fault" } else { "Alarm" }
  "{name} {@id} {if @is_clearing { "cleared" } else { "raised" }}"
}

pub fn Make.text_of(self, message: Message) -> Text {
  shape = match (message.is_fault, message.is_clearing) {
    (false, false) => @wording.raised
    (false, true) => @wording.cleared
    (true, false) => @code.raised
    (true, true) => @code.cleared
  }

  shape
    .replace(`{id:digits}`, "{message.id}")
    .replace(`{id:digits:2}`, "{message.id}")
    .replace(`{text}`, "CL2 0.19")
    .replace(`\r\n`, "\r\n")
}

pub type Step = print(Text) | pause(Duration)

// It lands in one answer, with that many of its bytes still to come. The first marker's is
// answer 0.
pub data Outburst { answer: Size, bytes_left: Size = 0, steps: List<Step> }

pub shared type ScriptedConsole {
  pub make: Make = Make {},
  pub outburst: Outburst? = none,
  // A question that's not here gets no answer.
  pub values: Map<Text, Text> =
    Map.of_pairs([("TANK", "72.4"), ("TOWER", "12.85"), ("CL2", "0.62")]),
  pub answers: Size = 0,
  pub output: Output = Output {},
  pub busy_until: Moment = Moment.epoch(),
}

// These come after all that it has yet to print.
pub fn ScriptedConsole.perform(edit self, steps: [Step]) {
  @busy_until = max(@busy_until, Clock.now())
  for step in steps {
    match step {
      :print(text) => if not text.is_empty() { @output.add(@busy_until, text) }
      :pause(time) => @busy_until += time
    }
  }
}

pub ScriptedConsole is Wire {
  fn open(edit self) -> Wire.open { :ok(:opened) }

  fn send(edit self, bytes: [u8], _wait: Duration) -> Wire.send {
    ask = bytes.trim().utf8_lossy()
    reply = if ask.strip_prefix("ECHO ") is some(token) {
      copy token
    } else {
      @make.label() + (@values.get(ask) else return :sent)
    }

    answer = "{if @make.has_echo { "{ask}\r\n" } else { "" }}{reply}\r\n{@make.prompt()}"
    @perform([:pause(300ms)])
    if copy @outburst is some(outburst) and outburst.answer == @answers {
      cut = max(answer.size - outburst.bytes_left, 0)
      @perform([Step.print(answer[..cut])] + outburst.steps + [Step.print(answer[cut..])])
    } else {
      @perform([:print(answer)])
    }

    @answers += 1
    :sent
  }

  fn receive(edit self, wait: Duration) -> Wire.receive { :ok(:bytes(@output.receive(wait))) }

  fn close(edit self) -> Wire.close { :ok("exit code 1") }
}
