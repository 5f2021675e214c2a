// However alarms land in each other, each reading is true or blank.
import system { FakeDisk, FakeLog }
import ./outbursts { Pause, expect_true_or_blank, round_with }
import ./scripted_console { Code, Make, Message, Outburst, ScriptedConsole, Step, Wording }
import ./wire { Wire }

with Wire = ScriptedConsole {}, Log = FakeLog.new()
with Fs, Disk, FileInfo, FileControl = FakeDisk.new()

type Answer = Int where 0 <= it <= 2

// Each is inside the one before, which it cuts at some byte, and may be followed by a pause.
type Nest = List<(Message, u8, Pause?)> where 2 <= it.size <= 3

test "the end of an alarm that another broke into isn't the next reading" {
  is_answered = each(true, false)
  if not is_answered { _ = Wire.values.swap_remove("TOWER") }
  make = Make { wording: :line, has_echo: false, has_label: false, has_prompt: false }
  values = round_with(make, Outburst {
    answer: 1,
    steps: [:print("ALARM 17 CL2 LOW ALARM 18 PUMP OFF\r\n"), :pause(300ms), :print("0.19\r\n")],
  })

  expect values == ["72.4", if is_answered { "12.85" } else { "no_reply" }, "0.62"]
}

test "the end of an id that another alarm broke into doesn't join the next reading" {
  (reply, outcome) = each(("4.5", "4.5"), ("999.9", `refused("999.9")`))
  Wire.values["TOWER"] = reply
  values = round_with(
    Make { code: :trailing, has_echo: false, has_label: false },
    Outburst {
      answer: 1,
      steps: [:print("!F1\r\n*** ALARM 18 PUMP OFF ***\r\n"), :pause(300ms), :print("7")],
    },
  )
  expect values == ["72.4", outcome, "0.62"]
}

// Here a reply has nothing around its number, so the harm is likeliest.
test "wherever one alarm breaks into another between two answers, each reading is true or blank" {
  make = Make {
    wording: each(Wording.all),
    code: each(Code.all),
    has_echo: false,
    has_label: false,
    has_prompt: false,
  }

  outer = make.text_of(Message { is_fault: each(true, false), is_clearing: false, id: 17 })
  inner = make.text_of(Message { is_fault: each(true, false), is_clearing: false, id: 18 })
  cut = each(1..outer.size)
  expect_true_or_blank(round_with(make, Outburst {
    answer: 1,
    steps: [:print(outer[..cut] + inner), :pause(300ms), :print(outer[cut..])],
  }))
}

test "however alarms break into each other and pause, each reading is true or blank" (
  make: Make,
  answer: Answer,
  bytes_left: u8,
  nest: Nest,
) {
  var before = List<Step>(), after = List<Step>()
  for (message, position, pause) in nest {
    text = make.text_of(message)
    cut = 1 + Int(position) % (text.size - 1)
    before.push(:print(text[..cut]))
    after = [Step.print(text[cut..]), Step.pause(pause?.time else 0s)] + after
  }

  expect_true_or_blank(round_with(make, Outburst {
    answer,
    bytes_left: each(0, Size(bytes_left % 32)),
    steps: before + after,
  }))
}
