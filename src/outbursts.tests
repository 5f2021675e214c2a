// Runs the collector against consoles whose messages land in each other, follow each other and
// pause.
import io
import sim
import system { FakeDisk, FakeLog }
import ./collector
import ./fake_console { recorded }
import ./profile { Profile }
import ./scripted_console { Make, Outburst, ScriptedConsole }
import ./wire { Wire }

with Wire = ScriptedConsole {}, Log = FakeLog.new()
with Fs, Disk, FileInfo, FileControl = FakeDisk.new()

// Sets the console up, and returns its profile.
fn install(make: Make, take outburst: Outburst? = none) -> Profile {
  sim.set_max_delay(0ms)
  io.make_folders("data")
  Wire.make = make
  Wire.outburst = outburst
  make.profile()
}

// Takes one round. Returns each value, or the reason for its gap.
fn round_with(make: Make, take outburst: Outburst) -> List<Text> {
  _ = collector.collect_once(install(make, outburst), "data")
  recorded().filter_map(entry => {
    :reading(taken) = entry.event else return none
    match taken.outcome {
      :value(value) => copy value
      :missing(gap) => "{gap}"
    }
  })
}

const true_values: List<Text> = ["72.4", "12.85", "0.62"]

test "the end of an alarm that another broke into isn't the next reading" {
  is_answered = each(true, false)
  if not is_answered { _ = Wire.values.swap_remove("TOWER") }
  make = Make { wording: :line, has_echo: false, has_label: false, has_prompt: false }
  values = round_with(make, Outburst {
    answer: 1,
    steps: [:print("ALARM 17 CL2 LOW ALARM 18 PUMP OFF\r\n"), :pause(300ms), :print("0.19\r\n")],
  })

  expect values == ["72.4", if is_answered { "12.85" } else { "no_reply" }, "0.62"]
}

test "the end of an id that another alarm broke into doesn't join the next reading" {
  (reply, outcome) = each(("4.5", "4.5"), ("999.9", `refused("999.9")`))
  Wire.values["TOWER"] = reply
  values = round_with(
    Make { code: :trailing, has_echo: false, has_label: false },
    Outburst {
      answer: 1,
      steps: [:print("!F1\r\n*** ALARM 18 PUMP OFF ***\r\n"), :pause(300ms), :print("7")],
    },
  )
  expect values == ["72.4", outcome, "0.62"]
}
