// The collect command: how it starts and stops, and that what it recorded survives.
import server/scenarios {
  CommandResult, power_loss, read_file, read_file_bytes, run_command, start_command, wait,
}
import ./simulated_machine {
  collect, console_that_exits_after, deaf_console, todays_sheet, with_tool,
}

test "a profile that's missing or wrong is reported before anything starts" with scenarios {
  with_tool(() => {
    expect run_command("collect --profile bad.json --data data --console console")
      == CommandResult {
        exit_code: 2,
        stderr: "readings: bad.json: Level: the reply needs a \{value}\n",
      }

    expect run_command("collect --profile none.json --data data --console console").exit_code == 2
    expect Exec.calls.is_empty()
  })
}

test "a round with gaps exits with 3, and the console's options are its own" with scenarios {
  with_tool(() => {
    Exec.register("console", deaf_console())
    expect run_command("{collect} --once -- -b 9600").exit_code == 3
    expect Exec.calls[0] == ["console", "-b", "9600"]
    expect read_file("data/journal.jsonl") is some(text) and text.contains("Alarm 17")
  })
}

test "a second collector is refused, and the first stops cleanly at a signal" with scenarios {
  with_tool(() => {
    Exec.register("console", deaf_console())
    first = start_command(collect)
    wait(2s)
    expect run_command(collect)
      == CommandResult { exit_code: 1, stderr: "readings: another collector is using data\n" }
    first.signal(:term)
    expect first.wait_for_exit(10s) == 143
    expect read_file("data/journal.jsonl") is some(text)
      and text.contains("the collector was stopped")
  })
}

test "a fault that a hang-up cut short stays on the sheets until it's heard to clear"
    with scenarios {
  with_tool(() => {
    for (printed, is_listed) in [("!8", true), ("~8", true), ("~8\n", true), ("\n", false)] {
      Exec.register("console", console_that_exits_after(printed))
      _ = run_command("{collect} --once")
      expect todays_sheet().contains("Fault 8 raised, or the start") == is_listed
      wait(24h)
    }
  })
}

test "an alarm is on the sheet while the collector runs, and still is after a power cut"
    with scenarios {
  with_tool(() => {
    Exec.register("console", deaf_console())
    _ = start_command(collect)
    wait(1s)
    expect todays_sheet().contains("<17 LOW>")
    power_loss()
    expect todays_sheet().contains("<17 LOW>")
  })
}

test "a crash, a power cut or a bad disk spoils nothing recorded before it or after it"
    with scenarios {
  with_tool(() => {
    Exec.register("console", console_that_exits_after("<1 BEFORE>\n"))
    expect run_command("{collect} --once").exit_code == 3
    before = read_file("data/journal.jsonl") else panic("there's a journal")

    Exec.register("console", console_that_exits_after("<2 DURING>\n"))
    _ = simulate(() => run_command("{collect} --once"))

    Exec.register("console", console_that_exits_after("<3 AFTER>\n"))
    expect run_command("{collect} --once").exit_code == 3
    whole = read_file_bytes("data/journal.jsonl") else panic("there's a journal")
    power_loss()
    expect read_file_bytes("data/journal.jsonl") == whole and whole.starts_with(before)
    expect todays_sheet().contains("<1 BEFORE>") and todays_sheet().contains("<3 AFTER>")
  })
}
