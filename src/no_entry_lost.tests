// The operator's commands, beside each other and the collector, and through crashes and power cuts.
import tasks
import server/scenarios { CommandResult, check_concurrent, power_loss, run_command, write_file }
import ./plant_in_may { close_fault, expect_entry, in_may, journal_file, may_journal, sheet_on }
import ./simulated_machine { collect, console_that_exits_after, with_tool }

const commands_of_each_kind: [Str] = [
  "enter --data d --by Op1 --at 2026-05-05T08:15 --reading Tank --value 5",
  "note --data d --by Op1 --at 2026-05-05T08:15 --text a",
  "close --data d --by Op1 --at 2026-05-05T10:00 --alarm 'Fault 23' --text off",
  "close --data d --by Op1 --at 2026-05-05T10:00 --alarm 'Fault 2' --text off",
  "strike --data d --by Op1 --entry 1 --text wrong",
]

const collect_once = "collect --profile plant.json --data d --console console --once"

test "two commands at once do what they'd do one after the other" with scenarios {
  (first, second) = each((0, 1), (2, 2), (3, 4), (4, 4))
  in_may(() => {
    expect_entry(1, close_fault(2, "05T09:00"))
    check_concurrent(commands_of_each_kind[first], commands_of_each_kind[second], reads: [
      "sheet --data d --date 2026-05-05",
    ])
  })
}

test "an entry whose number was printed survives a crash, a power cut or a bad disk"
    with scenarios {
  in_may(() => {
    note = "note --data d --by Op1 --at 2026-05-05T08:15 --text"
    texts = ["before", "one", "other", "after"]
    var results: List<CommandResult> = [run_command("{note} before")]
    results.append(simulate(() => tasks.map(texts[1..3], text => run_command("{note} {text}"))))
    results.push(run_command("{note} after"))
    expect results[0].exit_code == 0 and results[3].exit_code == 0
    power_loss()

    log = sheet_on("2026-05-05").lines().filter(line => line.contains("note: "))
    for index, line in log { expect line.starts_with("{index + 1} ") }
    for index, result in results {
      number = result.stdout.trim().strip_prefix("entry ") else continue
      expect log.has("{number}    08:15  Op1  note: {texts[index]}")
    }
  })
}

test "a strike that succeeded survives a power cut, and so does its entry" with scenarios {
  in_may(() => {
    expect_entry(1, "note --by Op1 --at 2026-05-05T08:15 --text a")
    result = simulate(() => run_command(commands_of_each_kind[4]))
    power_loss()
    expect sheet_on("2026-05-05").contains("note: a")
    expect result.exit_code != 0 or sheet_on("2026-05-05").contains("note: a (STRUCK")
  })
}

test "a closing and the collector's record of that alarm take turns" with scenarios {
  in_may(() => {
    Exec.register("console", console_that_exits_after("!23\n"))  // It may be fault 23.
    check_concurrent(commands_of_each_kind[2], collect_once, reads: [
      "sheet --data d --date 2026-05-05",
    ])
  })
}

// Either the closing is refused, or the alarm starts a new line.
test "an alarm that comes while it's being closed isn't hidden" with scenarios {
  with_tool(() => {
    write_file(journal_file, may_journal().replace("Fault 23", "Alarm 17"))
    Exec.register("console", console_that_exits_after("<17 LOW>\n"))
    close = "close --data d --by Op1 --at 2026-05-05T10:00 --alarm 'Alarm 17' --text off"
    results =
      simulate(only: [:slow], () => tasks.map([close, collect_once], line => run_command(line)))
    expect results[0].exit_code is 0 | 2 and results[1].exit_code == 3
    expect sheet_on("2027-03-01")
      .lines()
      .any(line => line.starts_with("Alarm 17") and line.contains("NOT YET"))
  })
}
