// The sheet command: which day it prints.
import server/scenarios { CommandResult, run_command }
import ./simulated_machine { collect, deaf_console, todays_sheet, with_tool }

test "the sheet shows what was collected, for today unless it's given a date" with scenarios {
  with_tool(() => {
    Exec.register("console", deaf_console())
    _ = run_command("{collect} --once")
    today = run_command("sheet --data data")
    expect today.exit_code == 0 and today.stdout.contains("<17 LOW>")
    expect today.stdout.contains("every reading  the console was silent or disconnected")
    expect run_command("sheet --data data --date 2027-03-01") == today
    expect not run_command("sheet --data data --date 2027-02-28").stdout.contains("<17 LOW>")
  })
}

test "today is the machine's own, and not UTC's" with scenarios {
  with_tool(["TZ=HST10"], () => {
    Exec.register("console", deaf_console())
    _ = run_command("{collect} --once")
    expect todays_sheet().contains("for 2027-02-28 (HST)") and todays_sheet().contains("<17 LOW>")
  })
}

test "there's no sheet without a journal, or for a day to come" with scenarios {
  with_tool(() => {
    expect run_command("sheet --data data") == CommandResult {
      exit_code: 1,
      stderr: "readings: \"data/journal.jsonl\": no such file or folder\n",
    }

    expect run_command("sheet --data data --date 9999-12-31")
      == CommandResult { exit_code: 2, stderr: "readings: 9999-12-31 hasn't come yet\n" }
  })
}
