// Runs the real main on a simulated machine. test/console.py runs it on a real terminal.
import exec { Script }
import server/scenarios { run_command }
import ./main
import ./samples { sample_json }

pub fn with_tool(settings: [Str] = [], scene: fn()) {
  files: [(Str, [u8])] = [
    ("plant.json", sample_json),
    ("bad.json", sample_json.replace(`={value}`, "=")),
  ]
  scenarios.run(main.main, autostart: false, settings: settings, files: files, scene)
}

// It prints one alarm, and never answers.
pub fn deaf_console() -> Script { Script { steps: [:stdout("<17 LOW>\n"), :read_to_end] } }

pub const collect = "collect --profile plant.json --data data --console console"

pub fn console_that_exits_after(text: Str) -> Script { Script { steps: [:stdout(text)] } }

pub fn todays_sheet() -> Text {
  result = run_command("sheet --data data")
  expect result.exit_code == 0
  result.stdout
}
