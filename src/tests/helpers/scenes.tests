// Runs the real main on a simulated machine, and types into its terminal. A file of such tests,
// which are called scenes, can't also have a fake disk of its own.
import extra/tui
import server/scenarios { HostProcess, becomes_true, run_command, start_command }
import /src/main
import /src/programme_file { sample }

// Runs a test on a machine that has the sample in the folder "state".
pub fn with_sample(scene: fn()) {
  scenarios.run(main.main, autostart: false, files: [("state/programme.json", sample)], scene)
}

pub fn screen(waves: HostProcess) -> Text {
  var pane = tui.Pane.new(80, 24, 0)
  _ = pane.push(waves.terminal_output().bytes)
  pane.frame(0).text()
}

// Types the keys, and waits for the screen to show the text.
pub fn press(waves: HostProcess, keys: Str, expected: Str) {
  waves.type_text(keys)
  expect becomes_true(1s, () => screen(waves).contains(expected))
}

pub fn start(arguments: Str = "state") -> HostProcess {
  waves = start_command(arguments, has_terminal: true)
  expect becomes_true(1s, () => screen(waves).contains("Total"))
  waves
}

pub fn quit(waves: HostProcess) {
  waves.type_text("q")
  expect waves.wait_for_exit(1s) == 0
}

// Returns what the program says when it refuses to start.
pub fn refusal(arguments: Str) -> Text {
  result = run_command(arguments)
  expect result.exit_code == 1
  result.stderr
}

// Starts the board, types the keys, waits for the screen to show the text, and quits.
pub fn visit(keys: Str, expected: Str) {
  waves = start()
  press(waves, keys, expected)
  quit(waves)
}

pub fn set_programme(contents: [u8]) { scenarios.write_file("state/programme.json", contents) }

pub fn file(name: Str) -> Text {
  scenarios.read_file("state/{name}") else panic("there's no {name}")
}

// The quarter of each move in the draft, in the order of the board's rows.
pub fn draft_quarters(folder: Str = "state") -> List<Text> {
  text = scenarios.read_file("{folder}/draft.json") else panic("there's no draft")
  text.split('"').filter(part => part.contains("-Q")).map(part => "{part}")
}
