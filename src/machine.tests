// Runs the real main on a simulated machine, for the commands' tests.
import server/scenarios { CommandResult, run_command }
import ./main
import ./random_cases { Trial }

// A file's name and its text.
pub type NamedFile = (Text, Text)

pub const accepting = `policy main { accept }`
pub const good_routes = "a ::/0 preference 1\n"

// Runs the scene on a new machine that has just these files.
pub fn on_machine(files: [NamedFile], scene: fn()) {
  scenarios.run(
    main.main,
    autostart: false,
    files: files.map(file => (file.0[..], file.1.bytes)),
    scene,
  )
}

pub fn result_of(command: Str, files: [NamedFile]) -> CommandResult {
  var done = CommandResult {}
  on_machine(files, () => { done = run_command(command) })
  done
}

pub fn refusal(exit_code: u8, message: Str) -> CommandResult {
  CommandResult { exit_code, stderr: "{message}\n" }
}

// Returns what was printed.
pub fn expect_as_model(trial: Trial) -> Text {
  expect result_of(trial.command, trial.files) == trial.expected
  trial.expected.stdout
}
