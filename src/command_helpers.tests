// How the tests run the real command, on a simulated machine.
import server/scenarios { CommandResult, run_command }
import ./main

pub const needs_header = "skill,light,times,within_days\n"

// Runs `scene` on a machine whose files "needs" and "log" hold just these requirements and lessons.
// Unless the scene moves its clock, today is 1 March 2027.
pub fn with_files(needs: Str, log: Str, settings: [Str] = [], scene: fn()) {
  files: [(Str, [u8])] = [("needs", needs), ("log", log)]
  scenarios.run(main.main, autostart: false, settings: settings, files: files, scene)
}

// Returns how the command ends, on these two files.
pub fn run_on(needs: Str, log: Str, options: Str) -> CommandResult {
  var ended = CommandResult {}
  with_files(needs, log, () => { ended = run_command("log needs {options}") })
  ended
}

pub fn refused(messages: [Str]) -> CommandResult {
  lines = messages.map(message => "readiness: {message}\n").join("")
  CommandResult { exit_code: 2, stderr: "{lines}readiness: no verdict until that's put right\n" }
}
