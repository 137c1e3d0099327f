// How the tests run the real command, on a simulated machine.
import time
import server/scenarios { CommandResult, run_command }
import ./main

pub const needs_header = "skill,light,times,within_days\n"
pub const log_header = "date,skill,light,outcome\n"

// A student who has just the two night merges that she needs, when she's judged on 2025-03-10.
pub const night_needs = "{needs_header}merging,dark,2,60\n"

pub const night_log = """
  date,skill,light,outcome
  2025-03-01,merging,dark,alone
  2025-03-05,merging,dark,alone

  """

pub const night_section = """
  merging: READY
    Met (light: dark): shown on 2 days, needs 2 within 60 days
      line 2  2025-03-01  dark  alone  counts
      line 3  2025-03-05  dark  alone  counts

  """

// Runs `scene` on a machine whose files "needs" and "log" hold just these requirements and lessons.
// Unless the scene moves its clock, today is 1 March 2027.
pub fn with_files(needs: Str, log: Str, settings: [Str] = [], scene: fn()) {
  files: [(Str, [u8])] = [("needs", needs), ("log", log)]
  scenarios.run(main.main, autostart: false, settings: settings, files: files, scene)
}

// Returns how the command ends, on these two files.
pub fn run_on(needs: Str, log: Str, options: Str) -> CommandResult {
  var ended = CommandResult {}
  with_files(needs, log, () => { ended = run_command("log needs {options}") })
  ended
}

// Runs `scene` at 23:00 UTC on 10 March 2024, with one night merge recorded on that day.
pub fn on_10_march(time_zone: Str, scene: fn()) {
  needs = "{needs_header}merging,dark,1,30\nstopping,,0,\n"
  log = "{log_header}2024-03-10,merging,dark,alone\n"
  with_files(needs, log, settings: ["TZ={time_zone}"], () => {
    start = time.parse("2024-03-10T23:00:00Z") else panic("that's a time")
    scenarios.move_clock(start - Clock.now())
    scene()
  })
}

pub fn refused(messages: [Str]) -> CommandResult {
  lines = messages.map(message => "readiness: {message}\n").join("")
  CommandResult { exit_code: 2, stderr: "{lines}readiness: no verdict until that's put right\n" }
}
