// The instructor's own examples of records that could mislead her, run through the real command.
import server/scenarios { CommandResult, run_command, write_file }
import ./main

const night_needs = "skill,light,times,within_days\nmerging,dark,2,60\n"

const night_log = """
  date,skill,light,outcome
  2025-03-01,merging,dark,alone
  2025-03-05,merging,dark,alone

  """

const night_section = """
  merging: READY
    Met (light: dark): shown on 2 days, needs 2 within 60 days
      line 2  2025-03-01  dark  alone  counts
      line 3  2025-03-05  dark  alone  counts

  """

fn expect_result(needs: Str, log: Str, expected: CommandResult, options: Str = "") {
  scenarios.run(main.main, autostart: false, () => {
    write_file("needs", needs)
    write_file("log", log)
    expect run_command("log needs --on 2025-03-10 {options}") == expected
  })
}

test "a failure under a misspelt skill is shown, once that skill is listed" with scenarios {
  stdout = """
    READY on 2025-03-10: 1 of 1 skill ready

    Ready: merging
    Not required: merge
      merge failed on 2025-03-07 (line 4)

    {night_section}
    """
  log = night_log + "2025-03-07,merge,dark,failed\n"
  expect_result(night_needs + "merge,,0,\n", log, CommandResult { stdout })
}

test "repeated, old and later failures that aren't required are all shown, in order"
    with scenarios {
  needs = night_needs + "merge,,0,\ncockpit drill,,0,\ncockpit drill,dark,0,\n"
  log = night_log + """
    2025-04-02,merge,dark,failed
    2025-03-07,merge,dark,failed
    2025-03-07,cockpit drill,,failed
    2025-03-07,merge,dark,failed
    2024-06-01,cockpit drill,,failed
    2025-03-08,cockpit drill,,prompted
    2025-03-09,cockpit drill,,alone
    """
  stdout = """
    READY on 2025-03-10: 1 of 1 skill ready
    Looking back: 1 later lesson not judged

    Ready: merging
    Not required: merge, cockpit drill
      cockpit drill failed on 2024-06-01 (line 8)
      merge failed on 2025-03-07 (line 5)
      cockpit drill failed on 2025-03-07 (line 6)
      merge failed on 2025-03-07 (line 7)
      merge failed on 2025-04-02 (line 4)

    {night_section}
    """
  expect_result(needs, log, CommandResult { stdout })
}

fn refused(message: Str) -> CommandResult {
  CommandResult {
    exit_code: 2,
    stderr: "readiness: {message}\nreadiness: no verdict until that's put right\n",
  }
}

test "a night requirement that's mistyped as 0 times is refused, in either order" with scenarios {
  (rows, line) =
    each(("merging,any,2,60\nmerging,dark,0,60", 3), ("merging,dark,0,60\nmerging,any,2,60", 2))
  message = "needs: line {line}: this says 0 times, but another row requires \"merging\". "
    + "Correct the times, or remove this row"
  log = night_log.replace("dark", "daylight")
  expect_result("skill,light,times,within_days\n{rows}\n", log, refused(message))
}
