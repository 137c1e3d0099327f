// Skills that are listed with 0 times, and the failures in them.
import server/scenarios { CommandResult }
import ./command_helpers { needs_header, night_log, night_needs, night_section, refused, run_on }

test "a failure under a misspelt skill is shown, once that skill is listed" with scenarios {
  stdout = """
    READY on 2025-03-10: 1 of 1 skill ready

    Ready: merging
    Not required: merge
      merge failed on 2025-03-07 (line 4)

    {night_section}
    """
  log = night_log + "2025-03-07,merge,dark,failed\n"
  expect run_on(night_needs + "merge,,0,\n", log, "--on 2025-03-10") == CommandResult { stdout }
}

test "repeated, old and later failures that aren't required are all shown, in order"
    with scenarios {
  needs = night_needs + "merge,,0,\ncockpit drill,,0,\ncockpit drill,dark,0,\n"
  log = night_log + """
    2025-04-02,merge,dark,failed
    2025-03-07,merge,dark,failed
    2025-03-07,cockpit drill,,failed
    2025-03-07,merge,dark,failed
    2024-06-01,cockpit drill,,failed
    2025-03-08,cockpit drill,,prompted
    2025-03-09,cockpit drill,,alone
    """
  stdout = """
    READY on 2025-03-10: 1 of 1 skill ready
    Looking back: 1 later lesson not judged

    Ready: merging
    Not required: merge, cockpit drill
      cockpit drill failed on 2024-06-01 (line 8)
      merge failed on 2025-03-07 (line 5)
      cockpit drill failed on 2025-03-07 (line 6)
      merge failed on 2025-03-07 (line 7)
      merge failed on 2025-04-02 (line 4)

    {night_section}
    """
  expect run_on(needs, log, "--on 2025-03-10") == CommandResult { stdout }
}

test "a night requirement that's mistyped as 0 times is refused, in either order" with scenarios {
  (rows, line) =
    each(("merging,any,2,60\nmerging,dark,0,60", 3), ("merging,dark,0,60\nmerging,any,2,60", 2))
  message = "needs: line {line}: this says 0 times, but another row requires \"merging\". "
    + "Correct the times, or remove this row"
  log = night_log.replace("dark", "daylight")
  expect run_on("{needs_header}{rows}\n", log, "--on 2025-03-10") == refused([message])
}
