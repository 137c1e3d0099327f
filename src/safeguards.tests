// The instructor's own examples of records that could mislead her, run through the real command.
import server/scenarios { CommandResult }
import ./command_helpers { needs_header, refused, run_on }
import ./helpers { one_student }

const night_needs = "skill,light,times,within_days\nmerging,dark,2,60\n"

const night_log = """
  date,skill,light,outcome
  2025-03-01,merging,dark,alone
  2025-03-05,merging,dark,alone

  """

const night_section = """
  merging: READY
    Met (light: dark): shown on 2 days, needs 2 within 60 days
      line 2  2025-03-01  dark  alone  counts
      line 3  2025-03-05  dark  alone  counts

  """

test "a failure under a misspelt skill is shown, once that skill is listed" with scenarios {
  stdout = """
    READY on 2025-03-10: 1 of 1 skill ready

    Ready: merging
    Not required: merge
      merge failed on 2025-03-07 (line 4)

    {night_section}
    """
  log = night_log + "2025-03-07,merge,dark,failed\n"
  expect run_on(night_needs + "merge,,0,\n", log, "--on 2025-03-10") == CommandResult { stdout }
}

test "repeated, old and later failures that aren't required are all shown, in order"
    with scenarios {
  needs = night_needs + "merge,,0,\ncockpit drill,,0,\ncockpit drill,dark,0,\n"
  log = night_log + """
    2025-04-02,merge,dark,failed
    2025-03-07,merge,dark,failed
    2025-03-07,cockpit drill,,failed
    2025-03-07,merge,dark,failed
    2024-06-01,cockpit drill,,failed
    2025-03-08,cockpit drill,,prompted
    2025-03-09,cockpit drill,,alone
    """
  stdout = """
    READY on 2025-03-10: 1 of 1 skill ready
    Looking back: 1 later lesson not judged

    Ready: merging
    Not required: merge, cockpit drill
      cockpit drill failed on 2024-06-01 (line 8)
      merge failed on 2025-03-07 (line 5)
      cockpit drill failed on 2025-03-07 (line 6)
      merge failed on 2025-03-07 (line 7)
      merge failed on 2025-04-02 (line 4)

    {night_section}
    """
  expect run_on(needs, log, "--on 2025-03-10") == CommandResult { stdout }
}

test "a night requirement that's mistyped as 0 times is refused, in either order" with scenarios {
  (rows, line) =
    each(("merging,any,2,60\nmerging,dark,0,60", 3), ("merging,dark,0,60\nmerging,any,2,60", 2))
  message = "needs: line {line}: this says 0 times, but another row requires \"merging\". "
    + "Correct the times, or remove this row"
  log = night_log.replace("dark", "daylight")
  expect run_on("{needs_header}{rows}\n", log, "--on 2025-03-10") == refused([message])
}

test "help since the last success is warned of, and the verdict and the plan stand" with scenarios {
  log = night_log + """
    2025-03-06,merging,dark,prompted
    2025-03-10,merging,dark,prompted
    2025-03-08,merging,dark,prompted
    2025-02-03,cockpit drill,,failed
    """
  stdout = """
    READY on 2025-03-10: 1 of 1 skill ready

    Ready: merging
    Needed help since last shown:
      merging (light: dark) on 2025-03-10
    Not required: cockpit drill
      cockpit drill failed on 2025-02-03 (line 7)

    Test on 2025-03-20: EVIDENCE LASTS
      merging (light: dark): met until 2025-04-30; lasts
    Ready until 2025-04-30 without more lessons

    merging: READY
      Met (light: dark): shown on 2 days, needs 2 within 60 days
        line 2  2025-03-01  dark  alone     counts
        line 3  2025-03-05  dark  alone     counts
        line 4  2025-03-06  dark  prompted  had help
        line 6  2025-03-08  dark  prompted  had help
        line 5  2025-03-10  dark  prompted  had help

    """
  needs = night_needs + "cockpit drill,,0,\n"
  expect run_on(needs, log, "--on 2025-03-10 --test 2025-03-20") == CommandResult { stdout }
}

test "only a met requirement is warned of, for help in its conditions up to the day judged"
    with scenarios {
  needs = night_needs + "parking,any,1,30\nparking,dark,1,30\nmerging,any,1,60\n"
  log = night_log + """
    2025-03-03,merging,dark,prompted
    2025-03-07,merging,daylight,prompted
    2025-03-12,merging,dark,prompted
    2025-03-02,parking,daylight,alone
    2025-03-09,parking,daylight,alone
    2025-03-09,parking,dark,prompted
    """
  stdout = """
    NOT READY on 2025-03-10: 1 of 2 skills ready
    Looking back: 1 later lesson not judged

    Ready: merging
    Still to show alone:
      parking (light: dark) on 1 more day
    Needed help since last shown:
      parking (any conditions) on 2025-03-09
      merging (any conditions) on 2025-03-07

    merging: READY
      Met (light: dark): shown on 2 days, needs 2 within 60 days
        line 2  2025-03-01  dark      alone     counts
        line 4  2025-03-03  dark      prompted  had help
        line 3  2025-03-05  dark      alone     counts
        line 5  2025-03-07  daylight  prompted  had help
        later: line 6
      Met (any conditions): shown on 2 days, needs 1 within 60 days
        line 2  2025-03-01  dark      alone     counts
        line 4  2025-03-03  dark      prompted  had help
        line 3  2025-03-05  dark      alone     counts
        line 5  2025-03-07  daylight  prompted  had help
        later: line 6

    parking: NEEDS PRACTICE
      Met (any conditions): shown on 1 day, needs 1 within 30 days
        line 7  2025-03-02  daylight  alone     counts
        line 8  2025-03-09  daylight  alone     also prompted that day
        line 9  2025-03-09  dark      prompted  had help
      Not met (light: dark): shown on 0 days, needs 1 within 30 days
        line 7  2025-03-02  daylight  alone     lacks light: dark
        line 8  2025-03-09  daylight  alone     lacks light: dark
        line 9  2025-03-09  dark      prompted  had help

    """
  expect run_on(needs, log, "--on 2025-03-10") == CommandResult { exit_code: 1, stdout }
}

test "two students aren't pooled, even with a student column in both files" with scenarios {
  needs = "student,skill,light,times,within_days\n,merging,dark,2,60\n"
  log = """
    student,date,skill,light,outcome
    amy,2025-03-01,merging,dark,alone
    bob,2025-03-05,merging,dark,alone
    """
  expect run_on(needs, log, "--on 2025-03-10")
    == refused(["needs: line 1: {one_student("student")}"])
}

test "a pupil column isn't taken for a road condition, even with one name in it" with scenarios {
  log = """
    date,skill,light,outcome,Pupil
    2025-03-01,merging,dark,alone,amy
    2025-03-05,merging,dark,alone,amy
    """
  expect run_on(night_needs, log, "--on 2025-03-10")
    == refused(["log: line 1: {one_student("pupil")}"])
}

test "dark is dark, whatever invisible marks were pasted with it" with scenarios {
  needs = "skill,light,times,within_days\nmerging,\u{200f}dark,2\u{200e},60\n"
  log = """
    date,skill,light\u{200b},outcome
    \u{200e}2025-03-01,merg\u{200b}ing,dark,alone
    2025-03-05,merging,dark\u{200b},alone
    2025-03-05,merging,dark \u{200e},alone\u{200f}
    """
  stdout = "READY on 2025-03-10: 1 of 1 skill ready\n\nReady: merging\n\n{night_section}"
    + "    line 4  2025-03-05  dark  alone  that day already counts\n"
  expect run_on(needs, log, "--on 2025-03-10") == CommandResult { stdout }
}
