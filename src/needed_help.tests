// The summary's warning of help that was needed since a requirement was last shown.
import server/scenarios { CommandResult }
import ./command_helpers { night_log, night_needs, run_on }

test "help since the last success is warned of, and the verdict and the plan stand" with scenarios {
  log = night_log + """
    2025-03-06,merging,dark,prompted
    2025-03-10,merging,dark,prompted
    2025-03-08,merging,dark,prompted
    2025-02-03,cockpit drill,,failed
    """
  stdout = """
    READY on 2025-03-10: 1 of 1 skill ready

    Ready: merging
    Needed help since last shown:
      merging (light: dark) on 2025-03-10
    Not required: cockpit drill
      cockpit drill failed on 2025-02-03 (line 7)

    Test on 2025-03-20: EVIDENCE LASTS
      merging (light: dark): met until 2025-04-30; lasts
    Ready until 2025-04-30 without more lessons

    merging: READY
      Met (light: dark): shown on 2 days, needs 2 within 60 days
        line 2  2025-03-01  dark  alone     counts
        line 3  2025-03-05  dark  alone     counts
        line 4  2025-03-06  dark  prompted  had help
        line 6  2025-03-08  dark  prompted  had help
        line 5  2025-03-10  dark  prompted  had help

    """
  needs = night_needs + "cockpit drill,,0,\n"
  expect run_on(needs, log, "--on 2025-03-10 --test 2025-03-20") == CommandResult { stdout }
}

test "only a met requirement is warned of, for help in its conditions up to the day judged"
    with scenarios {
  needs = night_needs + "parking,any,1,30\nparking,dark,1,30\nmerging,any,1,60\n"
  log = night_log + """
    2025-03-03,merging,dark,prompted
    2025-03-07,merging,daylight,prompted
    2025-03-12,merging,dark,prompted
    2025-03-02,parking,daylight,alone
    2025-03-09,parking,daylight,alone
    2025-03-09,parking,dark,prompted
    """
  stdout = """
    NOT READY on 2025-03-10: 1 of 2 skills ready
    Looking back: 1 later lesson not judged

    Ready: merging
    Still to show alone:
      parking (light: dark) on 1 more day
    Needed help since last shown:
      parking (any conditions) on 2025-03-09
      merging (any conditions) on 2025-03-07

    merging: READY
      Met (light: dark): shown on 2 days, needs 2 within 60 days
        line 2  2025-03-01  dark      alone     counts
        line 4  2025-03-03  dark      prompted  had help
        line 3  2025-03-05  dark      alone     counts
        line 5  2025-03-07  daylight  prompted  had help
        later: line 6
      Met (any conditions): shown on 2 days, needs 1 within 60 days
        line 2  2025-03-01  dark      alone     counts
        line 4  2025-03-03  dark      prompted  had help
        line 3  2025-03-05  dark      alone     counts
        line 5  2025-03-07  daylight  prompted  had help
        later: line 6

    parking: NEEDS PRACTICE
      Met (any conditions): shown on 1 day, needs 1 within 30 days
        line 7  2025-03-02  daylight  alone     counts
        line 8  2025-03-09  daylight  alone     also prompted that day
        line 9  2025-03-09  dark      prompted  had help
      Not met (light: dark): shown on 0 days, needs 1 within 30 days
        line 7  2025-03-02  daylight  alone     lacks light: dark
        line 8  2025-03-09  daylight  alone     lacks light: dark
        line 9  2025-03-09  dark      prompted  had help

    """
  expect run_on(needs, log, "--on 2025-03-10") == CommandResult { exit_code: 1, stdout }
}

test "a success that was also prompted that day doesn't end the warning" with scenarios {
  log = night_log + """
    2025-03-06,merging,dark,prompted
    2025-03-08,merging,dark,alone
    2025-03-08,merging,daylight,prompted

    """
  stdout = """
    READY on 2025-03-10: 1 of 1 skill ready

    Ready: merging
    Needed help since last shown:
      merging (light: dark) on 2025-03-06

    merging: READY
      Met (light: dark): shown on 2 days, needs 2 within 60 days
        line 2  2025-03-01  dark      alone     counts
        line 3  2025-03-05  dark      alone     counts
        line 4  2025-03-06  dark      prompted  had help
        line 5  2025-03-08  dark      alone     also prompted that day
        line 6  2025-03-08  daylight  prompted  had help

    """
  expect run_on(night_needs, log, "--on 2025-03-10") == CommandResult { stdout }
}
