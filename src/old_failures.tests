// An old failure keeps its row, so that a wrong year can be seen.
import server/scenarios { CommandResult }
import ./command_helpers { needs_header, run_on }

test "a failure with last year's date is shown with that date" with scenarios {
  needs = "{needs_header}merging,dark,2,60\n"
  log = """
    date,skill,light,outcome
    2025-09-01,merging,dark,alone
    2025-12-10,merging,dark,alone
    2025-12-17,merging,dark,alone
    2025-01-04,merging,dark,failed

    """
  stdout = """
    READY on 2026-01-06: 1 of 1 skill ready

    Ready: merging

    merging: READY
      Met (light: dark): shown on 2 days, needs 2 within 60 days
        too old: line 2
        line 5  2025-01-04  dark  failed  too old
        line 3  2025-12-10  dark  alone   counts
        line 4  2025-12-17  dark  alone   counts

    """
  expect run_on(needs, log, "--on 2026-01-06") == CommandResult { stdout }
}

test "a failure is too old from the day after the window ends" with scenarios {
  needs = "{needs_header}parking,any,2,30\n"
  log = """
    date,skill,light,outcome
    2025-12-06,parking,daylight,failed
    2025-12-07,parking,daylight,failed
    2025-12-07,parking,daylight,alone
    2025-12-20,parking,dark,alone

    """
  stdout = """
    NOT READY on 2026-01-06: 0 of 1 skill ready

    Still to show alone:
      parking (any conditions) on 1 more day

    parking: NEEDS PRACTICE
      Not met (any conditions): shown on 1 day, needs 2 within 30 days
        line 2  2025-12-06  daylight  failed  too old
        line 3  2025-12-07  daylight  failed  restarts the count
        line 4  2025-12-07  daylight  alone   undone by the failure on 2025-12-07
        line 5  2025-12-20  dark      alone   counts

    """
  expect run_on(needs, log, "--on 2026-01-06") == CommandResult { exit_code: 1, stdout }
}

test "each requirement judges a failure's age by its own window" with scenarios {
  needs = "{needs_header}merging,any,1,30\nmerging,dark,1,90\n"
  log = """
    date,skill,light,outcome
    2025-10-20,merging,dark,alone
    2025-11-01,merging,daylight,failed
    2025-12-20,merging,daylight,alone

    """
  stdout = """
    NOT READY on 2026-01-06: 0 of 1 skill ready

    Still to show alone:
      merging (light: dark) on 1 more day

    merging: NEEDS PRACTICE
      Met (any conditions): shown on 1 day, needs 1 within 30 days
        too old: line 2
        line 3  2025-11-01  daylight  failed  too old
        line 4  2025-12-20  daylight  alone   counts
      Not met (light: dark): shown on 0 days, needs 1 within 90 days
        line 2  2025-10-20  dark      alone   undone by the failure on 2025-11-01
        line 3  2025-11-01  daylight  failed  restarts the count
        line 4  2025-12-20  daylight  alone   lacks light: dark

    """
  expect run_on(needs, log, "--on 2026-01-06") == CommandResult { exit_code: 1, stdout }
}

test "a skill with just an old failure has a lesson recorded" with scenarios {
  needs = "{needs_header}hill start,dark,1,60\nparking,any,1,60\ncockpit drill,,0,\n"
  log = """
    date,skill,light,outcome
    2024-06-03,hill start,daylight,failed
    2024-06-03,cockpit drill,daylight,failed

    """
  stdout = """
    NOT READY on 2026-01-06: 0 of 2 skills ready

    Still to show alone:
      hill start (light: dark) on 1 more day
      parking (any conditions) on 1 more day
    Not required: cockpit drill
      cockpit drill failed on 2024-06-03 (line 3)

    hill start: NEEDS PRACTICE
      Not met (light: dark): shown on 0 days, needs 1 within 60 days
        line 2  2024-06-03  daylight  failed  too old

    parking: NEEDS PRACTICE
      Not met (any conditions): shown on 0 days, needs 1 within 60 days
        no lessons recorded

    """
  expect run_on(needs, log, "--on 2026-01-06") == CommandResult { exit_code: 1, stdout }
}

test "every old failure has its own row, in order and in line with the rest" with scenarios {
  needs = "{needs_header}merging,dark,1,60\n"
  log = """
    date,skill,light,outcome
    2025-03-10,merging,daylight,failed
    2025-03-17,merging,dark,prompted
    2025-03-10,merging,daylight,failed
    2025-03-24,merging,dark,alone
    1970-01-01,merging,dusk,failed
    2025-12-30,merging,dark,prompted
    2026-01-05,merging,dark,alone

    """
  stdout = """
    READY on 2026-01-06: 1 of 1 skill ready

    Ready: merging

    merging: READY
      Met (light: dark): shown on 1 day, needs 1 within 60 days
        too old: lines 3, 5
        line 6  1970-01-01  dusk      failed    too old
        line 2  2025-03-10  daylight  failed    too old
        line 4  2025-03-10  daylight  failed    too old
        line 7  2025-12-30  dark      prompted  had help
        line 8  2026-01-05  dark      alone     counts

    """
  expect run_on(needs, log, "--on 2026-01-06") == CommandResult { stdout }
}
