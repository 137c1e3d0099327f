// Looking back to a past day with --on.
import server/scenarios { CommandResult }
import ./command_helpers { night_log, night_needs, run_on }

const march_needs = """
  skill,light,times,within_days
  parking,any,1,60
  merging,dark,2,30
  cockpit drill,,0,

  """

const march_log = """
  date,skill,light,outcome
  2024-12-02,parking,daylight,alone
  2025-03-03,parking,daylight,alone
  2025-02-24,merging,dark,alone
  2025-03-10,merging,dark,alone
  2025-03-17,parking,daylight,prompted
  2025-03-17,merging,dark,alone
  2025-03-24,parking,dark,alone

  """

test "a lesson on the day itself is judged, and those since are listed" with scenarios {
  stdout = """
    READY on 2025-03-10: 2 of 2 skills ready
    Looking back: 3 later lessons not judged

    Ready: parking, merging
    Not required: cockpit drill

    parking: READY
      Met (any conditions): shown on 1 day, needs 1 within 60 days
        too old: line 2
        line 3  2025-03-03  daylight  alone  counts
        later: lines 6, 8

    merging: READY
      Met (light: dark): shown on 2 days, needs 2 within 30 days
        line 4  2025-02-24  dark  alone  counts
        line 5  2025-03-10  dark  alone  counts
        later: line 7

    """
  expect run_on(march_needs, march_log, "--on 2025-03-10") == CommandResult { stdout }
}

test "a success on the next day doesn't count yet" with scenarios {
  stdout = """
    NOT READY on 2025-03-09: 1 of 2 skills ready
    Looking back: 4 later lessons not judged

    Ready: parking
    Still to show alone:
      merging (light: dark) on 1 more day
    Not required: cockpit drill

    parking: READY
      Met (any conditions): shown on 1 day, needs 1 within 60 days
        too old: line 2
        line 3  2025-03-03  daylight  alone  counts
        later: lines 6, 8

    merging: NEEDS PRACTICE
      Not met (light: dark): shown on 1 day, needs 2 within 30 days
        line 4  2025-02-24  dark  alone  counts
        later: lines 5, 7

    """
  expect run_on(march_needs, march_log, "--on 2025-03-09") == CommandResult { exit_code: 1, stdout }
}

test "on the day of the last lesson, there's nothing to look back over" with scenarios {
  stdout = """
    READY on 2025-03-24: 2 of 2 skills ready

    Ready: parking, merging
    Not required: cockpit drill

    parking: READY
      Met (any conditions): shown on 2 days, needs 1 within 60 days
        too old: line 2
        line 3  2025-03-03  daylight  alone     counts
        line 6  2025-03-17  daylight  prompted  had help
        line 8  2025-03-24  dark      alone     counts

    merging: READY
      Met (light: dark): shown on 3 days, needs 2 within 30 days
        line 4  2025-02-24  dark  alone  counts
        line 5  2025-03-10  dark  alone  counts
        line 7  2025-03-17  dark  alone  counts

    """
  expect run_on(march_needs, march_log, "--on 2025-03-24") == CommandResult { stdout }
}

test "every later row is counted, even a repeat or one in a skill that isn't required"
    with scenarios {
  needs = """
    skill,light,times,within_days
    merging,any,1,30
    merging,dark,1,30
    parking,any,1,60
    hill start,any,1,60
    cockpit drill,,0,

    """
  log = """
    date,skill,light,outcome
    2025-04-07,merging,dark,alone
    2025-03-03,merging,daylight,alone
    2025-03-11,merging,daylight,alone
    2025-03-11,merging,daylight,alone
    2025-03-11,cockpit drill,daylight,alone
    2025-03-31,parking,daylight,alone

    """
  stdout = """
    NOT READY on 2025-03-10: 0 of 3 skills ready
    Looking back: 5 later lessons not judged

    Still to show alone:
      merging (light: dark) on 1 more day
      parking (any conditions) on 1 more day
      hill start (any conditions) on 1 more day
    Not required: cockpit drill

    merging: NEEDS PRACTICE
      Met (any conditions): shown on 1 day, needs 1 within 30 days
        line 3  2025-03-03  daylight  alone  counts
        later: lines 2, 4, 5
      Not met (light: dark): shown on 0 days, needs 1 within 30 days
        line 3  2025-03-03  daylight  alone  lacks light: dark
        later: lines 2, 4, 5

    parking: NEEDS PRACTICE
      Not met (any conditions): shown on 0 days, needs 1 within 60 days
        later: line 7

    hill start: NEEDS PRACTICE
      Not met (any conditions): shown on 0 days, needs 1 within 60 days
        no lessons recorded

    """
  expect run_on(needs, log, "--on 2025-03-10") == CommandResult { exit_code: 1, stdout }
}

test "a failure before the day judged still restarts the count" with scenarios {
  log = """
    date,skill,light,outcome
    2025-02-17,merging,dark,alone
    2025-02-24,merging,daylight,failed
    2025-03-03,merging,dark,alone
    2025-03-03,parking,dark,alone
    2025-03-11,merging,dark,alone

    """
  stdout = """
    NOT READY on 2025-03-10: 1 of 2 skills ready
    Looking back: 1 later lesson not judged

    Ready: parking
    Still to show alone:
      merging (light: dark) on 1 more day
    Not required: cockpit drill

    parking: READY
      Met (any conditions): shown on 1 day, needs 1 within 60 days
        line 5  2025-03-03  dark  alone  counts

    merging: NEEDS PRACTICE
      Not met (light: dark): shown on 1 day, needs 2 within 30 days
        line 2  2025-02-17  dark      alone   undone by the failure on 2025-02-24
        line 3  2025-02-24  daylight  failed  restarts the count
        line 4  2025-03-03  dark      alone   counts
        later: line 6

    """
  expect run_on(march_needs, log, "--on 2025-03-10") == CommandResult { exit_code: 1, stdout }
}

test "a plan can't start from before the latest lesson" with scenarios {
  ended = run_on(march_needs, march_log, "--on 2025-03-17 --test 2025-04-14")
  expect ended.exit_code == 2 and ended.stdout == "" and ended.stderr.contains("line 8")
}

test "a later failure keeps its row, and neither it nor a later prompt is judged" with scenarios {
  log = night_log + """
    2025-03-12,merging,daylight,failed
    2025-03-11,merging,dark,prompted
    2025-03-14,merging,dark,alone

    """
  stdout = """
    READY on 2025-03-10: 1 of 1 skill ready
    Looking back: 3 later lessons not judged

    Ready: merging

    merging: READY
      Met (light: dark): shown on 2 days, needs 2 within 60 days
        line 2  2025-03-01  dark      alone   counts
        line 3  2025-03-05  dark      alone   counts
        line 4  2025-03-12  daylight  failed  later, not judged
        later: lines 5, 6

    """
  expect run_on(night_needs, log, "--on 2025-03-10") == CommandResult { stdout }
}
