// The plan that --test adds to the report.
import server/scenarios { CommandResult }
import ./command_helpers { run_on }

// Two files, and the parts of their report that go before and after any plan.
data Student { needs: Text, log: Text, exit_code: Int, summary: Text, sections: Text }

fn Student.expect_plan(self, options: Str, plan: Str) {
  expect run_on(@needs, @log, "--on 2026-01-06 {options}")
    == CommandResult { exit_code: @exit_code, stdout: "{@summary}\n\n{plan}\n\n{@sections}\n" }
  expect run_on(@needs, @log, "--on 2026-01-06")
    == CommandResult { exit_code: @exit_code, stdout: "{@summary}\n\n{@sections}\n" }
}

const ready = Student {
  needs: """
    skill,light,times,within_days
    parking,any,2,90
    merging,dark,2,56
    roundabouts,any,3,14
    cockpit drill,,0,

    """,
  log: """
    date,skill,light,outcome
    2025-12-01,parking,daylight,alone
    2025-12-04,merging,dark,alone
    2025-12-18,merging,dark,alone
    2025-12-22,parking,daylight,alone
    2025-12-25,roundabouts,daylight,alone
    2025-12-29,roundabouts,daylight,alone
    2026-01-01,roundabouts,dark,alone
    2026-01-01,parking,dark,alone

    """,
  exit_code: 0,
  summary: """
    READY on 2026-01-06: 3 of 3 skills ready

    Ready: parking, merging, roundabouts
    Not required: cockpit drill
    """,
  sections: """
    parking: READY
      Met (any conditions): shown on 3 days, needs 2 within 90 days
        line 2  2025-12-01  daylight  alone  counts
        line 5  2025-12-22  daylight  alone  counts
        line 9  2026-01-01  dark      alone  counts

    merging: READY
      Met (light: dark): shown on 2 days, needs 2 within 56 days
        line 3  2025-12-04  dark  alone  counts
        line 4  2025-12-18  dark  alone  counts

    roundabouts: READY
      Met (any conditions): shown on 3 days, needs 3 within 14 days
        line 6  2025-12-25  daylight  alone  counts
        line 7  2025-12-29  daylight  alone  counts
        line 8  2026-01-01  dark      alone  counts
    """,
}

test "a test is out of reach with one lesson a week" with scenarios {
  plan = """
    Test on 2026-02-10: OUT OF REACH
      parking (any conditions): met until 2026-03-22; lasts
      merging (light: dark): met until 2026-01-29; show alone on 1 of 5 lesson days from 2026-01-08 to 2026-02-05
      roundabouts (any conditions): met until 2026-01-08; needs 3 more days but has 2 usable lesson days
    Ready until 2026-01-08 without more lessons
    Next possible test: 2026-02-12
    """
  ready.expect_plan("--test 2026-02-10 --days thu", plan)
}

test "a second lesson day brings it within reach" with scenarios {
  plan = """
    Test on 2026-02-10: NEEDS LESSONS
      parking (any conditions): met until 2026-03-22; lasts
      merging (light: dark): met until 2026-01-29; show alone on 1 of 10 lesson days from 2026-01-08 to 2026-02-09
      roundabouts (any conditions): met until 2026-01-08; show alone on 3 of 4 lesson days from 2026-01-29 to 2026-02-09
    Ready until 2026-01-08 without more lessons
    """
  ready.expect_plan("--test 2026-02-10 --days ' Thu,mon,THU'", plan)
}

test "evidence lasts to the last day of its window" with scenarios {
  plan = """
    Test on 2026-01-08: EVIDENCE LASTS
      parking (any conditions): met until 2026-03-22; lasts
      merging (light: dark): met until 2026-01-29; lasts
      roundabouts (any conditions): met until 2026-01-08; lasts
    Ready until 2026-01-08 without more lessons
    """
  ready.expect_plan("--test 2026-01-08", plan)
}

const struggling = Student {
  needs: """
    skill,light,times,within_days
    merging,any,3,30
    parking,any,2,30
    merging,dark,1,30
    reversing,any,1,30
    hill start,any,1,0

    """,
  log: """
    date,skill,light,outcome
    2025-12-20,parking,daylight,alone
    2025-12-27,parking,daylight,alone
    2026-01-06,merging,daylight,alone
    2026-01-06,merging,daylight,alone
    2026-01-06,parking,daylight,failed
    2026-01-06,reversing,daylight,prompted

    """,
  exit_code: 1,
  summary: """
    NOT READY on 2026-01-06: 0 of 4 skills ready

    Still to show alone:
      merging (any conditions) on 2 more days
      parking (any conditions) on 2 more days
      merging (light: dark) on 1 more day
      reversing (any conditions) on 1 more day
      hill start (any conditions) on 1 more day
    """,
  sections: """
    merging: NEEDS PRACTICE
      Not met (any conditions): shown on 1 day, needs 3 within 30 days
        line 4  2026-01-06  daylight  alone  counts
        line 5  2026-01-06  daylight  alone  that day already counts
      Not met (light: dark): shown on 0 days, needs 1 within 30 days
        line 4  2026-01-06  daylight  alone  lacks light: dark
        line 5  2026-01-06  daylight  alone  lacks light: dark

    parking: NEEDS PRACTICE
      Not met (any conditions): shown on 0 days, needs 2 within 30 days
        line 2  2025-12-20  daylight  alone   undone by the failure on 2026-01-06
        line 3  2025-12-27  daylight  alone   undone by the failure on 2026-01-06
        line 6  2026-01-06  daylight  failed  restarts the count

    reversing: NEEDS PRACTICE
      Not met (any conditions): shown on 0 days, needs 1 within 30 days
        line 7  2026-01-06  daylight  prompted  had help

    hill start: NEEDS PRACTICE
      Not met (any conditions): shown on 0 days, needs 1 within 0 days
        no lessons recorded
    """,
}

test "the day judged is only usable where a success would add a day" with scenarios {
  plan = """
    Test on 2026-01-08: NEEDS LESSONS
      merging (any conditions): not met; show alone on 2 of 2 lesson days from 2026-01-07 to 2026-01-08
      parking (any conditions): not met; show alone on 2 of 2 lesson days from 2026-01-07 to 2026-01-08
      merging (light: dark): not met; show alone on 1 of 3 lesson days from 2026-01-06 to 2026-01-08
      reversing (any conditions): not met; show alone on 1 of 2 lesson days from 2026-01-07 to 2026-01-08
      hill start (any conditions): not met; show alone on 1 of 1 lesson day from 2026-01-08 to 2026-01-08
    """
  struggling.expect_plan("--test 2026-01-08", plan)
}

test "a test can be on the day judged" with scenarios {
  plan = """
    Test on 2026-01-06: OUT OF REACH
      merging (any conditions): not met; needs 2 more days but has 0 usable lesson days
      parking (any conditions): not met; needs 2 more days but has 0 usable lesson days
      merging (light: dark): not met; show alone on 1 of 1 lesson day from 2026-01-06 to 2026-01-06
      reversing (any conditions): not met; needs 1 more day but has 0 usable lesson days
      hill start (any conditions): not met; show alone on 1 of 1 lesson day from 2026-01-06 to 2026-01-06
    Next possible test: 2026-01-08
    """
  struggling.expect_plan("--test 2026-01-06", plan)
}

const beginner = Student {
  needs: """
    skill,times,within_days
    parking,2,6
    eyesight,1,99999999

    """,
  log: """
    date,skill,outcome
    2025-03-01,eyesight,alone

    """,
  exit_code: 1,
  summary: """
    NOT READY on 2026-01-06: 1 of 2 skills ready

    Ready: eyesight
    Still to show alone:
      parking (any conditions) on 2 more days
    """,
  sections: """
    parking: NEEDS PRACTICE
      Not met (any conditions): shown on 0 days, needs 2 within 6 days
        no lessons recorded

    eyesight: READY
      Met (any conditions): shown on 1 day, needs 1 within 99,999,999 days
        line 2  2025-03-01    alone  counts
    """,
}

test "there may be no possible test, and evidence may never expire" with scenarios {
  plan = """
    Test on 2026-03-01: OUT OF REACH
      parking (any conditions): not met; needs 2 more days but has 1 usable lesson day
      eyesight (any conditions): met until 9999-12-31; lasts
    Next possible test: none within 365 days
    """
  beginner.expect_plan("--test 2026-03-01 --days sat", plan)
}

test "a test that's too far off, or an unknown day, is refused" with scenarios {
  (options, name) =
    each(("--test 2027-01-07", "--test"), ("--test 2026-03-01 --days mon,thurs", "--days"))
  ended = run_on(beginner.needs, beginner.log, "--on 2026-01-06 {options}")
  expect ended.exit_code == 2 and ended.stdout == "" and ended.stderr.contains(name)
}
