// Which columns the two files may have, and how their cells may be written.
import server/scenarios { CommandResult }
import ./command_helpers { night_needs, night_section, refused, run_on }
import ./helpers { one_student }

test "two students aren't pooled, even with a student column in both files" with scenarios {
  needs = "student,skill,light,times,within_days\n,merging,dark,2,60\n"
  log = """
    student,date,skill,light,outcome
    amy,2025-03-01,merging,dark,alone
    bob,2025-03-05,merging,dark,alone
    """
  expect run_on(needs, log, "--on 2025-03-10")
    == refused(["needs: line 1: {one_student("student")}"])
}

test "a pupil column isn't taken for a road condition, even with one name in it" with scenarios {
  log = """
    date,skill,light,outcome,Pupil
    2025-03-01,merging,dark,alone,amy
    2025-03-05,merging,dark,alone,amy
    """
  expect run_on(night_needs, log, "--on 2025-03-10")
    == refused(["log: line 1: {one_student("pupil")}"])
}

test "dark is dark, whatever invisible marks were pasted with it" with scenarios {
  needs = "skill,light,times,within_days\nmerging,\u{200f}dark,2\u{200e},60\n"
  log = """
    date,skill,light\u{200b},outcome
    \u{200e}2025-03-01,merg\u{200b}ing,dark,alone
    2025-03-05,merging,dark\u{200b},alone
    2025-03-05,merging,dark \u{200e},alone\u{200f}
    """
  stdout = "READY on 2025-03-10: 1 of 1 skill ready\n\nReady: merging\n\n{night_section}"
    + "    line 4  2025-03-05  dark  alone  that day already counts\n"
  expect run_on(needs, log, "--on 2025-03-10") == CommandResult { stdout }
}

test "a spreadsheet's export is read, whatever its case and the order of its columns"
    with scenarios {
  needs = """
    Times,Skill,Light,Weather,Within_days
    2, merging ,dark,rain,60
    1,"reversing, left",any,,30

    """
  log = """
    \u{feff}Outcome,Weather,Date,Light,Skill
    Alone,Rain,2025-03-01,Dark,Merging
    ,,,,
    alone,dry,2025-03-03,daylight,merging
    alone,rain,2025-03-04,,merging
    alone,dry,2025-03-05,dark,"Reversing, left"

    """
  stdout = """
    NOT READY on 2025-03-10: 1 of 2 skills ready

    Ready: reversing, left
    Still to show alone:
      merging (light: dark, weather: rain) on 1 more day

    merging: NEEDS PRACTICE
      Not met (light: dark, weather: rain): shown on 1 day, needs 2 within 60 days
        line 2  2025-03-01  dark, rain     alone  counts
        line 4  2025-03-03  daylight, dry  alone  lacks light: dark, weather: rain
        line 5  2025-03-04  rain           alone  lacks light: dark

    reversing, left: READY
      Met (any conditions): shown on 1 day, needs 1 within 30 days
        line 6  2025-03-05  dark, dry  alone  counts

    """
  expect run_on(needs, log.replace("\n", "\r\n"), "--on 2025-03-10")
    == CommandResult { exit_code: 1, stdout }
}
