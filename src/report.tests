import time { Date }
import ./helpers { verdict_on }

const today = Date { year: 2024, month: 3, day: 10 }

fn report_on(requirements: Str, records: Str, on: Date? = none) -> Text {
  needs = "skill,light,weather,times,within_days\n{requirements}"
  render(verdict_on(needs, "date,skill,light,weather,outcome\n{records}", today, on))
}

test "each lesson is cited in date order, with why it does or doesn't count" {
  records = """
    2024-03-09,merging,dark,rain,alone
    2024-03-09,merging,dark,rain,alone
    2024-03-08,merging,daylight,rain,alone
    2024-03-07,merging,dark,rain,alone
    2024-03-07,merging,dark,rain,prompted
    2024-03-06,merging,daylight,dry,failed
    2024-03-05,merging,dark,rain,alone
    2023-03-05,merging,dark,rain,alone
    2023-03-06,merging,dark,rain,failed
    """
  expect report_on("merging,dark,rain,3,30\nparking,,,1,1", records) == """
    NOT READY on 2024-03-10: 0 of 2 skills ready

    Still to show alone:
      merging (light: dark, weather: rain) on 2 more days
      parking (any conditions) on 1 more day

    merging: NEEDS PRACTICE
      Not met (light: dark, weather: rain): shown on 1 day, needs 3 within 30 days
        too old: line 9
        line 10  2023-03-06  dark, rain      failed    too old
        line 8   2024-03-05  dark, rain      alone     undone by the failure on 2024-03-06
        line 7   2024-03-06  daylight, dry   failed    restarts the count
        line 5   2024-03-07  dark, rain      alone     also prompted that day
        line 6   2024-03-07  dark, rain      prompted  had help
        line 4   2024-03-08  daylight, rain  alone     lacks light: dark
        line 2   2024-03-09  dark, rain      alone     counts
        line 3   2024-03-09  dark, rain      alone     that day already counts

    parking: NEEDS PRACTICE
      Not met (any conditions): shown on 0 days, needs 1 within 1 day
        no lessons recorded

    """
}

test "a ready student has nothing left to show" {
  expect report_on("parking,,,1,30", "2024-03-09,parking,dusk,,alone") == """
    READY on 2024-03-10: 1 of 1 skill ready

    Ready: parking

    parking: READY
      Met (any conditions): shown on 1 day, needs 1 within 30 days
        line 2  2024-03-09  dusk  alone  counts

    """
}

test "a skill with just some of its requirements met isn't ready" {
  requirements = "merging,,rain,1,30\nparking,,,1,30\nmerging,dark,,2,30"
  records = "2024-03-09,merging,dark,rain,alone\n2024-03-09,parking,dark,rain,alone"
  expect report_on(requirements, records) == """
    NOT READY on 2024-03-10: 1 of 2 skills ready

    Ready: parking
    Still to show alone:
      merging (light: dark) on 1 more day

    merging: NEEDS PRACTICE
      Met (weather: rain): shown on 1 day, needs 1 within 30 days
        line 2  2024-03-09  dark, rain  alone  counts
      Not met (light: dark): shown on 1 day, needs 2 within 30 days
        line 2  2024-03-09  dark, rain  alone  counts

    parking: READY
      Met (any conditions): shown on 1 day, needs 1 within 30 days
        line 3  2024-03-09  dark, rain  alone  counts

    """
}

test "later lessons are counted under the headline, and listed last, but a failure keeps its row" {
  records = """
    2024-03-09,merging,dark,rain,alone
    2024-03-08,merging,dark,rain,failed
    2024-03-06,merging,dark,rain,prompted
    2024-03-05,merging,dark,rain,alone
    2023-03-05,merging,dark,rain,alone
    2024-03-07,parking,dusk,dry,failed
    """
  day = Date { ..today, day: 5 }
  expect report_on("merging,dark,,1,30\nparking,,,1,30", records, day) == """
    NOT READY on 2024-03-05: 1 of 2 skills ready
    Looking back: 4 later lessons not judged

    Ready: merging
    Still to show alone:
      parking (any conditions) on 1 more day

    merging: READY
      Met (light: dark): shown on 1 day, needs 1 within 30 days
        too old: line 6
        line 5  2024-03-05  dark, rain  alone   counts
        line 3  2024-03-08  dark, rain  failed  later, not judged
        later: lines 2, 4

    parking: NEEDS PRACTICE
      Not met (any conditions): shown on 0 days, needs 1 within 30 days
        line 7  2024-03-07  dusk, dry  failed  later, not judged

    """
}

test "a doubtful condition doesn't pass for the required one" {
  light = each("", "any", "dark?", "not dark", "daylight/dark")
  expect report_on("merging,dark,,1,30", "2024-03-09,merging,{light},dark,alone")
    .starts_with("NOT READY")
}

test "a name can't send control codes to the terminal" {
  report = report_on("a\u{1b}[2j,b\u{1b},,1,30", "2024-03-09,a\u{1b}[2j,c\u{1b},,alone")
  expect not report.contains("\u{1b}")
}
