// Which dates a lesson may have, going by today and the day judged.
import server/scenarios { CommandResult, run_command, write_file }
import ./command_helpers { log_header, night_log, night_needs, on_10_march, refused, run_on }

test "a lesson between today and the test is still refused" with scenarios {
  on_10_march("UTC", () => {
    write_file("log", "{log_header}2024-03-11,merging,dark,alone")
    expect run_command("log needs --test 2024-03-20")
      == refused(["log: line 2: the date 2024-03-11 is after 2024-03-10"])
  })
}

test "a lesson's day has to have begun in the local time zone" with scenarios {
  time_zone = each("UTC", "JST-9")
  on_10_march(time_zone, () => {
    write_file("log", "{log_header}2024-03-11,merging,dark,alone")
    expect run_command("log needs --on 2024-03-20").exit_code
      == if time_zone == "UTC" { 2 } else { 0 }
  })
}

test "no record may be later than today, or for a plan, than the day that's judged" with scenarios {
  on_10_march("UTC", () => {
    expect run_command("log needs --on 2024-03-09 --test 2024-03-20")
      == refused(["log: line 2: the date 2024-03-10 is after 2024-03-09"])
    write_file("log", "{log_header}2024-03-11,merging,dark,alone")
    expect run_command("log needs --on 2024-03-20")
      == refused(["log: line 2: the date 2024-03-11 is after 2024-03-10"])
    expect run_command("log needs --on 2024-03-09")
      == refused(["log: line 2: the date 2024-03-11 is after 2024-03-10"])
  })
}

test "a century is counted back from the day judged, but never from after today" with scenarios {
  (day, last_refused) = each(("2020-03-10", 1920), ("2030-03-10", 1924))
  since = each("", "2024-03-10,merging,dark,alone")
  on_10_march("UTC", () => {
    write_file("log", "{log_header}{last_refused + 1}-01-01,merging,dark,failed\n{since}")
    expect run_command("log needs --on {day}").exit_code == 1
    write_file("log", "{log_header}{last_refused}-12-31,merging,dark,failed\n{since}")
    expect run_command("log needs --on {day}")
      == refused(["log: line 2: the date {last_refused}-12-31 is too long ago"])
  })
}

test "a failure that's dated a century or more ago is refused" with scenarios {
  date = each("0024-03-10", "0202-03-10", "1924-03-10", "1899-12-30")
  on_10_march("UTC", () => {
    write_file("log", "{log_header}2024-03-09,merging,dark,alone\n{date},merging,dark,failed")
    expect run_command("log needs") == refused(["log: line 3: the date {date} is too long ago"])
  })
}

test "looking back, a lesson may be from 99 years before that day up to today" with scenarios {
  log = """
    date,skill,light,outcome
    2020-03-01,merging,dark,alone
    2020-03-05,merging,dark,alone
    1921-01-01,merging,dark,failed
    2024-05-01,merging,dark,alone

    """
  stdout = """
    READY on 2020-03-10: 1 of 1 skill ready
    Looking back: 1 later lesson not judged

    Ready: merging

    merging: READY
      Met (light: dark): shown on 2 days, needs 2 within 60 days
        line 4  1921-01-01  dark  failed  too old
        line 2  2020-03-01  dark  alone   counts
        line 3  2020-03-05  dark  alone   counts
        later: line 5

    """
  expect run_on(night_needs, log, "--on 2020-03-10") == CommandResult { stdout }
}

test "looking back, a lesson from the year before those 99 is refused" with scenarios {
  log = night_log.replace("2025", "2020") + "1920-12-31,merging,dark,failed\n"
  expect run_on(night_needs, log, "--on 2020-03-10")
    == refused(["log: line 4: the date 1920-12-31 is too long ago"])
}

test "judging a day centuries ahead doesn't make recent lessons unclear" with scenarios {
  stdout = """
    NOT READY on 2999-06-01: 0 of 1 skill ready

    Still to show alone:
      merging (light: dark) on 2 more days

    merging: NEEDS PRACTICE
      Not met (light: dark): shown on 0 days, needs 2 within 60 days
        too old: lines 2, 3

    """
  expect run_on(night_needs, night_log, "--on 2999-06-01") == CommandResult { exit_code: 1, stdout }
}

test "judging a day centuries ahead doesn't let in a lesson after today" with scenarios {
  expect run_on(night_needs, night_log + "2999-05-01,merging,dark,alone\n", "--on 2999-06-01")
    == refused(["log: line 4: the date 2999-05-01 is after 2027-03-01"])
}

test "in the calendar's first century, no lesson is too long ago" with scenarios {
  log = "{log_header}0000-01-01,merging,dark,alone\n"
  expect run_on(night_needs, log, "--on {each("0000-01-01", "0099-12-31")}").exit_code == 1
  expect run_on(night_needs, log, "--on 0100-01-01")
    == refused(["log: line 2: the date 0000-01-01 is too long ago"])
}
