// Which dates a lesson may have, going by today and the day judged.
import server/scenarios { run_command, write_file }
import ./command_helpers { log_header, refused, on_10_march }

test "a lesson between today and the test is still refused" with scenarios {
  on_10_march("UTC", () => {
    write_file("log", "{log_header}2024-03-11,merging,dark,alone")
    expect run_command("log needs --test 2024-03-20")
      == refused(["log: line 2: the date 2024-03-11 is after 2024-03-10"])
  })
}

test "a lesson's day has to have begun in the local time zone" with scenarios {
  time_zone = each("UTC", "JST-9")
  on_10_march(time_zone, () => {
    write_file("log", "{log_header}2024-03-11,merging,dark,alone")
    expect run_command("log needs --on 2024-03-20").exit_code
      == if time_zone == "UTC" { 2 } else { 0 }
  })
}

test "no record may be later than today, or for a plan, than the day that's judged" with scenarios {
  on_10_march("UTC", () => {
    expect run_command("log needs --on 2024-03-09 --test 2024-03-20")
      == refused(["log: line 2: the date 2024-03-10 is after 2024-03-09"])
    write_file("log", "{log_header}2024-03-11,merging,dark,alone")
    expect run_command("log needs --on 2024-03-20")
      == refused(["log: line 2: the date 2024-03-11 is after 2024-03-10"])
    expect run_command("log needs --on 2024-03-09")
      == refused(["log: line 2: the date 2024-03-11 is after 2024-03-10"])
  })
}

test "a century is counted back from the day judged, but never from after today" with scenarios {
  (day, last_refused) = each(("2020-03-10", 1920), ("2030-03-10", 1924))
  since = each("", "2024-03-10,merging,dark,alone")
  on_10_march("UTC", () => {
    write_file("log", "{log_header}{last_refused + 1}-01-01,merging,dark,failed\n{since}")
    expect run_command("log needs --on {day}").exit_code == 1
    write_file("log", "{log_header}{last_refused}-12-31,merging,dark,failed\n{since}")
    expect run_command("log needs --on {day}")
      == refused(["log: line 2: the date {last_refused}-12-31 is too long ago"])
  })
}

test "a failure that's dated a century or more ago is refused" with scenarios {
  date = each("0024-03-10", "0202-03-10", "1924-03-10", "1899-12-30")
  on_10_march("UTC", () => {
    write_file("log", "{log_header}2024-03-09,merging,dark,alone\n{date},merging,dark,failed")
    expect run_command("log needs") == refused(["log: line 3: the date {date} is too long ago"])
  })
}
