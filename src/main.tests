// These tests run the real main on a simulated machine.
import server/scenarios { CommandResult, run_command, start_command, write_file }
import ./command_helpers { needs_header, refused, with_files }

const header = "date,skill,light,outcome\n"

// Runs a test at 23:00 UTC on 10 March 2024, with one night merge recorded on that day.
fn with_tool(time_zone: Str, scene: fn()) {
  needs = "{needs_header}merging,dark,1,30\nstopping,,0,\n"
  with_files(needs, "{header}2024-03-10,merging,dark,alone\n", settings: ["TZ={time_zone}"], () => {
    start = time.parse("2024-03-10T23:00:00Z") else panic("that's a time")
    scenarios.move_clock(start - Clock.now())
    scene()
  })
}

test "a ready student gets a report and exit code 0" with scenarios {
  stdout = """
    READY on 2024-03-10: 1 of 1 skill ready

    Ready: merging
    Not required: stopping

    merging: READY
      Met (light: dark): shown on 1 day, needs 1 within 30 days
        line 2  2024-03-10  dark  alone  counts

    """
  with_tool("UTC", () => { expect run_command("log needs") == CommandResult { stdout } })
}

test "daylight can't stand in for dark, whichever column holds the light" with scenarios {
  others = each(0, 2, 40)
  columns = List.filled_by(others, at => "kind {at},").join("")
  cells = "usual,".repeat(others)
  with_tool("UTC", () => {
    write_file("needs", "skill,times,within_days,{columns}light\nmerging,1,30,{cells}dark")
    write_file("log", "date,skill,outcome,{columns}light\n2024-03-10,merging,alone,{cells}daylight")
    by_day = run_command("log needs")
    expect by_day.exit_code == 1 and by_day.stdout.ends_with("alone  lacks light: dark\n")
    write_file("log", "date,skill,outcome,{columns}light\n2024-03-10,merging,alone,{cells}dark")
    expect run_command("log needs").exit_code == 0
  })
}

test "--on shows whether the evidence lasts until a test day" with scenarios {
  with_tool("UTC", () => {
    expect run_command("log needs --on 2024-04-09").exit_code == 0
    late = run_command("log needs --on 2024-04-10")
    expect late.exit_code == 1 and late.stdout.contains("too old: line 2\n")
  })
}

test "without --on, the plan starts from the local date" with scenarios {
  with_tool("JST-9", () => {
    expect run_command("log needs --test 2024-03-10")
      == refused(["--test 2024-03-10 is before 2024-03-11"])
    expect run_command("log needs --test 2024-04-10").stdout
      .contains("show alone on 1 of 31 lesson days from 2024-03-11 to 2024-04-10\n")
  })
}

test "a wrong --test or --days is refused by name" with scenarios {
  (options, name) = each(
    ("--test 2024-04-31", "--test"),
    ("--test soon --days mon", "--test"),
    ("--on 2024-03-20 --test 2024-03-19", "--test"),
    ("--days mon", "--days"),
    ("--test 2024-04-01 --days=", "--days"),
  )
  with_tool("UTC", () => {
    ended = run_command("log needs {options}")
    expect ended.exit_code == 2
      and ended.stdout == ""
      and ended.stderr.starts_with("readiness: {name} ")
  })
}

test "a lesson between today and the test is still refused" with scenarios {
  with_tool("UTC", () => {
    write_file("log", "{header}2024-03-11,merging,dark,alone")
    expect run_command("log needs --test 2024-03-20")
      == refused(["log: line 2: the date 2024-03-11 is after 2024-03-10"])
  })
}

test "today is the local date" with scenarios {
  with_tool("JST-9", () => {
    expect run_command("log needs").stdout.starts_with("READY on 2024-03-11")
  })
}

test "an unknown time zone is refused, even with --on" with scenarios {
  message = "TZ is Mars/Olympus, but /usr/share/zoneinfo has no such time zone. "
    + "Check the spelling, install the zone files, or set TZ to a rule such as JST-9"
  with_tool("Mars/Olympus", () => {
    expect run_command("log needs") == refused([message])
    expect run_command("log needs --on 2024-03-10") == refused([message])
  })
}

test "a lesson's day has to have begun in the local time zone" with scenarios {
  time_zone = each("UTC", "JST-9")
  with_tool(time_zone, () => {
    write_file("log", "{header}2024-03-11,merging,dark,alone")
    expect run_command("log needs --on 2024-03-20").exit_code
      == if time_zone == "UTC" { 2 } else { 0 }
  })
}

test "no record may be later than today, or for a plan, than the day that's judged" with scenarios {
  with_tool("UTC", () => {
    expect run_command("log needs --on 2024-03-09 --test 2024-03-20")
      == refused(["log: line 2: the date 2024-03-10 is after 2024-03-09"])
    write_file("log", "{header}2024-03-11,merging,dark,alone")
    expect run_command("log needs --on 2024-03-20")
      == refused(["log: line 2: the date 2024-03-11 is after 2024-03-10"])
    expect run_command("log needs --on 2024-03-09")
      == refused(["log: line 2: the date 2024-03-11 is after 2024-03-10"])
  })
}

test "looking back to before a failure finds the student as ready as they were" with scenarios {
  with_tool("UTC", () => {
    write_file("log", "{header}2024-03-09,merging,dark,alone\n2024-03-10,merging,dark,failed")
    earlier = run_command("log needs --on 2024-03-09")
    expect earlier.exit_code == 0
    expect earlier.stdout.ends_with("line 3  2024-03-10  dark  failed  later, not judged\n")
    expect run_command("log needs --on 2024-03-10").exit_code == 1
  })
}

test "an unclear record stops the report even if it's after the day judged" with scenarios {
  with_tool("UTC", () => {
    write_file("log", "{header}2024-03-01,merging,dark,alone\n2024-03-10,merging,dark,faild")
    expect run_command("log needs --on 2024-03-09")
      == refused([`log: line 3: the outcome should be alone, prompted or failed, not "faild"`])
  })
}

test "a century is counted back from the day judged, but never from after today" with scenarios {
  (day, last_refused) = each(("2020-03-10", 1920), ("2030-03-10", 1924))
  since = each("", "2024-03-10,merging,dark,alone")
  with_tool("UTC", () => {
    write_file("log", "{header}{last_refused + 1}-01-01,merging,dark,failed\n{since}")
    expect run_command("log needs --on {day}").exit_code == 1
    write_file("log", "{header}{last_refused}-12-31,merging,dark,failed\n{since}")
    expect run_command("log needs --on {day}")
      == refused(["log: line 2: the date {last_refused}-12-31 is too long ago"])
  })
}

test "a failure that's dated a century or more ago is refused" with scenarios {
  date = each("0024-03-10", "0202-03-10", "1924-03-10", "1899-12-30")
  with_tool("UTC", () => {
    write_file("log", "{header}2024-03-09,merging,dark,alone\n{date},merging,dark,failed")
    expect run_command("log needs") == refused(["log: line 3: the date {date} is too long ago"])
  })
}

test "unclear records are all listed, and no verdict is given" with scenarios {
  with_tool("UTC", () => {
    write_file("log", "{header}2024-03-01,merging,dark,alone\n2024-03-02,merging,dark,\n2024-03-03")
    expect run_command("log needs") == refused([
      `log: line 3: the outcome should be alone, prompted or failed, not ""`,
      "log: line 4: expected 4 cells, but found 1",
    ])
  })
}

test "wrong files and options exit with 2" with scenarios {
  with_tool("UTC", () => {
    expect run_command("x needs") == refused([`"x": no such file or folder`])
    expect run_command("needs log") == refused([
      `log: line 1: there's no "times" column`,
      `log: line 1: there's no "within_days" column`,
    ])
    expect run_command("log").exit_code == 2
    expect run_command("log needs --on 2024-02-30").exit_code == 2
  })
}

test "a file that isn't UTF-8 is refused, and not read in part" with scenarios {
  with_tool("UTC", () => {
    write_file("log", concat([header, "2024-03-10,merging,dark,alone\n", [0xff], "\n"]))
    expect run_command("log needs") == refused([`"log": it isn't UTF-8 text`])
  })
}

test "a complaint can't send control codes to the terminal" with scenarios {
  with_tool("UTC", () => {
    write_file("log", "{header}2024-03-10,merging,dark,\u{1b}[2j")
    expect run_command("log needs") == refused([
      "log: line 2: the outcome should be alone, prompted or failed, not \"\u{fffd}[2j\"",
    ])
  })
}

test "a report that can't be written exits with 3" with scenarios {
  with_tool("UTC", () => {
    process = start_command("log needs")
    process.close_output()
    expect process.wait_for_exit(1m) == 3
  })
}
