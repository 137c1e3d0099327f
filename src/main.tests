// The command's options, today's date, and its exit codes and messages.
import server/scenarios { CommandResult, run_command, start_command, write_file }
import ./command_helpers { log_header, on_10_march, refused }

test "a ready student gets a report and exit code 0" with scenarios {
  stdout = """
    READY on 2024-03-10: 1 of 1 skill ready

    Ready: merging
    Not required: stopping

    merging: READY
      Met (light: dark): shown on 1 day, needs 1 within 30 days
        line 2  2024-03-10  dark  alone  counts

    """
  on_10_march("UTC", () => { expect run_command("log needs") == CommandResult { stdout } })
}

test "--on shows whether the evidence lasts until a test day" with scenarios {
  on_10_march("UTC", () => {
    expect run_command("log needs --on 2024-04-09").exit_code == 0
    late = run_command("log needs --on 2024-04-10")
    expect late.exit_code == 1 and late.stdout.contains("too old: line 2\n")
  })
}

test "without --on, the plan starts from the local date" with scenarios {
  on_10_march("JST-9", () => {
    expect run_command("log needs --test 2024-03-10")
      == refused(["--test 2024-03-10 is before 2024-03-11"])
    expect run_command("log needs --test 2024-04-10").stdout
      .contains("show alone on 1 of 31 lesson days from 2024-03-11 to 2024-04-10\n")
  })
}

test "a wrong --test or --days is refused by name" with scenarios {
  (options, name) = each(
    ("--test 2024-04-31", "--test"),
    ("--test soon --days mon", "--test"),
    ("--on 2024-03-20 --test 2024-03-19", "--test"),
    ("--days mon", "--days"),
    ("--test 2024-04-01 --days=", "--days"),
  )
  on_10_march("UTC", () => {
    ended = run_command("log needs {options}")
    expect ended.exit_code == 2
      and ended.stdout == ""
      and ended.stderr.starts_with("readiness: {name} ")
  })
}

test "today is the local date" with scenarios {
  on_10_march("JST-9", () => {
    expect run_command("log needs").stdout.starts_with("READY on 2024-03-11")
  })
}

test "an unknown time zone is refused, even with --on" with scenarios {
  message = "TZ is Mars/Olympus, but /usr/share/zoneinfo has no such time zone. "
    + "Check the spelling, install the zone files, or set TZ to a rule such as JST-9"
  on_10_march("Mars/Olympus", () => {
    expect run_command("log needs") == refused([message])
    expect run_command("log needs --on 2024-03-10") == refused([message])
  })
}

test "looking back to before a failure finds the student as ready as they were" with scenarios {
  on_10_march("UTC", () => {
    write_file("log", "{log_header}2024-03-09,merging,dark,alone\n2024-03-10,merging,dark,failed")
    earlier = run_command("log needs --on 2024-03-09")
    expect earlier.exit_code == 0
    expect earlier.stdout.ends_with("line 3  2024-03-10  dark  failed  later, not judged\n")
    expect run_command("log needs --on 2024-03-10").exit_code == 1
  })
}

test "wrong files and options exit with 2" with scenarios {
  on_10_march("UTC", () => {
    expect run_command("x needs") == refused([`"x": no such file or folder`])
    expect run_command("needs log") == refused([
      `log: line 1: there's no "times" column`,
      `log: line 1: there's no "within_days" column`,
    ])
    expect run_command("log").exit_code == 2
    expect run_command("log needs --on 2024-02-30").exit_code == 2
  })
}

test "a complaint can't send control codes to the terminal" with scenarios {
  on_10_march("UTC", () => {
    write_file("log", "{log_header}2024-03-10,merging,dark,\u{1b}[2j")
    expect run_command("log needs") == refused([
      "log: line 2: the outcome should be alone, prompted or failed, not \"\u{fffd}[2j\"",
    ])
  })
}

test "a report that can't be written exits with 3" with scenarios {
  on_10_march("UTC", () => {
    process = start_command("log needs")
    process.close_output()
    expect process.wait_for_exit(1m) == 3
  })
}
