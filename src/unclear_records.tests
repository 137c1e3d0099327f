// A record that can't be understood stops the report, and never makes the student ready.
import time { Date }
import server/scenarios { run_command, write_file }
import ./command_helpers { log_header, night_log, night_needs, on_10_march, refused, run_on }
import ./helpers { verdict_on }
import ./report

test "an unclear record stops the report even if it's after the day judged" with scenarios {
  on_10_march("UTC", () => {
    write_file("log", "{log_header}2024-03-01,merging,dark,alone\n2024-03-10,merging,dark,faild")
    expect run_command("log needs --on 2024-03-09")
      == refused([`log: line 3: the outcome should be alone, prompted or failed, not "faild"`])
  })
}

test "an unclear record months after the day judged still stops a ready student's report"
    with scenarios {
  expect run_on(night_needs, night_log + "2025-06-01,merging,dark,faild\n", "--on 2025-03-10")
    == refused([`log: line 4: the outcome should be alone, prompted or failed, not "faild"`])
}

test "unclear records are all listed, and no verdict is given" with scenarios {
  on_10_march("UTC", () => {
    write_file(
      "log",
      "{log_header}2024-03-01,merging,dark,alone\n2024-03-02,merging,dark,\n2024-03-03",
    )
    expect run_command("log needs") == refused([
      `log: line 3: the outcome should be alone, prompted or failed, not ""`,
      "log: line 4: expected 4 cells, but found 1",
    ])
  })
}

test "a file that isn't UTF-8 is refused, and not read in part" with scenarios {
  on_10_march("UTC", () => {
    write_file("log", concat([log_header, "2024-03-10,merging,dark,alone\n", [0xff], "\n"]))
    expect run_command("log needs") == refused([`"log": it isn't UTF-8 text`])
  })
}

test "a stray or missing character in a failure record never makes the student ready" {
  today = Date { year: 2024, month: 3, day: 2 }
  requirements = "skill,light,times,within_days\nmerging,dark,1,30\n"
  success = "date,skill,light,outcome\n2024-03-02,merging,dark,alone\n"
  failure = "2024-03-02,merging,dark,failed"
  at = each(0..failure.size)
  lessons = success
    + failure[..at]
    + each("", " ", ",", "\"", "\n", "\r", "#", "x", "é")
    + failure[at + 1..]

  // Refusing the file is safe.
  judged = verdict_on(requirements, lessons, today) catch _ { return }
  expect report.render(judged).starts_with("NOT READY")
}
