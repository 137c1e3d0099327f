// Compares all that the real command prints with report_model.tests, on students drawn at random.
import random
import server/scenarios { CommandResult, run_command }
import ./command_helpers { with_files }
import ./drawn_files { add_marks, write_lessons, write_requirements }
import ./drawn_students { add_later_lessons, date_in, draw_booking, draw_student, day_judged }
import ./report_model { expected_plan, expected_result }

test "the whole report and the exit code match the model" (seed: u64) with scenarios {
  var rng = random.new(seed)
  with_files("", "", () => {
    // Even a quick run, which tries few seeds, sees many students.
    for _ in 0..10 {
      var student = draw_student(edit rng)
      write_requirements(edit rng, student)
      write_lessons(edit rng, edit student)
      expect run_command("log needs --on {day_judged}") == expected_result(student)

      booked = draw_booking(edit rng)
      var options = "--on {day_judged} --test {date_in(booked.ahead)}"
      if not booked.days.is_empty() { options.add(" --days {booked.days.join(",")}") }
      expect run_command("log needs {options}") == expected_result(student, booked)
    }
  })
}

// Returns the lines that give a verdict or a count, which are all but the citations and the notice.
fn verdicts(ended: CommandResult) -> List<Text> {
  ended.stdout.lines()
    .filter(line => not line.starts_with("    ") and not line.starts_with("Looking back"))
    .filter(line => not line.contains(" failed on "))
    .map(line => "{line}")
}

test "looking back matches the model, and gives the verdict of the time" (seed: u64)
    with scenarios {
  var rng = random.new(seed)
  with_files("", "", () => {
    for _ in 0..10 {
      var student = draw_student(edit rng)
      write_requirements(edit rng, student)
      write_lessons(edit rng, edit student)
      at_the_time = run_command("log needs --on {day_judged}")

      add_later_lessons(edit rng, edit student)
      write_lessons(edit rng, edit student)
      looking_back = run_command("log needs --on {day_judged}")
      expect looking_back == expected_result(student)
      expect looking_back.exit_code == at_the_time.exit_code
      expect verdicts(looking_back) == verdicts(at_the_time)
    }
  })
}

test "the students that are drawn reach every kind of line" {
  var rng = random.new(1), reports = ""
  for _ in 0..200 {
    var student = draw_student(edit rng)
    add_later_lessons(edit rng, edit student)
    for at, edit record in student.log { record.line = at + 2 }
    reports.add(expected_result(student).stdout)
  }

  phrases = [
    "\nREADY on",
    "NOT READY on",
    "1 of 2 skills",
    "2 more days",
    "Needed help",
    "Not required",
    " failed on ",
    "slope: good",
    "no lessons",
    "too old: lines",
    "restarts",
    "had help",
    "lacks",
    "undone",
    "also prompted",
    "already counts",
    "alone  counts",
    "failed  too old",
    "1 later lesson not",
    "2 later lessons",
    "later: line ",
    "later: lines",
    "failed  later, not judged",
  ]
  expect phrases.filter(phrase => not reports.contains(phrase)) == []
}

test "the bookings that are drawn reach every kind of plan" {
  var rng = random.new(1), plans = ""
  for _ in 0..200 {
    student = draw_student(edit rng)
    plans.add(expected_plan(student, draw_booking(edit rng)))
  }

  phrases = [
    "EVIDENCE LASTS",
    "NEEDS LESSONS",
    "OUT OF REACH",
    "not met; show",
    "not met; needs",
    "1 of 1 lesson day ",
    "from {day_judged}",
    "has 0 usable",
    "has 1 usable",
    "Ready until",
    "test: 2024",
    "test: none",
  ]
  expect phrases.filter(phrase => not plans.contains(phrase)) == []
}

test "invisible marks change nothing, wherever they are in either file" (seed: u64) with scenarios {
  var rng = random.new(seed)
  with_files("", "", () => {
    for _ in 0..10 {
      var student = draw_student(edit rng)
      write_requirements(edit rng, student)
      write_lessons(edit rng, edit student)
      add_marks(edit rng, "needs")
      add_marks(edit rng, "log")
      expect run_command("log needs --on {day_judged}") == expected_result(student)
    }
  })
}
