// Reads the lessons file. A record that's unclear might be a failure, so none is ever skipped:
// the whole file is refused instead.
import time { Date }
import ./records { Lesson, Outcome }
import ./sheet { Row }
import ./syllabus { Syllabus, read_conditions }

const fixed_columns: List<Text> = ["date", "skill", "outcome"]

// No lesson may be dated after `last_day`.
pub fn read(text: Str, course: Syllabus, last_day: Date) -> List<Lesson> {
  file = sheet.open(text)
  expected = fixed_columns + course.condition_kinds
  file.require_columns(expected)

  // A column such as "help" or "student" could change what a record means.
  unknown = file.columns().filter(column => not expected.has(column))
  if not unknown.is_empty() {
    fail file.unclear(
      unknown.map(
        column => "unknown column \"{column}\". If it's a road condition, add it to the requirements too"
      )
    )
  }

  file.read_rows(row => read_lesson(row, course, last_day))
}

fn read_lesson(row: Row, course: Syllabus, last_day: Date) -> Lesson {
  claim if succeeds {
    (result.outcome == :alone) == (row.cell("outcome") == "alone")
  }

  claim if succeeds { course.skills.has(result.skill) and result.date <= last_day }

  date = Date.parse(row.cell("date")) else fail row.problem(
    "the date should be a real day written YYYY-MM-DD, not \"{row.cell("date")}\""
  )
  if date > last_day { fail row.problem("the date {date} is after {last_day}") }

  skill = row.cell("skill")
  if skill.is_empty() { fail row.problem("the skill is blank") }
  if not course.skills.has(skill) {
    fail row.problem(
      "unknown skill \"{skill}\". Correct it, or list it in the requirements with 0 times"
    )
  }

  outcome = Outcome.from_name(row.cell("outcome")) else fail row.problem(
    "the outcome should be alone, prompted or failed, not \"{row.cell("outcome")}\""
  )

  Lesson {
    line: row.line,
    date,
    skill,
    conditions: read_conditions(row, course.condition_kinds),
    outcome,
  }
}
