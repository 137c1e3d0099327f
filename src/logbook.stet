// Reads the lessons file. A record that's unclear might be a failure, so none is ever skipped:
// the whole file is refused instead.
import time { Date }
import ./lesson_dates { DateRange }
import ./records { Lesson, Outcome }
import ./sheet { Row }
import ./syllabus { Syllabus, names_conditions, read_conditions }

const fixed_columns: List<Text> = ["date", "skill", "outcome"]

// The lesson is just what the row says.
pub spec fn records(row: Row, kinds: [Text], lesson: Lesson) -> Bool {
  lesson.line == row.line
    and row.cells.get("date") is some(date)
    and Date.parse(date) == lesson.date
    and row.cells.get("skill") == lesson.skill
    and row.cells.get("outcome") == match lesson.outcome {
      :alone => "alone"
      :prompted => "prompted"
      :failed => "failed"
    }
    and names_conditions(row, kinds, lesson.conditions)
}

pub fn read(text: Str, course: Syllabus, dates: DateRange) -> List<Lesson> {
  // No column is missing, and none goes unread.
  claim if succeeds {
    sheet.open(text) returns file and every column: Text {
      column == ""
        or file.headings.has(column)
          == (column == "date"
            or column == "skill"
            or column == "outcome"
            or course.condition_kinds.has(column))
    }
  }

  // Each row is one lesson, and there are no others.
  claim if succeeds {
    sheet.open(text) returns file
      and result.size == file.body.size
      and every at, line in file.body {
        file.row_on(line) is some(row) and records(row, course.condition_kinds, result[at])
      }
  }

  claim if succeeds {
    every lesson in result {
      course.skills.has(lesson.skill) and dates.earliest <= lesson.date <= dates.latest
    }
  }

  file = sheet.open(text)
  expected = fixed_columns + course.condition_kinds
  file.require_columns(expected)

  // A column such as "help" could change what a record means.
  unknown = file.columns().filter(column => not expected.has(column))
  if not unknown.is_empty() {
    fail file.unclear(
      unknown.map(
        column => "unknown column \"{column}\". If it's a road condition, add it to the requirements too"
      )
    )
  }

  file.read_rows(row => read_lesson(row, course, dates))
}

fn read_lesson(row: Row, course: Syllabus, dates: DateRange) -> Lesson {
  claim if succeeds { records(row, course.condition_kinds, result) }
  claim if succeeds { course.skills.has(result.skill) }
  claim if succeeds { dates.earliest <= result.date <= dates.latest }

  // A row is only refused if it's unclear.
  claim every lesson: Lesson {
    if records(row, course.condition_kinds, lesson)
        and lesson.skill != ""
        and course.skills.has(lesson.skill)
        and dates.earliest <= lesson.date <= dates.latest {
      succeeds
    }
  }

  date = Date.parse(row.cell("date")) else fail row.problem(
    "the date should be a real day written YYYY-MM-DD, not \"{row.cell("date")}\""
  )
  if date > dates.latest { fail row.problem("the date {date} is after {dates.latest}") }
  if date < dates.earliest { fail row.problem("the date {date} is too long ago") }

  skill = row.cell("skill")
  if skill.is_empty() { fail row.problem("the skill is blank") }
  if not course.skills.has(skill) {
    fail row.problem(
      "unknown skill \"{skill}\". Correct it, or list it in the requirements with 0 times"
    )
  }

  outcome = Outcome.from_name(row.cell("outcome")) else fail row.problem(
    "the outcome should be alone, prompted or failed, not \"{row.cell("outcome")}\""
  )

  Lesson {
    line: row.line,
    date,
    skill,
    conditions: read_conditions(row, course.condition_kinds),
    outcome,
  }
}
