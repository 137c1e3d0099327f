// What several modules' tests share. command_helpers.tests has the helpers that run the command.
import time { Date }
import ./lesson_dates
import ./logbook
import ./records { Condition, Lesson, Outcome }
import ./sheet { Unclear }
import ./syllabus
import ./verdict { Verdict }

pub const dark = Condition { kind: "light", value: "dark" }

// Day 0 is 10 March 2024, and earlier days have negative numbers.
pub fn day(number: Int) -> Date {
  Date.of(2024, 3, 10)?.plus_days(number) else panic("the tests stay near 2024")
}

pub fn merge(day_number: Int, outcome: Outcome, conditions: List<Condition> = [dark]) -> Lesson {
  Lesson { line: 2, date: day(day_number), skill: "merging", conditions, outcome }
}

// Reads and judges the text of the two files. With no `on`, the day judged is today.
pub fn verdict_on(needs: Str, log: Str, today: Date, on: Date? = none) -> Verdict {
  day_judged = on else today
  course = syllabus.read(needs)
  lessons = logbook.read(log, course, lesson_dates.allowed(today, day_judged, is_planning: false))
  verdict.judge(course, lessons, day_judged)
}

// Returns each problem that a reader fails with, as "LINE: MESSAGE".
pub fn problems_of(read_file: fn() fails Unclear) -> List<Text> {
  read_file() catch e {
    return e.problems.map(problem => "{problem.line}: {problem.message}")
  }

  []
}

// The message that refuses a column of students' names.
pub fn one_student(column: Str) -> Text {
  "a column can't be called \"{column}\", since the lessons must be those of one student. "
    + "Give each student their own lessons file"
}
