// What several modules' tests share.
import ./sheet { Unclear }

// Returns each problem that a reader fails with, as "LINE: MESSAGE".
pub fn problems_of(read_file: fn() fails Unclear) -> List<Text> {
  read_file() catch e {
    return e.problems.map(problem => "{problem.line}: {problem.message}")
  }

  []
}

// The message that refuses a column of students' names.
pub fn one_student(column: Str) -> Text {
  "a column can't be called \"{column}\", since the lessons must be those of one student. "
    + "Give each student their own lessons file"
}
