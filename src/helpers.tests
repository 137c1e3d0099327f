// What several modules' tests share.
import ./sheet { Unclear }

// Returns each problem that a reader fails with, as "LINE: MESSAGE".
pub fn problems_of(read_file: fn() fails Unclear) -> List<Text> {
  read_file() catch e {
    return e.problems.map(problem => "{problem.line}: {problem.message}")
  }

  []
}
