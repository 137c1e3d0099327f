// Reads a CSV file whose first row names its columns. Case, surrounding spaces and three invisible
// marks are ignored.
import csv
import unicode

// Such a column would be taken for a road condition, and several students' lessons pooled.
const student_columns: List<Text> = ["student", "learner", "pupil", "name"]

pub data Problem { line: Size, message: Text }

// The failure for a file that can't be understood in full.
pub data Unclear { problems: List<Problem> }

fn unclear_at(line: Size, messages: List<Text>) -> Unclear {
  Unclear { problems: messages.map(message => Problem { line, message }) }
}

pub data Row { line: Size, cells: Map<Text, Text> }

pub fn Row.cell(self, column: Str) -> Str {
  @cells.get(column) else panic("the columns are checked before any row is read")
}

pub fn Row.problem(self, take message: Text) -> Problem { Problem { line: @line, message } }

pub data Line { number: Size, text: Text }

pub type Sheet {
  pub readonly header_line: Size,
  pub readonly headings: List<Text>,
  pub readonly body: List<Line>,
}
  // No cell can hide behind another of the same name.
  claim every at, heading in @headings { heading == "" or not @headings[..at].has(heading) }

  // No file that's read, by any reader, has a column for telling students apart.
  claim every heading in @headings { heading is not "student" | "learner" | "pupil" | "name" }

// Strict CSV allows no space outside a cell's quotes, but people type one after a comma.
fn csv_rows(text: Str) -> List<List<Text>> {
  csv.rows(csv.repair(text, ',', csv.Leniency { trim_around_quotes: true }), ',')
}

// Each line is parsed alone, so that a stray quote can't swallow the records that follow it.
fn Line.cells(self) -> List<Text> {
  claim succeeds == (csv_rows(@text) succeeds)
  claim if succeeds {
    result == csv_rows(@text).flat_map(row => row.map(cell => unicode.name_key(cell)))
  }

  rows = csv_rows(@text) catch e {
    fail Problem { line: @number, message: "{e.kind.message()}" }
  }

  rows.flat_map(row => row.map(cell => unicode.name_key(cell)))
}

// A spreadsheet saves an empty row as nothing but commas, or as "","" if it quotes every cell, and
// may start with a byte-order mark.
fn is_empty_row(line: Str) -> Bool {
  claim if every char in line.chars { char.is_space() or char == ',' or char == '\u{feff}' } {
    result
  }

  // A line that says anything is never taken for an empty one.
  claim if result {
    every char in line.chars {
      char.is_space() or char == ',' or char == '"' or char == '\u{feff}'
    }
  }

  if line.chars.all(char => char.is_space() or char is ',' | '\u{feff}') { return true }

  line.chars.all(char => char.is_space() or char is ',' | '"' | '\u{feff}')
    and line.split(',').all(cell => cell.count("\"") is 0 | 2)
}

fn filled_lines(text: Str) -> List<Line> {
  // Each line that isn't empty is there once, in order, and under its own number.
  spec lines = text.lines()
  claim every line in result {
    lines.get(line.number - 1) == line.text and not is_empty_row(line.text)
  }

  claim every at, line in lines {
    is_empty_row(line) or any kept in result { kept.number == at + 1 }
  }

  claim every at in 1..result.size { result[at - 1].number < result[at].number }

  var filled = List<Line>()
  for index, line in text.lines() {
    if not is_empty_row(line) { filled.push(Line { number: index + 1, text: line }) }
  }

  filled
}

// Pasted text can bring a zero-width space or a direction mark with it. These go before anything
// else is read, since one could be outside a cell's quotes, or all that's in a row.
fn without_marks(text: Str) -> Text {
  text.replace("\u{200b}", "").replace("\u{200e}", "").replace("\u{200f}", "")
}

pub fn open(text: Str) -> Sheet {
  // The header is the first line that isn't empty, and the body is all the others.
  spec filled = filled_lines(without_marks(text))
  claim if succeeds {
    filled.size > 0 and result.headings == filled[0].cells() and result.body == filled[1..]
  }

  var body = filled_lines(without_marks(text))
  if body.is_empty() {
    fail unclear_at(1, ["expected a row that names the columns"])
  }

  header = body.remove(0)
  headings = header.cells() catch problem { fail unclear_at(problem.line, [problem.message]) }
  faults = heading_faults(headings)
  if not faults.is_empty() { fail unclear_at(header.number, faults) }

  Sheet { header_line: header.number, headings, body }
}

// Returns a message for each student column, or else for the first name that's repeated.
fn heading_faults(headings: [Text]) -> List<Text> {
  naming = student_columns.filter(column => headings.has(column))
  if not naming.is_empty() { return naming.map(column => one_student_only(column)) }
  if repeated_name(headings) is some(column) { return ["two columns are called \"{column}\""] }

  []
}

fn one_student_only(column: Str) -> Text {
  "a column can't be called \"{column}\", since the lessons must be those of one student. "
    + "Give each student their own lessons file"
}

fn repeated_name(headings: [Text]) -> Text? {
  claim (result is none)
    == every at, heading in headings { heading == "" or not headings[..at].has(heading) }

  var seen = Set<Text>()
  for at, heading in headings {
    invariant every name: Text { seen.has(name) == (name != "" and headings[..at].has(name)) }

    if seen.has(heading) { return heading }
    if not heading.is_empty() { seen.add(heading) }
  }

  none
}

pub fn Sheet.columns(self) -> List<Text> { @headings.filter(heading => not heading.is_empty()) }

// Returns the failure for problems with the sheet as a whole, which are reported at its header.
pub fn Sheet.unclear(self, messages: List<Text>) -> Unclear { unclear_at(@header_line, messages) }

pub fn Sheet.require_columns(self, required: [Text]) {
  missing = required.filter(column => not @headings.has(column))
  if not missing.is_empty() {
    fail @unclear(missing.map(column => "there's no \"{column}\" column"))
  }
}

fn Sheet.row(self, line: Line) -> Row {
  // Every cell is kept, under the heading that's above it, or else the row is refused.
  claim succeeds
    == (line.cells() returns cells
      and cells.size == @headings.size
      and every at, heading in @headings { heading != "" or cells[at] == "" })
  claim if succeeds {
    result.line == line.number and every at, heading in @headings {
      heading == "" or result.cells.get(heading) == line.cells().get(at)
    }
  }

  cells = line.cells()
  var row = Row { line: line.number, cells: Map() }
  if cells.size != @headings.size {
    fail row.problem("expected {@headings.size.with_noun("cell")}, but found {cells.size}")
  }

  for at, heading in @headings {
    if not heading.is_empty() {
      row.cells[heading] = cells[at]
    } else if not cells[at].is_empty() {
      fail row.problem("\"{cells[at]}\" is in a column that has no name")
    }
  }

  row
}

// Claims call these two in place of code that may fail or panic. Where one gives a value, a proof
// knows that the call returned, and can use that code's own claims.
pub fn Sheet.row_on(self, line: Line) -> Row? {
  @row(line) catch _ { none }
}

fn attempt<T: Owned>(row: Row, read_row: fn(Row) -> T fails Problem) -> T? {
  read_row(row) catch _ { none }
}

// Returns a value for every row, or else fails with a problem for each row that has one.
pub fn Sheet.read_rows<T: Owned>(self, read_row: fn(Row) -> T fails Problem) -> List<T> {
  Reading { values, problems } = @try_rows(read_row)
  if not problems.is_empty() { fail Unclear { problems } }

  values
}

// Each row gives a value or a problem, and both lists are in the file's order.
pub data Reading<T> { values: List<T>, problems: List<Problem> }

// This is for a reader that has to compare the rows before it knows all of their problems.
pub fn Sheet.try_rows<T: Owned>(self, read_row: fn(Row) -> T fails Problem) -> Reading<T> {
  claim if result.problems.is_empty() { result.values.size == @body.size }
  claim if result.problems.is_empty() {
    every at, line in @body {
      @row_on(line) is some(row)
        and attempt(row, read_row) is some(value)
        and identical(value, result.values[at])
    }
  }

  claim if not result.problems.is_empty() {
    any line in @body {
      @row(line) fails or (@row(line) returns row and read_row(row) fails)
    }
  }

  var values = List<T>(), problems = List<Problem>()
  for done, line in @body {
    invariant if problems.is_empty() {
      values.size == done and every at in 0..done {
        @row_on(@body[at]) is some(row)
          and attempt(row, read_row) is some(value)
          and identical(value, values[at])
      }
    }

    invariant problems.is_empty() or any earlier in @body[..done] {
      @row(earlier) fails or (@row(earlier) returns row and read_row(row) fails)
    }

    value = read_row(@row(line)) catch problem {
      problems.push(problem)
      continue
    }

    values.push(value)
  }

  Reading { values, problems }
}
