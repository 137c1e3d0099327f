// Reads a CSV file whose first row names its columns. Case and surrounding spaces are ignored.
import csv
import unicode

pub data Problem { line: Size, message: Text }

// The failure for a file that can't be understood in full.
pub data Unclear { problems: List<Problem> }

pub data Row { line: Size, cells: Map<Text, Text> }

pub fn Row.cell(self, column: Str) -> Str {
  @cells.get(column) else panic("the columns are checked before any row is read")
}

pub fn Row.problem(self, take message: Text) -> Problem { Problem { line: @line, message } }

type Line { number: Size, text: Str }

pub type Sheet { header_line: Size, headings: List<Text>, body: List<Line> }

// Each line is parsed alone, so that a stray quote can't swallow the records that follow it.
fn Line.cells(self) -> List<Text> {
  rows = csv.rows(@text, ',') catch e {
    fail Problem { line: @number, message: "{e.kind.message()}" }
  }

  rows.flat_map(row => row.map(cell => unicode.name_key(cell)))
}

// A spreadsheet saves an empty row as nothing but commas, and may start with a byte-order mark.
fn is_empty_row(line: Str) -> Bool {
  line.chars.all(char => char.is_space() or char is ',' | '\u{feff}')
}

pub fn open(text: Str) -> Sheet {
  var body = List<Line>()
  for index, line in text.lines() {
    if not is_empty_row(line) { body.push(Line { number: index + 1, text: line }) }
  }

  if body.is_empty() {
    fail Unclear {
      problems: [Problem { line: 1, message: "expected a row that names the columns" }],
    }
  }

  header = body.remove(0)
  headings = header.cells() catch problem { fail Unclear { problems: [problem] } }
  sheet = Sheet { header_line: header.number, headings, body }
  var seen = Set<Text>()
  for column in sheet.columns() {
    if seen.has(column) { fail sheet.unclear(["two columns are called \"{column}\""]) }
    seen.add(column)
  }

  sheet
}

pub fn Sheet.columns(self) -> List<Text> { @headings.filter(heading => not heading.is_empty()) }

// Returns the failure for problems with the sheet as a whole, which are reported at its header.
pub fn Sheet.unclear(self, messages: List<Text>) -> Unclear {
  Unclear { problems: messages.map(message => Problem { line: @header_line, message }) }
}

pub fn Sheet.require_columns(self, required: [Text]) {
  missing = required.filter(column => not @headings.has(column))
  if not missing.is_empty() {
    fail @unclear(missing.map(column => "there's no \"{column}\" column"))
  }
}

fn Sheet.row(self, line: Line) -> Row {
  cells = line.cells()
  var row = Row { line: line.number, cells: Map() }
  if cells.size != @headings.size {
    fail row.problem("expected {@headings.size.with_noun("cell")}, but found {cells.size}")
  }

  for at, heading in @headings {
    if not heading.is_empty() {
      row.cells[heading] = cells[at]
    } else if not cells[at].is_empty() {
      fail row.problem("\"{cells[at]}\" is in a column that has no name")
    }
  }

  row
}

// Returns a value for every row, or else fails with a problem for each row that has one.
pub fn Sheet.read_rows<T: Owned>(self, read_row: fn(Row) -> T fails Problem) -> List<T> {
  claim if succeeds { result.size == @body.size }

  var values = List<T>(), problems = List<Problem>()
  for line in @body {
    value = read_row(@row(line)) catch problem {
      problems.push(problem)
      continue
    }

    values.push(value)
  }

  if not problems.is_empty() { fail Unclear { problems } }

  values
}
