import ./helpers { one_student, problems_of }

fn read_column_a(text: Str) -> List<(Size, Text)> {
  sheet = open(text)
  sheet.require_columns(["a"])
  sheet.read_rows(row => (row.line, "{row.cell("a")}"))
}

fn problems_in(text: Str) -> List<Text> {
  problems_of(() => { _ = read_column_a(text) })
}

test "a spreadsheet's export is read, and rows keep their line numbers" {
  expect read_column_a("\u{feff}B, A ,\r\n\r\n1, Hill Start ,\r\n,,\r\n2,\"x, y\",")
    == [(3, "hill start"), (5, "x, y")]
}

test "spaces around a quoted cell don't matter" {
  expect read_column_a("b, a\n1, \"x, y\"\n\"2\" ,\t\"z\" ") == [(2, "x, y"), (3, "z")]
}

test "a misplaced quote is refused, with or without spaces beside it" {
  row = each(`1, "x`, `1, x"`, `1, "x" y`, `1, "x" "y"`, `1, x "y"`)
  expect problems_in("b,a\n{row}").size == 1
}

test "a blank row is skipped in an export that quotes every cell" {
  expect read_column_a("\"\",\"\"\n\"b\",\"a\"\n\"\",\"\"\n\"1\",\"x\"\n") == [(4, "x")]
}

test "a row isn't blank if its quotes hold something, or aren't closed" {
  expect read_column_a("a\n\",\"\n\"\"\"\"") == [(2, ","), (3, "\"")]
  expect problems_in("a\n\"") == ["2: a quote isn't closed"]
}

test "an invisible mark doesn't shield a space, split an accent or fill a row" {
  mark = each("\u{200b}", "\u{200e}", "\u{200f}")
  expect read_column_a("a,{mark}\n{mark}\n{mark} e{mark}\u{301} {mark},{mark}") == [(3, "\u{e9}")]
  expect problems_in("a,na{mark}me") == ["1: {one_student("name")}"]
}

test "other spellings are kept apart" {
  expect read_column_a("a\nKARANLIK\nkaranlık\ndark\u{200c}\ndark\u{200d}")
    == [(2, "karanlik"), (3, "karanlık"), (4, "dark\u{200c}"), (5, "dark\u{200d}")]
}

test "a bad header is refused" {
  expect problems_in(each("", "\u{feff}", "\n,\n")) == ["1: expected a row that names the columns"]
  expect problems_in("\na,A") == [`2: two columns are called "a"`]
  expect problems_in("b") == [`1: there's no "a" column`]
  expect problems_in("\"a") == ["1: a quote isn't closed"]
}

test "a column for a student's name is refused, before any other fault in the header" {
  column = each("student", "learner", "pupil", "name")
  header = each("a,{column}", "\" {column.upper_ascii()} \",a", "{column}", "a,{column},{column}")
  expect problems_in(header) == ["1: {one_student(column)}"]
}

test "each such column is named, and no other" {
  expect problems_in("pupil,a,name") == ["1: {one_student("pupil")}", "1: {one_student("name")}"]
  expect read_column_a("a,road name\nstudent,name") == [(2, "student")]
}

test "every bad row is reported" {
  expect problems_in("a,\n1\n2,\n3,,\n4,hint") == [
    "2: expected 2 cells, but found 1",
    "4: expected 2 cells, but found 3",
    `5: "hint" is in a column that has no name`,
  ]
}

test "a pair of stray quotes can't hide the rows between them" {
  expect problems_in("a\n\"1\n2\n3\"").size == 2
}
