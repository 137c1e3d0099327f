// Writes a drawn student's two files, with their columns in any order and cells in any spelling.
import random { Rng }
import server/scenarios { write_file }
import ./drawn_students { Student, date_of, pick }

fn pad(edit rng: Rng, text: Str) -> Text {
  spaces: List<Text> = ["", "", "", " ", "  ", "\t"]
  "{pick(edit rng, spaces)}{text}{pick(edit rng, spaces)}"
}

fn spell(edit rng: Rng, cell: Str) -> Text {
  cased = pick(edit rng, ["{cell}", "{cell}", cell.upper_ascii()])
  typed = pad(edit rng, cased)
  if cell.has(',') or rng.chance(0.2) { pad(edit rng, "\"{typed}\"") } else { typed }
}

fn blank_row(edit rng: Rng) -> Text {
  List.filled_by(rng.below(6), _ => spell(edit rng, "")).join(",")
}

// Returns a file with its columns in the given order, and the line that each row is on.
fn write_sheet(edit rng: Rng, rows: [List<Text>], order: [Int]) -> (Text, List<Int>) {
  ending = pick(edit rng, ["\n", "\r\n"])
  var lines = List<Text>(), numbers = List<Int>()
  for row in rows {
    if rng.chance(0.1) { lines.push(blank_row(edit rng)) }
    lines.push(order.map(at => spell(edit rng, row[at])).join(","))
    numbers.push(lines.size)
  }

  (pick(edit rng, ["", "\u{feff}"]) + lines.join(ending) + pick(edit rng, ["", ending]), numbers)
}

fn shuffled_columns(edit rng: Rng, count: Size) -> List<Int> {
  var order = List.filled_by(count, at => Int(at))
  rng.shuffle(edit order)
  order
}

pub fn write_requirements(edit rng: Rng, student: Student) {
  var rows: List<List<Text>> = [student.kinds + ["skill", "times", "within_days"]]
  for need in student.needs {
    rows.push(need.road + [need.skill, "{need.times}", "{need.window}"])
  }

  // The report lists conditions in this file's order, so only the other columns move.
  var order = List.filled_by(student.kinds.size, at => Int(at))
  for at in student.kinds.size..rows[0].size { order.insert(rng.below(order.size + 1), at) }
  write_file("needs", write_sheet(edit rng, rows, order).0)
}

// Also notes the line that each record is on.
pub fn write_lessons(edit rng: Rng, edit student: Student) {
  var rows: List<List<Text>> = [student.kinds + ["date", "skill", "outcome"]]
  for record in student.log {
    rows.push(record.road + [date_of(record), record.skill, record.outcome])
  }

  order = shuffled_columns(edit rng, rows[0].size)
  (text, numbers) = write_sheet(edit rng, rows, order)
  write_file("log", text)
  for at in 0..student.log.size { student.log[at].line = numbers[at + 1] }
}

// Puts invisible marks anywhere at all: in a word, beside a quote, or between a CR and its LF.
pub fn add_marks(edit rng: Rng, file: Str) {
  marks: List<Text> = ["\u{200b}", "\u{200e}", "\u{200f}"]
  text = scenarios.read_file(file) else panic("it was just written")
  var marked = pick(edit rng, marks)
  for char in text.chars {
    marked.push_char(char)
    while rng.chance(0.2) { marked.add(pick(edit rng, marks)) }
  }

  write_file(file, marked)
}
