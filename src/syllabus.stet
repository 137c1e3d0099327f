// Reads the requirements file.
import ./records { Condition, Requirement, Times }
import ./sheet { Row }

// Every other column is a kind of road condition.
const fixed_columns: List<Text> = ["skill", "times", "within_days"]

// These mean something else in the lessons file, so no condition can take their names.
const reserved_columns: List<Text> = ["date", "outcome"]

pub data Syllabus {
  requirements: List<Requirement>,
  skills: Set<Text>,  // All that a lesson may name, including those that aren't required.
  condition_kinds: List<Text>,
}

pub fn Syllabus.not_required(self) -> List<Text> {
  @skills.difference(Set.of(@requirements.map(requirement => requirement.skill))).keys()
}

type Entry = required(Requirement) | not_required(skill: Text)

pub fn read(text: Str) -> Syllabus {
  // With nothing required, any student would be ready.
  claim if succeeds { result.requirements.size > 0 }

  file = sheet.open(text)
  file.require_columns(fixed_columns)
  condition_kinds = file.columns().filter(column => not fixed_columns.has(column))
  if condition_kinds.first_where(kind => reserved_columns.has(kind)) is some(kind) {
    fail file.unclear(["a road condition can't be called \"{kind}\""])
  }

  var requirements = List<Requirement>(), skills = Set<Text>()
  for entry in file.read_rows(row => read_entry(row, condition_kinds)) {
    match entry {
      :not_required(skill) => skills.add(skill)
      :required(requirement) => {
        skills.add(requirement.skill)
        requirements.push(requirement)
      }
    }
  }

  if requirements.is_empty() { fail file.unclear(["no skill is required"]) }

  Syllabus { requirements, skills, condition_kinds }
}

fn read_entry(row: Row, condition_kinds: [Text]) -> Entry {
  skill = row.cell("skill")
  if skill.is_empty() { fail row.problem("the skill is blank") }

  times = Times.of(read_count(row, "times")) else return :not_required(skill)
  within_days = read_count(row, "within_days")
  if times > within_days + 1 {
    fail row.problem(
      "{times} times can't fit within {within_days.with_noun("day")}, since each day counts once"
    )
  }

  :required(Requirement {
    skill,
    conditions: read_conditions(row, condition_kinds),
    times,
    within_days,
  })
}

fn read_count(row: Row, column: Str) -> Size {
  cell = row.cell(column)
  number =
    cell.parse_digits(10) else fail row.problem("{column} should be a whole number, not \"{cell}\"")
  Size.of(number) else fail row.problem("{column} is too large")
}

// A cell is one value, and is never split into words. So "no rain" and "daylight/dark" can't pass
// for "rain" and "dark". A cell that's blank or says "any" names no condition.
pub fn read_conditions(row: Row, kinds: [Text]) -> List<Condition> {
  kinds
    .map(kind => Condition { kind, value: row.cell(kind) })
    .filter(condition => not condition.value.is_empty() and condition.value != "any")
}
