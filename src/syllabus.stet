// Reads the requirements file.
import ./records { Condition, Requirement, Times }
import ./sheet { Row, Sheet }

// Every other column is a kind of road condition.
const fixed_columns: List<Text> = ["skill", "times", "within_days"]

// These mean something else in the lessons file, so no condition can take their names.
const reserved_columns: List<Text> = ["date", "outcome"]

pub data Syllabus {
  requirements: List<Requirement>,
  skills: Set<Text>,  // All that a lesson may name, including those that aren't required.
  condition_kinds: List<Text>,
}

pub fn Syllabus.not_required(self) -> Set<Text> {
  claim every skill: Text {
    result.has(skill)
      == (@skills.has(skill) and every requirement in @requirements { requirement.skill != skill })
  }

  @skills.difference(Set.of(@requirements.map(requirement => requirement.skill)))
}

type Entry = required(Requirement) | not_required(skill: Text)

// The row names just these conditions: one for each kind whose cell isn't blank or "any".
pub spec fn names_conditions(row: Row, kinds: [Text], conditions: [Condition]) -> Bool {
  every condition: Condition {
    conditions.has(condition)
      == (kinds.has(condition.kind)
        and row.cells.get(condition.kind) == condition.value
        and condition.value != ""
        and condition.value != "any")
  }
}

pub spec fn number_in(row: Row, column: Str) -> Int? { row.cells.get(column)?.parse_digits(10) }

// The requirement is just what the row says.
pub spec fn states(row: Row, kinds: [Text], requirement: Requirement) -> Bool {
  row.cells.get("skill") == requirement.skill
    and number_in(row, "times") == requirement.times
    and number_in(row, "within_days") == requirement.within_days
    and names_conditions(row, kinds, requirement.conditions)
}

pub fn read(text: Str) -> Syllabus {
  // With nothing required, any student would be ready.
  claim if succeeds { result.requirements.size > 0 }

  // Every other named column is a kind of condition, however many there are.
  claim if succeeds {
    every column: Text {
      result.condition_kinds.has(column)
        == (sheet.open(text).headings.has(column)
          and column != ""
          and column != "skill"
          and column != "times"
          and column != "within_days")
    }
  }

  // Every row is a requirement unless it says 0 times, and there are no others.
  claim if succeeds {
    sheet.open(text) returns file and every line in file.body {
      file.row_on(line) is some(row)
        and (number_in(row, "times") == 0 or any requirement in result.requirements {
          states(row, result.condition_kinds, requirement)
        })
    }
  }

  claim if succeeds {
    sheet.open(text) returns file and every requirement in result.requirements {
      any line in file.body {
        file.row_on(line) is some(row) and states(row, result.condition_kinds, requirement)
      }
    }
  }

  // No row is silently dropped: it's judged, or its skill is listed as not required.
  claim if succeeds {
    sheet.open(text) returns file and every line in file.body {
      file.row_on(line) is some(row)
        and row.cells.get("skill") is some(skill)
        and (result.not_required().has(skill) or any requirement in result.requirements {
          states(row, result.condition_kinds, requirement)
        })
    }
  }

  // A lesson may name just the skills that some row does.
  claim if succeeds {
    sheet.open(text) returns file and every skill: Text {
      result.skills.has(skill) == any line in file.body {
        file.row_on(line) is some(row) and row.cells.get("skill") == skill
      }
    }
  }

  file = sheet.open(text)
  file.require_columns(fixed_columns)
  condition_kinds = file.columns().filter(column => not fixed_columns.has(column))
  if condition_kinds.first_where(kind => reserved_columns.has(kind)) is some(kind) {
    fail file.unclear(["a road condition can't be called \"{kind}\""])
  }

  required = required_skills(file)
  entries = file.read_rows(row => read_entry(row, condition_kinds, required))
  prove every at, line in file.body {
    file.row_on(line) is some(row) and is_entry_for(row, condition_kinds, entries[at])
  }

  prove every entry in entries {
    match entry {
      :required(requirement) => required.has(requirement.skill)
      :not_required(skill) => not required.has(skill)
    }
  }

  (requirements, skills) = gather(entries)
  if requirements.is_empty() { fail file.unclear(["no skill is required"]) }

  Syllabus { requirements, skills, condition_kinds }
}

// Returns the skills that some row asks for at least once. An unclear row is reported later, along
// with the other rows' problems.
fn required_skills(file: Sheet) -> Set<Text> {
  claim every line in file.body {
    if file.row_on(line) is some(row)
        and row.cells.get("skill") is some(skill)
        and number_in(row, "times") is some(times)
        and times > 0 {
      result.has(skill)
    }
  }

  var skills = Set<Text>()
  for line in file.body {
    row = file.row_on(line) else continue
    if row.cell("times").parse_digits(10) is some(times) and times > 0 {
      skills.add(row.cell("skill"))
    }
  }

  skills
}

spec fn skill_of(entry: Entry) -> Text {
  match entry {
    :required(requirement) => requirement.skill
    :not_required(skill) => skill
  }
}

// Returns the requirements, and all the skills that are named.
fn gather(entries: [Entry]) -> (List<Requirement>, Set<Text>) {
  claim every entry in entries {
    if entry is :required(requirement) { result.0.has(requirement) }
  }

  claim every requirement in result.0 {
    any entry in entries { entry is :required(same) and same == requirement }
  }

  claim every skill: Text {
    result.1.has(skill) == any entry in entries { skill_of(entry) == skill }
  }

  var requirements = List<Requirement>(), skills = Set<Text>()
  for entry in entries {
    match entry {
      :not_required(skill) => skills.add(skill)
      :required(requirement) => {
        skills.add(requirement.skill)
        requirements.push(requirement)
      }
    }
  }

  (requirements, skills)
}

spec fn is_entry_for(row: Row, kinds: [Text], entry: Entry) -> Bool {
  match entry {
    :required(requirement) => states(row, kinds, requirement)
    :not_required(skill) => row.cells.get("skill") == skill and number_in(row, "times") == 0
  }
}

fn read_entry(row: Row, condition_kinds: [Text], required: Set<Text>) -> Entry {
  claim if succeeds { is_entry_for(row, condition_kinds, result) }
  claim if succeeds and result is :not_required(skill) { not required.has(skill) }

  skill = row.cell("skill")
  if skill.is_empty() { fail row.problem("the skill is blank") }

  times = Times.of(read_count(row, "times")) else {
    if not required.has(skill) { return :not_required(skill) }

    fail row.problem(
      "this says 0 times, but another row requires \"{skill}\". Correct the times, or remove this row"
    )
  }

  within_days = read_count(row, "within_days")
  if times > within_days + 1 {
    fail row.problem(
      "{times} times can't fit within {within_days.with_noun("day")}, since each day counts once"
    )
  }

  :required(Requirement {
    skill,
    conditions: read_conditions(row, condition_kinds),
    times,
    within_days,
  })
}

fn read_count(row: Row, column: Str) -> Size {
  cell = row.cell(column)
  number =
    cell.parse_digits(10) else fail row.problem("{column} should be a whole number, not \"{cell}\"")
  Size.of(number) else fail row.problem("{column} is too large")
}

// A cell is one value, and is never split into words. So "no rain" and "daylight/dark" can't pass
// for "rain" and "dark". A cell that's blank or says "any" names no condition.
pub fn read_conditions(row: Row, kinds: [Text]) -> List<Condition> {
  claim names_conditions(row, kinds, result)

  kinds
    .map(kind => Condition { kind, value: row.cell(kind) })
    .filter(condition => not condition.value.is_empty() and condition.value != "any")
}
