// Reads the requirements file.
import ./records { Condition, Requirement, Times }
import ./sheet { Problem, Reading, Row, Unclear }

// Every other column is a kind of road condition.
const fixed_columns: List<Text> = ["skill", "times", "within_days"]

// These mean something else in the lessons file, so no condition can take their names.
const reserved_columns: List<Text> = ["date", "outcome"]

pub data Syllabus {
  requirements: List<Requirement>,
  skills: Set<Text>,  // All that a lesson may name, including those that aren't required.
  condition_kinds: List<Text>,
}

pub fn Syllabus.not_required(self) -> Set<Text> {
  claim every skill: Text {
    result.has(skill)
      == (@skills.has(skill) and every requirement in @requirements { requirement.skill != skill })
  }

  @skills.difference(Set.of(@requirements.map(requirement => requirement.skill)))
}

// What one row says, before it's compared with the others.
type Entry =
  | required(Requirement)
  | flawed(skill: Text, Problem)  // It asks for the skill, but its numbers can't be used.
  | not_required(skill: Text, line: Size)

// The row names just these conditions: one for each kind whose cell isn't blank or "any".
pub spec fn names_conditions(row: Row, kinds: [Text], conditions: [Condition]) -> Bool {
  every condition: Condition {
    conditions.has(condition)
      == (kinds.has(condition.kind)
        and row.cells.get(condition.kind) == condition.value
        and condition.value != ""
        and condition.value != "any")
  }
}

pub spec fn number_in(row: Row, column: Str) -> Int? { row.cells.get(column)?.parse_digits(10) }

// The requirement is just what the row says.
pub spec fn states(row: Row, kinds: [Text], requirement: Requirement) -> Bool {
  row.cells.get("skill") == requirement.skill
    and number_in(row, "times") == requirement.times
    and number_in(row, "within_days") == requirement.within_days
    and names_conditions(row, kinds, requirement.conditions)
}

pub fn read(text: Str) -> Syllabus {
  // With nothing required, any student would be ready.
  claim if succeeds { result.requirements.size > 0 }

  // Every other named column is a kind of condition, however many there are.
  claim if succeeds {
    every column: Text {
      result.condition_kinds.has(column)
        == (sheet.open(text).headings.has(column)
          and column != ""
          and column != "skill"
          and column != "times"
          and column != "within_days")
    }
  }

  // Every row is a requirement unless it says 0 times, and there are no others.
  claim if succeeds {
    sheet.open(text) returns file and every line in file.body {
      file.row_on(line) is some(row)
        and (number_in(row, "times") == 0 or any requirement in result.requirements {
          states(row, result.condition_kinds, requirement)
        })
    }
  }

  claim if succeeds {
    sheet.open(text) returns file and every requirement in result.requirements {
      any line in file.body {
        file.row_on(line) is some(row) and states(row, result.condition_kinds, requirement)
      }
    }
  }

  // No row is silently dropped: it's judged, or its skill is listed as not required.
  claim if succeeds {
    sheet.open(text) returns file and every line in file.body {
      file.row_on(line) is some(row)
        and row.cells.get("skill") is some(skill)
        and (result.not_required().has(skill) or any requirement in result.requirements {
          states(row, result.condition_kinds, requirement)
        })
    }
  }

  // A lesson may name just the skills that some row does.
  claim if succeeds {
    sheet.open(text) returns file and every skill: Text {
      result.skills.has(skill) == any line in file.body {
        file.row_on(line) is some(row) and row.cells.get("skill") == skill
      }
    }
  }

  file = sheet.open(text)
  file.require_columns(fixed_columns)
  condition_kinds = file.columns().filter(column => not fixed_columns.has(column))
  if condition_kinds.first_where(kind => reserved_columns.has(kind)) is some(kind) {
    fail file.unclear(["a road condition can't be called \"{kind}\""])
  }

  Reading { values: entries, problems: unread } =
    file.try_rows(row => read_entry(row, condition_kinds))
  var problems = unread + problems_among(entries)
  if not problems.is_empty() {
    problems.sort_by(problem => problem.line)
    fail Unclear { problems }
  }

  prove every at, line in file.body {
    file.row_on(line) is some(row) and is_entry_for(row, condition_kinds, entries[at])
  }

  (requirements, skills) = gather(entries)
  if requirements.is_empty() { fail file.unclear(["no skill is required"]) }

  Syllabus { requirements, skills, condition_kinds }
}

// Returns a problem for each flawed row, and for each row with 0 times in a skill that another row
// asks for, even a flawed one.
fn problems_among(entries: [Entry]) -> List<Problem> {
  claim if result.is_empty() {
    every entry in entries {
      entry is not :flawed(_, _) and every other in entries {
        not (entry is :not_required(skill, _)
          and other is :required(requirement)
          and requirement.skill == skill)
      }
    }
  }

  var asked_for = Set<Text>()
  for at, entry in entries {
    invariant every earlier in entries[..at] {
      if earlier is :required(requirement) { asked_for.has(requirement.skill) }
    }

    match entry {
      :required(requirement) => asked_for.add(requirement.skill)
      :flawed(skill, _) => asked_for.add(skill)
      :not_required(_, _) => {}
    }
  }

  entries.filter_map(entry => match entry {
    :flawed(_, problem) => problem
    :not_required(skill, line) if asked_for.has(skill) => Problem {
      line,
      message: "this says 0 times, but another row requires \"{skill}\". "
        + "Correct the times, or remove this row",
    }
    :required(_) | :not_required(_, _) => none
  })
}

spec fn skill_of(entry: Entry) -> Text {
  match entry {
    :required(requirement) => requirement.skill
    :flawed(skill, _) | :not_required(skill, _) => skill
  }
}

// Returns the requirements, and all the skills that are named.
fn gather(entries: [Entry]) -> (List<Requirement>, Set<Text>) {
  claim every entry in entries {
    if entry is :required(requirement) { result.0.has(requirement) }
  }

  claim every requirement in result.0 {
    any entry in entries { entry is :required(same) and same == requirement }
  }

  claim every skill: Text {
    result.1.has(skill) == any entry in entries { skill_of(entry) == skill }
  }

  var requirements = List<Requirement>(), skills = Set<Text>()
  for entry in entries {
    match entry {
      :flawed(skill, _) | :not_required(skill, _) => skills.add(skill)
      :required(requirement) => {
        skills.add(requirement.skill)
        requirements.push(requirement)
      }
    }
  }

  (requirements, skills)
}

spec fn is_entry_for(row: Row, kinds: [Text], entry: Entry) -> Bool {
  match entry {
    :required(requirement) => states(row, kinds, requirement)
    :flawed(skill, _) => row.cells.get("skill") == skill
    :not_required(skill, _) => row.cells.get("skill") == skill and number_in(row, "times") == 0
  }
}

fn read_entry(row: Row, condition_kinds: [Text]) -> Entry {
  claim if succeeds { is_entry_for(row, condition_kinds, result) }

  skill = row.cell("skill")
  if skill.is_empty() { fail row.problem("the skill is blank") }

  times = read_number(row, "times")
  if times == 0 { return :not_required(skill, row.line) }

  :required(read_requirement(row, condition_kinds, times) catch problem {
    return :flawed(skill, problem)
  })
}

// `asked` is the row's number of times, which isn't 0.
fn read_requirement(row: Row, condition_kinds: [Text], asked: Int) -> Requirement {
  times = Times.of(asked) else fail row.problem("times is too large")
  within_days =
    Size.of(read_number(row, "within_days")) else fail row.problem("within_days is too large")
  if times > within_days + 1 {
    fail row.problem(
      "{times} times can't fit within {within_days.with_noun("day")}, since each day counts once"
    )
  }

  Requirement {
    skill: row.cell("skill"),
    conditions: read_conditions(row, condition_kinds),
    times,
    within_days,
  }
}

fn read_number(row: Row, column: Str) -> Int {
  cell = row.cell(column)
  cell.parse_digits(10) else fail row.problem("{column} should be a whole number, not \"{cell}\"")
}

// A cell is one value, and is never split into words. So "no rain" and "daylight/dark" can't pass
// for "rain" and "dark". A cell that's blank or says "any" names no condition.
pub fn read_conditions(row: Row, kinds: [Text]) -> List<Condition> {
  claim names_conditions(row, kinds, result)

  kinds
    .map(kind => Condition { kind, value: row.cell(kind) })
    .filter(condition => not condition.value.is_empty() and condition.value != "any")
}
