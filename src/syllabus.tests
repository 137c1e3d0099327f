import ./helpers { problems_of }

fn problems_in(text: Str) -> List<Text> {
  problems_of(() => { _ = read(text) })
}

fn problems_in_row(row: Str) -> List<Text> { problems_in("skill,times,within_days\n{row}") }

test "the other columns are conditions, and a skill with 0 times is known but not required" {
  syllabus = read("""
    Skill,Light,Weather,Times,Within_days
    Merging,Dark,any,2,60
    parking,,,1,0
    cockpit drill,,,0,
    """)
  dark = Condition { kind: "light", value: "dark" }
  expect syllabus.condition_kinds == ["light", "weather"]
  expect syllabus.skills.keys() == ["merging", "parking", "cockpit drill"]
  expect syllabus.requirements == [
    Requirement { skill: "merging", conditions: [dark], times: 2, within_days: 60 },
    Requirement { skill: "parking", conditions: [], times: 1, within_days: 0 },
  ]
}

test "a file that requires nothing is refused" {
  expect problems_in_row(each("", "parking,0,30")) == ["1: no skill is required"]
}

test "a bad header is refused" {
  expect problems_in("skill,times,days") == [`1: there's no "within_days" column`]
  expect problems_in("skill,times,within_days,date")
    == [`1: a road condition can't be called "date"`]
}

test "a requirement that's unclear or can't be met is refused" {
  expect problems_in_row(",1,30") == ["2: the skill is blank"]
  expect problems_in_row("parking,,30") == [`2: times should be a whole number, not ""`]
  expect problems_in_row("parking,-1,30") == [`2: times should be a whole number, not "-1"`]
  expect problems_in_row("parking,1,") == [`2: within_days should be a whole number, not ""`]
  expect problems_in_row("parking,1,9223372036854775807") == ["2: within_days is too large"]
  expect problems_in_row("parking,3,2").is_empty()
  expect problems_in_row("parking,4,2")
    == ["2: 4 times can't fit within 2 days, since each day counts once"]
}

test "each row with 0 times in a required skill is named, along with any other problems" {
  clash =
    `this says 0 times, but another row requires "merging". Correct the times, or remove this row`
  expect problems_in_row("Merging,00,\nparking,0,\nmerging,1,30\nparking,0,\nmerging,0,30")
    == ["2: {clash}", "6: {clash}"]
  expect problems_in_row("merging,0,\nmerging,1,\nparking") == [
    "2: {clash}",
    `3: within_days should be a whole number, not ""`,
    "4: expected 3 cells, but found 1",
  ]
}

test "a row asks for its skill if its times can be read, whatever else is wrong with it" {
  expect problems_in_row("parking\nmerging,9223372036854775807,30\nmerging,0,\n,1,30") == [
    "2: expected 3 cells, but found 1",
    "3: times is too large",
    `4: this says 0 times, but another row requires "merging". Correct the times, or remove this row`,
    "5: the skill is blank",
  ]
  expect problems_in_row("merging,0,\nmerging,two,30\nmerging,2")
    == [`3: times should be a whole number, not "two"`, "4: expected 3 cells, but found 2"]
}

type Skill = merging | parking | reversing
type FewTimes = Int where 0 <= it <= 2

test "every row is judged, listed as not required, or refused by its line" (
  rows: List<(Skill, FewTimes)>,
) {
  text = "skill,times,within_days\nstopping,1,30\n"
    + rows.map(((skill, times)) => "{skill.name},{times},30\n").join("")
  course = read(text) catch e {
    var clashing = List<Size>()
    for at, (skill, times) in rows {
      if times == 0 and rows.any(other => other.0 == skill and other.1 > 0) {
        clashing.push(at + 3)
      }
    }

    expect e.problems.map(problem => problem.line) == clashing
    return
  }

  for (skill, times) in rows {
    is_judged = course.requirements.any(each => each.skill == skill.name and each.times == times)
    expect is_judged != course.not_required().has(skill.name)
  }
}
