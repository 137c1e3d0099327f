// Compares just the printed verdicts and counts of days with a small model. Its inputs are the
// test's own parameters, so a failure is shrunk to a few records, which whole_report.tests can't
// do.
import time { Date }
import ./helpers { verdict_on }
import ./records { Outcome }
import ./report

// There are few values of each kind, so that records often share a day or a skill.
type Age = Int where 0 <= it <= 5
type Times = Int where 1 <= it <= 2
type Window = Int where 1 <= it <= 4
type Skill = merging | parking
type Light = daylight | dark

data Record { age: Age, skill: Skill, light: Light?, outcome: Outcome }
data Need { light: Light?, times: Times, window: Window }

const today = Date { year: 2024, month: 3, day: 2 }

fn cell(light: Light?) -> Str { light?.name else "" }

// Walks through the calendar, keeping a tally that a failure wipes out.
fn days_shown(skill: Skill, need: Need, log: [Record]) -> Int {
  var tally = 0
  for age in reverse 0..=need.window {
    that_day = log.filter(record => record.age == age and record.skill == skill)
    if that_day.any(record => record.outcome == :failed) { tally = 0 }
    if that_day.all(record => record.outcome == :alone)
        and that_day.any(record => need.light is none or record.light == need.light) {
      tally += 1
    }
  }

  tally
}

test "the printed verdicts match the model" (
  first: Need,
  second: Need,
  third: Need,
  log: List<Record>,
) {
  needs = [(Skill.merging, first), (Skill.merging, second), (Skill.parking, third)]
  var requirements = "skill,light,times,within_days\n", lessons = "date,skill,light,outcome\n"
  var tallies = List<Text>(), unready = Set<Skill>()
  for (skill, need) in needs {
    requirements.add("{skill.name},{cell(need.light)},{need.times},{need.window}\n")
    days = days_shown(skill, need, log)
    tallies.push("{days}")
    if days < need.times { unready.add(skill) }
  }

  for record in log {
    date = today.plus_days(-record.age) else panic("that's in 2024")
    lessons.add("{date},{record.skill.name},{cell(record.light)},{record.outcome.name}\n")
  }

  printed = report.render(verdict_on(requirements, lessons, today))
  expect printed.starts_with(if unready.is_empty() { "READY" } else { "NOT READY" })
  for skill in Skill.all {
    status = if unready.has(skill) { "NEEDS PRACTICE" } else { "READY" }
    expect printed.contains("\n{skill.name}: {status}\n")
  }

  expect printed.lines().filter_map(printed_tally) == tallies
}

fn printed_tally(line: Str) -> Text? {
  rest = try line.cut_text("shown on ").1
  "{rest.cut(' ').0}"
}
