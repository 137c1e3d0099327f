// Draws students and bookings at random for whole_report.tests, with any number of condition
// columns.
import random { Rng }
import time { Date }

const skills: List<Text> = ["merging", "parking", "hill start"]
const kinds: List<Text> = ["weather", "road", "light", "traffic", "speed", "slope"]
pub const day_judged = Date { year: 2024, month: 3, day: 2 }
pub const days_logged = 8
pub const days_since = 3  // How far past the day judged the lessons go when it's looked back to.
pub const week_from_day_judged: List<Text> = ["sat", "sun", "mon", "tue", "wed", "thu", "fri"]

// `road` has a cell for each condition column. There are few values, so that they often match.
pub data Need { skill: Text, road: List<Text>, times: Int, window: Int }
pub data Record { line: Int = 0, age: Int, skill: Text, road: List<Text>, outcome: Text }
pub data Student { kinds: List<Text>, needs: List<Need>, log: List<Record> }

// The test is `ahead` days after the day judged. With no `days`, that option is left out.
pub data Booked { ahead: Int, days: List<Text> }

pub fn date_in(days: Int) -> Text { "{day_judged.plus_days(days) else panic("that's in 2024")}" }

pub fn date_of(record: Record) -> Text { date_in(-record.age) }

pub fn pick(edit rng: Rng, choices: [Text]) -> Text { choices[rng.below(choices.size)] }

pub fn draw_student(edit rng: Rng) -> Student {
  columns = rng.below(kinds.size + 1)
  taught = skills[..rng.between(1, skills.size)]
  var needs = List<Need>(), log = List<Record>()
  for at in 0..rng.between(1, 6) {
    // Something has to be required, and a skill's rows all say 0 times or none of them do.
    skill = pick(edit rng, taught)
    is_required = needs.first_where(need => need.skill == skill).map(need => need.times > 0)
      else (at == 0 or rng.chance(0.6))
    needs.push(Need {
      skill,
      road: List.filled_by(columns, _ => pick(edit rng, ["", "any", "good", "good", "", "poor"])),
      times: if is_required { rng.between(1, 2) } else { 0 },
      window: rng.between(1, 8),
    })
  }

  for _ in 0..rng.below(25) {
    age = rng.below(days_logged)
    log.push(draw_record(edit rng, needs, age))
  }

  Student { kinds: copy kinds[..columns], needs, log }
}

fn draw_record(edit rng: Rng, needs: [Need], age: Int) -> Record {
  // A lesson is mostly in the conditions of some requirement, and often misses by just one.
  aim = needs[rng.below(needs.size)]
  Record {
    age,
    skill: aim.skill,
    road: aim.road.map(cell => {
      if rng.chance(0.8) { cell } else { pick(edit rng, ["", "good", "poor", "good, or not"]) }
    }),
    outcome: if rng.chance(0.8) { "alone" } else { pick(edit rng, ["prompted", "failed"]) },
  }
}

// They can be anywhere in the file, and their ages are negative.
pub fn add_later_lessons(edit rng: Rng, edit student: Student) {
  for _ in 0..rng.between(1, 8) {
    age = -rng.between(1, days_since)
    record = draw_record(edit rng, student.needs, age)
    student.log.insert(rng.below(student.log.size + 1), record)
  }
}

pub fn draw_booking(edit rng: Rng) -> Booked {
  Booked {
    ahead: if rng.chance(0.7) { rng.below(5) } else { rng.below(20) },
    days: List.filled_by(rng.below(5), _ => pick(edit rng, week_from_day_judged)),
  }
}
