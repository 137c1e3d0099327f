// Adds the requirements up into a verdict on each skill, and on the student.
import time { Date }
import ./records { Lesson, Requirement }
import ./rules { Assessment }

pub data Verdict {
  day_judged: Date,  // This is today, unless --on names an earlier or a later day.
  assessments: List<Assessment>,
  later_lessons: Size,                // How many lessons, in any skill, came after the day judged.
  unrequired_failures: List<Lesson>,  // No assessment cites these, and they change no verdict.
}

pub fn judge(requirements: [Requirement], lessons: [Lesson], day_judged: Date) -> Verdict {
  claim result.day_judged == day_judged and result.assessments.size == requirements.size
  claim every at, requirement in requirements {
    result.assessments[at] == rules.assess(requirement, lessons, day_judged)
  }

  claim result.later_lessons == lessons.count(lesson => lesson.date > day_judged)
  claim result.unrequired_failures == find_unrequired_failures(requirements, lessons)

  Verdict {
    day_judged,
    assessments: requirements.map(requirement => rules.assess(requirement, lessons, day_judged)),
    later_lessons: lessons.count(lesson => lesson.date > day_judged),
    unrequired_failures: find_unrequired_failures(requirements, lessons),
  }
}

// Returns the failures in skills that have no requirement, sorted by date and then by line.
fn find_unrequired_failures(requirements: [Requirement], lessons: [Lesson]) -> List<Lesson> {
  claim every lesson: Lesson {
    result.has(lesson)
      == (lessons.has(lesson)
        and lesson.outcome == :failed
        and every requirement in requirements { requirement.skill != lesson.skill })
  }

  required = Set.of(requirements.map(requirement => requirement.skill))
  var failures =
    lessons.filter(lesson => lesson.outcome == :failed and not required.has(lesson.skill))
  failures.sort_by(lesson => (lesson.date, lesson.line))
  failures
}

// Returns the required skills, in the order in which the instructor first named them.
pub fn Verdict.skills(self) -> List<Text> {
  claim result.all_distinct(skill => skill)
  claim every skill: Text {
    result.has(skill) == any assessment in @assessments { assessment.requirement.skill == skill }
  }

  Set.of(@assessments.map(assessment => assessment.requirement.skill)).keys()
}

pub fn Verdict.is_ready_in(self, skill: Str) -> Bool {
  claim result == every assessment in @assessments {
    assessment.requirement.skill != skill or assessment.counted.size >= assessment.requirement.times
  }

  @assessments
    .filter(assessment => assessment.requirement.skill == skill)
    .all(assessment => assessment.is_met())
}

pub fn Verdict.ready_skills(self) -> List<Text> {
  // The claim on `is_ready_in` says that this takes all of a skill's requirements.
  claim every skill: Text {
    result.has(skill) == (@skills().has(skill) and @is_ready_in(skill))
  }

  claim result.all_distinct(skill => skill)

  @skills().filter(skill => @is_ready_in(skill))
}

pub fn Verdict.is_ready(self) -> Bool {
  claim result
    == every assessment in @assessments { assessment.counted.size >= assessment.requirement.times }

  @assessments.all(assessment => assessment.is_met())
}

test "a skill needs all of its requirements, and the student needs every skill" {
  day_judged = Date.of(2024, 3, 10) else panic("that's a date")
  parking = Requirement { skill: "parking", conditions: [], times: 1, within_days: 0 }
  merging = Requirement { ..parking, skill: "merging" }
  parked = Lesson { line: 2, date: day_judged, skill: "parking", conditions: [], outcome: :alone }
  lessons = [parked, Lesson { ..parked, line: 3, skill: "merging" }]
  expect judge([parking, merging], lessons, day_judged).is_ready()

  verdict = judge([merging, parking, Requirement { ..merging, times: 2 }], lessons, day_judged)
  expect verdict.skills() == ["merging", "parking"]
  expect verdict.is_ready_in("parking")
  expect not verdict.is_ready_in("merging") and not verdict.is_ready()
}
