// Adds the requirements up into a verdict on each skill, and on the student.
import time { Date }
import ./records { Lesson, Requirement }
import ./rules { Assessment }
import ./syllabus { Syllabus }

// The skills that are listed with 0 times, and the failures in them, which change no verdict.
pub type NotRequired {
  pub readonly skills: List<Text>,      // These are in the requirements file's order.
  pub readonly failures: List<Lesson>,  // These are sorted by date, and then by line.
}
  // No failure can be printed without its skill's name above it.
  claim every failure in @failures { @skills.has(failure.skill) }

pub data Verdict {
  day_judged: Date,  // This is today, unless --on names an earlier or a later day.
  assessments: List<Assessment>,
  later_lessons: Size,  // How many lessons, in any skill, came after the day judged.
  not_required: NotRequired,
}

pub fn judge(course: Syllabus, lessons: [Lesson], day_judged: Date) -> Verdict {
  claim result.day_judged == day_judged and result.assessments.size == course.requirements.size
  claim every at, requirement in course.requirements {
    result.assessments[at] == rules.assess(requirement, lessons, day_judged)
  }

  claim result.later_lessons == lessons.count(lesson => lesson.date > day_judged)
  claim result.not_required == NotRequired(course, lessons)

  Verdict {
    day_judged,
    assessments: course.requirements.map(each => rules.assess(each, lessons, day_judged)),
    later_lessons: lessons.count(lesson => lesson.date > day_judged),
    not_required: NotRequired(course, lessons),
  }
}

fn NotRequired.new(course: Syllabus, lessons: [Lesson]) -> NotRequired {
  claim every skill: Text {
    result.skills.has(skill)
      == (course.skills.has(skill)
        and every requirement in course.requirements { requirement.skill != skill })
  }

  claim every lesson: Lesson {
    result.failures.has(lesson)
      == (lessons.has(lesson) and lesson.outcome == :failed and result.skills.has(lesson.skill))
  }

  skills = course.not_required()
  var failures = lessons.filter(lesson => lesson.outcome == :failed and skills.has(lesson.skill))
  failures.sort_by(lesson => (lesson.date, lesson.line))
  NotRequired { skills: skills.keys(), failures }
}

// Returns the required skills, in the order in which the instructor first named them.
pub fn Verdict.skills(self) -> List<Text> {
  claim result.all_distinct(skill => skill)
  claim every skill: Text {
    result.has(skill) == any assessment in @assessments { assessment.requirement.skill == skill }
  }

  Set.of(@assessments.map(assessment => assessment.requirement.skill)).keys()
}

pub fn Verdict.is_ready_in(self, skill: Str) -> Bool {
  claim result == every assessment in @assessments {
    assessment.requirement.skill != skill or assessment.counted.size >= assessment.requirement.times
  }

  @assessments
    .filter(assessment => assessment.requirement.skill == skill)
    .all(assessment => assessment.is_met())
}

pub fn Verdict.ready_skills(self) -> List<Text> {
  // The claim on `is_ready_in` says that this takes all of a skill's requirements.
  claim every skill: Text {
    result.has(skill) == (@skills().has(skill) and @is_ready_in(skill))
  }

  claim result.all_distinct(skill => skill)

  @skills().filter(skill => @is_ready_in(skill))
}

pub fn Verdict.is_ready(self) -> Bool {
  claim result
    == every assessment in @assessments { assessment.counted.size >= assessment.requirement.times }

  @assessments.all(assessment => assessment.is_met())
}

test "a skill needs all of its requirements, and the student needs every skill" {
  day_judged = Date.of(2024, 3, 10) else panic("that's a date")
  parking = Requirement { skill: "parking", conditions: [], times: 1, within_days: 0 }
  merging = Requirement { ..parking, skill: "merging" }
  parked = Lesson { line: 2, date: day_judged, skill: "parking", conditions: [], outcome: :alone }
  lessons = [parked, Lesson { ..parked, line: 3, skill: "merging" }]
  skills = Set.of(lessons.map(lesson => lesson.skill))
  course = Syllabus { requirements: [parking, merging], skills, condition_kinds: [] }
  expect judge(course, lessons, day_judged).is_ready()

  merging_twice = Requirement { ..merging, times: 2 }
  stricter = Syllabus { ..course, requirements: [merging, parking, merging_twice] }
  verdict = judge(stricter, lessons, day_judged)
  expect verdict.skills() == ["merging", "parking"]
  expect verdict.is_ready_in("parking")
  expect not verdict.is_ready_in("merging") and not verdict.is_ready()
}
