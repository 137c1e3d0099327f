// What must never happen to a student's standing when the records change, or time goes by.
import time { Date }
import ./logbook
import ./records { Condition, Lesson, Requirement }
import ./rules { assess, demonstrates }
import ./sheet { Row }
import ./syllabus { Syllabus }
import ./verdict { judge }

// In terms of the files' own cells: a row only counts if it says "alone", and repeats every
// condition that the requirement's row asks for.
pub proof fn only_matching_rows_count(
  need: Row,
  drive: Row,
  kinds: [Text],
  requirement: Requirement,
  lesson: Lesson,
  lessons: [Lesson],
  day_judged: Date,
) {
  require syllabus.states(need, kinds, requirement), logbook.records(drive, kinds, lesson)
  require assess(requirement, lessons, day_judged).counted.has(lesson)

  claim drive.cells.get("outcome") == "alone"
    and drive.cells.get("skill") == need.cells.get("skill")
  claim every kind in kinds {
    if need.cells.get(kind) is some(wanted) and wanted != "" and wanted != "any" {
      drive.cells.get(kind) == wanted
    }
  } by {
    prove if need.cells.get(kind) is some(wanted) and wanted != "" and wanted != "any" {
      lesson.conditions.has(Condition { kind, value: wanted })
    }
  }
}

// Adding prompted successes and failures, in any number and order, never raises a count.
pub proof fn help_never_adds(
  requirement: Requirement,
  before: [Lesson],
  after: [Lesson],
  day_judged: Date,
) {
  require every lesson in before { after.has(lesson) }
  require every lesson in after { before.has(lesson) or lesson.outcome != :alone }

  claim assess(requirement, after, day_judged).counted.size
    <= assess(requirement, before, day_judged).counted.size

  no_new_day(requirement, before, day_judged, after, day_judged)
}

spec fn repeats(again: Lesson, original: Lesson) -> Bool {
  again.date == original.date
    and again.skill == original.skill
    and every condition in again.conditions { original.conditions.has(condition) }
}

// Nor does entering records again, even with other outcomes or with conditions left out.
pub proof fn duplicates_never_add(
  requirement: Requirement,
  before: [Lesson],
  after: [Lesson],
  day_judged: Date,
) {
  require every lesson in before { after.has(lesson) }
  require every lesson in after {
    any original in before { repeats(lesson, original) }
  }

  claim assess(requirement, after, day_judged).counted.size
    <= assess(requirement, before, day_judged).counted.size

  no_new_day(requirement, before, day_judged, after, day_judged)
}

// Nor does waiting without another lesson.
pub proof fn waiting_never_adds(
  requirement: Requirement,
  lessons: [Lesson],
  day_judged: Date,
  later: Date,
) {
  require day_judged <= later, every lesson in lessons { lesson.date <= day_judged }

  claim assess(requirement, lessons, later).counted.size
    <= assess(requirement, lessons, day_judged).counted.size

  no_new_day(requirement, lessons, day_judged, lessons, later)
}

// Each lesson up to `day_judged` is among the others too, though perhaps on another line.
spec fn keeps_the_past(lessons: [Lesson], others: [Lesson], day_judged: Date) -> Bool {
  every lesson in lessons {
    lesson.date > day_judged or any other in others {
      other.date == lesson.date
        and other.skill == lesson.skill
        and other.conditions == lesson.conditions
        and other.outcome == lesson.outcome
    }
  }
}

// Lessons after the day judged neither raise nor lower a count, however they went, and wherever
// they are in the file.
pub proof fn later_lessons_change_no_count(
  requirement: Requirement,
  before: [Lesson],
  after: [Lesson],
  day_judged: Date,
) {
  require keeps_the_past(before, after, day_judged), keeps_the_past(after, before, day_judged)

  claim assess(requirement, after, day_judged).counted.size
    == assess(requirement, before, day_judged).counted.size

  no_new_day(requirement, before, day_judged, after, day_judged)
  no_new_day(requirement, after, day_judged, before, day_judged)
}

// So they never change that day's verdict, on the student or on any skill.
pub proof fn later_lessons_change_no_verdict(
  course: Syllabus,
  before: [Lesson],
  after: [Lesson],
  day_judged: Date,
  skill: Text,
) {
  require keeps_the_past(before, after, day_judged), keeps_the_past(after, before, day_judged)

  spec at_the_time = judge(course, before, day_judged)
  spec looking_back = judge(course, after, day_judged)
  claim looking_back.is_ready() == at_the_time.is_ready()
  claim looking_back.is_ready_in(skill) == at_the_time.is_ready_in(skill)

  prove every at in 0..course.requirements.size {
    looking_back.assessments[at].counted.size == at_the_time.assessments[at].counted.size
  } by {
    later_lessons_change_no_count(course.requirements[at], before, after, day_judged)
  }
}

// A count can only rise if some day has a demonstration that didn't have one before.
proof fn no_new_day(
  requirement: Requirement,
  before: [Lesson],
  day_judged: Date,
  after: [Lesson],
  later: Date,
) {
  require every lesson in after {
    if demonstrates(lesson, requirement, after, later) {
      any original in before {
        original.date == lesson.date and demonstrates(original, requirement, before, day_judged)
      }
    }
  }

  claim assess(requirement, after, later).counted.size
    <= assess(requirement, before, day_judged).counted.size

  pigeonhole(
    assess(requirement, after, later).counted,
    lesson => lesson.date,
    assess(requirement, before, day_judged).counted.map(lesson => lesson.date),
  )
}
