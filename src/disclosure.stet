// What the report must never hide: a lesson, a failure, or help that was needed since the last
// success. Nor may it call a lesson old or later, or warn of help, without cause.
import time { Date }
import ./plan { Plan }
import ./records { Lesson, Requirement }
import ./report { report_lines }
import ./report/citations { cite }
import ./rules { assess, demonstrates }
import ./syllabus { Syllabus }
import ./verdict { judge }

// No lesson can hide under a requirement, and above all no failure.
pub proof fn nothing_is_hidden(requirement: Requirement, lessons: [Lesson], day_judged: Date) {
  spec cited = cite(assess(requirement, lessons, day_judged))

  // Each lesson in the skill is cited exactly once, and no other is.
  claim every lesson: Lesson {
    cited.rows.count(row => row.lesson == lesson)
        + cited.too_old.count(listed => listed == lesson)
        + cited.later.count(listed => listed == lesson)
      == if lesson.skill == requirement.skill { lessons.count(given => given == lesson) } else { 0 }
  }

  // Each failure has a row, whatever its date and conditions.
  claim every lesson in lessons {
    if lesson.skill == requirement.skill and lesson.outcome == :failed {
      any row in cited.rows { row.lesson == lesson }
    }
  }

  // Only a lesson that's outside this requirement's own window goes without one, and it's in the
  // list for its side of the window.
  claim every lesson in cited.too_old {
    time.days_between(lesson.date, day_judged) > requirement.within_days
  }

  claim every lesson in cited.later { lesson.date > day_judged }
}

// Nor can a failure hide by having no requirement. It has a row under one, or a line of its own.
pub proof fn every_failure_is_shown(
  course: Syllabus,
  lessons: [Lesson],
  day_judged: Date,
  planned: Plan?,
  failure: Lesson,
) {
  require lessons.has(failure), failure.outcome == :failed, course.skills.has(failure.skill)

  spec verdict = judge(course, lessons, day_judged)
  spec own_line = "  {failure.skill} failed on {failure.date} (line {failure.line})"
  spec judged = verdict.assessments.find_where(each => each.requirement.skill == failure.skill)
  claim if judged is some(at) {
    any row in cite(verdict.assessments[at]).rows { row.lesson == failure }
  }

  claim if judged is none { report_lines(verdict, planned).has(own_line) }

  if judged is some(at) {
    nothing_is_hidden(course.requirements[at], lessons, day_judged)
  } else {
    prove verdict.not_required.failures.has(failure)
  }
}

// With no lesson after the day judged, nothing is counted, listed or remarked on as later.
pub proof fn only_later_lessons_look_back(
  course: Syllabus,
  requirement: Requirement,
  lessons: [Lesson],
  day_judged: Date,
) {
  require every lesson in lessons { lesson.date <= day_judged }

  spec assessment = assess(requirement, lessons, day_judged)
  claim judge(course, lessons, day_judged).later_lessons == 0
  claim cite(assessment).later.size == 0
  claim every entry in assessment.set_aside { entry.reason != :after_day_judged }
}

// She needed help in the requirement's skill and conditions, and hasn't shown it alone since.
spec fn is_unanswered_help(
  lesson: Lesson,
  requirement: Requirement,
  lessons: [Lesson],
  day_judged: Date,
) -> Bool {
  lesson.skill == requirement.skill
    and lesson.outcome == :prompted
    and lesson.date <= day_judged
    and (every condition in requirement.conditions { lesson.conditions.has(condition) })
    and every other in lessons {
      other.date < lesson.date or not demonstrates(other, requirement, lessons, day_judged)
    }
}

// A met requirement never hides such help, and the latest is given. Nothing else is warned of.
pub proof fn help_is_never_hidden(requirement: Requirement, lessons: [Lesson], day_judged: Date) {
  spec assessment = assess(requirement, lessons, day_judged)
  spec is_met = assessment.counted.size >= requirement.times
  spec warned = assessment.help_since_shown(day_judged)
  claim every lesson in lessons {
    if is_met and is_unanswered_help(lesson, requirement, lessons, day_judged) {
      warned is some(day) and lesson.date <= day
    }
  }

  claim if warned is some(day) {
    is_met and any lesson in lessons {
      lesson.date == day and is_unanswered_help(lesson, requirement, lessons, day_judged)
    }
  }
}
