// Why a plan can be relied on. plan.stet proves that its outlooks are exact, and these lemmas
// compare such an outlook with the count on the test day. By then, the records have grown from
// `lessons` to `after`.
import time { Date }
import ./booking { Booking }
import ./outlook { Outlook }
import ./plan { is_exact }
import ./records { Lesson, Requirement }
import ./rules { assess, demonstrates }

spec fn is_success(lesson: Lesson, requirement: Requirement) -> Bool {
  lesson.skill == requirement.skill
    and lesson.outcome == :alone
    and every condition in requirement.conditions { lesson.conditions.has(condition) }
}

// Successes alone, in the required conditions, on any N of the usable days are enough.
pub proof fn following_it_is_enough(
  ahead: Outlook,
  lessons: [Lesson],
  day_judged: Date,
  booked: Booking,
  added: [Lesson],
  after: [Lesson],
) {
  require is_exact(ahead, lessons, day_judged, booked),
    every lesson in lessons { lesson.date <= day_judged }
  require added.size >= ahead.missing, added.all_distinct(lesson => lesson.date)
  require every lesson in added {
    ahead.usable.has(lesson.date) and is_success(lesson, ahead.requirement)
  }

  require every lesson in lessons + added { after.has(lesson) }

  // There may be any other lessons too, short of a prompt or a failure in this skill.
  require every lesson in after {
    lessons.has(lesson) or lesson.outcome == :alone or lesson.skill != ahead.requirement.skill
  }

  spec requirement = ahead.requirement
  claim assess(requirement, after, booked.test_day).counted.size >= requirement.times

  spec earlier = assess(requirement, lessons, booked.test_day)
  if assess(requirement, after, booked.test_day) returns later {
    prove every lesson in added {
      after.has(lesson) and demonstrates(lesson, requirement, after, booked.test_day)
    }

    prove every lesson in earlier.counted {
      after.has(lesson) and demonstrates(lesson, requirement, after, booked.test_day)
    }

    prove every lesson in earlier.counted {
      every other in added { other.date != lesson.date }
    }

    pigeonhole(
      earlier.counted + added,
      lesson => lesson.date,
      later.counted.map(lesson => lesson.date),
    )
  }
}

// Fewer than N days are never enough, whichever they are and whatever happens on them.
pub proof fn fewer_days_never_do(
  ahead: Outlook,
  lessons: [Lesson],
  day_judged: Date,
  booked: Booking,
  days: [Date],
  after: [Lesson],
) {
  require is_exact(ahead, lessons, day_judged, booked), days.size < ahead.missing
  require every lesson in lessons { after.has(lesson) }
  require every lesson in after { lessons.has(lesson) or days.has(lesson.date) }

  claim assess(ahead.requirement, after, booked.test_day).counted.size < ahead.requirement.times

  only_new_days_add(ahead.requirement, lessons, booked.test_day, days, after)
}

// If it's out of reach, nothing that happens on the student's lesson days can meet it.
pub proof fn out_of_reach_is_final(
  ahead: Outlook,
  lessons: [Lesson],
  day_judged: Date,
  booked: Booking,
  after: [Lesson],
) {
  require is_exact(ahead, lessons, day_judged, booked), ahead.prospect() == :out_of_reach
  require every lesson in lessons { after.has(lesson) }
  require every lesson in after {
    lessons.has(lesson) or (lesson.date >= day_judged and booked.has_lesson_on(lesson.date))
  }

  claim assess(ahead.requirement, after, booked.test_day).counted.size < ahead.requirement.times

  only_new_days_add(ahead.requirement, lessons, booked.test_day, ahead.usable, after)
}

// It lasts exactly when no more lessons are needed.
pub proof fn lasts_needs_no_more(
  ahead: Outlook,
  lessons: [Lesson],
  day_judged: Date,
  booked: Booking,
) {
  require is_exact(ahead, lessons, day_judged, booked)

  claim (ahead.prospect() == :lasts)
    == (assess(ahead.requirement, lessons, booked.test_day).counted.size >= ahead.requirement.times)
}

// If all the new demonstrations are on `days`, a count can rise by at most one for each of them.
proof fn only_new_days_add(
  requirement: Requirement,
  lessons: [Lesson],
  test_day: Date,
  days: [Date],
  after: [Lesson],
) {
  require every lesson in after {
    if demonstrates(lesson, requirement, after, test_day) {
      days.has(lesson.date) or any original in lessons {
        original.date == lesson.date and demonstrates(original, requirement, lessons, test_day)
      }
    }
  }

  spec kept = assess(requirement, lessons, test_day).counted
  spec counted = assess(requirement, after, test_day).counted
  claim counted.size <= kept.size + days.size

  pigeonhole(counted, lesson => lesson.date, kept.map(lesson => lesson.date) + days)
}
