// Looks ahead for one requirement: how long its evidence lasts, and what a test day still needs.
import time { Date }
import ./records { Lesson, Requirement }
import ./rules { Assessment, assess, demonstrates }

pub const last_date = Date { year: 9999, month: 12, day: 31 }

pub type Prospect = lasts | needs_lessons | out_of_reach

pub data Outlook {
  requirement: Requirement,
  met_until: Date?,  // This is none if the requirement isn't met on the day judged.
  missing: Size,
  usable: List<Date>,
}

pub fn Outlook.prospect(self) -> Prospect {
  if @missing == 0 {
    :lasts
  } else if @missing <= @usable.size {
    :needs_lessons
  } else {
    :out_of_reach
  }
}

pub spec fn ascends(days: [Date]) -> Bool {
  every later in 0..days.size {
    every earlier in 0..later { days[earlier] < days[later] }
  }
}

// Where a requirement stands on the day judged. It's the same for any test day, so many can be
// tried cheaply.
pub type Standing {
  requirement: Requirement,
  counted_days: List<Date>,  // The days that count on the day judged, in order.
  open_days: [Date],         // The lesson days on which a success would be a new day, in order.
}

// `assessment` is for the day judged, and `lesson_days` are in order, from that day on.
pub fn Standing.new(assessment: Assessment, day_judged: Date, lesson_days: [Date]) -> Standing {
  claim result.requirement == assessment.requirement
  claim result.counted_days.size == assessment.counted.size
  claim every day: Date {
    result.counted_days.has(day) == any lesson in assessment.counted { lesson.date == day }
  }

  spec is_spent = (any lesson in assessment.counted { lesson.date == day_judged })
    or any entry in assessment.set_aside {
      entry.lesson.date == day_judged and entry.lesson.outcome != :alone
    }

  claim if ascends(lesson_days) and (every day in lesson_days { day >= day_judged }) {
    ascends(result.open_days) and every day: Date {
      result.open_days.has(day) == (lesson_days.has(day) and not (day == day_judged and is_spent))
    }
  }

  claim if assessment.counted.all_distinct(lesson => lesson.date) { ascends(result.counted_days) }

  counted_days = assessment.counted.map(lesson => lesson.date).sorted()
  is_day_judged_spent = counted_days.has(day_judged)
    or assessment.set_aside.any(
      entry => entry.lesson.date == day_judged and entry.lesson.outcome != :alone
    )

  Standing {
    requirement: assessment.requirement,
    counted_days,
    open_days: if is_day_judged_spent and lesson_days.first() == day_judged {
      lesson_days[1..]
    } else {
      lesson_days
    },
  }
}

pub fn Standing.outlook(self, test_day: Date) -> Outlook {
  Outlook {
    requirement: @requirement,
    met_until: @met_until(),
    missing: @missing(test_day),
    usable: @usable(test_day),
  }
}

pub fn Standing.is_in_reach(self, test_day: Date) -> Bool {
  @missing(test_day) <= @usable(test_day).size
}

// The requirement stays met for as long as the oldest of its latest `times` days counts.
fn Standing.met_until(self) -> Date? {
  oldest_needed = try @counted_days.get(@counted_days.size - @requirement.times)
  oldest_needed.plus_days(@requirement.within_days) else last_date
}

fn Standing.missing(self, test_day: Date) -> Size {
  max(@requirement.times - in_window(@counted_days, test_day, @requirement.within_days).size, 0)
}

fn Standing.usable(self, test_day: Date) -> [Date] {
  in_window(@open_days, test_day, @requirement.within_days)
}

// Returns those of the ordered `days` that have come by the test day, and aren't too old then.
fn in_window(days: [Date], test_day: Date, within_days: Size) -> [Date] {
  claim if ascends(days) {
    ascends(result) and every day: Date {
      result.has(day) == (days.has(day) and 0 <= time.days_between(day, test_day) <= within_days)
    }
  }

  // If all of them have come, only the oldest are left out.
  claim if ascends(days) and (every day in days { day <= test_day }) {
    every at, day in days {
      (time.days_between(day, test_day) <= within_days) == (at >= days.size - result.size)
    }
  }

  past = days[..days.partition_point(day => day <= test_day)]
  oldest = test_day.plus_days(-within_days) else return past
  past[past.partition_point(day => day < oldest)..]
}

// The missing days are what the report would find missing on the test day, with no new records.
pub proof fn missing_is_exact(
  requirement: Requirement,
  lessons: [Lesson],
  day_judged: Date,
  lesson_days: [Date],
  test_day: Date,
) {
  require day_judged <= test_day, every lesson in lessons { lesson.date <= day_judged }

  spec standing = Standing(assess(requirement, lessons, day_judged), day_judged, lesson_days)
  spec counted = assess(requirement, lessons, test_day).counted
  claim standing.outlook(test_day).missing == max(requirement.times - counted.size, 0)

  spec kept = in_window(standing.counted_days, test_day, requirement.within_days)
  prove every lesson in lessons {
    demonstrates(lesson, requirement, lessons, test_day)
      == (demonstrates(lesson, requirement, lessons, day_judged)
        and time.days_between(lesson.date, test_day) <= requirement.within_days)
  }

  pigeonhole(counted, lesson => lesson.date, kept)
  pigeonhole(kept, day => day, counted.map(lesson => lesson.date))
}

// From the day judged on, the report would say Met just if `met_until` hasn't passed.
pub proof fn met_until_is_exact(
  requirement: Requirement,
  lessons: [Lesson],
  day_judged: Date,
  lesson_days: [Date],
  later: Date,
) {
  require day_judged <= later, every lesson in lessons { lesson.date <= day_judged }

  spec standing = Standing(assess(requirement, lessons, day_judged), day_judged, lesson_days)
  claim (standing.met_until() is some(last) and later <= last)
    == (assess(requirement, lessons, later).counted.size >= requirement.times)
  claim (standing.met_until() is none)
    == (assess(requirement, lessons, day_judged).counted.size < requirement.times)

  missing_is_exact(requirement, lessons, day_judged, lesson_days, later)
  prove every day in standing.counted_days { day <= later }
  spec kept = in_window(standing.counted_days, later, requirement.within_days)
  prove (kept.size >= requirement.times)
    == (standing.counted_days.get(standing.counted_days.size - requirement.times) is some(oldest)
      and time.days_between(oldest, later) <= requirement.within_days)
}

// The day is in the window on the test day, and has no prompt, no failure and no success that fits.
pub spec fn is_open(
  day: Date,
  requirement: Requirement,
  lessons: [Lesson],
  test_day: Date,
) -> Bool {
  0 <= time.days_between(day, test_day) <= requirement.within_days and every lesson in lessons {
    if lesson.skill == requirement.skill and lesson.date == day {
      lesson.outcome == :alone
        and any condition in requirement.conditions { not lesson.conditions.has(condition) }
    }
  }
}

// The usable days are just the lesson days that are open, each once and in order.
pub proof fn usable_is_exact(
  requirement: Requirement,
  lessons: [Lesson],
  day_judged: Date,
  lesson_days: [Date],
  test_day: Date,
) {
  require every lesson in lessons { lesson.date <= day_judged }
  require ascends(lesson_days), every day in lesson_days { day >= day_judged }

  spec standing = Standing(assess(requirement, lessons, day_judged), day_judged, lesson_days)
  spec usable = standing.outlook(test_day).usable
  claim ascends(usable)
  claim every day: Date {
    usable.has(day) == (lesson_days.has(day) and is_open(day, requirement, lessons, test_day))
  }

  if assess(requirement, lessons, day_judged) returns assessment {
    prove every lesson in lessons {
      if lesson.skill == requirement.skill and lesson.outcome != :alone {
        any entry in assessment.set_aside { entry.lesson == lesson }
      }
    }

    prove every entry in assessment.set_aside {
      entry.lesson.skill == requirement.skill and lessons.has(entry.lesson)
    }
  }
}
