// Decides which lessons count toward a requirement.
import time { Date }
import ./records { Lesson, Outcome, Requirement }

// Why a lesson in the required skill doesn't count.
pub type Reason =
  | after_day_judged
  | expired
  | failed
  | prompted
  | other_conditions
  | not_after_failure(Date)
  | prompted_that_day
  | day_already_counted

pub data SetAside { lesson: Lesson, reason: Reason }

pub data Assessment { requirement: Requirement, counted: List<Lesson>, set_aside: List<SetAside> }

pub fn Assessment.is_met(self) -> Bool { @counted.size >= @requirement.times }

// Returns the latest day, up to `day_judged`, on which the skill was prompted in the requirement's
// conditions after the last day that counts. It's none for a requirement that isn't met.
pub fn Assessment.help_since_shown(self, day_judged: Date) -> Date? {
  claim if result is some(day) {
    @counted.size >= @requirement.times and any entry in @set_aside {
      entry.lesson.date == day and is_help_after(entry.lesson, @counted, @requirement, day_judged)
    }
  }

  claim every entry in @set_aside {
    if @counted.size >= @requirement.times
        and is_help_after(entry.lesson, @counted, @requirement, day_judged) {
      result is some(day) and entry.lesson.date <= day
    }
  }

  if not @is_met() { return none }

  last_shown = @counted.map(lesson => lesson.date).max() else panic("it's met, so some day counts")
  @set_aside
    .filter_map(entry => {
      lesson = entry.lesson
      is_recent_help = lesson.outcome == :prompted and last_shown < lesson.date <= day_judged
      if is_recent_help and fits(lesson, @requirement) { lesson.date } else { none }
    })
    .max()
}

spec fn is_help_after(
  lesson: Lesson,
  counted: [Lesson],
  requirement: Requirement,
  day_judged: Date,
) -> Bool {
  lesson.outcome == :prompted
    and lesson.date <= day_judged
    and (every condition in requirement.conditions { lesson.conditions.has(condition) })
    and every shown in counted { shown.date < lesson.date }
}

fn fits(lesson: Lesson, requirement: Requirement) -> Bool {
  requirement.conditions.all(condition => lesson.conditions.has(condition))
}

// The report's claims use this in place of `is_met`, so that one slip can't change both.
pub spec fn falls_short(assessment: Assessment) -> Bool {
  assessment.counted.size < assessment.requirement.times
}

// The rule, in the words of SPEC.md and NOTES.md. It shares no code with `assess`.
pub spec fn demonstrates(
  lesson: Lesson,
  requirement: Requirement,
  lessons: [Lesson],
  day_judged: Date,
) -> Bool {
  lesson.skill == requirement.skill
    and lesson.outcome == :alone
    and 0 <= time.days_between(lesson.date, day_judged) <= requirement.within_days
    and (every condition in requirement.conditions { lesson.conditions.has(condition) })
    and every other in lessons { other.date > day_judged or not undoes(other, lesson) }
}

// A failure undoes the successes up to and including its day, and a prompt only those of its day.
pub spec fn undoes(other: Lesson, success: Lesson) -> Bool {
  other.skill == success.skill and match other.outcome {
    :alone => false
    :prompted => other.date == success.date
    :failed => other.date >= success.date
  }
}

// What has to be so for the report to give a reason. `counted` is the lessons that do count.
pub spec fn is_true_reason(
  reason: Reason,
  lesson: Lesson,
  requirement: Requirement,
  lessons: [Lesson],
  counted: [Lesson],
  day_judged: Date,
) -> Bool {
  match reason {
    :after_day_judged => lesson.date > day_judged
    :expired => time.days_between(lesson.date, day_judged) > requirement.within_days
    :failed => lesson.outcome == :failed
    :prompted => lesson.outcome == :prompted
    :other_conditions => any condition in requirement.conditions {
      not lesson.conditions.has(condition)
    }
    :not_after_failure(day) =>
      lesson.date <= day <= day_judged and is_recorded(lessons, lesson.skill, :failed, day)
    :prompted_that_day => is_recorded(lessons, lesson.skill, :prompted, lesson.date)
    :day_already_counted => any cited in counted { cited.date == lesson.date }
  }
}

pub spec fn is_recorded(lessons: [Lesson], skill: Text, outcome: Outcome, day: Date) -> Bool {
  any lesson in lessons {
    lesson.skill == skill and lesson.outcome == outcome and lesson.date == day
  }
}

// What went wrong in one skill, whatever the conditions were. A failure after `day_judged` is left
// out, and a later prompt does no harm, as it only affects its own day.
type Setbacks { last_failure: Date?, prompted_days: Set<Date> }

fn find_setbacks(lessons: [Lesson], skill: Str, day_judged: Date) -> Setbacks {
  claim every day: Date {
    result.prompted_days.has(day) == any lesson in lessons {
      lesson.skill == skill and lesson.outcome == :prompted and lesson.date == day
    }
  }

  claim every lesson in lessons {
    if lesson.skill == skill and lesson.outcome == :failed and lesson.date <= day_judged {
      result.last_failure is some(day) and lesson.date <= day
    }
  }

  claim if result.last_failure is some(day) {
    day <= day_judged and any lesson in lessons {
      lesson.skill == skill and lesson.outcome == :failed and lesson.date == day
    }
  }

  failures = lessons.filter(
    lesson => lesson.skill == skill and lesson.outcome == :failed and lesson.date <= day_judged
  )
  prompts = lessons.filter(lesson => lesson.skill == skill and lesson.outcome == :prompted)
  Setbacks {
    last_failure: failures.map(lesson => lesson.date).max(),
    prompted_days: Set.of(prompts.map(lesson => lesson.date)),
  }
}

fn objection(
  lesson: Lesson,
  requirement: Requirement,
  setbacks: Setbacks,
  day_judged: Date,
) -> Reason? {
  age = time.days_between(lesson.date, day_judged)
  if age < 0 { return :after_day_judged }
  if age > requirement.within_days { return :expired }

  match lesson.outcome {
    :failed => return :failed
    :prompted => return :prompted
    :alone => {}
  }

  if not fits(lesson, requirement) { return :other_conditions }
  if setbacks.last_failure is some(day) and lesson.date <= day { return :not_after_failure(day) }
  if setbacks.prompted_days.has(lesson.date) { return :prompted_that_day }

  none
}

// Sorts the lessons in the required skill into those that count and those that don't.
pub fn assess(requirement: Requirement, lessons: [Lesson], day_judged: Date) -> Assessment {
  claim result.requirement == requirement

  // Only real demonstrations count, and no day counts twice.
  claim every lesson in result.counted {
    lessons.has(lesson) and demonstrates(lesson, requirement, lessons, day_judged)
  }

  claim result.counted.all_distinct(lesson => lesson.date)

  // No day with a demonstration is missed.
  claim every lesson in lessons {
    if demonstrates(lesson, requirement, lessons, day_judged) {
      any cited in result.counted { cited.date == lesson.date }
    }
  }

  // Just the lessons in the skill are cited: none is left out, made up or cited twice.
  claim every lesson: Lesson {
    result.counted.count(cited => cited == lesson)
        + result.set_aside.count(entry => entry.lesson == lesson)
      == if lesson.skill == requirement.skill { lessons.count(given => given == lesson) } else { 0 }
  }

  // Each lesson that doesn't count comes with a reason that's true.
  claim every entry in result.set_aside {
    is_true_reason(entry.reason, entry.lesson, requirement, lessons, result.counted, day_judged)
  }

  setbacks = find_setbacks(lessons, requirement.skill, day_judged)
  var counted = List<Lesson>(), set_aside = List<SetAside>(), counted_days = Set<Date>()
  for at, lesson in lessons {
    // The set holds just the days that are counted, so none counts twice.
    invariant every day: Date {
      counted_days.has(day) == any cited in counted { cited.date == day }
    }

    // And no demonstration so far is on a day that it lacks.
    invariant every earlier in lessons[..at] {
      if demonstrates(earlier, requirement, lessons, day_judged) { counted_days.has(earlier.date) }
    }

    if lesson.skill != requirement.skill { continue }

    if objection(lesson, requirement, setbacks, day_judged) is some(reason) {
      set_aside.push(SetAside { lesson, reason })
    } else if counted_days.has(lesson.date) {
      set_aside.push(SetAside { lesson, reason: :day_already_counted })
    } else {
      counted_days.add(lesson.date)
      counted.push(lesson)
    }
  }

  Assessment { requirement, counted, set_aside }
}
