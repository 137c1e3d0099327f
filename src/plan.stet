// Adds the requirements' outlooks up into a plan for a booked test.
import time { Date }
import ./booking { Booking }
import ./outlook { Outlook, Prospect, Standing }
import ./records { Lesson }
import ./rules { assess }
import ./syllabus { Syllabus }
import ./verdict { Verdict, judge }

pub data Plan {
  test_day: Date,
  outlooks: List<Outlook>,
  next_test: Date?,  // This is only looked for if the test is out of reach.
}

pub fn make(verdict: Verdict, booked: Booking) -> Plan {
  claim result.test_day == booked.test_day and result.outlooks.size == verdict.assessments.size

  day_judged = verdict.day_judged
  horizon = day_judged.plus_days(booking.max_days_ahead) else outlook.last_date
  lesson_days = booked.lesson_days(day_judged, horizon)
  standings = verdict.assessments.map(assessment => Standing(assessment, day_judged, lesson_days))

  test_day = booked.test_day
  Plan {
    test_day,
    outlooks: standings.map(standing => standing.outlook(test_day)),
    next_test: if is_in_reach(standings, test_day) {
      none
    } else {
      first_in_reach(standings, test_day, horizon)
    },
  }
}

fn is_in_reach(standings: [Standing], test_day: Date) -> Bool {
  standings.all(standing => standing.is_in_reach(test_day))
}

// A later day can be worse, as evidence and lesson days leave the window, so each one is tried.
fn first_in_reach(standings: [Standing], first: Date, last: Date) -> Date? {
  claim if result is some(found) { first <= found <= last and is_in_reach(standings, found) }
  claim every day: Date {
    if first <= day <= last and is_in_reach(standings, day) {
      result is some(found) and found <= day
    }
  }

  first.through(last).first_where(day => is_in_reach(standings, day))
}

pub fn Plan.prospect(self) -> Prospect {
  claim (result == :lasts) == every each in @outlooks { each.missing == 0 }
  claim (result == :out_of_reach) == any each in @outlooks { each.usable.size < each.missing }

  if @outlooks.any(each => each.prospect() == :out_of_reach) { return :out_of_reach }
  if @outlooks.all(each => each.prospect() == :lasts) { :lasts } else { :needs_lessons }
}

// Returns none if the student isn't ready on the day judged.
pub fn Plan.ready_until(self) -> Date? {
  claim (result is none)
    == (@outlooks.size == 0 or any each in @outlooks { each.met_until is none })
  claim if result is some(day) {
    (any each in @outlooks { each.met_until == day })
      and every each in @outlooks { each.met_until is some(last) and day <= last }
  }

  if @outlooks.any(each => each.met_until is none) { return none }

  @outlooks.filter_map(each => each.met_until).min()
}

// The outlook has the right missing and usable days, going by the records and the booking alone.
pub spec fn is_exact(ahead: Outlook, lessons: [Lesson], day_judged: Date, booked: Booking) -> Bool {
  assess(ahead.requirement, lessons, booked.test_day) returns _
    and ahead.missing == max(
      ahead.requirement.times - assess(ahead.requirement, lessons, booked.test_day).counted.size,
      0,
    )
    and outlook.ascends(ahead.usable)
    and every day: Date {
      ahead.usable.has(day)
        == (day >= day_judged
          and booked.has_lesson_on(day)
          and outlook.is_open(day, ahead.requirement, lessons, booked.test_day))
    }
}

// Each requirement has its own outlook, in the file's order.
pub proof fn outlooks_are_exact(
  course: Syllabus,
  lessons: [Lesson],
  day_judged: Date,
  booked: Booking,
  at: Size,
) {
  require at < course.requirements.size, every lesson in lessons { lesson.date <= day_judged }
  require 0 <= time.days_between(day_judged, booked.test_day) <= 365

  spec requirement = course.requirements[at]
  spec ahead = make(judge(course, lessons, day_judged), booked).outlooks[at]
  claim ahead.requirement == requirement
  claim if assess(requirement, lessons, booked.test_day) returns _ {
    is_exact(ahead, lessons, day_judged, booked)
  }

  spec lesson_days =
    booked.lesson_days(day_judged, day_judged.plus_days(365) else outlook.last_date)
  outlook.usable_is_exact(requirement, lessons, day_judged, lesson_days, booked.test_day)
  outlook.missing_is_exact(requirement, lessons, day_judged, lesson_days, booked.test_day)
}

// With no new records, a requirement is met just from the day judged to its `met_until`.
pub proof fn met_until_is_the_last_day(
  course: Syllabus,
  lessons: [Lesson],
  day_judged: Date,
  booked: Booking,
  at: Size,
  later: Date,
) {
  require at < course.requirements.size,
    day_judged <= later,
    every lesson in lessons { lesson.date <= day_judged }

  spec requirement = course.requirements[at]
  spec until = make(judge(course, lessons, day_judged), booked).outlooks[at].met_until
  claim (until is none)
    == (assess(requirement, lessons, day_judged).counted.size < requirement.times)
  claim (until is some(last) and later <= last)
    == (assess(requirement, lessons, later).counted.size >= requirement.times)

  spec lesson_days =
    booked.lesson_days(day_judged, day_judged.plus_days(365) else outlook.last_date)
  outlook.met_until_is_exact(requirement, lessons, day_judged, lesson_days, later)
}

// The next possible test is the first later day whose own plan wouldn't be out of reach.
pub proof fn next_test_is_the_first(verdict: Verdict, booked: Booking, moved: Booking) {
  require moved.weekdays == booked.weekdays

  spec planned = make(verdict, booked)
  spec is_in_range = booked.test_day < moved.test_day
    and time.days_between(verdict.day_judged, moved.test_day) <= 365
  spec would_do = is_in_range and make(verdict, moved).prospect() != :out_of_reach
  claim if planned.next_test == moved.test_day { would_do }
  claim if planned.prospect() == :out_of_reach and would_do {
    planned.next_test is some(day) and day <= moved.test_day
  }
}
