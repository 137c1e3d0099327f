// Adds the requirements' outlooks up into a plan for a booked test.
import time { Date }
import ./booking { Booking }
import ./outlook { Outlook, Prospect, Standing }
import ./verdict { Verdict }

pub data Plan {
  test_day: Date,
  outlooks: List<Outlook>,
  next_test: Date?,  // This is only looked for if the test is out of reach.
}

pub fn make(verdict: Verdict, booked: Booking) -> Plan {
  today = verdict.today
  horizon = today.plus_days(booking.max_days_ahead) else outlook.last_date
  lesson_days = booked.lesson_days(today, horizon)
  standings = verdict.assessments.map(assessment => Standing(assessment, today, lesson_days))

  test_day = booked.test_day
  Plan {
    test_day,
    outlooks: standings.map(standing => standing.outlook(test_day)),
    next_test: if is_in_reach(standings, test_day) {
      none
    } else {
      first_in_reach(standings, test_day, horizon)
    },
  }
}

fn is_in_reach(standings: [Standing], test_day: Date) -> Bool {
  standings.all(standing => standing.is_in_reach(test_day))
}

// A later day can be worse, as evidence and lesson days leave the window, so each one is tried.
fn first_in_reach(standings: [Standing], first: Date, last: Date) -> Date? {
  first.through(last).first_where(day => is_in_reach(standings, day))
}

pub fn Plan.prospect(self) -> Prospect {
  if @outlooks.any(each => each.prospect() == :out_of_reach) { return :out_of_reach }
  if @outlooks.all(each => each.prospect() == :lasts) { :lasts } else { :needs_lessons }
}

// Returns none if the student isn't ready today.
pub fn Plan.ready_until(self) -> Date? {
  if @outlooks.any(each => each.met_until is none) { return none }

  @outlooks.filter_map(each => each.met_until).min()
}
