// Looks ahead for one requirement: how long its evidence lasts, and what a test day still needs.
import time { Date }
import ./records { Requirement }
import ./rules { Assessment }

pub const last_date = Date { year: 9999, month: 12, day: 31 }

pub type Prospect = lasts | needs_lessons | out_of_reach

pub data Outlook {
  requirement: Requirement,
  met_until: Date?,  // This is none if the requirement isn't met today.
  missing: Size,
  usable: List<Date>,
}

pub fn Outlook.prospect(self) -> Prospect {
  if @missing == 0 {
    :lasts
  } else if @missing <= @usable.size {
    :needs_lessons
  } else {
    :out_of_reach
  }
}

// Where a requirement stands today. It's the same for any test day, so many can be tried cheaply.
pub type Standing {
  requirement: Requirement,
  counted_days: List<Date>,  // The days that count today, in order.
  open_days: [Date],         // The lesson days on which a success would be a new day, in order.
}

// `assessment` is today's, and `lesson_days` are in order, from today on.
pub fn Standing.new(assessment: Assessment, today: Date, lesson_days: [Date]) -> Standing {
  counted_days = assessment.counted.map(lesson => lesson.date).sorted()
  is_today_spent = counted_days.has(today)
    or assessment.set_aside.any(
      entry => entry.lesson.date == today and entry.lesson.outcome != :alone
    )

  Standing {
    requirement: assessment.requirement,
    counted_days,
    open_days: if is_today_spent and lesson_days.first() == today {
      lesson_days[1..]
    } else {
      lesson_days
    },
  }
}

pub fn Standing.outlook(self, test_day: Date) -> Outlook {
  Outlook {
    requirement: @requirement,
    met_until: @met_until(),
    missing: @missing(test_day),
    usable: @usable(test_day),
  }
}

pub fn Standing.is_in_reach(self, test_day: Date) -> Bool {
  @missing(test_day) <= @usable(test_day).size
}

// The requirement stays met for as long as the oldest of its latest `times` days counts.
fn Standing.met_until(self) -> Date? {
  oldest_needed = try @counted_days.get(@counted_days.size - @requirement.times)
  oldest_needed.plus_days(@requirement.within_days) else last_date
}

fn Standing.missing(self, test_day: Date) -> Size {
  max(@requirement.times - in_window(@counted_days, test_day, @requirement.within_days).size, 0)
}

fn Standing.usable(self, test_day: Date) -> [Date] {
  in_window(@open_days, test_day, @requirement.within_days)
}

// Returns those of the ordered `days` that have come by the test day, and aren't too old then.
fn in_window(days: [Date], test_day: Date, within_days: Size) -> [Date] {
  past = days[..days.partition_point(day => day <= test_day)]
  oldest = test_day.plus_days(-within_days) else return past
  past[past.partition_point(day => day < oldest)..]
}
