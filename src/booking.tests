const tuesday = Date { year: 2026, month: 1, day: 6 }

fn in_days(days: Int) -> Date {
  tuesday.plus_days(days) else panic("the tests stay near 2026")
}

// Returns the days of the month that have a lesson, in the week from Tuesday 6 January.
fn lessons_in_week(days: Text?) -> List<Int> {
  booked = read(in_days(6), days, tuesday) else panic("there's a test day")
  booked.lesson_days(tuesday, in_days(6)).map(date => Int(date.day))
}

test "there's no booking without a test day" {
  expect read(none, none, tuesday) is none
  expect read(none, each("mon", ""), tuesday) fails BadOption {
    message: "--days needs a test date to plan for",
  }
}

test "a test can be from the day judged to 365 days ahead" {
  test_day = in_days(each(0, 365))
  expect read(test_day, none, tuesday)?.test_day == test_day
  expect read(in_days(-1), none, tuesday) fails BadOption {
    message: "--test 2026-01-05 is before 2026-01-06",
  }

  expect read(in_days(366), none, tuesday) fails BadOption {
    message: "--test 2027-01-07 is more than 365 days after 2026-01-06",
  }
}

test "each name picks its own day of the week, and the default is all seven" {
  at = each(0..7)
  expect lessons_in_week(["tue", "wed", "thu", "fri", "sat", "sun", "mon"][at]) == [6 + at]
  expect lessons_in_week(none) == [6, 7, 8, 9, 10, 11, 12]
}

test "case, surrounding spaces, order and repeats don't matter" {
  expect lessons_in_week(each("mon,thu", " Thu,mon,THU", "MON\t,\u{a0}thu ")) == [8, 12]
}

test "an empty or unknown name is refused" {
  days = each("", " ", ",", "mon,", ",mon", "mon,,thu", "mon,thurs", "monday", "mo", "mon thu", "1")
  expect read(tuesday, days, tuesday) fails BadOption { .. }
}
