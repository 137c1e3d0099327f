// Reads the options that ask for a plan: the day of the test, and the student's lesson days.
import time { Date }
import unicode
import ./outlook { ascends }

pub const max_days_ahead = 365

pub type Weekday = mon | tue | wed | thu | fri | sat | sun

pub data Booking { test_day: Date, weekdays: List<Weekday> }

// The failure for an option that can't be used. The message starts with the option's name.
pub data BadOption { message: Text }

// Returns none if no plan was asked for.
pub fn read(test_day: Date?, days: Text?, day_judged: Date) -> Booking? {
  claim if succeeds { result?.test_day == test_day }
  claim if succeeds and result is some(booked) {
    0 <= time.days_between(day_judged, booked.test_day) <= 365
  }

  date = test_day else {
    if days is not none {
      fail BadOption { message: "--days needs a test date to plan for" }
    }

    return none
  }

  if date < day_judged {
    fail BadOption { message: "--test {date} is before {day_judged}" }
  }

  if time.days_between(day_judged, date) > max_days_ahead {
    fail BadOption {
      message: "--test {date} is more than {max_days_ahead} days after {day_judged}",
    }
  }

  names = days else return Booking { test_day: date, weekdays: Weekday.all }
  Booking { test_day: date, weekdays: names.split(',').map(name => read_weekday(name)) }
}

fn read_weekday(name: Str) -> Weekday {
  Weekday.from_name(unicode.name_key(name)) else fail BadOption {
    message: "--days should name mon, tue, wed, thu, fri, sat or sun, not \"{name}\"",
  }
}

pub spec fn Booking.has_lesson_on(self, day: Date) -> Bool {
  any weekday in @weekdays { Int(weekday) + 1 == day.weekday() }
}

// Returns the student's lesson days from `first` to `last`, in order.
pub fn Booking.lesson_days(self, first: Date, last: Date) -> List<Date> {
  claim ascends(result)
  claim every day: Date {
    result.has(day) == (first <= day <= last and @has_lesson_on(day))
  }

  first.through(last).filter(day => @weekdays.has(Weekday.all[day.weekday() - 1]))
}
