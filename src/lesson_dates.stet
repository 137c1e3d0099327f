// Decides which dates a lesson may have. Any other date makes its record unclear.
import time { Date }

// Both ends are included.
pub data DateRange { earliest: Date, latest: Date }

const first_date = Date { year: 0, month: 1, day: 1 }

// `today` is the real date. The day judged may be years before or after it.
pub fn allowed(today: Date, day_judged: Date, is_planning: Bool) -> DateRange {
  claim result.latest == if is_planning { min(day_judged, today) } else { today }

  // Only one century is accepted, so a date in the wrong one can't pass for an old one.
  claim every date: Date {
    (date >= result.earliest) == (date.year >= min(day_judged, today).year - 99)
  }

  // Judging a future day mustn't let in a lesson that hasn't happened, or make real ones too old.
  judged_or_today = min(day_judged, today)

  // No learner's lessons go back a century. Such a date is a slip, such as 0025, and may hide a
  // recent failure.
  earliest = Date.of(judged_or_today.year - 99, 1, 1) else first_date

  // Looking back lets in the lessons since, but a plan has to start from the latest records.
  DateRange { earliest, latest: if is_planning { judged_or_today } else { today } }
}
