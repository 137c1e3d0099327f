// Decides which of a requirement's lessons get a row, and which are only listed by line number.
import ../records { Lesson }
import ../rules { Assessment, Reason }

// A lesson that gets a full row. It has a reason if it doesn't count.
pub data Citation { lesson: Lesson, reason: Reason? }

// How one requirement's lessons are cited: by a full row, or by line number alone.
pub data Citations { rows: List<Citation>, too_old: List<read Lesson>, later: List<read Lesson> }

pub fn cite(assessment: Assessment) -> Citations {
  claim every lesson: Lesson {
    result.rows.count(row => row.lesson == lesson)
        + result.too_old.count(listed => listed == lesson)
        + result.later.count(listed => listed == lesson)
      == assessment.counted.count(cited => cited == lesson)
        + assessment.set_aside.count(entry => entry.lesson == lesson)
  }

  claim every lesson in result.too_old {
    lesson.outcome != :failed
      and any entry in assessment.set_aside { entry.lesson == lesson and entry.reason == :expired }
  }

  claim every lesson in result.later {
    lesson.outcome != :failed and any entry in assessment.set_aside {
      entry.lesson == lesson and entry.reason == :after_day_judged
    }
  }

  var rows = assessment.counted.map(lesson => Citation { lesson, reason: none })
  var too_old = List<read Lesson>(), later = List<read Lesson>()
  for entry in assessment.set_aside {
    // An old or later failure may be a recent one with the wrong year, so it keeps its row and its
    // date.
    is_failure = entry.lesson.outcome == :failed
    if entry.reason is :expired and not is_failure {
      too_old.push(entry.lesson)
    } else if entry.reason is :after_day_judged and not is_failure {
      later.push(entry.lesson)
    } else {
      rows.push(Citation { lesson: entry.lesson, reason: entry.reason })
    }
  }

  rows.sort_by(row => (row.lesson.date, row.lesson.line))
  Citations { rows, too_old, later }
}
