// readiness LESSONS REQUIREMENTS [--on DATE] [--test DATE [--days DAYS]]
import cli
import io
import printf
import system
import time { Date }
import zone
import ./booking
import ./lesson_dates
import ./logbook
import ./plan
import ./report
import ./sheet { Unclear }
import ./syllabus
import ./verdict

// Reports which driving skills a student is ready in, and what still needs practice.
//
// Both files are CSV, with a header row. LESSONS has date, skill and outcome (alone, prompted or
// failed). REQUIREMENTS has skill, times and within_days. Any other column is a road condition,
// such as light or weather, and has to be in both files. The lessons must be those of one student,
// so a column called student, learner, pupil or name is refused.
//
// --on a past day looks back to how things stood then. The lessons since that day play no part in
// the verdict. They're counted under the headline and listed by line number, except that a failure
// keeps its full row. A plan has to start from the latest records, so --test refuses later lessons.
//
// --test adds a plan for a test that's booked up to 365 days after the day judged. It says how long
// each requirement stays met, how many more days it needs by the test, and which lesson days can
// supply them. If there are too few, it gives the next possible test date. A planned lesson is
// never evidence, so the plan changes neither the verdict nor the exit code.
//
// Exits with 0 if the student is ready, 1 if not, and 2 if the files or options can't be used.
data Options {
  lessons: cli.File,       // one student's lesson records
  requirements: cli.File,  // what has to be shown, how often and how recently
  on: Date?,               // the day to judge, as YYYY-MM-DD (default: today)
  test: Date?,             // plan the lessons up to a test on this day, as YYYY-MM-DD
  days: Text?,             // weekly lesson days for the plan, such as mon,thu (default: mon to sun)
}

Options is cli.Cli {
  lessons as "LESSONS",
  requirements as "REQUIREMENTS",
  on as "--on DATE",
  test as "--test DATE",
  days as "--days DAYS"
}

// The failure for input that no verdict can be given on.
data Refusal { messages: List<Text> }

fn read_file<T: Owned>(file: cli.File, parse: fn(Str) -> T fails Unclear) -> T {
  text = io.read_text(file.path()) catch e { fail Refusal { messages: ["{e}"] } }
  parse(text) catch e {
    fail Refusal {
      messages: e.problems.map(problem => "{file.text()}: line {problem.line}: {problem.message}"),
    }
  }
}

fn local_date() -> Date {
  // No zone stands in for one that isn't known.
  claim if succeeds { zone.local returned _ }

  local = zone.local(system.time_zone()) catch e { fail Refusal { messages: ["{e}"] } }
  local.to_local(Clock.now()).date
}

// Prints the report, and returns whether the student is ready.
fn run(options: Options) -> Bool {
  // Each reader gets all of its own file.
  claim before syllabus.read(text) {
    any io.read_text(path, _) returned contents {
      path == options.requirements.path() and text == contents
    }
  }

  // The lessons' dates are limited by the real date, the day judged, and whether there's a plan.
  claim before logbook.read(text, course, dates) {
    (any io.read_text(path, _) returned contents {
      path == options.lessons.path() and text == contents
    })
      and last syllabus.read returned given
      and identical(course, given)
      and last local_date returned today
      and dates == lesson_dates.allowed(today, options.on else today, options.test is not none)
  }

  // All that was read is judged, on the day that was asked for.
  claim before verdict.judge(course, lessons, day_judged) {
    last syllabus.read returned given
      and identical(course, given)
      and last logbook.read returned recorded
      and lessons == recorded
      and last local_date returned today
      and day_judged == (options.on else today)
  }

  // Every lesson is in a listed skill, so each is either judged or in one that isn't required.
  claim before verdict.judge(course, lessons, _) {
    every lesson in lessons { course.skills.has(lesson.skill) }
  }

  // A plan is for the test and the lesson days that were given, and starts on the day judged.
  claim before booking.read(test_day, days, day_judged) {
    test_day == options.test
      and days == options.days
      and last local_date returned today
      and day_judged == (options.on else today)
  }

  // The answer, and all that's printed, come from that verdict. A booking only adds its plan.
  claim if succeeds {
    last verdict.judge returned judged
      and last booking.read returned booked
      and result == judged.is_ready()
      and io.printed() == report.render(judged, booked.map(given => plan.make(judged, given)))
  }

  today = local_date()
  day_judged = options.on else today
  booked = booking.read(options.test, options.days, day_judged) catch e {
    fail Refusal { messages: [e.message] }
  }

  course = read_file(options.requirements, text => syllabus.read(text))
  dates = lesson_dates.allowed(today, day_judged, is_planning: booked is not none)
  lessons = read_file(options.lessons, text => logbook.read(text, course, dates))

  outcome = verdict.judge(course, lessons, day_judged)
  planned = booked.map(given => plan.make(outcome, given))
  io.write_stdout(report.render(outcome, planned))
  outcome.is_ready()
}

fn complain(message: Str) {
  io.print_error("readiness: {printf.replace_control_chars(message)}")
}

fn main() -> u8 {
  // Apart from `--help`, only a ready student gives 0.
  claim if result == 0 { run returned true or cli.report returned 0 }
  claim if run returned true { result == 0 }
  claim if run returned false { result == 1 }

  options = cli.read<Options>("readiness") catch e { return cli.report(e) }
  is_ready = run(options) catch e {
    match e {
      Refusal(refusal) => {
        for message in refusal.messages { complain(message) }
        complain("no verdict until that's put right")
        return 2
      }
      io.Error(reason) => {
        complain("the report is incomplete: {reason}")
        return 3
      }
    }
  }

  if is_ready { 0 } else { 1 }
}
