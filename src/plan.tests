import ./helpers { verdict_on }

fn date(text: Str) -> Date { Date.parse(text) else panic("that's a date") }

// 6 January 2026 is a Tuesday.
fn plan_for(needs: Str, log: Str, test_day: Str, days: Text?, on: Str = "2026-01-06") -> Plan {
  judged = verdict_on("skill,times,within_days\n{needs}", "date,skill,outcome\n{log}", date(on))
  booked = booking.read(date(test_day), days, date(on)) else panic("there's a test day")
  make(judged, booked)
}

test "the plan is as bad as its worst requirement" {
  needs = "parking,1,30\nmerging,1,2"
  log = "2026-01-05,parking,alone\n2026-01-05,merging,alone"
  expect plan_for(needs, log, "2026-01-07", "thu").prospect() == :lasts
  expect plan_for(needs, log, "2026-01-10", "thu").prospect() == :needs_lessons
  expect plan_for(needs, log, "2026-01-11", "thu").prospect() == :out_of_reach
}

test "a student is ready until the first requirement lapses, and only if all are met" {
  log = "2026-01-05,parking,alone\n2026-01-01,merging,alone"
  expect plan_for("parking,1,30\nmerging,1,9", log, "2026-03-01", none).ready_until()
    == date("2026-01-10")
  expect plan_for("parking,1,30\nmerging,2,9", log, "2026-03-01", none).ready_until() is none
}

test "the next possible test is later than the booked one, and suits every requirement at once" {
  // Parking is in reach from each Thursday to Saturday, and merging from 22 January on.
  needs = "parking,1,2\nmerging,3,30"
  expect plan_for(needs, "", "2026-01-11", "thu").next_test == date("2026-01-22")
  expect plan_for(needs, "", "2026-01-24", "thu").next_test is none
  expect plan_for(needs, "", "2026-01-25", "thu").next_test == date("2026-01-29")
}

test "the search ends 365 days after the day judged, and not after the test" {
  expect plan_for("parking,366,999", "", "2026-06-01", none).next_test == date("2027-01-06")
  expect plan_for("parking,367,999", "", "2026-06-01", none).next_test is none
}

test "the search stops at the end of the calendar" {
  expect plan_for("parking,2,9", "", "9999-12-30", none, on: "9999-12-30").next_test
    == outlook.last_date
  expect plan_for("parking,3,9", "", "9999-12-30", none, on: "9999-12-30").next_test is none
}
