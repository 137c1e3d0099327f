import ./helpers { dark, day, merge }

// Two night merges are needed, and there's a lesson on every other day, from the day judged.
fn outlook_on(test_day: Int, lessons: [Lesson], within_days: Size = 4) -> Outlook {
  requirement = Requirement { skill: "merging", conditions: [dark], times: 2, within_days }
  assessment = rules.assess(requirement, lessons, day(0))
  Standing(assessment, day(0), List.filled_by(9, at => day(2 * at))).outlook(day(test_day))
}

test "a requirement is met until the older of its two latest days expires" {
  lessons = [merge(-1, :alone), merge(-4, :alone), merge(-1, :alone), merge(-3, :alone)]
  expect outlook_on(9, lessons).met_until == day(1)
  expect outlook_on(1, lessons).prospect() == :lasts
  expect outlook_on(2, lessons).missing == 1
  expect outlook_on(4, lessons).missing == 2
  expect outlook_on(0, lessons + [merge(-3, :failed)]).met_until is none
}

test "no window lasts past the end of the calendar" {
  lessons = [merge(-2, :alone), merge(-1, :alone)]
  expect outlook_on(0, lessons, within_days: each(3_000_000, 1 << 56)).met_until == last_date
}

test "a usable day is inside the window on the test day" {
  expect outlook_on(6, []).usable == [day(2), day(4), day(6)]
  expect outlook_on(7, []).usable == [day(4), day(6)]
  expect outlook_on(7, []).prospect() == :needs_lessons
  expect outlook_on(7, [], within_days: 2).prospect() == :out_of_reach
}

test "the day judged isn't usable once it counts, or after any prompt or failure in the skill" {
  lesson = each(merge(0, :alone), merge(0, :prompted, []), merge(0, :failed, []))
  expect outlook_on(2, [lesson]).usable == [day(2)]
}

test "other conditions, other skills and earlier setbacks leave the day judged usable" {
  parking = Lesson { ..merge(0, :failed), skill: "parking" }
  lesson = each(merge(0, :alone, []), parking, merge(-1, :failed), merge(-1, :prompted))
  expect outlook_on(2, [lesson]).usable == [day(0), day(2)]
}
