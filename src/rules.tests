import ./helpers { dark, day, merge }
import ./records { Condition, Outcome }

const daylight = Condition { kind: "light", value: "daylight" }
const rain = Condition { kind: "weather", value: "rain" }

fn assess_merging(lessons: [Lesson], conditions: List<Condition> = [dark]) -> Assessment {
  assess(Requirement { skill: "merging", conditions, times: 2, within_days: 30 }, lessons, day(0))
}

fn Assessment.reasons(self) -> List<Reason> { @set_aside.map(entry => entry.reason) }

test "a requirement is met by as many days as it asks for" {
  expect not assess_merging([]).is_met()
  expect not assess_merging([merge(-1, :alone)]).is_met()
  expect assess_merging([merge(-1, :alone), merge(-2, :alone)]).is_met()
}

test "prompted successes never count" {
  assessment = assess_merging([merge(-1, :prompted), merge(-2, :prompted), merge(-3, :prompted)])
  expect assessment.counted.is_empty()
  expect assessment.reasons() == [:prompted, :prompted, :prompted]
}

test "a success counts from its own day to the last day of the window" {
  assessment =
    assess_merging([merge(-31, :alone), merge(-30, :alone), merge(0, :alone), merge(1, :alone)])
  expect assessment.counted == [merge(-30, :alone), merge(0, :alone)]
  expect assessment.reasons() == [:expired, :after_day_judged]
}

test "every required condition has to hold in the same lesson" {
  both = merge(-1, :alone, [rain, dark])
  lessons = [
    both,
    merge(-2, :alone, [dark]),
    merge(-3, :alone, [daylight, rain]),
    merge(-4, :alone, []),
  ]
  expect assess_merging(lessons, [dark, rain]).counted == [both]
  expect assess_merging(lessons, []).counted.size == 4
}

test "a day counts once" {
  assessment =
    assess_merging([merge(-1, :alone), merge(-1, :alone), merge(-1, :alone, [dark, rain])])
  expect assessment.reasons() == [:day_already_counted, :day_already_counted]
}

test "a prompt cancels only its own day" {
  assessment =
    assess_merging([merge(-2, :alone), merge(-1, :alone), merge(-1, :prompted, [daylight])])
  expect assessment.counted == [merge(-2, :alone)]
  expect assessment.reasons() == [:prompted_that_day, :prompted]
}

test "a failure in any conditions restarts the count on the next day" {
  assessment = assess_merging([
    merge(-4, :alone),
    merge(-5, :failed, [daylight]),
    merge(-5, :alone),
    merge(-6, :alone),
    merge(-9, :failed),
  ])
  undone = Reason.not_after_failure(day(-5))
  expect assessment.counted == [merge(-4, :alone)]
  expect assessment.reasons() == [:failed, undone, undone, :failed]
}

test "a later lesson neither helps nor harms" (outcome: Outcome) {
  assessment = assess_merging([merge(1, outcome), merge(0, :alone)])
  expect assessment.counted == [merge(0, :alone)]
  expect assessment.reasons() == [:after_day_judged]
}

test "a later failure doesn't hide an earlier one, even on the day itself" {
  failed_on = each(0, -3)
  assessment = assess_merging([merge(-5, :alone), merge(failed_on, :failed), merge(1, :failed)])
  expect assessment.counted.is_empty()
  expect assessment.reasons() == [:not_after_failure(day(failed_on)), :failed, :after_day_judged]
}

test "other skills neither help nor harm" (outcome: Outcome) {
  assessment =
    assess_merging([merge(-2, :alone), Lesson { ..merge(-1, outcome), skill: "parking" }])
  expect assessment.counted == [merge(-2, :alone)] and assessment.set_aside.is_empty()
}
