// Puts a verdict into words: a summary, any plan, and then the lessons behind each skill's verdict.
import printf
import time { Date }
import unicode
import ./booking
import ./outlook { Outlook, Prospect }
import ./plan { Plan }
import ./records { Lesson, Requirement }
import ./report/citations { Citation, Citations, cite }
import ./report/labels { describe, label }
import ./rules { Assessment, Reason }
import ./verdict { NotRequired, Verdict }

// The claims use this in place of `is_met`, so that one slip can't change both.
spec fn falls_short(assessment: Assessment) -> Bool {
  assessment.counted.size < assessment.requirement.times
}

pub fn render(verdict: Verdict, planned: Plan? = none) -> Text {
  // Names come from the files, and mustn't be able to rewrite the screen.
  report_lines(verdict, planned).map(line => printf.replace_control_chars(line) + "\n").join("")
}

pub fn report_lines(verdict: Verdict, planned: Plan?) -> List<Text> {
  // The summary comes first, and every required skill has its section. A plan only adds lines.
  claim result
    == summary(verdict)
      + warning(verdict)
      + not_required_lines(verdict.not_required)
      + (if planned is some(given) { plan_lines(given) } else { [] })
      + verdict.skills().flat_map(skill => section(verdict, skill))

  claim every failure in verdict.not_required.failures {
    result.has("  {failure.skill} failed on {failure.date} (line {failure.line})")
  }

  var lines = summary(verdict) + warning(verdict) + not_required_lines(verdict.not_required)
  if planned is some(given) { lines.append(plan_lines(given)) }

  lines + verdict.skills().flat_map(skill => section(verdict, skill))
}

fn summary(verdict: Verdict) -> List<Text> {
  // It counts and names just the ready skills, and lists just the requirements that fall short.
  spec earned = verdict.ready_skills()
  spec short = verdict.assessments.filter(assessment => falls_short(assessment))
  spec status = if short.size == 0 { "READY" } else { "NOT READY" }
  spec total = verdict.skills().size.with_noun("skill")
  spec later = verdict.later_lessons.with_noun("later lesson")
  claim result
    == ["{status} on {verdict.day_judged}: {earned.size} of {total} ready"]
      + (if verdict.later_lessons > 0 { ["Looking back: {later} not judged"] } else { [] })
      + [""]
      + (if earned.size > 0 { ["Ready: {earned.join(", ")}"] } else { [] })
      + (if short.size > 0 { ["Still to show alone:"] } else { [] })
      + short.map(assessment => shortfall(assessment))

  skills = verdict.skills()
  ready = verdict.ready_skills()
  headline = if verdict.is_ready() { "READY" } else { "NOT READY" }
  var lines: List<Text> = [
    "{headline} on {verdict.day_judged}: {ready.size} of {skills.size.with_noun("skill")} ready",
  ]
  if verdict.later_lessons > 0 {
    lines.push("Looking back: {verdict.later_lessons.with_noun("later lesson")} not judged")
  }

  lines.push("")
  if not ready.is_empty() { lines.push("Ready: {ready.join(", ")}") }
  if not verdict.is_ready() { lines.push("Still to show alone:") }

  lines + verdict.assessments.filter_map(assessment => {
    if assessment.is_met() { none } else { shortfall(assessment) }
  })
}

fn shortfall(assessment: Assessment) -> Text {
  claim result.starts_with("  {assessment.requirement.skill} (")

  requirement = assessment.requirement
  days = (requirement.times - assessment.counted.size).with_noun("more day")
  "  {label(requirement)} on {days}"
}

fn warning(verdict: Verdict) -> List<Text> {
  // It lists just the requirements that she has needed help with, and has a heading only then.
  spec helped =
    verdict.assessments.filter_map(assessment => help_line(assessment, verdict.day_judged))
  claim result == (if helped.size > 0 { ["Needed help since last shown:"] } else { [] }) + helped

  lines = verdict.assessments.filter_map(assessment => help_line(assessment, verdict.day_judged))
  heading: List<Text> = if lines.is_empty() { [] } else { ["Needed help since last shown:"] }
  heading + lines
}

fn help_line(assessment: Assessment, day_judged: Date) -> Text? {
  claim (result is none) == (assessment.help_since_shown(day_judged) is none)
  claim if result is some(line) and assessment.help_since_shown(day_judged) is some(day) {
    line.starts_with("  {assessment.requirement.skill} (") and line.ends_with(") on {day}")
  }

  day = try assessment.help_since_shown(day_judged)
  "  {label(assessment.requirement)} on {day}"
}

fn not_required_lines(listed: NotRequired) -> List<Text> {
  claim result
    == (if listed.skills.size > 0 { ["Not required: {listed.skills.join(", ")}"] } else { [] })
      + listed.failures.map(failure => failure_line(failure))

  claim every failure in listed.failures {
    result.has("  {failure.skill} failed on {failure.date} (line {failure.line})")
  }

  var lines = List<Text>()
  if not listed.skills.is_empty() { lines.push("Not required: {listed.skills.join(", ")}") }
  lines + listed.failures.map(failure => failure_line(failure))
}

fn failure_line(failure: Lesson) -> Text {
  "  {failure.skill} failed on {failure.date} (line {failure.line})"
}

table headline_for(prospect: Prospect) -> Str {
  :lasts         => "EVIDENCE LASTS"
  :needs_lessons => "NEEDS LESSONS"
  :out_of_reach  => "OUT OF REACH"
}

fn plan_lines(planned: Plan) -> List<Text> {
  var lines: List<Text> = ["", "Test on {planned.test_day}: {headline_for(planned.prospect())}"]
  lines.append(planned.outlooks.map(each => outlook_line(each)))
  if planned.ready_until() is some(day) { lines.push("Ready until {day} without more lessons") }
  if planned.prospect() is :out_of_reach {
    lines.push(match planned.next_test {
      some(day) => "Next possible test: {day}"
      none => "Next possible test: none within {booking.max_days_ahead} days"
    })
  }

  lines
}

fn outlook_line(ahead: Outlook) -> Text {
  status: Text = if ahead.met_until is some(day) { "met until {day}" } else { "not met" }
  "  {label(ahead.requirement)}: {status}; {advice(ahead)}"
}

fn advice(ahead: Outlook) -> Text {
  usable = ahead.usable
  match ahead.prospect() {
    :lasts => "lasts"
    :needs_lessons => {
      span = "from {usable[0]} to {usable[usable.size - 1]}"
      "show alone on {ahead.missing} of {usable.size.with_noun("lesson day")} {span}"
    }
    :out_of_reach => {
      needed = ahead.missing.with_noun("more day")
      "needs {needed} but has {usable.size.with_noun("usable lesson day")}"
    }
  }
}

fn section(verdict: Verdict, skill: Str) -> List<Text> {
  // A skill is READY just when none of its requirements falls short, and each has its evidence.
  spec own = verdict.assessments.filter(assessment => assessment.requirement.skill == skill)
  spec needs_practice = any assessment in own { falls_short(assessment) }
  claim result
    == ["", if needs_practice { "{skill}: NEEDS PRACTICE" } else { "{skill}: READY" }]
      + own.flat_map(assessment => evidence(assessment))

  status = if verdict.is_ready_in(skill) { "READY" } else { "NEEDS PRACTICE" }
  heading: List<Text> = ["", "{skill}: {status}"]
  assessments = verdict.assessments.filter(assessment => assessment.requirement.skill == skill)
  heading + assessments.flat_map(assessment => evidence(assessment))
}

fn evidence(assessment: Assessment) -> List<Text> {
  // A requirement is labelled Met just when it has enough days.
  spec opening = if falls_short(assessment) { "  Not met (" } else { "  Met (" }
  claim result.size > 0 and result[0].starts_with(opening)

  // Its citations follow, and nothing else does.
  claim result[1..] == citation_lines(cite(assessment), assessment.requirement)

  requirement = assessment.requirement
  status = if assessment.is_met() { "Met" } else { "Not met" }
  tally = "shown on {assessment.counted.size.with_noun("day")}, needs {requirement.times}"
  window = requirement.within_days.with_noun("day")
  heading: List<Text> = ["  {status} ({describe(requirement.conditions)}): {tally} within {window}"]

  heading + citation_lines(cite(assessment), assessment.requirement)
}

fn citation_lines(cited: Citations, requirement: Requirement) -> List<Text> {
  var lines = List<Text>()

  // Old successes pile up, so they share one line.
  if not cited.too_old.is_empty() { lines.push("    too old: {line_numbers(cited.too_old)}") }
  rows = unicode.format_table(cited.rows.map(row => cells(row, requirement)), [])
  for line in rows.lines() { lines.push("    {line}") }
  if not cited.later.is_empty() { lines.push("    later: {line_numbers(cited.later)}") }
  if lines.is_empty() { lines.push("    no lessons recorded") }

  lines
}

fn line_numbers(lessons: [read Lesson]) -> Text {
  noun = if lessons.size == 1 { "line" } else { "lines" }
  "{noun} {lessons.map(lesson => "{lesson.line}").join(", ")}"
}

fn cells(citation: Citation, requirement: Requirement) -> List<Text> {
  // A row gives its own lesson's line and date, and says whether it failed.
  claim result.size == 5
    and result[0] == "line {citation.lesson.line}"
    and result[1] == "{citation.lesson.date}"
    and (result[3] == "failed") == (citation.lesson.outcome == :failed)

  lesson = citation.lesson
  conditions = lesson.conditions.map(condition => condition.value).join(", ")
  remark: Text = if citation.reason is some(reason) {
    explain(reason, lesson, requirement)
  } else {
    "counts"
  }

  ["line {lesson.line}", "{lesson.date}", conditions, lesson.outcome.name, remark]
}

fn explain(reason: Reason, lesson: Lesson, requirement: Requirement) -> Text {
  match reason {
    :after_day_judged => "later, not judged"
    :expired => "too old"
    :failed => "restarts the count"
    :prompted => "had help"
    :other_conditions => {
      missing = requirement.conditions.filter(condition => not lesson.conditions.has(condition))
      "lacks {describe(missing)}"
    }
    :not_after_failure(day) => "undone by the failure on {day}"
    :prompted_that_day => "also prompted that day"
    :day_already_counted => "that day already counts"
  }
}
