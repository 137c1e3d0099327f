// Words the top of the report: the verdict, what's still to show, any warnings of help, and the
// skills that aren't required.
import time { Date }
import ../records { Lesson }
import ../rules { Assessment, falls_short }
import ../verdict { NotRequired, Verdict }
import ./labels { label }

pub fn summary(verdict: Verdict) -> List<Text> {
  // It counts and names just the ready skills, and lists just the requirements that fall short.
  spec earned = verdict.ready_skills()
  spec short = verdict.assessments.filter(assessment => falls_short(assessment))
  spec status = if short.size == 0 { "READY" } else { "NOT READY" }
  spec total = verdict.skills().size.with_noun("skill")
  spec later = verdict.later_lessons.with_noun("later lesson")
  claim result
    == ["{status} on {verdict.day_judged}: {earned.size} of {total} ready"]
      + (if verdict.later_lessons > 0 { ["Looking back: {later} not judged"] } else { [] })
      + [""]
      + (if earned.size > 0 { ["Ready: {earned.join(", ")}"] } else { [] })
      + (if short.size > 0 { ["Still to show alone:"] } else { [] })
      + short.map(assessment => shortfall(assessment))

  skills = verdict.skills()
  ready = verdict.ready_skills()
  headline = if verdict.is_ready() { "READY" } else { "NOT READY" }
  var lines: List<Text> = [
    "{headline} on {verdict.day_judged}: {ready.size} of {skills.size.with_noun("skill")} ready",
  ]
  if verdict.later_lessons > 0 {
    lines.push("Looking back: {verdict.later_lessons.with_noun("later lesson")} not judged")
  }

  lines.push("")
  if not ready.is_empty() { lines.push("Ready: {ready.join(", ")}") }
  if not verdict.is_ready() { lines.push("Still to show alone:") }

  lines + verdict.assessments.filter_map(assessment => {
    if assessment.is_met() { none } else { shortfall(assessment) }
  })
}

fn shortfall(assessment: Assessment) -> Text {
  claim result.starts_with("  {assessment.requirement.skill} (")

  requirement = assessment.requirement
  days = (requirement.times - assessment.counted.size).with_noun("more day")
  "  {label(requirement)} on {days}"
}

pub fn warning(verdict: Verdict) -> List<Text> {
  // It lists just the requirements that she has needed help with, and has a heading only then.
  spec helped =
    verdict.assessments.filter_map(assessment => help_line(assessment, verdict.day_judged))
  claim result == (if helped.size > 0 { ["Needed help since last shown:"] } else { [] }) + helped

  lines = verdict.assessments.filter_map(assessment => help_line(assessment, verdict.day_judged))
  heading: List<Text> = if lines.is_empty() { [] } else { ["Needed help since last shown:"] }
  heading + lines
}

fn help_line(assessment: Assessment, day_judged: Date) -> Text? {
  claim (result is none) == (assessment.help_since_shown(day_judged) is none)
  claim if result is some(line) and assessment.help_since_shown(day_judged) is some(day) {
    line.starts_with("  {assessment.requirement.skill} (") and line.ends_with(") on {day}")
  }

  day = try assessment.help_since_shown(day_judged)
  "  {label(assessment.requirement)} on {day}"
}

pub fn not_required_lines(listed: NotRequired) -> List<Text> {
  claim result
    == (if listed.skills.size > 0 { ["Not required: {listed.skills.join(", ")}"] } else { [] })
      + listed.failures.map(failure => failure_line(failure))

  // This follows from the claim above, but the proof of `report_lines` is slow without it.
  claim every failure in listed.failures {
    result.has("  {failure.skill} failed on {failure.date} (line {failure.line})")
  }

  var lines = List<Text>()
  if not listed.skills.is_empty() { lines.push("Not required: {listed.skills.join(", ")}") }
  lines + listed.failures.map(failure => failure_line(failure))
}

fn failure_line(failure: Lesson) -> Text {
  "  {failure.skill} failed on {failure.date} (line {failure.line})"
}
