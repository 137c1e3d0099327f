// Puts a verdict into words: a summary, and then the lessons behind each skill's part of it.
import printf
import unicode
import ./records { Condition, Lesson, Requirement }
import ./rules { Assessment, Reason }
import ./verdict { Verdict }

pub fn render(verdict: Verdict, not_required: [Text]) -> Text {
  var lines = summary(verdict)
  if not not_required.is_empty() { lines.push("Not required: {not_required.join(", ")}") }

  for skill in verdict.skills() {
    lines.push("")
    lines.push("{skill}: {if verdict.is_ready_in(skill) { "READY" } else { "NEEDS PRACTICE" }}")
    for assessment in verdict.assessments {
      if assessment.requirement.skill == skill { lines.append(evidence(assessment)) }
    }
  }

  // Names come from the files, and mustn't be able to rewrite the screen.
  lines.map(line => printf.replace_control_chars(line) + "\n").join("")
}

fn summary(verdict: Verdict) -> List<Text> {
  skills = verdict.skills()
  ready = skills.filter(skill => verdict.is_ready_in(skill))
  headline = if verdict.is_ready() { "READY" } else { "NOT READY" }
  var lines: List<Text> = [
    "{headline} on {verdict.today}: {ready.size} of {skills.size.with_noun("skill")} ready",
    "",
  ]
  if not ready.is_empty() { lines.push("Ready: {ready.join(", ")}") }
  if not verdict.is_ready() { lines.push("Still to show alone:") }

  for assessment in verdict.assessments {
    if assessment.is_met() { continue }

    requirement = assessment.requirement
    days = (requirement.times - assessment.counted.size).with_noun("more day")
    lines.push("  {requirement.skill} ({describe(requirement.conditions)}) on {days}")
  }

  lines
}

fn describe(conditions: [Condition]) -> Text {
  if conditions.is_empty() { return "any conditions" }

  conditions.map(condition => "{condition.kind}: {condition.value}").join(", ")
}

data Citation { lesson: Lesson, remark: Text }

fn evidence(assessment: Assessment) -> List<Text> {
  requirement = assessment.requirement
  var citations = assessment.counted.map(lesson => Citation { lesson, remark: "counts" })
  var expired_lines = List<Text>()
  for entry in assessment.set_aside {
    if entry.reason is :expired {
      expired_lines.push("{entry.lesson.line}")
    } else {
      citations.push(Citation {
        lesson: entry.lesson,
        remark: explain(entry.reason, entry.lesson, requirement),
      })
    }
  }

  citations.sort_by(citation => (citation.lesson.date, citation.lesson.line))

  status = if assessment.is_met() { "Met" } else { "Not met" }
  tally = "shown on {assessment.counted.size.with_noun("day")}, needs {requirement.times}"
  window = requirement.within_days.with_noun("day")
  var lines: List<Text> = [
    "  {status} ({describe(requirement.conditions)}): {tally} within {window}",
  ]

  // Old records pile up, so they share one line.
  if not expired_lines.is_empty() {
    noun = if expired_lines.size == 1 { "line" } else { "lines" }
    lines.push("    too old: {noun} {expired_lines.join(", ")}")
  }

  for line in unicode.format_table(citations.map(cells), []).lines() { lines.push("    {line}") }
  if lines.size == 1 { lines.push("    no lessons recorded") }

  lines
}

fn cells(citation: Citation) -> List<Text> {
  lesson = citation.lesson
  conditions = lesson.conditions.map(condition => condition.value).join(", ")
  ["line {lesson.line}", "{lesson.date}", conditions, lesson.outcome.name, citation.remark]
}

fn explain(reason: Reason, lesson: Lesson, requirement: Requirement) -> Text {
  match reason {
    :not_yet_happened => "hasn't happened yet"
    :expired => "too old"
    :failed => "restarts the count"
    :prompted => "had help"
    :other_conditions => {
      missing = requirement.conditions.filter(condition => not lesson.conditions.has(condition))
      "lacks {describe(missing)}"
    }
    :not_after_failure(day) => "undone by the failure on {day}"
    :prompted_that_day => "also prompted that day"
    :day_already_counted => "that day already counts"
  }
}
