// Words one skill's section: its requirements, and the lessons behind each.
import unicode
import ../records { Lesson, Requirement }
import ../rules { Assessment, Reason, falls_short }
import ../verdict { Verdict }
import ./citations { Citation, Citations, cite }
import ./labels { describe }

pub fn section(verdict: Verdict, skill: Str) -> List<Text> {
  // A skill is READY just when none of its requirements falls short, and each has its evidence.
  spec own = verdict.assessments.filter(assessment => assessment.requirement.skill == skill)
  spec needs_practice = any assessment in own { falls_short(assessment) }
  claim result
    == ["", if needs_practice { "{skill}: NEEDS PRACTICE" } else { "{skill}: READY" }]
      + own.flat_map(assessment => evidence(assessment))

  status = if verdict.is_ready_in(skill) { "READY" } else { "NEEDS PRACTICE" }
  heading: List<Text> = ["", "{skill}: {status}"]
  assessments = verdict.assessments.filter(assessment => assessment.requirement.skill == skill)
  heading + assessments.flat_map(assessment => evidence(assessment))
}

fn evidence(assessment: Assessment) -> List<Text> {
  // A requirement is labelled Met just when it has enough days.
  spec opening = if falls_short(assessment) { "  Not met (" } else { "  Met (" }
  claim result.size > 0 and result[0].starts_with(opening)

  // Its citations follow, and nothing else does.
  claim result[1..] == citation_lines(cite(assessment), assessment.requirement)

  requirement = assessment.requirement
  status = if assessment.is_met() { "Met" } else { "Not met" }
  tally = "shown on {assessment.counted.size.with_noun("day")}, needs {requirement.times}"
  window = requirement.within_days.with_noun("day")
  heading: List<Text> = ["  {status} ({describe(requirement.conditions)}): {tally} within {window}"]

  heading + citation_lines(cite(assessment), assessment.requirement)
}

fn citation_lines(cited: Citations, requirement: Requirement) -> List<Text> {
  var lines = List<Text>()

  // Old successes pile up, so they share one line.
  if not cited.too_old.is_empty() { lines.push("    too old: {line_numbers(cited.too_old)}") }
  rows = unicode.format_table(cited.rows.map(row => cells(row, requirement)), [])
  for line in rows.lines() { lines.push("    {line}") }
  if not cited.later.is_empty() { lines.push("    later: {line_numbers(cited.later)}") }
  if lines.is_empty() { lines.push("    no lessons recorded") }

  lines
}

fn line_numbers(lessons: [read Lesson]) -> Text {
  noun = if lessons.size == 1 { "line" } else { "lines" }
  "{noun} {lessons.map(lesson => "{lesson.line}").join(", ")}"
}

fn cells(citation: Citation, requirement: Requirement) -> List<Text> {
  // A row gives its own lesson's line and date, and says whether it failed.
  claim result.size == 5
    and result[0] == "line {citation.lesson.line}"
    and result[1] == "{citation.lesson.date}"
    and (result[3] == "failed") == (citation.lesson.outcome == :failed)

  lesson = citation.lesson
  conditions = lesson.conditions.map(condition => condition.value).join(", ")
  remark: Text = if citation.reason is some(reason) {
    explain(reason, lesson, requirement)
  } else {
    "counts"
  }

  ["line {lesson.line}", "{lesson.date}", conditions, lesson.outcome.name, remark]
}

fn explain(reason: Reason, lesson: Lesson, requirement: Requirement) -> Text {
  match reason {
    :after_day_judged => "later, not judged"
    :expired => "too old"
    :failed => "restarts the count"
    :prompted => "had help"
    :other_conditions => {
      missing = requirement.conditions.filter(condition => not lesson.conditions.has(condition))
      "lacks {describe(missing)}"
    }
    :not_after_failure(day) => "undone by the failure on {day}"
    :prompted_that_day => "also prompted that day"
    :day_already_counted => "that day already counts"
  }
}
