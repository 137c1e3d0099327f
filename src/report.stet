// Puts a verdict into words: a summary, any plan, and then the lessons behind each skill's verdict.
// This module puts those parts in order, and the ones in report/ word them.
import printf
import ./plan { Plan }
import ./report/plan_text { plan_lines }
import ./report/skill_text { section }
import ./report/summary_text { not_required_lines, summary, warning }
import ./verdict { Verdict }

pub fn render(verdict: Verdict, planned: Plan? = none) -> Text {
  // Names come from the files, and mustn't be able to rewrite the screen.
  report_lines(verdict, planned).map(line => printf.replace_control_chars(line) + "\n").join("")
}

pub fn report_lines(verdict: Verdict, planned: Plan?) -> List<Text> {
  // The summary comes first, and every required skill has its section. A plan only adds lines.
  claim result
    == summary(verdict)
      + warning(verdict)
      + not_required_lines(verdict.not_required)
      + (if planned is some(given) { plan_lines(given) } else { [] })
      + verdict.skills().flat_map(skill => section(verdict, skill))

  // This follows from the claim above, but `every_failure_is_shown` isn't proved without it.
  claim every failure in verdict.not_required.failures {
    result.has("  {failure.skill} failed on {failure.date} (line {failure.line})")
  }

  var lines = summary(verdict) + warning(verdict) + not_required_lines(verdict.not_required)
  if planned is some(given) { lines.append(plan_lines(given)) }

  lines + verdict.skills().flat_map(skill => section(verdict, skill))
}
