// A model of all that the command prints for a drawn student. It's written from README.md, and
// shares no code with the program, so that one slip can't change both.
import unicode
import server/scenarios { CommandResult }
import ./drawn_students {
  Booked, Need, Record, Student, date_in, date_of, days_logged, days_since, day_judged,
  week_from_day_judged,
}

fn is_named(cell: Str) -> Bool { cell != "" and cell != "any" }

fn count_of(count: Int, noun: Str) -> Text { "{count} {noun}{if count == 1 { "" } else { "s" }}" }

// Lists the conditions of a need that a road doesn't meet.
fn Student.lacks(self, need: Need, road: [Text]) -> Text {
  var lacking = List<Text>()
  for at, cell in need.road {
    if is_named(cell) and road.get(at) != cell { lacking.push("{@kinds[at]}: {cell}") }
  }

  lacking.join(", ")
}

fn Student.title(self, need: Need) -> Text {
  if need.road.any(is_named) { @lacks(need, []) } else { "any conditions" }
}

// Walks through the calendar up to `ahead` days after the day judged, keeping a tally that a
// failure wipes out.
fn Student.days_shown(self, need: Need, ahead: Int = 0) -> Int {
  var tally = 0
  for age in reverse -ahead..=need.window - ahead {
    that_day = @log.filter(record => record.age == age and record.skill == need.skill)
    if that_day.any(record => record.outcome == "failed") { tally = 0 }
    if that_day.all(record => record.outcome == "alone")
        and that_day.any(record => @lacks(need, record.road) == "") {
      tally += 1
    }
  }

  tally
}

// Walks back from the day judged to the last day that counts, and stops at any prompt in the need's
// conditions on the way.
fn Student.warning(self, need: Need) -> Text? {
  if @days_shown(need) < need.times { return none }

  for age in 0..=need.window {
    that_day = @log.filter(record => record.age == age and record.skill == need.skill)
    fitting = that_day.filter(record => @lacks(need, record.road) == "")
    if fitting.any(record => record.outcome == "prompted") {
      return "  {need.skill} ({@title(need)}) on {date_in(-age)}\n"
    }

    if not fitting.is_empty() and that_day.all(record => record.outcome == "alone") { break }
  }

  none
}

fn Student.remark(self, need: Need, record: Record) -> Text {
  if record.age < 0 { return "later, not judged" }
  if record.age > need.window { return "too old" }
  if record.outcome == "failed" { return "restarts the count" }
  if record.outcome == "prompted" { return "had help" }
  if @lacks(need, record.road) != "" { return "lacks {@lacks(need, record.road)}" }

  same_skill = @log.filter(other => other.skill == need.skill and other.age >= 0)
  failures = same_skill.filter(other => other.outcome == "failed" and other.age <= record.age)
  if failures.min_by(failure => failure.age) is some(latest) {
    return "undone by the failure on {date_of(latest)}"
  }

  that_day = same_skill.filter(other => other.age == record.age)
  if that_day.any(other => other.outcome == "prompted") { return "also prompted that day" }
  if that_day.any(other => other.line < record.line and @lacks(need, other.road) == "") {
    return "that day already counts"
  }

  "counts"
}

fn Student.evidence(self, need: Need) -> Text {
  days = @days_shown(need)
  var text = "  {if days >= need.times { "Met" } else { "Not met" }} ({@title(need)}): "
  text.add("shown on {count_of(days, "day")}, ")
  text.add("needs {need.times} within {count_of(need.window, "day")}\n")

  records = @log.filter(record => record.skill == need.skill)
  if records.is_empty() { text.add("    no lessons recorded\n") }

  in_full = records.filter(record => 0 <= record.age <= need.window or record.outcome == "failed")
  listed = records.filter(record => not in_full.has(record))
  expired = listed.filter(record => record.age > 0).map(record => "{record.line}")
  if expired.size == 1 { text.add("    too old: line {expired[0]}\n") }
  if expired.size > 1 { text.add("    too old: lines {expired.join(", ")}\n") }

  var rows = List<List<Text>>()
  for age in reverse -days_since..days_logged {
    for record in in_full.filter(each => each.age == age) {
      road = record.road.filter(is_named).join(", ")
      rows.push([
        "line {record.line}",
        date_of(record),
        road,
        record.outcome,
        @remark(need, record),
      ])
    }
  }

  for line in unicode.format_table(rows, []).lines() { text.add("    {line}\n") }

  later = listed.filter(record => record.age < 0).map(record => "{record.line}")
  if later.size == 1 { text.add("    later: line {later[0]}\n") }
  if later.size > 1 { text.add("    later: lines {later.join(", ")}\n") }
  text
}

// Returns the last day on which a need is met, in days after the day judged, or -1 if it isn't met
// on that day.
fn Student.met_until(self, need: Need) -> Int {
  var last = -1
  while @days_shown(need, last + 1) >= need.times { last += 1 }
  last
}

// Tries a success on each lesson day, to see whether it adds to the count on the test day.
fn Student.usable(self, need: Need, booked: Booked) -> List<Int> {
  without = @days_shown(need, booked.ahead)
  var usable = List<Int>()
  for day in 0..=booked.ahead {
    if not booked.days.is_empty() and not booked.days.has(week_from_day_judged[day % 7]) {
      continue
    }

    success = Record { age: -day, skill: need.skill, road: need.road, outcome: "alone" }
    tried = Student { ..self, log: @log + [success] }
    if tried.days_shown(need, booked.ahead) > without { usable.push(day) }
  }

  usable
}

fn Student.is_out_of_reach(self, booked: Booked) -> Bool {
  @needs.any(need => @days_shown(need, booked.ahead) + @usable(need, booked).size < need.times)
}

fn Student.next_test(self, booked: Booked) -> Text {
  // After 9 days no record is left in any window, and from then on each week is like the last.
  for ahead in booked.ahead + 1..=booked.ahead + 16 {
    if not @is_out_of_reach(Booked { ..booked, ahead }) { return date_in(ahead) }
  }

  "none within 365 days"
}

fn Student.plan_line(self, need: Need, booked: Booked) -> Text {
  until = @met_until(need)
  status: Text = if until < 0 { "not met" } else { "met until {date_in(until)}" }
  start = "  {need.skill} ({@title(need)}): {status}"
  missing = need.times - @days_shown(need, booked.ahead)
  if missing <= 0 { return "{start}; lasts" }

  usable = @usable(need, booked).map(date_in)
  if usable.size < missing {
    return "{start}; needs {count_of(missing, "more day")} but has {count_of(usable.size, "usable lesson day")}"
  }

  "{start}; show alone on {missing} of {count_of(usable.size, "lesson day")} "
    + "from {usable[0]} to {usable[usable.size - 1]}"
}

pub fn expected_plan(student: Student, booked: Booked) -> Text {
  required = student.needs.filter(need => need.times > 0)
  lines = required.map(need => student.plan_line(need, booked))
  var heading: Text = "NEEDS LESSONS"
  if lines.all(line => line.ends_with("; lasts")) { heading = "EVIDENCE LASTS" }
  if student.is_out_of_reach(booked) { heading = "OUT OF REACH" }

  var text = "\nTest on {date_in(booked.ahead)}: {heading}\n{lines.join("\n")}\n"
  if required.map(need => student.met_until(need)).min() is some(until) and until >= 0 {
    text.add("Ready until {date_in(until)} without more lessons\n")
  }

  if student.is_out_of_reach(booked) {
    text.add("Next possible test: {student.next_test(booked)}\n")
  }

  text
}

pub fn expected_result(student: Student, booked: Booked? = none) -> CommandResult {
  required = student.needs.filter(need => need.times > 0)
  unmet = required.filter(need => student.days_shown(need) < need.times)
  var judged = List<Text>(), optional = List<Text>()
  for need in required { judged.push_unique(need.skill) }
  for need in student.needs {
    if not judged.has(need.skill) { optional.push_unique(need.skill) }
  }

  ready = judged.filter(skill => not unmet.any(need => need.skill == skill))
  var stdout: Text = if unmet.is_empty() { "READY" } else { "NOT READY" }
  stdout.add(" on {day_judged}: {ready.size} of {count_of(judged.size, "skill")} ready\n")
  later = student.log.count(record => record.age < 0)
  if later > 0 {
    stdout.add("Looking back: {count_of(later, "later lesson")} not judged\n")
  }

  stdout.add("\n")
  if not ready.is_empty() { stdout.add("Ready: {ready.join(", ")}\n") }
  if not unmet.is_empty() { stdout.add("Still to show alone:\n") }
  for need in unmet {
    days = count_of(need.times - student.days_shown(need), "more day")
    stdout.add("  {need.skill} ({student.title(need)}) on {days}\n")
  }

  warnings = required.filter_map(need => student.warning(need))
  if not warnings.is_empty() {
    stdout.add("Needed help since last shown:\n{warnings.join("")}")
  }

  if not optional.is_empty() { stdout.add("Not required: {optional.join(", ")}\n") }
  for age in reverse -days_since..days_logged {
    for record in student.log {
      if record.age == age and record.outcome == "failed" and optional.has(record.skill) {
        stdout.add("  {record.skill} failed on {date_of(record)} (line {record.line})\n")
      }
    }
  }

  if booked is some(given) { stdout.add(expected_plan(student, given)) }
  for skill in judged {
    stdout.add("\n{skill}: {if ready.has(skill) { "READY" } else { "NEEDS PRACTICE" }}\n")
    for need in required {
      if need.skill == skill { stdout.add(student.evidence(need)) }
    }
  }

  CommandResult { exit_code: if unmet.is_empty() { 0 } else { 1 }, stdout }
}
