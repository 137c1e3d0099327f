// Compares all that the real command prints with a model that's written from README.md. The files
// are drawn at random, with any number of condition columns, in any order and any spelling.
import random { Rng }
import time { Date }
import unicode
import server/scenarios { CommandResult, run_command, write_file }
import ./command_helpers { with_files }

const skills: List<Text> = ["merging", "parking", "hill start"]
const kinds: List<Text> = ["weather", "road", "light", "traffic", "speed", "slope"]
const today = Date { year: 2024, month: 3, day: 2 }
const days_logged = 8
const days_since = 3  // How far past `today` the lessons go when it's looked back to.
const week_from_today: List<Text> = ["sat", "sun", "mon", "tue", "wed", "thu", "fri"]

// `road` has a cell for each condition column. There are few values, so that they often match.
data Need { skill: Text, road: List<Text>, times: Int, window: Int }
data Record { line: Int = 0, age: Int, skill: Text, road: List<Text>, outcome: Text }
data Student { kinds: List<Text>, needs: List<Need>, log: List<Record> }

// The test is `ahead` days after today. With no `days`, that option is left out.
data Booked { ahead: Int, days: List<Text> }

fn pick(edit rng: Rng, choices: [Text]) -> Text { choices[rng.below(choices.size)] }

fn draw_student(edit rng: Rng) -> Student {
  columns = rng.below(kinds.size + 1)
  taught = skills[..rng.between(1, skills.size)]
  var needs = List<Need>(), log = List<Record>()
  for at in 0..rng.between(1, 6) {
    // Something has to be required, and a skill's rows all say 0 times or none of them do.
    skill = pick(edit rng, taught)
    is_required = needs.first_where(need => need.skill == skill).map(need => need.times > 0)
      else (at == 0 or rng.chance(0.6))
    needs.push(Need {
      skill,
      road: List.filled_by(columns, _ => pick(edit rng, ["", "any", "good", "good", "", "poor"])),
      times: if is_required { rng.between(1, 2) } else { 0 },
      window: rng.between(1, 8),
    })
  }

  for _ in 0..rng.below(25) {
    age = rng.below(days_logged)
    log.push(draw_record(edit rng, needs, age))
  }

  Student { kinds: copy kinds[..columns], needs, log }
}

fn draw_record(edit rng: Rng, needs: [Need], age: Int) -> Record {
  // A lesson is mostly in the conditions of some requirement, and often misses by just one.
  aim = needs[rng.below(needs.size)]
  Record {
    age,
    skill: aim.skill,
    road: aim.road.map(cell => {
      if rng.chance(0.8) { cell } else { pick(edit rng, ["", "good", "poor", "good, or not"]) }
    }),
    outcome: if rng.chance(0.8) { "alone" } else { pick(edit rng, ["prompted", "failed"]) },
  }
}

// They can be anywhere in the file, and their ages are negative.
fn add_later_lessons(edit rng: Rng, edit student: Student) {
  for _ in 0..rng.between(1, 8) {
    age = -rng.between(1, days_since)
    record = draw_record(edit rng, student.needs, age)
    student.log.insert(rng.below(student.log.size + 1), record)
  }
}

fn draw_booking(edit rng: Rng) -> Booked {
  Booked {
    ahead: if rng.chance(0.7) { rng.below(5) } else { rng.below(20) },
    days: List.filled_by(rng.below(5), _ => pick(edit rng, week_from_today)),
  }
}

// Writing the files

fn pad(edit rng: Rng, text: Str) -> Text {
  spaces: List<Text> = ["", "", "", " ", "  ", "\t"]
  "{pick(edit rng, spaces)}{text}{pick(edit rng, spaces)}"
}

fn spell(edit rng: Rng, cell: Str) -> Text {
  cased = pick(edit rng, ["{cell}", "{cell}", cell.upper_ascii()])
  typed = pad(edit rng, cased)
  if cell.has(',') or rng.chance(0.2) { pad(edit rng, "\"{typed}\"") } else { typed }
}

fn blank_row(edit rng: Rng) -> Text {
  List.filled_by(rng.below(6), _ => spell(edit rng, "")).join(",")
}

// Returns a file with its columns in the given order, and the line that each row is on.
fn write_sheet(edit rng: Rng, rows: [List<Text>], order: [Int]) -> (Text, List<Int>) {
  ending = pick(edit rng, ["\n", "\r\n"])
  var lines = List<Text>(), numbers = List<Int>()
  for row in rows {
    if rng.chance(0.1) { lines.push(blank_row(edit rng)) }
    lines.push(order.map(at => spell(edit rng, row[at])).join(","))
    numbers.push(lines.size)
  }

  (pick(edit rng, ["", "\u{feff}"]) + lines.join(ending) + pick(edit rng, ["", ending]), numbers)
}

fn shuffled_columns(edit rng: Rng, count: Size) -> List<Int> {
  var order = List.filled_by(count, at => Int(at))
  rng.shuffle(edit order)
  order
}

fn write_requirements(edit rng: Rng, student: Student) {
  var rows: List<List<Text>> = [student.kinds + ["skill", "times", "within_days"]]
  for need in student.needs {
    rows.push(need.road + [need.skill, "{need.times}", "{need.window}"])
  }

  // The report lists conditions in this file's order, so only the other columns move.
  var order = List.filled_by(student.kinds.size, at => Int(at))
  for at in student.kinds.size..rows[0].size { order.insert(rng.below(order.size + 1), at) }
  write_file("needs", write_sheet(edit rng, rows, order).0)
}

// Also notes the line that each record is on.
fn write_lessons(edit rng: Rng, edit student: Student) {
  var rows: List<List<Text>> = [student.kinds + ["date", "skill", "outcome"]]
  for record in student.log {
    rows.push(record.road + [date_of(record), record.skill, record.outcome])
  }

  order = shuffled_columns(edit rng, rows[0].size)
  (text, numbers) = write_sheet(edit rng, rows, order)
  write_file("log", text)
  for at in 0..student.log.size { student.log[at].line = numbers[at + 1] }
}

// The model

fn date_in(days: Int) -> Text { "{today.plus_days(days) else panic("that's in 2024")}" }

fn date_of(record: Record) -> Text { date_in(-record.age) }

fn is_named(cell: Str) -> Bool { cell != "" and cell != "any" }

fn count_of(count: Int, noun: Str) -> Text { "{count} {noun}{if count == 1 { "" } else { "s" }}" }

// Lists the conditions of a need that a road doesn't meet.
fn Student.lacks(self, need: Need, road: [Text]) -> Text {
  var lacking = List<Text>()
  for at, cell in need.road {
    if is_named(cell) and road.get(at) != cell { lacking.push("{@kinds[at]}: {cell}") }
  }

  lacking.join(", ")
}

fn Student.title(self, need: Need) -> Text {
  if need.road.any(is_named) { @lacks(need, []) } else { "any conditions" }
}

// Walks through the calendar up to `ahead` days after today, keeping a tally that a failure wipes
// out.
fn Student.days_shown(self, need: Need, ahead: Int = 0) -> Int {
  var tally = 0
  for age in reverse -ahead..=need.window - ahead {
    that_day = @log.filter(record => record.age == age and record.skill == need.skill)
    if that_day.any(record => record.outcome == "failed") { tally = 0 }
    if that_day.all(record => record.outcome == "alone")
        and that_day.any(record => @lacks(need, record.road) == "") {
      tally += 1
    }
  }

  tally
}

// Walks back from today to the last day that counts, and stops at any prompt in the need's
// conditions on the way.
fn Student.warning(self, need: Need) -> Text? {
  if @days_shown(need) < need.times { return none }

  for age in 0..=need.window {
    that_day = @log.filter(record => record.age == age and record.skill == need.skill)
    fitting = that_day.filter(record => @lacks(need, record.road) == "")
    if fitting.any(record => record.outcome == "prompted") {
      return "  {need.skill} ({@title(need)}) on {date_in(-age)}\n"
    }

    if not fitting.is_empty() and that_day.all(record => record.outcome == "alone") { break }
  }

  none
}

fn Student.remark(self, need: Need, record: Record) -> Text {
  if record.age < 0 { return "later, not judged" }
  if record.age > need.window { return "too old" }
  if record.outcome == "failed" { return "restarts the count" }
  if record.outcome == "prompted" { return "had help" }
  if @lacks(need, record.road) != "" { return "lacks {@lacks(need, record.road)}" }

  same_skill = @log.filter(other => other.skill == need.skill and other.age >= 0)
  failures = same_skill.filter(other => other.outcome == "failed" and other.age <= record.age)
  if failures.min_by(failure => failure.age) is some(latest) {
    return "undone by the failure on {date_of(latest)}"
  }

  that_day = same_skill.filter(other => other.age == record.age)
  if that_day.any(other => other.outcome == "prompted") { return "also prompted that day" }
  if that_day.any(other => other.line < record.line and @lacks(need, other.road) == "") {
    return "that day already counts"
  }

  "counts"
}

fn Student.evidence(self, need: Need) -> Text {
  days = @days_shown(need)
  var text = "  {if days >= need.times { "Met" } else { "Not met" }} ({@title(need)}): "
  text.add("shown on {count_of(days, "day")}, ")
  text.add("needs {need.times} within {count_of(need.window, "day")}\n")

  records = @log.filter(record => record.skill == need.skill)
  if records.is_empty() { text.add("    no lessons recorded\n") }

  in_full = records.filter(record => 0 <= record.age <= need.window or record.outcome == "failed")
  listed = records.filter(record => not in_full.has(record))
  expired = listed.filter(record => record.age > 0).map(record => "{record.line}")
  if expired.size == 1 { text.add("    too old: line {expired[0]}\n") }
  if expired.size > 1 { text.add("    too old: lines {expired.join(", ")}\n") }

  var rows = List<List<Text>>()
  for age in reverse -days_since..days_logged {
    for record in in_full.filter(each => each.age == age) {
      road = record.road.filter(is_named).join(", ")
      rows.push([
        "line {record.line}",
        date_of(record),
        road,
        record.outcome,
        @remark(need, record),
      ])
    }
  }

  for line in unicode.format_table(rows, []).lines() { text.add("    {line}\n") }

  later = listed.filter(record => record.age < 0).map(record => "{record.line}")
  if later.size == 1 { text.add("    later: line {later[0]}\n") }
  if later.size > 1 { text.add("    later: lines {later.join(", ")}\n") }
  text
}

// Returns the last day on which a need is met, in days after today, or -1 if it isn't met today.
fn Student.met_until(self, need: Need) -> Int {
  var last = -1
  while @days_shown(need, last + 1) >= need.times { last += 1 }
  last
}

// Tries a success on each lesson day, to see whether it adds to the count on the test day.
fn Student.usable(self, need: Need, booked: Booked) -> List<Int> {
  without = @days_shown(need, booked.ahead)
  var usable = List<Int>()
  for day in 0..=booked.ahead {
    if not booked.days.is_empty() and not booked.days.has(week_from_today[day % 7]) { continue }

    success = Record { age: -day, skill: need.skill, road: need.road, outcome: "alone" }
    tried = Student { ..self, log: @log + [success] }
    if tried.days_shown(need, booked.ahead) > without { usable.push(day) }
  }

  usable
}

fn Student.is_out_of_reach(self, booked: Booked) -> Bool {
  @needs.any(need => @days_shown(need, booked.ahead) + @usable(need, booked).size < need.times)
}

fn Student.next_test(self, booked: Booked) -> Text {
  // After 9 days no record is left in any window, and from then on each week is like the last.
  for ahead in booked.ahead + 1..=booked.ahead + 16 {
    if not @is_out_of_reach(Booked { ..booked, ahead }) { return date_in(ahead) }
  }

  "none within 365 days"
}

fn Student.plan_line(self, need: Need, booked: Booked) -> Text {
  until = @met_until(need)
  status: Text = if until < 0 { "not met" } else { "met until {date_in(until)}" }
  start = "  {need.skill} ({@title(need)}): {status}"
  missing = need.times - @days_shown(need, booked.ahead)
  if missing <= 0 { return "{start}; lasts" }

  usable = @usable(need, booked).map(date_in)
  if usable.size < missing {
    return "{start}; needs {count_of(missing, "more day")} but has {count_of(usable.size, "usable lesson day")}"
  }

  "{start}; show alone on {missing} of {count_of(usable.size, "lesson day")} "
    + "from {usable[0]} to {usable[usable.size - 1]}"
}

fn Student.plan(self, booked: Booked) -> Text {
  required = @needs.filter(need => need.times > 0)
  lines = required.map(need => @plan_line(need, booked))
  var heading: Text = "NEEDS LESSONS"
  if lines.all(line => line.ends_with("; lasts")) { heading = "EVIDENCE LASTS" }
  if @is_out_of_reach(booked) { heading = "OUT OF REACH" }

  var text = "\nTest on {date_in(booked.ahead)}: {heading}\n{lines.join("\n")}\n"
  if required.map(need => @met_until(need)).min() is some(until) and until >= 0 {
    text.add("Ready until {date_in(until)} without more lessons\n")
  }

  if @is_out_of_reach(booked) { text.add("Next possible test: {@next_test(booked)}\n") }
  text
}

fn Student.expected(self, booked: Booked? = none) -> CommandResult {
  required = @needs.filter(need => need.times > 0)
  unmet = required.filter(need => @days_shown(need) < need.times)
  var judged = List<Text>(), optional = List<Text>()
  for need in required { judged.push_unique(need.skill) }
  for need in @needs {
    if not judged.has(need.skill) { optional.push_unique(need.skill) }
  }

  ready = judged.filter(skill => not unmet.any(need => need.skill == skill))
  var stdout: Text = if unmet.is_empty() { "READY" } else { "NOT READY" }
  stdout.add(" on {today}: {ready.size} of {count_of(judged.size, "skill")} ready\n")
  later = @log.count(record => record.age < 0)
  if later > 0 {
    stdout.add("Looking back: {count_of(later, "later lesson")} not judged\n")
  }

  stdout.add("\n")
  if not ready.is_empty() { stdout.add("Ready: {ready.join(", ")}\n") }
  if not unmet.is_empty() { stdout.add("Still to show alone:\n") }
  for need in unmet {
    days = count_of(need.times - @days_shown(need), "more day")
    stdout.add("  {need.skill} ({@title(need)}) on {days}\n")
  }

  warnings = required.filter_map(need => @warning(need))
  if not warnings.is_empty() {
    stdout.add("Needed help since last shown:\n{warnings.join("")}")
  }

  if not optional.is_empty() { stdout.add("Not required: {optional.join(", ")}\n") }
  for age in reverse -days_since..days_logged {
    for record in @log {
      if record.age == age and record.outcome == "failed" and optional.has(record.skill) {
        stdout.add("  {record.skill} failed on {date_of(record)} (line {record.line})\n")
      }
    }
  }

  if booked is some(given) { stdout.add(@plan(given)) }
  for skill in judged {
    stdout.add("\n{skill}: {if ready.has(skill) { "READY" } else { "NEEDS PRACTICE" }}\n")
    for need in required {
      if need.skill == skill { stdout.add(@evidence(need)) }
    }
  }

  CommandResult { exit_code: if unmet.is_empty() { 0 } else { 1 }, stdout }
}

test "the whole report and the exit code match the model" (seed: u64) with scenarios {
  var rng = random.new(seed)
  with_files("", "", () => {
    // Even a quick run, which tries few seeds, sees many students.
    for _ in 0..10 {
      var student = draw_student(edit rng)
      write_requirements(edit rng, student)
      write_lessons(edit rng, edit student)
      expect run_command("log needs --on {today}") == student.expected()

      booked = draw_booking(edit rng)
      var options = "--on {today} --test {date_in(booked.ahead)}"
      if not booked.days.is_empty() { options.add(" --days {booked.days.join(",")}") }
      expect run_command("log needs {options}") == student.expected(booked)
    }
  })
}

// Returns the lines that give a verdict or a count, which are all but the citations and the notice.
fn verdicts(ended: CommandResult) -> List<Text> {
  ended.stdout.lines()
    .filter(line => not line.starts_with("    ") and not line.starts_with("Looking back"))
    .filter(line => not line.contains(" failed on "))
    .map(line => "{line}")
}

test "looking back matches the model, and gives the verdict of the time" (seed: u64)
    with scenarios {
  var rng = random.new(seed)
  with_files("", "", () => {
    for _ in 0..10 {
      var student = draw_student(edit rng)
      write_requirements(edit rng, student)
      write_lessons(edit rng, edit student)
      at_the_time = run_command("log needs --on {today}")

      add_later_lessons(edit rng, edit student)
      write_lessons(edit rng, edit student)
      looking_back = run_command("log needs --on {today}")
      expect looking_back == student.expected()
      expect looking_back.exit_code == at_the_time.exit_code
      expect verdicts(looking_back) == verdicts(at_the_time)
    }
  })
}

test "the students that are drawn reach every kind of line" {
  var rng = random.new(1), reports = ""
  for _ in 0..200 {
    var student = draw_student(edit rng)
    add_later_lessons(edit rng, edit student)
    for at, edit record in student.log { record.line = at + 2 }
    reports.add(student.expected().stdout)
  }

  phrases = [
    "\nREADY on",
    "NOT READY on",
    "1 of 2 skills",
    "2 more days",
    "Needed help",
    "Not required",
    " failed on ",
    "slope: good",
    "no lessons",
    "too old: lines",
    "restarts",
    "had help",
    "lacks",
    "undone",
    "also prompted",
    "already counts",
    "alone  counts",
    "failed  too old",
    "1 later lesson not",
    "2 later lessons",
    "later: line ",
    "later: lines",
    "failed  later, not judged",
  ]
  expect phrases.filter(phrase => not reports.contains(phrase)) == []
}

test "the bookings that are drawn reach every kind of plan" {
  var rng = random.new(1), plans = ""
  for _ in 0..200 {
    student = draw_student(edit rng)
    plans.add(student.plan(draw_booking(edit rng)))
  }

  phrases = [
    "EVIDENCE LASTS",
    "NEEDS LESSONS",
    "OUT OF REACH",
    "not met; show",
    "not met; needs",
    "1 of 1 lesson day ",
    "from {today}",
    "has 0 usable",
    "has 1 usable",
    "Ready until",
    "test: 2024",
    "test: none",
  ]
  expect phrases.filter(phrase => not plans.contains(phrase)) == []
}

// Puts invisible marks anywhere at all: in a word, beside a quote, or between a CR and its LF.
fn add_marks(edit rng: Rng, file: Str) {
  marks: List<Text> = ["\u{200b}", "\u{200e}", "\u{200f}"]
  text = scenarios.read_file(file) else panic("it was just written")
  var marked = pick(edit rng, marks)
  for char in text.chars {
    marked.push_char(char)
    while rng.chance(0.2) { marked.add(pick(edit rng, marks)) }
  }

  write_file(file, marked)
}

test "invisible marks change nothing, wherever they are in either file" (seed: u64) with scenarios {
  var rng = random.new(seed)
  with_files("", "", () => {
    for _ in 0..10 {
      var student = draw_student(edit rng)
      write_requirements(edit rng, student)
      write_lessons(edit rng, edit student)
      add_marks(edit rng, "needs")
      add_marks(edit rng, "log")
      expect run_command("log needs --on {today}") == student.expected()
    }
  })
}
