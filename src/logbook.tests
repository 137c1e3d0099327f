import ./helpers { problems_of }
import ./lesson_dates
import ./records { Condition }

const today = Date { year: 2024, month: 3, day: 10 }

fn read_log(text: Str) -> List<Lesson> {
  course = syllabus.read("skill,light,times,within_days\nmerging,dark,1,30\nstopping,,0,") catch _ {
    panic("those requirements are clear")
  }

  read(text, course, lesson_dates.allowed(today, today, is_planning: false))
}

fn problems_in(text: Str) -> List<Text> {
  problems_of(() => { _ = read_log(text) })
}

fn problems_in_row(row: Str) -> List<Text> { problems_in("date,skill,light,outcome\n{row}") }

test "records are read by column name" {
  dark = Condition { kind: "light", value: "dark" }
  expect read_log(
    "outcome,light,skill,date\nAlone,Dark,Merging,2024-03-10\nfailed,,stopping,2024-03-10"
  )
    == [
      Lesson { line: 2, date: today, skill: "merging", conditions: [dark], outcome: :alone },
      Lesson { line: 3, date: today, skill: "stopping", conditions: [], outcome: :failed },
    ]
}

test "a new student has no records" { expect read_log("date,skill,light,outcome\n").is_empty() }

test "the columns have to match the requirements" {
  expect problems_in("date,skill,outcome") == [`1: there's no "light" column`]
  expect problems_in("date,skill,light,outcome,help")
    == [`1: unknown column "help". If it's a road condition, add it to the requirements too`]
}

test "an unclear date is refused" {
  date = each("", "2024-02-30", "03/04/2024", "2024-3-1")
  expect problems_in_row("{date},merging,dark,failed")
    == ["2: the date should be a real day written YYYY-MM-DD, not \"{date}\""]
}

test "a future date is refused" (outcome: Outcome) {
  expect problems_in_row("2024-03-11,merging,dark,{outcome.name}")
    == ["2: the date 2024-03-11 is after 2024-03-10"]
}

test "a failure can't be lost under a misspelled or missing skill" {
  expect problems_in_row("2024-03-01,mergng,dark,failed\n2024-03-01,,dark,failed") == [
    `2: unknown skill "mergng". Correct it, or list it in the requirements with 0 times`,
    "3: the skill is blank",
  ]
}

test "an unclear outcome is refused" {
  outcome = each("", "ok", "alone?", "alone with a hint", "fail")
  expect problems_in_row("2024-03-01,merging,dark,{outcome}")
    == ["2: the outcome should be alone, prompted or failed, not \"{outcome}\""]
}

test "a date is accepted in just one century, the latest that it could be in" (outcome: Outcome) {
  year_in_century = each(0, 24, 25, 99)
  accepted = List.filled_by(100, century => century * 100 + year_in_century).filter(year => {
    problems_in_row("{year.zero_pad(4)}-03-01,merging,dark,{outcome.name}").is_empty()
  })

  expect accepted == [year_in_century + if year_in_century <= 24 { 2000 } else { 1900 }]
}
