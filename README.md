# Lesson Readiness Reporter

Reports which skills a learner driver is ready in and what still needs practice, citing the lessons
behind each verdict. Only recent, unprompted work in the required road conditions counts.

Build it with `stet build`, and run it on one student's lessons and your requirements:

    tmp/main examples/lessons.csv examples/requirements.csv --on 2025-12-01

```text
NOT READY on 2025-12-01: 1 of 2 skills ready

Ready: parking
Still to show alone:
  merging (light: dark) on 1 more day
Not required: cockpit drill

parking: READY
  Met (any conditions): shown on 2 days, needs 2 within 60 days
    too old: line 3
    line 4  2025-10-20  daylight, dry   failed  restarts the count
    line 5  2025-10-27  daylight, rain  alone   counts
    line 8  2025-11-17  dark, dry       alone   counts

merging: NEEDS PRACTICE
  Met (weather: rain): shown on 1 day, needs 1 within 90 days
    line 6   2025-10-27  daylight, rain  alone     counts
    line 7   2025-11-10  dark, dry       prompted  had help
    line 9   2025-11-24  dark, dry       alone     lacks weather: rain
    line 10  2025-11-24  dark, dry       alone     lacks weather: rain
  Not met (light: dark): shown on 1 day, needs 2 within 60 days
    line 6   2025-10-27  daylight, rain  alone     lacks light: dark
    line 7   2025-11-10  dark, dry       prompted  had help
    line 9   2025-11-24  dark, dry       alone     counts
    line 10  2025-11-24  dark, dry       alone     that day already counts
```

Under each requirement, every lesson in its skill is cited once. Old `alone` and `prompted` lessons
are listed by line number. A failure always gets a full row, with the remark `too old` if it's outside
that requirement's window.

Without `--on`, it judges today. Give a planned test day to see whether the evidence lasts until
then. It exits with 0 for ready, 1 for not ready, 2 for files or options that it can't use, and 3 if
the report couldn't be written.

## The files
Both are UTF-8 CSV, with a header and one row on each line. Case, surrounding spaces, blank rows and
the order of columns don't matter.

**Requirements** has `skill`, `times` and `within_days`. Every other column is a kind of road
condition, and you choose them: light, weather, road, traffic. A row's conditions have to hold
together in one lesson, and `any` or a blank accepts anything. A skill is ready when all of its rows
are met. List a skill that you teach but don't require with 0 times.

```csv
skill,light,weather,times,within_days
parking,any,any,2,60
merging,any,rain,1,90
merging,dark,any,2,60
cockpit drill,,,0,
```

**Lessons** has `date` (YYYY-MM-DD), `skill`, `outcome` and the same condition columns. The outcome
is `alone`, `prompted` (for a hint or any other help) or `failed`.

```csv
date,skill,light,weather,outcome
2025-08-04,cockpit drill,daylight,dry,alone
2025-08-04,parking,daylight,dry,alone
2025-10-20,parking,daylight,dry,failed
```

## What counts
- A success counts if it was `alone`, in the required conditions, and at most `within_days` days ago.
- A requirement counts each day once, and not at all if that skill was also prompted that day.
- A failure, in any conditions, restarts all of that skill's counts from the next day.
- Two successes on one day in different conditions each serve the requirements that they fit.
- An unclear record stops the report, and the lines to correct are listed. That covers a bad or
  future date, a year that's 100 or more years ago, an unknown skill, outcome or column, and a row
  with the wrong number of cells.
- A condition has to match as a whole, so a blank, `drak` or `daylight/dark` doesn't count as `dark`.

A mistake that still reads as a valid record can't be detected, and may make a student look ready.
Examples are last year's date on a failure, a success that's entered again with another date or other
conditions, and a hint that's noted anywhere but in the outcome. Conditions are free text, so an
`alone` lesson can count even if its weather is `???` or `with a hint`.

Since a wrong year can't be detected, old failures are printed with their dates so that you can check
them. Here a failure on 4 January 2026 was entered as 2025, and the student is still called ready:

```text
merging: READY
  Met (light: dark): shown on 2 days, needs 2 within 60 days
    too old: line 2
    line 5  2025-01-04  dark  failed  too old
    line 3  2025-12-10  dark  alone   counts
    line 4  2025-12-17  dark  alone   counts
```

## What's proved, and what's tested
The proofs hold for files of any size, with any number of columns. They cover the runs that finish,
and not one that panics or runs out of memory.

**Reading.** If the files are accepted, it's proved that:
- Every line with more than spaces, commas and quotes is read, and each cell is taken under its own
  heading (src/sheet.stet).
- Each row of the requirements is a requirement unless it says 0 times, and there are no others. It
  has that row's skill, numbers and conditions, from every condition column (src/syllabus.stet).
- Each row of the lessons is one lesson, with that row's line number, date, skill, outcome and
  conditions. None has an unknown skill, or a date that's too late or a century old, and no column
  is missing or unknown (src/logbook.stet).

These proofs take Stet's libraries as they are, for splitting a line into cells, ignoring case and
spaces, and reading dates and numbers.

**Judging.** It's proved that:
- The days that count are exactly those that the first three rules above allow, each counted once
  (src/rules.stet).
- For each requirement, every lesson in its skill is either counted or set aside, just once, and the
  reason for setting it aside is true (src/rules.stet). Which is given, when several are true, is
  only tested.
- A skill, and the student, is judged ready exactly when each of its requirements has enough such
  days (src/verdict.stet).
- A row only counts if it says `alone` and has every condition that the requirement's row names. No
  count is ever raised by adding prompted or failed records, or by waiting without a new lesson. Nor
  is it raised by entering a record again with the same date, skill and conditions, whatever the
  outcome (src/harms.stet).

**Reporting.** It's proved that:
- The headline, the count of ready skills, the "Ready:" line and each READY, NEEDS PRACTICE, Met and
  Not met agree with those verdicts. "Still to show alone" has a line for just the requirements that
  aren't met, each naming its skill (src/report.stet). That's proved of the report's lines. Joining
  them and replacing control characters is only tested.
- Under each requirement, every lesson in its skill is given either a row or a place in the "too old"
  list, exactly once. Only a lesson that's outside the window goes in the list, and never a failure.
  A row's cells have its lesson's line number and date, and say whether it failed (src/report.stet).
  Turning the rows and the list into lines of text is only tested.
- The command judges all that it read from the two files, on the day that was asked for, and prints
  just that report. It then exits with 0 if the student is ready and 1 if not. Apart from `--help`,
  nothing else exits with 0 (src/main.stet).

**Only tested:**
- The order and layout of the rows and the "too old" list, the rest of each row's cells, and that
  every old success goes in that list.
- The days and conditions that are printed for a requirement, "no lessons recorded", and the "Not
  required" list.
- That a valid file is accepted as a whole, the refusals that aren't named above, and their messages.
- Finding today's date and refusing an unknown time zone, and the exit codes 2 and 3.

One test compares the whole report and the exit code with a separate model of the rules, on generated
files of varied layouts (src/whole_report.tests).

**Checked at run time:** that a cell is only looked up in a column that exists, and the usual guards
on indexes and arithmetic. A bug there would stop the command with no verdict.
