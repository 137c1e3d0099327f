# Lesson Readiness Reporter

This program helps a driving instructor decide whether a student is ready to book a test. It compares
the student's lesson records with your requirements, and reports which skills are ready and what
still needs practice. It counts only recent work that the student did without help, in the road
conditions that you require, and it cites the lessons behind each verdict.

## Getting started
You write two CSV files, in a spreadsheet or a text editor. The two below are in the examples folder.

**The requirements file** says what a student has to show. Each row names a `skill`, the number of
different days on which it has to be shown (`times`), and how recent those days have to be
(`within_days`). Every other column is a kind of road condition, and you choose those yourself. List
a skill that you teach but don't require with 0 times. This is examples/requirements.csv:

```csv
skill,light,weather,times,within_days
parking,any,any,2,60
merging,any,rain,1,90
merging,dark,any,2,60
cockpit drill,,,0,
```

**The lessons file** has one student's records. Each row has a `date` (YYYY-MM-DD), a `skill`, the
same condition columns, and an `outcome`. The outcome is `alone`, `prompted` (for a hint or any other
help) or `failed`. This is examples/lessons.csv:

```csv
date,skill,light,weather,outcome
2025-08-04,cockpit drill,daylight,dry,alone
2025-08-04,parking,daylight,dry,alone
2025-10-20,parking,daylight,dry,failed
2025-10-27,parking,daylight,rain,alone
2025-10-27,merging,daylight,rain,alone
2025-11-10,merging,dark,dry,prompted
2025-11-17,parking,dark,dry,alone
2025-11-24,merging,dark,dry,alone
2025-11-24,merging,dark,dry,alone
```

Build the program, and run it on the two files:

```sh
stet build
tmp/main examples/lessons.csv examples/requirements.csv --on 2025-12-01
```

It prints a summary, and then the lessons behind each skill's verdict, with their line numbers:

```text
NOT READY on 2025-12-01: 1 of 2 skills ready

Ready: parking
Still to show alone:
  merging (light: dark) on 1 more day
Not required: cockpit drill

parking: READY
  Met (any conditions): shown on 2 days, needs 2 within 60 days
    too old: line 3
    line 4  2025-10-20  daylight, dry   failed  restarts the count
    line 5  2025-10-27  daylight, rain  alone   counts
    line 8  2025-11-17  dark, dry       alone   counts

merging: NEEDS PRACTICE
  Met (weather: rain): shown on 1 day, needs 1 within 90 days
    line 6   2025-10-27  daylight, rain  alone     counts
    line 7   2025-11-10  dark, dry       prompted  had help
    line 9   2025-11-24  dark, dry       alone     lacks weather: rain
    line 10  2025-11-24  dark, dry       alone     lacks weather: rain
  Not met (light: dark): shown on 1 day, needs 2 within 60 days
    line 6   2025-10-27  daylight, rain  alone     lacks light: dark
    line 7   2025-11-10  dark, dry       prompted  had help
    line 9   2025-11-24  dark, dry       alone     counts
    line 10  2025-11-24  dark, dry       alone     that day already counts
```

This student needs to merge alone in the dark on one more day.

`--on` names the day to judge, and without it the program judges today. It exits with 0 for ready, 1
for not ready, 2 for files or options that it can't use, and 3 if the report couldn't be written.

## What counts
Only the lessons up to the day judged play a part, and "ago" is counted from that day.
- A success counts if it was `alone`, in the required conditions, and at most `within_days` days ago.
- A requirement counts each day once, and not at all if that skill was also prompted that day.
- A failure, in any conditions, restarts all of that skill's counts from the next day.
- A requirement's conditions have to hold together in one lesson, and `any` or a blank accepts
  anything. Otherwise a condition has to match as a whole, so a lesson with a blank, `drak` or
  `daylight/dark` doesn't count as `dark`.
- Two successes on one day in different conditions each serve the requirements that they fit.
- A skill is ready when all of its requirements are met, and the student is ready when every
  required skill is.

## More about the files
Both files are UTF-8, with a header and one row on each line. Case, surrounding spaces, blank rows
and the order of columns don't matter. Every cell, headings included, is read and printed as if the
invisible marks U+200B, U+200E and U+200F weren't there.

The program gives no verdict, and lists the lines to correct, if it finds any of these:
- A record is unclear. That covers a bad date, a date after today, an unknown skill, outcome or
  column, and a row with the wrong number of cells. It also covers a year that's 100 or more years
  before the day judged, or before today if that's earlier.
- A skill has both a row with 0 times and a row with more. Each such row with 0 times is named.
- Either file has a column called `student`, `learner`, `pupil` or `name`, whatever it holds. The
  lessons must be those of one student.

## More about the report
Under each requirement, every lesson in its skill is cited once. Old `alone` and `prompted` lessons
are listed by line number. A failure always gets a full row, with the remark `too old` if it's outside
that requirement's window.

A prompt doesn't undo the successes of earlier days, so the summary warns you of one, after any
`Still to show alone` lines and before `Not required`:

```text
Needed help since last shown:
  merging (light: dark) on 2025-03-10
```

A requirement is listed there if it's met, and its skill was prompted in its conditions after the last day
that counts for it, up to the day judged. The date is that of the latest such prompt. The lines are
in the requirements' order, and the heading is left out if there are none. The warning changes
neither the verdict nor a plan.

Every failure in a skill that isn't required gets a line under `Not required`, sorted by date and
then by line. That includes repeats, old failures and those after the day judged. They change no
verdict, so check that none is a required skill that was misspelt:

```text
Not required: merge
  merge failed on 2025-03-07 (line 4)
```

## Looking back
Give `--on` a past day to see how things stood then. The lessons that the student has had since play
no part in the verdict, however they went. A lesson on the day itself is judged as usual. With
`--on 2025-10-15`, the example's report has these lines:

```text
NOT READY on 2025-10-15: 0 of 2 skills ready
Looking back: 7 later lessons not judged
...
parking: NEEDS PRACTICE
  Not met (any conditions): shown on 0 days, needs 2 within 60 days
    too old: line 3
    line 4  2025-10-20  daylight, dry  failed  later, not judged
    later: lines 5, 8
```

`Looking back` counts every later row, including repeats and skills that aren't required. Later
`alone` and `prompted` lessons are listed by line number, in the file's order. A later failure keeps
its full row, so that you can check its date. Each of those two lines is left out if it has nothing
to say.

The whole file still has to be clear, and no lesson may be dated after today. A plan has to start
from the latest records, so with `--test` a lesson after the day judged is refused.

## Planning up to a test
`--test DATE` adds a plan after the summary. The test can be on the day judged, or up to 365 days
after it. `--days` gives the student's weekly lesson days, from `mon` to `sun`, and the default is
all seven. Their case, surrounding spaces, order and repeats don't matter. Adding
`--test 2026-01-15 --days mon,thu` to the example's command gives this plan:

```text
Test on 2026-01-15: NEEDS LESSONS
  parking (any conditions): met until 2025-12-26; show alone on 1 of 14 lesson days from 2025-12-01 to 2026-01-15
  merging (weather: rain): met until 2026-01-25; lasts
  merging (light: dark): not met; show alone on 1 of 14 lesson days from 2025-12-01 to 2026-01-15
```

Each requirement's line says `not met`, or the last day on which it stays met with no new records
(9999-12-31 at most). Its missing days are its `times`, less the recorded days that will still count
on the test day. The line ends with one of these:
- `lasts`, if none are missing.
- `show alone on N of K lesson days from FIRST to LAST`. Successes alone, in the required conditions,
  on any N of those days will meet it. A new prompt or failure can undo that, so plan again after one.
- `needs N more days but has K usable lesson days`, if there are too few.

A lesson day is usable if it's from the day judged to the test day, and inside the requirement's
window on the test day. The day judged isn't usable if it already counts, or if the skill was
prompted or failed on it. Several requirements can use the same lesson day.

The heading says `EVIDENCE LASTS` if every line lasts, `OUT OF REACH` if any has too few usable days,
and otherwise `NEEDS LESSONS`. A student who is ready also gets `Ready until`, with the earliest
`met until` date. A test that's out of reach gets `Next possible test`, with the first later date
that wouldn't be, on any weekday up to 365 days after the day judged. Some dates after that one may
be out of reach again.

A planned lesson is never evidence: the rest of the report and the exit code are the same as without
`--test`. A test date that's out of range is refused, and so is `--days` without `--test` or with an
empty or unknown name.

## Limits
- A mistake that still reads as a valid record can't be detected, and may make a student look ready.
  Examples are last year's date on a failure, a success that's entered again with another date or
  other conditions, and a hint that's noted anywhere but in the outcome.
- Conditions are free text, so an `alone` lesson can count even if its weather is `???` or
  `with a hint`.
- Two students in one file are only noticed by the four column names above. With no such column, or
  one that has another name, their lessons are pooled and may give READY.
- A file that's cut short at the end of a row looks whole. If it has lost a failure or a
  requirement, the student may be called ready. A row that's cut just before its last condition
  looks whole too, since a blank accepts anything.
- Looking back uses the requirements as they are now. If you've changed them since that day, the
  verdict may not be the one that you got at the time.
- Case follows Unicode's default rules, so the Turkish `KARANLIK` doesn't meet `karanlık`. Invisible
  marks other than the three above can also keep two spellings from matching.

Since a wrong year can't be detected, old failures are printed with their dates so that you can check
them. Here a failure on 4 January 2026 was entered as 2025, and the student is still called ready:

```text
merging: READY
  Met (light: dark): shown on 2 days, needs 2 within 60 days
    too old: line 2
    line 5  2025-01-04  dark  failed  too old
    line 3  2025-12-10  dark  alone   counts
    line 4  2025-12-17  dark  alone   counts
```

## What's proved, and what's tested
These things are proved, for files of any size:
- **Reading.** Each row becomes just the lesson, the requirement or the unrequired skill that it
  states, and none is dropped. No file with a student column is accepted, nor a lesson with an unknown
  skill or a date that's out of range (src/sheet.stet, syllabus.stet, logbook.stet, lesson_dates.stet).
- **Judging.** The days that count are exactly those that the first three rules under "What counts"
  allow, and a skill or a student is ready exactly when there are enough. No count is raised by help,
  by a failure, by waiting, or by repeating a record's date, skill and conditions. Lessons after the
  day judged change no verdict (src/rules.stet, verdict.stet, harms.stet).
- **Planning.** The plan's dates, numbers and choice of heading are worked out as described above.
  The successes that it asks for meet their requirement, unless there's also a new prompt or failure
  in that skill, and fewer days never do (src/plan.stet, reliance.stet).
- **Reporting.** The report's verdicts, and the exit codes 0 and 1, agree with that judging. Each
  lesson in a required skill is given one citation under each of its requirements, no failure is
  left out, and help is warned of exactly as described above (src/report/, disclosure.stet, main.stet).

The proofs cover runs that accept both files and finish, and not one that panics or runs out of
memory. They take Stet's libraries as they are, for splitting a line into cells, ignoring case and
spaces, and reading dates and numbers.

Everything else is only tested, and that includes these jobs:
- Reading the command line and `--days`, finding today's date, and removing the invisible marks.
- Accepting valid files and options, the other refusals, every refusal's message, and the exit codes
  2 and 3.
- Turning the citations and the other lines into text, and ordering the rows and lists.
- Printing the plan, a requirement's numbers and conditions, and a row's conditions, its remark and
  whether it says `alone` or `prompted`.

On generated files, src/whole_report.tests compares the whole report and the exit code with a separate
model of the rules. Column lookups, indexes and arithmetic are checked as the program runs, so a bug
there would stop it with no verdict.
