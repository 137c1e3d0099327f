# Lesson Readiness Reporter

Reports which skills a learner driver is ready in and what still needs practice, citing the lessons
behind each verdict. Only recent, unprompted work in the required road conditions counts.

Build it with `stet build`, and run it on one student's lessons and your requirements:

    tmp/main examples/lessons.csv examples/requirements.csv --on 2025-12-01

```text
NOT READY on 2025-12-01: 1 of 2 skills ready

Ready: parking
Still to show alone:
  merging (light: dark) on 1 more day
Not required: cockpit drill

parking: READY
  Met (any conditions): shown on 2 days, needs 2 within 60 days
    too old: line 3
    line 4  2025-10-20  daylight, dry   failed  restarts the count
    line 5  2025-10-27  daylight, rain  alone   counts
    line 8  2025-11-17  dark, dry       alone   counts

merging: NEEDS PRACTICE
  Met (weather: rain): shown on 1 day, needs 1 within 90 days
    line 6   2025-10-27  daylight, rain  alone     counts
    line 7   2025-11-10  dark, dry       prompted  had help
    line 9   2025-11-24  dark, dry       alone     lacks weather: rain
    line 10  2025-11-24  dark, dry       alone     lacks weather: rain
  Not met (light: dark): shown on 1 day, needs 2 within 60 days
    line 6   2025-10-27  daylight, rain  alone     lacks light: dark
    line 7   2025-11-10  dark, dry       prompted  had help
    line 9   2025-11-24  dark, dry       alone     counts
    line 10  2025-11-24  dark, dry       alone     that day already counts
```

Under each requirement, every lesson in its skill is cited once. Old `alone` and `prompted` lessons
are listed by line number. A failure always gets a full row, with the remark `too old` if it's outside
that requirement's window.

A prompt doesn't undo the successes of earlier days, so the summary warns you of one, after any
`Still to show alone` lines and before `Not required`:

```text
Needed help since last shown:
  merging (light: dark) on 2025-03-10
```

A requirement is listed if it's met, and its skill was prompted in its conditions after the last day
that counts for it, up to the day judged. The date is that of the latest such prompt. The lines are
in the requirements' order, and the heading is left out if there are none. The warning changes
neither the verdict nor a plan.

Every failure in a skill that isn't required gets a line under `Not required`, sorted by date and
then by line. That includes repeats, old failures and those after the day judged. They change no
verdict, so check that none is a required skill that was misspelt:

```text
Not required: merge
  merge failed on 2025-03-07 (line 4)
```

Without `--on`, it judges today. It exits with 0 for ready, 1 for not ready, 2 for files or options
that it can't use, and 3 if the report couldn't be written.

## Looking back
`--on` a past day shows how things stood then, from the whole file. The lessons that the student has
had since play no part in the verdict, however they went. A lesson on the day itself is judged as
usual. With `--on 2025-10-15`, the report above has these lines:

```text
NOT READY on 2025-10-15: 0 of 2 skills ready
Looking back: 7 later lessons not judged
...
parking: NEEDS PRACTICE
  Not met (any conditions): shown on 0 days, needs 2 within 60 days
    too old: line 3
    line 4  2025-10-20  daylight, dry  failed  later, not judged
    later: lines 5, 8
```

`Looking back` counts every later row, including repeats and skills that aren't required. Later
`alone` and `prompted` lessons are listed by line number, in the file's order. A later failure keeps
its full row, so that you can check its date. Each of those two lines is left out if it has nothing
to say.

The whole file still has to be clear, and no lesson may be dated after today. A plan has to start
from the latest records, so with `--test` a lesson after the day judged is refused.

## Planning up to a test
`--test DATE` adds a plan after the summary, for a test from today to 365 days ahead. `--days` gives
the student's weekly lesson days, from `mon` to `sun`, and the default is all seven. Their case,
surrounding spaces, order and repeats don't matter. "Today" here is the day judged, so `--on` moves
it. Adding `--test 2026-01-15 --days mon,thu` to the command above gives:

```text
Test on 2026-01-15: NEEDS LESSONS
  parking (any conditions): met until 2025-12-26; show alone on 1 of 14 lesson days from 2025-12-01 to 2026-01-15
  merging (weather: rain): met until 2026-01-25; lasts
  merging (light: dark): not met; show alone on 1 of 14 lesson days from 2025-12-01 to 2026-01-15
```

Each requirement's line says `not met`, or the last day on which it stays met with no new records
(9999-12-31 at most). Its missing days are its `times`, less the recorded days that will still count
on the test day. The line ends with one of these:
- `lasts`, if none are missing.
- `show alone on N of K lesson days from FIRST to LAST`. Successes alone, in the required conditions,
  on any N of those days will meet it. A new prompt or failure can undo that, so plan again after one.
- `needs N more days but has K usable lesson days`, if there are too few.

A lesson day is usable if it's from today to the test day, and inside the requirement's window on the
test day. Today isn't usable if it already counts, or if the skill was prompted or failed today.
Several requirements can use the same lesson day.

The heading says `EVIDENCE LASTS` if every line lasts, `OUT OF REACH` if any has too few usable days,
and otherwise `NEEDS LESSONS`. A student who is ready today also gets `Ready until`, with the earliest
`met until` date. A test that's out of reach gets `Next possible test`, with the first later date
that wouldn't be, on any weekday up to 365 days after today. Some dates after that one may be out of
reach again.

A planned lesson is never evidence: the rest of the report and the exit code are the same as without
`--test`. A test date that's out of range is refused, and so is `--days` without `--test` or with an
empty or unknown name.

## The files
Both are UTF-8 CSV, with a header and one row on each line. Case, surrounding spaces, blank rows and
the order of columns don't matter. Case follows Unicode's default rules, so the Turkish `KARANLIK`
doesn't meet `karanlık`. Every cell, headings included, is read and printed as if the invisible
marks U+200B, U+200E and U+200F weren't there. Other invisible marks can still keep two spellings
from matching.

**Requirements** has `skill`, `times` and `within_days`. Every other column is a kind of road
condition, and you choose them: light, weather, road, traffic. A row's conditions have to hold
together in one lesson, and `any` or a blank accepts anything. A skill is ready when all of its rows
are met. List a skill that you teach but don't require with 0 times. A skill can't have both a
row with 0 times and a row with more: the file is refused, and each such row with 0 times is named.

```csv
skill,light,weather,times,within_days
parking,any,any,2,60
merging,any,rain,1,90
merging,dark,any,2,60
cockpit drill,,,0,
```

**Lessons** has `date` (YYYY-MM-DD), `skill`, `outcome` and the same condition columns. The outcome
is `alone`, `prompted` (for a hint or any other help) or `failed`.

```csv
date,skill,light,weather,outcome
2025-08-04,cockpit drill,daylight,dry,alone
2025-08-04,parking,daylight,dry,alone
2025-10-20,parking,daylight,dry,failed
```

The lessons must be those of one student. A column called `student`, `learner`, `pupil` or `name` is
refused in either file, whatever it holds. Mixed students can't be detected otherwise: with no such
column, or one that has another name, their lessons are pooled and may give READY.

## What counts
Only the lessons up to the day judged play a part, and "ago" is counted from that day.
- A success counts if it was `alone`, in the required conditions, and at most `within_days` days ago.
- A requirement counts each day once, and not at all if that skill was also prompted that day.
- A failure, in any conditions, restarts all of that skill's counts from the next day.
- Two successes on one day in different conditions each serve the requirements that they fit.
- An unclear record stops the report, and the lines to correct are listed. That covers a bad or
  future date, a year that's 100 or more years ago, an unknown skill, outcome or column, and a row
  with the wrong number of cells.
- A condition has to match as a whole, so a blank, `drak` or `daylight/dark` doesn't count as `dark`.

A mistake that still reads as a valid record can't be detected, and may make a student look ready.
Examples are last year's date on a failure, a success that's entered again with another date or other
conditions, and a hint that's noted anywhere but in the outcome. Conditions are free text, so an
`alone` lesson can count even if its weather is `???` or `with a hint`.

Since a wrong year can't be detected, old failures are printed with their dates so that you can check
them. Here a failure on 4 January 2026 was entered as 2025, and the student is still called ready:

```text
merging: READY
  Met (light: dark): shown on 2 days, needs 2 within 60 days
    too old: line 2
    line 5  2025-01-04  dark  failed  too old
    line 3  2025-12-10  dark  alone   counts
    line 4  2025-12-17  dark  alone   counts
```

## What's proved, and what's tested
The proofs hold for files of any size, with any number of columns. They cover the runs that finish,
and not one that panics or runs out of memory. They also assume that both files were accepted: one
unclear record means no verdict, even if it's dated after the day judged.

**Reading.** It's proved that:
- Every line with more than spaces, commas and quotes is read, and each cell is taken under its own
  heading (src/sheet.stet).
- Neither file has a column called `student`, `learner`, `pupil` or `name` (src/sheet.stet).
- Each row of the requirements is a requirement unless it says 0 times, and there are no others. It
  has that row's skill, numbers and conditions, from every condition column (src/syllabus.stet).
- No row of the requirements is dropped: it's a requirement, or its skill is among those that aren't
  required (src/syllabus.stet).
- Each row of the lessons is one lesson, with that row's line number, date, skill, outcome and
  conditions. No column is missing or unknown (src/logbook.stet).
- No lesson has an unknown skill, is a century old, or is dated after today. With `--test`, none is
  after the day judged either (src/logbook.stet, src/main.stet).

These proofs take Stet's libraries as they are, for splitting a line into cells, ignoring case and
spaces, and reading dates and numbers. They start from the text with the three invisible marks taken
out. That those are taken out, and nothing else is, is only tested.

**Judging.** It's proved that:
- The days that count are exactly those that the first three rules under "What counts" allow, each
  counted once (src/rules.stet).
- For each requirement, every lesson in its skill is either counted or set aside for a true reason,
  just once (src/rules.stet). The remark that's printed beside it is only tested.
- A skill, and the student, is judged ready exactly when each of its requirements has enough such
  days (src/verdict.stet).
- A row only counts if it says `alone` and has every condition that the requirement's row names. No
  count is ever raised by adding prompted or failed records, or by waiting without a new lesson. Nor
  is it raised by entering a record again with the same date, skill and conditions, whatever the
  outcome (src/harms.stet).
- Lessons after the day judged never change a count, or the verdict on a skill or on the student,
  however they went and wherever they are in the file (src/harms.stet).

**Planning.** It's proved that:
- The plan is for the test date that was given, which is from today to 365 days ahead
  (src/booking.stet, src/main.stet).
- Each requirement's `met until` date, missing days and usable days are just as described above. So
  are the choice of heading, the `Ready until` date and the next possible test (src/plan.stet).
- Successes alone, in the required conditions, on any N of the usable days meet the requirement on
  the test day, unless a new prompt or failure in that skill is recorded too. Fewer days never do. If
  it's out of reach, nothing on the student's lesson days can meet it. It lasts exactly when no more
  lessons are needed (src/reliance.stet).

Those proofs take the student's weekly lesson days as given. Reading them from `--days`, and using
all seven without it, is only tested.

**Reporting.** It's proved that:
- The headline, the count of ready skills, the "Ready:" line and each READY, NEEDS PRACTICE, Met and
  Not met agree with those verdicts. "Still to show alone" has a line for just the requirements that
  aren't met, each naming its skill (src/report.stet).
- A requirement is under "Needed help since last shown" exactly when it's met and its skill was
  prompted, in its conditions, after the last day that counts and up to the day judged. Its line has
  its skill and the latest such date. The lines are in the requirements' order, and the heading is
  there just when they are (src/harms.stet, src/report.stet).
- The "Looking back" line is directly under the headline, just when there are lessons after the day
  judged, and it counts them all (src/verdict.stet, src/report.stet).
- Under each requirement, every lesson in its skill is given a row, or a place in the "too old" or
  the "later" list, exactly once. Nothing is listed as too old or later unless it is. A failure
  always gets a row. A row has its lesson's line number and date, and says whether it failed
  (src/report.stet).
- The "Not required" line lists just the skills that are named but have no requirement
  (src/syllabus.stet, src/report.stet).
- Every failure in the lessons has such a row, or else a line in the report with its skill, date and
  line number. Just the failures in skills that aren't required get those lines (src/verdict.stet,
  src/report.stet). Their order, and that each comes only once, are only tested.
- A plan only adds its own lines, after the summary and any "Not required" lines (src/report.stet).
- The command judges all that it read from the two files, on the day that was asked for, and prints
  just that report, with any plan. It then exits with 0 if the student is ready and 1 if not, whatever
  the plan says. Apart from `--help`, nothing else exits with 0 (src/main.stet).

**Only tested:**
- Turning the report into text: printing the rows and the two lists in order, joining the lines, and
  replacing control characters.
- All of the plan's text. Its dates, numbers and choice of heading are proved as they're worked out,
  and not as they're printed.
- A row's conditions, whether it says `alone` or `prompted`, and its remark, such as `counts` or
  `had help`. Also that an old or later success goes in its list, and not in a row.
- The numbers and conditions that are printed for a requirement, as in "shown on 1 day, needs 2" and
  "on 1 more day". Also "no lessons recorded", and the order of the "Not required" list.
- Reading the command line, and that valid options and files are accepted.
- The refusals that aren't named above, and every refusal's message.
- Finding today's date and refusing an unknown time zone, and the exit codes 2 and 3.

One test compares the whole report and the exit code with a separate model of the rules, on generated
files of varied layouts, with and without a plan or later lessons (src/whole_report.tests).

**Checked at run time:** that a cell is only looked up in a column that exists, and the usual guards
on indexes and arithmetic. A bug there would stop the command with no verdict.
