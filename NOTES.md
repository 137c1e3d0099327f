# Notes

## Open questions
None.

## Rules that must always hold
1. A success that took a hint or any other help never counts, however often it happens. Nor does any
   success on a day when that skill was also prompted.
2. A demonstration that's older than I allow never counts.
3. Work in other conditions never stands in for the conditions that I require.
4. A duplicated record never makes a student look better prepared, since a requirement counts each
   day once. A duplicate is a record with the same date, skill and conditions as another.
5. An unclear record never makes a student look better prepared. One such record stops the whole
   report, even if it's dated after the day judged. A date is unclear if it's after today, whatever
   day is judged, or if its year is 100 or more years before the earlier of today and the day judged.
6. After a failure, in any conditions, only later successes count for any of that skill's
   requirements. That holds for any day judged from the failure's own day on.
7. A student is called ready exactly when every requirement is met.
8. No lesson hides behind a verdict. Under each requirement, every lesson in its skill is cited
   exactly once. An `alone` or `prompted` lesson that's too old for that requirement, or after the day
   judged, is cited by its line number alone. Every other lesson gets a row with its date, so every
   failure does, whatever its date and conditions, and even if it's a repeat. Every failure in a
   skill that isn't required is shown under `Not required`, where it changes no verdict.
9. The lessons that a student has had since the day judged never change that day's verdict.
10. The plan can be relied on. Successes alone, in the required conditions, on any N of the usable
    days meet that requirement on the test day, and fewer lesson days never do. It says `lasts`
    exactly when no more are needed.
11. A planned lesson is never evidence. Apart from the plan, the report and the exit code are just
    what they'd be without `--test`. But a plan has to start from the latest records, so `--test`
    refuses a lesson after the day judged.
12. No row of the requirements is silently dropped: it's judged, or its skill is listed as not
    required. So a row with 0 times is refused if another row requires its skill.
13. A met requirement is under `Needed help since last shown` exactly when its skill was prompted,
    in its conditions, after the last day that counts for it and up to the day judged. That warning
    changes neither the verdict nor the plan.

## Other rules
- Today is the date in the machine's time zone. An unknown zone is refused, even with `--on`.
- If an option is given twice, the last one is used.
- `--test` and `--days` are checked before either file is read, and one fault is named at a time.
- Problems are listed for one file at a time, requirements first, in line order and one for each row.
  A student column is refused before any other fault in the columns, and each such column is named.
- Requirements are refused if they require nothing, or ask for more times than the window has days.
- A condition column can't be called `date` or `outcome`, and a column with no name has to be empty.
- U+200B, U+200E and U+200F are ignored even outside a cell's quotes, so a row with nothing else in
  it is blank. They aren't ignored on the command line.
- Names are printed as they're compared: in lower case, with `ß` as `ss` and `ς` as `σ`.
- A requirement's rows are one table, sorted by date and then by line, with any `too old:` list above
  it and any `later:` list below. `no lessons recorded` is printed only if there's none of the three.
- A count of 1,000 or more days, or of later lessons, is printed with commas.
- The search for the next possible test stops at 9999-12-31, if that's less than 365 days away.
