# Notes

## Open questions
None.

## Rules that must always hold
1. A success that took a hint or any other help never counts, however often it happens.
2. A demonstration that's older than I allow never counts.
3. Work in other conditions never stands in for the conditions that I require.
4. A duplicated record never makes a student look better prepared. A duplicate is a record with the
   same date, skill and conditions as another.
5. An unclear record never makes a student look better prepared. One such record stops the whole
   report, and a year that's 100 or more years back is unclear.
6. After a failure, in any conditions, only later successes count for any of that skill's
   requirements. That holds for any day judged from the failure's own day on.
7. A student is called ready exactly when every requirement is met, and each verdict cites the
   lessons behind it.
8. A requirement counts each day once, and not at all if that skill was also prompted that day.
9. Under each requirement, every failure in its skill is shown with its date, however old it is,
   and even if it came after the day judged. So is every failure in a skill that isn't required,
   under the `Not required` line, where it changes no verdict.
10. Under each requirement, every lesson in its skill is cited exactly once, either by a row or by
    its number.
11. The plan can be relied on. Successes alone, in the required conditions, on any N of the usable
    days meet that requirement on the test day, and fewer lesson days never do. It says `lasts`
    exactly when no more are needed.
12. A planned lesson is never evidence. Apart from the plan, the report and the exit code are just
    what they'd be without `--test`. But a plan has to start from the latest records, so `--test`
    refuses a lesson after the day judged.
13. The lessons that a student has had since the day judged never change that day's verdict.
14. Looking back changes nothing in the report or the exit code for a file with no lesson after the
    day judged.
15. No row of the requirements is silently dropped: it's judged, or its skill is listed as not
    required. So a row with 0 times is refused if another row requires its skill.
16. A met requirement is under `Needed help since last shown` exactly when its skill was prompted,
    in its conditions, after the last day that counts for it and up to the day judged. That warning
    changes neither the verdict nor the plan.

## Other rules
- Today is the date in the machine's time zone. An unknown zone is refused, even with `--on`.
- A lesson dated after today is refused, whatever day is judged. Any other unclear record stops the
  report too, even if it's dated after the day judged.
- The 100 years of rule 5 are counted back from the day judged, or from today if that's earlier.
- Requirements are refused if they require nothing, or ask for more times than the window has days.
- A condition column can't be called `date` or `outcome`, and a column with no name has to be empty.
- A `student`, `learner`, `pupil` or `name` column is refused before any other fault in the columns,
  and each such column is named.
- Problems are listed for one file at a time, requirements first, and one for each row.
- Names are printed as they're compared: in lower case, with `ß` as `ss` and `ς` as `σ`.
- U+200B, U+200E and U+200F are ignored anywhere in either file, even outside a cell's quotes, so a
  row with nothing else in it is blank. They aren't ignored on the command line.
- Two successes on one day in different conditions are two real drives, and each serves the
  requirements that it fits.
- Conditions are free text, with no list of allowed values. Only the outcome says whether there was
  help.
- A failure that's outside a requirement's own window gets a row there with the remark `too old`,
  whatever its conditions and whether or not the requirement is met. Entered twice, it gets two.
- Old `alone` and `prompted` lessons are cited by line number alone, in a `too old:` list above the
  rows. The list is left out when it would be empty.
- A failure after the day judged keeps its full row (rule 9), with the remark `later, not judged`.
  It's counted in the `Looking back` line, and isn't in the `later:` list.
- A requirement's rows are one table, sorted by date and then by line.
- `no lessons recorded` is printed only for a skill that has none, whether recent, old or later.
- `--test` and `--days` are checked before either file is read, and one fault is named at a time.
- If `--test` or `--days` is given twice, the last one is used, as with `--on`.
- The search for the next possible test stops at 9999-12-31, if that's less than 365 days away.
- In the plan, as in the summary, a count of 1,000 or more days is printed with commas. So is a
  count of later lessons.
