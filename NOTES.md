# Notes

## Open questions
- **Should a failure in one set of conditions count against the others?** For now it does. A failure
  restarts every count for its skill, so a student who failed a merge in daylight yesterday isn't
  called ready to merge in the dark. It also means that a failure in snow undoes dry-road successes.
- **Can a skill be shown twice in one day?** Records have no time, so a second attempt looks just
  like a duplicate. For now a requirement counts each day once, and a day on which the skill also
  needed a prompt doesn't count. Two successes on one day in different conditions are taken as two
  real drives, and each can serve the requirement that it fits. So a daylight merge that's entered
  again as `dark` can make a student ready, against rule 4. Refusing such pairs would stop that, but
  would also refuse a real lesson that runs from daylight into darkness.
- **Should the report point out old failures?** A recent failure that's typed with last year's date
  expires, and can leave a student ready, against rule 5. For now it's cited only as `too old: line 3`.
  Printing each old failure's date would let you spot the slip, but make the report longer.
- **Should a condition have to come from a list?** For now any text is accepted, and it's ignored
  where a requirement says `any`. So a record that says `alone` counts even if its weather is `???` or
  `with a hint`, or if both files have a `help` column and it says `yes`. Refusing those would take a
  list of the allowed values, which you'd have to keep.
- **Should one unclear record stop the whole report?** For now it does, since the record might be a
  failure, and leaving it out would flatter the student.

## Rules that must always hold
1. A success that took a hint or any other help never counts, however often it happens.
2. A demonstration that's older than I allow never counts.
3. Work in other conditions never stands in for the conditions that I require.
4. A duplicated record never makes a student look better prepared.
5. An unclear record never makes a student look better prepared.
6. After a failure, only later successes count for that skill.
7. A student is called ready exactly when every requirement is met, and each verdict cites the
   lessons behind it.

## Other rules
- Today is the date in the machine's time zone. An unknown zone is refused, even with `--on`.
- A lesson dated after `--on` is refused like a future one, so looking back needs a trimmed file.
- Requirements are refused if they require nothing, or ask for more times than the window has days.
- A condition column can't be called `date` or `outcome`, and a column with no name has to be empty.
- Problems are listed for one file at a time, requirements first, and one for each row.
- Names are printed as they're compared: in lower case, with `ß` as `ss` and `ς` as `σ`.
- Expired lessons are cited by line number alone.
