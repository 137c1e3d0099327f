# Reviews

## 2027-01-06, at 1df1cf7 (after looking back was added)
No bug found.

### What was tried
All of it was run on the built program.
- 3,000 generated students, against a model written for this review, with shuffled rows and columns,
  repeats, windows from 0 to 400 days, leap days and year ends. The exit code, the counts, the
  citations, the `Looking back` line and each line of the plan all agreed.
- Odd text: stray and unclosed quotes, a cell over two lines, lone CRs, byte-order marks, UTF-16,
  Latin-1, control characters, and near misses for `alone`, `dark` and a date. None gave a false READY.
- Odd files: empty, swapped, pasted in twice, cut at every byte, linked, piped in, and the report
  piped back in. Only the cuts in item 4 below gave a false READY. A report that can't be written
  exits with 3.
- Edges: the years 0000 and 9999, the 100-year limit, a test 365 and 366 days ahead, huge `times`
  and `within_days`, and 12 settings of the time zone.
- Size: a million lessons against 100 requirements took 4.5 s, with a plan or looking back.

### For the owner to decide
These aren't bugs, but each can mislead. Items 1 to 3 are gaps that README.md names. Unless it says
otherwise, each needs `merging` in the `dark` 2 times within 60 days, is judged `--on 2025-03-10`,
and has dark successes alone on 2025-03-01 and 2025-03-05.

1. **Help that's noted outside the outcome still counts.** With `with a hint` or `???` as the second
   success's weather, the student is READY. A `notes` column in the lessons is refused, but once it's
   added to the requirements too, `alone` with the note `gave a hint` counts. Should each condition
   have a list of allowed values?
2. **A failure or a prompt with the wrong date no longer holds the student back.** Each of these gives
   READY, where the right date gives NOT READY:
   - A failure on 2025-03-07 entered as 2024-03-07, or as 2025-07-03 with day and month swapped. Its
     row shows the date, remarked `too old` or `later, not judged`.
   - A prompt on 2025-03-05 entered as 2024-03-05 or 2025-05-03. The report shows only
     `too old: line 4` or `later: line 4`, so the slip can't be seen there. Should prompts keep their
     rows, as failures do?
3. **A success that's entered again under another date counts twice.** The success on 2025-03-01
   alone, repeated as 2025-03-02, gives READY. Both rows are shown.
4. **A file that's cut short can still look whole.** A lessons file that's cut at the end of a row,
   losing a failure on 2025-03-07, gives READY. So does a requirements file that ends
   `merging,2,60,` having lost its `dark`, on two daylight drives, since a blank accepts anything.
   Should a required row have to spell out `any`?
5. **Looking back uses today's requirements.** Raise `times` from 2 to 3, and 2025-03-10 turns from
   READY to NOT READY. Neither the report, `--help` nor README.md warns of that.
6. **An unclear later lesson stops looking back.** Adding `faild`, or an unlisted skill, on
   2025-06-01 gives no verdict on 2025-03-10, and exit code 2. NOTES.md chose this, and it's the safe
   side, but the ticket says that later lessons play no part in the verdict.

## 2027-01-06, at 099e71b (a second look, where the review above didn't go)
No bug found.

### What was tried
All of it was run on the built program.
- The printed text that's only tested. For 2,000 generated students, the whole report matched a new
  model byte for byte, including each remark and the columns' alignment. Names had accents, wide
  characters, commas and quotes, or resembled the program's own words, such as a skill called `failed`.
- The same students against the build from before looking back (019b4a6). With no later lessons, or
  with `--test`, the output and exit code were identical. A future `--on` agreed too.
- Taking the plan at its word. Adding the lessons that it asked for gave READY on the test day (1,254
  plans), moving to `Next possible test` was in reach (464), and `Ready until` was the last ready day
  (452).
- The command line: missing, empty, repeated and misspelt options, odd dates and day names, odd file
  names, and closed or full streams. Each refusal said what was at fault. The one oddity is that
  `--help` to a full disk exits with 101, which README.md doesn't list.
- A failure placed after an odd line break, a Ctrl-Z or a `#`, other separators, and odd spellings of
  `times`. No failure was lost. A file that's replaced by renaming during 300 runs always gave
  the right verdict.
- Other shapes of large input: 5,000 skills with a plan (4.2 s, the slowest), 500 conditions, 16,384
  columns, a million blank rows, 500,000 bad rows, and cells of megabytes.
- Today's date in 599 named time zones. All were right except `TZ=localtime`, which is refused.

### For the owner to decide
These are new, and aren't bugs. Items 7 to 10 can give a READY that you might not want. Unless it
says otherwise, each starts from the same student and requirement as above.

7. **A misspelt skill can hide a failure, if you follow the refusal's advice.** A failure on
   2025-03-07 entered as `merge` is refused with "Correct it, or list it in the requirements with 0
   times". Once `merge` is listed, the student is READY, and the only trace is `Not required: merge`.
   The failure's date and line aren't shown. Should failures in such skills be printed?
8. **A row with 0 times leaves no trace if its skill has another row.** With `merging,any,2,60` and a
   slip of `merging,dark,0,60`, two daylight drives give READY. Nothing mentions the dark, and there's
   no `Not required` line. The row's `within_days` isn't checked either, so `banana` passes. Should 0
   times be refused for a skill that's also required?
9. **Two students in one file are pooled.** A `student` column is refused, but once it's added to the
   requirements as a blank column, it's a road condition. One success by `amy` and one by `bob` then
   give READY. Both names are shown in the rows.
10. **Recent prompts don't weigh against earlier successes.** With prompted dark merges on
    2025-03-06, 03-08 and 03-10, the student is READY, and a plan for 03-20 says `EVIDENCE LASTS`. The
    rows show that she needed help on her last three tries, but the summary doesn't.
11. **Two spellings that look the same may not match.** This errs on the safe side. A pasted `dark`
    that ends in an invisible mark (U+200B or U+200E) is printed as `dark  alone  lacks light: dark`.
    And though README.md says that case doesn't matter, it follows Unicode's default rules, so the
    Turkish `KARANLIK` doesn't meet `karanlık`.
