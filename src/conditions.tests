// Which requirements a drive serves, going by its road conditions.
import server/scenarios { CommandResult }
import ./command_helpers { needs_header, run_on }

test "two drives on one day each serve the requirements that they fit" with scenarios {
  needs = "{needs_header}merging,daylight,1,60\nmerging,dark,1,60\nmerging,any,2,60\n"
  log = """
    date,skill,light,outcome
    2025-12-17,merging,daylight,alone
    2025-12-17,merging,dark,alone
    2025-12-17,merging,dark,alone

    """
  stdout = """
    NOT READY on 2026-01-06: 0 of 1 skill ready

    Still to show alone:
      merging (any conditions) on 1 more day

    merging: NEEDS PRACTICE
      Met (light: daylight): shown on 1 day, needs 1 within 60 days
        line 2  2025-12-17  daylight  alone  counts
        line 3  2025-12-17  dark      alone  lacks light: daylight
        line 4  2025-12-17  dark      alone  lacks light: daylight
      Met (light: dark): shown on 1 day, needs 1 within 60 days
        line 2  2025-12-17  daylight  alone  lacks light: dark
        line 3  2025-12-17  dark      alone  counts
        line 4  2025-12-17  dark      alone  that day already counts
      Not met (any conditions): shown on 1 day, needs 2 within 60 days
        line 2  2025-12-17  daylight  alone  counts
        line 3  2025-12-17  dark      alone  that day already counts
        line 4  2025-12-17  dark      alone  that day already counts

    """
  expect run_on(needs, log, "--on 2026-01-06") == CommandResult { exit_code: 1, stdout }
}

test "daylight can't stand in for dark, whichever column holds the light" with scenarios {
  others = each(0, 2, 40)
  columns = List.filled_by(others, at => "kind {at},").join("")
  cells = "usual,".repeat(others)
  needs = "skill,times,within_days,{columns}light\nmerging,1,30,{cells}dark"
  log = "date,skill,outcome,{columns}light\n2024-03-10,merging,alone,{cells}"
  by_day = run_on(needs, log + "daylight", "--on 2024-03-10")
  expect by_day.exit_code == 1 and by_day.stdout.ends_with("alone  lacks light: dark\n")
  expect run_on(needs, log + "dark", "--on 2024-03-10").exit_code == 0
}
