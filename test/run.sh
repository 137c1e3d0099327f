#!/bin/sh
# Tries the built program, $PROGRAM, on real files and the real clock. It runs in an empty folder.
set -eu

# Runs the program, saves what it prints in the files out and err, and checks its exit code.
expect_exit() {
  expected=$1
  shift
  code=0
  "$PROGRAM" "$@" > out 2> err || code=$?
  [ "$code" = "$expected" ] || { echo "$*: exit code $code, not $expected: $(cat err)"; exit 1; }
}

expect_text() {
  grep -qF -- "$2" "$1" || { echo "expected '$2' in $1, but got: $(head "$1")"; exit 1; }
}

printf 'skill,light,times,within_days\nmerging,dark,2,30\n' > needs.csv

# One night merge, entered 200,000 times, is still one.
{
  echo date,skill,light,outcome
  yes 2020-03-01,merging,dark,alone | head -n 200000
} > lessons.csv
expect_exit 1 lessons.csv needs.csv --on 2020-03-10
expect_text out 'shown on 1 day, needs 2'

echo 2020-03-02,merging,dark,alone >> lessons.csv
expect_exit 0 lessons.csv needs.csv --on 2020-03-10
expect_text out 'line 200002  2020-03-02  dark  alone  counts'

# By the real date, all of that expired long ago.
expect_exit 1 lessons.csv needs.csv
expect_text out 'shown on 0 days'

echo 2020-03-03,merging,dark,faild >> lessons.csv
expect_exit 2 lessons.csv needs.csv --on 2020-03-10
expect_text err 'line 200003: the outcome should be'
[ ! -s out ]

# Of 200,000 prompts since then, the latest is warned of.
{
  echo date,skill,light,outcome
  printf '2020-03-01,merging,dark,alone\n2020-03-02,merging,dark,alone\n'
  echo 2020-03-09,merging,dark,prompted
  yes 2020-03-05,merging,dark,prompted | head -n 199999
} > lessons.csv
expect_exit 0 lessons.csv needs.csv --on 2020-03-10
grep -qx '  merging (light: dark) on 2020-03-09' out

# However many old failures there are, each has its own row, and only the success is just listed.
{
  echo date,skill,light,outcome
  echo 2019-03-01,merging,dark,alone
  yes 2019-03-02,merging,dusk,failed | head -n 200000
} > lessons.csv
expect_exit 1 lessons.csv needs.csv --on 2020-03-10
grep -qx '    too old: line 2' out
[ "$(grep -c '  2019-03-02  dusk  failed  too old$' out)" = 200000 ]

# Looking back past 200,000 lessons, each failure has its own row and the rest share one line.
{
  echo date,skill,light,outcome
  yes 2020-03-11,merging,dark,prompted | head -n 100000
  yes 2020-03-12,merging,dusk,failed | head -n 100000
  printf '2020-03-01,merging,dark,alone\n2020-03-02,merging,dark,alone\n'
} > lessons.csv
expect_exit 0 lessons.csv needs.csv --on 2020-03-10
expect_text out 'Looking back: 200,000 later lessons not judged'
[ "$(grep -c '  2020-03-12  dusk  failed  later, not judged$' out)" = 100000 ]
[ "$(tail -n 1 out)" = "    later: lines $(seq -s ', ' 2 100001)" ]

# Each of 200,000 failures in a skill that isn't required has its own line, with the earliest first.
echo merge,,0, >> needs.csv
{
  echo date,skill,light,outcome
  yes 2020-03-07,merge,dark,failed | head -n 199999
  echo 2019-03-07,merge,dark,failed
} > lessons.csv
expect_exit 1 lessons.csv needs.csv --on 2020-03-10
[ "$(grep -c '^  merge failed on ' out)" = 200000 ]
[ "$(grep -m 1 '^  merge failed on ' out)" = '  merge failed on 2019-03-07 (line 200001)' ]

# A year of test days is tried for each of 10,000 requirements, and only the last day suits them all.
{
  echo skill,light,times,within_days
  yes merging,dark,1,400 | head -n 10000
  echo merging,dark,367,400
} > needs.csv
printf 'date,skill,light,outcome\n2020-03-01,merging,dark,alone\n' > lessons.csv
expect_exit 1 lessons.csv needs.csv --on 2020-03-10 --test 2020-03-10
[ "$(grep -c 'met until 2021-04-05; lasts$' out)" = 10000 ]
expect_text out 'not met; needs 366 more days but has 1 usable lesson day'
expect_text out 'Next possible test: 2021-03-10'

expect_exit 0 --help
expect_text out 'looks back'
expect_text out '--test DATE'
expect_text out '--days DAYS'
