#!/bin/sh
# Tests the output and exit codes of the built program, $PROGRAM. It runs in an empty folder.
set -eu

# Runs a command, saves what it prints in the files out and err, and checks its exit code.
expect_exit() {
  expected_code=$1
  shift
  code=0
  "$@" > out 2> err || code=$?
  if [ "$code" != "$expected_code" ]; then
    echo "$*: expected exit code $expected_code, but got $code: $(cat err)"
    exit 1
  fi
}

expect_text() {
  grep -qF -- "$2" "$1" || { echo "expected '$2' in $1, but got: $(cat "$1")"; exit 1; }
}

printf 'mailbox,size\nann,6GB\nbo,3GB\n' > mailboxes.csv
printf 'user,mailbox,uses_per_week\nbo,ann,5\n' > links.csv
printf 'from,transfer,help_desk\n2027-03-06,10GB,5\n' > weekends.csv
expect_exit 0 "$PROGRAM" mailboxes.csv links.csv weekends.csv
expect_text out 'Wave 1: weekend of 2027-03-06'

# A plan that couldn't be written mustn't pass for one that was.
expect_exit 3 sh -c '"$PROGRAM" mailboxes.csv links.csv weekends.csv > /dev/full'
expect_text err "the plan wasn't written in full"

# Nor is it saved then. A file that can't be opened is noticed before anything is printed.
printf 'mailbox,weekend\nas it was,2027-03-06\n' > plan.csv
expect_exit 3 sh -c '"$PROGRAM" mailboxes.csv links.csv weekends.csv --save plan.csv > /dev/full'
expect_text plan.csv 'as it was'
expect_exit 3 "$PROGRAM" mailboxes.csv links.csv weekends.csv --save missing/plan.csv
[ ! -s out ] || { echo "a plan was printed that couldn't be saved"; exit 1; }
expect_exit 0 "$PROGRAM" mailboxes.csv links.csv weekends.csv --save plan.csv
expect_text plan.csv 'bo,2027-03-06,'

printf 'from,transfer,help_desk\n2027-03-06,8GB,5\n' > tight.csv
expect_exit 1 "$PROGRAM" mailboxes.csv links.csv tight.csv
expect_text err 'No plan'

# No two of these 21 mailboxes fit one of the 20 weekends, but there are too many orders to try.
{ echo mailbox,size; seq 600 620 | sed 's/.*/user&,&B/'; } > puzzle.csv
echo user,mailbox,uses_per_week > no_links.csv
{ echo from,transfer,help_desk; for week in $(seq 0 19); do
  echo "$(date -u -d "2027-03-06 +$week weeks" +%F),$((1000 + week))B,5"
done; } > uneven.csv
expect_exit 1 "$PROGRAM" puzzle.csv no_links.csv uneven.csv
expect_text err 'the search gave up, though a plan may exist'

# Following this company's ordinary links finds no fit, though there's one without them.
tight=$(dirname "$0")/tight
grep -e '^user,' -e ',yes$' "$tight/links.csv" > essential.csv
expect_exit 0 "$PROGRAM" "$tight/mailboxes.csv" essential.csv "$tight/weekends.csv"
expect_exit 0 "$PROGRAM" "$tight/mailboxes.csv" "$tight/links.csv" "$tight/weekends.csv"

# It still keeps people together. Today it breaks 38 of the 168 links, and warns of each.
broken=$(sed -n 's/^  Links that break for a time: \([0-9]*\) of 168$/\1/p' out)
[ "$broken" -le 45 ] || { echo "$broken links break"; exit 1; }
[ "$(sed '1,/^  Who /d' out | wc -l)" -eq "$broken" ] || { echo "a warning is missing"; exit 1; }

expect_exit 2 "$PROGRAM" missing links.csv weekends.csv
expect_text err 'no such file or folder'

expect_exit 0 "$PROGRAM" --help
expect_text out usage
