#!/bin/sh
# Tests the output and exit codes of the built program, $PROGRAM. It runs in an empty folder.
set -eu

# Runs a command, saves what it prints in the files out and err, and checks its exit code.
expect_exit() {
  expected_code=$1
  shift
  code=0
  "$@" > out 2> err || code=$?
  if [ "$code" != "$expected_code" ]; then
    echo "$*: expected exit code $expected_code, but got $code: $(cat err)"
    exit 1
  fi
}

expect_text() {
  grep -qF -- "$2" "$1" || { echo "expected '$2' in $1, but got: $(cat "$1")"; exit 1; }
}

printf 'mailbox,size\nann,6GB\nbo,3GB\n' > mailboxes.csv
printf 'user,mailbox,uses_per_week\nbo,ann,5\n' > links.csv
printf 'from,transfer,help_desk\n2027-03-06,10GB,5\n' > weekends.csv
expect_exit 0 "$PROGRAM" mailboxes.csv links.csv weekends.csv
expect_text out 'Wave 1: weekend of 2027-03-06'

printf 'from,transfer,help_desk\n2027-03-06,8GB,5\n' > tight.csv
expect_exit 1 "$PROGRAM" mailboxes.csv links.csv tight.csv
expect_text err 'No plan'

expect_exit 2 "$PROGRAM" missing links.csv weekends.csv
expect_text err 'no such file or folder'

expect_exit 0 "$PROGRAM" --help
expect_text out usage
