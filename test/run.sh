#!/bin/sh
# Runs ordinary jobs to their end, and checks the summary and the exit codes.
set -e

expect_exit() {
  expected_code=$1
  shift
  code=0
  "$PROGRAM" --window 250ms "$@" > out 2> err || code=$?
  [ "$code" = "$expected_code" ] || { echo "$*: exit code $code"; cat out err; exit 1; }
}

expect_line() {
  grep -qE -- "$2" "$1" || { echo "expected '$2' in $1, but got:"; cat "$1"; exit 1; }
}

expect_exit 0 'echo printed' 'echo warned >&2'
expect_line out '^printed$'
expect_line err '^warned$'
expect_line out '^1 +done .* echo printed$'
expect_line err 'job 1 is pid [0-9]+: echo printed$'

expect_exit 0 --quiet true
test ! -s err

expect_exit 1 --quiet 'exit 7' 'kill -9 $$' true
test ! -s err
expect_line out '^No job was paused\.$'
expect_line out '^1 +exit code 7 '
expect_line out '^2 +killed by signal 9 '
expect_line out '^3 +done '

expect_exit 2 --pid $$ 'touch started'
expect_line err 'runs inside it'
test ! -e started

# A command gets the descriptors that it would from the shell.
expect_exit 0 'echo passed >&3' 3> third
expect_line third '^passed$'

# A job lasts until the work that it left in the background is over.
expect_exit 0 '(sleep 0.5; touch late) &'
test -e late

# Processes that exit while /proc is being read aren't an error.
churn='timeout 3 sh -c "while :; do /bin/true; done"; true'
expect_exit 0 --window 100ms "$churn" "$churn"
