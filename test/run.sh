#!/bin/sh
# Tests the output and exit codes of the built program, $PROGRAM. It runs in an empty folder.
set -eu

examples=$(dirname "$0")/../examples

# Runs a command, saves what it prints in the files out and err, and checks its exit code.
expect_exit() {
  expected_code=$1
  shift
  code=0
  "$@" > out 2> err || code=$?
  if [ "$code" != "$expected_code" ]; then
    echo "$*: expected exit code $expected_code, but got $code: $(cat err)"
    exit 1
  fi
}

expect_exit 0 "$PROGRAM" "$examples/morning.log" --lot BC-102 --mingling 200kg
diff "$examples/morning.report" out

expect_exit 0 "$PROGRAM" "$examples/rework.log" --lot BC-102 --mingling 200kg
diff "$examples/rework.report" out

expect_exit 1 "$PROGRAM" "$examples/morning.log" --lot BC-999 --mingling 200kg
test ! -s out

# The shell drops the last line break.
printf %s "$(cat "$examples/morning.log")" > cut.log
for command in '"$0" cut.log "$@"' 'cat cut.log | "$0" "$@"'; do
  expect_exit 1 sh -c "$command" "$PROGRAM" --lot BC-102 --mingling 200kg
  test ! -s out
  grep -qF 'line 40: the log may be cut off' err
done

expect_exit 2 "$PROGRAM" missing --lot BC-102 --mingling 200kg
grep -qF 'no such file or folder' err

if [ -w /dev/full ]; then
  expect_exit 3 sh -c '"$0" "$1" --lot BC-102 --mingling 0g > /dev/full' \
    "$PROGRAM" "$examples/morning.log"
fi
