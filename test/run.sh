#!/bin/sh
# Tests the output and exit codes of the built program, $PROGRAM. It runs in an empty folder.
set -eu

# Runs the program, saves what it prints in the files out and err, and checks its exit code.
expect_exit() {
  expected_code=$1
  shift
  code=0
  "$PROGRAM" "$@" > out 2> err || code=$?
  if [ "$code" != "$expected_code" ]; then
    echo "$*: expected exit code $expected_code, but got $code: $(cat err)"
    exit 1
  fi
}

examples=$(dirname "$0")/../examples
expect_exit 0 "$examples/server.trace"
diff "$examples/server.report" out

echo 'free 1' > faulty
expect_exit 1 faulty
grep -q 'line 1: no block is live' err

expect_exit 2 missing
grep -q 'no such file or folder' err
