#!/bin/sh
# Tests the output and exit codes of the built program, $PROGRAM. It runs in an empty folder.
set -eu

# Runs the program, saves what it prints in the files out and err, and checks its exit code.
expect_exit() {
  expected_code=$1
  shift
  code=0
  "$PROGRAM" "$@" > out 2> err || code=$?
  if [ "$code" != "$expected_code" ]; then
    echo "$*: expected exit code $expected_code, but got $code: $(cat err)"
    exit 1
  fi
}

examples=$(dirname "$0")/../examples
expect_exit 0 "$examples/server.trace"
diff "$examples/server.report" out

echo 'free 1' > faulty
expect_exit 1 faulty
grep -q 'line 1: no block is live' err

expect_exit 2 missing
grep -q 'no such file or folder' err

# A prefix is bytes, so it may end inside a character. The first two labels share their first byte.
printf 'alloc 1 8 \303\251\nalloc 2 8 \303\250\nalloc 3 8 e\n' > accents
expect_exit 0 --ignore "$(printf '\303')" accents
grep -qx 'Ignored 2 sites, with 2 blocks' out
