#!/bin/sh
# Runs a busy server's trace of 20 million events through the built program, from a file and through
# a pipe: PROGRAM=tmp/main slow/busy_server.sh
set -eu

trace=$(mktemp)
trap 'rm -f "$trace"' EXIT
python3 "$(dirname "$0")/busy_server.py" > "$trace"

# The checksum of the report that the program wrote before it was tuned.
expected='200963573 1366399'
[ "$("$PROGRAM" "$trace" | cksum)" = "$expected" ] || { echo 'wrong on a file'; exit 1; }
[ "$(cat "$trace" | "$PROGRAM" | cksum)" = "$expected" ] || { echo 'wrong on a pipe'; exit 1; }
