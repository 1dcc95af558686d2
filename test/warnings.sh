#!/bin/sh
# Runs 2.4 million lines through the built program, $PROGRAM: 600,000 requests that begin inside one
# another, each with a realloc of an unknown block and one to size 0. The last line is cut off.
set -eu
. "$(dirname "$0")/common.sh"

awk 'BEGIN {
  requests = 600000
  for (r = 0; r < requests; r++)
    printf "begin request\nrealloc 0x9 0x1 8 s%d\nrealloc 0x1 (nil) 0 shrink\n", r % 2
  for (r = 0; r < requests; r++) print "end request"
  printf "alloc 0x1 8 s"
}' > trace

"$PROGRAM" --mid-run trace > out
expect_line '600,001 blocks from 3 sites, and 600,000 operations'
expect_line 'Found 599,999 operations inside another of the same name, first at line 4: .*'
expect_line 'Line 2400001 has no line feed, .*'
expect_line '  from before the trace to s0 \(stack\): 300,000 blocks, first at line 2'
expect_line '  from before the trace to s1 \(stack\): 300,000 blocks, first at line 5'
expect_same_every_way --mid-run
expect_same_every_way --mid-run --split 1

# This last line is so long that no line starts in the file's last parts.
awk 'BEGIN { printf "begin x\nbegin "; for (i = 0; i < 1000000; i++) printf "y" }' > trace
"$PROGRAM" trace > out
expect_line 'Line 2 has no line feed, .*'
