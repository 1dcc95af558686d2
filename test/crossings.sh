#!/bin/sh
# Runs a million reallocs through the built program, $PROGRAM: four from each of 500 sites to each.
set -eu
. "$(dirname "$0")/common.sh"

awk 'BEGIN {
  for (round = 0; round < 4; round++)
    for (from = 0; from < 500; from++)
      for (to = 0; to < 500; to++) {
        printf "alloc 0x1 8 s%d\nrealloc 0x1 0x2 9 s%d\nfree 0x2\n", from, to > "trace"
        if (round == 0 && from != to)
          printf "  s%d (stack) to s%d (stack): 4 blocks, first at line %d\n",
            from, to, 3 * (500 * from + to) + 2 > "expected"
      }
}'

"$PROGRAM" trace > out
grep 'first at line' out | cmp expected -
expect_same_every_way
