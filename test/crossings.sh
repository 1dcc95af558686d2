#!/bin/sh
# Runs a million reallocs through the built program, $PROGRAM: four from each of 500 sites to each.
set -eu

awk 'BEGIN {
  for (round = 0; round < 4; round++)
    for (from = 0; from < 500; from++)
      for (to = 0; to < 500; to++) {
        printf "alloc 0x1 8 s%d\nrealloc 0x1 0x2 9 s%d\nfree 0x2\n", from, to > "trace"
        if (round == 0 && from != to)
          printf "  s%d (stack) to s%d (stack): 4 blocks, first at line %d\n",
            from, to, 3 * (500 * from + to) + 2 > "expected"
      }
}'

for cores in 1 3 8; do
  STET_CORES=$cores "$PROGRAM" trace | grep 'first at line' | cmp expected -
  cat trace | STET_CORES=$cores "$PROGRAM" | grep 'first at line' | cmp expected -
done
