#!/bin/sh
# Runs 2.4 million events through the built program, $PROGRAM, from 20 sites with 4,000 sizes each.
set -eu
. "$(dirname "$0")/common.sh"

# In each round, a block of each size is reallocated to one byte more, while another is live. Sizes
# 0 and 4,000 get half as many blocks as the others, so the other 79,980 candidates tie.
awk 'BEGIN {
  for (round = 0; round < 5; round++)
    for (size = 0; size < 4000; size++)
      for (site = 0; site < 20; site++) {
        printf "alloc 1 %d s%d\nalloc 2 5000 s%d\n", size, site, site
        printf "realloc 1 1 %d s%d\nfree 1\nfree 2\n", size + 1, site
      }
}' > trace

# Each site's pool for 5,000 bytes comes first, and then the earliest of those that tie.
"$PROGRAM" --split 22 trace > out
expect_line 'as traced +2,400,000 +9,000'
expect_line 'as proposed +1,600,004 +104,192'
expect_line 'pool +16  s1, blocks of 1 byte'
expect_line '  s1 \(heap\) to s1 \(pool for 1 byte\): 5 blocks, first at line 8'
expect_line '  s1 \(pool for 1 byte\) to s1 \(heap\): 5 blocks, first at line 108'
expect_line '  split  PROPOSED: saves 40,016 heap calls, and leaves 39,990 blocks on the heap'
[ "$(grep -c 'first at line' out)" = 4 ]

# With a pool for every size, every realloc crosses.
"$PROGRAM" --split 1000000 trace > out
expect_line 'as proposed +160,080 +[0-9,]+'
[ "$(grep -c '^pool ' out)" = 80040 ]
[ "$(grep -c ': 5 blocks, first at line' out)" = 80000 ]
expect_same_every_way --split 1000000
