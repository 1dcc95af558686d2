#!/bin/sh
# Runs 4.4 million events through the built program, $PROGRAM, with one spoiler hidden among them.
set -eu
. "$(dirname "$0")/common.sh"

awk 'BEGIN {
  requests = 200000
  for (r = 0; r < requests; r++) {
    print "begin request"
    printf "alloc %d 40 session\n", 1000 + r
    for (i = 1; i <= 3; i++) printf "alloc %d %d scratch\n", i, 100 * i
    for (i = 3; i >= 1; i--) printf "free %d\n", i
    for (i = 1; i <= 4; i++) printf "alloc %d %d token\n", 10 + i, 10 * i
    for (i = 1; i <= 4; i++) printf "free %d\n", 10 + i
    print "alloc 21 8 almost\nalloc 22 8 almost"
    print (r == 123456 ? "free 21\nfree 22" : "free 22\nfree 21")
    print "end request"
  }
  for (r = 0; r < requests; r++) printf "free %d\n", 1000 + r
}' | tee trace | "$PROGRAM" > out

expect_line 'as traced +4,000,000 +8,000,600'
expect_line 'as proposed +8 +9,600,784'
expect_line 'pool +9,600,000 +session'
expect_line 'stack +624 +scratch'
expect_line 'arena +128 +token'
expect_line 'pool +32 +almost'
expect_line ' +line 2592595 frees the block from line 2592593 while the one from line 2592594 is live'
expect_same_every_way

# Of two faults, the first is reported, whichever core comes to its line first.
if { cat trace; echo 'free 1'; cat trace; echo 'nonsense'; } | "$PROGRAM" > out 2>&1; then
  echo 'a faulty trace was accepted'
  exit 1
fi
expect_line 'arenas: line 4400001: no block is live .*'
