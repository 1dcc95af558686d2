#!/bin/sh
# Runs 100,000 sites through the built program, $PROGRAM, with 9,000 prefixes to ignore.
set -eu
. "$(dirname "$0")/common.sh"

awk 'BEGIN {
  for (round = 0; round < 2; round++)
    for (site = 0; site < 100000; site++) printf "alloc 1 8 lib+%d\nfree 1\n", site
}' > trace

# Each prefix matches one label of four digits and ten of five, which leaves sites 0 to 999.
set -- $(awk 'BEGIN { for (site = 1000; site < 10000; site++) print "--ignore=lib+" site }')
"$PROGRAM" "$@" trace > out
expect_line '200,000 blocks from 100,000 sites, and 0 operations'
expect_line 'Ignored 99,000 sites, with 198,000 blocks'
expect_line 'as traced +400,000 +8'
expect_line 'as proposed +398,000 +16,008'
[ "$(grep -c '^stack ' out)" = 1000 ]
[ "$(grep -c '^lib+' out)" = 1000 ]
[ "$(grep -cE 'lib\+[0-9]{4}' out)" = 0 ]
expect_same_every_way "$@"
