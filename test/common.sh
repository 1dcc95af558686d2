# What the scripts here share. They keep their trace in the file `trace`, and its report in `out`.

# Checks that a whole line of `out` matches this extended regular expression.
expect_line() {
  grep -qxE -- "$1" out || { echo "expected '$1' in:"; head -50 out; exit 1; }
}

# Checks that with these options the report is `out`, however the trace is read. A file is read in
# parts and a pipe in order, and the work is shared out in another way for each number of cores.
expect_same_every_way() {
  for cores in 1 2 3 8; do
    STET_CORES=$cores "$PROGRAM" "$@" trace | cmp out -
    cat trace | STET_CORES=$cores "$PROGRAM" "$@" | cmp out -
  done
}
