// What holds of the report as a whole.
import server/scenarios
import ../main { expect_report, report_on, with_tool }

test "a label can't send control codes to the terminal" with scenarios {
  with_tool(() => {
    lines = "begin \u{1b}x; alloc 1 8 \u{1b}a; alloc 2 8 \u{1b}a; free 2; end \u{1b}x"
    expect not report_on(lines).contains("\u{1b}")
  })
}

test "the report's opening lines are in order" with scenarios {
  trace = """
    realloc 9 0x0 0 a
    realloc 8 3 40 libc.so+10
    begin job
    begin job
    realloc 7 1 8 a
    alloc 2 9 a
    free 1
    free 2
    end job
    end job
    """
  expected = """
    3 blocks from 2 sites, and 2 operations
    Skipped 3 frees of blocks that aren't in the trace
    Ignored 1 site, with 1 block
    Found 1 operation inside another of the same name, first at line 4: use no arena unless they really nest
    Line 10 has no line feed, so it may be cut off: if it is, delete it

                 heap calls  peak bytes
    as traced             5          57
    as proposed           3          72
    change               -2         +15

    proposed  bytes  for
    arena        32  a

    These reallocs cross allocators, so each must become an allocation, a copy and a free:
      from before the trace to a (arena): 1 block, first at line 5

    a
      2 blocks, 4 heap calls, peak of 17 bytes
      stack  rejected: spoiled by 1 block
               line 7 frees the block from line 5 while the one from line 6 is live
      pool   rejected: spoiled by 1 block
               line 6 allocates 9 bytes, where the usual size is 8 bytes
      arena  PROPOSED: saves 2 heap calls, takes 32 bytes (15 extra), released at the end of 'job'
    """
  expect_report(trace, "--mid-run --ignore libc --spoilers 1", expected, ending: "")
}
