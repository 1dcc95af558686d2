// The warning of operations that begin inside one of their name. report.tests checks it on
// generated traces.
import server/scenarios
import ../main { expect_report, report_on, with_tool }

test "the count of operations inside one of their name has commas, and the line has none"
    with scenarios {
  with_tool(() => {
    expect report_on(";".repeat(1199) + "begin x;".repeat(1201))
      .contains("\nFound 1,200 operations inside another of the same name, first at line 1201: ")
  })
}

test "an operation inside one of its name keeps its arena, and is warned of" with scenarios {
  trace = """
    begin request
    alloc 1 8 a
    alloc 2 9 a
    free 1
    begin request
    end request
    free 2
    end request
    """
  expected = """
    2 blocks from 1 site, and 2 operations
    Found 1 operation inside another of the same name, first at line 5: use no arena unless they really nest

                 heap calls  peak bytes
    as traced             4          17
    as proposed           2          32
    change               -2         +15

    proposed  bytes  for
    arena        32  a

    a
      2 blocks, 4 heap calls, peak of 17 bytes
      stack  rejected: spoiled by 1 block
               line 4 frees the block from line 2 while the one from line 3 is live
      pool   rejected: spoiled by 1 block
               line 3 allocates 9 bytes, where the usual size is 8 bytes
      arena  PROPOSED: saves 2 heap calls, takes 32 bytes (15 extra), released at the end of 'request'
    """
  expect_report(trace, "--spoilers 1", expected)
}

test "operations inside one of their name count at any depth, if they may own blocks"
    with scenarios {
  trace = """
    begin request
    begin parse
    begin parse
    alloc 1 8 a
    end parse
    begin request
    begin request
    end request
    end request
    end parse
    free 1
    end request
    begin request
    end request
    """
  expected = """
    1 block from 1 site, and 6 operations
    Found 2 operations inside another of the same name, first at line 6: use no arena unless they really nest

                 heap calls  peak bytes
    as traced             2           8
    as proposed           2           8
    change                0           0

    No site would gain from a stack, a pool or an arena.

    a
      1 block, 2 heap calls, peak of 8 bytes
      stack  fits: saves nothing, takes 16 bytes (8 extra)
      pool   fits: saves nothing, takes 16 bytes (8 extra), for blocks of 8 bytes
      arena  fits: saves nothing, takes 16 bytes (8 extra), released at the end of 'request'
    """
  expect_report(trace, "--operation request --spoilers 1", expected)
}
