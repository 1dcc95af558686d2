// The sites that `--ignore` leaves out. The reallocs that cross them are in crossings.tests.
import server/scenarios { run_command }
import ../main { expect_report, refusal, report_on, with_tool }

test "an empty prefix is a bad option" with scenarios {
  with_tool(() => {
    for arguments in ["--ignore ''", "--ignore=", "--ignore libc --ignore ''", "--ignore"] {
      result = run_command(arguments, input: "alloc 1 4096 libc.so+10\n")
      expect result.exit_code == 2 and result.stdout == "" and result.stderr.contains("--ignore")
    }
  })
}

test "a prefix is compared with the trace's label, and not the one that's printed" with scenarios {
  with_tool(() => {
    lines = "alloc 1 8 a\u{1b}b;free 1;".repeat(1200) + "alloc 1 8 -c"
    expect report_on(lines, "--ignore a\u{1b}").contains("\nIgnored 1 site, with 1,200 blocks\n")
    expect report_on(lines, "--ignore a\u{fffd}") == report_on(lines)
    expect report_on(lines, "--ignore=-c").contains("\nIgnored 1 site, with 1 block\n")
  })
}

test "a fault at an ignored site still refuses the trace" with scenarios {
  with_tool(() => {
    expect run_command("--ignore a", input: "alloc 1 8 a\nalloc 1 8 a\n")
      == refusal("line 2: the block from line 1 is still live at this address")
  })
}

test "an ignored site has no section and no proposal, but is in the totals" with scenarios {
  trace = """
    alloc 1 4096 libc.so+10
    alloc 2 24 app.c:7
    free 2
    alloc 2 24 app.c:7
    free 2
    free 1
    alloc 1 100 libc.so+10
    free 1
    """
  expected = """
    4 blocks from 2 sites, and 0 operations
    Ignored 1 site, with 2 blocks

                 heap calls  peak bytes
    as traced             8       4,120
    as proposed           6       4,128
    change               -2          +8

    proposed  bytes  for
    stack        32  app.c:7

    app.c:7
      2 blocks, 4 heap calls, peak of 24 bytes
      stack  PROPOSED: saves 2 heap calls, takes 32 bytes (8 extra)
      pool   fits: saves 2 heap calls, takes 32 bytes (8 extra), for blocks of 24 bytes
      arena  rejected: spoiled by 2 blocks
               line 2 allocates a block that no operation owns
               and 1 more
    """
  expect_report(trace, "--ignore libc --spoilers 1", expected)
}

test "an ignored site counts once, and a prefix has to match from the start and in case"
    with scenarios {
  trace = """
    free 99
    alloc 1 8 libc.so+10
    alloc 2 8 libc.so+10
    free 2
    free 1
    alloc 1 40 ld so+4
    alloc 2 40 ld so+4
    alloc 3 40 ld so+4
    alloc 4 16 my/lib.c:3
    free 4
    alloc 4 16 my/lib.c:3
    free 4
    alloc 4 5 Lib.c:9
    free 4
    """
  expected = """
    8 blocks from 4 sites, and 0 operations
    Skipped 1 free of blocks that aren't in the trace
    Ignored 2 sites, with 5 blocks

                 heap calls  peak bytes
    as traced            13         136
    as proposed          11         141
    change               -2          +5

    proposed  bytes  for
    stack        16  my/lib.c:3

    my/lib.c:3
      2 blocks, 4 heap calls, peak of 16 bytes
      stack  PROPOSED: saves 2 heap calls, takes 16 bytes (0 extra)
      pool   fits: saves 2 heap calls, takes 16 bytes (0 extra), for blocks of 16 bytes
      arena  rejected: spoiled by 2 blocks
               line 9 allocates a block that no operation owns
               and 1 more

    Lib.c:9
      1 block, 2 heap calls, peak of 5 bytes
      stack  fits: saves nothing, takes 16 bytes (11 extra)
      pool   fits: saves nothing, takes 16 bytes (11 extra), for blocks of 5 bytes
      arena  rejected: spoiled by 1 block
               line 13 allocates a block that no operation owns
    """
  expect_report(
    trace,
    "--ignore lib --ignore libc. --ignore 'ld ' --mid-run --spoilers 1",
    expected,
  )
}

test "a prefix has no wildcards, and may match no site" with scenarios {
  trace = """
    alloc 1 4096 libc.so+10
    alloc 2 24 app.c:7
    free 2
    alloc 2 24 app.c:7
    free 2
    free 1
    alloc 1 100 libc.so+10
    free 1
    """
  expected = """
    4 blocks from 2 sites, and 0 operations

                 heap calls  peak bytes
    as traced             8       4,120
    as proposed           4       4,128
    change               -4          +8

    proposed  bytes  for
    stack     4,096  libc.so+10
    stack        32  app.c:7

    libc.so+10
      2 blocks, 4 heap calls, peak of 4,096 bytes
      stack  PROPOSED: saves 2 heap calls, takes 4,096 bytes (0 extra)
      pool   rejected: spoiled by 1 block
               line 7 allocates 100 bytes, where the usual size is 4,096 bytes
      arena  rejected: spoiled by 2 blocks
               line 1 allocates a block that no operation owns
               and 1 more

    app.c:7
      2 blocks, 4 heap calls, peak of 24 bytes
      stack  PROPOSED: saves 2 heap calls, takes 32 bytes (8 extra)
      pool   fits: saves 2 heap calls, takes 32 bytes (8 extra), for blocks of 24 bytes
      arena  rejected: spoiled by 2 blocks
               line 2 allocates a block that no operation owns
               and 1 more
    """
  expect_report(trace, "--ignore 'libc*' --ignore app.c:70 --spoilers 1", expected)
}

test "the shared arena is replayed without an ignored site" with scenarios {
  trace = """
    begin request
    alloc 1 10 app.c:1
    alloc 2 20 app.c:1
    alloc 3 500 vendor/z.c:8
    alloc 4 300 vendor/z.c:8
    free 1
    free 3
    free 2
    free 4
    end request
    """
  expected = """
    4 blocks from 2 sites, and 1 operation
    Ignored 1 site, with 2 blocks

                 heap calls  peak bytes
    as traced             8         830
    as proposed           6         848
    change               -2         +18

    proposed  bytes  for
    arena        48  app.c:1

    app.c:1
      2 blocks, 4 heap calls, peak of 30 bytes
      stack  rejected: spoiled by 1 block
               line 6 frees the block from line 2 while the one from line 3 is live
      pool   rejected: spoiled by 1 block
               line 3 allocates 20 bytes, where the usual size is 10 bytes
      arena  PROPOSED: saves 2 heap calls, takes 48 bytes (18 extra), released at the end of 'request'
    """
  expect_report(trace, "--ignore vendor/ --spoilers 1", expected)
}

test "--split's pools all go to the sites that aren't ignored" with scenarios {
  trace = """
    alloc 1 32 libc.so+10
    alloc 2 32 libc.so+10
    alloc 3 32 libc.so+10
    alloc 4 9 libc.so+10
    free 1
    free 2
    free 3
    free 4
    alloc 1 24 token
    alloc 2 24 token
    alloc 3 7 token
    free 1
    free 2
    free 3
    """
  expected = """
    7 blocks from 2 sites, and 0 operations
    Ignored 1 site, with 4 blocks

                 heap calls  peak bytes
    as traced            14         105
    as proposed          12         169
    change               -2         +64

    proposed  bytes  for
    pool         64  token, blocks of 24 bytes

    token
      3 blocks, 6 heap calls, peak of 55 bytes
      stack  rejected: spoiled by 2 blocks
               line 12 frees the block from line 9 while the one from line 10 is live
               and 1 more
      pool   rejected: spoiled by 1 block
               line 11 allocates 7 bytes, where the usual size is 24 bytes
      arena  rejected: spoiled by 3 blocks
               line 9 allocates a block that no operation owns
               and 2 more
      split  PROPOSED: saves 2 heap calls, and leaves 1 block on the heap
               a pool for 2 blocks of 24 bytes saves 2 heap calls, takes 64 bytes (16 extra)
    """
  expect_report(trace, "--ignore libc --split 1 --spoilers 1", expected)
}

test "with every site ignored, there's nothing to propose" with scenarios {
  trace = """
    alloc 1 64 libc.so+10
    free 1
    alloc 1 64 libc.so+10
    free 1
    alloc 1 1200 libc.so+10f
    """
  expected = """
    3 blocks from 2 sites, and 0 operations
    Ignored 2 sites, with 3 blocks

                 heap calls  peak bytes
    as traced             5       1,200
    as proposed           5       1,200
    change                0           0

    No site would gain from a stack, a pool or an arena.
    """
  expect_report(trace, "--ignore libc.so+10", expected)
}
