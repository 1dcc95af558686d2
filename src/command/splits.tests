// The pools that `--split` adds. The reallocs that cross them are in crossings.tests.
import server/scenarios { run_command }
import ../main { expect_report, report_on, with_tool }

test "--split takes only a whole number of at least 1" with scenarios {
  with_tool(() => {
    for number in ["0", "-1", "1.5", "two", ""] {
      result = run_command("--split {number}", input: "alloc 1 24 token\n")
      expect result.exit_code == 2 and result.stdout == "" and result.stderr.contains("--split")
    }
  })
}

test "a split's numbers have commas, and its label is made safe" with scenarios {
  with_tool(() => {
    lines = "alloc 1 1200 a\u{1b};alloc 2 9 a\u{1b};realloc 1 1 1 a\u{1b};free 2;free 1;"
    text = report_on(lines.repeat(1500), "--split 1")
    expect text.contains("\npool      1,200  a\u{fffd}, blocks of 1,200 bytes\n")
    expect text.contains(
      "\n  a\u{fffd} (pool for 1,200 bytes) to a\u{fffd} (heap): 1,500 blocks, first at line 3\n"
    )
    expect text.contains("saves 2,998 heap calls, and leaves 3,000 blocks on the heap\n")
    expect text.contains(" a pool for 1,500 blocks of 1,200 bytes saves 2,998 heap calls, takes")
  })
}

test "a site is split into pools for its two commonest sizes" with scenarios {
  trace = """
    alloc 1 24 token
    alloc 2 24 token
    alloc 3 100 token
    free 1
    alloc 1 24 token
    free 2
    free 3
    alloc 3 100 token
    alloc 4 7 token
    free 1
    free 3
    free 4
    """
  expected = """
    6 blocks from 1 site, and 0 operations

                 heap calls  peak bytes
    as traced            12         148
    as proposed           6         183
    change               -6         +35

    proposed  bytes  for
    pool         64  token, blocks of 24 bytes
    pool        112  token, blocks of 100 bytes

    token
      6 blocks, 12 heap calls, peak of 148 bytes
      stack  rejected: spoiled by 5 blocks
               line 4 frees the block from line 1 while the one from line 2 is live
               and 4 more
      pool   rejected: spoiled by 3 blocks
               line 3 allocates 100 bytes, where the usual size is 24 bytes
               and 2 more
      arena  rejected: spoiled by 6 blocks
               line 1 allocates a block that no operation owns
               and 5 more
      split  PROPOSED: saves 6 heap calls, and leaves 1 block on the heap
               a pool for 3 blocks of 24 bytes saves 4 heap calls, takes 64 bytes (16 extra)
               a pool for 2 blocks of 100 bytes saves 2 heap calls, takes 112 bytes (12 extra)
    """
  expect_report(trace, "--split 2 --spoilers 1", expected)
}

test "the splits that save most are chosen, and a tie goes to the earlier first block"
    with scenarios {
  trace = """
    alloc 1 8 a
    alloc 2 8 a
    alloc 3 8 a
    alloc 4 40 b
    alloc 5 50 a
    alloc 6 1200 b
    alloc 7 1200 b
    free 4
    alloc 4 40 b
    alloc 8 50 a
    free 5
    free 8
    free 6
    free 7
    free 4
    alloc 6 1200 b
    free 6
    """
  expected = """
    10 blocks from 2 sites, and 0 operations

                 heap calls  peak bytes
    as traced            17       2,564
    as proposed          11       2,572
    change               -6          +8

    proposed  bytes  for
    pool      2,400  b, blocks of 1,200 bytes
    pool         48  b, blocks of 40 bytes

    b
      5 blocks, 10 heap calls, peak of 2,440 bytes
      stack  rejected: spoiled by 3 blocks
               line 8 frees the block from line 4 while the one from line 6 is live
               and 2 more
      pool   rejected: spoiled by 2 blocks
               line 4 allocates 40 bytes, where the usual size is 1,200 bytes
               and 1 more
      arena  rejected: spoiled by 5 blocks
               line 4 allocates a block that no operation owns
               and 4 more
      split  PROPOSED: saves 6 heap calls, and leaves 0 blocks on the heap
               a pool for 3 blocks of 1,200 bytes saves 4 heap calls, takes 2,400 bytes (0 extra)
               a pool for 2 blocks of 40 bytes saves 2 heap calls, takes 48 bytes (8 extra)

    a
      5 blocks (3 never freed), 7 heap calls, peak of 124 bytes
      stack  rejected: spoiled by 1 block
               line 11 frees the block from line 5 while the one from line 10 is live
      pool   rejected: spoiled by 2 blocks
               line 5 allocates 50 bytes, where the usual size is 8 bytes
               and 1 more
      arena  rejected: spoiled by 5 blocks
               line 1 allocates a block that no operation owns
               and 4 more
    """
  expect_report(trace, "--split 2 --spoilers 1", expected)
}

test "a site with a proposal isn't split, and two sites' pools for one size differ" with scenarios {
  trace = """
    alloc 1 16 keep
    begin request
    alloc 2 16 tmp
    alloc 3 30 tmp
    free 2
    realloc 3 3 16 keep
    alloc 4 90 keep
    free 1
    alloc 5 16 name
    alloc 6 16 name
    alloc 7 5 name
    realloc 5 5 16 keep
    realloc 7 7 70 keep
    end request
    realloc 4 4 48 top
    realloc 4 4 80 top
    free 4
    free 6
    free 3
    free 5
    free 7
    """
  expected = """
    12 blocks from 4 sites, and 1 operation

                 heap calls  peak bytes
    as traced            24         208
    as proposed          14         352
    change              -10        +144

    proposed  bytes  for
    pool         32  keep, blocks of 16 bytes
    pool         32  name, blocks of 16 bytes
    stack        80  top
    arena        48  tmp

    These reallocs cross allocators, so each must become an allocation, a copy and a free:
      tmp (arena) to keep (pool for 16 bytes): 1 block, first at line 6
      name (pool for 16 bytes) to keep (pool for 16 bytes): 1 block, first at line 12
      keep (heap) to top (stack): 1 block, first at line 15

    keep
      5 blocks, 10 heap calls, peak of 192 bytes
      stack  rejected: spoiled by 4 blocks
               line 8 frees the block from line 1 while the one from line 6 is live
               and 3 more
      pool   rejected: spoiled by 2 blocks
               line 7 allocates 90 bytes, where the usual size is 16 bytes
               and 1 more
      arena  rejected: spoiled by 5 blocks
               line 1 allocates a block that no operation owns
               and 4 more
      split  PROPOSED: saves 4 heap calls, and leaves 2 blocks on the heap
               a pool for 3 blocks of 16 bytes saves 4 heap calls, takes 32 bytes (0 extra)

    name
      3 blocks, 6 heap calls, peak of 37 bytes
      stack  rejected: spoiled by 1 block
               line 12 frees the block from line 9 while the one from line 10 is live
      pool   rejected: spoiled by 1 block
               line 11 allocates 5 bytes, where the usual size is 16 bytes
      arena  rejected: spoiled by 1 block
               line 14 ends 'request' from line 2, but the block from line 10 is live until line 18
      split  PROPOSED: saves 2 heap calls, and leaves 1 block on the heap
               a pool for 2 blocks of 16 bytes saves 2 heap calls, takes 32 bytes (0 extra)

    tmp
      2 blocks, 4 heap calls, peak of 46 bytes
      stack  rejected: spoiled by 1 block
               line 5 frees the block from line 3 while the one from line 4 is live
      pool   rejected: spoiled by 1 block
               line 4 allocates 30 bytes, where the usual size is 16 bytes
      arena  PROPOSED: saves 2 heap calls, takes 48 bytes (2 extra), released at the end of 'request'

    top
      2 blocks, 4 heap calls, peak of 80 bytes
      stack  PROPOSED: saves 2 heap calls, takes 80 bytes (0 extra)
      pool   rejected: spoiled by 1 block
               line 16 allocates 80 bytes, where the usual size is 48 bytes
      arena  rejected: spoiled by 2 blocks
               line 15 allocates a block that no operation owns
               and 1 more
    """
  expect_report(trace, "--split 9 --spoilers 1", expected)
}

test "a size that would save nothing gets no pool" with scenarios {
  trace = """
    alloc 1 10 a
    alloc 2 20 a
    alloc 3 20 a
    free 1
    """
  expected = """
    3 blocks from 1 site, and 0 operations

                 heap calls  peak bytes
    as traced             4          50
    as proposed           4          50
    change                0           0

    No site would gain from a stack, a pool or an arena.

    a
      3 blocks (2 never freed), 4 heap calls, peak of 50 bytes
      stack  rejected: spoiled by 1 block
               line 4 frees the block from line 1 while the one from line 2 is live
      pool   rejected: spoiled by 1 block
               line 1 allocates 10 bytes, where the usual size is 20 bytes
      arena  rejected: spoiled by 3 blocks
               line 1 allocates a block that no operation owns
               line 2 allocates a block that no operation owns
               line 3 allocates a block that no operation owns
    """
  expect_report(trace, "--split 3", expected)
}

test "blocks of 0 bytes and of 1 byte get pools, under --mid-run" with scenarios {
  trace = """
    free 9
    realloc 8 1 0 flag
    alloc 2 1 flag
    free 1
    realloc (nil) 1 0 flag
    alloc 3 1 flag
    free 2
    free 1
    """
  expected = """
    4 blocks from 1 site, and 0 operations
    Skipped 2 frees of blocks that aren't in the trace

                 heap calls  peak bytes
    as traced             7           2
    as proposed           4          48
    change               -3         +46

    proposed  bytes  for
    pool         16  flag, blocks of 0 bytes
    pool         32  flag, blocks of 1 byte

    These reallocs cross allocators, so each must become an allocation, a copy and a free:
      from before the trace to flag (pool for 0 bytes): 1 block, first at line 2

    flag
      4 blocks (1 never freed), 7 heap calls, peak of 2 bytes
      stack  rejected: spoiled by 3 blocks
               line 4 frees the block from line 2 while the one from line 3 is live
               and 2 more
      pool   rejected: spoiled by 2 blocks
               line 3 allocates 1 byte, where the usual size is 0 bytes
               and 1 more
      arena  rejected: spoiled by 4 blocks
               line 2 allocates a block that no operation owns
               and 3 more
      split  PROPOSED: saves 3 heap calls, and leaves 0 blocks on the heap
               a pool for 2 blocks of 0 bytes saves 2 heap calls, takes 16 bytes (16 extra)
               a pool for 2 blocks of 1 byte saves 1 heap call, takes 32 bytes (30 extra)
    """
  expect_report(trace, "--split 5 --mid-run --spoilers 1", expected)
}
