// The warnings of reallocs that cross allocators. report.tests checks them on generated traces.
import server/scenarios
import ../main { expect_report, report_on, with_tool }

test "a crossing's count has commas, its line has none, and its labels are made safe"
    with scenarios {
  with_tool(() => {
    text =
      report_on(";".repeat(1199) + "alloc 1 8 a\u{1b};realloc 1 2 9 b\u{7};free 2;".repeat(1200))
    expect text.contains(
      "\n  a\u{fffd} (stack) to b\u{fffd} (stack): 1,200 blocks, first at line 1201\n"
    )
  })
}

test "a realloc that crosses to or from an ignored site is still warned of" with scenarios {
  with_tool(() => {
    lines = "alloc 1 8 app;realloc 1 2 9 lib/a;realloc 2 3 10 lib/b;realloc 3 4 11 app;free 4;"
    expect report_on(lines.repeat(2), "--ignore lib/").contains(
      "a copy and a free:\n"
        + "  app (stack) to lib/a (heap): 2 blocks, first at line 2\n"
        + "  lib/b (heap) to app (stack): 2 blocks, first at line 4\n\napp\n"
    )
  })
}

test "a realloc from a pool to the heap is warned of" with scenarios {
  trace = """
    alloc 1 16 new_buffer
    realloc 1 2 64 grow
    alloc 1 16 new_buffer
    alloc 3 16 new_buffer
    realloc 1 4 200 grow
    free 3
    free 2
    free 4
    """
  expected = """
    5 blocks from 2 sites, and 0 operations

                 heap calls  peak bytes
    as traced            10         280
    as proposed           6         296
    change               -4         +16

    proposed  bytes  for
    pool         32  new_buffer

    These reallocs cross allocators, so each must become an allocation, a copy and a free:
      new_buffer (pool) to grow (heap): 2 blocks, first at line 2

    new_buffer
      3 blocks, 6 heap calls, peak of 32 bytes
      stack  rejected: spoiled by 1 block
               line 5 frees the block from line 3 while the one from line 4 is live
      pool   PROPOSED: saves 4 heap calls, takes 32 bytes (0 extra), for blocks of 16 bytes
      arena  rejected: spoiled by 3 blocks
               line 1 allocates a block that no operation owns
               line 3 allocates a block that no operation owns
               line 4 allocates a block that no operation owns

    grow
      2 blocks, 4 heap calls, peak of 264 bytes
      stack  rejected: spoiled by 1 block
               line 7 frees the block from line 2 while the one from line 5 is live
      pool   rejected: spoiled by 1 block
               line 5 allocates 200 bytes, where the usual size is 64 bytes
      arena  rejected: spoiled by 2 blocks
               line 2 allocates a block that no operation owns
               line 5 allocates a block that no operation owns
    """
  expect_report(trace, "", expected)
}

test "a realloc crosses from the heap to a stack, but not within its site" with scenarios {
  trace = """
    alloc 0x10 8 seed
    realloc 0x10 0x10 24 append
    realloc 0x10 0x20 48 append
    free 0x20
    """
  expected = """
    3 blocks from 2 sites, and 0 operations

                 heap calls  peak bytes
    as traced             6          48
    as proposed           4          56
    change               -2          +8

    proposed  bytes  for
    stack        48  append

    These reallocs cross allocators, so each must become an allocation, a copy and a free:
      seed (heap) to append (stack): 1 block, first at line 2

    append
      2 blocks, 4 heap calls, peak of 48 bytes
      stack  PROPOSED: saves 2 heap calls, takes 48 bytes (0 extra)
      pool   rejected: spoiled by 1 block
               line 3 allocates 48 bytes, where the usual size is 24 bytes
      arena  rejected: spoiled by 2 blocks
               line 2 allocates a block that no operation owns
               line 3 allocates a block that no operation owns

    seed
      1 block, 2 heap calls, peak of 8 bytes
      stack  fits: saves nothing, takes 16 bytes (8 extra)
      pool   fits: saves nothing, takes 16 bytes (8 extra), for blocks of 8 bytes
      arena  rejected: spoiled by 1 block
               line 1 allocates a block that no operation owns
    """
  expect_report(trace, "", expected)
}

test "each direction of crossing has a row, in the order of their lines, whatever --spoilers says"
    with scenarios {
  trace = """
    alloc 1 10 a
    alloc 2 10 b
    # b goes first
    realloc 2 3 20 c
    realloc 3 4 30 b
    free 4
    realloc 1 5 40 b
    free 5
    alloc 1 10 a
    realloc 1 1 50 b
    free 1
    """
  expected = """
    7 blocks from 3 sites, and 0 operations

                 heap calls  peak bytes
    as traced            14          50
    as proposed           6         100
    change               -8         +50

    proposed  bytes  for
    stack        16  a
    stack        64  b

    These reallocs cross allocators, so each must become an allocation, a copy and a free:
      b (stack) to c (heap): 1 block, first at line 4
      c (heap) to b (stack): 1 block, first at line 5
      a (stack) to b (stack): 2 blocks, first at line 7

    b
      4 blocks, 8 heap calls, peak of 50 bytes
      stack  PROPOSED: saves 6 heap calls, takes 64 bytes (14 extra)
      pool   rejected: spoiled by 3 blocks
               line 5 allocates 30 bytes, where the usual size is 10 bytes
               and 2 more
      arena  rejected: spoiled by 4 blocks
               line 2 allocates a block that no operation owns
               and 3 more

    a
      2 blocks, 4 heap calls, peak of 10 bytes
      stack  PROPOSED: saves 2 heap calls, takes 16 bytes (6 extra)
      pool   fits: saves 2 heap calls, takes 16 bytes (6 extra), for blocks of 10 bytes
      arena  rejected: spoiled by 2 blocks
               line 1 allocates a block that no operation owns
               and 1 more

    c
      1 block, 2 heap calls, peak of 20 bytes
      stack  fits: saves nothing, takes 32 bytes (12 extra)
      pool   fits: saves nothing, takes 32 bytes (12 extra), for blocks of 20 bytes
      arena  rejected: spoiled by 1 block
               line 4 allocates a block that no operation owns
    """
  expect_report(trace, "--spoilers 1", expected)
}

test "no realloc crosses between two sites on the heap, or two in the arena" with scenarios {
  trace = """
    alloc 9 5 config
    realloc 9 8 50 widen
    begin request
    alloc 1 10 token
    alloc 2 20 token
    realloc 1 3 30 join
    realloc 2 4 40 join
    free 3
    free 4
    end request
    free 8
    """
  expected = """
    6 blocks from 4 sites, and 1 operation

                 heap calls  peak bytes
    as traced            12         120
    as proposed           6         178
    change               -6         +58

    proposed  bytes  for
    arena       128  token
                     join

    token
      2 blocks, 4 heap calls, peak of 30 bytes
      stack  rejected: spoiled by 1 block
               line 6 frees the block from line 4 while the one from line 5 is live
      pool   rejected: spoiled by 1 block
               line 5 allocates 20 bytes, where the usual size is 10 bytes
      arena  PROPOSED: saves 2 heap calls, takes 48 bytes (18 extra), released at the end of 'request'

    join
      2 blocks, 4 heap calls, peak of 70 bytes
      stack  rejected: spoiled by 1 block
               line 8 frees the block from line 6 while the one from line 7 is live
      pool   rejected: spoiled by 1 block
               line 7 allocates 40 bytes, where the usual size is 30 bytes
      arena  PROPOSED: saves 2 heap calls, takes 80 bytes (10 extra), released at the end of 'request'

    config
      1 block, 2 heap calls, peak of 5 bytes
      stack  fits: saves nothing, takes 16 bytes (11 extra)
      pool   fits: saves nothing, takes 16 bytes (11 extra), for blocks of 5 bytes
      arena  rejected: spoiled by 1 block
               line 1 allocates a block that no operation owns

    widen
      1 block, 2 heap calls, peak of 50 bytes
      stack  fits: saves nothing, takes 64 bytes (14 extra)
      pool   fits: saves nothing, takes 64 bytes (14 extra), for blocks of 50 bytes
      arena  rejected: spoiled by 1 block
               line 2 allocates a block that no operation owns
    """
  expect_report(trace, "", expected)
}

test "a realloc crosses from the arena to the heap" with scenarios {
  trace = """
    begin request
    begin parse
    alloc 1 10 token
    alloc 2 20 token
    realloc 1 3 30 join
    realloc 2 4 40 join
    end parse
    free 3
    free 4
    end request
    """
  expected = """
    4 blocks from 2 sites, and 2 operations

                 heap calls  peak bytes
    as traced             8          70
    as proposed           6         118
    change               -2         +48

    proposed  bytes  for
    arena        48  token

    These reallocs cross allocators, so each must become an allocation, a copy and a free:
      token (arena) to join (heap): 2 blocks, first at line 5

    token
      2 blocks, 4 heap calls, peak of 30 bytes
      stack  rejected: spoiled by 1 block
               line 5 frees the block from line 3 while the one from line 4 is live
      pool   rejected: spoiled by 1 block
               line 4 allocates 20 bytes, where the usual size is 10 bytes
      arena  PROPOSED: saves 2 heap calls, takes 48 bytes (18 extra), released at the end of 'parse'

    join
      2 blocks, 4 heap calls, peak of 70 bytes
      stack  rejected: spoiled by 1 block
               line 8 frees the block from line 5 while the one from line 6 is live
      pool   rejected: spoiled by 1 block
               line 6 allocates 40 bytes, where the usual size is 30 bytes
      arena  rejected: spoiled by 2 blocks
               line 7 ends 'parse' from line 2, but the block from line 5 is live until line 8
               line 7 ends 'parse' from line 2, but the block from line 6 is live until line 9
    """
  expect_report(trace, "", expected)
}

test "a realloc doesn't cross once --operation puts both its sites in the arena" with scenarios {
  trace = """
    begin request
    begin parse
    alloc 1 10 token
    alloc 2 20 token
    realloc 1 3 30 join
    realloc 2 4 40 join
    end parse
    free 3
    free 4
    end request
    """
  expected = """
    4 blocks from 2 sites, and 2 operations

                 heap calls  peak bytes
    as traced             8          70
    as proposed           2         128
    change               -6         +58

    proposed  bytes  for
    arena       128  token
                     join

    token
      2 blocks, 4 heap calls, peak of 30 bytes
      stack  rejected: spoiled by 1 block
               line 5 frees the block from line 3 while the one from line 4 is live
      pool   rejected: spoiled by 1 block
               line 4 allocates 20 bytes, where the usual size is 10 bytes
      arena  PROPOSED: saves 2 heap calls, takes 48 bytes (18 extra), released at the end of 'request'

    join
      2 blocks, 4 heap calls, peak of 70 bytes
      stack  rejected: spoiled by 1 block
               line 8 frees the block from line 5 while the one from line 6 is live
      pool   rejected: spoiled by 1 block
               line 6 allocates 40 bytes, where the usual size is 30 bytes
      arena  PROPOSED: saves 2 heap calls, takes 80 bytes (10 extra), released at the end of 'request'
    """
  expect_report(trace, "--operation request", expected)
}

test "a realloc crosses between a site's pools and its heap, but not within either" with scenarios {
  trace = """
    alloc 1 32 grow
    alloc 2 32 grow
    realloc 1 1 64 grow
    realloc 2 2 32 grow
    realloc 2 2 64 grow
    realloc 1 1 200 grow
    realloc 2 2 300 grow
    realloc 1 1 400 grow
    free 2
    free 1
    """
  expected = """
    8 blocks from 1 site, and 0 operations

                 heap calls  peak bytes
    as traced            16         700
    as proposed          10         892
    change               -6        +192

    proposed  bytes  for
    pool         64  grow, blocks of 32 bytes
    pool        128  grow, blocks of 64 bytes

    These reallocs cross allocators, so each must become an allocation, a copy and a free:
      grow (pool for 32 bytes) to grow (pool for 64 bytes): 2 blocks, first at line 3
      grow (pool for 64 bytes) to grow (heap): 2 blocks, first at line 6

    grow
      8 blocks, 16 heap calls, peak of 700 bytes
      stack  rejected: spoiled by 6 blocks
               line 3 frees the block from line 1 while the one from line 2 is live
               and 5 more
      pool   rejected: spoiled by 5 blocks
               line 3 allocates 64 bytes, where the usual size is 32 bytes
               and 4 more
      arena  rejected: spoiled by 8 blocks
               line 1 allocates a block that no operation owns
               and 7 more
      split  PROPOSED: saves 6 heap calls, and leaves 3 blocks on the heap
               a pool for 3 blocks of 32 bytes saves 4 heap calls, takes 64 bytes (0 extra)
               a pool for 2 blocks of 64 bytes saves 2 heap calls, takes 128 bytes (0 extra)
    """
  expect_report(trace, "--split 2 --spoilers 1", expected)
}

test "a realloc from address 0 doesn't cross, but one from an unknown block does" with scenarios {
  trace = """
    alloc 1 8 name
    free 1
    realloc (nil) 2 16 grow
    free 2
    realloc 1 3 32 grow
    free 3
    alloc 1 8 name
    realloc 1 4 64 grow
    free 4
    """
  expected = """
    5 blocks from 2 sites, and 0 operations
    Skipped 1 free of blocks that aren't in the trace

                 heap calls  peak bytes
    as traced            10          64
    as proposed           4          80
    change               -6         +16

    proposed  bytes  for
    stack        16  name
    stack        64  grow

    These reallocs cross allocators, so each must become an allocation, a copy and a free:
      from before the trace to grow (stack): 1 block, first at line 5
      name (stack) to grow (stack): 1 block, first at line 8

    grow
      3 blocks, 6 heap calls, peak of 64 bytes
      stack  PROPOSED: saves 4 heap calls, takes 64 bytes (0 extra)
      pool   rejected: spoiled by 2 blocks
               line 5 allocates 32 bytes, where the usual size is 16 bytes
               line 8 allocates 64 bytes, where the usual size is 16 bytes
      arena  rejected: spoiled by 3 blocks
               line 3 allocates a block that no operation owns
               line 5 allocates a block that no operation owns
               line 8 allocates a block that no operation owns

    name
      2 blocks, 4 heap calls, peak of 8 bytes
      stack  PROPOSED: saves 2 heap calls, takes 16 bytes (8 extra)
      pool   fits: saves 2 heap calls, takes 16 bytes (8 extra), for blocks of 8 bytes
      arena  rejected: spoiled by 2 blocks
               line 1 allocates a block that no operation owns
               line 7 allocates a block that no operation owns
    """
  expect_report(trace, "--mid-run", expected)
}

test "a block from before the trace crosses to any allocator but the heap" with scenarios {
  trace = """
    realloc 9 1 32 grow
    realloc 1 1 64 grow
    realloc 1 2 24 token
    realloc 8 3 24 token
    realloc 7 4 5 token
    realloc (nil) 5 10 grow
    free 5
    realloc 6 6 16 grow
    free 6
    free 2
    free 3
    free 4
    """
  expected = """
    7 blocks from 2 sites, and 0 operations
    Skipped 4 frees of blocks that aren't in the trace

                 heap calls  peak bytes
    as traced            14          69
    as proposed           6         133
    change               -8         +64

    proposed  bytes  for
    pool         64  token, blocks of 24 bytes
    stack        64  grow

    These reallocs cross allocators, so each must become an allocation, a copy and a free:
      from before the trace to grow (stack): 2 blocks, first at line 1
      grow (stack) to token (pool for 24 bytes): 1 block, first at line 3
      from before the trace to token (pool for 24 bytes): 1 block, first at line 4

    grow
      4 blocks, 8 heap calls, peak of 64 bytes
      stack  PROPOSED: saves 6 heap calls, takes 64 bytes (0 extra)
      pool   rejected: spoiled by 3 blocks
               line 2 allocates 64 bytes, where the usual size is 32 bytes
               and 2 more
      arena  rejected: spoiled by 4 blocks
               line 1 allocates a block that no operation owns
               and 3 more

    token
      3 blocks, 6 heap calls, peak of 53 bytes
      stack  rejected: spoiled by 2 blocks
               line 10 frees the block from line 3 while the one from line 4 is live
               and 1 more
      pool   rejected: spoiled by 1 block
               line 5 allocates 5 bytes, where the usual size is 24 bytes
      arena  rejected: spoiled by 3 blocks
               line 3 allocates a block that no operation owns
               and 2 more
      split  PROPOSED: saves 2 heap calls, and leaves 1 block on the heap
               a pool for 2 blocks of 24 bytes saves 2 heap calls, takes 64 bytes (16 extra)
    """
  expect_report(trace, "--mid-run --split 1 --spoilers 1", expected)
}

test "crossings name a split's pool, an ignored site and an unknown block in one report"
    with scenarios {
  trace = """
    realloc 9 1 24 token
    alloc 2 24 token
    alloc 3 7 token
    realloc 1 1 64 libc.so+10
    realloc 8 4 5 libc.so+10
    realloc 1 1 16 top
    realloc 1 1 48 top
    realloc 1 1 24 token
    realloc 3 3 9 libc.so+10
    free 2
    free 1
    """
  expected = """
    9 blocks from 3 sites, and 0 operations
    Skipped 2 frees of blocks that aren't in the trace
    Ignored 1 site, with 3 blocks

                 heap calls  peak bytes
    as traced            16         100
    as proposed          10         188
    change               -6         +88

    proposed  bytes  for
    pool         64  token, blocks of 24 bytes
    stack        48  top

    These reallocs cross allocators, so each must become an allocation, a copy and a free:
      from before the trace to token (pool for 24 bytes): 1 block, first at line 1
      token (pool for 24 bytes) to libc.so+10 (heap): 1 block, first at line 4
      libc.so+10 (heap) to top (stack): 1 block, first at line 6
      top (stack) to token (pool for 24 bytes): 1 block, first at line 8

    token
      4 blocks, 8 heap calls, peak of 55 bytes
      stack  rejected: spoiled by 3 blocks
               line 4 frees the block from line 1 while the one from line 2 is live
               and 2 more
      pool   rejected: spoiled by 1 block
               line 3 allocates 7 bytes, where the usual size is 24 bytes
      arena  rejected: spoiled by 4 blocks
               line 1 allocates a block that no operation owns
               and 3 more
      split  PROPOSED: saves 4 heap calls, and leaves 1 block on the heap
               a pool for 3 blocks of 24 bytes saves 4 heap calls, takes 64 bytes (16 extra)

    top
      2 blocks, 4 heap calls, peak of 48 bytes
      stack  PROPOSED: saves 2 heap calls, takes 48 bytes (0 extra)
      pool   rejected: spoiled by 1 block
               line 7 allocates 48 bytes, where the usual size is 16 bytes
      arena  rejected: spoiled by 2 blocks
               line 6 allocates a block that no operation owns
               and 1 more
    """
  expect_report(trace, "--mid-run --split 1 --ignore libc --spoilers 1", expected)
}
