// These tests run the real main on a simulated machine.
import random
import server/scenarios { CommandResult, run_command, start_command, write_file }
import ./helpers { any_lines, any_settings, any_trace }
import ./plain/summary
import ./study

const example: [u8] = embed "../examples/server.trace"
const example_report: [u8] = embed "../examples/server.report"

// Runs the scene on a machine that has the command, and the example trace in the file "in".
pub fn with_tool(scene: fn()) {
  scenarios.run(main, autostart: false, files: [("in", example.utf8_lossy())], scene)
}

// The trace's lines are separated by line feeds or semicolons, and the last is followed by
// `ending`.
pub fn report_on(trace: Str, arguments: Str = "", ending: Str = "\n") -> Text {
  result = run_command(arguments, input: trace.replace(";", "\n") + ending)
  expect result.exit_code == 0 and result.stderr == ""
  result.stdout
}

pub fn expect_report(trace: Str, arguments: Str, expected: Str, ending: Str = "\n") {
  with_tool(() => { expect report_on(trace, arguments, ending) == "{expected}\n" })
}

pub fn refusal(message: Str) -> CommandResult {
  CommandResult { exit_code: 1, stderr: "arenas: {message}\n" }
}

const cut_off = "; this line has no line feed, so it may be cut off: if it is, delete it"

test "the example gets its report from a file and from standard input" with scenarios {
  with_tool(() => {
    expected = CommandResult { stdout: example_report.utf8_lossy() }
    expect run_command("in") == expected
    expect run_command("", input: example.utf8_lossy()) == expected
    expect run_command("-", input: example.utf8_lossy().replace("\n", "\r\n")) == expected
  })
}

test "a byte-order mark is skipped, but only at the start" with scenarios {
  with_tool(() => {
    expect report_on("\u{feff}alloc 1 8 a") == report_on("alloc 1 8 a")
    expect run_command("", input: "\n\u{feff}alloc 1 8 a\n")
      == refusal("line 2: expected alloc, free, realloc, begin or end")
  })
}

test "an empty trace has nothing to propose" with scenarios {
  with_tool(() => {
    expect report_on("", ending: "").ends_with("gain from a stack, a pool or an arena.\n")
  })
}

test "--spoilers sets how many are listed" with scenarios {
  with_tool(() => {
    text = report_on("alloc 1 8 a; alloc 2 8 a; alloc 3 8 a", "--spoilers 1")
    expect text.ends_with(
      "line 1 allocates a block that no operation owns\n           and 2 more\n"
    )
    expect run_command("--spoilers 0 in").exit_code == 2
  })
}

test "--operation tries an arena for an outer operation" with scenarios {
  with_tool(() => {
    lines =
      "begin request; begin parse; alloc 1 8 a; alloc 2 9 a; end parse; free 1; free 2; end request"
    expect report_on(lines).contains("arena  rejected")
    expect report_on(lines, "--operation request").contains("arena  PROPOSED")
    expect run_command("--operation reqest in") == CommandResult {
      exit_code: 2,
      stderr: "arenas: the trace has no operation named 'reqest'\n",
    }
  })
}

test "--mid-run skips the frees of unknown blocks, and says so" with scenarios {
  with_tool(() => {
    expect run_command("", input: "free 7\n")
      == refusal("line 1: no block is live at this address (if tracing began late, pass --mid-run)")
    expect report_on("free 7; realloc 8 9 8 a", "--mid-run")
      .starts_with("1 block from 1 site, and 0 operations\nSkipped 2 frees of blocks that aren't")
  })
}

test "a live block spoils an arena if the trace stops inside its operation" with scenarios {
  with_tool(() => {
    expect report_on("begin x; alloc 1 8 a")
      .contains("line 2 allocates a block that's never freed, and 'x' from line 1 never ends")
  })
}

test "an arena names a few of the operations that release it" with scenarios {
  with_tool(() => {
    lines = ["v", "w", "v", "x", "y", "z"].map(name => "begin {name};alloc 1 8 a;free 1;end {name}")
    expect report_on(lines.join(";")).ends_with("at the end of 'v', 'w', 'x' and 2 others\n")
  })
}

test "a label can't send control codes to the terminal" with scenarios {
  with_tool(() => {
    lines = "begin \u{1b}x; alloc 1 8 \u{1b}a; alloc 2 8 \u{1b}a; free 2; end \u{1b}x"
    expect not report_on(lines).contains("\u{1b}")
  })
}

test "a faulty trace gets no advice" with scenarios {
  with_tool(() => {
    expect run_command("", input: "alloc 1 8 a\nalloc 1 8 a\n")
      == refusal("line 2: the block from line 1 is still live at this address")
    expect run_command("", input: "begin x\nbegin y\nend x\n")
      == refusal("line 3: operations have to nest, and 'y' from line 2 is open")
    expect run_command("", input: "\nalloc 1 8\n")
      == refusal("line 2: expected a label at the end of the line")
  })
}

test "a file that can't be read gets no advice" with scenarios {
  with_tool(() => {
    expect run_command("x")
      == CommandResult { exit_code: 2, stderr: "arenas: \"x\": no such file or folder\n" }
  })
}

test "a reader that goes away ends the tool with 141" with scenarios {
  with_tool(() => {
    process = start_command("in")
    process.close_output()
    expect process.wait_for_exit(1m) == 141
  })
}

test "a realloc from a pool to the heap is warned of" with scenarios {
  trace = """
    alloc 1 16 new_buffer
    realloc 1 2 64 grow
    alloc 1 16 new_buffer
    alloc 3 16 new_buffer
    realloc 1 4 200 grow
    free 3
    free 2
    free 4
    """
  expected = """
    5 blocks from 2 sites, and 0 operations

                 heap calls  peak bytes
    as traced            10         280
    as proposed           6         296
    change               -4         +16

    proposed  bytes  for
    pool         32  new_buffer

    These reallocs cross allocators, so each must become an allocation, a copy and a free:
      new_buffer (pool) to grow (heap): 2 blocks, first at line 2

    new_buffer
      3 blocks, 6 heap calls, peak of 32 bytes
      stack  rejected: spoiled by 1 block
               line 5 frees the block from line 3 while the one from line 4 is live
      pool   PROPOSED: saves 4 heap calls, takes 32 bytes (0 extra), for blocks of 16 bytes
      arena  rejected: spoiled by 3 blocks
               line 1 allocates a block that no operation owns
               line 3 allocates a block that no operation owns
               line 4 allocates a block that no operation owns

    grow
      2 blocks, 4 heap calls, peak of 264 bytes
      stack  rejected: spoiled by 1 block
               line 7 frees the block from line 2 while the one from line 5 is live
      pool   rejected: spoiled by 1 block
               line 5 allocates 200 bytes, where the usual size is 64 bytes
      arena  rejected: spoiled by 2 blocks
               line 2 allocates a block that no operation owns
               line 5 allocates a block that no operation owns
    """
  expect_report(trace, "", expected)
}

test "a realloc crosses from the heap to a stack, but not within its site" with scenarios {
  trace = """
    alloc 0x10 8 seed
    realloc 0x10 0x10 24 append
    realloc 0x10 0x20 48 append
    free 0x20
    """
  expected = """
    3 blocks from 2 sites, and 0 operations

                 heap calls  peak bytes
    as traced             6          48
    as proposed           4          56
    change               -2          +8

    proposed  bytes  for
    stack        48  append

    These reallocs cross allocators, so each must become an allocation, a copy and a free:
      seed (heap) to append (stack): 1 block, first at line 2

    append
      2 blocks, 4 heap calls, peak of 48 bytes
      stack  PROPOSED: saves 2 heap calls, takes 48 bytes (0 extra)
      pool   rejected: spoiled by 1 block
               line 3 allocates 48 bytes, where the usual size is 24 bytes
      arena  rejected: spoiled by 2 blocks
               line 2 allocates a block that no operation owns
               line 3 allocates a block that no operation owns

    seed
      1 block, 2 heap calls, peak of 8 bytes
      stack  fits: saves nothing, takes 16 bytes (8 extra)
      pool   fits: saves nothing, takes 16 bytes (8 extra), for blocks of 8 bytes
      arena  rejected: spoiled by 1 block
               line 1 allocates a block that no operation owns
    """
  expect_report(trace, "", expected)
}

test "each direction of crossing has a row, in the order of their lines, whatever --spoilers says"
    with scenarios {
  trace = """
    alloc 1 10 a
    alloc 2 10 b
    # b goes first
    realloc 2 3 20 c
    realloc 3 4 30 b
    free 4
    realloc 1 5 40 b
    free 5
    alloc 1 10 a
    realloc 1 1 50 b
    free 1
    """
  expected = """
    7 blocks from 3 sites, and 0 operations

                 heap calls  peak bytes
    as traced            14          50
    as proposed           6         100
    change               -8         +50

    proposed  bytes  for
    stack        16  a
    stack        64  b

    These reallocs cross allocators, so each must become an allocation, a copy and a free:
      b (stack) to c (heap): 1 block, first at line 4
      c (heap) to b (stack): 1 block, first at line 5
      a (stack) to b (stack): 2 blocks, first at line 7

    b
      4 blocks, 8 heap calls, peak of 50 bytes
      stack  PROPOSED: saves 6 heap calls, takes 64 bytes (14 extra)
      pool   rejected: spoiled by 3 blocks
               line 5 allocates 30 bytes, where the usual size is 10 bytes
               and 2 more
      arena  rejected: spoiled by 4 blocks
               line 2 allocates a block that no operation owns
               and 3 more

    a
      2 blocks, 4 heap calls, peak of 10 bytes
      stack  PROPOSED: saves 2 heap calls, takes 16 bytes (6 extra)
      pool   fits: saves 2 heap calls, takes 16 bytes (6 extra), for blocks of 10 bytes
      arena  rejected: spoiled by 2 blocks
               line 1 allocates a block that no operation owns
               and 1 more

    c
      1 block, 2 heap calls, peak of 20 bytes
      stack  fits: saves nothing, takes 32 bytes (12 extra)
      pool   fits: saves nothing, takes 32 bytes (12 extra), for blocks of 20 bytes
      arena  rejected: spoiled by 1 block
               line 4 allocates a block that no operation owns
    """
  expect_report(trace, "--spoilers 1", expected)
}

test "no realloc crosses between two sites on the heap, or two in the arena" with scenarios {
  trace = """
    alloc 9 5 config
    realloc 9 8 50 widen
    begin request
    alloc 1 10 token
    alloc 2 20 token
    realloc 1 3 30 join
    realloc 2 4 40 join
    free 3
    free 4
    end request
    free 8
    """
  expected = """
    6 blocks from 4 sites, and 1 operation

                 heap calls  peak bytes
    as traced            12         120
    as proposed           6         178
    change               -6         +58

    proposed  bytes  for
    arena       128  token
                     join

    token
      2 blocks, 4 heap calls, peak of 30 bytes
      stack  rejected: spoiled by 1 block
               line 6 frees the block from line 4 while the one from line 5 is live
      pool   rejected: spoiled by 1 block
               line 5 allocates 20 bytes, where the usual size is 10 bytes
      arena  PROPOSED: saves 2 heap calls, takes 48 bytes (18 extra), released at the end of 'request'

    join
      2 blocks, 4 heap calls, peak of 70 bytes
      stack  rejected: spoiled by 1 block
               line 8 frees the block from line 6 while the one from line 7 is live
      pool   rejected: spoiled by 1 block
               line 7 allocates 40 bytes, where the usual size is 30 bytes
      arena  PROPOSED: saves 2 heap calls, takes 80 bytes (10 extra), released at the end of 'request'

    config
      1 block, 2 heap calls, peak of 5 bytes
      stack  fits: saves nothing, takes 16 bytes (11 extra)
      pool   fits: saves nothing, takes 16 bytes (11 extra), for blocks of 5 bytes
      arena  rejected: spoiled by 1 block
               line 1 allocates a block that no operation owns

    widen
      1 block, 2 heap calls, peak of 50 bytes
      stack  fits: saves nothing, takes 64 bytes (14 extra)
      pool   fits: saves nothing, takes 64 bytes (14 extra), for blocks of 50 bytes
      arena  rejected: spoiled by 1 block
               line 2 allocates a block that no operation owns
    """
  expect_report(trace, "", expected)
}

test "a realloc from address 0 doesn't cross, but one from an unknown block does" with scenarios {
  trace = """
    alloc 1 8 name
    free 1
    realloc (nil) 2 16 grow
    free 2
    realloc 1 3 32 grow
    free 3
    alloc 1 8 name
    realloc 1 4 64 grow
    free 4
    """
  expected = """
    5 blocks from 2 sites, and 0 operations
    Skipped 1 free of blocks that aren't in the trace

                 heap calls  peak bytes
    as traced            10          64
    as proposed           4          80
    change               -6         +16

    proposed  bytes  for
    stack        16  name
    stack        64  grow

    These reallocs cross allocators, so each must become an allocation, a copy and a free:
      from before the trace to grow (stack): 1 block, first at line 5
      name (stack) to grow (stack): 1 block, first at line 8

    grow
      3 blocks, 6 heap calls, peak of 64 bytes
      stack  PROPOSED: saves 4 heap calls, takes 64 bytes (0 extra)
      pool   rejected: spoiled by 2 blocks
               line 5 allocates 32 bytes, where the usual size is 16 bytes
               line 8 allocates 64 bytes, where the usual size is 16 bytes
      arena  rejected: spoiled by 3 blocks
               line 3 allocates a block that no operation owns
               line 5 allocates a block that no operation owns
               line 8 allocates a block that no operation owns

    name
      2 blocks, 4 heap calls, peak of 8 bytes
      stack  PROPOSED: saves 2 heap calls, takes 16 bytes (8 extra)
      pool   fits: saves 2 heap calls, takes 16 bytes (8 extra), for blocks of 8 bytes
      arena  rejected: spoiled by 2 blocks
               line 1 allocates a block that no operation owns
               line 7 allocates a block that no operation owns
    """
  expect_report(trace, "--mid-run", expected)
}

test "a realloc crosses from the arena to the heap" with scenarios {
  trace = """
    begin request
    begin parse
    alloc 1 10 token
    alloc 2 20 token
    realloc 1 3 30 join
    realloc 2 4 40 join
    end parse
    free 3
    free 4
    end request
    """
  expected = """
    4 blocks from 2 sites, and 2 operations

                 heap calls  peak bytes
    as traced             8          70
    as proposed           6         118
    change               -2         +48

    proposed  bytes  for
    arena        48  token

    These reallocs cross allocators, so each must become an allocation, a copy and a free:
      token (arena) to join (heap): 2 blocks, first at line 5

    token
      2 blocks, 4 heap calls, peak of 30 bytes
      stack  rejected: spoiled by 1 block
               line 5 frees the block from line 3 while the one from line 4 is live
      pool   rejected: spoiled by 1 block
               line 4 allocates 20 bytes, where the usual size is 10 bytes
      arena  PROPOSED: saves 2 heap calls, takes 48 bytes (18 extra), released at the end of 'parse'

    join
      2 blocks, 4 heap calls, peak of 70 bytes
      stack  rejected: spoiled by 1 block
               line 8 frees the block from line 5 while the one from line 6 is live
      pool   rejected: spoiled by 1 block
               line 6 allocates 40 bytes, where the usual size is 30 bytes
      arena  rejected: spoiled by 2 blocks
               line 7 ends 'parse' from line 2, but the block from line 5 is live until line 8
               line 7 ends 'parse' from line 2, but the block from line 6 is live until line 9
    """
  expect_report(trace, "", expected)
}

test "a realloc doesn't cross once --operation puts both its sites in the arena" with scenarios {
  trace = """
    begin request
    begin parse
    alloc 1 10 token
    alloc 2 20 token
    realloc 1 3 30 join
    realloc 2 4 40 join
    end parse
    free 3
    free 4
    end request
    """
  expected = """
    4 blocks from 2 sites, and 2 operations

                 heap calls  peak bytes
    as traced             8          70
    as proposed           2         128
    change               -6         +58

    proposed  bytes  for
    arena       128  token
                     join

    token
      2 blocks, 4 heap calls, peak of 30 bytes
      stack  rejected: spoiled by 1 block
               line 5 frees the block from line 3 while the one from line 4 is live
      pool   rejected: spoiled by 1 block
               line 4 allocates 20 bytes, where the usual size is 10 bytes
      arena  PROPOSED: saves 2 heap calls, takes 48 bytes (18 extra), released at the end of 'request'

    join
      2 blocks, 4 heap calls, peak of 70 bytes
      stack  rejected: spoiled by 1 block
               line 8 frees the block from line 5 while the one from line 6 is live
      pool   rejected: spoiled by 1 block
               line 6 allocates 40 bytes, where the usual size is 30 bytes
      arena  PROPOSED: saves 2 heap calls, takes 80 bytes (10 extra), released at the end of 'request'
    """
  expect_report(trace, "--operation request", expected)
}

test "a crossing's count has commas, its line has none, and its labels are made safe"
    with scenarios {
  with_tool(() => {
    text =
      report_on(";".repeat(1199) + "alloc 1 8 a\u{1b};realloc 1 2 9 b\u{7};free 2;".repeat(1200))
    expect text.contains(
      "\n  a\u{fffd} (stack) to b\u{fffd} (stack): 1,200 blocks, first at line 1201\n"
    )
  })
}

test "a site is split into pools for its two commonest sizes" with scenarios {
  trace = """
    alloc 1 24 token
    alloc 2 24 token
    alloc 3 100 token
    free 1
    alloc 1 24 token
    free 2
    free 3
    alloc 3 100 token
    alloc 4 7 token
    free 1
    free 3
    free 4
    """
  expected = """
    6 blocks from 1 site, and 0 operations

                 heap calls  peak bytes
    as traced            12         148
    as proposed           6         183
    change               -6         +35

    proposed  bytes  for
    pool         64  token, blocks of 24 bytes
    pool        112  token, blocks of 100 bytes

    token
      6 blocks, 12 heap calls, peak of 148 bytes
      stack  rejected: spoiled by 5 blocks
               line 4 frees the block from line 1 while the one from line 2 is live
               and 4 more
      pool   rejected: spoiled by 3 blocks
               line 3 allocates 100 bytes, where the usual size is 24 bytes
               and 2 more
      arena  rejected: spoiled by 6 blocks
               line 1 allocates a block that no operation owns
               and 5 more
      split  PROPOSED: saves 6 heap calls, and leaves 1 block on the heap
               a pool for 3 blocks of 24 bytes saves 4 heap calls, takes 64 bytes (16 extra)
               a pool for 2 blocks of 100 bytes saves 2 heap calls, takes 112 bytes (12 extra)
    """
  expect_report(trace, "--split 2 --spoilers 1", expected)
}

test "the splits that save most are chosen, and a tie goes to the earlier first block"
    with scenarios {
  trace = """
    alloc 1 8 a
    alloc 2 8 a
    alloc 3 8 a
    alloc 4 40 b
    alloc 5 50 a
    alloc 6 1200 b
    alloc 7 1200 b
    free 4
    alloc 4 40 b
    alloc 8 50 a
    free 5
    free 8
    free 6
    free 7
    free 4
    alloc 6 1200 b
    free 6
    """
  expected = """
    10 blocks from 2 sites, and 0 operations

                 heap calls  peak bytes
    as traced            17       2,564
    as proposed          11       2,572
    change               -6          +8

    proposed  bytes  for
    pool      2,400  b, blocks of 1,200 bytes
    pool         48  b, blocks of 40 bytes

    b
      5 blocks, 10 heap calls, peak of 2,440 bytes
      stack  rejected: spoiled by 3 blocks
               line 8 frees the block from line 4 while the one from line 6 is live
               and 2 more
      pool   rejected: spoiled by 2 blocks
               line 4 allocates 40 bytes, where the usual size is 1,200 bytes
               and 1 more
      arena  rejected: spoiled by 5 blocks
               line 4 allocates a block that no operation owns
               and 4 more
      split  PROPOSED: saves 6 heap calls, and leaves 0 blocks on the heap
               a pool for 3 blocks of 1,200 bytes saves 4 heap calls, takes 2,400 bytes (0 extra)
               a pool for 2 blocks of 40 bytes saves 2 heap calls, takes 48 bytes (8 extra)

    a
      5 blocks (3 never freed), 7 heap calls, peak of 124 bytes
      stack  rejected: spoiled by 1 block
               line 11 frees the block from line 5 while the one from line 10 is live
      pool   rejected: spoiled by 2 blocks
               line 5 allocates 50 bytes, where the usual size is 8 bytes
               and 1 more
      arena  rejected: spoiled by 5 blocks
               line 1 allocates a block that no operation owns
               and 4 more
    """
  expect_report(trace, "--split 2 --spoilers 1", expected)
}

test "a realloc crosses between a site's pools and its heap, but not within either" with scenarios {
  trace = """
    alloc 1 32 grow
    alloc 2 32 grow
    realloc 1 1 64 grow
    realloc 2 2 32 grow
    realloc 2 2 64 grow
    realloc 1 1 200 grow
    realloc 2 2 300 grow
    realloc 1 1 400 grow
    free 2
    free 1
    """
  expected = """
    8 blocks from 1 site, and 0 operations

                 heap calls  peak bytes
    as traced            16         700
    as proposed          10         892
    change               -6        +192

    proposed  bytes  for
    pool         64  grow, blocks of 32 bytes
    pool        128  grow, blocks of 64 bytes

    These reallocs cross allocators, so each must become an allocation, a copy and a free:
      grow (pool for 32 bytes) to grow (pool for 64 bytes): 2 blocks, first at line 3
      grow (pool for 64 bytes) to grow (heap): 2 blocks, first at line 6

    grow
      8 blocks, 16 heap calls, peak of 700 bytes
      stack  rejected: spoiled by 6 blocks
               line 3 frees the block from line 1 while the one from line 2 is live
               and 5 more
      pool   rejected: spoiled by 5 blocks
               line 3 allocates 64 bytes, where the usual size is 32 bytes
               and 4 more
      arena  rejected: spoiled by 8 blocks
               line 1 allocates a block that no operation owns
               and 7 more
      split  PROPOSED: saves 6 heap calls, and leaves 3 blocks on the heap
               a pool for 3 blocks of 32 bytes saves 4 heap calls, takes 64 bytes (0 extra)
               a pool for 2 blocks of 64 bytes saves 2 heap calls, takes 128 bytes (0 extra)
    """
  expect_report(trace, "--split 2 --spoilers 1", expected)
}

test "a site with a proposal isn't split, and two sites' pools for one size differ" with scenarios {
  trace = """
    alloc 1 16 keep
    begin request
    alloc 2 16 tmp
    alloc 3 30 tmp
    free 2
    realloc 3 3 16 keep
    alloc 4 90 keep
    free 1
    alloc 5 16 name
    alloc 6 16 name
    alloc 7 5 name
    realloc 5 5 16 keep
    realloc 7 7 70 keep
    end request
    realloc 4 4 48 top
    realloc 4 4 80 top
    free 4
    free 6
    free 3
    free 5
    free 7
    """
  expected = """
    12 blocks from 4 sites, and 1 operation

                 heap calls  peak bytes
    as traced            24         208
    as proposed          14         352
    change              -10        +144

    proposed  bytes  for
    pool         32  keep, blocks of 16 bytes
    pool         32  name, blocks of 16 bytes
    stack        80  top
    arena        48  tmp

    These reallocs cross allocators, so each must become an allocation, a copy and a free:
      tmp (arena) to keep (pool for 16 bytes): 1 block, first at line 6
      name (pool for 16 bytes) to keep (pool for 16 bytes): 1 block, first at line 12
      keep (heap) to top (stack): 1 block, first at line 15

    keep
      5 blocks, 10 heap calls, peak of 192 bytes
      stack  rejected: spoiled by 4 blocks
               line 8 frees the block from line 1 while the one from line 6 is live
               and 3 more
      pool   rejected: spoiled by 2 blocks
               line 7 allocates 90 bytes, where the usual size is 16 bytes
               and 1 more
      arena  rejected: spoiled by 5 blocks
               line 1 allocates a block that no operation owns
               and 4 more
      split  PROPOSED: saves 4 heap calls, and leaves 2 blocks on the heap
               a pool for 3 blocks of 16 bytes saves 4 heap calls, takes 32 bytes (0 extra)

    name
      3 blocks, 6 heap calls, peak of 37 bytes
      stack  rejected: spoiled by 1 block
               line 12 frees the block from line 9 while the one from line 10 is live
      pool   rejected: spoiled by 1 block
               line 11 allocates 5 bytes, where the usual size is 16 bytes
      arena  rejected: spoiled by 1 block
               line 14 ends 'request' from line 2, but the block from line 10 is live until line 18
      split  PROPOSED: saves 2 heap calls, and leaves 1 block on the heap
               a pool for 2 blocks of 16 bytes saves 2 heap calls, takes 32 bytes (0 extra)

    tmp
      2 blocks, 4 heap calls, peak of 46 bytes
      stack  rejected: spoiled by 1 block
               line 5 frees the block from line 3 while the one from line 4 is live
      pool   rejected: spoiled by 1 block
               line 4 allocates 30 bytes, where the usual size is 16 bytes
      arena  PROPOSED: saves 2 heap calls, takes 48 bytes (2 extra), released at the end of 'request'

    top
      2 blocks, 4 heap calls, peak of 80 bytes
      stack  PROPOSED: saves 2 heap calls, takes 80 bytes (0 extra)
      pool   rejected: spoiled by 1 block
               line 16 allocates 80 bytes, where the usual size is 48 bytes
      arena  rejected: spoiled by 2 blocks
               line 15 allocates a block that no operation owns
               and 1 more
    """
  expect_report(trace, "--split 9 --spoilers 1", expected)
}

test "a size that would save nothing gets no pool" with scenarios {
  trace = """
    alloc 1 10 a
    alloc 2 20 a
    alloc 3 20 a
    free 1
    """
  expected = """
    3 blocks from 1 site, and 0 operations

                 heap calls  peak bytes
    as traced             4          50
    as proposed           4          50
    change                0           0

    No site would gain from a stack, a pool or an arena.

    a
      3 blocks (2 never freed), 4 heap calls, peak of 50 bytes
      stack  rejected: spoiled by 1 block
               line 4 frees the block from line 1 while the one from line 2 is live
      pool   rejected: spoiled by 1 block
               line 1 allocates 10 bytes, where the usual size is 20 bytes
      arena  rejected: spoiled by 3 blocks
               line 1 allocates a block that no operation owns
               line 2 allocates a block that no operation owns
               line 3 allocates a block that no operation owns
    """
  expect_report(trace, "--split 3", expected)
}

test "blocks of 0 bytes and of 1 byte get pools, under --mid-run" with scenarios {
  trace = """
    free 9
    realloc 8 1 0 flag
    alloc 2 1 flag
    free 1
    realloc (nil) 1 0 flag
    alloc 3 1 flag
    free 2
    free 1
    """
  expected = """
    4 blocks from 1 site, and 0 operations
    Skipped 2 frees of blocks that aren't in the trace

                 heap calls  peak bytes
    as traced             7           2
    as proposed           4          48
    change               -3         +46

    proposed  bytes  for
    pool         16  flag, blocks of 0 bytes
    pool         32  flag, blocks of 1 byte

    These reallocs cross allocators, so each must become an allocation, a copy and a free:
      from before the trace to flag (pool for 0 bytes): 1 block, first at line 2

    flag
      4 blocks (1 never freed), 7 heap calls, peak of 2 bytes
      stack  rejected: spoiled by 3 blocks
               line 4 frees the block from line 2 while the one from line 3 is live
               and 2 more
      pool   rejected: spoiled by 2 blocks
               line 3 allocates 1 byte, where the usual size is 0 bytes
               and 1 more
      arena  rejected: spoiled by 4 blocks
               line 2 allocates a block that no operation owns
               and 3 more
      split  PROPOSED: saves 3 heap calls, and leaves 0 blocks on the heap
               a pool for 2 blocks of 0 bytes saves 2 heap calls, takes 16 bytes (16 extra)
               a pool for 2 blocks of 1 byte saves 1 heap call, takes 32 bytes (30 extra)
    """
  expect_report(trace, "--split 5 --mid-run --spoilers 1", expected)
}

test "--split takes only a whole number of at least 1" with scenarios {
  with_tool(() => {
    for number in ["0", "-1", "1.5", "two", ""] {
      result = run_command("--split {number}", input: "alloc 1 24 token\n")
      expect result.exit_code == 2 and result.stdout == "" and result.stderr.contains("--split")
    }
  })
}

test "a split's numbers have commas, and its label is made safe" with scenarios {
  with_tool(() => {
    lines = "alloc 1 1200 a\u{1b};alloc 2 9 a\u{1b};realloc 1 1 1 a\u{1b};free 2;free 1;"
    text = report_on(lines.repeat(1500), "--split 1")
    expect text.contains("\npool      1,200  a\u{fffd}, blocks of 1,200 bytes\n")
    expect text.contains(
      "\n  a\u{fffd} (pool for 1,200 bytes) to a\u{fffd} (heap): 1,500 blocks, first at line 3\n"
    )
    expect text.contains("saves 2,998 heap calls, and leaves 3,000 blocks on the heap\n")
    expect text.contains(" a pool for 1,500 blocks of 1,200 bytes saves 2,998 heap calls, takes")
  })
}

test "an ignored site has no section and no proposal, but is in the totals" with scenarios {
  trace = """
    alloc 1 4096 libc.so+10
    alloc 2 24 app.c:7
    free 2
    alloc 2 24 app.c:7
    free 2
    free 1
    alloc 1 100 libc.so+10
    free 1
    """
  expected = """
    4 blocks from 2 sites, and 0 operations
    Ignored 1 site, with 2 blocks

                 heap calls  peak bytes
    as traced             8       4,120
    as proposed           6       4,128
    change               -2          +8

    proposed  bytes  for
    stack        32  app.c:7

    app.c:7
      2 blocks, 4 heap calls, peak of 24 bytes
      stack  PROPOSED: saves 2 heap calls, takes 32 bytes (8 extra)
      pool   fits: saves 2 heap calls, takes 32 bytes (8 extra), for blocks of 24 bytes
      arena  rejected: spoiled by 2 blocks
               line 2 allocates a block that no operation owns
               and 1 more
    """
  expect_report(trace, "--ignore libc --spoilers 1", expected)
}

test "an ignored site counts once, and a prefix has to match from the start and in case"
    with scenarios {
  trace = """
    free 99
    alloc 1 8 libc.so+10
    alloc 2 8 libc.so+10
    free 2
    free 1
    alloc 1 40 ld so+4
    alloc 2 40 ld so+4
    alloc 3 40 ld so+4
    alloc 4 16 my/lib.c:3
    free 4
    alloc 4 16 my/lib.c:3
    free 4
    alloc 4 5 Lib.c:9
    free 4
    """
  expected = """
    8 blocks from 4 sites, and 0 operations
    Skipped 1 free of blocks that aren't in the trace
    Ignored 2 sites, with 5 blocks

                 heap calls  peak bytes
    as traced            13         136
    as proposed          11         141
    change               -2          +5

    proposed  bytes  for
    stack        16  my/lib.c:3

    my/lib.c:3
      2 blocks, 4 heap calls, peak of 16 bytes
      stack  PROPOSED: saves 2 heap calls, takes 16 bytes (0 extra)
      pool   fits: saves 2 heap calls, takes 16 bytes (0 extra), for blocks of 16 bytes
      arena  rejected: spoiled by 2 blocks
               line 9 allocates a block that no operation owns
               and 1 more

    Lib.c:9
      1 block, 2 heap calls, peak of 5 bytes
      stack  fits: saves nothing, takes 16 bytes (11 extra)
      pool   fits: saves nothing, takes 16 bytes (11 extra), for blocks of 5 bytes
      arena  rejected: spoiled by 1 block
               line 13 allocates a block that no operation owns
    """
  expect_report(
    trace,
    "--ignore lib --ignore libc. --ignore 'ld ' --mid-run --spoilers 1",
    expected,
  )
}

test "the shared arena is replayed without an ignored site" with scenarios {
  trace = """
    begin request
    alloc 1 10 app.c:1
    alloc 2 20 app.c:1
    alloc 3 500 vendor/z.c:8
    alloc 4 300 vendor/z.c:8
    free 1
    free 3
    free 2
    free 4
    end request
    """
  expected = """
    4 blocks from 2 sites, and 1 operation
    Ignored 1 site, with 2 blocks

                 heap calls  peak bytes
    as traced             8         830
    as proposed           6         848
    change               -2         +18

    proposed  bytes  for
    arena        48  app.c:1

    app.c:1
      2 blocks, 4 heap calls, peak of 30 bytes
      stack  rejected: spoiled by 1 block
               line 6 frees the block from line 2 while the one from line 3 is live
      pool   rejected: spoiled by 1 block
               line 3 allocates 20 bytes, where the usual size is 10 bytes
      arena  PROPOSED: saves 2 heap calls, takes 48 bytes (18 extra), released at the end of 'request'
    """
  expect_report(trace, "--ignore vendor/ --spoilers 1", expected)
}

test "--split's pools all go to the sites that aren't ignored" with scenarios {
  trace = """
    alloc 1 32 libc.so+10
    alloc 2 32 libc.so+10
    alloc 3 32 libc.so+10
    alloc 4 9 libc.so+10
    free 1
    free 2
    free 3
    free 4
    alloc 1 24 token
    alloc 2 24 token
    alloc 3 7 token
    free 1
    free 2
    free 3
    """
  expected = """
    7 blocks from 2 sites, and 0 operations
    Ignored 1 site, with 4 blocks

                 heap calls  peak bytes
    as traced            14         105
    as proposed          12         169
    change               -2         +64

    proposed  bytes  for
    pool         64  token, blocks of 24 bytes

    token
      3 blocks, 6 heap calls, peak of 55 bytes
      stack  rejected: spoiled by 2 blocks
               line 12 frees the block from line 9 while the one from line 10 is live
               and 1 more
      pool   rejected: spoiled by 1 block
               line 11 allocates 7 bytes, where the usual size is 24 bytes
      arena  rejected: spoiled by 3 blocks
               line 9 allocates a block that no operation owns
               and 2 more
      split  PROPOSED: saves 2 heap calls, and leaves 1 block on the heap
               a pool for 2 blocks of 24 bytes saves 2 heap calls, takes 64 bytes (16 extra)
    """
  expect_report(trace, "--ignore libc --split 1 --spoilers 1", expected)
}

test "with every site ignored, there's nothing to propose" with scenarios {
  trace = """
    alloc 1 64 libc.so+10
    free 1
    alloc 1 64 libc.so+10
    free 1
    alloc 1 1200 libc.so+10f
    """
  expected = """
    3 blocks from 2 sites, and 0 operations
    Ignored 2 sites, with 3 blocks

                 heap calls  peak bytes
    as traced             5       1,200
    as proposed           5       1,200
    change                0           0

    No site would gain from a stack, a pool or an arena.
    """
  expect_report(trace, "--ignore libc.so+10", expected)
}

test "a prefix has no wildcards, and may match no site" with scenarios {
  trace = """
    alloc 1 4096 libc.so+10
    alloc 2 24 app.c:7
    free 2
    alloc 2 24 app.c:7
    free 2
    free 1
    alloc 1 100 libc.so+10
    free 1
    """
  expected = """
    4 blocks from 2 sites, and 0 operations

                 heap calls  peak bytes
    as traced             8       4,120
    as proposed           4       4,128
    change               -4          +8

    proposed  bytes  for
    stack     4,096  libc.so+10
    stack        32  app.c:7

    libc.so+10
      2 blocks, 4 heap calls, peak of 4,096 bytes
      stack  PROPOSED: saves 2 heap calls, takes 4,096 bytes (0 extra)
      pool   rejected: spoiled by 1 block
               line 7 allocates 100 bytes, where the usual size is 4,096 bytes
      arena  rejected: spoiled by 2 blocks
               line 1 allocates a block that no operation owns
               and 1 more

    app.c:7
      2 blocks, 4 heap calls, peak of 24 bytes
      stack  PROPOSED: saves 2 heap calls, takes 32 bytes (8 extra)
      pool   fits: saves 2 heap calls, takes 32 bytes (8 extra), for blocks of 24 bytes
      arena  rejected: spoiled by 2 blocks
               line 2 allocates a block that no operation owns
               and 1 more
    """
  expect_report(trace, "--ignore 'libc*' --ignore app.c:70 --spoilers 1", expected)
}

test "an empty prefix is a bad option" with scenarios {
  with_tool(() => {
    for arguments in ["--ignore ''", "--ignore=", "--ignore libc --ignore ''", "--ignore"] {
      result = run_command(arguments, input: "alloc 1 4096 libc.so+10\n")
      expect result.exit_code == 2 and result.stdout == "" and result.stderr.contains("--ignore")
    }
  })
}

test "a realloc that crosses to or from an ignored site is still warned of" with scenarios {
  with_tool(() => {
    lines = "alloc 1 8 app;realloc 1 2 9 lib/a;realloc 2 3 10 lib/b;realloc 3 4 11 app;free 4;"
    expect report_on(lines.repeat(2), "--ignore lib/").contains(
      "a copy and a free:\n"
        + "  app (stack) to lib/a (heap): 2 blocks, first at line 2\n"
        + "  lib/b (heap) to app (stack): 2 blocks, first at line 4\n\napp\n"
    )
  })
}

test "a prefix is compared with the trace's label, and not the one that's printed" with scenarios {
  with_tool(() => {
    lines = "alloc 1 8 a\u{1b}b;free 1;".repeat(1200) + "alloc 1 8 -c"
    expect report_on(lines, "--ignore a\u{1b}").contains("\nIgnored 1 site, with 1,200 blocks\n")
    expect report_on(lines, "--ignore a\u{fffd}") == report_on(lines)
    expect report_on(lines, "--ignore=-c").contains("\nIgnored 1 site, with 1 block\n")
  })
}

test "a fault at an ignored site still refuses the trace" with scenarios {
  with_tool(() => {
    expect run_command("--ignore a", input: "alloc 1 8 a\nalloc 1 8 a\n")
      == refusal("line 2: the block from line 1 is still live at this address")
  })
}

test "an operation inside one of its name keeps its arena, and is warned of" with scenarios {
  trace = """
    begin request
    alloc 1 8 a
    alloc 2 9 a
    free 1
    begin request
    end request
    free 2
    end request
    """
  expected = """
    2 blocks from 1 site, and 2 operations
    Found 1 operation inside another of the same name, first at line 5: use no arena unless they really nest

                 heap calls  peak bytes
    as traced             4          17
    as proposed           2          32
    change               -2         +15

    proposed  bytes  for
    arena        32  a

    a
      2 blocks, 4 heap calls, peak of 17 bytes
      stack  rejected: spoiled by 1 block
               line 4 frees the block from line 2 while the one from line 3 is live
      pool   rejected: spoiled by 1 block
               line 3 allocates 9 bytes, where the usual size is 8 bytes
      arena  PROPOSED: saves 2 heap calls, takes 32 bytes (15 extra), released at the end of 'request'
    """
  expect_report(trace, "--spoilers 1", expected)
}

test "operations inside one of their name count at any depth, if they may own blocks"
    with scenarios {
  trace = """
    begin request
    begin parse
    begin parse
    alloc 1 8 a
    end parse
    begin request
    begin request
    end request
    end request
    end parse
    free 1
    end request
    begin request
    end request
    """
  expected = """
    1 block from 1 site, and 6 operations
    Found 2 operations inside another of the same name, first at line 6: use no arena unless they really nest

                 heap calls  peak bytes
    as traced             2           8
    as proposed           2           8
    change                0           0

    No site would gain from a stack, a pool or an arena.

    a
      1 block, 2 heap calls, peak of 8 bytes
      stack  fits: saves nothing, takes 16 bytes (8 extra)
      pool   fits: saves nothing, takes 16 bytes (8 extra), for blocks of 8 bytes
      arena  fits: saves nothing, takes 16 bytes (8 extra), released at the end of 'request'
    """
  expect_report(trace, "--operation request --spoilers 1", expected)
}

test "the count of operations inside one of their name has commas, and the line has none"
    with scenarios {
  with_tool(() => {
    expect report_on(";".repeat(1199) + "begin x;".repeat(1201))
      .contains("\nFound 1,200 operations inside another of the same name, first at line 1201: ")
  })
}

test "a block from before the trace crosses to any allocator but the heap" with scenarios {
  trace = """
    realloc 9 1 32 grow
    realloc 1 1 64 grow
    realloc 1 2 24 token
    realloc 8 3 24 token
    realloc 7 4 5 token
    realloc (nil) 5 10 grow
    free 5
    realloc 6 6 16 grow
    free 6
    free 2
    free 3
    free 4
    """
  expected = """
    7 blocks from 2 sites, and 0 operations
    Skipped 4 frees of blocks that aren't in the trace

                 heap calls  peak bytes
    as traced            14          69
    as proposed           6         133
    change               -8         +64

    proposed  bytes  for
    pool         64  token, blocks of 24 bytes
    stack        64  grow

    These reallocs cross allocators, so each must become an allocation, a copy and a free:
      from before the trace to grow (stack): 2 blocks, first at line 1
      grow (stack) to token (pool for 24 bytes): 1 block, first at line 3
      from before the trace to token (pool for 24 bytes): 1 block, first at line 4

    grow
      4 blocks, 8 heap calls, peak of 64 bytes
      stack  PROPOSED: saves 6 heap calls, takes 64 bytes (0 extra)
      pool   rejected: spoiled by 3 blocks
               line 2 allocates 64 bytes, where the usual size is 32 bytes
               and 2 more
      arena  rejected: spoiled by 4 blocks
               line 1 allocates a block that no operation owns
               and 3 more

    token
      3 blocks, 6 heap calls, peak of 53 bytes
      stack  rejected: spoiled by 2 blocks
               line 10 frees the block from line 3 while the one from line 4 is live
               and 1 more
      pool   rejected: spoiled by 1 block
               line 5 allocates 5 bytes, where the usual size is 24 bytes
      arena  rejected: spoiled by 3 blocks
               line 3 allocates a block that no operation owns
               and 2 more
      split  PROPOSED: saves 2 heap calls, and leaves 1 block on the heap
               a pool for 2 blocks of 24 bytes saves 2 heap calls, takes 64 bytes (16 extra)
    """
  expect_report(trace, "--mid-run --split 1 --spoilers 1", expected)
}

test "a last line with no line feed is read, and warned of" with scenarios {
  trace = """
    alloc 1 8 app.c:12
    alloc 2 8 app.c:12
    free 1
    alloc 3 99 app.c:1
    """
  expected = """
    3 blocks from 2 sites, and 0 operations
    Line 4 has no line feed, so it may be cut off: if it is, delete it

                 heap calls  peak bytes
    as traced             4         107
    as proposed           3         131
    change               -1         +24

    proposed  bytes  for
    pool         32  app.c:12

    app.c:12
      2 blocks (1 never freed), 3 heap calls, peak of 16 bytes
      stack  rejected: spoiled by 1 block
               line 3 frees the block from line 1 while the one from line 2 is live
      pool   PROPOSED: saves 1 heap call, takes 32 bytes (16 extra), for blocks of 8 bytes
      arena  rejected: spoiled by 2 blocks
               line 1 allocates a block that no operation owns
               and 1 more

    app.c:1
      1 block (1 never freed), 1 heap call, peak of 99 bytes
      stack  fits: saves nothing, takes 112 bytes (13 extra)
      pool   fits: saves nothing, takes 112 bytes (13 extra), for blocks of 99 bytes
      arena  rejected: spoiled by 1 block
               line 4 allocates a block that no operation owns
    """
  expect_report(trace, "--spoilers 1", expected, ending: "")
}

test "a last line with no line feed isn't warned of if it's blank or a comment" with scenarios {
  with_tool(() => {
    for last in [" \t", "\r", "# the en", " #"] {
      expect report_on("alloc 1 8 a;{last}", ending: "") == report_on("alloc 1 8 a")
    }

    expect report_on("\u{feff}", ending: "") == report_on("", ending: "")
  })
}

test "a last line is warned of though it ends in a carriage return, or follows a byte-order mark"
    with scenarios {
  with_tool(() => {
    expect report_on(";".repeat(1199) + "free 0", ending: "\r")
      .contains("\nLine 1200 has no line feed, ")
    expect report_on("\u{feff}alloc 1 8 a", ending: "") == report_on("alloc 1 8 a", ending: "")
  })
}

test "a malformed last line's refusal says that it may be cut off" with scenarios {
  with_tool(() => {
    expect run_command("", input: "\nalloc 1 8")
      == refusal("line 2: expected a label at the end of the line{cut_off}")
    expect run_command("", input: "\n\u{feff}alloc 1 8 a")
      == refusal("line 2: expected alloc, free, realloc, begin or end{cut_off}")
  })
}

test "only the refusal of a last line with no line feed says that it may be cut off"
    with scenarios {
  with_tool(() => {
    unknown = "no block is live at this address (if tracing began late, pass --mid-run)"
    expect run_command("", input: "alloc 0x1230 8 a\nfree 0x12")
      == refusal("line 2: {unknown}{cut_off}")
    expect run_command("", input: "alloc 0x1230 8 a\nfree 0x12\n") == refusal("line 2: {unknown}")
    expect run_command("", input: "free 0x12\nfree 0x1") == refusal("line 1: {unknown}")
  })
}

test "a realloc to size 0 that returns null is a free" with scenarios {
  trace = """
    alloc 0x10 8 a
    realloc 0x10 (nil) 0 shrink
    realloc (nil) 0 0 shrink
    alloc 0x10 8 a
    free 0x10
    # the en
    """
  expected = """
    2 blocks from 1 site, and 0 operations

                 heap calls  peak bytes
    as traced             4           8
    as proposed           2          16
    change               -2          +8

    proposed  bytes  for
    stack        16  a

    a
      2 blocks, 4 heap calls, peak of 8 bytes
      stack  PROPOSED: saves 2 heap calls, takes 16 bytes (8 extra)
      pool   fits: saves 2 heap calls, takes 16 bytes (8 extra), for blocks of 8 bytes
      arena  rejected: spoiled by 2 blocks
               line 1 allocates a block that no operation owns
               and 1 more
    """
  expect_report(trace, "--spoilers 1", expected, ending: "")
}

test "a realloc to size 0 needs a label, and any other block at address 0 is refused"
    with scenarios {
  with_tool(() => {
    expect run_command("", input: "alloc 0x10 8 a\nrealloc 0x10 (nil) 0\n")
      == refusal("line 2: expected a label at the end of the line")
    for line in ["realloc 0x10 (nil) 64 grow", "alloc (nil) 0 a"] {
      expect run_command("", input: "alloc 0x10 8 a\n{line}\nfree 0x10\n")
        == refusal("line 2: a block can't be at address 0, so leave failed allocations out")
    }
  })
}

test "the report's opening lines are in order" with scenarios {
  trace = """
    realloc 9 0x0 0 a
    realloc 8 3 40 libc.so+10
    begin job
    begin job
    realloc 7 1 8 a
    alloc 2 9 a
    free 1
    free 2
    end job
    end job
    """
  expected = """
    3 blocks from 2 sites, and 2 operations
    Skipped 3 frees of blocks that aren't in the trace
    Ignored 1 site, with 1 block
    Found 1 operation inside another of the same name, first at line 4: use no arena unless they really nest
    Line 10 has no line feed, so it may be cut off: if it is, delete it

                 heap calls  peak bytes
    as traced             5          57
    as proposed           3          72
    change               -2         +15

    proposed  bytes  for
    arena        32  a

    These reallocs cross allocators, so each must become an allocation, a copy and a free:
      from before the trace to a (arena): 1 block, first at line 5

    a
      2 blocks, 4 heap calls, peak of 17 bytes
      stack  rejected: spoiled by 1 block
               line 7 frees the block from line 5 while the one from line 6 is live
      pool   rejected: spoiled by 1 block
               line 6 allocates 9 bytes, where the usual size is 8 bytes
      arena  PROPOSED: saves 2 heap calls, takes 32 bytes (15 extra), released at the end of 'job'
    """
  expect_report(trace, "--mid-run --ignore libc --spoilers 1", expected, ending: "")
}

// What the command should do, going by the plain study.
fn plain_result(text: [u8], settings: Settings) -> CommandResult {
  found = summary.of_text(text, settings) catch e { return refusal(e.message()) }
  if settings.owner_name is some(name) and not found.operation_names.has(name) {
    return CommandResult {
      exit_code: 2,
      stderr: "arenas: the trace has no operation named '{name}'\n",
    }
  }

  CommandResult { stdout: report.write(found).join("") }
}

fn compare_with_plain(text: [u8], settings: Settings) {
  var options = "--spoilers {settings.max_examples}"
  if settings.skips_unknown_frees { options.add(" --mid-run") }
  if settings.owner_name is some(name) { options.add(" --operation {name}") }
  if settings.max_splits is some(limit) { options.add(" --split {limit}") }
  for prefix in settings.ignored_prefixes { options.add(" --ignore {prefix.utf8_lossy()}") }
  expected = plain_result(text, settings)
  write_file("trace", text)
  expect run_command("{options} trace") == expected
  expect run_command(options, input: text) == expected
}

test "the command reports or refuses as the plain study does, with any options" (seed: u64)
    with scenarios {
  var rng = random.new(seed)
  (text, settings) = (any_trace(edit rng, rng.below(300)), any_settings(edit rng))
  with_tool(() => compare_with_plain(text, settings))
}

test "the command agrees with the plain study on a trace of several parts and runs" with scenarios {
  set_time_limit(120s)
  var rng = random.new(3)
  text = any_lines(edit rng, 25_000).join("\n")
  pace = study.Pace {}
  expect text.size > 2 * pace.part_bytes and text.count("\n") > pace.run_lines
  with_tool(() => {
    compare_with_plain(text, Settings {})
    compare_with_plain(text, Settings { max_splits: 10 })
    compare_with_plain("{text}\nend never begun\n{text}", Settings {})
  })
}
