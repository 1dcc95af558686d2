// How a trace's lines are read, and which traces are refused.
import server/scenarios { CommandResult, run_command, write_file }
import ../main { expect_report, refusal, report_on, with_tool }

test "a byte-order mark is skipped, but only at the start" with scenarios {
  with_tool(() => {
    expect report_on("\u{feff}alloc 1 8 a") == report_on("alloc 1 8 a")
    expect run_command("", input: "\n\u{feff}alloc 1 8 a\n")
      == refusal("line 2: expected alloc, free, realloc, begin or end")
  })
}

test "an empty trace has nothing to propose" with scenarios {
  with_tool(() => {
    expect report_on("", ending: "").ends_with("gain from a stack, a pool or an arena.\n")
  })
}

test "a faulty trace gets no advice" with scenarios {
  with_tool(() => {
    expect run_command("", input: "alloc 1 8 a\nalloc 1 8 a\n")
      == refusal("line 2: the block from line 1 is still live at this address")
    expect run_command("", input: "alloc 0x10 8 a\nalloc 0x20 8 b\nrealloc 0x10 32 9 a\n")
      == refusal("line 3: the block from line 2 is still live at this address")
    expect run_command("", input: "begin x\nbegin y\nend x\n")
      == refusal("line 3: operations have to nest, and 'y' from line 2 is open")
    expect run_command("", input: "\nalloc 1 8\n")
      == refusal("line 2: expected a label at the end of the line")
  })
}

test "--mid-run skips the frees of unknown blocks, and says so" with scenarios {
  with_tool(() => {
    expect run_command("", input: "free 7\n")
      == refusal("line 1: no block is live at this address (if tracing began late, pass --mid-run)")
    expect report_on("free 7; realloc 8 9 8 a", "--mid-run")
      .starts_with("1 block from 1 site, and 0 operations\nSkipped 2 frees of blocks that aren't")
  })
}

test "a realloc to size 0 needs a label, and any other block at address 0 is refused"
    with scenarios {
  with_tool(() => {
    expect run_command("", input: "alloc 0x10 8 a\nrealloc 0x10 (nil) 0\n")
      == refusal("line 2: expected a label at the end of the line")
    for line in ["realloc 0x10 (nil) 64 grow", "alloc (nil) 0 a"] {
      expect run_command("", input: "alloc 0x10 8 a\n{line}\nfree 0x10\n")
        == refusal("line 2: a block can't be at address 0, so leave failed allocations out")
    }
  })
}

test "a realloc to size 0 that returns null is a free" with scenarios {
  trace = """
    alloc 0x10 8 a
    realloc 0x10 (nil) 0 shrink
    realloc (nil) 0 0 shrink
    alloc 0x10 8 a
    free 0x10
    # the en
    """
  expected = """
    2 blocks from 1 site, and 0 operations

                 heap calls  peak bytes
    as traced             4           8
    as proposed           2          16
    change               -2          +8

    proposed  bytes  for
    stack        16  a

    a
      2 blocks, 4 heap calls, peak of 8 bytes
      stack  PROPOSED: saves 2 heap calls, takes 16 bytes (8 extra)
      pool   fits: saves 2 heap calls, takes 16 bytes (8 extra), for blocks of 8 bytes
      arena  rejected: spoiled by 2 blocks
               line 1 allocates a block that no operation owns
               and 1 more
    """
  expect_report(trace, "--spoilers 1", expected, ending: "")
}

test "a trace of just a comment and a blank line has no blocks" with scenarios {
  expected = """
    0 blocks from 0 sites, and 0 operations

                 heap calls  peak bytes
    as traced             0           0
    as proposed           0           0
    change                0           0

    No site would gain from a stack, a pool or an arena.
    """
  expect_report("# nothing was traced;", "", expected)
}

test "a file may have a byte-order mark, odd spacing, both kinds of address and the largest size"
    with scenarios {
  trace = "\u{feff}# a note\r\nalloc\t0x1F  48 operator new(long) \r\n\r\nfree (nil)\r\nfree 31\r\n"
    + "  alloc 31 72057594037927936 operator new(long)\r\nfree 0x1f\r"
  expected = """
    2 blocks from 1 site, and 0 operations
    Line 7 has no line feed, so it may be cut off: if it is, delete it

                 heap calls              peak bytes
    as traced             4  72,057,594,037,927,936
    as proposed           2  72,057,594,037,927,936
    change               -2                       0

    proposed                   bytes  for
    stack     72,057,594,037,927,936  operator new(long)

    operator new(long)
      2 blocks, 4 heap calls, peak of 72,057,594,037,927,936 bytes
      stack  PROPOSED: saves 2 heap calls, takes 72,057,594,037,927,936 bytes (0 extra)
      pool   rejected: spoiled by 1 block
               line 6 allocates 72,057,594,037,927,936 bytes, where the usual size is 48 bytes
      arena  rejected: spoiled by 2 blocks
               line 2 allocates a block that no operation owns
               and 1 more
    """
  with_tool(() => {
    write_file("app.trace", trace)
    expect run_command("--spoilers 1 app.trace") == CommandResult { stdout: "{expected}\n" }
  })
}
