// Each site's three verdicts, and the options that change them.
import server/scenarios { CommandResult, run_command }
import ../main { expect_report, report_on, with_tool }

test "--spoilers sets how many are listed" with scenarios {
  with_tool(() => {
    text = report_on("alloc 1 8 a; alloc 2 8 a; alloc 3 8 a", "--spoilers 1")
    expect text.ends_with(
      "line 1 allocates a block that no operation owns\n           and 2 more\n"
    )
    expect run_command("--spoilers 0 in").exit_code == 2
  })
}

test "--operation tries an arena for an outer operation" with scenarios {
  with_tool(() => {
    lines =
      "begin request; begin parse; alloc 1 8 a; alloc 2 9 a; end parse; free 1; free 2; end request"
    expect report_on(lines).contains("arena  rejected")
    expect report_on(lines, "--operation request").contains("arena  PROPOSED")
  })
}

test "--operation refuses a name that the trace doesn't have" with scenarios {
  with_tool(() => {
    expected = CommandResult {
      exit_code: 2,
      stderr: "arenas: the trace has no operation named 'reqest'\n",
    }

    expect run_command("--operation reqest in") == expected
    expect run_command(
      "--operation reqest",
      input: "begin request\nalloc 1 8 a\nfree 1\nend request\n",
    ) == expected
  })
}

test "a live block spoils an arena if the trace stops inside its operation" with scenarios {
  with_tool(() => {
    expect report_on("begin x; alloc 1 8 a")
      .contains("line 2 allocates a block that's never freed, and 'x' from line 1 never ends")
  })
}

test "an arena names a few of the operations that release it" with scenarios {
  with_tool(() => {
    lines = ["v", "w", "v", "x", "y", "z"].map(name => "begin {name};alloc 1 8 a;free 1;end {name}")
    expect report_on(lines.join(";")).ends_with("at the end of 'v', 'w', 'x' and 2 others\n")
  })
}

test "an arena's spoilers outlive their operations, or are live when the trace stops"
    with scenarios {
  trace = """
    begin load
    alloc 1 8 a
    alloc 2 8 a
    end load
    free 2
    begin serve
    alloc 3 8 a
    alloc 4 8 a
    free 4
    """
  expected = """
    4 blocks from 1 site, and 2 operations

                 heap calls  peak bytes
    as traced             6          24
    as proposed           2          48
    change               -4         +24

    proposed  bytes  for
    stack        48  a

    a
      4 blocks (2 never freed), 6 heap calls, peak of 24 bytes
      stack  PROPOSED: saves 4 heap calls, takes 48 bytes (24 extra)
      pool   fits: saves 4 heap calls, takes 48 bytes (24 extra), for blocks of 8 bytes
      arena  rejected: spoiled by 3 blocks
               line 4 ends 'load' from line 1, but the block from line 2 is never freed
               line 4 ends 'load' from line 1, but the block from line 3 is live until line 5
               line 7 allocates a block that's never freed, and 'serve' from line 6 never ends
    """
  expect_report(trace, "--spoilers 5", expected)
}

test "nested operations share an arena, which goes back to where each began" with scenarios {
  trace = """
    begin v
    alloc 1 10 a
    alloc 2 20 a
    free 1
    begin w
    alloc 3 40 a
    free 3
    end w
    begin x
    alloc 3 50 a
    free 2
    free 3
    end x
    end v
    begin y
    alloc 1 0 a
    free 1
    end y
    """
  expected = """
    5 blocks from 1 site, and 4 operations

                 heap calls  peak bytes
    as traced            10          70
    as proposed           2         112
    change               -8         +42

    proposed  bytes  for
    arena       112  a

    a
      5 blocks, 10 heap calls, peak of 70 bytes
      stack  rejected: spoiled by 2 blocks
               line 4 frees the block from line 2 while the one from line 3 is live
               and 1 more
      pool   rejected: spoiled by 4 blocks
               line 3 allocates 20 bytes, where the usual size is 10 bytes
               and 3 more
      arena  PROPOSED: saves 8 heap calls, takes 112 bytes (42 extra), released at the end of 'v', 'w', 'x' and 1 other
    """
  expect_report(trace, "--spoilers 1", expected)
}
