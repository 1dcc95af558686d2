// The warning of a last line that has no line feed. report.tests checks it on generated traces.
import server/scenarios { run_command }
import ../main { expect_report, refusal, report_on, with_tool }

const cut_off = "; this line has no line feed, so it may be cut off: if it is, delete it"

test "a last line with no line feed isn't warned of if it's blank or a comment" with scenarios {
  with_tool(() => {
    for last in [" \t", "\r", "# the en", " #"] {
      expect report_on("alloc 1 8 a;{last}", ending: "") == report_on("alloc 1 8 a")
    }

    expect report_on("\u{feff}", ending: "") == report_on("", ending: "")
  })
}

test "a last line is warned of though it ends in a carriage return, or follows a byte-order mark"
    with scenarios {
  with_tool(() => {
    expect report_on(";".repeat(1199) + "free 0", ending: "\r")
      .contains("\nLine 1200 has no line feed, ")
    expect report_on("\u{feff}alloc 1 8 a", ending: "") == report_on("alloc 1 8 a", ending: "")
  })
}

test "a malformed last line's refusal says that it may be cut off" with scenarios {
  with_tool(() => {
    expect run_command("", input: "\nalloc 1 8")
      == refusal("line 2: expected a label at the end of the line{cut_off}")
    expect run_command("", input: "\n\u{feff}alloc 1 8 a")
      == refusal("line 2: expected alloc, free, realloc, begin or end{cut_off}")
  })
}

test "only the refusal of a last line with no line feed says that it may be cut off"
    with scenarios {
  with_tool(() => {
    unknown = "no block is live at this address (if tracing began late, pass --mid-run)"
    expect run_command("", input: "alloc 0x1230 8 a\nfree 0x12")
      == refusal("line 2: {unknown}{cut_off}")
    expect run_command("", input: "alloc 0x1230 8 a\nfree 0x12\n") == refusal("line 2: {unknown}")
    expect run_command("", input: "free 0x12\nfree 0x1") == refusal("line 1: {unknown}")
    expect run_command("", input: "begin request\nbegin parse\nalloc 1 8 a\nend request\nend parse")
      == refusal("line 4: operations have to nest, and 'parse' from line 2 is open")
  })
}

test "a last line with no line feed is read, and warned of" with scenarios {
  trace = """
    alloc 1 8 app.c:12
    alloc 2 8 app.c:12
    free 1
    alloc 3 99 app.c:1
    """
  expected = """
    3 blocks from 2 sites, and 0 operations
    Line 4 has no line feed, so it may be cut off: if it is, delete it

                 heap calls  peak bytes
    as traced             4         107
    as proposed           3         131
    change               -1         +24

    proposed  bytes  for
    pool         32  app.c:12

    app.c:12
      2 blocks (1 never freed), 3 heap calls, peak of 16 bytes
      stack  rejected: spoiled by 1 block
               line 3 frees the block from line 1 while the one from line 2 is live
      pool   PROPOSED: saves 1 heap call, takes 32 bytes (16 extra), for blocks of 8 bytes
      arena  rejected: spoiled by 2 blocks
               line 1 allocates a block that no operation owns
               and 1 more

    app.c:1
      1 block (1 never freed), 1 heap call, peak of 99 bytes
      stack  fits: saves nothing, takes 112 bytes (13 extra)
      pool   fits: saves nothing, takes 112 bytes (13 extra), for blocks of 99 bytes
      arena  rejected: spoiled by 1 block
               line 4 allocates a block that no operation owns
    """
  expect_report(trace, "--spoilers 1", expected, ending: "")
}
