// Each site's three verdicts, and the options that change them.
import server/scenarios { CommandResult, run_command }
import ../main { report_on, with_tool }

test "--spoilers sets how many are listed" with scenarios {
  with_tool(() => {
    text = report_on("alloc 1 8 a; alloc 2 8 a; alloc 3 8 a", "--spoilers 1")
    expect text.ends_with(
      "line 1 allocates a block that no operation owns\n           and 2 more\n"
    )
    expect run_command("--spoilers 0 in").exit_code == 2
  })
}

test "--operation tries an arena for an outer operation" with scenarios {
  with_tool(() => {
    lines =
      "begin request; begin parse; alloc 1 8 a; alloc 2 9 a; end parse; free 1; free 2; end request"
    expect report_on(lines).contains("arena  rejected")
    expect report_on(lines, "--operation request").contains("arena  PROPOSED")
    expect run_command("--operation reqest in") == CommandResult {
      exit_code: 2,
      stderr: "arenas: the trace has no operation named 'reqest'\n",
    }
  })
}

test "a live block spoils an arena if the trace stops inside its operation" with scenarios {
  with_tool(() => {
    expect report_on("begin x; alloc 1 8 a")
      .contains("line 2 allocates a block that's never freed, and 'x' from line 1 never ends")
  })
}

test "an arena names a few of the operations that release it" with scenarios {
  with_tool(() => {
    lines = ["v", "w", "v", "x", "y", "z"].map(name => "begin {name};alloc 1 8 a;free 1;end {name}")
    expect report_on(lines.join(";")).ends_with("at the end of 'v', 'w', 'x' and 2 others\n")
  })
}
