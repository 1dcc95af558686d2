// These tests run the real main on a simulated machine.
import random
import server/scenarios { CommandResult, run_command, start_command, write_file }
import ./helpers { any_lines, any_settings, any_trace }
import ./plain/summary
import ./study

const example: [u8] = embed "../examples/server.trace"
const example_report: [u8] = embed "../examples/server.report"

fn with_tool(scene: fn()) {
  scenarios.run(main, autostart: false, files: [("in", example.utf8_lossy())], scene)
}

fn report_on(lines: Str, arguments: Str = "") -> Text {
  result = run_command(arguments, input: lines.replace(";", "\n"))
  expect result.exit_code == 0 and result.stderr == ""
  result.stdout
}

fn refusal(message: Str) -> CommandResult {
  CommandResult { exit_code: 1, stderr: "arenas: {message}\n" }
}

test "the example, from a file and from standard input" with scenarios {
  with_tool(() => {
    expected = CommandResult { stdout: example_report.utf8_lossy() }
    expect run_command("in") == expected
    expect run_command("", input: example.utf8_lossy()) == expected
    expect run_command("-", input: example.utf8_lossy().replace("\n", "\r\n")) == expected
  })
}

test "a byte-order mark is skipped, but only at the start" with scenarios {
  with_tool(() => {
    expect report_on("\u{feff}alloc 1 8 a") == report_on("alloc 1 8 a")
    expect run_command("", input: "\n\u{feff}alloc 1 8 a")
      == refusal("line 2: expected alloc, free, realloc, begin or end")
  })
}

test "an empty trace has nothing to propose" with scenarios {
  with_tool(() => {
    expect report_on("").ends_with("gain from a stack, a pool or an arena.\n")
  })
}

test "--spoilers sets how many are listed" with scenarios {
  with_tool(() => {
    text = report_on("alloc 1 8 a; alloc 2 8 a; alloc 3 8 a", "--spoilers 1")
    expect text.ends_with(
      "line 1 allocates a block that no operation owns\n           and 2 more\n"
    )
    expect run_command("--spoilers 0 in").exit_code == 2
  })
}

test "--operation tries an arena for an outer operation" with scenarios {
  with_tool(() => {
    lines =
      "begin request; begin parse; alloc 1 8 a; alloc 2 9 a; end parse; free 1; free 2; end request"
    expect report_on(lines).contains("arena  rejected")
    expect report_on(lines, "--operation request").contains("arena  PROPOSED")
    expect run_command("--operation reqest in") == CommandResult {
      exit_code: 2,
      stderr: "arenas: the trace has no operation named 'reqest'\n",
    }
  })
}

test "--mid-run skips the frees of unknown blocks, and says so" with scenarios {
  with_tool(() => {
    expect run_command("", input: "free 7")
      == refusal("line 1: no block is live at this address (if tracing began late, pass --mid-run)")
    expect report_on("free 7; realloc 8 9 8 a", "--mid-run")
      .starts_with("1 block from 1 site, and 0 operations\nSkipped 2 frees of blocks that aren't")
  })
}

test "a trace that stops inside an operation" with scenarios {
  with_tool(() => {
    expect report_on("begin x; alloc 1 8 a")
      .contains("line 2 allocates a block that's never freed, and 'x' from line 1 never ends")
  })
}

test "an arena names a few of the operations that release it" with scenarios {
  with_tool(() => {
    lines = ["v", "w", "v", "x", "y", "z"].map(name => "begin {name};alloc 1 8 a;free 1;end {name}")
    expect report_on(lines.join(";")).ends_with("at the end of 'v', 'w', 'x' and 2 others\n")
  })
}

test "a label can't send control codes to the terminal" with scenarios {
  with_tool(() => {
    lines = "begin \u{1b}x; alloc 1 8 \u{1b}a; alloc 2 8 \u{1b}a; free 2; end \u{1b}x"
    expect not report_on(lines).contains("\u{1b}")
  })
}

test "a faulty trace gets no advice" with scenarios {
  with_tool(() => {
    expect run_command("", input: "alloc 1 8 a\nalloc 1 8 a\n")
      == refusal("line 2: the block from line 1 is still live at this address")
    expect run_command("", input: "begin x\nbegin y\nend x\n")
      == refusal("line 3: operations have to nest, and 'y' from line 2 is open")
    expect run_command("", input: "\nalloc 1 8")
      == refusal("line 2: expected a label at the end of the line")
    expect run_command("x")
      == CommandResult { exit_code: 2, stderr: "arenas: \"x\": no such file or folder\n" }
  })
}

test "a reader that goes away ends the tool with 141" with scenarios {
  with_tool(() => {
    process = start_command("in")
    process.close_output()
    expect process.wait_for_exit(1m) == 141
  })
}

// What the command should do, going by the plain study.
fn plain_result(text: [u8], settings: Settings) -> CommandResult {
  found = summary.of_text(text, settings) catch e { return refusal(e.message()) }
  if settings.owner_name is some(name) and not found.operation_names.has(name) {
    return CommandResult {
      exit_code: 2,
      stderr: "arenas: the trace has no operation named '{name}'\n",
    }
  }

  CommandResult { stdout: report.write(found).join("") }
}

fn compare_with_plain(text: [u8], settings: Settings) {
  var options = "--spoilers {settings.max_examples}"
  if settings.skips_unknown_frees { options.add(" --mid-run") }
  if settings.owner_name is some(name) { options.add(" --operation {name}") }
  expected = plain_result(text, settings)
  write_file("trace", text)
  expect run_command("{options} trace") == expected
  expect run_command(options, input: text) == expected
}

test "the command reports or refuses as the plain study does, with any options" (seed: u64)
    with scenarios {
  var rng = random.new(seed)
  (text, settings) = (any_trace(edit rng, rng.below(300)), any_settings(edit rng))
  with_tool(() => compare_with_plain(text, settings))
}

test "and on a trace that's long enough for several parts and runs" with scenarios {
  set_time_limit(120s)
  var rng = random.new(3)
  text = any_lines(edit rng, 25_000).join("\n")
  pace = study.Pace {}
  expect text.size > 2 * pace.part_bytes and text.count("\n") > pace.run_lines
  with_tool(() => {
    compare_with_plain(text, Settings {})
    compare_with_plain("{text}\nend never begun\n{text}", Settings {})
  })
}
