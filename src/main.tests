// These tests run the real main on a simulated machine, and compare it with the plain study. Those
// of each rule have a file in command/, where the short ones come before the whole reports. They
// use the helpers here.
import random
import server/scenarios { CommandResult, run_command, start_command, write_file }
import ./helpers { any_lines, any_settings, any_trace }
import ./plain/summary
import ./study

const example: [u8] = embed "../examples/server.trace"
const example_report: [u8] = embed "../examples/server.report"

// Runs the scene on a machine that has the command, and the example trace in the file "in".
pub fn with_tool(scene: fn()) {
  scenarios.run(main, autostart: false, files: [("in", example.utf8_lossy())], scene)
}

// The trace's lines are separated by line feeds or semicolons, and the last is followed by
// `ending`.
pub fn report_on(trace: Str, arguments: Str = "", ending: Str = "\n") -> Text {
  result = run_command(arguments, input: trace.replace(";", "\n") + ending)
  expect result.exit_code == 0 and result.stderr == ""
  result.stdout
}

pub fn expect_report(trace: Str, arguments: Str, expected: Str, ending: Str = "\n") {
  with_tool(() => { expect report_on(trace, arguments, ending) == "{expected}\n" })
}

pub fn refusal(message: Str) -> CommandResult {
  CommandResult { exit_code: 1, stderr: "arenas: {message}\n" }
}

test "the example gets its report from a file and from standard input" with scenarios {
  with_tool(() => {
    expected = CommandResult { stdout: example_report.utf8_lossy() }
    expect run_command("in") == expected
    expect run_command("", input: example.utf8_lossy()) == expected
    expect run_command("-", input: example.utf8_lossy().replace("\n", "\r\n")) == expected
  })
}

test "a file that can't be read gets no advice" with scenarios {
  with_tool(() => {
    expect run_command("x")
      == CommandResult { exit_code: 2, stderr: "arenas: \"x\": no such file or folder\n" }
  })
}

test "a reader that goes away ends the tool with 141" with scenarios {
  with_tool(() => {
    process = start_command("in")
    process.close_output()
    expect process.wait_for_exit(1m) == 141
  })
}

// What the command should do, going by the plain study.
fn plain_result(text: [u8], settings: Settings) -> CommandResult {
  found = summary.of_text(text, settings) catch e { return refusal(e.message()) }
  if settings.owner_name is some(name) and not found.operation_names.has(name) {
    return CommandResult {
      exit_code: 2,
      stderr: "arenas: the trace has no operation named '{name}'\n",
    }
  }

  CommandResult { stdout: report.write(found).join("") }
}

fn compare_with_plain(text: [u8], settings: Settings) {
  var options = "--spoilers {settings.max_examples}"
  if settings.skips_unknown_frees { options.add(" --mid-run") }
  if settings.owner_name is some(name) { options.add(" --operation {name}") }
  if settings.max_splits is some(limit) { options.add(" --split {limit}") }
  for prefix in settings.ignored_prefixes { options.add(" --ignore {prefix.utf8_lossy()}") }
  expected = plain_result(text, settings)
  write_file("trace", text)
  expect run_command("{options} trace") == expected
  expect run_command(options, input: text) == expected
}

test "the command reports or refuses as the plain study does, with any options" (seed: u64)
    with scenarios {
  var rng = random.new(seed)
  (text, settings) = (any_trace(edit rng, rng.below(300)), any_settings(edit rng))
  with_tool(() => compare_with_plain(text, settings))
}

test "the command agrees with the plain study on a trace of several parts and runs" with scenarios {
  set_time_limit(120s)
  var rng = random.new(3)
  text = any_lines(edit rng, 25_000).join("\n")
  pace = study.Pace {}
  expect text.size > 2 * pace.part_bytes and text.count("\n") > pace.run_lines
  with_tool(() => {
    compare_with_plain(text, Settings {})
    compare_with_plain(text, Settings { max_splits: 10 })
    compare_with_plain("{text}\nend never begun\n{text}", Settings {})
  })
}
