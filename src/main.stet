// arenas [TRACE]
//
// Reads an allocation trace, and reports which call sites could use a stack, a pool or an arena.
import cli
import cores
import io
import system
import ./pipeline
import ./report
import ./results { MaxExamples, MaxSplits, Results, Settings }

// The only results that are reported are those that the study's claims are about.
claim before report.write(results) {
  any pipeline.run returned found { identical(found, results) }
}

type Prefix = Text where not it.is_empty(), "can't be empty"

// Finds the call sites in an allocation trace that could use a stack, a fixed pool or an arena.
data Options {
  file: cli.FileOrDash?,  // the trace, or else standard input
  operation: Text?,  // give blocks only to operations of this name, and ignore those inside them
  mid_run: Bool,  // tracing began late, so skip frees of blocks that aren't in the trace
  spoilers: MaxExamples = 3,  // how many blocks to list for each rejected pattern
  split: MaxSplits?,  // add up to N pools, each for one size at a site that has no proposal
  ignore: List<Prefix>,  // give no advice for the sites whose labels begin with PREFIX
}

Options is cli.Cli {
  file as "TRACE",
  operation as "--operation NAME",
  spoilers as "-n --spoilers N",
  split as "--split N",
  ignore as "--ignore PREFIX"
}

fn study_trace(options: Options) -> Results {
  settings = Settings {
    owner_name: options.operation,
    skips_unknown_frees: options.mid_run,
    max_examples: options.spoilers,
    max_splits: options.split,
    ignored_prefixes: options.ignore.map(prefix => system.raw_name_bytes(prefix)),
  }

  pipeline.run(options.file?.path(), settings, cores.count())
}

fn report_error(exit_code: u8, message: Str) -> u8 {
  io.report(exit_code, "arenas: {system.unquoted_line(message)}")
}

fn main() -> u8 {
  options = cli.read<Options>("arenas") catch e { return cli.report(e) }
  found = study_trace(options) catch e {
    return match e {
      results.Error(error) => report_error(1, error.message())
      io.Error(error) => report_error(2, "{error}")
    }
  }

  if options.operation is some(name) and not found.operation_names.has(name) {
    return report_error(2, "the trace has no operation named '{name}'")
  }

  parts = report.write(found)
  io.with_stdout(add => {
    for part in parts { add(part) }
  }) catch e {
    return report_error(3, "the output is incomplete: {e}")
  }

  0
}
