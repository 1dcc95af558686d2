import ./trace { Builder, Trace }

// Builds a trace from lines that are separated by semicolons.
pub fn trace_of(lines: Str) -> Trace {
  var builder = Builder.new()
  for line in lines.split(';') { builder.add_line(line) }
  builder.finish()
}
