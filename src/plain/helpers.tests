import ../results { Settings }
import ./trace { Builder, Trace }

// Builds a trace from lines that are separated by semicolons.
pub fn trace_of(lines: Str, settings: Settings = Settings {}) -> Trace {
  var builder = Builder.new(settings)
  for line in lines.split(';') { builder.add_line(line) }
  builder.finish()
}
