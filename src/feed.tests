// The study's first two stages, wired up for the tests of the matcher and of what takes its runs.
import ./batch { Batch }
import ./events { Run }
import ./matcher { Matcher, Outline }
import ./results { Settings }
import ./scanner { Scanner }

pub type Feed {
  scanners: List<Scanner>,
  matcher: Matcher,
  batch: Batch = Batch {},
  run: Run = Run {},
}

pub fn Feed.new(settings: Settings = Settings {}, scanner_count: Size = 1) -> Feed {
  Feed {
    scanners: List.filled_by(scanner_count, number => Scanner.new(number)),
    matcher: Matcher.new(settings),
  }
}

// Scans and matches the trace's next piece, and returns it as a run of its own.
pub fn Feed.run_of(edit self, piece: [u8], scanner: Int = 0) -> edit Run fails results.Error {
  @scanners[scanner].scan(piece, edit @batch)
  @run.line_count = 0
  @matcher.add(@batch, edit @run)
  @run
}

pub fn Feed.finish(take self) -> Outline { (take @matcher).finish() }
