import random
import ./helpers { any_lines }
import ./plain/helpers as plain
import ./plain/study
import ./plain/summary
import ./results { Settings }

// Returns the splits for a trace, which have to be the plain study's.
fn splits_of(lines: Str, max_splits: MaxSplits) -> List<Split> {
  trace = plain.trace_of(lines)
  sites = trace.sites.map(site => site.blocks.map(block => {
    Life { size: block.size, allocated_at: block.allocated_at, freed_at: block.freed_at }
  }))

  splits = best(
    sites,
    summary.of_trace(trace, Settings {}).findings,
    max_splits,
    proof_only(trace.sites.map(site => site.blocks)),
  )
  expect splits == study.run(trace, 1, max_splits).splits
  splits
}

test "the splits and their figures are the plain study's" (seed: u64) {
  var rng = random.new(seed)
  _ = splits_of(any_lines(edit rng, rng.below(500)).join(";"), 1 << rng.below(8))
}

test "a tie goes to the earlier first block, and not to the earlier site or the smaller size" {
  lines =
    "alloc 9 1 a; alloc 1 7 b; alloc 2 6 a; alloc 3 5 b; alloc 4 5 b; alloc 5 6 a; alloc 6 7 b"
  splits = splits_of("{lines}; free 3; free 2; free 1", 9)
  expect splits.map(split => split.size) == [7, 6, 5]
}

test "a realloc within a pool frees its slot first" {
  [split] = splits_of("alloc 1 8 a; alloc 2 9 a; realloc 1 1 8 a", 9) else panic("8 is split")
  expect split.bytes == 16 and split.on_heap == Cost { heap_calls: 3, peak_bytes: 8 }
}

test "a pool may be larger than the machine" {
  lines = "alloc 1 {1 << 56} a; alloc 2 {1 << 56} a; alloc 3 1 a; free 1"
  expect splits_of(lines, 1)[0].bytes == 1 << 57
}
