import random { Rng }
import sim
import tasks
import ./feed { Feed }
import ./helpers { any_pieces, any_settings, any_trace }
import ./moves { Moves, Traffic }
import ./plain/trace as traces { Trace }

// An event, with its block known by the line that allocated it.
data Seen { line: Int, site: u32, signed_size: Int, allocated_at: Int }

type Outcome = matched(List<Seen>, Outline) | refused(Error)

fn moves_in(trace: Trace) -> Moves {
  between_sites = trace.reallocs.filter(realloc => realloc.route.from != realloc.route.to)
  Map.of_pairs(between_sites.group_by(realloc => realloc.route).map((route, reallocs) => {
    (route, Traffic { count: reallocs.size, first_at: reallocs[0].line })
  }))
}

fn plain_outcome(text: [u8], settings: Settings) -> Outcome {
  trace = traces.of_text(text, settings) catch e { return :refused(e) }
  var seen = List<Seen>()
  for event in trace.events {
    :allocate(id) | :free(id) = event else continue
    block = trace.block(id)
    (line, signed_size) = if event is :free(_) {
      (block.freed_at, ~block.size)
    } else {
      (block.allocated_at, block.size)
    }

    seen.push(Seen { line, site: id.site, signed_size, allocated_at: block.allocated_at })
  }

  outline = Outline {
    settings,
    lines: text.lines().size,
    event_count: seen.size,
    site_labels: trace.sites.map(site => site.label),
    operation_names: trace.operation_names,
    operations: trace.operations,
    skipped_frees: trace.skipped_frees,
    cut_line: trace.cut_line,
    reallocs: if settings.max_splits is none {
      :counted(moves_in(trace))
    } else {
      :whole(trace.reallocs)
    },
  }

  :matched(seen, outline)
}

// Each piece goes to any of three scanners, and is a run of its own.
fn outcome(edit rng: Rng, text: [u8], settings: Settings) -> Outcome {
  var feed = Feed.new(settings, scanner_count: 3), seen = List<Seen>(), lines = Map<u32, Int>()
  for piece in any_pieces(edit rng, text) {
    run = feed.run_of(piece, scanner: rng.below(3)) catch e { return :refused(e) }
    var numbers = Set<u32>()
    for event in run.events[..run.count] {
      line = run.lines_before + event.line
      if event.signed_size >= 0 {
        expect 0 < event.block < run.block_limit and not numbers.has(event.block)
        lines[event.block] = line
      }

      numbers.add(event.block)
      allocated_at = lines.get(event.block) else panic("a freed block has a number")
      seen.push(Seen { line, site: event.site, signed_size: event.signed_size, allocated_at })
    }
  }

  :matched(seen, feed.finish())
}

test "events are matched, and faults found, as the plain builder does it" (seed: u64) {
  var rng = random.new(seed)
  (text, settings) = (any_trace(edit rng, rng.below(1500)), any_settings(edit rng))
  expect outcome(edit rng, text, settings) == plain_outcome(text, settings)
}

fn refusal(text: [u8]) -> Error? {
  var rng = random.new(each(1, 2, 3))
  found = outcome(edit rng, text, Settings {})
  expect found == plain_outcome(text, Settings {})
  if found is :refused(error) { error } else { none }
}

test "the line whose size is one too many is refused, though it's a usual one" {
  nearly = "alloc 0x1 {(1 << 56) - 1} a\nfree 0x1\n".repeat(64)
  expect refusal("{nearly}{"alloc 0x1 8 a\nfree 0x1\n".repeat(20)}")
    == Error { line: 145, problem: :too_many_bytes }
}

test "a line with two faults is refused for the one that the plain builder finds" {
  line = each("realloc 0x2 0x1 8 ", "alloc 0x1 8 ", "end ", "begin x\nend ")
  expect refusal(concat(["alloc 0x1 8 a\n", line, [u8(0xff)]])) is not none
}

test "a matcher that has refused a line can't be finished" {
  var feed = Feed.new()
  expect feed.run_of("free 1") fails Error { line: 1, problem: :unknown_free, .. }
  sim.allow_panics(1)
  expect tasks.isolated(() => (copy feed).finish()) fails tasks.StopReport(_)
}
