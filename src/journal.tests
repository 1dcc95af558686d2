import random
import sim
import tasks
import ./feed { Feed }
import ./helpers { any_lines, any_pieces }
import ./plain/helpers as plain

test "a journal has the plain trace's blocks, though their numbers are used again" (seed: u64) {
  var rng = random.new(seed), journal = Journal.new(), feed = Feed.new()
  lines = any_lines(edit rng, rng.below(600))
  text = lines.join("\n")
  for piece in any_pieces(edit rng, text) { journal.add(feed.run_of(piece)) }

  expect journal.sites == plain.trace_of(lines.join(";")).sites.map(site => {
    site.blocks.map(block => Life {
      size: block.size,
      allocated_at: block.allocated_at,
      freed_at: block.freed_at,
    })
  })
}

test "a free at the wrong site isn't kept" {
  events: List<Event> = [
    Event { signed_size: 8, site: 0, block: 1, line: 1 },
    Event { signed_size: 8, site: 1, block: 2, line: 2 },
    Event { signed_size: ~8, site: 1, block: 1, line: 3 },
  ]

  run = Run { events, count: 3, site_limit: 2, block_limit: 3 }
  sim.allow_panics(1)
  expect tasks.isolated(() => {
    var journal = Journal.new()
    journal.add(run)
  }) fails tasks.StopReport(_)
}
