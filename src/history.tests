import sim
import tasks
import ./feed { Feed }
import ./results { Cost }

fn history_of(lines: Str) -> History {
  var feed = Feed.new(), history = History.new(1)
  history.add(feed.run_of(lines.replace(";", "\n")))
  history
}

// Replays a trace with both of its sites in the arena, whether or not they suit one.
fn arena_bytes(lines: Str) -> Int {
  history_of(lines).replay([Pattern.arena, :arena].map(pattern => some(pattern))).arena
}

test "sites share the arena, and a block may be freed inside an inner operation" {
  expect arena_bytes("begin x; alloc 1 8 a; begin y; alloc 2 20 b; free 1; free 2; end y; end x")
    == 48
}

test "a shared arena that doesn't suit its sites gives no figures" {
  sim.allow_panics(1)
  lines = each(
    "begin x; alloc 1 8 a; end x; free 1",
    "begin x; alloc 1 8 a; begin y; alloc 2 8 b; end y; free 1; free 2; end x",
    "alloc 1 8 a; begin x; free 1; end x",
    "begin x; alloc 1 8 a",
  )

  expect tasks.isolated(() => arena_bytes(lines)) fails tasks.StopReport(_)
}

test "the heap is replayed without a split's blocks, whose calls have to add up" {
  history = history_of("alloc 1 8 a; alloc 2 9 a; alloc 3 8 b; free 1; alloc 4 8 a")
  split = Split {
    site: 0,
    size: 8,
    blocks: 2,
    first_at: 1,
    on_heap: Cost { heap_calls: 3 },
    bytes: 16,
  }

  on_heap: List<Pattern?> = [none, none]
  expect history.replay(on_heap, [split]).heap == 17
  sim.allow_panics(1)
  expect tasks.isolated(() => history.replay(on_heap, [
    Split { ..split, size: 9 },
  ])) fails tasks.StopReport(_)
}
