import sim
import tasks
import ./batch { Batch }
import ./matcher { Matcher }
import ./results { Settings }
import ./scanner { Scanner }

// Replays a trace with both of its sites in the arena, whether or not they suit one.
fn arena_bytes(lines: Str) -> Int {
  var scanner = Scanner.new(0), matcher = Matcher.new(Settings {}), history = History.new(1)
  var batch = Batch {}, run = Run {}
  scanner.scan(lines.replace(";", "\n"), edit batch)
  matcher.add(batch, edit run)
  history.add(run)
  history.replay([Pattern.arena, :arena].map(pattern => some(pattern))).arena
}

test "sites share the arena, and a block may be freed inside an inner operation" {
  expect arena_bytes("begin x; alloc 1 8 a; begin y; alloc 2 20 b; free 1; free 2; end y; end x")
    == 48
}

test "a shared arena that doesn't suit its sites gives no figures" {
  sim.allow_panics(1)
  lines = each(
    "begin x; alloc 1 8 a; end x; free 1",
    "begin x; alloc 1 8 a; begin y; alloc 2 8 b; end y; free 1; free 2; end x",
    "alloc 1 8 a; begin x; free 1; end x",
    "begin x; alloc 1 8 a",
  )

  expect tasks.isolated(() => arena_bytes(lines)) fails tasks.StopReport(_)
}
