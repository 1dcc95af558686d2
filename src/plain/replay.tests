import sim
import tasks
import ./helpers { trace_of }

fn cost(heap_calls: Int, peak_bytes: Int) -> Cost { Cost { heap_calls, peak_bytes } }

fn replay_first_site(pattern: Pattern, lines: Str) -> Cost {
  run(trace_of(lines), [Assignment { pattern, sites: [0] }]).total
}

test "with no assignments, everything is on the heap" {
  outcome = run(trace_of("alloc 1 10 a; alloc 2 5 b; free 1; alloc 3 7 b"), [])
  expect outcome == Outcome {
    total: cost(4, 15),
    on_heap: [cost(2, 10), cost(2, 12)],
    buffers: [],
    replaced: [],
  }
}

test "a stack and a pool reuse freed room, and an arena waits for the operation's end" {
  lines = "begin x; alloc 1 20 a; free 1; alloc 1 20 a; free 1; end x;".repeat(3)
  expect replay_first_site(each(:stack, :pool), lines) == cost(2, 32)
  expect replay_first_site(:arena, lines) == cost(2, 64)
}

test "sites can share an arena, beside one that stays on the heap" {
  trace =
    trace_of("begin x; alloc 1 30 a; free 1; end x; begin y; alloc 1 9 b; alloc 2 5 c; free 1")
  outcome = run(trace, [Assignment { pattern: :arena, sites: [0, 1] }])
  expect outcome.buffers == [cost(2, 32)] and outcome.total == cost(3, 37)
}

test "a pool for one size leaves its site's other blocks on the heap" {
  trace = trace_of("alloc 1 5 a; alloc 2 20 a; alloc 3 20 b; alloc 4 20 a; free 2; free 1")
  outcome = run(trace, [Assignment { pattern: :pool, sites: [0], size: 20 }])
  expect outcome.buffers == [cost(2, 64)] and outcome.replaced == [cost(3, 40)]
  expect outcome.on_heap == [cost(2, 5), cost(1, 20)]
}

test "a block that's larger than the machine can be replayed" {
  lines = "begin x; alloc 1 {1 << 56} a; alloc 2 {1 << 56} a; free 2; free 1; end x"
  expect replay_first_site(each(Pattern.all), lines) == cost(2, 1 << 57)
}

fn panics(pattern: Pattern, lines: Str) -> Bool {
  _ = tasks.isolated(() => replay_first_site(pattern, lines)) catch tasks.StopReport(_) {
    return true
  }

  false
}

test "an allocator that doesn't suit its site gives no figures" {
  sim.allow_panics(4)
  expect panics(:stack, "alloc 1 8 a; alloc 2 8 a; free 1")
  expect panics(:pool, "alloc 1 8 a; alloc 2 9 a")
  expect panics(:arena, "begin x; alloc 1 8 a; end x; free 1")
  expect panics(:arena, "begin x; alloc 1 8 a; end x; begin x; alloc 2 8 a; free 1")
}
