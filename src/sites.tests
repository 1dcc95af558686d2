import sim
import tasks
import ./events { Sorter }

fn alloc(block: u32, line: u32, site: u32 = 0) -> Event {
  Event { signed_size: 8, site, block, line }
}

fn free(block: u32, line: u32, site: u32 = 0) -> Event {
  Event { signed_size: ~8, site, block, line }
}

fn run_of(events: [Event]) -> Run {
  var run = Run { line_count: 9, events, count: events.size, site_limit: 3, block_limit: 9 }
  var sorter = Sorter.new()
  sorter.sort(edit run)
  run
}

fn judge(runs: [Run]) {
  var share = Share.new(0, 3)
  for run in runs { share.add(run) }
}

test "a realloc's two events may share a line" {
  expect judge([run_of([alloc(1, 1), free(1, 2), alloc(2, 2), alloc(3, 3, site: 2)])]) succeeds
}

test "events that the matcher should never make get no verdict" {
  sim.allow_panics(1)
  events = each<List<Event>>(
    [alloc(1, 2), alloc(2, 1)],
    [alloc(1, 1), alloc(2, 1)],
    [alloc(1, 1), free(1, 1)],
    [alloc(0, 1)],
    [alloc(1, 1), alloc(1, 2)],
    [alloc(1, 1), free(2, 2)],
    [alloc(1, 1), free(1, 2), free(1, 3)],
    [alloc(1, 1), alloc(2, 2, site: 2), free(1, 3, site: 2)],
  )

  expect tasks.isolated(() => judge([run_of(events)])) fails tasks.StopReport(_)
}
