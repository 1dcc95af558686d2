import sim
import tasks
import ./events { Event, Mark }
import ./sorter { Sorter }

fn alloc(block: u32, line: u32, site: u32 = 0) -> Event {
  Event { signed_size: 8, site, block, line }
}

fn free(block: u32, line: u32, site: u32 = 0) -> Event {
  Event { signed_size: ~8, site, block, line }
}

fn run_of(events: [Event]) -> Run {
  var run = Run { line_count: 9, events, count: events.size, site_limit: 3, block_limit: 9 }
  var sorter = Sorter.new()
  sorter.sort(edit run)
  run
}

fn judge(runs: [Run]) {
  var share = Share.new(0, 3)
  for run in runs { share.add(run) }
}

test "a realloc's two events may share a line" {
  expect judge([run_of([alloc(1, 1), free(1, 2), alloc(2, 2), alloc(3, 3, site: 2)])]) succeeds
}

test "events that the matcher should never make get no verdict" {
  sim.allow_panics(1)
  events = each<List<Event>>(
    [alloc(1, 2), alloc(2, 1)],
    [alloc(1, 1), alloc(2, 1)],
    [alloc(1, 1), free(1, 1)],
    [alloc(0, 1)],
    [alloc(1, 10)],
    [alloc(1, 1), alloc(1, 2)],
    [Event { ..alloc(1, 1), owner: 1 }],
    [alloc(1, 1), free(2, 2)],
    [alloc(1, 1), free(1, 2), free(1, 3)],
    [alloc(1, 1), alloc(2, 2, site: 2), free(1, 3, site: 2)],
  )

  expect tasks.isolated(() => judge([run_of(events)])) fails tasks.StopReport(_)
}

fn mark(operation: u32, is_end: Bool, line: u32) -> Mark {
  Mark { operation, name: 0, is_end, line, events_before: 0 }
}

test "marks that the matcher should never make get no verdict" {
  expect judge([Run { ..run_of([]), marks: [mark(2, false, 1), mark(2, true, 9)] }]) succeeds
  sim.allow_panics(1)
  marks = each<List<Mark>>(
    [mark(1, true, 1)],
    [mark(1, false, 0)],
    [mark(1, false, 1), mark(1, true, 10)],
    [mark(1, false, 1), mark(1, true, 2), mark(1, true, 3)],
    [mark(2, false, 1), mark(1, false, 2)],
  )

  expect tasks.isolated(() => judge([Run { ..run_of([]), marks }])) fails tasks.StopReport(_)
}

test "a run that's lost, repeated or out of turn gets no verdict" {
  runs = List.filled_by(3, number => Run { ..run_of([]), lines_before: 9 * number })
  expect judge(runs) succeeds
  sim.allow_panics(1)
  order = each<List<Int>>([1, 2], [0, 2], [0, 0, 1], [0, 2, 1])
  expect tasks.isolated(() => judge(order.map(number => runs[number]))) fails tasks.StopReport(_)
}
