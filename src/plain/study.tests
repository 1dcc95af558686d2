import ./helpers { trace_of }

fn proposal_for(lines: Str) -> Pattern? { run(trace_of(lines), 1).findings[0].proposal }

test "a stack is preferred to a pool, and a pool to an arena" {
  expect proposal_for("begin x; alloc 1 8 a; alloc 2 8 a; free 2; free 1; end x") == :stack
  expect proposal_for("begin x; alloc 1 8 a; alloc 2 8 a; free 1; free 2; end x") == :pool
  expect proposal_for("begin x; alloc 1 8 a; alloc 2 9 a; free 1; free 2; end x") == :arena
  expect proposal_for("begin x; alloc 1 8 a; alloc 2 9 a; free 1; end x; free 2") is none
}

test "nothing is proposed where it would save no work" {
  expect proposal_for(each("alloc 1 8 a", "alloc 1 8 a; free 1", "alloc 1 8 a; alloc 2 8 a"))
    is none
  expect proposal_for("alloc 1 8 a; free 1; alloc 1 8 a") == :stack
}

test "arenas are tried alone, and shared in the plan" {
  lines = ["a", "b"].map(site => {
    "begin x; alloc 1 8 {site}; alloc 2 20 {site}; free 1; free 2; end x"
  })

  study = run(trace_of(lines.join(";")), 1)
  arena = Cost { heap_calls: 2, peak_bytes: 48 }
  expect study.findings.all(finding => finding.trial(:arena).cost == arena)
  expect study.plan == [Assignment { pattern: :arena, sites: [0, 1] }]
  expect study.before == Cost { heap_calls: 8, peak_bytes: 28 }
  expect study.after.total == arena
}
