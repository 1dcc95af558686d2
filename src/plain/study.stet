// Studies a whole trace: judges each site, tries each pattern that fits, and replays the plan.
import parallel
import ../results { Cost, Crossing, MaxExamples, Pattern, Route, Source, Split }
import ./patterns { Verdict }
import ./replay { Assignment, Outcome }
import ../rules { Block, Realloc, suits }
import ./trace { Trace }

// What became of one pattern at one site. `cost` is none if the pattern was rejected.
pub data Trial { verdict: Verdict, cost: Cost? }

pub data Finding {
  site: Int,
  on_heap: Cost,
  trials: List<Trial>,  // One for each pattern, in order.
  is_ignored: Bool,
  proposal: Pattern?,
}

pub fn Finding.trial(self, pattern: Pattern) -> read Trial { @trials[Int(pattern)] }

pub data Study {
  findings: List<Finding>,  // One for each site, in order.
  before: Cost,
  plan: List<Assignment>,
  splits: List<Split>,
  after: Outcome,
  crossings: List<Crossing>,
}

spec fn Trial.is_right(self, pattern: Pattern, site: Int, trace: Trace) -> Bool {
  0 <= site < trace.sites.size
    and @verdict.is_right(pattern, trace.sites[site], trace.operations)
    and (@cost is none) == (@verdict.examples.size > 0)
}

spec fn is_safe(pattern: Pattern, site: Int, trace: Trace) -> Bool {
  0 <= site < trace.sites.size and suits(pattern, trace.sites[site].blocks, trace.operations)
}

spec fn Finding.is_right(self, trace: Trace) -> Bool {
  @trials.size == 3
    and (every pattern: Pattern { @trials[Int(pattern)].is_right(pattern, @site, trace) })
    and if @proposal is some(pattern) { is_safe(pattern, @site, trace) }
}

// Gives each site that fits the pattern an allocator of its own, and replays them all in one pass.
fn try_pattern(trace: Trace, pattern: Pattern, max_examples: MaxExamples) -> List<Trial> {
  claim result.size == trace.sites.size
  claim every site, trial in result { trial.is_right(pattern, site, trace) }

  verdicts = trace.sites.map(site => patterns.judge(pattern, site, trace.operations, max_examples))
  var assignments = List<Assignment>()
  for site, verdict in verdicts {
    if verdict.fits() { assignments.push(Assignment { pattern, sites: [site] }) }
  }

  costs = replay.run(trace, assignments).buffers
  var trials = List<Trial>(), next = 0
  for verdict in verdicts {
    trials.push(Trial { verdict, cost: if verdict.fits() { costs[next] } else { none } })
    if verdict.fits() { next += 1 }
  }

  trials
}

// Takes the first pattern that fits and saves work. They all save the same number of calls, and a
// later one never needs less memory.
fn choose(trials: [Trial], on_heap: Cost) -> Pattern? {
  claim if result is some(pattern) { trials[Int(pattern)].verdict.fits() }

  for pattern in Pattern.all {
    trial = trials[Int(pattern)]
    if trial.verdict.fits() and trial.cost is some(cost) and cost.heap_calls < on_heap.heap_calls {
      return pattern
    }
  }

  none
}

// Each stack and pool serves one site. The other proposals share an arena, as they would in a real
// program.
fn plan_for(findings: [Finding]) -> List<Assignment> {
  claim every assignment in result {
    every site in assignment.sites {
      any finding in findings {
        finding.site == site and finding.proposal == assignment.pattern
      }
    }
  }

  var plan = List<Assignment>(), arena_sites = List<Int>()
  for finding in findings {
    pattern = finding.proposal else continue
    match pattern {
      :stack | :pool => plan.push(Assignment { pattern, sites: [finding.site] })
      :arena => arena_sites.push(finding.site)
    }
  }

  if not arena_sites.is_empty() {
    plan.push(Assignment { pattern: :arena, sites: arena_sites })
  }

  plan
}

fn pool_for(site: Int, size: Size) -> Assignment {
  Assignment { pattern: :pool, sites: [site], size }
}

// Gives a pool to each size at each site that has no proposal and isn't ignored, and keeps the best
// of them.
fn splits_for(trace: Trace, findings: [Finding], max_splits: Int) -> List<Split> {
  var pools = List<Assignment>(), groups = List<List<Block>>()
  for finding in findings {
    if finding.is_ignored or finding.proposal is not none { continue }
    for size, blocks in trace.sites[finding.site].blocks.group_by(block => block.size) {
      pools.push(pool_for(finding.site, size))
      groups.push(blocks)
    }
  }

  outcome = replay.run(trace, pools)
  var splits = List<Split>()
  for number, blocks in groups {
    (on_heap, buffer) = (outcome.replaced[number], outcome.buffers[number])
    if buffer.heap_calls >= on_heap.heap_calls { continue }
    splits.push(Split {
      site: u32(pools[number].sites[0]),
      size: blocks[0].size,
      blocks: blocks.size,
      first_at: blocks[0].allocated_at,
      on_heap,
      bytes: buffer.peak_bytes,
    })
  }

  splits.sort_by(split => (-split.on_heap.heap_calls, split.first_at))
  splits.truncate(max_splits)
  splits
}

// The place of a block's allocator among the assignments, or none if it stays on the heap.
fn allocator_of(site: Int, size: Size, assignments: [Assignment]) -> Int? {
  assignments.find_where(one => one.sites.has(site) and (one.size is none or one.size == size))
}

fn source_of(site: u32, size: Size, trace: Trace, splits: [Split]) -> Source {
  at = splits.find_where(split => split.site == site and split.size == size)
  Source { number: if at is some(index) { u32(trace.sites.size + index) } else { site } }
}

fn crossings_in(trace: Trace, assignments: [Assignment], splits: [Split]) -> List<Crossing> {
  var crossings = List<Crossing>()
  for realloc in trace.reallocs {
    Realloc { route: sites, old_size, new_size, .. } = realloc
    (from, to) = (sites.from.number, sites.to.number)
    if allocator_of(from, old_size, assignments) == allocator_of(to, new_size, assignments) {
      continue
    }

    route = Route {
      from: source_of(from, old_size, trace, splits),
      to: source_of(to, new_size, trace, splits),
    }

    if crossings.find_where(crossing => crossing.route == route) is some(at) {
      crossings[at].count += 1
    } else {
      crossings.push(Crossing { route, count: 1, first_at: realloc.line })
    }
  }

  crossings
}

pub fn run(
  trace: Trace,
  max_examples: MaxExamples,
  max_splits: Int = 0,
  ignored_prefixes: [List<u8>] = [],
) -> Study {
  claim result.findings.size == trace.sites.size
  claim every site, finding in result.findings { finding.site == site and finding.is_right(trace) }
  claim every assignment in result.plan {
    every site in assignment.sites { is_safe(assignment.pattern, site, trace) }
  }

  baseline = replay.run(trace, [])
  by_pattern = parallel.map(Pattern.all, pattern => try_pattern(trace, pattern, max_examples))
  var findings = List<Finding>()
  for site in 0..trace.sites.size {
    on_heap = baseline.on_heap[site]
    trials = by_pattern.map(of_pattern => of_pattern[site])
    is_ignored = ignored_prefixes.any(prefix => trace.sites[site].label.bytes.starts_with(prefix))
    proposal = if is_ignored { none } else { choose(trials, on_heap) }
    findings.push(Finding { site, on_heap, trials, is_ignored, proposal })
  }

  plan = plan_for(findings)
  splits = splits_for(trace, findings, max_splits)
  assignments = plan + splits.map(split => pool_for(split.site, split.size))
  after = replay.run(trace, assignments)
  Study {
    findings,
    before: baseline.total,
    plan,
    splits,
    after,
    crossings: crossings_in(trace, assignments, splits),
  }
}
