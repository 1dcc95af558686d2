// Studies a whole trace: judges each site, tries each pattern that fits, and replays the plan.
import parallel
import ./patterns { MaxExamples, Pattern, Verdict }
import ./replay { Assignment, Cost, Outcome }
import ./trace { Trace }

// What became of one pattern at one site. `cost` is none if the pattern was rejected.
pub data Trial { verdict: Verdict, cost: Cost? = none }

pub data Finding {
  site: Int,
  on_heap: Cost,
  trials: List<Trial>,  // One for each pattern, in order.
  proposal: Pattern?,
}

pub fn Finding.trial(self, pattern: Pattern) -> read Trial { @trials[Int(pattern)] }

pub data Study {
  findings: List<Finding>,  // One for each site, in order.
  before: Cost,
  plan: List<Assignment>,
  after: Outcome,
}

// Gives each site that fits the pattern an allocator of its own, and replays them all in one pass.
fn try_pattern(trace: Trace, pattern: Pattern, max_examples: MaxExamples) -> List<Trial> {
  var trials = List<Trial>(), assignments = List<Assignment>()
  for number, site in trace.sites {
    verdict = patterns.judge(pattern, site, trace.operations, max_examples)
    if verdict.fits() { assignments.push(Assignment { pattern, sites: [number] }) }
    trials.push(Trial { verdict })
  }

  for index, cost in replay.run(trace, assignments).buffers {
    trials[assignments[index].sites[0]].cost = cost
  }

  trials
}

// Takes the first pattern that fits and saves work. They all save the same number of calls, and a
// later one never needs less memory.
fn choose(trials: [Trial], on_heap: Cost) -> Pattern? {
  for pattern in Pattern.all {
    trial = trials[Int(pattern)]
    if trial.verdict.fits() and trial.cost is some(cost) and cost.heap_calls < on_heap.heap_calls {
      return pattern
    }
  }

  none
}

// Each stack and pool serves one site. The other proposals share an arena, as they would in a real
// program.
fn plan_for(findings: [Finding]) -> List<Assignment> {
  var plan = List<Assignment>(), arena_sites = List<Int>()
  for finding in findings {
    pattern = finding.proposal else continue
    match pattern {
      :stack | :pool => plan.push(Assignment { pattern, sites: [finding.site] })
      :arena => arena_sites.push(finding.site)
    }
  }

  if not arena_sites.is_empty() {
    plan.push(Assignment { pattern: :arena, sites: arena_sites })
  }

  plan
}

pub fn run(trace: Trace, max_examples: MaxExamples) -> Study {
  baseline = replay.run(trace, [])
  by_pattern = parallel.map(Pattern.all, pattern => try_pattern(trace, pattern, max_examples))
  var findings = List<Finding>()
  for site, on_heap in baseline.on_heap {
    trials = by_pattern.map(of_pattern => of_pattern[site])
    proposal = choose(trials, on_heap)
    findings.push(Finding { site, on_heap, trials, proposal })
  }

  plan = plan_for(findings)
  after = replay.run(trace, plan)
  Study { findings, before: baseline.total, plan, after }
}
