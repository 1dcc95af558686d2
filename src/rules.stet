// What it means for a site's blocks to suit a pattern, and for a verdict to be right. Both versions
// of the study are proved against these definitions, which only claims use, and which share no code
// with what they judge.
import ./results {
  Crossing, Example, Finding, Line, Operation, Pattern, Proposal, Results, Route, Trial, unseen,
}

// A block's whole life.
pub data Block {
  size: Size,
  allocated_at: Line,
  freed_at: Line = unseen,
  operation: u32? = none,  // The innermost open one, of those that may own blocks.
}

// A realloc that has an old block. Until the plan is made, its route is between two sites.
pub data Realloc { route: Route, old_size: Size, new_size: Size, line: Line }

pub spec fn is_live(block: Block, line: Int) -> Bool { block.allocated_at < line < block.freed_at }

pub spec fn is_freed_under(block: Block, newer: Block) -> Bool {
  block.freed_at != unseen
    and newer.allocated_at > block.allocated_at
    and is_live(newer, block.freed_at)
}

pub spec fn dies_within_operation(block: Block, operations: [Operation]) -> Bool {
  block.freed_at != unseen
    and block.operation is some(number)
    and operations.get(number) is some(operation)
    and block.freed_at < operation.ended_at
}

pub spec fn suits(pattern: Pattern, blocks: [Block], operations: [Operation]) -> Bool {
  match pattern {
    :stack => every block in blocks {
      every other in blocks { not is_freed_under(block, other) }
    }
    :pool => every block in blocks {
      every other in blocks { block.size == other.size }
    }
    :arena => every block in blocks { dies_within_operation(block, operations) }
  }
}

pub spec fn belongs_to(block: Block, operation: Operation, operations: [Operation]) -> Bool {
  block.operation is some(number) and operations.get(number) == operation
}

pub spec fn is_freed_early(block: Block, blocks: [Block]) -> Bool {
  any newer in blocks { is_freed_under(block, newer) }
}

pub spec fn count_of_size(blocks: [Block], size: Int) -> Int {
  blocks.count(block => block.size == size)
}

pub spec fn is_commonest(size: Int, blocks: [Block]) -> Bool {
  every block in blocks {
    count_of_size(blocks, block.size) <= count_of_size(blocks, size)
  }
}

pub spec fn is_spoiler_count(
  count: Int,
  pattern: Pattern,
  blocks: [Block],
  operations: [Operation],
) -> Bool {
  match pattern {
    :stack => count == blocks.count(block => is_freed_early(block, blocks))
    :pool => any usual in blocks {
      is_commonest(usual.size, blocks) and count == blocks.size - count_of_size(blocks, usual.size)
    }
    :arena => count == blocks.count(block => not dies_within_operation(block, operations))
  }
}

// The example is one of the site's blocks, and all that it says is true and breaks the pattern.
pub spec fn is_genuine(
  example: Example,
  pattern: Pattern,
  blocks: [Block],
  operations: [Operation],
) -> Bool {
  any block in blocks {
    block.allocated_at == example.allocated_at and match example.offense {
      :freed_early(freed_at, newer_at) => {
        pattern == :stack and block.freed_at == freed_at and any newer in blocks {
          newer.allocated_at == newer_at and is_freed_under(block, newer)
        }
      }
      :odd_size(size, usual) => {
        pattern == :pool and block.size == size and size != usual and is_commonest(usual, blocks)
      }
      :no_operation => pattern == :arena and block.operation is none
      :outlives(operation, freed_at) => {
        pattern == :arena
          and belongs_to(block, operation, operations)
          and operation.ended_at != unseen
          and block.freed_at == freed_at
          and freed_at >= operation.ended_at
      }
      :unfinished(operation) => {
        pattern == :arena
          and belongs_to(block, operation, operations)
          and operation.ended_at == unseen
          and block.freed_at == unseen
      }
    }
  }
}

pub spec fn is_right(
  trial: Trial,
  pattern: Pattern,
  blocks: [Block],
  operations: [Operation],
) -> Bool {
  match trial {
    :fits(_) => suits(pattern, blocks, operations)
    :rejected(count, examples) => {
      not suits(pattern, blocks, operations)
        and is_spoiler_count(count, pattern, blocks, operations)
        and not examples.is_empty()
        and every example in examples { is_genuine(example, pattern, blocks, operations) }
    }
  }
}

// What a finding says beside its verdicts is true: how many blocks there are, and the size to make
// a pool's. And it only goes without a proposal if no pattern that fits would save work.
pub spec fn sums_up(finding: Finding, blocks: [Block]) -> Bool {
  finding.blocks == blocks.size
    and (if finding.trials[Int(Pattern.pool)] is :fits(_) {
      every block in blocks { block.size == finding.first_size }
    })
    and (finding.proposal is not none) == any trial in finding.trials {
      trial is :fits(cost) and cost.heap_calls < finding.on_heap.heap_calls
    }
}

pub spec fn are_owner_names(names: [u32], blocks: [Block], operations: [Operation]) -> Bool {
  every name: u32 {
    names.has(name) == any block in blocks {
      block.operation is some(index) and operations.get(index)?.name == name
    }
  }
}

// If an arena fits, the operations that are said to release it are just those of its blocks.
pub spec fn names_its_owners(finding: Finding, blocks: [Block], operations: [Operation]) -> Bool {
  if finding.trials[Int(Pattern.arena)] is :fits(_) {
    are_owner_names(finding.released_by, blocks, operations)
  }
}

// The results tell the user to use this pattern at this site, in its finding or in the plan.
pub spec fn advises(results: Results, site: Int, pattern: Pattern) -> Bool {
  (results.findings.get(site) is some(finding) and finding.proposal == pattern)
    or any proposal in results.plan { proposal.pattern == pattern and proposal.sites.has(site) }
}

// All that the results say of whether this site fits this pattern is right.
pub spec fn is_right_about(
  results: Results,
  site: Int,
  pattern: Pattern,
  blocks: [Block],
  operations: [Operation],
) -> Bool {
  (not advises(results, site, pattern) or suits(pattern, blocks, operations))
    and if results.findings.get(site) is some(finding) {
      is_right(finding.trials[Int(pattern)], pattern, blocks, operations)
    }
}

// What happens on this line of the trace breaks the pattern.
spec fn is_broken_at(
  line: Int,
  pattern: Pattern,
  blocks: [Block],
  operations: [Operation],
) -> Bool {
  any block in blocks {
    match pattern {
      :stack => line == block.freed_at and is_freed_early(block, blocks)
      :pool => line == block.allocated_at and any other in blocks { other.size != block.size }
      :arena => {
        end = if block.operation is some(index) {
          operations.get(index)?.ended_at else unseen
        } else {
          unseen
        }

        not dies_within_operation(block, operations)
          and line == if end == unseen { block.allocated_at } else { end }
      }
    }
  }
}

// The line that the report cites for an example is one that breaks the pattern.
pub proof fn cited_line_breaks_it(
  example: Example,
  pattern: Pattern,
  blocks: [Block],
  operations: [Operation],
) {
  require is_genuine(example, pattern, blocks, operations)
  claim is_broken_at(example.line(), pattern, blocks, operations)
}

// The plan has just the findings' proposals. No stack or pool is shared, and there's one arena.
pub spec fn is_plan_for(plan: [Proposal], findings: [Finding]) -> Bool {
  opaque
  (every proposal in plan {
    (proposal.pattern == :arena or proposal.sites.size == 1) and every site in proposal.sites {
      0 <= site < findings.size and findings[site].proposal == proposal.pattern
    }
  })
    and every site, finding in findings {
      (finding.proposal is none or any proposal in plan { proposal.sites.has(site) })
        and every proposal in plan {
          if proposal.pattern == :arena and finding.proposal == :arena { proposal.sites.has(site) }
        }
    }
}

// One of the plan's allocators would lose a block to a realloc on this route, or be handed one.
pub spec fn crosses(route: Route, plan: [Proposal]) -> Bool {
  any proposal in plan {
    proposal.sites.has(route.from) != proposal.sites.has(route.to)
  }
}

// This many reallocs take the route, and the earliest of them is on this line.
pub spec fn is_tally(route: Route, count: Int, first_at: Int, reallocs: [Realloc]) -> Bool {
  count == reallocs.count(realloc => realloc.route == route)
    and (any realloc in reallocs { realloc.route == route and realloc.line == first_at })
    and every realloc in reallocs { realloc.route != route or realloc.line >= first_at }
}

// Every realloc that crosses has a warning, and every warning is true. They're in the order of
// their lines, so no route has two.
pub spec fn warns_of(crossings: [Crossing], reallocs: [Realloc], plan: [Proposal]) -> Bool {
  opaque
  (every realloc in reallocs {
    if crosses(realloc.route, plan) {
      any crossing in crossings { crossing.route == realloc.route }
    }
  })
    and every at, crossing in crossings {
      crosses(crossing.route, plan)
        and is_tally(crossing.route, crossing.count, crossing.first_at, reallocs)
        and every earlier in 0..at { crossings[earlier].first_at < crossing.first_at }
    }
}
