// What it means for a site's blocks to suit a pattern, and for a verdict to be right. Both versions
// of the study are proved against these definitions, which only claims use, and which share no code
// with what they judge.
import ./results {
  Crossing, Example, Finding, Line, Operation, Pattern, Proposal, Reentries, Results, Route, Source,
  Split, Trial, before_trace, unseen,
}

// A block's whole life.
pub data Block {
  size: Size,
  allocated_at: Line,
  freed_at: Line = unseen,
  operation: u32? = none,  // The innermost open one, of those that may own blocks.
}

// A realloc from any address but 0. Until the plan is made, its route is between two sites, or from
// `before_trace` to one, and then `old_size` is 0.
pub data Realloc { route: Route, old_size: Size, new_size: Size, line: Line }

pub spec fn is_live(block: Block, line: Int) -> Bool { block.allocated_at < line < block.freed_at }

pub spec fn is_freed_under(block: Block, newer: Block) -> Bool {
  block.freed_at != unseen
    and newer.allocated_at > block.allocated_at
    and is_live(newer, block.freed_at)
}

pub spec fn dies_within_operation(block: Block, operations: [Operation]) -> Bool {
  block.freed_at != unseen
    and block.operation is some(number)
    and operations.get(number) is some(operation)
    and block.freed_at < operation.ended_at
}

pub spec fn suits(pattern: Pattern, blocks: [Block], operations: [Operation]) -> Bool {
  match pattern {
    :stack => every block in blocks {
      every other in blocks { not is_freed_under(block, other) }
    }
    :pool => every block in blocks {
      every other in blocks { block.size == other.size }
    }
    :arena => every block in blocks { dies_within_operation(block, operations) }
  }
}

pub spec fn belongs_to(block: Block, operation: Operation, operations: [Operation]) -> Bool {
  block.operation is some(number) and operations.get(number) == operation
}

pub spec fn is_freed_early(block: Block, blocks: [Block]) -> Bool {
  any newer in blocks { is_freed_under(block, newer) }
}

pub spec fn count_of_size(blocks: [Block], size: Int) -> Int {
  blocks.count(block => block.size == size)
}

pub spec fn is_commonest(size: Int, blocks: [Block]) -> Bool {
  every block in blocks {
    count_of_size(blocks, block.size) <= count_of_size(blocks, size)
  }
}

pub spec fn is_spoiler_count(
  count: Int,
  pattern: Pattern,
  blocks: [Block],
  operations: [Operation],
) -> Bool {
  match pattern {
    :stack => count == blocks.count(block => is_freed_early(block, blocks))
    :pool => any usual in blocks {
      is_commonest(usual.size, blocks) and count == blocks.size - count_of_size(blocks, usual.size)
    }
    :arena => count == blocks.count(block => not dies_within_operation(block, operations))
  }
}

// The example is one of the site's blocks, and all that it says is true and breaks the pattern.
pub spec fn is_genuine(
  example: Example,
  pattern: Pattern,
  blocks: [Block],
  operations: [Operation],
) -> Bool {
  any block in blocks {
    block.allocated_at == example.allocated_at and match example.offense {
      :freed_early(freed_at, newer_at) => {
        pattern == :stack and block.freed_at == freed_at and any newer in blocks {
          newer.allocated_at == newer_at and is_freed_under(block, newer)
        }
      }
      :odd_size(size, usual) => {
        pattern == :pool and block.size == size and size != usual and is_commonest(usual, blocks)
      }
      :no_operation => pattern == :arena and block.operation is none
      :outlives(operation, freed_at) => {
        pattern == :arena
          and belongs_to(block, operation, operations)
          and operation.ended_at != unseen
          and block.freed_at == freed_at
          and freed_at >= operation.ended_at
      }
      :unfinished(operation) => {
        pattern == :arena
          and belongs_to(block, operation, operations)
          and operation.ended_at == unseen
          and block.freed_at == unseen
      }
    }
  }
}

pub spec fn is_right(
  trial: Trial,
  pattern: Pattern,
  blocks: [Block],
  operations: [Operation],
) -> Bool {
  match trial {
    :fits(_) => suits(pattern, blocks, operations)
    :rejected(count, examples) => {
      not suits(pattern, blocks, operations)
        and is_spoiler_count(count, pattern, blocks, operations)
        and not examples.is_empty()
        and every example in examples { is_genuine(example, pattern, blocks, operations) }
    }
  }
}

// What a finding says beside its verdicts is true: how many blocks there are, and the size to make
// a pool's. And it only goes without a proposal if it's ignored, or no pattern that fits would save
// work.
pub spec fn sums_up(finding: Finding, blocks: [Block]) -> Bool {
  finding.blocks == blocks.size
    and (if finding.trials[Int(Pattern.pool)] is :fits(_) {
      every block in blocks { block.size == finding.first_size }
    })
    and (finding.proposal is not none)
      == (not finding.is_ignored and any trial in finding.trials {
        trial is :fits(cost) and cost.heap_calls < finding.on_heap.heap_calls
      })
}

pub spec fn are_owner_names(names: [u32], blocks: [Block], operations: [Operation]) -> Bool {
  every name: u32 {
    names.has(name) == any block in blocks {
      block.operation is some(index) and operations.get(index)?.name == name
    }
  }
}

// If an arena fits, the operations that are said to release it are just those of its blocks.
pub spec fn names_its_owners(finding: Finding, blocks: [Block], operations: [Operation]) -> Bool {
  if finding.trials[Int(Pattern.arena)] is :fits(_) {
    are_owner_names(finding.released_by, blocks, operations)
  }
}

// The results tell the user to use this pattern at this site, in its finding or in the plan.
pub spec fn advises(results: Results, site: Int, pattern: Pattern) -> Bool {
  (results.findings.get(site) is some(finding) and finding.proposal == pattern)
    or any proposal in results.plan { proposal.pattern == pattern and proposal.sites.has(site) }
}

// All that the results say of whether this site fits this pattern is right.
pub spec fn is_right_about(
  results: Results,
  site: Int,
  pattern: Pattern,
  blocks: [Block],
  operations: [Operation],
) -> Bool {
  (not advises(results, site, pattern) or suits(pattern, blocks, operations))
    and if results.findings.get(site) is some(finding) {
      is_right(finding.trials[Int(pattern)], pattern, blocks, operations)
    }
}

// What happens on this line of the trace breaks the pattern.
spec fn is_broken_at(
  line: Int,
  pattern: Pattern,
  blocks: [Block],
  operations: [Operation],
) -> Bool {
  any block in blocks {
    match pattern {
      :stack => line == block.freed_at and is_freed_early(block, blocks)
      :pool => line == block.allocated_at and any other in blocks { other.size != block.size }
      :arena => {
        end = if block.operation is some(index) {
          operations.get(index)?.ended_at else unseen
        } else {
          unseen
        }

        not dies_within_operation(block, operations)
          and line == if end == unseen { block.allocated_at } else { end }
      }
    }
  }
}

// The line that the report cites for an example is one that breaks the pattern.
pub proof fn cited_line_breaks_it(
  example: Example,
  pattern: Pattern,
  blocks: [Block],
  operations: [Operation],
) {
  require is_genuine(example, pattern, blocks, operations)
  claim is_broken_at(example.line(), pattern, blocks, operations)
}

// The plan has just the findings' proposals, each once. No stack or pool is shared, and there's one
// arena.
pub spec fn is_plan_for(plan: [Proposal], findings: [Finding]) -> Bool {
  opaque
  (every at, proposal in plan {
    (proposal.pattern == :arena or proposal.sites.size == 1) and every site in proposal.sites {
      0 <= site < findings.size
        and findings[site].proposal == proposal.pattern
        and every earlier in 0..at { not plan[earlier].sites.has(site) }
    }
  })
    and every site, finding in findings {
      (finding.proposal is none or any proposal in plan { proposal.sites.has(site) })
        and every proposal in plan {
          if proposal.pattern == :arena and finding.proposal == :arena { proposal.sites.has(site) }
        }
    }
}

pub spec fn holds(split: Split, site: Int, size: Int) -> Bool {
  split.site == site and split.size == size
}

pub spec fn calls_of_size(blocks: [Block], size: Int) -> Int {
  count_of_size(blocks, size)
    + blocks.count(block => block.size == size and block.freed_at != unseen)
}

pub spec fn first_line_of_size(blocks: [Block], size: Int) -> Int? {
  blocks.first_where(block => block.size == size)?.allocated_at
}

// The split has all of its site's blocks of its size, and saves more than its buffer's two calls.
pub spec fn is_candidate(split: Split, blocks: [Block]) -> Bool {
  split.blocks == count_of_size(blocks, split.size)
    and split.on_heap.heap_calls == calls_of_size(blocks, split.size)
    and split.on_heap.heap_calls > 2
    and first_line_of_size(blocks, split.size) == split.first_at
}

// The split saves more than a pool for blocks with this many calls, or as much and begins no later.
pub spec fn is_as_good(split: Split, heap_calls: Int, first_at: Int) -> Bool {
  split.on_heap.heap_calls > heap_calls
    or (split.on_heap.heap_calls == heap_calls and split.first_at <= first_at)
}

// Each split is at a site that has no proposal and isn't ignored, and no two are for the same
// blocks.
pub spec fn are_separate(splits: [Split], findings: [Finding]) -> Bool {
  every at, split in splits {
    split.site < findings.size
      and findings[split.site].proposal is none
      and not findings[split.site].is_ignored
      and every earlier in 0..at { not holds(splits[earlier], split.site, split.size) }
  }
}

// The splits are candidates, best first. One that would save work is only left out if there are as
// many splits as were asked for, and each is as good. `sites` has each site's blocks.
pub spec fn are_best_splits(
  splits: [Split],
  limit: Int,
  findings: [Finding],
  sites: [List<Block>],
) -> Bool {
  opaque
  splits.size <= limit
    and sites.size == findings.size
    and are_separate(splits, findings)
    and (every at, split in splits {
      is_candidate(split, sites[split.site]) and every earlier in 0..at {
        is_as_good(splits[earlier], split.on_heap.heap_calls, split.first_at)
      }
    })
    and every site, blocks in sites {
      every block in blocks {
        calls = calls_of_size(blocks, block.size)
        first_at = first_line_of_size(blocks, block.size) else unseen
        findings[site].proposal is not none
          or findings[site].is_ignored
          or calls <= 2
          or (any split in splits { holds(split, site, block.size) })
          or (splits.size == limit and every split in splits { is_as_good(split, calls, first_at) })
      }
    }
}

// No two of the plan's allocators would take the same block. One that none takes is the heap's.
pub proof fn no_block_has_two_allocators(results: Results, site: Int, size: Int) {
  require is_plan_for(results.plan, results.findings),
    are_separate(results.splits, results.findings)
  claim results.plan.count(proposal => proposal.sites.has(site))
      + results.splits.count(split => holds(split, site, size))
    <= 1
}

pub spec fn begins_with_any(label: [u8], prefixes: [List<u8>]) -> Bool {
  any prefix in prefixes { prefix.size <= label.size and label[..prefix.size] == prefix }
}

// No stack, pool or arena would take any of the site's blocks.
pub spec fn stays_on_heap(results: Results, site: Int) -> Bool {
  (every pattern: Pattern { not advises(results, site, pattern) })
    and every split in results.splits { split.site != site }
}

// One of the plan's allocators would lose a block to this realloc, or be handed one.
pub spec fn crosses(realloc: Realloc, plan: [Proposal], splits: [Split]) -> Bool {
  (from, to) = (realloc.route.from.number, realloc.route.to.number)
  (any proposal in plan { proposal.sites.has(from) != proposal.sites.has(to) })
    or any split in splits {
      holds(split, from, realloc.old_size) != holds(split, to, realloc.new_size)
    }
}

// Each site and each split has a source, and none of those is `before_trace`.
pub spec fn have_sources(splits: [Split], site_count: Int) -> Bool {
  site_count + splits.size <= before_trace.number
}

pub spec fn source_of(site: u32, size: Size, site_count: Int, splits: [Split]) -> Source {
  at = splits.find_where(split => holds(split, site, size)) else return Source { number: site }
  Source { number: u32.of(site_count + at) else site }
}

// A block's source is read as the split that holds it, or else as its site.
pub proof fn sources_read_back(site: u32, size: Size, site_count: Size, splits: [Split]) {
  require site < site_count and have_sources(splits, site_count)
  claim match source_of(site, size, site_count, splits).origin(site_count) {
    :before_trace => false
    :site(index) => index == site and every split in splits { not holds(split, site, size) }
    :split(index) => splits.get(index) is some(split) and holds(split, site, size)
  }
}

// The same realloc, with its route between its blocks' sources.
pub spec fn rerouted(realloc: Realloc, site_count: Int, splits: [Split]) -> Realloc {
  from = source_of(realloc.route.from.number, realloc.old_size, site_count, splits)
  to = source_of(realloc.route.to.number, realloc.new_size, site_count, splits)
  Realloc { ..realloc, route: Route { from, to } }
}

// This many reallocs take the route, and the earliest of them is on this line.
pub spec fn is_traffic(route: Route, count: Int, first_at: Int, reallocs: [Realloc]) -> Bool {
  count == reallocs.count(realloc => realloc.route == route)
    and (any realloc in reallocs { realloc.route == route and realloc.line == first_at })
    and every realloc in reallocs { realloc.route != route or realloc.line >= first_at }
}

// Every realloc that crosses has a warning, and every warning is true. They're in the order of
// their lines, so no route has two.
pub spec fn warns_of(
  crossings: [Crossing],
  reallocs: [Realloc],
  site_count: Int,
  plan: [Proposal],
  splits: [Split],
) -> Bool {
  opaque
  routed = reallocs.map(realloc => rerouted(realloc, site_count, splits))
  have_sources(splits, site_count)
    and (every at, realloc in reallocs {
      crosses(realloc, plan, splits)
        == any crossing in crossings { crossing.route == routed[at].route }
    })
    and every at, crossing in crossings {
      is_traffic(crossing.route, crossing.count, crossing.first_at, routed)
        and every earlier in 0..at { crossings[earlier].first_at < crossing.first_at }
    }
}

// An unknown block is listed just if its realloc brings it into one of the plan's allocators.
pub proof fn unknown_blocks_are_listed(results: Results, reallocs: [Realloc], at: Int) {
  require 0 <= at < reallocs.size and reallocs[at].route.from == before_trace
  require is_plan_for(results.plan, results.findings),
    are_separate(results.splits, results.findings)
  require warns_of(results.crossings, reallocs, results.findings.size, results.plan, results.splits)

  spec (site, size) = (reallocs[at].route.to.number, reallocs[at].new_size)
  spec to = source_of(site, size, results.findings.size, results.splits)
  claim (any crossing in results.crossings { crossing.route == Route { from: before_trace, to } })
    == ((any proposal in results.plan { proposal.sites.has(site) })
      or any split in results.splits { holds(split, site, size) })
}

// One of the earlier operations has this one's name, and hadn't ended when this one began.
pub spec fn is_reentry(operation: Operation, earlier: [Operation]) -> Bool {
  any other in earlier {
    other.name == operation.name and operation.began_at < other.ended_at
  }
}

// The lines where such operations began. With an owner's name, only those of that name count.
pub spec fn reentry_lines(operations: [Operation], names: [Text], owner_name: Text?) -> [Line] {
  last = operations.last() else return []
  earlier = operations[..operations.size - 1]
  lines = reentry_lines(earlier, names, owner_name)
  may_own = owner_name is none or names.get(last.name) == owner_name
  if may_own and is_reentry(last, earlier) { lines + [last.began_at] } else { lines }
}

// There's a warning just if there are such lines, and it has their count and the first.
pub spec fn warns_of_reentries(reentries: Reentries?, lines: [Line]) -> Bool {
  reentries?.first_at == lines.first() and (reentries?.count else 0) == lines.size
}
