// Chooses the pools that `--split` adds, and replays each one's blocks in it.
import parallel
import ./allocators { Meter, Pool }
import ./journal { Life, are_lives_of }
import ./results { Cost, Finding, Line, MaxSplits, Split, calls_per_buffer, unseen }
import ./rules {
  Block, are_best_splits, are_separate, calls_of_size, count_of_size, first_line_of_size, holds,
  is_candidate,
}

// What a site's blocks of one size come to.
data SizeGroup { blocks: Int = 0, heap_calls: Int = 0, first_at: Line }

spec fn are_groups_of(groups: Map<Size, SizeGroup>, blocks: [Block]) -> Bool {
  every size: Size {
    if groups.get(size) is some(group) {
      group.blocks == count_of_size(blocks, size)
        and group.heap_calls == calls_of_size(blocks, size)
        and first_line_of_size(blocks, size) == group.first_at
    } else {
      every block in blocks { block.size != size }
    }
  }
}

fn group_sizes(lives: [Life], blocks: ProofOnly<List<Block>>) -> Map<Size, SizeGroup> {
  proved require are_lives_of(lives, blocks)
  claim are_groups_of(result, blocks)

  var groups = Map<Size, SizeGroup>()
  for at, life in lives {
    invariant are_groups_of(groups, blocks[..at])

    edit group = groups.get_or_insert(life.size, SizeGroup { first_at: life.allocated_at })
    group.blocks += 1
    group.heap_calls += 1 + Int(life.freed_at != unseen)
  }

  groups
}

// The list has each of the site's candidates that would save work, once.
spec fn are_candidates_at(splits: [Split], site: Int, blocks: [Block]) -> Bool {
  (every at, split in splits {
    split.site == site
      and is_candidate(split, blocks)
      and every earlier in 0..at { splits[earlier].size != split.size }
  })
    and every block in blocks {
      calls_of_size(blocks, block.size) <= 2 or any split in splits { split.size == block.size }
    }
}

// Candidates have no bytes until they're replayed.
fn candidates_at(site: u32, lives: [Life], all: ProofOnly<List<List<Block>>>) -> List<Split> {
  proved require site < all.size and are_lives_of(lives, all[site])
  claim are_candidates_at(result, site, all[site])

  groups = group_sizes(lives, proof_only(all[site]))
  groups.filter_map((size, group) => {
    SizeGroup { blocks, heap_calls, first_at } = group
    if heap_calls <= calls_per_buffer { return none }
    Split { site, size, blocks, first_at, on_heap: Cost { heap_calls }, bytes: 0 }
  })
}

pub spec fn have_blocks(sites: [List<Life>], blocks: [List<Block>]) -> Bool {
  every site, own in blocks { are_lives_of(sites.get(site) else [], own) }
}

// The list has each candidate that would save work at the first `count` sites, once.
spec fn are_candidates(
  splits: [Split],
  findings: [Finding],
  blocks: [List<Block>],
  count: Int,
) -> Bool {
  count <= findings.size
    and findings.size == blocks.size
    and are_separate(splits, findings)
    and (every split in splits {
      split.site < count and is_candidate(split, blocks[split.site])
    })
    and every site in 0..count {
      every block in blocks[site] {
        findings[site].proposal is not none
          or findings[site].is_ignored
          or calls_of_size(blocks[site], block.size) <= 2
          or any split in splits { holds(split, site, block.size) }
      }
    }
}

fn all_candidates(
  sites: [List<Life>],
  findings: [Finding],
  blocks: ProofOnly<List<List<Block>>>,
) -> List<Split> {
  proved require have_blocks(sites, blocks) and blocks.size == findings.size
  claim are_candidates(result, findings, blocks, findings.size)

  by_site = parallel.filled_by(findings.size, site => {
    if findings[site].is_ignored or findings[site].proposal is not none { return [] }
    candidates_at(u32(site), sites[site], blocks)
  })

  var candidates = List<Split>()
  for site, own in by_site {
    invariant are_candidates(candidates, findings, blocks, site)

    candidates.extend(own)
  }

  candidates
}

fn choose(
  sites: [List<Life>],
  findings: [Finding],
  max_splits: MaxSplits,
  blocks: ProofOnly<List<List<Block>>>,
) -> List<Split> {
  proved require have_blocks(sites, blocks) and blocks.size == findings.size
  claim are_best_splits(result, max_splits, findings, blocks)

  var candidates = all_candidates(sites, findings, blocks)
  parallel.sort_by(edit candidates, split => (-split.on_heap.heap_calls, split.first_at))
  candidates.truncate(max_splits)
  candidates
}

type PoolTrial { pool: Pool, heap: Meter = Meter.new() }

// A block that's in a pool, and will be freed.
data Lease { freed_at: Line, trial: u32, stamp: u32 }

// Replays a site's blocks in its splits' pools, and returns those by their sizes. A block's stamp
// is its index.
fn replay(lives: [Life], splits: [Split]) -> Map<Size, PoolTrial> {
  var trials = Map.of(splits, split => (split.size, PoolTrial { pool: Pool.new(split.size) }))
  var frees = List<Lease>()
  for index, life in lives {
    trial = trials.position(life.size) else continue
    if life.freed_at != unseen {
      frees.push(Lease { freed_at: life.freed_at, trial: u32(trial), stamp: u32(index) })
    }
  }

  frees.sort_by_int(lease => lease.freed_at)
  var slots = List.filled(lives.size, u32(0)), freed = 0
  for index, life in lives {
    number = trials.position(life.size) else continue

    // A realloc frees its old block first. Frees after the last allocation change no figure.
    while frees.get(freed) is some(lease) and lease.freed_at <= life.allocated_at {
      size = trials.key_at(lease.trial)
      edit trial = trials.value_at(lease.trial)
      trial.pool.free(slots[lease.stamp], lease.stamp)
      trial.heap.free(size)
      freed += 1
    }

    edit trial = trials.value_at(number)
    slots[index] = trial.pool.allocate(life.size, u32(index))
    trial.heap.allocate(life.size)
  }

  trials
}

// Returns the splits that save most, best first. `sites` has each site's blocks.
pub fn best(
  sites: [List<Life>],
  findings: [Finding],
  max_splits: MaxSplits,
  blocks: ProofOnly<List<List<Block>>>,
) -> List<Split> {
  proved require have_blocks(sites, blocks) and blocks.size == findings.size
  claim are_best_splits(result, max_splits, findings, blocks)

  chosen = choose(sites, findings, max_splits, blocks)
  by_site = chosen.group_by(split => split.site)
  trials = parallel.filled_by(sites.size, site => {
    if by_site.get(u32(site)) is some(splits) { replay(sites[site], splits) } else { Map() }
  })

  chosen.map(split => {
    trial = trials[split.site][split.size]
    on_heap = Cost { ..split.on_heap, peak_bytes: trial.heap.peak_bytes }
    Split { ..split, on_heap, bytes: trial.pool.reserved() }
  })
}
