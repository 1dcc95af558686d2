// Chooses the pools that `--split` adds, and replays each one's blocks in it.
import parallel
import ./allocators { Meter, Pool }
import ./journal { Life }
import ./results { Cost, Finding, Line, MaxSplits, Split, calls_per_buffer, unseen }

// What a site's blocks of one size come to.
data Tally { blocks: Int = 0, heap_calls: Int = 0, first_at: Line }

fn tally_sizes(lives: [Life]) -> Map<Size, Tally> {
  var tallies = Map<Size, Tally>()
  for life in lives {
    edit tally = tallies.get_or_insert(life.size, Tally { first_at: life.allocated_at })
    tally.blocks += 1
    tally.heap_calls += 1 + Int(life.freed_at != unseen)
  }

  tallies
}

// Returns a site's candidates that would save work. They have no bytes until they're replayed.
fn candidates_at(site: u32, lives: [Life]) -> List<Split> {
  tally_sizes(lives).filter_map((size, tally) => {
    Tally { blocks, heap_calls, first_at } = tally
    if heap_calls <= calls_per_buffer { return none }
    Split { site, size, blocks, first_at, on_heap: Cost { heap_calls }, bytes: 0 }
  })
}

fn choose(sites: [List<Life>], findings: [Finding], max_splits: MaxSplits) -> List<Split> {
  var candidates = parallel
    .filled_by(findings.size, site => {
      if findings[site].proposal is none { candidates_at(u32(site), sites[site]) } else { [] }
    })
    .flatten()

  parallel.sort_by(edit candidates, split => (-split.on_heap.heap_calls, split.first_at))
  candidates.truncate(max_splits)
  candidates
}

type PoolTrial { pool: Pool, heap: Meter = Meter.new() }

// A block that's in a pool, and will be freed.
data Lease { freed_at: Line, trial: u32, stamp: u32 }

// Replays a site's blocks in its splits' pools, and returns those by their sizes. A block's stamp
// is its index.
fn replay(lives: [Life], splits: [Split]) -> Map<Size, PoolTrial> {
  var trials = Map.of(splits, split => (split.size, PoolTrial { pool: Pool.new(split.size) }))
  var frees = List<Lease>()
  for index, life in lives {
    trial = trials.position(life.size) else continue
    if life.freed_at != unseen {
      frees.push(Lease { freed_at: life.freed_at, trial: u32(trial), stamp: u32(index) })
    }
  }

  frees.sort_by_int(lease => lease.freed_at)
  var slots = List.filled(lives.size, u32(0)), freed = 0
  for index, life in lives {
    number = trials.position(life.size) else continue

    // A realloc frees its old block first. Frees after the last allocation change no figure.
    while frees.get(freed) is some(lease) and lease.freed_at <= life.allocated_at {
      size = trials.key_at(lease.trial)
      edit trial = trials.value_at(lease.trial)
      trial.pool.free(slots[lease.stamp], lease.stamp)
      trial.heap.free(size)
      freed += 1
    }

    edit trial = trials.value_at(number)
    slots[index] = trial.pool.allocate(life.size, u32(index))
    trial.heap.allocate(life.size)
  }

  trials
}

// Returns the splits that save most, best first. `sites` has each site's blocks.
pub fn best(sites: [List<Life>], findings: [Finding], max_splits: MaxSplits) -> List<Split> {
  chosen = choose(sites, findings, max_splits)
  by_site = chosen.group_by(split => split.site)
  trials = parallel.filled_by(sites.size, site => {
    if by_site.get(u32(site)) is some(splits) { replay(sites[site], splits) } else { Map() }
  })

  chosen.map(split => {
    trial = trials[split.site][split.size]
    on_heap = Cost { ..split.on_heap, peak_bytes: trial.heap.peak_bytes }
    Split { ..split, on_heap, bytes: trial.pool.reserved() }
  })
}
