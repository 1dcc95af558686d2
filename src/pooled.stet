// Says whether a block is in a split's pool, which is asked for every event of a split site.
import ./results { Split }

// A site's table has this many sizes for each of its splits.
const sizes_per_split = 64

// Small sizes are in a table for each site. With many splits, that stays in the cache when a set
// doesn't.
pub type Pooled { small: List<List<Bool>> = [], large: Set<(u32, Size)> = Set() }

pub fn Pooled.of(splits: [Split]) -> Pooled {
  var pooled = Pooled {}
  for split in splits {
    pooled.small.grow_to(split.site + 1, [])
    pooled.small[split.site].grow_by(sizes_per_split, false)
  }

  for split in splits {
    edit table = pooled.small[split.site]
    if split.size < table.size {
      table[split.size] = true
    } else {
      pooled.large.add((split.site, split.size))
    }
  }

  pooled
}

// The site has to be one that's split.
pub inline fn Pooled.has(self, site: u32, size: Size) -> Bool {
  @small[site].get(size) else @large.has((site, size))
}
