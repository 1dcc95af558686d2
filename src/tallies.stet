// Counts how often each size comes.

pub data Tally { size: Size, count: Int }

// In the list of recent sizes, this stands for the next of the large ones.
const large = u16.max_value()

// It's quicker to count this many sizes together than each as it comes.
const min_counted_at_once = 16_384

pub type Tallies {
  // The sizes that have been counted, in the order that they were first seen, and then the others.
  pub readonly tallies: List<Tally> = [],
  recent: List<u16> = [],
  recent_limit: Int = min_counted_at_once,
  recent_large: List<Size> = [],
  pub readonly counted: ProofOnly<List<Size>> = proof_only([]),
  pub readonly uncounted: ProofOnly<List<Size>> = proof_only([]),
}
  claim are_tallies_of(@tallies, @counted)
  claim @recent.size == @uncounted.size
    and every at, size in @uncounted { @recent[at] == min(size, large) }
  claim @recent_large == @uncounted.filter(size => size >= large)

pub spec fn are_tallies_of(tallies: [Tally], sizes: [Size]) -> Bool {
  tallies.sum(tally => tally.count) == sizes.size
    and (every size in sizes {
      any tally in tallies { tally.size == size }
    })
    and every at, tally in tallies {
      tally.count == sizes.count_of(tally.size)
        and tally.count > 0
        and every earlier in 0..at { tallies[earlier].size != tally.size }
    }
}

pub spec fn Tallies.sizes(self) -> [Size] { @counted + @uncounted }

pub fn Tallies.new() -> Tallies { Tallies {} }

pub inline fn Tallies.add(edit self, size: Size) {
  claim @sizes() == (old self).sizes() + [size]

  if size >= large { @recent_large.push(size) }
  @recent.push(u16(min(size, large)))
  @uncounted = proof_only(@uncounted + [size])
  if @recent.size >= @recent_limit { @count_recent() }
}

// Finds each size's tally, in a table if the size is small enough, or else in a map.
type Index { small: List<u32>, others: Map<Size, u32> = Map() }

spec fn Index.number(self, size: Size) -> u32 {
  if size < @small.size { @small[size] } else { @others.get(size) else 0 }
}

// Tallies are numbered from 1.
spec fn Index.has_just(self, tallies: [Tally]) -> Bool {
  (every at, tally in tallies { @number(tally.size) == at + 1 }) and every size: Size {
    @number(size) == 0
      or (@number(size) <= tallies.size and tallies[@number(size) - 1].size == size)
  }
}

// Returns the place where a size's number is kept, which is 0 until it's set.
inline fn Index.entry(edit self, size: Size) -> edit u32 {
  if size < @small.size { @small[size] } else { @others.get_or_insert(size, 0) }
}

inline fn count(
  size: Size,
  edit tallies: List<Tally>,
  edit index: Index,
  counted: ProofOnly<List<Size>>,
) {
  proved require index.has_just(tallies) and are_tallies_of(tallies, counted)
  claim index.has_just(tallies) and are_tallies_of(tallies, counted + [size])

  edit number = index.entry(size)
  if number == 0 {
    tallies.push(Tally { size, count: 0 })
    number = u32(tallies.size)
  }

  tallies[number - 1].count += 1
}

pub simd fn Tallies.count_recent(edit self) {
  claim @counted == (old self).sizes() and @uncounted.is_empty()

  table_size = min(Int(@recent.max() else return) + 1, 64 * @recent.size)
  var index = Index { small: List.filled(table_size, 0) }, larges = 0
  for at, tally in @tallies {
    invariant index.has_just(@tallies[..at])

    index.entry(tally.size) = u32(at + 1)
  }

  for at, code in @recent {
    invariant larges == @uncounted[..at].filter(size => size >= large).size

    size = if code == large { @recent_large[larges] } else { code }
    prove size == @uncounted[at]
    larges += Int(code == large)
    count(size, edit @tallies, edit index, proof_only(@counted + @uncounted[..at]))
  }

  @recent.clear()
  @recent_large.clear()
  @recent_limit = max(min_counted_at_once, 2 * @tallies.size)
  (@counted, @uncounted) = (proof_only(@counted + @uncounted), proof_only([]))
}
