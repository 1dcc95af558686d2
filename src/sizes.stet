// Judges a site for a pool, from its blocks' sizes as they come.
import ./results { Example, Line, MaxExamples, Trial }

data Tally { size: Size, count: Int }
data Sample { size: Size, allocated_at: Line }

// In the list of recent sizes, this stands for the next of the large ones.
const large = u16.max_value()

// It's quicker to count this many sizes together than each as it comes.
const min_counted_at_once = 16_384

pub type Sizes {
  pub readonly first: Size,
  // The sizes that differ from the first: those that have been counted, in the order that they were
  // first seen, and then the others.
  recent: List<u16> = [],
  recent_limit: Int = min_counted_at_once,
  recent_large: List<Size> = [],
  tallies: List<Tally> = [],
  // The usual size isn't known until the end, so enough blocks are kept to have examples for any.
  // For n examples, those are the first 2n blocks, of which only one size can have more than n, and
  // then the next n that aren't of that size.
  samples: List<Sample> = [],
  is_sampling: Bool = true,
  unsampled_size: Int = -1,
}

pub fn Sizes.new(first: Size) -> Sizes { Sizes { first } }

pub inline fn Sizes.add(edit self, size: Size, line: Line, max_examples: MaxExamples) {
  if @is_sampling and size != @unsampled_size { @sample(size, line, max_examples) }
  if size == @first { return }
  if size >= large { @recent_large.push(size) }
  @recent.push(u16(min(size, large)))
  if @recent.size >= @recent_limit { @count_recent() }
}

fn Sizes.sample(edit self, size: Size, allocated_at: Line, max_examples: MaxExamples) {
  @samples.push(Sample { size, allocated_at })
  if @unsampled_size < 0 and @samples.size / 2 == max_examples {
    @unsampled_size = @samples.map(sample => sample.size).sorted()[max_examples]
  }

  @is_sampling = @samples.size / 3 < max_examples
}

// Finds each size's tally, in a table if the size is small enough, or else in a map.
type Index { small: List<u32>, others: Map<Size, u32> = Map() }

// Returns the place where a size's number is kept, which is 0 until it's set.
inline fn Index.entry(edit self, size: Size) -> edit u32 {
  if size < @small.size { @small[size] } else { @others.get_or_insert(size, 0) }
}

simd fn Sizes.count_recent(edit self) {
  table_size = min(Int(@recent.max() else return) + 1, 64 * @recent.size)
  var index = Index { small: List.filled(table_size, 0) }, larges = 0
  for at, tally in @tallies { index.entry(tally.size) = u32(at + 1) }
  for code in @recent {
    size = if code == large { @recent_large[larges] } else { code }
    larges += Int(code == large)
    edit number = index.entry(size)
    if number == 0 {
      @tallies.push(Tally { size, count: 0 })
      number = u32(@tallies.size)
    }

    @tallies[number - 1].count += 1
  }

  @recent.clear()
  @recent_large.clear()
  @recent_limit = max(min_counted_at_once, 2 * @tallies.size)
}

// Returns none if all of the site's `blocks` have the same size. Otherwise the spoilers are those
// that differ from the commonest size, which in a tie is the one that was seen first.
pub fn Sizes.rejection(take self, blocks: Int, max_examples: MaxExamples) -> Trial? {
  @count_recent()
  if @tallies.is_empty() { return none }
  var usual = Tally { size: @first, count: blocks - @tallies.sum(tally => tally.count) }
  for tally in @tallies {
    if tally.count > usual.count { usual = tally }
  }

  odd = @samples.filter(sample => sample.size != usual.size)
  examples = odd.first_items(max_examples).map(sample => Example {
    allocated_at: sample.allocated_at,
    offense: :odd_size(sample.size, usual.size),
  })

  :rejected(blocks - usual.count, examples)
}
