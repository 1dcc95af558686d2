// Finds the blocks that spoil a site's pool, from their sizes as they come.
import ./results { Example, Line, MaxExamples, Trial }
import ./rules { Block, count_of_size, is_commonest, is_right, suits }
import ./tallies { Tallies, Tally }

pub data Sample { size: Size, allocated_at: Line }

// The usual size isn't known until the end, so enough blocks are kept to have examples for any.
// For n examples, those are the first 2n blocks, of which only one size can have more than n, and
// then the next n that aren't of that size.
type Samples {
  max_examples: MaxExamples,
  kept: List<Sample> = [],
  is_sampling: Bool = true,
  unsampled_size: Int = -1,
}

// These are samples of the blocks that were seen. Until one has a second size, none is missed.
spec fn Samples.are_of(self, seen: [Sample], first: Size) -> Bool {
  (every sample in @kept { seen.has(sample) })
    and (if @kept.is_empty() {
      seen.is_empty() and @unsampled_size < 0
    } else {
      @kept[0].size == first
    })
    and if every sample in @kept { sample.size == first } {
      @is_sampling
        and (every sample in seen { sample.size == first })
        and (@unsampled_size == first or (@unsampled_size < 0 and @kept.size < 2 * @max_examples))
    }
}

fn Samples.keep(edit self, sample: Sample, first: Size) {
  require not @kept.is_empty() or sample.size == first

  @kept.push(sample)
  if @unsampled_size < 0 and @kept.size / 2 == @max_examples {
    @unsampled_size = @kept.map(kept => kept.size).sorted()[@max_examples]
  }

  @is_sampling = @kept.size / 3 < @max_examples
}

pub type Sizes {
  pub readonly first: Size,
  others: Tallies = Tallies.new(),
  samples: Samples,
  pub readonly seen: ProofOnly<List<Sample>> = proof_only([]),
}
  claim @samples.are_of(@seen, @first)
  claim every size: Size {
    @others.sizes().count_of(size) == if size == @first { 0 } else { count_in(@seen, size) }
  }
  claim @others.sizes().size + count_in(@seen, @first) == @seen.size

spec fn count_in(seen: [Sample], size: Int) -> Int { seen.count(sample => sample.size == size) }

// `first` is the size of the first block that will be added.
pub fn Sizes.new(first: Size, max_examples: MaxExamples) -> Sizes {
  Sizes { first, samples: Samples { max_examples } }
}

pub inline fn Sizes.add(edit self, size: Size, allocated_at: Line) {
  claim @seen == old @seen + [Sample { size, allocated_at }]

  sample = Sample { size, allocated_at }
  if @samples.is_sampling and size != @samples.unsampled_size { @samples.keep(sample, @first) }
  if size != @first { @others.add(size) }
  @seen = proof_only(@seen + [sample])
}

// These are the blocks that were added.
pub spec fn Sizes.are_of(self, blocks: [Block]) -> Bool {
  @seen.size == blocks.size and every at, block in blocks {
    @seen[at].size == block.size and @seen[at].allocated_at == block.allocated_at
  }
}

proof fn counts_agree(seen: [Sample], blocks: [Block], size: Int) {
  require seen.size == blocks.size, every at, block in blocks { seen[at].size == block.size }
  claim count_in(seen, size) == count_of_size(blocks, size)
}

// Returns the commonest size, which in a tie is the one that was seen first.
fn commonest(first: Tally, others: [Tally]) -> Tally {
  claim result == first or others.has(result)
  claim result.count >= first.count and every tally in others { result.count >= tally.count }

  var usual = first
  for tally in others {
    if tally.count > usual.count { usual = tally }
  }

  usual
}

// Returns none if all of the site's blocks have the same size. Otherwise the spoilers are those
// that differ from the commonest size.
pub fn Sizes.rejection(take self, block_count: Int, blocks: ProofOnly<List<Block>>) -> Trial? {
  proved require @are_of(blocks) and block_count == blocks.size
  claim (result is none) == suits(:pool, blocks, [])
  claim if result is some(trial) { is_right(trial, :pool, blocks, []) }

  prove every size: Size { count_in(@seen, size) == count_of_size(blocks, size) } by {
    counts_agree(@seen, blocks, size)
  }

  @others.count_recent()
  others = @others.tallies
  if others.is_empty() { return none }
  first = Tally { size: @first, count: block_count - others.sum(tally => tally.count) }
  usual = commonest(first, others)
  prove usual.count == count_of_size(blocks, usual.size) and usual.count > 0
  prove is_commonest(usual.size, blocks)
  odd = @samples.kept.filter(sample => sample.size != usual.size)
  prove not odd.is_empty()
  examples = odd.first_items(@samples.max_examples).map(sample => Example {
    allocated_at: sample.allocated_at,
    offense: :odd_size(sample.size, usual.size),
  })

  :rejected(block_count - usual.count, examples)
}
