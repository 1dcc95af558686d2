// Judges a site for a stack as its events come, and replays it in one until a block spoils that.
import ./allocators { Stack }
import ./chains { LiveBlock, no_block }
import ./past { are_over_by, is_freeable, with_free }
import ./results { Example, Line, MaxExamples, Trial, fits_in, unseen }
import ./rules { Block, is_freed_early, is_freed_under, is_right }
import ./spoilers { Spoiler, Spoilers }

pub type StackTrial {
  spoilers: Spoilers = Spoilers.new(),
  stack: Stack = Stack.new(),
  pub readonly blocks: ProofOnly<List<Block>> = proof_only([]),
}
  claim @spoilers.count == early_frees(@blocks)
  claim (@spoilers.count == 0) == @spoilers.kept.is_empty()
  claim every spoiler in @spoilers.kept { is_true(spoiler, @blocks) }

spec fn early_frees(blocks: [Block]) -> Int { blocks.count(block => is_freed_early(block, blocks)) }

spec fn is_true(spoiler: Spoiler, blocks: [Block]) -> Bool {
  any block in blocks {
    block.allocated_at == spoiler.allocated_at
      and block.freed_at == spoiler.freed_at
      and any newer in blocks {
        newer.allocated_at == spoiler.cause and is_freed_under(block, newer)
      }
  }
}

pub fn StackTrial.new() -> StackTrial { StackTrial {} }

pub inline fn StackTrial.allocate(edit self, size: Size, number: u32, block: ProofOnly<Block>) {
  proved require block.freed_at == unseen and are_over_by(@blocks, 2 * block.allocated_at)
  claim @blocks == old @blocks + [block]

  if @spoilers.count == 0 { _ = @stack.allocate(size, number) }
  @blocks = proof_only(@blocks + [block])
}

// The block has a link to a newer live one, unless there's none.
pub spec fn knows_newer(block: LiveBlock, live: [LiveBlock], blocks: [Block]) -> Bool {
  if block.newer == no_block {
    every other in blocks {
      other.freed_at != unseen or other.allocated_at <= block.allocated_at
    }
  } else {
    block.newer < live.size
      and live[block.newer].allocated_at > block.allocated_at
      and any newer in blocks {
        newer.freed_at == unseen and newer.allocated_at == live[block.newer].allocated_at
      }
  }
}

// `index` is the block's among all of the site's, and `live` has the one that it's linked to.
pub inline fn StackTrial.free(
  edit self,
  block: LiveBlock,
  number: u32,
  line: Line,
  live: [LiveBlock],
  max_examples: MaxExamples,
  index: ProofOnly<Int>,
) {
  proved require is_freeable(@blocks, index, line)
    and @blocks[index].allocated_at == block.allocated_at
  proved require knows_newer(block, live, @blocks)
  claim @blocks == with_free(old @blocks, index, line)

  proof free_changes_only_its_block(@blocks, index, line)
  @blocks = proof_only(with_free(@blocks, index, line))
  is_under = block.newer != no_block

  // A free spoils the stack just when a newer block of its site is live, as the chain shows.
  prove is_under == is_freed_early(@blocks[index], @blocks)
  @spoilers.count += Int(is_under)
  if @spoilers.count == 0 {
    @stack.free(number)
  } else if block.allocated_at < @spoilers.wanted_before and is_under {
    cause = live[block.newer].allocated_at
    spoiler = Spoiler { allocated_at: block.allocated_at, freed_at: line, cause }
    keep(spoiler, max_examples, edit @spoilers, edit @stack)
  }
}

// The first spoiler is always kept, which is when the stack is dropped.
fn keep(spoiler: Spoiler, max_examples: MaxExamples, edit spoilers: Spoilers, edit stack: Stack) {
  stack = Stack.new()
  spoilers.keep(spoiler, max_examples)
}

proof fn free_changes_only_its_block(blocks: [Block], index: Int, line: Line) {
  require is_freeable(blocks, index, line)

  spec after = with_free(blocks, index, line)
  claim early_frees(after) == early_frees(blocks) + Int(is_freed_early(after[index], after))
  claim every spoiler: Spoiler {
    if is_true(spoiler, blocks) { is_true(spoiler, after) }
  }

  count_same(blocks, block => is_freed_early(block, blocks), block => is_freed_early(block, after))
}

fn example_of(spoiler: Spoiler) -> Example {
  Example {
    allocated_at: spoiler.allocated_at,
    offense: :freed_early(spoiler.freed_at, spoiler.cause),
  }
}

pub fn StackTrial.verdict(self, max_examples: MaxExamples) -> Trial {
  claim is_right(result, :stack, @blocks, [])

  if @spoilers.count == 0 { return fits_in(@stack.reserved) }
  :rejected(@spoilers.count, @spoilers.oldest(max_examples).map(spoiler => example_of(spoiler)))
}
