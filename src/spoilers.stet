// Counts the blocks that spoil a stack or an arena, and keeps the oldest few. They're found as
// they're freed, which may be in any order.
import ./results { Line, MaxExamples, unseen }

// For a stack, `cause` is the line of the newer block. For an arena it's the operation's number.
pub data Spoiler { allocated_at: Line, freed_at: Line, cause: Int }

pub type Spoilers {
  pub count: Int = 0,
  // There are already enough examples that are older than a block from this line or a later one.
  pub readonly wanted_before: Line = unseen,
  pub readonly kept: List<Spoiler> = [],
}
  claim if @kept.is_empty() { @wanted_before == unseen }

pub fn Spoilers.new() -> Spoilers { Spoilers {} }

pub fn Spoilers.keep(edit self, spoiler: Spoiler, max_examples: MaxExamples) {
  claim @count == old @count and not @kept.is_empty()
  claim every kept in @kept { kept == spoiler or (old @kept).has(kept) }

  @kept.push(spoiler)
  if @kept.size / 2 >= max_examples {
    @kept = @oldest(max_examples)
    @wanted_before = @kept[max_examples - 1].allocated_at
  }
}

pub fn Spoilers.oldest(self, max_examples: MaxExamples) -> List<Spoiler> {
  claim result.size == min(@kept.size, max_examples)
  claim every spoiler in result { @kept.has(spoiler) }

  var oldest = @kept.sorted_by(spoiler => spoiler.allocated_at)
  oldest.truncate(max_examples)
  oldest
}
