// Decides which allocators a call site's blocks would fit, and finds the blocks that spoil each.
import ../results { Line, MaxExamples, Operation, Pattern, unseen }
import ../rules { Block, is_freed_under, suits }
import ./spoilers { is_genuine }
import ./trace { Site }

pub type Reason =
  | freed_early(newer: Block)  // It was freed while this newer block was live.
  | odd_size(usual: Size)
  | no_operation
  | outlives(Operation)
  | unfinished(Operation)  // The trace stops before either the block or its operation ends.

pub data Spoiler { block: Block, reason: Reason }

// The line of the event that breaks the pattern.
pub fn Spoiler.line(self) -> Line {
  match @reason {
    :freed_early(_) => @block.freed_at
    :outlives(operation) => operation.ended_at
    :odd_size(_) | :no_operation | :unfinished(_) => @block.allocated_at
  }
}

// How many blocks spoil a pattern, and the oldest few of them.
pub type Verdict { pub readonly spoiler_count: Int = 0, pub readonly examples: List<Spoiler> = [] }
  // A rejection always has an example.
  claim @spoiler_count >= @examples.size and (@spoiler_count == 0) == @examples.is_empty()

pub fn Verdict.fits(self) -> Bool { @spoiler_count == 0 }

pub spec fn Verdict.is_right(self, pattern: Pattern, site: Site, operations: [Operation]) -> Bool {
  (@spoiler_count == 0) == suits(pattern, site.blocks, operations)
    and every spoiler in @examples { is_genuine(spoiler, pattern, site.blocks, operations) }
}

fn Verdict.add(edit self, spoiler: Spoiler, max_examples: MaxExamples) {
  @spoiler_count += 1
  if @examples.size < max_examples { @examples.push(spoiler) }
}

spec fn none_outlasts(blocks: [Block], index: Int, end: Int) -> Bool {
  index < end <= blocks.size
    and every other in index + 1..end { blocks[other].freed_at <= blocks[index].freed_at }
}

spec fn is_next_survivor(blocks: [Block], index: Int, next: Int) -> Bool {
  none_outlasts(blocks, index, next)
    and (next == blocks.size or blocks[next].freed_at > blocks[index].freed_at)
}

// For each block, finds the next one that's freed later than it, or gives `blocks.size` if there's
// none. This takes linear time, as no later search enters a run that one search has jumped over.
fn next_survivors(blocks: [Block]) -> List<Int> {
  claim result.size == blocks.size
  claim every index in 0..blocks.size { is_next_survivor(blocks, index, result[index]) }

  var survivors = List.filled(blocks.size, blocks.size)
  for index in reverse 0..blocks.size {
    invariant every done in index..blocks.size { is_next_survivor(blocks, done, survivors[done]) }

    var next = index + 1
    while next < blocks.size and blocks[next].freed_at <= blocks[index].freed_at {
      invariant none_outlasts(blocks, index, next)

      next = survivors[next]
    }

    survivors[index] = next
  }

  survivors
}

fn judge_stack(site: Site, max_examples: MaxExamples) -> Verdict {
  claim result.is_right(:stack, site, [])

  survivors = next_survivors(site.blocks)
  var verdict = Verdict {}
  for index, block in site.blocks {
    invariant if verdict.fits() {
      every done in 0..index {
        every other in site.blocks { not is_freed_under(site.blocks[done], other) }
      }
    }

    // If the first newer block to outlast this one came after its free, so did all the others.
    if site.blocks.get(survivors[index]) is some(newer) and newer.allocated_at < block.freed_at {
      verdict.add(Spoiler { block, reason: :freed_early(newer) }, max_examples)
    }
  }

  verdict
}

// Returns the commonest size, and in a tie the one that was seen first.
fn usual_size(blocks: [Block]) -> Size {
  require not blocks.is_empty()
  claim any block in blocks { block.size == result }

  var counts = Map<Size, Int>()
  for block in blocks { counts.increment(block.size) }

  var usual = blocks[0].size, most = 0
  for size, count in counts {
    if count > most { (usual, most) = (size, count) }
  }

  usual
}

fn judge_pool(site: Site, max_examples: MaxExamples) -> Verdict {
  claim result.is_right(:pool, site, [])

  var verdict = Verdict {}
  if site.blocks.all(block => block.size == site.blocks[0].size) { return verdict }
  usual = usual_size(site.blocks)
  for index, block in site.blocks {
    invariant verdict.fits() == every done in 0..index { site.blocks[done].size == usual }

    if block.size != usual {
      verdict.add(Spoiler { block, reason: :odd_size(usual) }, max_examples)
    }
  }

  verdict
}

fn arena_objection(block: Block, operations: [Operation]) -> Reason? {
  operation = operations[block.operation else return :no_operation]
  if block.freed_at < operation.ended_at { return none }
  if operation.ended_at == unseen { :unfinished(operation) } else { :outlives(operation) }
}

fn judge_arena(site: Site, operations: [Operation], max_examples: MaxExamples) -> Verdict {
  claim result.is_right(:arena, site, operations)

  var verdict = Verdict {}
  for block in site.blocks {
    if arena_objection(block, operations) is some(reason) {
      verdict.add(Spoiler { block, reason }, max_examples)
    }
  }

  verdict
}

pub fn judge(
  pattern: Pattern,
  site: Site,
  operations: [Operation],
  max_examples: MaxExamples,
) -> Verdict {
  claim result.is_right(pattern, site, operations)

  match pattern {
    :stack => judge_stack(site, max_examples)
    :pool => judge_pool(site, max_examples)
    :arena => judge_arena(site, operations, max_examples)
  }
}
