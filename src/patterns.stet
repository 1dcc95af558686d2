// Decides which allocators a call site's blocks would fit, and finds the blocks that spoil each.
import ./trace { Block, Line, Operation, Site, unseen }

pub type Pattern = stack | pool | arena

pub type Reason =
  | freed_early(newer: Block)  // It was freed while this newer block was live.
  | odd_size(usual: Size)
  | no_operation
  | outlives(Operation)
  | unfinished(Operation)  // The trace stops before either the block or its operation ends.

pub data Spoiler { block: Block, reason: Reason }

// The line of the event that breaks the pattern.
pub fn Spoiler.line(self) -> Line {
  match @reason {
    :freed_early(_) => @block.freed_at
    :outlives(operation) => operation.ended_at
    :odd_size(_) | :no_operation | :unfinished(_) => @block.allocated_at
  }
}

pub type MaxExamples = Int where it >= 1, "must be at least 1"

// How many blocks spoil a pattern, and the oldest few of them.
pub type Verdict { pub readonly spoiler_count: Int = 0, pub readonly examples: List<Spoiler> = [] }

pub fn Verdict.fits(self) -> Bool { @spoiler_count == 0 }

fn Verdict.add(edit self, spoiler: Spoiler, max_examples: MaxExamples) {
  @spoiler_count += 1
  if @examples.size < max_examples { @examples.push(spoiler) }
}

// For each block, finds the next one that's freed later than it, or gives `blocks.size` if there's
// none. This takes linear time, as no later search enters a run that one search has jumped over.
fn next_survivors(blocks: [Block]) -> List<Int> {
  var survivors = List.filled(blocks.size, blocks.size)
  for index in reverse 0..blocks.size {
    var next = index + 1
    while next < blocks.size and blocks[next].freed_at <= blocks[index].freed_at {
      next = survivors[next]
    }

    survivors[index] = next
  }

  survivors
}

fn judge_stack(site: Site, max_examples: MaxExamples) -> Verdict {
  survivors = next_survivors(site.blocks)
  var verdict = Verdict {}
  for index, block in site.blocks {
    // If the first newer block to outlast this one came after its free, so did all the others.
    if site.blocks.get(survivors[index]) is some(newer) and newer.allocated_at < block.freed_at {
      verdict.add(Spoiler { block, reason: :freed_early(newer) }, max_examples)
    }
  }

  verdict
}

// Returns the commonest size, and in a tie the one that was seen first.
fn usual_size(blocks: [Block]) -> Size {
  require not blocks.is_empty()

  var counts = Map<Size, Int>()
  for block in blocks { counts.increment(block.size) }

  var usual = blocks[0].size, most = 0
  for size, count in counts {
    if count > most { (usual, most) = (size, count) }
  }

  usual
}

fn judge_pool(site: Site, max_examples: MaxExamples) -> Verdict {
  var verdict = Verdict {}
  if site.blocks.all(block => block.size == site.blocks[0].size) { return verdict }
  usual = usual_size(site.blocks)
  for block in site.blocks {
    if block.size != usual {
      verdict.add(Spoiler { block, reason: :odd_size(usual) }, max_examples)
    }
  }

  verdict
}

fn arena_objection(block: Block, operations: [Operation]) -> Reason? {
  operation = operations[block.operation else return :no_operation]
  if block.freed_at < operation.ended_at { return none }
  if operation.ended_at == unseen { :unfinished(operation) } else { :outlives(operation) }
}

fn judge_arena(site: Site, operations: [Operation], max_examples: MaxExamples) -> Verdict {
  var verdict = Verdict {}
  for block in site.blocks {
    if arena_objection(block, operations) is some(reason) {
      verdict.add(Spoiler { block, reason }, max_examples)
    }
  }

  verdict
}

pub fn judge(
  pattern: Pattern,
  site: Site,
  operations: [Operation],
  max_examples: MaxExamples,
) -> Verdict {
  match pattern {
    :stack => judge_stack(site, max_examples)
    :pool => judge_pool(site, max_examples)
    :arena => judge_arena(site, operations, max_examples)
  }
}
