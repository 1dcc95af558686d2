// What it means for a site to suit a pattern, and for a spoiler to be genuine. These definitions
// are only used by claims, and share no code with what they judge.
import ../results { Operation, Pattern, unseen }
import ./patterns { Spoiler }
import ./trace { Block }

pub spec fn is_live(block: Block, line: Int) -> Bool { block.allocated_at < line < block.freed_at }

pub spec fn is_freed_under(block: Block, newer: Block) -> Bool {
  block.freed_at != unseen
    and newer.allocated_at > block.allocated_at
    and is_live(newer, block.freed_at)
}

pub spec fn dies_within_operation(block: Block, operations: [Operation]) -> Bool {
  block.freed_at != unseen
    and block.operation is some(number)
    and operations.get(number) is some(operation)
    and block.freed_at < operation.ended_at
}

pub spec fn suits(pattern: Pattern, blocks: [Block], operations: [Operation]) -> Bool {
  match pattern {
    :stack => every block in blocks {
      every other in blocks { not is_freed_under(block, other) }
    }
    :pool => every block in blocks {
      every other in blocks { block.size == other.size }
    }
    :arena => every block in blocks { dies_within_operation(block, operations) }
  }
}

pub spec fn belongs_to(block: Block, operation: Operation, operations: [Operation]) -> Bool {
  block.operation is some(number) and operations.get(number) == operation
}

// The spoiler is one of the site's blocks, and what it's accused of is true and breaks the pattern.
pub spec fn is_genuine(
  spoiler: Spoiler,
  pattern: Pattern,
  blocks: [Block],
  operations: [Operation],
) -> Bool {
  block = spoiler.block
  blocks.has(block) and match spoiler.reason {
    :freed_early(newer) => pattern == :stack and blocks.has(newer) and is_freed_under(block, newer)
    :odd_size(usual) => {
      pattern == :pool and block.size != usual and any other in blocks { other.size == usual }
    }
    :no_operation => pattern == :arena and block.operation is none
    :outlives(operation) => {
      pattern == :arena
        and belongs_to(block, operation, operations)
        and operation.ended_at != unseen
        and block.freed_at >= operation.ended_at
    }
    :unfinished(operation) => {
      pattern == :arena
        and belongs_to(block, operation, operations)
        and operation.ended_at == unseen
        and block.freed_at == unseen
    }
  }
}
