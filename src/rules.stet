// What it means for a site's blocks to suit a pattern. Both versions of the study are proved
// against these definitions, which only claims use, and which share no code with what they judge.
import ./results { Line, Operation, Pattern, unseen }

// A block's whole life.
pub data Block {
  size: Size,
  allocated_at: Line,
  freed_at: Line = unseen,
  operation: u32? = none,  // The innermost open one, of those that may own blocks.
}

pub spec fn is_live(block: Block, line: Int) -> Bool { block.allocated_at < line < block.freed_at }

pub spec fn is_freed_under(block: Block, newer: Block) -> Bool {
  block.freed_at != unseen
    and newer.allocated_at > block.allocated_at
    and is_live(newer, block.freed_at)
}

pub spec fn dies_within_operation(block: Block, operations: [Operation]) -> Bool {
  block.freed_at != unseen
    and block.operation is some(number)
    and operations.get(number) is some(operation)
    and block.freed_at < operation.ended_at
}

pub spec fn suits(pattern: Pattern, blocks: [Block], operations: [Operation]) -> Bool {
  match pattern {
    :stack => every block in blocks {
      every other in blocks { not is_freed_under(block, other) }
    }
    :pool => every block in blocks {
      every other in blocks { block.size == other.size }
    }
    :arena => every block in blocks { dies_within_operation(block, operations) }
  }
}

pub spec fn belongs_to(block: Block, operation: Operation, operations: [Operation]) -> Bool {
  block.operation is some(number) and operations.get(number) == operation
}
