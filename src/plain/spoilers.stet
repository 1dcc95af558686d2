// What it means for one of the plain study's spoilers to be genuine.
import ../results { Operation, Pattern, unseen }
import ../rules { Block, belongs_to, is_freed_under }
import ./patterns { Spoiler }

// The spoiler is one of the site's blocks, and what it's accused of is true and breaks the pattern.
pub spec fn is_genuine(
  spoiler: Spoiler,
  pattern: Pattern,
  blocks: [Block],
  operations: [Operation],
) -> Bool {
  block = spoiler.block
  blocks.has(block) and match spoiler.reason {
    :freed_early(newer) => pattern == :stack and blocks.has(newer) and is_freed_under(block, newer)
    :odd_size(usual) => {
      pattern == :pool and block.size != usual and any other in blocks { other.size == usual }
    }
    :no_operation => pattern == :arena and block.operation is none
    :outlives(operation) => {
      pattern == :arena
        and belongs_to(block, operation, operations)
        and operation.ended_at != unseen
        and block.freed_at >= operation.ended_at
    }
    :unfinished(operation) => {
      pattern == :arena
        and belongs_to(block, operation, operations)
        and operation.ended_at == unseen
        and block.freed_at == unseen
    }
  }
}
