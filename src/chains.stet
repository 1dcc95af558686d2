// Links each site's live blocks in the order that they were allocated. The chains of many sites lie
// in one list, where a block is found by its number.
import ./events { no_operation }
import ./results { Line, unseen }

// Blocks are numbered from 1. Links to none lead to block 0, which saves testing for them.
pub const no_block: u32 = 0

pub data LiveBlock {
  allocated_at: Line = unseen,  // It's unseen while no block has this number.
  site: u32 = 0,
  older: u32 = no_block,
  newer: u32 = no_block,
  operation: u32 = no_operation,
  pool_slot: u32 = 0,
  arena_place: u32 = 0,
}

pub data Chain { site: u32, newest: u32 = no_block }

// Whether one of the site's live blocks has this number.
pub spec fn holds(blocks: [LiveBlock], site: Int, number: Int) -> Bool {
  0 < number < blocks.size and blocks[number].allocated_at != unseen and blocks[number].site == site
}

spec fn are_linked(blocks: [LiveBlock], site: Int, older: Int, newer: Int) -> Bool {
  holds(blocks, site, older)
    and holds(blocks, site, newer)
    and blocks[older].newer == newer
    and blocks[newer].older == older
    and blocks[older].allocated_at < blocks[newer].allocated_at
}

// The chain has all of its site's live blocks, in order.
pub spec fn Chain.is_whole(self, blocks: [LiveBlock]) -> Bool {
  opaque
  (@newest == no_block or holds(blocks, @site, @newest)) and every number, block in blocks {
    if holds(blocks, @site, number) {
      @newest != no_block
        and block.allocated_at <= blocks[@newest].allocated_at
        and (block.newer == no_block) == (number == @newest)
        and (block.newer == no_block or are_linked(blocks, @site, number, block.newer))
        and (block.older == no_block or are_linked(blocks, @site, block.older, number))
        and every other in 0..blocks.size {
          if other != number
              and holds(blocks, @site, other)
              and blocks[other].allocated_at <= block.allocated_at {
            block.older != no_block
              and blocks[other].allocated_at <= blocks[block.older].allocated_at
          }
        }
    }
  }
}

// The site has the same live blocks in both lists.
pub spec fn agree_on(site: Int, before: [LiveBlock], after: [LiveBlock]) -> Bool {
  every number in 1..max(before.size, after.size) {
    if holds(before, site, number) or holds(after, site, number) {
      number < min(before.size, after.size) and before[number] == after[number]
    }
  }
}

// Only this site's blocks have changed.
pub spec fn differ_only_in(site: Int, before: [LiveBlock], after: [LiveBlock]) -> Bool {
  before.size == after.size and every number in 1..after.size {
    before[number] == after[number]
      or (is_open_to(site, before[number]) and is_open_to(site, after[number]))
  }
}

spec fn is_open_to(site: Int, block: LiveBlock) -> Bool {
  block.allocated_at == unseen or block.site == site
}

// Apart from their links, the blocks with other numbers are as they were.
pub spec fn differ_only_at(changed: Int, before: [LiveBlock], after: [LiveBlock]) -> Bool {
  before.size == after.size and every number in 1..after.size {
    number == changed
      or (before[number].allocated_at == after[number].allocated_at
        and before[number].site == after[number].site
        and before[number].operation == after[number].operation)
  }
}

pub inline fn Chain.link(edit self, number: u32, block: LiveBlock, edit blocks: [LiveBlock]) {
  proved require @is_whole(blocks)
  proved require 0 < number < blocks.size and blocks[number].allocated_at == unseen
  proved require block.site == @site and block.allocated_at != unseen and block.newer == no_block
  proved require every other in 1..blocks.size {
    if holds(blocks, @site, other) { blocks[other].allocated_at < block.allocated_at }
  }

  claim @is_whole(blocks) and @site == old @site
  claim differ_only_in(@site, old blocks, blocks) and differ_only_at(number, old blocks, blocks)
  claim blocks[number] == LiveBlock { ..block, older: old @newest }

  blocks[@newest].newer = number
  blocks[number] = LiveBlock { ..block, older: @newest }
  @newest = number
}

pub inline fn Chain.unlink(edit self, number: u32, edit blocks: [LiveBlock]) -> LiveBlock {
  proved require @is_whole(blocks) and holds(blocks, @site, number)
  claim @is_whole(blocks) and @site == old @site
  claim differ_only_in(@site, old blocks, blocks) and differ_only_at(number, old blocks, blocks)
  claim result == (old blocks)[number] and blocks[number].allocated_at == unseen

  // It has a link to a newer block exactly if one is live.
  claim if result.newer == no_block {
    every other in 1..blocks.size {
      if holds(blocks, @site, other) { blocks[other].allocated_at <= result.allocated_at }
    }
  } else {
    holds(blocks, @site, result.newer) and blocks[result.newer].allocated_at > result.allocated_at
  }

  block = blocks[number]
  blocks[number].allocated_at = unseen
  blocks[block.older].newer = block.newer
  blocks[block.newer].older = block.older
  @newest = if block.newer == no_block { block.older } else { @newest }
  block
}
