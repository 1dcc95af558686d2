// The allocators that a trace is replayed in: a stack, a fixed pool and an arena, and a meter that
// stands for the heap.
//
// Each hands out the addresses of one buffer, from 0, and its `reserved` is how large that has had
// to be. Of the buffer's memory it keeps one word for each block, which is stamped with the block's
// number and checked when that's freed. So an allocator that didn't suit its site would panic,
// rather than give wrong figures.

// Blocks are aligned as malloc aligns them on a 64-bit system.
const alignment = 16

pub type Offset = Int where it >= 0

// The room that a block takes. Even an empty one needs an address of its own.
pub inline fn footprint(size: Size) -> Offset {
  claim result >= size and result >= 16 and result % 16 == 0
  claim size == 0 or result < size + 16

  (max(size, 1) + alignment - 1) & ~(alignment - 1)
}

// The heap is charged only the bytes that were asked for, as a trace doesn't say what it added.
pub type Meter { live_bytes: Int = 0, pub readonly peak_bytes: Int = 0 }

pub fn Meter.new() -> Meter { Meter {} }

pub inline fn Meter.change(edit self, bytes: Int) {
  @live_bytes += bytes
  @peak_bytes = max(@peak_bytes, @live_bytes)
}

pub inline fn Meter.allocate(edit self, size: Size) { @change(size) }

pub inline fn Meter.free(edit self, size: Size) { @live_bytes -= size }

// Takes in a meter that began at 0 where this one left off.
pub fn Meter.follow_with(edit self, later: Meter) {
  @peak_bytes = max(@peak_bytes, @live_bytes + later.peak_bytes)
  @live_bytes += later.live_bytes
}

data Frame { address: Offset, stamp: u32 }

pub type Stack { top: Offset = 0, pub readonly reserved: Offset = 0, frames: List<Frame> = [] }
  claim @top <= @reserved

pub fn Stack.new() -> Stack { Stack {} }

pub inline fn Stack.allocate(edit self, size: Size, stamp: u32) -> Offset {
  // The block lies above all that's in use, and inside the buffer.
  claim result >= old @top and result + size <= @top and @top > result

  address = @top
  @frames.push(Frame { address, stamp })
  @top += footprint(size)
  @reserved = max(@reserved, @top)
  address
}

pub inline fn Stack.free(edit self, stamp: u32) {
  frame = @frames.pop() else panic("a stack's block was freed twice")
  if frame.stamp != stamp or frame.address > @top { panic("a stack's freed block wasn't its top") }
  @top = frame.address
}

// A slot in use holds its block's stamp. A free one holds the index of the next, and the last of
// those holds `end_of_list`.
pub type Pool { block_size: Size, slots: List<u32> = [], first_free: u32 = end_of_list }

const end_of_list = u32.max_value()

pub fn Pool.new(block_size: Size) -> Pool { Pool { block_size } }

pub fn Pool.reserved(self) -> Offset { @slots.size * footprint(@block_size) }

// Returns the index of the block's slot.
pub inline fn Pool.allocate(edit self, size: Size, stamp: u32) -> u32 {
  require size == @block_size

  slot = @first_free
  if slot < @slots.size {
    @first_free = replace(edit @slots[slot], stamp)
    return slot
  }

  @slots.push(stamp)
  u32(@slots.size - 1)
}

pub inline fn Pool.free(edit self, slot: u32, stamp: u32) {
  if replace(edit @slots[slot], @first_free) != stamp { panic("a live block was overwritten") }
  @first_free = slot
}

// Where an operation's blocks begin.
data Scope { operation: u32, blocks_below: u32, start: Offset }

// Operations nest, so an inner one's blocks lie above those of the ones around it. `scope` is the
// innermost's.
pub type Arena {
  top: Offset = 0,
  pub readonly reserved: Offset = 0,
  stamps: List<u32> = [],
  scope: Scope = Scope { operation: 0, blocks_below: 0, start: 0 },
  outer_scopes: List<Scope> = [],
}

pub fn Arena.new() -> Arena { Arena {} }

// The innermost operation that it has blocks for, or 0.
pub inline fn Arena.operation(self) -> u32 { @scope.operation }

// Gives the blocks that come next to an operation inside the current one.
pub inline fn Arena.enter(edit self, operation: u32) {
  @outer_scopes.push(@scope)
  @scope = Scope { operation, blocks_below: u32(@stamps.size), start: @top }
}

// Frees all of the current operation's blocks at once, and goes back to the one around it.
pub inline fn Arena.release(edit self) {
  @top = @scope.start
  @stamps.truncate(@scope.blocks_below)
  @scope = @outer_scopes.pop() else panic("an arena released more operations than it served")
}

pub inline fn Arena.is_outermost(self) -> Bool { @outer_scopes.is_empty() }

// Frees all of the outermost operation's blocks at once, and gives the arena to another.
pub inline fn Arena.start_over(edit self, operation: u32) {
  require @outer_scopes.is_empty()

  (@top, @scope.operation) = (0, operation)
  @stamps.clear()
}

// Returns how many blocks lie below the new one.
pub inline fn Arena.allocate(edit self, size: Size, stamp: u32) -> u32 {
  @top += footprint(size)
  @reserved = max(@reserved, @top)
  @stamps.push(stamp)
  u32(@stamps.size - 1)
}

// The room isn't used again until its operation ends, so this only checks that the block has it.
pub inline fn Arena.free(self, place: u32, stamp: u32) {
  if @stamps.get(place) != stamp { panic("a live block was released") }
}
