// The allocators that a trace is replayed in: a stack, a fixed pool and an arena, and a meter that
// stands for the heap.
//
// Each hands out the addresses of one buffer, from 0, and its `reserved` is how large that has had
// to be. Each is proved to keep the blocks that it holds apart, and inside that buffer.
//
// Each also keeps a stamp for each block, and checks it when the block is freed. So an allocator
// that didn't suit its site would panic, rather than give wrong figures. The caller chooses the
// stamps, and the check needs those of live blocks to differ. A site's trials use the block's
// number, and the splits use its index at its site. The history never frees a single block, so it
// gives them all the same one.

// Blocks are aligned as malloc aligns them on a 64-bit system.
const alignment = 16

pub type Offset = Int where it >= 0

// The room that a block takes. Even an empty one needs an address of its own.
pub inline fn footprint(size: Size) -> Offset {
  claim result >= size and result >= 16 and result % 16 == 0
  claim size == 0 or result < size + 16

  (max(size, 1) + alignment - 1) & ~(alignment - 1)
}

// The heap is charged only the bytes that were asked for, as a trace doesn't say what it added.
pub type Meter { live_bytes: Int = 0, pub readonly peak_bytes: Int = 0 }

pub fn Meter.new() -> Meter { Meter {} }

pub inline fn Meter.change(edit self, bytes: Int) {
  @live_bytes += bytes
  @peak_bytes = max(@peak_bytes, @live_bytes)
}

pub inline fn Meter.allocate(edit self, size: Size) { @change(size) }

pub inline fn Meter.free(edit self, size: Size) { @live_bytes -= size }

// Takes in a meter that began at 0 where this one left off.
pub fn Meter.follow_with(edit self, later: Meter) {
  @peak_bytes = max(@peak_bytes, @live_bytes + later.peak_bytes)
  @live_bytes += later.live_bytes
}

// The bytes that a block was given.
pub spec data Room { address: Int, size: Int, stamp: u32 }

pub spec fn Room.end(self) -> Int { @address + max(@size, 1) }

// No two of the rooms share a byte, and all of them are aligned and lie below `top`.
pub spec fn are_apart(rooms: [Room], top: Int) -> Bool {
  every at, room in rooms {
    room.address >= 0
      and room.address % 16 == 0
      and room.end() <= top
      and every below in 0..at { rooms[below].end() <= room.address }
  }
}

data Frame { address: Offset, stamp: u32 }

pub type Stack {
  top: Offset = 0,
  pub readonly reserved: Offset = 0,
  frames: List<Frame> = [],
  pub readonly rooms: ProofOnly<List<Room>> = proof_only([]),
}
  claim are_apart(@rooms, @top) and @top <= @reserved and @top % 16 == 0
  claim @frames.size == @rooms.size and every at, room in @rooms {
    @frames[at].address == room.address and @frames[at].stamp == room.stamp
  }

pub fn Stack.new() -> Stack { Stack {} }

pub inline fn Stack.allocate(edit self, size: Size, stamp: u32) -> Offset {
  // The block lies above all that's in use, and inside the buffer.
  claim result >= old @top and result + size <= @top and @top > result
  claim @rooms == old @rooms + [Room { address: result, size, stamp }]

  address = @top
  @frames.push(Frame { address, stamp })
  @top += footprint(size)
  @reserved = max(@reserved, @top)
  @rooms = proof_only(@rooms + [Room { address, size, stamp }])
  address
}

pub inline fn Stack.free(edit self, stamp: u32) {
  // Only this block loses its room.
  claim (old @rooms).last() is some(room) and room.stamp == stamp and old @rooms == @rooms + [room]

  frame = @frames.pop() else panic("a stack's block was freed twice")
  if frame.stamp != stamp or frame.address > @top { panic("a stack's freed block wasn't its top") }
  @top = frame.address
  @rooms = proof_only(@rooms[..@rooms.size - 1])
}

// A slot in use holds its block's stamp. A free one holds the index of the next with its bits
// flipped, so that it can't be taken for a stamp. The last of those holds `end_of_list`.
pub type Pool {
  block_size: Size,
  slots: List<Int> = [],
  first_free: Int = end_of_list,
  free_slots: ProofOnly<List<Int>> = proof_only([]),  // The first comes last.
}
  claim @slots.size <= end_of_list and @first_free == (@free_slots.last() else end_of_list)
  claim every at, slot in @free_slots {
    0 <= slot < @slots.size
      and @slots[slot] == ~(if at == 0 { end_of_list } else { @free_slots[at - 1] })
      and every other in 0..at { @free_slots[other] != slot }
  }
  claim every slot, held in @slots { held >= 0 or @free_slots.has(slot) }

const end_of_list = (1 << 32) - 1

pub fn Pool.new(block_size: Size) -> Pool { Pool { block_size } }

pub fn Pool.reserved(self) -> Offset {
  // Each slot's block ends by the start of the next slot, and inside the buffer.
  spec step = footprint(@block_size)
  claim every slot in 0..@slots.size {
    slot * step + max(@block_size, 1) <= (slot + 1) * step <= result
  }

  @slots.size * footprint(@block_size)
}

// The stamp of the block that has this slot.
pub spec fn Pool.holder(self, slot: Int) -> Int? {
  if @slots.get(slot) is some(held) and held >= 0 { held } else { none }
}

// Returns the index of the block's slot.
pub inline fn Pool.allocate(edit self, size: Size, stamp: u32) -> u32 {
  require size == @block_size

  // The block gets a slot that no other has, and the pool only grows when it's full.
  claim (old self).holder(result) is none and @holder(result) == stamp
  claim every other: Int {
    other == result or @holder(other) == (old self).holder(other)
  }

  claim @slots.size == old @slots.size
    or (@slots.size == old @slots.size + 1
      and every slot in 0..@slots.size { @holder(slot) is not none })

  slot = @first_free
  if slot < @slots.size {
    @first_free = ~replace(edit @slots[slot], stamp)
    @free_slots = proof_only(@free_slots[..@free_slots.size - 1])
    return u32(slot)
  }

  @slots.push(stamp)
  u32(@slots.size) - 1
}

pub inline fn Pool.free(edit self, slot: u32, stamp: u32) {
  // Only this block loses its slot.
  claim (old self).holder(slot) == stamp and @holder(slot) is none
  claim every other: Int { other == slot or @holder(other) == (old self).holder(other) }

  if replace(edit @slots[slot], ~@first_free) != stamp { panic("a live block was overwritten") }
  @first_free = slot
  @free_slots = proof_only(@free_slots + [Int(slot)])
}

// Where an operation's blocks begin.
data Scope { operation: u32, blocks_below: u32, start: Offset }

// Operations nest, so an inner one's blocks lie above those of the ones around it. `scope` is the
// innermost's.
pub type Arena {
  top: Offset = 0,
  pub readonly reserved: Offset = 0,
  stamps: List<u32> = [],
  scope: Scope = Scope { operation: 0, blocks_below: 0, start: 0 },
  outer_scopes: List<Scope> = [],
  pub readonly rooms: ProofOnly<List<Room>> = proof_only([]),
}
  claim are_apart(@rooms, @top) and @top <= @reserved and @top % 16 == 0
  claim @stamps.size == @rooms.size and every at, room in @rooms { @stamps[at] == room.stamp }
  claim @scope.divides(@rooms) and @scope.start <= @top
  claim every at, outer in @outer_scopes {
    outer.divides(@rooms)
      and outer.is_below(@scope)
      and every below in 0..at { @outer_scopes[below].is_below(outer) }
  }

// The blocks that are below it by their count are below it by their addresses too.
spec fn Scope.divides(self, rooms: [Room]) -> Bool {
  @start % 16 == 0
    and @blocks_below <= rooms.size
    and every at in 0..@blocks_below { rooms[at].end() <= @start }
}

spec fn Scope.is_below(self, inner: Scope) -> Bool {
  @start <= inner.start and @blocks_below <= inner.blocks_below
}

pub fn Arena.new() -> Arena { Arena {} }

// The innermost operation that it has blocks for, or 0.
pub inline fn Arena.operation(self) -> u32 { @scope.operation }

// Gives the blocks that come next to an operation inside the current one.
pub inline fn Arena.enter(edit self, operation: u32) {
  claim @rooms == old @rooms and @scope.blocks_below == @rooms.size

  @outer_scopes.push(@scope)
  @scope = Scope { operation, blocks_below: u32(@stamps.size), start: @top }
}

// Frees all of the current operation's blocks at once, and goes back to the one around it.
pub inline fn Arena.release(edit self) {
  claim @rooms == (old @rooms)[..old @scope.blocks_below]

  @top = @scope.start
  @stamps.truncate(@scope.blocks_below)
  @rooms = proof_only(@rooms[..@scope.blocks_below])
  @scope = @outer_scopes.pop() else panic("an arena released more operations than it served")
}

pub inline fn Arena.is_outermost(self) -> Bool { @outer_scopes.is_empty() }

// Frees all of the outermost operation's blocks at once, and gives the arena to another.
pub inline fn Arena.start_over(edit self, operation: u32) {
  require @outer_scopes.is_empty()
  claim @rooms.is_empty()

  (@top, @scope) = (0, Scope { operation, blocks_below: 0, start: 0 })
  @stamps.clear()
  @rooms = proof_only([])
}

// Returns how many blocks lie below the new one.
pub inline fn Arena.allocate(edit self, size: Size, stamp: u32) -> u32 {
  claim result == (old @rooms).size
  claim @rooms == old @rooms + [Room { address: old @top, size, stamp }]

  @rooms = proof_only(@rooms + [Room { address: @top, size, stamp }])
  @top += footprint(size)
  @reserved = max(@reserved, @top)
  @stamps.push(stamp)
  u32(@stamps.size - 1)
}

// The room isn't used again until its operation ends, so this only checks that the block has it.
pub inline fn Arena.free(self, place: u32, stamp: u32) {
  claim @rooms.get(place) is some(room) and room.stamp == stamp

  if @stamps.get(place) != stamp { panic("a live block was released") }
}
