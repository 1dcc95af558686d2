// A stack, a fixed pool and an arena. Each hands out the addresses of one buffer, from 0, and its
// `reserved` is how large that buffer has had to be.
import ./buffer { Buffer }

// Blocks are aligned as malloc aligns them on a 64-bit system.
const alignment = 16

pub type Offset = Int where it >= 0

// The room that a block takes. Even an empty one needs an address of its own.
pub fn footprint(size: Size) -> Int {
  claim result >= size and result >= 16 and result % 16 == 0
  claim size == 0 or result < size + 16

  max(size, 1).round_up(alignment)
}

pub type Stack { top: Offset = 0, pub readonly reserved: Offset = 0 }
  claim @top <= @reserved

pub fn Stack.new() -> Stack { Stack {} }

pub fn Stack.allocate(edit self, size: Size) -> Offset {
  // The block lies above all that's in use, and inside the buffer.
  claim result >= old @top and result + size <= @top and @top > result

  address = @top
  @top += footprint(size)
  @reserved = max(@reserved, @top)
  address
}

pub fn Stack.free(edit self, address: Offset, size: Size) {
  require address + footprint(size) == @top

  @rewind(address)
}

fn Stack.rewind(edit self, address: Offset) {
  require address <= @top

  @top = address
}

// Each free slot holds the address of the next, and the last one holds `end_of_list`.
pub type Pool { block_size: Size, first_free: Offset? = none, pub readonly reserved: Offset = 0 }

const end_of_list = u64.max_value()

pub fn Pool.new(block_size: Size) -> Pool { Pool { block_size } }

pub fn Pool.allocate(edit self, memory: Buffer, size: Size) -> Offset {
  require size == @block_size

  if @first_free is some(address) {
    link = memory.load(address)
    @first_free = if link == end_of_list { none } else { Int(link) }
    return address
  }

  address = @reserved
  @reserved += footprint(size)
  address
}

pub fn Pool.free(edit self, edit memory: Buffer, address: Offset) {
  memory.store(address, if @first_free is some(next) { u64(next) } else { end_of_list })
  @first_free = address
}

// Where an open operation's blocks begin.
type Scope { operation: u32, start: Offset }

// Operations nest, so an inner one's blocks lie above those of the ones around it.
pub type Arena { stack: Stack = Stack {}, scopes: List<Scope> = [] }

pub fn Arena.new() -> Arena { Arena {} }

pub fn Arena.reserved(self) -> Offset { @stack.reserved }

pub fn Arena.is_serving(self, operation: u32) -> Bool { @scopes.last()?.operation == operation }

pub fn Arena.allocate(edit self, operation: u32, size: Size) -> Offset {
  if not @is_serving(operation) { @scopes.push(Scope { operation, start: @stack.top }) }
  @stack.allocate(size)
}

// Frees all of the operation's blocks at once.
pub fn Arena.release(edit self, operation: u32) {
  require @is_serving(operation)

  scope = @scopes.pop() else panic("an arena that serves an operation has its scope")
  @stack.rewind(scope.start)
}

pub fn Arena.holds(self, address: Offset) -> Bool { address < @stack.top }
