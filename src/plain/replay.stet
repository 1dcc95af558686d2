// Runs a trace's events through real allocators, and measures what they take. Every count of calls
// and of bytes in the plain version's results is made here.
//
// Each block is stamped at both ends when it's allocated, and the stamps are checked at its free.
// So an allocator that didn't suit its site would panic, rather than give wrong figures.
import ../results { Cost, Pattern, calls_per_buffer }
import ./allocators { Arena, Offset, Pool, Stack, footprint }
import ./buffer { Buffer, word_bytes }
import ../rules { Block }
import ./trace { BlockId, Site, Trace }

// An allocator to set up, and the sites that it serves. Only an arena may serve several, and a pool
// may serve just the blocks of one size.
pub data Assignment { pattern: Pattern, sites: List<Int>, size: Size? = none }

pub data Outcome {
  total: Cost,           // Every buffer is taken to be held for the whole run.
  on_heap: List<Cost>,   // For each site, what it still asked of the heap.
  buffers: List<Cost>,   // For each assignment.
  replaced: List<Cost>,  // For each assignment, what its blocks would have asked of the heap.
}

// Stands for the general-purpose heap. It's charged only the bytes that were asked for, as a trace
// doesn't say what the real one added.
type Meter { live_bytes: Int = 0, cost: Cost = Cost {} }

fn Meter.allocate(edit self, size: Size) {
  @live_bytes += size
  @cost.heap_calls += 1
  @cost.peak_bytes = max(@cost.peak_bytes, @live_bytes)
}

fn Meter.free(edit self, size: Size) {
  @live_bytes -= size
  @cost.heap_calls += 1
}

type Policy = stack(Stack) | pool(Pool) | arena(Arena)
type Allocator { policy: Policy, memory: Buffer = Buffer.new(), replaced: Meter = Meter {} }

fn Allocator.new(assignment: Assignment, sites: [Site]) -> Allocator {
  policy: Policy = match assignment.pattern {
    :stack => :stack(Stack.new())
    :pool => :pool(Pool.new(assignment.size else sites[assignment.sites[0]].blocks[0].size))
    :arena => :arena(Arena.new())
  }

  Allocator { policy }
}

fn Allocator.cost(self) -> Cost {
  peak_bytes = match @policy {
    :stack(stack) => stack.reserved
    :pool(pool) => pool.reserved
    :arena(arena) => arena.reserved()
  }

  Cost { heap_calls: calls_per_buffer, peak_bytes }
}

// A line allocates at most one block, so no two blocks have the same stamp.
fn stamp(block: Block) -> u64 { u64(block.allocated_at) }

fn last_word(block: Block, address: Offset) -> Int { address + footprint(block.size) - word_bytes }

type SiteState {
  allocators: Map<Size?, Int> = Map(),  // By their assignments' sizes.
  addresses: List<Offset>,
  heap: Meter = Meter {},
}

fn SiteState.allocator_for(self, block: Block) -> Int? {
  @allocators.get(block.size) else @allocators.get(none)
}

// Says that an arena has blocks to release when an operation ends.
type Lease { operation: u32, allocator: Int }

type Replay {
  sites: List<SiteState>,
  allocators: List<Allocator>,
  leases: List<Lease> = [],  // The innermost operation's come last.
  heap: Meter = Meter {},
}

fn Replay.allocate(edit self, id: BlockId, block: Block) {
  edit site = @sites[id.site]
  number = site.allocator_for(block) else {
    site.heap.allocate(block.size)
    @heap.allocate(block.size)
    return
  }

  edit allocator = @allocators[number]
  address = match edit allocator.policy {
    :stack(stack) => stack.allocate(block.size)
    :pool(pool) => pool.allocate(allocator.memory, block.size)
    :arena(arena) => {
      operation = block.operation else panic("an arena's block has an operation")
      if not arena.is_serving(operation) { @leases.push(Lease { operation, allocator: number }) }
      arena.allocate(operation, block.size)
    }
  }

  allocator.memory.store(address, stamp(block))
  allocator.memory.store(last_word(block, address), stamp(block))
  allocator.replaced.allocate(block.size)
  site.addresses[id.index] = address
}

fn Replay.free(edit self, id: BlockId, block: Block) {
  edit site = @sites[id.site]
  number = site.allocator_for(block) else {
    site.heap.free(block.size)
    @heap.free(block.size)
    return
  }

  edit allocator = @allocators[number]
  address = site.addresses[id.index]
  if allocator.memory.load(address) != stamp(block)
      or allocator.memory.load(last_word(block, address)) != stamp(block) {
    panic("a live block was overwritten")
  }

  allocator.replaced.free(block.size)
  match edit allocator.policy {
    :stack(stack) => stack.free(address, block.size)
    :pool(pool) => pool.free(edit allocator.memory, address)
    :arena(arena) => if not arena.holds(address) { panic("a live block was released") }
  }
}

fn Replay.end(edit self, operation: u32) {
  while @leases.last() is some(lease) and lease.operation == operation {
    if edit @allocators[lease.allocator].policy is :arena(arena) { arena.release(operation) }
    _ = @leases.pop()
  }
}

// Each site has to fit the pattern that it's assigned. A block with no assignment stays on the
// heap.
pub fn run(trace: Trace, assignments: [Assignment]) -> Outcome {
  var replay = Replay {
    sites: trace.sites.map(site => SiteState { addresses: List.filled(site.blocks.size, 0) }),
    allocators: assignments.map(assignment => Allocator.new(assignment, trace.sites)),
  }

  for number, assignment in assignments {
    for site in assignment.sites { replay.sites[site].allocators[assignment.size] = number }
  }

  for event in trace.events {
    match event {
      :allocate(id) => replay.allocate(id, trace.block(id))
      :free(id) => replay.free(id, trace.block(id))
      :end(operation) => replay.end(operation)
    }
  }

  buffers = replay.allocators.map(allocator => allocator.cost())
  total = Cost {
    heap_calls: replay.heap.cost.heap_calls + buffers.sum(cost => cost.heap_calls),
    peak_bytes: replay.heap.cost.peak_bytes + buffers.sum(cost => cost.peak_bytes),
  }

  replaced = replay.allocators.map(allocator => allocator.replaced.cost)
  Outcome { total, on_heap: replay.sites.map(site => site.heap.cost), buffers, replaced }
}
