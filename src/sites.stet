// Judges call sites as their events come, and replays each in all the allocators that it has fitted
// so far. It keeps only the blocks that are live.
import ./allocators { Arena, Meter, Pool, Stack }
import ./events { Event, Run, no_operation }
import ./matcher { Outline }
import ./results {
  Cost, Example, Finding, Line, MaxExamples, Offense, Operation, Pattern, Trial, calls_per_buffer,
  unseen,
}
import ./sizes { Sizes }
import ./spoilers { Spoiler, Spoilers }

// Blocks are numbered from 1. Links to none lead to block 0, which saves testing for them.
const no_block: u32 = 0

// A live block. Those of a site are linked in the order that they were allocated.
data Block {
  allocated_at: Line = unseen,  // It's unseen while no block has this number.
  site: u32 = 0,
  older: u32 = no_block,
  newer: u32 = no_block,
  operation: u32 = no_operation,
  pool_slot: u32 = 0,
  arena_place: u32 = 0,
}

// An operation that may own blocks. A number that no such operation has looks long ended.
data Owner { ended_at: Line = 0, name: u32 = 0 }

// The operations from number `first` on. All of those before it ended before the current run.
type Owners { first: Int = 0, recent: List<Owner> = [] }

inline fn Owners.is_open(self, operation: u32, line: Line) -> Bool {
  @recent.get(operation - @first) is some(owner) and line < owner.ended_at
}

fn Owners.add(edit self, run: Run) {
  ended = @recent.find_where(owner => owner.ended_at == unseen) else @recent.size
  @recent.remove_range(0, ended)
  @first += ended
  for mark in run.marks {
    if mark.is_end {
      @recent[mark.operation - @first].ended_at = run.lines_before + mark.line
    } else {
      @recent.grow_to(mark.operation - @first, Owner {})
      @recent.push(Owner { ended_at: unseen, name: mark.name })
    }
  }
}

// Names in the order that they came. The mask has a bit for each of them that's below 64.
type Names { mask: u64 = 0, all: Set<u32> = Set() }

inline fn Names.add(edit self, name: u32) {
  bit = if name < 64 { u64(1) << name } else { 0 }
  if @mask & bit != 0 { return }
  @mask |= bit
  @all.add(name)
}

type Site {
  blocks: Int = 0,
  heap_calls: Int = 0,
  heap: Meter = Meter.new(),
  newest: u32 = no_block,
  is_uniform: Bool = true,
  stack_spoilers: Spoilers = Spoilers.new(),
  arena_spoilers: Spoilers = Spoilers.new(),
  stack: Stack = Stack.new(),
  pool: Pool,
  arena: Arena = Arena.new(),
  released_by: Names = Names {},
  sizes: Sizes,
}

inline fn Site.allocate_in_arena(
  edit self,
  event: Event,
  size: Size,
  line: Line,
  owners: Owners,
) -> u32 {
  // An operation's blocks are released when the site next needs the arena, as no one can tell.
  while @arena.operation() != event.owner {
    if @arena.operation() == no_operation or owners.is_open(@arena.operation(), line) {
      @arena.enter(event.owner)
      @released_by.add(owners.recent[event.owner - owners.first].name)
      break
    }

    @arena.release()
  }

  @arena.allocate(size, event.block)
}

inline fn Site.allocate(
  edit self,
  event: Event,
  size: Size,
  line: Line,
  edit blocks: [Block],
  owners: Owners,
  max_examples: MaxExamples,
) {
  @blocks += 1
  @heap.allocate(size)
  @sizes.add(size, line, max_examples)
  blocks[@newest].newer = event.block
  edit block = blocks[event.block]
  block = Block { allocated_at: line, site: event.site, older: @newest, operation: event.owner }
  @newest = event.block

  if @stack_spoilers.count == 0 { _ = @stack.allocate(size, event.block) }
  if size != @sizes.first {
    @is_uniform = false
  } else if @is_uniform {
    block.pool_slot = @pool.allocate(size, event.block)
  }

  if @arena_spoilers.count == 0 and event.owner != no_operation {
    block.arena_place = @allocate_in_arena(event, size, line, owners)
  }
}

fn Site.keep_stack_spoiler(
  edit self,
  block: Block,
  newer: Block,
  freed_at: Line,
  max_examples: MaxExamples,
) {
  @stack = Stack.new()
  @stack_spoilers.keep(
    Spoiler { allocated_at: block.allocated_at, freed_at, cause: newer.allocated_at },
    max_examples,
  )
}

fn Site.add_arena_spoiler(edit self, block: Block, freed_at: Line, max_examples: MaxExamples) {
  if @arena_spoilers.count == 0 { (@arena, @released_by) = (Arena.new(), Names {}) }
  @arena_spoilers.count += 1
  if block.allocated_at < @arena_spoilers.wanted_before {
    @arena_spoilers.keep(
      Spoiler { allocated_at: block.allocated_at, freed_at, cause: block.operation },
      max_examples,
    )
  }
}

inline fn Site.free(
  edit self,
  event: Event,
  size: Size,
  line: Line,
  edit blocks: [Block],
  owners: Owners,
  max_examples: MaxExamples,
) {
  @heap.free(size)
  block = blocks[event.block]
  blocks[event.block].allocated_at = unseen
  blocks[block.older].newer = block.newer
  blocks[block.newer].older = block.older
  is_under = block.newer != no_block
  @newest = if is_under { @newest } else { block.older }

  @stack_spoilers.count += Int(is_under)
  if @stack_spoilers.count == 0 {
    @stack.free(event.block)
  } else if block.allocated_at < @stack_spoilers.wanted_before and is_under {
    @keep_stack_spoiler(block, blocks[block.newer], line, max_examples)
  }

  if @is_uniform { @pool.free(block.pool_slot, event.block) }
  if not owners.is_open(block.operation, line) {
    @add_arena_spoiler(block, line, max_examples)
  } else if @arena_spoilers.count == 0 {
    @arena.free(block.arena_place, event.block)
  }
}

// How many events ahead a block is fetched.
const lookahead = 12

// Sites are dealt out to this many shares, which can be judged at the same time.
pub const share_count = 2

// The sites whose numbers leave `share` when they're divided by the count of shares.
pub type Share {
  share: Int,
  max_examples: MaxExamples,
  sites: List<Site> = [],
  blocks: List<Block> = [],
  owners: Owners = Owners {},
}

pub fn Share.new(share: Int, max_examples: MaxExamples) -> Share { Share { share, max_examples } }

simd fn Site.add(
  edit self,
  events: [Event],
  start: u32,
  end: u32,
  lines_before: Line,
  edit blocks: [Block],
  owners: Owners,
  max_examples: MaxExamples,
) {
  @heap_calls += end - start
  for at in start..end {
    if events.get(at + lookahead) is some(later) { blocks.prefetch(later.block) }
    event = events[at]
    line = lines_before + event.line
    if event.signed_size >= 0 {
      @allocate(event, event.signed_size, line, edit blocks, owners, max_examples)
    } else {
      @free(event, ~event.signed_size, line, edit blocks, owners, max_examples)
    }
  }
}

// Takes the next run, once that has been sorted.
pub simd fn Share.add(edit self, run: Run) {
  @blocks.grow_to(run.block_limit, Block {})
  @owners.add(run)
  for group in run.groups {
    if group.site % share_count != @share { continue }
    if group.site / share_count == @sites.size {
      size = run.by_site[group.start].signed_size
      @sites.push(Site { pool: Pool.new(size), sizes: Sizes.new(size) })
    }

    @sites[group.site / share_count].add(
      run.by_site[..run.count],
      group.start,
      group.end,
      run.lines_before,
      edit @blocks,
      @owners,
      @max_examples,
    )
  }
}

fn stack_example(spoiler: Spoiler) -> Example {
  Example {
    allocated_at: spoiler.allocated_at,
    offense: :freed_early(spoiler.freed_at, spoiler.cause),
  }
}

fn arena_example(spoiler: Spoiler, operations: [Operation]) -> Example {
  offense: Offense = match operations.get(spoiler.cause - 1) {
    none => :no_operation
    some(operation) if operation.ended_at == unseen => :unfinished(operation)
    some(operation) => :outlives(operation, spoiler.freed_at)
  }

  Example { allocated_at: spoiler.allocated_at, offense }
}

fn fits(reserved: Int) -> Trial {
  :fits(Cost { heap_calls: calls_per_buffer, peak_bytes: reserved })
}

// Takes the first pattern that fits and saves work. They all save the same number of calls, and a
// later one never needs less memory.
fn choose(trials: [Trial; 3], on_heap: Cost) -> Pattern? {
  claim if result is some(pattern) { trials[Int(pattern)] is :fits(_) }

  for pattern in Pattern.all {
    if trials[Int(pattern)] is :fits(cost) and cost.heap_calls < on_heap.heap_calls {
      return pattern
    }
  }

  none
}

fn Site.finish(
  edit self,
  label: Str,
  operations: [Operation],
  max_examples: MaxExamples,
) -> Finding {
  stack: Trial = if @stack_spoilers.count == 0 {
    fits(@stack.reserved)
  } else {
    :rejected(
      @stack_spoilers.count,
      @stack_spoilers.oldest(max_examples).map(spoiler => stack_example(spoiler)),
    )
  }

  pool = if @is_uniform {
    fits(@pool.reserved())
  } else {
    @sizes.rejection(@blocks, max_examples) else panic("a site with two sizes has an odd one")
  }

  arena: Trial = if @arena_spoilers.count == 0 {
    fits(@arena.reserved)
  } else {
    :rejected(
      @arena_spoilers.count,
      @arena_spoilers.oldest(max_examples).map(spoiler => arena_example(spoiler, operations)),
    )
  }

  on_heap = Cost { heap_calls: @heap_calls, peak_bytes: @heap.peak_bytes }
  trials = [stack, pool, arena]
  proposal = choose(trials, on_heap)
  Finding {
    label,
    blocks: @blocks,
    never_freed: 2 * @blocks - @heap_calls,
    first_size: @sizes.first,
    on_heap,
    trials,
    released_by: @released_by.all.keys(),
    proposal,
  }
}

// Returns a finding for each of the share's sites, in order.
pub fn Share.finish(edit self, outline: Outline) -> List<Finding> {
  for block in @blocks.take() {
    if block.allocated_at == unseen { continue }
    @sites[block.site / share_count].add_arena_spoiler(block, unseen, @max_examples)
  }

  var findings = List<Finding>()
  for index, edit site in @sites {
    findings.push(
      site.finish(
        outline.site_labels[index * share_count + @share],
        outline.operations,
        @max_examples,
      )
    )
  }

  findings
}
