// Judges a call site as its events come, and replays it in all the allocators that it has fitted so
// far. It keeps only the blocks that are live.
import ./allocators { Meter, Pool }
import ./arena_trial { ArenaTrial }
import ./chains { Chain, LiveBlock, agree_on, differ_only_in, holds, no_block }
import ./events { Event, events_ahead }
import ./owners { Owners, are_same_until }
import ./past { Past, are_over_by, block_of, is_freeable, operation_index, owner_of }
import ./results { Cost, Finding, Line, MaxExamples, Operation, Pattern, Trial, fits_in, unseen }
import ./rules { is_right, sums_up }
import ./sizes { Sizes }
import ./stack_trial { StackTrial, knows_newer }

pub type Site {
  blocks: Int = 0,
  heap_calls: Int = 0,
  heap: Meter = Meter.new(),
  pub readonly chain: Chain,
  pub readonly moment: Int = 0,  // That of the latest event.
  is_uniform: Bool = true,
  stack: StackTrial = StackTrial.new(),
  pool: Pool,
  arena: ArenaTrial = ArenaTrial.new(),
  sizes: Sizes,
  max_examples: MaxExamples,
  pub readonly past: ProofOnly<Past> = proof_only(Past.new()),
}

pub fn Site.new(number: u32, first_size: Size, max_examples: MaxExamples) -> Site {
  Site {
    chain: Chain { site: number },
    pool: Pool.new(first_size),
    sizes: Sizes.new(first_size, max_examples),
    max_examples,
  }
}

// The site's live blocks in the list are those of its past that haven't been freed.
pub spec fn has_live_blocks(blocks: [LiveBlock], site: Int, past: Past) -> Bool {
  opaque
  (every index, block in past.blocks {
    number = past.numbers[index]
    if block.freed_at == unseen {
      holds(blocks, site, number)
        and blocks[number].allocated_at == block.allocated_at
        and operation_index(blocks[number].operation) == block.operation
        and every later in index + 1..past.numbers.size { past.numbers[later] != number }
    }
  })
    and every number in 1..blocks.size {
      if holds(blocks, site, number) {
        any index, block in past.blocks {
          block.freed_at == unseen and past.numbers[index] == number
        }
      }
    }
}

// Each trial has had all of the site's blocks.
pub spec fn Site.is_judged(self) -> Bool {
  @blocks == @past.blocks.size
    and @stack.blocks == @past.blocks
    and @arena.blocks == @past.blocks
    and @sizes.are_of(@past.blocks)
    and (not @is_uniform or every block in @past.blocks { block.size == @sizes.first })
}

// The arena's spoilers are the blocks that were freed too late, and those of the live ones whose
// numbers are below `counted`. Until it has one, it knows which operations release it.
pub spec fn Site.has_counted(self, owners: Owners, counted: Int) -> Bool {
  @arena.has_names(owners)
    and @arena.is_spoiler.size == @past.blocks.size
    and every index, block in @past.blocks {
      if block.freed_at == unseen {
        @arena.is_spoiler[index] == (@past.numbers[index] < counted)
      } else {
        owner_of(block) < owners.limit()
          and @arena.is_spoiler[index] == (block.freed_at >= owners.ends.of(owner_of(block)))
      }
    }
}

pub spec fn Site.is_up_to_date(self, blocks: [LiveBlock], owners: Owners) -> Bool {
  opaque
  @chain.is_whole(blocks)
    and has_live_blocks(blocks, @chain.site, @past)
    and are_over_by(@past.blocks, @moment)
    and @is_judged()
    and @has_counted(owners, 0)
}

inline fn Site.allocate(edit self, event: Event, line: Line, owners: Owners) -> LiveBlock {
  proved require @is_judged() and event.signed_size >= 0 and are_over_by(@past.blocks, 2 * line)
  proved require @has_counted(owners, 0)
  claim @is_judged() and @has_counted(owners, 0)
  claim @past == (old @past).with_block(event.block, block_of(event, line))

  size = Size(event.signed_size)
  var block = LiveBlock { allocated_at: line, site: @chain.site, operation: event.owner }
  @blocks += 1
  @heap.allocate(size)
  @sizes.add(size, line)
  @stack.allocate(size, event.block, proof_only(block_of(event, line)))
  if size != @sizes.first {
    @is_uniform = false
  } else if @is_uniform {
    block.pool_slot = @pool.allocate(size, event.block)
  }

  block.arena_place =
    @arena.allocate(size, event.block, block, owners, proof_only(block_of(event, line)))
  @past = proof_only(@past.with_block(event.block, block_of(event, line)))
  block
}

inline fn Site.free(
  edit self,
  block: LiveBlock,
  number: u32,
  size: Size,
  line: Line,
  blocks: [LiveBlock],
  owners: Owners,
) {
  proved require @is_judged() and knows_newer(block, blocks, @past.blocks)
  proved require @has_counted(owners, 0) and line >= owners.lines_before
  proved require @past.index_of(number) is some(index)
    and is_freeable(@past.blocks, index, line)
    and @arena.awaits(block, index)
  claim @is_judged() and @has_counted(owners, 0) and @past == (old @past).with_free(number, line)

  index: ProofOnly<Int> = proof_only(@past.index_of(number) else 0)
  @heap.free(size)
  @stack.free(block, number, line, blocks, @max_examples, index)
  if @is_uniform { @pool.free(block.pool_slot, number) }
  @arena.free(block, number, line, owners, @max_examples, index)
  @past = proof_only(@past.with_free(number, line))
}

inline fn Site.move_to(edit self, moment: Int) {
  if moment <= @moment { panic("a site's events come in order") }
  @moment = moment
}

inline fn Site.add_free(edit self, event: Event, edit blocks: [LiveBlock], owners: Owners) {
  proved require @is_up_to_date(blocks, owners) and event.signed_size < 0
  claim @is_up_to_date(blocks, owners) and @chain.site == old @chain.site
  claim @past == (old @past).with_event(event, owners.lines_before)
  claim differ_only_in(@chain.site, old blocks, blocks)

  (number, line) = (event.block, owners.lines_before + event.line)
  @move_to(2 * line)
  if number == no_block
      or blocks[number].allocated_at == unseen
      or blocks[number].site != @chain.site {
    panic("a freed block is live, and is its site's")
  }

  block = @chain.unlink(number, edit blocks)
  @free(block, number, ~event.signed_size, line, blocks, owners)
}

// Most blocks are freed before their site's next one is allocated, and needn't be kept. Returns
// true if `next` is such a free, and has been taken too.
inline fn Site.add_block(
  edit self,
  event: Event,
  next: Event,
  has_next: Bool,
  edit blocks: [LiveBlock],
  owners: Owners,
) -> Bool {
  proved require @is_up_to_date(blocks, owners) and event.signed_size >= 0
  claim @is_up_to_date(blocks, owners) and @chain.site == old @chain.site
  claim if result {
    has_next
      and @past
        == (old @past).with_event(event, owners.lines_before).with_event(next, owners.lines_before)
  } else {
    @past == (old @past).with_event(event, owners.lines_before)
  }

  claim differ_only_in(@chain.site, old blocks, blocks)

  (number, line) = (event.block, owners.lines_before + event.line)
  @move_to(2 * line + 1)
  if number == no_block or blocks[number].allocated_at != unseen {
    panic("a new block's number isn't in use")
  }

  block = @allocate(event, line, owners)
  if not has_next or next.block != number or next.signed_size >= 0 {
    @chain.link(number, block, edit blocks)
    return false
  }

  @move_to(2 * (owners.lines_before + next.line))
  @free(block, number, event.signed_size, owners.lines_before + next.line, blocks, owners)
  true
}

// Takes the group's events. The list has `events_ahead` more after any group's.
pub inline fn Site.add(
  edit self,
  events: [Event],
  count: Size,
  edit blocks: [LiveBlock],
  owners: Owners,
) {
  require events.size == count + events_ahead
  proved require @is_up_to_date(blocks, owners)
  claim @is_up_to_date(blocks, owners) and @chain.site == old @chain.site
  claim @past == (old @past).after(events[..count], owners.lines_before)
  claim @moment <= 2 * owners.lines + 1
  claim differ_only_in(@chain.site, old blocks, blocks)

  @heap_calls += count
  var at: Size = 0
  while at < count {
    // The site is judged as if the trace had stopped here.
    invariant @is_up_to_date(blocks, owners)
    invariant @past == (old @past).after(events[..at], owners.lines_before)

    blocks.prefetch(events[at + events_ahead].block)
    (event, next) = (events[at], events[at + 1])
    at += 1
    if event.signed_size < 0 {
      @add_free(event, edit blocks, owners)
    } else if @add_block(event, next, at < count, edit blocks, owners) {
      at += 1
    }
  }

  if @moment > 2 * owners.lines + 1 { panic("an event is on one of its run's lines") }
}

// Takes the first pattern that fits and saves work. They all save the same number of calls, and a
// later one never needs less memory.
fn choose(trials: [Trial; 3], on_heap: Cost) -> Pattern? {
  claim if result is some(pattern) { trials[Int(pattern)] is :fits(_) }

  for pattern in Pattern.all {
    if trials[Int(pattern)] is :fits(cost) and cost.heap_calls < on_heap.heap_calls {
      return pattern
    }
  }

  none
}

pub spec fn Site.is_settled(self, operations: [Operation]) -> Bool { @arena.is_settled(operations) }

pub fn Site.finding(self, label: Str, operations: [Operation]) -> Finding {
  proved require @is_judged()
  claim result.label == label and not result.is_ignored and sums_up(result, @past.blocks)
  claim if result.proposal is some(pattern) { result.trials[Int(pattern)] is :fits(_) }
  claim is_right(result.trials[0], :stack, @past.blocks, operations)
  claim is_right(result.trials[1], :pool, @past.blocks, operations)
  claim if @is_settled(operations) { is_right(result.trials[2], :arena, @past.blocks, operations) }

  stack = @stack.verdict(@max_examples)
  pool = if @is_uniform {
    fits_in(@pool.reserved())
  } else {
    (copy @sizes).rejection(@blocks, proof_only(@past.blocks))
      else panic("a site with two sizes has an odd one")
  }

  arena = @arena.verdict(@max_examples, operations)
  on_heap = Cost { heap_calls: @heap_calls, peak_bytes: @heap.peak_bytes }
  trials = [stack, pool, arena]
  proposal = choose(trials, on_heap)
  Finding {
    label,
    blocks: @blocks,
    never_freed: 2 * @blocks - @heap_calls,
    first_size: @sizes.first,
    on_heap,
    trials,
    released_by: @arena.released_by(),
    proposal,
  }
}

// Counts a block that was never freed. They come in the order of their numbers.
pub inline fn Site.count_leak(
  edit self,
  block: LiveBlock,
  number: u32,
  blocks: [LiveBlock],
  owners: Owners,
) {
  proved require @is_judged() and @has_counted(owners, number)
  proved require has_live_blocks(blocks, @chain.site, @past) and holds(blocks, @chain.site, number)
  proved require block == blocks[number]
  claim @is_judged() and @has_counted(owners, number + 1) and @past == old @past

  @arena.add_spoiler(block, unseen, @max_examples, proof_only(@past.index_of(number) else 0))
}

pub proof fn stays_up_to_date(site: Site, before: [LiveBlock], after: [LiveBlock], owners: Owners) {
  require site.is_up_to_date(before, owners), agree_on(site.chain.site, before, after)
  claim site.is_up_to_date(after, owners)
}

// An operation that ends later doesn't change whether a block was freed in time.
pub proof fn ignores_later_ends(site: Site, blocks: [LiveBlock], before: Owners, after: Owners) {
  require site.is_up_to_date(blocks, before), site.moment <= 2 * before.lines + 1
  require are_same_until(before.lines, before.ends, after.ends, before.limit())
  require after.limit() >= before.limit()
  claim site.is_up_to_date(blocks, after)
}
