// Judges call sites as their events come, and replays each in all the allocators that it has fitted
// so far. It keeps only the blocks that are live.
import ./allocators { Meter, Pool }
import ./arena_trial { ArenaTrial }
import ./chains { Chain, LiveBlock, agree_on, chain_stays_whole, differ_only_in, holds, no_block }
import ./events { Event, Group, Run, lookahead, share_count }
import ./matcher { Outline }
import ./owners { Owners, are_same_until }
import ./past { Ends, Past, are_over_by, block_of, is_freeable, operation_index, owner_of }
import ./results { Cost, Finding, Line, MaxExamples, Operation, Pattern, Trial, fits_in, unseen }
import ./rules { is_right }
import ./sizes { Sizes }
import ./stack_trial { StackTrial, knows_newer }

type Site {
  blocks: Int = 0,
  heap_calls: Int = 0,
  heap: Meter = Meter.new(),
  chain: Chain,
  moment: Int = 0,  // That of the latest event.
  is_uniform: Bool = true,
  stack: StackTrial = StackTrial.new(),
  pool: Pool,
  arena: ArenaTrial = ArenaTrial.new(),
  sizes: Sizes,
  max_examples: MaxExamples,
  past: ProofOnly<Past> = proof_only(Past.new()),
}

// The site's live blocks in the list are those of its past that haven't been freed.
spec fn has_live_blocks(blocks: [LiveBlock], site: Int, past: Past) -> Bool {
  opaque
  (every index, block in past.blocks {
    number = past.numbers[index]
    if block.freed_at == unseen {
      holds(blocks, site, number)
        and blocks[number].allocated_at == block.allocated_at
        and operation_index(blocks[number].operation) == block.operation
        and every later in index + 1..past.numbers.size { past.numbers[later] != number }
    }
  })
    and every number in 1..blocks.size {
      if holds(blocks, site, number) {
        any index, block in past.blocks {
          block.freed_at == unseen and past.numbers[index] == number
        }
      }
    }
}

// Each trial has had all of the site's blocks.
spec fn Site.is_judged(self) -> Bool {
  @blocks == @past.blocks.size
    and @stack.blocks == @past.blocks
    and @arena.blocks == @past.blocks
    and @sizes.are_of(@past.blocks)
    and (not @is_uniform or every block in @past.blocks { block.size == @sizes.first })
}

// The arena's spoilers are the blocks that were freed too late, and those of the live ones whose
// numbers are below `counted`.
spec fn Site.has_counted(self, owners: Owners, counted: Int) -> Bool {
  @arena.is_spoiler.size == @past.blocks.size and every index, block in @past.blocks {
    if block.freed_at == unseen {
      @arena.is_spoiler[index] == (@past.numbers[index] < counted)
    } else {
      owner_of(block) < owners.limit()
        and @arena.is_spoiler[index] == (block.freed_at >= owners.ends.of(owner_of(block)))
    }
  }
}

spec fn Site.is_up_to_date(self, blocks: [LiveBlock], owners: Owners) -> Bool {
  opaque
  @chain.is_whole(blocks)
    and has_live_blocks(blocks, @chain.site, @past)
    and are_over_by(@past.blocks, @moment)
    and @is_judged()
    and @has_counted(owners, 0)
}

inline fn Site.allocate(edit self, event: Event, line: Line, owners: Owners) -> LiveBlock {
  proved require @is_judged() and event.signed_size >= 0 and are_over_by(@past.blocks, 2 * line)
  proved require @has_counted(owners, 0)
  claim @is_judged() and @has_counted(owners, 0)
  claim @past == (old @past).with_block(event.block, block_of(event, line))

  size = Size(event.signed_size)
  var block = LiveBlock { allocated_at: line, site: @chain.site, operation: event.owner }
  @blocks += 1
  @heap.allocate(size)
  @sizes.add(size, line)
  @stack.allocate(size, event.block, proof_only(block_of(event, line)))
  if size != @sizes.first {
    @is_uniform = false
  } else if @is_uniform {
    block.pool_slot = @pool.allocate(size, event.block)
  }

  block.arena_place =
    @arena.allocate(size, event.block, block, owners, proof_only(block_of(event, line)))
  @past = proof_only(@past.with_block(event.block, block_of(event, line)))
  block
}

inline fn Site.free(
  edit self,
  block: LiveBlock,
  number: u32,
  size: Size,
  line: Line,
  blocks: [LiveBlock],
  owners: Owners,
) {
  proved require @is_judged() and knows_newer(block, blocks, @past.blocks)
  proved require @has_counted(owners, 0) and line >= owners.lines_before
  proved require @past.index_of(number) is some(index)
    and is_freeable(@past.blocks, index, line)
    and @arena.awaits(block, index)
  claim @is_judged() and @has_counted(owners, 0) and @past == (old @past).with_free(number, line)

  index: ProofOnly<Int> = proof_only(@past.index_of(number) else 0)
  @heap.free(size)
  @stack.free(block, number, line, blocks, @max_examples, index)
  if @is_uniform { @pool.free(block.pool_slot, number) }
  @arena.free(block, number, line, owners, @max_examples, index)
  @past = proof_only(@past.with_free(number, line))
}

inline fn Site.move_to(edit self, moment: Int) {
  if moment <= @moment { panic("a site's events come in order") }
  @moment = moment
}

inline fn Site.add_free(edit self, event: Event, edit blocks: [LiveBlock], owners: Owners) {
  proved require @is_up_to_date(blocks, owners) and event.signed_size < 0
  claim @is_up_to_date(blocks, owners) and @chain.site == old @chain.site
  claim @past == (old @past).with_event(event, owners.lines_before)
  claim differ_only_in(@chain.site, old blocks, blocks)

  (number, line) = (event.block, owners.lines_before + event.line)
  @move_to(2 * line)
  if number == no_block
      or blocks[number].allocated_at == unseen
      or blocks[number].site != @chain.site {
    panic("a freed block is live, and is its site's")
  }

  block = @chain.unlink(number, edit blocks)
  @free(block, number, ~event.signed_size, line, blocks, owners)
}

// Most blocks are freed before their site's next one is allocated, and needn't be kept. Returns
// true if `next` is such a free, and has been taken too.
inline fn Site.add_block(
  edit self,
  event: Event,
  next: Event,
  has_next: Bool,
  edit blocks: [LiveBlock],
  owners: Owners,
) -> Bool {
  proved require @is_up_to_date(blocks, owners) and event.signed_size >= 0
  claim @is_up_to_date(blocks, owners) and @chain.site == old @chain.site
  claim if result {
    has_next
      and @past
        == (old @past).with_event(event, owners.lines_before).with_event(next, owners.lines_before)
  } else {
    @past == (old @past).with_event(event, owners.lines_before)
  }

  claim differ_only_in(@chain.site, old blocks, blocks)

  (number, line) = (event.block, owners.lines_before + event.line)
  @move_to(2 * line + 1)
  if number == no_block or blocks[number].allocated_at != unseen {
    panic("a new block's number isn't in use")
  }

  block = @allocate(event, line, owners)
  if not has_next or next.block != number or next.signed_size >= 0 {
    @chain.link(number, block, edit blocks)
    return false
  }

  @move_to(2 * (owners.lines_before + next.line))
  @free(block, number, event.signed_size, owners.lines_before + next.line, blocks, owners)
  true
}

// Takes the group's events. The list has `lookahead` more after any group's.
inline fn Site.add(
  edit self,
  events: [Event],
  count: Size,
  edit blocks: [LiveBlock],
  owners: Owners,
) {
  require events.size == count + lookahead
  proved require @is_up_to_date(blocks, owners)
  claim @is_up_to_date(blocks, owners) and @chain.site == old @chain.site
  claim @past == (old @past).after(events[..count], owners.lines_before)
  claim @moment <= 2 * owners.lines + 1
  claim differ_only_in(@chain.site, old blocks, blocks)

  @heap_calls += count
  var at: Size = 0
  while at < count {
    invariant at <= count and @is_up_to_date(blocks, owners) and @chain.site == old @chain.site
    invariant @past == (old @past).after(events[..at], owners.lines_before)
    invariant differ_only_in(@chain.site, old blocks, blocks)

    blocks.prefetch(events[at + lookahead].block)
    (event, next) = (events[at], events[at + 1])
    at += 1
    if event.signed_size < 0 {
      @add_free(event, edit blocks, owners)
    } else if @add_block(event, next, at < count, edit blocks, owners) {
      at += 1
    }
  }

  if @moment > 2 * owners.lines + 1 { panic("an event is on one of its run's lines") }
}

// The sites whose numbers leave `share` when they're divided by the count of shares.
pub type Share {
  pub readonly share: Int where 0 <= it < share_count,
  is_finished: Bool = false,
  max_examples: MaxExamples,
  sites: List<Site> = [],
  blocks: List<LiveBlock> = [],
  owners: Owners = Owners.new(),
}
  claim every site in @sites { site.is_judged() }
  claim if @is_finished {
    every site in @sites { site.has_counted(@owners, 1 << 32) }
  } else {
    are_up_to_date(@sites, @share, @blocks, @owners)
  }

spec fn are_up_to_date(sites: [Site], share: Int, blocks: [LiveBlock], owners: Owners) -> Bool {
  (every index, site in sites {
    site.chain.site == index * share_count + share
      and site.is_up_to_date(blocks, owners)
      and site.moment <= 2 * owners.lines + 1
  })
    and every number in 1..blocks.size {
      site = blocks[number].site
      blocks[number].allocated_at == unseen
        or (site % share_count == share and site / share_count < sites.size)
    }
}

proof fn stays_up_to_date(site: Site, before: [LiveBlock], after: [LiveBlock], owners: Owners) {
  require site.is_up_to_date(before, owners), agree_on(site.chain.site, before, after)
  claim site.is_up_to_date(after, owners)

  chain_stays_whole(site.chain, before, after)
}

// An operation that ends later doesn't change whether a block was freed in time.
proof fn ignores_later_ends(site: Site, blocks: [LiveBlock], before: Owners, after: Owners) {
  require site.is_up_to_date(blocks, before), site.moment <= 2 * before.lines + 1
  require are_same_until(before.lines, before.ends, after.ends, before.limit())
  require after.limit() >= before.limit()
  claim site.is_up_to_date(blocks, after)
}

// What the share has been told of one of its sites, and of the operations.
pub spec fn Share.past(self, site: Int) -> Past {
  if @sites.get(site / share_count) is some(known) { known.past } else { Past.new() }
}

pub spec fn Share.ends(self) -> Ends { @owners.ends }

pub fn Share.new(share: Int, max_examples: MaxExamples) -> Share { Share { share, max_examples } }

fn Share.start_run(edit self, run: Run) {
  proved require not @is_finished

  @blocks.grow_to(run.block_limit, LiveBlock {})
  @owners.add(run)
  prove every site in @sites { site.is_up_to_date(@blocks, @owners) } by {
    ignores_later_ends(site, old @blocks, old @owners, @owners)
    stays_up_to_date(site, old @blocks, @blocks, @owners)
  }
}

fn Share.add_site(edit self, first_size: Size) {
  @sites.push(Site {
    chain: Chain { site: u32(@sites.size * share_count + @share) },
    max_examples: @max_examples,
    pool: Pool.new(first_size),
    sizes: Sizes.new(first_size, @max_examples),
  })
}

inline fn Share.add_group(edit self, group: Group, run: Run) {
  proved require not @is_finished
  claim not @is_finished and @owners == old @owners and @share == old @share
  claim every site: u32 {
    if site / share_count == group.site / share_count {
      @past(site) == (old self).past(site)
        .after(run.by_site[group.start..group.start + group.count], @owners.lines_before)
    } else {
      @past(site) == (old self).past(site)
    }
  }

  index = group.site / share_count
  if index == @sites.size { @add_site(run.by_site[group.start].signed_size) }
  events = run.by_site[group.start..][..group.count + lookahead]
  spec before = @blocks
  @sites[index].add(events, group.count, edit @blocks, @owners)
  prove every other, site in @sites { site.is_up_to_date(@blocks, @owners) } by {
    if other != index { stays_up_to_date(site, before, @blocks, @owners) }
  }
}

// Takes the next run, once that has been sorted.
pub simd fn Share.add(edit self, run: Run) {
  require not @is_finished
  claim @share == old @share and @ends() == (old self).ends().after(run.marks, run.lines_before)
  claim if run.is_sorted() {
    every site: u32 {
      if site % share_count == @share {
        @past(site) == (old self).past(site).after(run.events_of(site), run.lines_before)
      }
    }
  }

  @start_run(run)
  groups = run.groups[@share]
  for number, group in groups {
    invariant if run.is_sorted() {
      every site: u32 {
        if site % share_count == @share {
          @past(site)
            == if any done in groups[..number] { done.site == site } {
              (old self).past(site).after(run.events_of(site), run.lines_before)
            } else {
              (old self).past(site)
            }
        }
      }
    }

    if groups.get(number + 1) is some(next) { @sites.prefetch(next.site / share_count) }
    @add_group(group, run)
  }
}

// Takes the first pattern that fits and saves work. They all save the same number of calls, and a
// later one never needs less memory.
fn choose(trials: [Trial; 3], on_heap: Cost) -> Pattern? {
  claim if result is some(pattern) { trials[Int(pattern)] is :fits(_) }

  for pattern in Pattern.all {
    if trials[Int(pattern)] is :fits(cost) and cost.heap_calls < on_heap.heap_calls {
      return pattern
    }
  }

  none
}

fn Site.finding(self, label: Str, operations: [Operation]) -> Finding {
  proved require @is_judged()
  claim is_right(result.trials[0], :stack, @past.blocks, operations)
  claim is_right(result.trials[1], :pool, @past.blocks, operations)
  claim if @arena.is_settled(operations) {
    is_right(result.trials[2], :arena, @past.blocks, operations)
  }

  stack = @stack.verdict(@max_examples)
  pool = if @is_uniform {
    fits_in(@pool.reserved())
  } else {
    (copy @sizes).rejection(@blocks, proof_only(@past.blocks))
      else panic("a site with two sizes has an odd one")
  }

  arena = @arena.verdict(@max_examples, operations)
  on_heap = Cost { heap_calls: @heap_calls, peak_bytes: @heap.peak_bytes }
  trials = [stack, pool, arena]
  proposal = choose(trials, on_heap)
  Finding {
    label,
    blocks: @blocks,
    never_freed: 2 * @blocks - @heap_calls,
    first_size: @sizes.first,
    on_heap,
    trials,
    released_by: @arena.released_by(),
    proposal,
  }
}

inline fn Site.count_leak(
  edit self,
  block: LiveBlock,
  number: u32,
  blocks: [LiveBlock],
  owners: Owners,
) {
  proved require @is_judged() and @has_counted(owners, number)
  proved require has_live_blocks(blocks, @chain.site, @past) and holds(blocks, @chain.site, number)
  proved require block == blocks[number]
  claim @is_judged() and @has_counted(owners, number + 1) and @past == old @past

  @arena.add_spoiler(block, unseen, @max_examples, proof_only(@past.index_of(number) else 0))
}

// Counts the blocks that were never freed, once the trace has ended.
pub fn Share.finish(edit self) {
  require not @is_finished

  blocks = @blocks.take()
  for number in 1..blocks.size {
    invariant @sites.size == old @sites.size and every index, site in @sites {
      site.chain.site == index * share_count + @share
        and site.is_judged()
        and site.has_counted(@owners, number)
        and has_live_blocks(blocks, site.chain.site, site.past)
    }

    block = blocks[number]
    if block.allocated_at == unseen { continue }
    @sites[block.site / share_count].count_leak(block, u32(number), blocks, @owners)
  }

  @is_finished = true
}

pub fn Share.finding(self, site: Int, outline: Outline) -> Finding {
  require site % share_count == @share and @is_finished
  spec blocks = @past(site).blocks
  claim is_right(result.trials[0], :stack, blocks, outline.operations)
  claim is_right(result.trials[1], :pool, blocks, outline.operations)
  claim if @ends().agree_with(outline.operations, blocks) {
    is_right(result.trials[2], :arena, blocks, outline.operations)
  }

  @sites[site / share_count].finding(outline.site_labels[site], outline.operations)
}
