// Judges call sites as their events come, and replays each in all the allocators that it has fitted
// so far. It keeps only the blocks that are live.
import ./allocators { Arena, Meter, Pool }
import ./chains { Chain, LiveBlock, agree_on, chain_stays_whole, differ_only_in, holds, no_block }
import ./events { Event, Group, Run, lookahead, no_operation, share_count }
import ./matcher { Outline }
import ./past { Past, are_over_by, block_of, is_freeable, operation_index }
import ./results {
  Cost, Example, Finding, Line, MaxExamples, Offense, Operation, Pattern, Trial, fits_in, unseen,
}
import ./rules { is_right }
import ./sizes { Sizes }
import ./spoilers { Spoiler, Spoilers }
import ./stack_trial { StackTrial, knows_newer }

// An operation that may own blocks. A number that no such operation has looks long ended.
data Owner { ended_at: Line = 0, name: u32 = 0 }

// The operations from number `first` on. All of those before it ended before the current run.
type Owners { first: u32 = 0, recent: List<Owner> = [] }

inline fn Owners.is_open(self, operation: u32, line: Line) -> Bool {
  @recent.get(Int(operation) - @first) is some(owner) and line < owner.ended_at
}

inline fn Owners.name(self, operation: u32) -> u32 { @recent[Int(operation) - @first].name }

fn Owners.add(edit self, run: Run) {
  ended = @recent.find_where(owner => owner.ended_at == unseen) else @recent.size
  @recent.remove_range(0, ended)
  @first += u32(ended)
  for mark in run.marks {
    if mark.is_end {
      @recent[mark.operation - @first].ended_at = run.lines_before + mark.line
    } else {
      @recent.grow_to(mark.operation - @first, Owner {})
      @recent.push(Owner { ended_at: unseen, name: mark.name })
    }
  }
}

// Names in the order that they came. The mask has a bit for each of them that's below 64.
type Names { mask: u64 = 0, all: Set<u32> = Set() }

inline fn Names.add(edit self, name: u32) {
  bit = if name < 64 { u64(1) << name } else { 0 }
  if @mask & bit != 0 { return }
  @mask |= bit
  @all.add(name)
}

type Site {
  blocks: Int = 0,
  heap_calls: Int = 0,
  heap: Meter = Meter.new(),
  chain: Chain,
  moment: Int = 0,  // That of the latest event.
  is_uniform: Bool = true,
  arena_spoilers: Spoilers = Spoilers.new(),
  stack: StackTrial = StackTrial.new(),
  pool: Pool,
  arena: Arena = Arena.new(),
  released_by: Names = Names {},
  sizes: Sizes,
  max_examples: MaxExamples,
  past: ProofOnly<Past> = proof_only(Past.new()),
}

// The site's live blocks in the list are those of its past that haven't been freed.
spec fn has_live_blocks(blocks: [LiveBlock], site: Int, past: Past) -> Bool {
  opaque
  (every index, block in past.blocks {
    number = past.numbers[index]
    if block.freed_at == unseen {
      holds(blocks, site, number)
        and blocks[number].allocated_at == block.allocated_at
        and operation_index(blocks[number].operation) == block.operation
        and every later in index + 1..past.numbers.size { past.numbers[later] != number }
    }
  })
    and every number in 1..blocks.size {
      if holds(blocks, site, number) {
        any index, block in past.blocks {
          block.freed_at == unseen and past.numbers[index] == number
        }
      }
    }
}

spec fn Site.is_up_to_date(self, blocks: [LiveBlock]) -> Bool {
  opaque
  @chain.is_whole(blocks)
    and has_live_blocks(blocks, @chain.site, @past)
    and are_over_by(@past.blocks, @moment)
    and @is_judged()
}

spec fn Site.is_judged(self) -> Bool {
  @blocks == @past.blocks.size
    and @stack.blocks == @past.blocks
    and @sizes.are_of(@past.blocks)
    and (if @is_uniform {
      every block in @past.blocks { block.size == @sizes.first }
    })
}

inline fn Site.allocate_in_arena(
  edit self,
  size: Size,
  number: u32,
  block: LiveBlock,
  owners: Owners,
) -> u32 {
  // An operation's blocks are released when the site next needs the arena, as no one can tell.
  while @arena.operation() != block.operation {
    if owners.is_open(@arena.operation(), block.allocated_at) {
      @arena.enter(block.operation)
    } else if @arena.is_outermost() {
      @arena.start_over(block.operation)
    } else {
      @arena.release()
      continue
    }

    @released_by.add(owners.name(block.operation))
    break
  }

  @arena.allocate(size, number)
}

inline fn Site.allocate(edit self, event: Event, line: Line, owners: Owners) -> LiveBlock {
  proved require @is_judged() and event.signed_size >= 0 and are_over_by(@past.blocks, 2 * line)
  claim @is_judged() and @past == (old @past).with_block(event.block, block_of(event, line))

  size = Size(event.signed_size)
  var block = LiveBlock { allocated_at: line, site: @chain.site, operation: event.owner }
  @blocks += 1
  @heap.allocate(size)
  @sizes.add(size, line)
  @stack.allocate(size, event.block, proof_only(block_of(event, line)))
  if size != @sizes.first {
    @is_uniform = false
  } else if @is_uniform {
    block.pool_slot = @pool.allocate(size, event.block)
  }

  if @arena_spoilers.count == 0 and event.owner != no_operation {
    block.arena_place = @allocate_in_arena(size, event.block, block, owners)
  }

  @past = proof_only(@past.with_block(event.block, block_of(event, line)))
  block
}

// A pattern's first spoiler is always kept, which is when its allocator is dropped.
fn Site.keep_arena_spoiler(edit self, spoiler: Spoiler) {
  (@arena, @released_by) = (Arena.new(), Names {})
  @arena_spoilers.keep(spoiler, @max_examples)
}

inline fn Site.add_arena_spoiler(edit self, block: LiveBlock, freed_at: Line) {
  @arena_spoilers.count += 1
  if block.allocated_at < @arena_spoilers.wanted_before {
    @keep_arena_spoiler(Spoiler {
      allocated_at: block.allocated_at,
      freed_at,
      cause: block.operation,
    })
  }
}

inline fn Site.free(
  edit self,
  block: LiveBlock,
  number: u32,
  size: Size,
  line: Line,
  blocks: [LiveBlock],
  owners: Owners,
) {
  proved require @is_judged() and knows_newer(block, blocks, @past.blocks)
  proved require @past.index_of(number) is some(index)
    and is_freeable(@past.blocks, index, line)
    and @past.blocks[index].allocated_at == block.allocated_at
  claim @is_judged() and @past == (old @past).with_free(number, line)

  @heap.free(size)
  @stack.free(block, number, line, blocks, @max_examples, proof_only(@past.index_of(number) else 0))
  if @is_uniform { @pool.free(block.pool_slot, number) }
  if not owners.is_open(block.operation, line) {
    @add_arena_spoiler(block, line)
  } else if @arena_spoilers.count == 0 {
    @arena.free(block.arena_place, number)
  }

  @past = proof_only(@past.with_free(number, line))
}

inline fn Site.move_to(edit self, moment: Int) {
  if moment <= @moment { panic("a site's events come in order") }
  @moment = moment
}

inline fn Site.add_free(
  edit self,
  event: Event,
  lines_before: Size,
  edit blocks: [LiveBlock],
  owners: Owners,
) {
  proved require @is_up_to_date(blocks) and event.signed_size < 0
  claim @is_up_to_date(blocks) and @chain.site == old @chain.site
  claim @past == (old @past).with_event(event, lines_before)
  claim differ_only_in(@chain.site, old blocks, blocks)

  (number, line) = (event.block, lines_before + event.line)
  @move_to(2 * line)
  if number == no_block
      or blocks[number].allocated_at == unseen
      or blocks[number].site != @chain.site {
    panic("a freed block is live, and is its site's")
  }

  block = @chain.unlink(number, edit blocks)
  @free(block, number, ~event.signed_size, line, blocks, owners)
}

// Most blocks are freed before their site's next one is allocated, and needn't be kept. Returns
// true if `next` is such a free, and has been taken too.
inline fn Site.add_block(
  edit self,
  event: Event,
  next: Event,
  has_next: Bool,
  lines_before: Size,
  edit blocks: [LiveBlock],
  owners: Owners,
) -> Bool {
  proved require @is_up_to_date(blocks) and event.signed_size >= 0
  claim @is_up_to_date(blocks) and @chain.site == old @chain.site
  claim if result {
    has_next and @past == (old @past).with_event(event, lines_before).with_event(next, lines_before)
  } else {
    @past == (old @past).with_event(event, lines_before)
  }

  claim differ_only_in(@chain.site, old blocks, blocks)

  (number, line) = (event.block, lines_before + event.line)
  @move_to(2 * line + 1)
  if number == no_block or blocks[number].allocated_at != unseen {
    panic("a new block's number isn't in use")
  }

  block = @allocate(event, line, owners)
  if not has_next or next.block != number or next.signed_size >= 0 {
    @chain.link(number, block, edit blocks)
    return false
  }

  @move_to(2 * (lines_before + next.line))
  @free(block, number, event.signed_size, lines_before + next.line, blocks, owners)
  true
}

// Takes the group's events. The list has `lookahead` more after any group's.
inline fn Site.add(
  edit self,
  events: [Event],
  count: Size,
  lines_before: Size,
  edit blocks: [LiveBlock],
  owners: Owners,
) {
  require events.size == count + lookahead
  proved require @is_up_to_date(blocks)
  claim @is_up_to_date(blocks) and @chain.site == old @chain.site
  claim @past == (old @past).after(events[..count], lines_before)
  claim differ_only_in(@chain.site, old blocks, blocks)

  @heap_calls += count
  var at: Size = 0
  while at < count {
    invariant at <= count and @is_up_to_date(blocks) and @chain.site == old @chain.site
    invariant @past == (old @past).after(events[..at], lines_before)
    invariant differ_only_in(@chain.site, old blocks, blocks)

    blocks.prefetch(events[at + lookahead].block)
    (event, next) = (events[at], events[at + 1])
    at += 1
    if event.signed_size < 0 {
      @add_free(event, lines_before, edit blocks, owners)
    } else if @add_block(event, next, at < count, lines_before, edit blocks, owners) {
      at += 1
    }
  }
}

// The sites whose numbers leave `share` when they're divided by the count of shares.
pub type Share {
  share: Int where 0 <= it < share_count,
  is_finished: Bool = false,
  max_examples: MaxExamples,
  sites: List<Site> = [],
  blocks: List<LiveBlock> = [],
  owners: Owners = Owners {},
}
  claim every site in @sites { site.is_judged() }
  claim @is_finished or are_up_to_date(@sites, @share, @blocks)

spec fn are_up_to_date(sites: [Site], share: Int, blocks: [LiveBlock]) -> Bool {
  (every index, site in sites {
    site.chain.site == index * share_count + share and site.is_up_to_date(blocks)
  })
    and every number in 1..blocks.size {
      site = blocks[number].site
      blocks[number].allocated_at == unseen
        or (site % share_count == share and site / share_count < sites.size)
    }
}

proof fn stays_up_to_date(site: Site, before: [LiveBlock], after: [LiveBlock]) {
  require site.is_up_to_date(before), agree_on(site.chain.site, before, after)
  claim site.is_up_to_date(after)

  chain_stays_whole(site.chain, before, after)
}

pub fn Share.new(share: Int, max_examples: MaxExamples) -> Share { Share { share, max_examples } }

fn Share.make_room(edit self, block_limit: Size) {
  spec before = @blocks
  @blocks.grow_to(block_limit, LiveBlock {})
  prove @is_finished or every site in @sites { site.is_up_to_date(@blocks) } by {
    if not @is_finished {
      prove every site in @sites { site.is_up_to_date(@blocks) } by {
        stays_up_to_date(site, before, @blocks)
      }
    }
  }
}

fn Share.add_site(edit self, first_size: Size) {
  @sites.push(Site {
    chain: Chain { site: u32(@sites.size * share_count + @share) },
    max_examples: @max_examples,
    pool: Pool.new(first_size),
    sizes: Sizes.new(first_size, @max_examples),
  })
}

inline fn Share.add_group(edit self, group: Group, run: Run) {
  proved require not @is_finished
  claim not @is_finished

  index = group.site / share_count
  if index == @sites.size { @add_site(run.by_site[group.start].signed_size) }
  events = run.by_site[group.start..][..group.count + lookahead]
  spec before = @blocks
  @sites[index].add(events, group.count, run.lines_before, edit @blocks, @owners)
  prove every other, site in @sites { site.is_up_to_date(@blocks) } by {
    if other != index { stays_up_to_date(site, before, @blocks) }
  }
}

// Takes the next run, once that has been sorted.
pub simd fn Share.add(edit self, run: Run) {
  require not @is_finished

  @make_room(run.block_limit)
  @owners.add(run)
  groups = run.groups[@share]
  for number, group in groups {
    if groups.get(number + 1) is some(next) { @sites.prefetch(next.site / share_count) }
    @add_group(group, run)
  }
}

fn arena_example(spoiler: Spoiler, operations: [Operation]) -> Example {
  offense: Offense = match operations.get(spoiler.cause - 1) {
    none => :no_operation
    some(operation) if operation.ended_at == unseen => :unfinished(operation)
    some(operation) => :outlives(operation, spoiler.freed_at)
  }

  Example { allocated_at: spoiler.allocated_at, offense }
}

// Takes the first pattern that fits and saves work. They all save the same number of calls, and a
// later one never needs less memory.
fn choose(trials: [Trial; 3], on_heap: Cost) -> Pattern? {
  claim if result is some(pattern) { trials[Int(pattern)] is :fits(_) }

  for pattern in Pattern.all {
    if trials[Int(pattern)] is :fits(cost) and cost.heap_calls < on_heap.heap_calls {
      return pattern
    }
  }

  none
}

fn Site.finding(self, label: Str, operations: [Operation]) -> Finding {
  proved require @is_judged()
  claim is_right(result.trials[0], :stack, @past.blocks, operations)
  claim is_right(result.trials[1], :pool, @past.blocks, operations)

  stack = @stack.verdict(@max_examples)
  pool = if @is_uniform {
    fits_in(@pool.reserved())
  } else {
    (copy @sizes).rejection(@blocks, proof_only(@past.blocks))
      else panic("a site with two sizes has an odd one")
  }

  arena: Trial = if @arena_spoilers.count == 0 {
    fits_in(@arena.reserved)
  } else {
    :rejected(
      @arena_spoilers.count,
      @arena_spoilers.oldest(@max_examples).map(spoiler => arena_example(spoiler, operations)),
    )
  }

  on_heap = Cost { heap_calls: @heap_calls, peak_bytes: @heap.peak_bytes }
  trials = [stack, pool, arena]
  proposal = choose(trials, on_heap)
  Finding {
    label,
    blocks: @blocks,
    never_freed: 2 * @blocks - @heap_calls,
    first_size: @sizes.first,
    on_heap,
    trials,
    released_by: @released_by.all.keys(),
    proposal,
  }
}

// Counts the blocks that were never freed, once the trace has ended.
pub fn Share.finish(edit self) {
  @is_finished = true
  for block in @blocks.take() {
    if block.allocated_at == unseen { continue }
    @sites[block.site / share_count].add_arena_spoiler(block, unseen)
  }
}

pub fn Share.finding(self, site: Int, outline: Outline) -> Finding {
  require site % share_count == @share

  @sites[site / share_count].finding(outline.site_labels[site], outline.operations)
}
