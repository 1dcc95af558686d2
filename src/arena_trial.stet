// Judges a site for an arena as its events come, and replays it in one until a block spoils that.
import ./allocators { Arena }
import ./chains { LiveBlock }
import ./events { no_operation }
import ./owners { Owners }
import ./past { owner_of, with_free }
import ./results { Example, Line, MaxExamples, Offense, Operation, Trial, fits_in, unseen }
import ./rules { Block, are_owner_names, dies_within_operation, is_right }
import ./spoilers { Spoiler, Spoilers }

// Names in the order that they came. The mask has a bit for each of them that's below 64.
type Names { mask: u64 = 0, all: Set<u32> = Set() }
  claim every name in 0..64 { not has_bit(@mask, name) or @all.has(u32(name)) }

inline fn Names.add(edit self, name: u32) {
  claim every other: u32 { @all.has(other) == (other == name or (old @all).has(other)) }

  bit = if name < 64 { u64(1) << name } else { 0 }
  if @mask & bit != 0 { return }
  @mask |= bit
  @all.add(name)
}

type Replay { arena: Arena = Arena.new(), released_by: Names = Names {} }

inline fn Replay.allocate(
  edit self,
  size: Size,
  number: u32,
  block: LiveBlock,
  owners: Owners,
) -> u32 {
  if @arena.operation() != block.operation { @released_by.add(owners.name(block.operation)) }

  // An operation's blocks are released when the site next needs the arena, as no one can tell.
  while @arena.operation() != block.operation {
    if owners.is_open(@arena.operation(), block.allocated_at) {
      @arena.enter(block.operation)
    } else if @arena.is_outermost() {
      @arena.start_over(block.operation)
    } else {
      @arena.release()
    }
  }

  @arena.allocate(size, number)
}

pub type ArenaTrial {
  spoilers: Spoilers = Spoilers.new(),
  replay: Replay = Replay {},
  pub readonly blocks: ProofOnly<List<Block>> = proof_only([]),
  pub readonly is_spoiler: ProofOnly<List<Bool>> = proof_only([]),  // For each of those.
}
  claim @is_spoiler.size == @blocks.size and @spoilers.count == @is_spoiler.count_of(true)
  claim (@spoilers.count == 0) == @spoilers.kept.is_empty()
  claim every spoiler in @spoilers.kept {
    any index, block in @blocks { @is_spoiler[index] and describes(spoiler, block) }
  }

spec fn describes(spoiler: Spoiler, block: Block) -> Bool {
  spoiler.allocated_at == block.allocated_at
    and spoiler.freed_at == block.freed_at
    and spoiler.cause == owner_of(block)
}

pub fn ArenaTrial.new() -> ArenaTrial { ArenaTrial {} }

// Until a block spoils the arena, it has the names of just its blocks' operations.
pub spec fn ArenaTrial.has_names(self, owners: Owners) -> Bool {
  current = @replay.arena.operation()
  if @spoilers.count == 0 {
    (every block in @blocks { owner_of(block) < owners.limit() })
      and (current == no_operation or any block in @blocks { owner_of(block) == current })
      and every name: u32 {
        @replay.released_by.all.has(name) == any block in @blocks {
          owner_of(block) != no_operation and owners.ends.name_of(owner_of(block)) == name
        }
      }
  }
}

pub fn ArenaTrial.released_by(self) -> List<u32> {
  claim every name: u32 { result.has(name) == @replay.released_by.all.has(name) }

  @replay.released_by.all.keys()
}

// Returns the block's place in the arena.
pub inline fn ArenaTrial.allocate(
  edit self,
  size: Size,
  number: u32,
  block: LiveBlock,
  owners: Owners,
  life: ProofOnly<Block>,
) -> u32 {
  proved require @has_names(owners) and owner_of(life) == block.operation
  claim @has_names(owners)
  claim @blocks == old @blocks + [life] and @is_spoiler == old @is_spoiler + [false]

  (@blocks, @is_spoiler) = (proof_only(@blocks + [life]), proof_only(@is_spoiler + [false]))
  if @spoilers.count != 0 or block.operation == no_operation { return 0 }
  @replay.allocate(size, number, block, owners)
}

// This is the site's block at `index`, which is live and hasn't been counted as a spoiler.
pub spec fn ArenaTrial.awaits(self, block: LiveBlock, index: Int) -> Bool {
  0 <= index < @blocks.size
    and not @is_spoiler[index]
    and @blocks[index].freed_at == unseen
    and @blocks[index].allocated_at == block.allocated_at
    and owner_of(@blocks[index]) == block.operation
    and block.allocated_at != unseen
}

// `freed_at` is unseen for a block that's never freed.
pub inline fn ArenaTrial.add_spoiler(
  edit self,
  block: LiveBlock,
  freed_at: Line,
  max_examples: MaxExamples,
  index: ProofOnly<Int>,
) {
  proved require @awaits(block, index)
  claim @blocks == with_free(old @blocks, index, freed_at)
  claim @is_spoiler == (old @is_spoiler).with_item_at(index, true)

  @blocks = proof_only(with_free(@blocks, index, freed_at))
  @is_spoiler = proof_only(@is_spoiler.with_item_at(index, true))
  @spoilers.count += 1
  if block.allocated_at < @spoilers.wanted_before {
    spoiler = Spoiler { allocated_at: block.allocated_at, freed_at, cause: block.operation }
    keep(spoiler, max_examples, edit @spoilers, edit @replay)
  }
}

// The first spoiler is always kept, which is when the arena is dropped.
fn keep(spoiler: Spoiler, max_examples: MaxExamples, edit spoilers: Spoilers, edit replay: Replay) {
  replay = Replay {}
  spoilers.keep(spoiler, max_examples)
}

pub inline fn ArenaTrial.free(
  edit self,
  block: LiveBlock,
  number: u32,
  line: Line,
  owners: Owners,
  max_examples: MaxExamples,
  index: ProofOnly<Int>,
) {
  proved require @awaits(block, index) and line >= owners.lines_before and @has_names(owners)
  claim @has_names(owners)
  claim @blocks == with_free(old @blocks, index, line) and block.operation < owners.limit()
  claim @is_spoiler
    == (old @is_spoiler).with_item_at(index, line >= owners.ends.of(block.operation))

  if not owners.is_open(block.operation, line) {
    return @add_spoiler(block, line, max_examples, index)
  }

  if @spoilers.count == 0 { @replay.arena.free(block.arena_place, number) }
  @blocks = proof_only(with_free(@blocks, index, line))
}

fn example_of(spoiler: Spoiler, operations: [Operation]) -> Example {
  offense: Offense = match operations.get(spoiler.cause - 1) {
    none => :no_operation
    some(operation) if operation.ended_at == unseen => :unfinished(operation)
    some(operation) => :outlives(operation, spoiler.freed_at)
  }

  Example { allocated_at: spoiler.allocated_at, offense }
}

// The spoilers that were counted are the blocks that don't die within these operations.
pub spec fn ArenaTrial.is_settled(self, operations: [Operation]) -> Bool {
  every index, block in @blocks {
    owner_of(block) <= operations.size
      and @is_spoiler[index] == not dies_within_operation(block, operations)
  }
}

pub fn ArenaTrial.verdict(self, max_examples: MaxExamples, operations: [Operation]) -> Trial {
  claim if @is_settled(operations) { is_right(result, :arena, @blocks, operations) }

  if @spoilers.count == 0 { return fits_in(@replay.arena.reserved) }
  examples = @spoilers.oldest(max_examples).map(spoiler => example_of(spoiler, operations))
  :rejected(@spoilers.count, examples)
}
