// What a site's events say of its blocks. The judge doesn't keep this, but it's proved against it.
import ./events { Event, Mark, no_operation }
import ./results { Line, Operation, unseen }
import ./rules { Block }

// Every block that a site has had, oldest first, and the number that each one's events have.
pub spec type Past { pub readonly blocks: List<Block> = [], pub readonly numbers: List<u32> = [] }
  claim @blocks.size == @numbers.size

pub spec fn Past.new() -> Past { Past {} }

// The index that an operation has in the trace's list of them.
pub spec fn operation_index(operation: u32) -> u32? {
  if operation == no_operation { none } else { operation - 1 }
}

// A number may be given out again, so it stands for the latest block that had it.
pub spec fn Past.index_of(self, number: u32) -> Int? {
  @numbers.find_last_where(other => other == number)
}

pub spec fn block_of(event: Event, line: Line) -> Block {
  require event.signed_size >= 0

  Block { size: event.signed_size, allocated_at: line, operation: operation_index(event.owner) }
}

pub spec fn with_free(blocks: [Block], index: Int, line: Line) -> [Block] {
  require 0 <= index < blocks.size

  blocks.with_item_at(index, Block { ..blocks[index], freed_at: line })
}

pub spec fn Past.with_block(self, number: u32, block: Block) -> Past {
  Past { blocks: @blocks + [block], numbers: @numbers + [number] }
}

pub spec fn Past.with_free(self, number: u32, line: Line) -> Past {
  index = @index_of(number) else return self
  Past { ..self, blocks: with_free(@blocks, index, line) }
}

pub spec fn Past.with_event(self, event: Event, lines_before: Size) -> Past {
  line = lines_before + event.line
  if event.signed_size < 0 {
    @with_free(event.block, line)
  } else {
    @with_block(event.block, block_of(event, line))
  }
}

pub spec fn Past.after(self, events: [Event], lines_before: Size) -> Past {
  last = events.last() else return self
  @after(events[..events.size - 1], lines_before).with_event(last, lines_before)
}

// A line has two moments, as a realloc frees one block and then allocates another.
pub spec fn are_over_by(blocks: [Block], moment: Int) -> Bool {
  every block in blocks {
    2 * block.allocated_at + 1 <= moment
      and (block.freed_at == unseen or 2 * block.freed_at <= moment)
  }
}

// The block is live, and the line is later than all that has happened.
pub spec fn is_freeable(blocks: [Block], index: Int, line: Line) -> Bool {
  0 <= index < blocks.size
    and blocks[index].freed_at == unseen
    and line != unseen
    and are_over_by(blocks, 2 * line - 1)
}

// What the marks say of the operations that may own blocks: each one's end and name, by its number.
pub spec data Ends { lines: SpecMap<Int, Line> = SpecMap(), names: SpecMap<Int, u32> = SpecMap() }

// A number that no such operation has looks long ended.
pub spec fn Ends.of(self, operation: Int) -> Line { @lines.get(operation) else 0 }

pub spec fn Ends.name_of(self, operation: Int) -> u32 { @names.get(operation) else 0 }

pub spec fn owner_of(block: Block) -> Int {
  if block.operation is some(index) { Int(index) + 1 } else { no_operation }
}

pub spec fn Ends.with_mark(self, mark: Mark, lines_before: Size) -> Ends {
  line = if mark.is_end { lines_before + mark.line } else { unseen }
  Ends {
    lines: @lines.with_entry(mark.operation, line),
    names: if mark.is_end { @names } else { @names.with_entry(mark.operation, mark.name) },
  }
}

pub spec fn Ends.after(self, marks: [Mark], lines_before: Size) -> Ends {
  last = marks.last() else return self
  @after(marks[..marks.size - 1], lines_before).with_mark(last, lines_before)
}

// The operations of these blocks have the ends and the names that the list gives them.
pub spec fn Ends.agree_with(self, operations: [Operation], blocks: [Block]) -> Bool {
  every block in blocks {
    if block.operation is some(index) {
      index < operations.size
        and operations[index].ended_at == @of(owner_of(block))
        and operations[index].name == @name_of(owner_of(block))
    }
  }
}
