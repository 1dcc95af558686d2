// A run of a trace's events, with each free matched to its block. The later stages of a study can
// take these to be consistent.
import ./results { Line }

// Operations are numbered from 1, and this owns the blocks that none of them does.
pub const no_operation: u32 = 0

// An allocation or a free. A realloc is one of each, on the same line.
pub data Event {
  // The block's size. For a free, every bit is flipped, which makes it negative.
  signed_size: Int = 0,
  site: u32 = 0,
  block: u32 = 0,
  line: u32 = 0,              // This counts on from the run's `lines_before`.
  owner: u32 = no_operation,  // The innermost open operation, of those that may own blocks.
}

// Where an operation that may own blocks begins or ends.
pub data Mark { operation: u32, name: u32, is_end: Bool, line: u32, events_before: Size }

pub data Run {
  lines_before: Line = 0,
  // The list is used again for later runs, so only its first `count` events are this one's.
  events: List<Event> = [],
  count: Size = 0,
  marks: List<Mark> = [],
  site_limit: Size = 0,  // Every site's number is below this.
  block_limit: Size = 0,
}

pub inline fn Run.add(edit self, event: Event) {
  @events[@count] = event
  @count += 1
}
