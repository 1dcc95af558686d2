// A run of a trace's lines, as a scanner has read them.
import ./syntax { Address }

// Sites and names have their scanner's numbers, which it gives out in order from 0.
pub data Request { address: Address, size: Size, site: u32 }

pub type Entry =
  | blank
  | begin(name: u32)
  | end(name: u32)
  | alloc(Request)
  | free(Address)
  | realloc(from: Address, Request)
  | malformed(syntax.Error)

// In place of a line's address, this says that the line is the next of the batch's `others`.
pub const other_line: Address = 0

// The first byte of a usual allocation's line.
pub const alloc_initial: u8 = 'a'

// Most lines are a usual alloc or free, and are held in columns that have an item for each line.
// Those are used again for later batches, so they may be longer than `line_count`.
pub data Batch {
  scanner: Int = 0,
  line_count: Size = 0,
  addresses: List<Address> = [],
  initials: List<u8> = [],
  sizes: List<u32> = [],
  sites: List<u32> = [],
  others: List<Entry> = [],
  new_sites: List<List<u8>> = [],  // The labels that the scanner first met in these lines.
  new_names: List<List<u8>> = [],
}

pub fn Batch.make_room(edit self, more_lines: Int) {
  size = @line_count + more_lines
  @addresses.grow_to(size, other_line)
  @initials.grow_to(size, 0)
  @sizes.grow_to(size, 0)
  @sites.grow_to(size, 0)
}
