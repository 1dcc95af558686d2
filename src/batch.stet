// A run of a trace's lines, as a scanner has read them.
import ./syntax { Address }

// Sites and names have their scanner's numbers, which it gives out in order from 0.
pub data Request { address: Address, size: Size, site: u32 }

pub type Entry =
  | blank
  | begin(name: u32)
  | end(name: u32)
  | alloc(Request)
  | free(Address)
  | realloc(from: Address, Request)
  | malformed(syntax.Error)

// In place of a line's address, this says that the line is the next of the batch's `others`.
pub const other_line: Address = 0

// In place of a size, this says that the line is a free. Its site is then 0.
pub const free_line: i32 = -1

// Most lines are a usual alloc or free, and are held in columns that have an item for each line.
// Those are used again for later batches, so they may be longer than `line_count`.
pub data Batch {
  scanner: Size = 0,
  line_count: Size = 0,
  addresses: List<Address> = [],
  sizes: List<i32> = [],
  sites: List<u32> = [],
  others: List<Entry> = [],
  new_sites: List<List<u8>> = [],  // The labels that the scanner first met in these lines.
  new_names: List<List<u8>> = [],
}

// The columns have this many spare rows at their end, so that a loop can look ahead without a test.
pub const lookahead = 16

pub fn Batch.make_room(edit self, more_lines: Int) {
  size = @line_count + more_lines + lookahead
  @addresses.grow_to(size, other_line)
  @sizes.grow_to(size, 0)
  @sites.grow_to(size, 0)
}

// A line's entry. `others` is how many of the lines before it aren't in the columns.
pub inline fn Batch.entry(self, row: Size, edit others: Size) -> Entry {
  address = @addresses[row]
  if address == other_line {
    others += 1
    return @others[others - 1]
  }

  if @sizes[row] == free_line { return :free(address) }
  :alloc(Request { address, size: Int(@sizes[row]), site: @sites[row] })
}

// The sum of all the sizes that the lines ask for.
pub simd fn Batch.total_bytes(self) -> i128 {
  (addresses, sizes) = (@addresses[..@line_count], @sizes[..@line_count])
  var in_columns = 0
  for row, size in sizes {
    in_columns += if addresses[row] == other_line { 0 } else { Int(max(size, 0)) }
  }

  var total = i128(in_columns)
  for entry in @others {
    if entry is :alloc(request) | :realloc(_, request) { total += request.size }
  }

  total
}
