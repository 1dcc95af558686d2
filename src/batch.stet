// Some consecutive lines of a trace, as a scanner has read them. The matcher turns one or more
// batches into a run of events (events.stet).
import ./ledger { Asked, Statement }
import ./numbering { Labeling }
import ./syntax { Address }

// Sites and names have their scanner's numbers, which it gives out in order from 0.
pub data Request { address: Address, size: Size, site: u32 }

pub type Entry =
  | blank
  | begin(name: u32)
  | end(name: u32)
  | alloc(Request)
  | free(Address)
  | realloc(from: Address, Request)
  | malformed(syntax.Error)

// In place of a line's address, this says that the line is the next of the batch's `others`.
pub const other_line: Address = 0

// In place of a size, this says that the line is a free. Its site is then 0.
pub const free_line: i32 = -1

// Most lines are a usual alloc or free, and are held in columns that have an item for each line.
// Those are used again for later batches, so they may be longer than `line_count`.
pub data Batch {
  scanner: Size = 0,
  line_count: Size = 0,
  may_be_cut_off: Bool = false,  // Its last line has no line feed, and isn't blank or a comment.
  addresses: List<Address> = [],
  sizes: List<i32> = [],
  sites: List<u32> = [],
  others: List<Entry> = [],
  new_sites: List<List<u8>> = [],  // The labels that the scanner first met in these lines.
  new_names: List<List<u8>> = [],
}

// The columns have this many spare rows at their end, so that a loop can look ahead without a test.
pub const rows_ahead = 16

pub spec fn Batch.has_room_for(self, more_lines: Int) -> Bool {
  @line_count + more_lines <= min(@addresses.size, min(@sizes.size, @sites.size))
}

pub fn Batch.make_room(edit self, more_lines: Size) {
  claim @has_room_for(more_lines)

  size = @line_count + more_lines + rows_ahead
  @addresses.grow_to(size, other_line)
  @sizes.grow_to(size, 0)
  @sites.grow_to(size, 0)
}

pub spec fn Batch.others_before(self, row: Int) -> Int {
  @addresses.first_items(max(row, 0)).count_of(other_line)
}

pub spec fn Batch.entry_at(self, row: Int) -> Entry {
  address = @addresses.get(row) else return :blank
  if address == other_line { return @others.get(@others_before(row)) else :blank }
  size = @sizes.get(row) else free_line
  if size < 0 {
    :free(address)
  } else {
    :alloc(Request { address, size: Int(size), site: @sites.get(row) else 0 })
  }
}

pub spec fn Request.asked(self, sites: Labeling) -> Asked {
  Asked { address: @address, size: @size, site: sites.get(@site) else [] }
}

// What an entry says, if its scanner's numbers stand for these labels.
pub spec fn Entry.statement(self, sites: Labeling, names: Labeling) -> Statement {
  match self {
    :blank => :blank
    :begin(name) => :begin(names.get(name) else [])
    :end(name) => :end(names.get(name) else [])
    :alloc(request) => :alloc(request.asked(sites))
    :free(address) => :free(address)
    :realloc(from, request) => :realloc(from, request.asked(sites))
    :malformed(_) => :malformed
  }
}

pub spec fn Batch.statements(self, sites: Labeling, names: Labeling) -> [Statement] {
  opaque

  claim result.size == @line_count
  claim every row, statement in result { statement == @entry_at(row).statement(sites, names) }

  range_list(0, @line_count).map(row => @entry_at(row).statement(sites, names))
}

// A line's entry. `others` is how many of the lines before it aren't in the columns.
pub inline fn Batch.entry(self, row: Size, edit others: Size) -> Entry {
  proved require others == @others_before(row)
  claim result == @entry_at(row) and others == @others_before(row + 1)

  address = @addresses[row]
  if address == other_line {
    others += 1
    return @others[others - 1]
  }

  if @sizes[row] == free_line { return :free(address) }
  :alloc(Request { address, size: Int(@sizes[row]), site: @sites[row] })
}

// It has a last line, which isn't blank or a comment.
pub fn Batch.ends_with_event(self) -> Bool {
  @line_count > 0 and (@addresses[@line_count - 1] != other_line or @others.last() != :blank)
}

spec fn Entry.bytes(self) -> Int {
  if self is :alloc(request) | :realloc(_, request) { request.size } else { 0 }
}

// The sum of the sizes in the columns' first rows.
spec fn Batch.bytes_in_columns(self, rows: Int) -> Int {
  if rows <= 0 { return 0 }
  is_usual = @addresses.get(rows - 1) is some(address) and address != other_line
  @bytes_in_columns(rows - 1) + if is_usual { max(@sizes.get(rows - 1) else 0, 0) } else { 0 }
}

pub spec fn Batch.bytes(self) -> Int {
  @bytes_in_columns(@line_count) + @others.sum(entry => entry.bytes())
}

// The sum of all the sizes that the lines ask for.
pub simd fn Batch.total_bytes(self) -> i128 {
  claim result == @bytes()

  (addresses, sizes) = (@addresses[..@line_count], @sizes[..@line_count])
  var in_columns = 0
  for row, size in sizes {
    invariant in_columns == @bytes_in_columns(row)

    in_columns += if addresses[row] == other_line { 0 } else { Int(max(size, 0)) }
  }

  var total = i128(in_columns)
  for entry in @others {
    if entry is :alloc(request) | :realloc(_, request) { total += request.size }
  }

  total
}

proof fn bytes_by_row(batch: Batch, sites: Labeling, names: Labeling, rows: Int) {
  require 0 <= rows <= batch.line_count
  decreases rows
  claim batch.statements(sites, names)[..rows].sum(statement => statement.bytes())
    == batch.bytes_in_columns(rows)
      + batch.others.first_items(batch.others_before(rows)).sum(entry => entry.bytes())

  if rows > 0 { bytes_by_row(batch, sites, names, rows - 1) }
}

// The batch's total is its statements', if each of the `others` is one of its lines.
pub proof fn bytes_add_up(batch: Batch, sites: Labeling, names: Labeling) {
  spec asked = batch.statements(sites, names).sum(statement => statement.bytes())
  claim asked <= batch.bytes()
  claim if batch.others_before(batch.line_count) == batch.others.size { asked == batch.bytes() }

  bytes_by_row(batch, sites, names, batch.line_count)
}
