// The blocks that are live, by their addresses.
//
// An address keeps its slot after its block is freed, and is moved to its home slot whenever it's
// looked for. As a heap soon uses a freed address again, nearly every event finds its address at
// home, and has nothing to insert or remove.
import ./batch { Batch, lookahead, other_line }
import ./events { Event, Run, SignedSize }
import ./results { Line }
import ./syntax { Address }

// An address, and its latest event.
pub data Slot {
  address: Address = syntax.null,  // It's null if the slot is empty.
  signed_size: SignedSize = -1,
  site: u32 = 0,
  block: u32 = 0,
  line: Line = 0,
}

inline fn Slot.is_live(self) -> Bool { @signed_size >= 0 }

const min_slots = 256

pub type LiveBlocks {
  slots: List<Slot> = List.filled(min_slots, Slot {}),
  used_slots: Int = 0,
  homes: List<u32> = [],  // For each row of the current batch.
  // Each live block has a number, from 1 up to this. A run's events are judged site by site, so a
  // freed block's number isn't given out again until the next run.
  pub readonly number_limit: Size = 1,
  spare: List<u32> = [],
  spare_count: Size = 0,
  freed: List<u32> = [],
  freed_count: Size = 0,
}

pub fn LiveBlocks.new() -> LiveBlocks { LiveBlocks {} }

// Makes sure of the numbers for this many more allocations, and of room for as many frees.
pub fn LiveBlocks.reserve(edit self, count: Int) {
  @spare.grow_to(count, 0)
  @freed.grow_to(@freed_count + count, 0)
  while @spare_count < count {
    @spare[@spare_count] = u32(@number_limit)
    (@spare_count, @number_limit) = (@spare_count + 1, @number_limit + 1)
  }
}

pub fn LiveBlocks.start_run(edit self) {
  @spare.truncate(@spare_count)
  @spare.extend(@freed[..@freed_count])
  (@spare_count, @freed_count) = (@spare.size, 0)
}

// Where the search for an address starts. With only one multiplication, blocks that are evenly
// spaced would crowd into a few homes at some spacings.
inline fn home_of(address: Address, slot_count: u32) -> u32 {
  mixed = address *% 0x9e37_79b9_7f4a_7c15
  hash = (mixed ^ (mixed >> 32)) *% 0xd6e8_feb8_6659_fd93
  u32(((hash >> 32) * u64(slot_count)) >> 32)
}

// Returns the slot that has the address, or else the empty one where the search for it ends.
inline fn search(slots: [Slot], address: Address) -> Int {
  var at = Int(home_of(address, u32(slots.size)))
  while slots[at].address != address and slots[at].address != syntax.null {
    at = if at + 1 < slots.size { at + 1 } else { 0 }
  }

  at
}

// Forgets the addresses that have no block, and leaves room for as many again as are left.
fn LiveBlocks.rebuild(edit self) {
  var live = @slots.take()
  live.retain(slot => slot.is_live())
  live.shrink_to_fit()
  @slots = List.filled(max(min_slots, 4 * live.size), Slot {})
  for slot in live { @slots[search(@slots, slot.address)] = slot }
  @used_slots = live.size
}

// Puts an address in its home slot, adding it if it's new, and returns that slot's index.
inline fn LiveBlocks.bring_home(edit self, address: Address) -> Int {
  require address != syntax.null

  if 2 * @used_slots >= @slots.size { @rebuild() }
  (home, at) = (Int(home_of(address, u32(@slots.size))), search(@slots, address))
  if @slots[at].address == syntax.null {
    if at != home and not @slots[home].is_live() {
      @slots[home].address = address
      return home
    }

    @slots[at].address = address
    @used_slots += 1
  }

  // No slot between the two is empty, so a search still finds the address that's moved away.
  if at != home { @slots.swap(home, at) }
  home
}

pub data InUse { allocated_at: Line }

// Returns the new block's number.
pub inline fn LiveBlocks.add(
  edit self,
  address: Address,
  size: Size,
  site: u32,
  line: Line,
) -> u32 {
  at = @bring_home(address)
  if @slots[at].is_live() { fail InUse { allocated_at: @slots[at].line } }
  @spare_count -= 1
  block = @spare[@spare_count]
  @slots[at] = Slot { address, signed_size: size, site, block, line }
  block
}

// Frees the block at an address, if one is live, and returns its slot as that leaves it.
pub inline fn LiveBlocks.remove(edit self, address: Address) -> Slot? {
  at = @bring_home(address)
  edit slot = @slots[at]
  if not slot.is_live() { return none }
  slot.signed_size = ~slot.signed_size
  @freed[@freed_count] = slot.block
  @freed_count += 1
  slot
}

// In place of a home, this marks a row that isn't a usual alloc or free.
const no_home = u32.max_value()

// Works out the home of each of the batch's addresses, many at a time. If the table is then
// rebuilt, the rest of the batch is only slower, since a slot's address is always compared.
pub simd fn LiveBlocks.find_homes(edit self, batch: Batch) {
  addresses = batch.addresses[..batch.line_count + lookahead]
  @homes.grow_to(addresses.size, no_home)
  edit homes = @homes[..addresses.size]
  slot_count = u32(@slots.size)
  for row, address in addresses {
    homes[row] = if address == other_line { no_home } else { home_of(address, slot_count) }
  }
}

// Does the work of `add` and `remove` for the batch's rows from `from` on, with no branch between
// the two, and adds their events to the run. It returns the first row that needs more than that:
// one of the others, or one whose address isn't at home, whose site is new, or that's at fault.
pub simd fn LiveBlocks.match_usual(
  edit self,
  batch: Batch,
  from: Size,
  site_numbers: [u32],
  first_line: u32,
  owner: u32,
  edit run: Run,
) -> Size {
  require from <= batch.line_count <= u32.max_value() - first_line

  count = batch.line_count - from
  (addresses, homes) = (batch.addresses[from..][..count], @homes[from..][..count + lookahead])
  (sizes, sites) = (batch.sizes[from..][..count], batch.sites[from..][..count])
  edit events = run.events[run.count..][..count]
  edit slots = @slots[..]
  edit freed = @freed[@freed_count..][..count]
  spare = @spare[@spare_count - count..@spare_count]
  line_before = Size(run.lines_before + first_line)

  var done: Size = 0, frees: Size = 0, spare_left: Size = count
  while done < count {
    // Each row so far has taken one spare number or freed one, so neither list can run out.
    invariant frees <= done and spare_left == count - done + frees

    slots.prefetch(homes[done + lookahead])
    edit slot = slots.get(homes[done]) else break
    size = Int(sizes[done])
    if slot.address != addresses[done] or (slot.signed_size ^ size) >= 0 { break }
    new_site = site_numbers.get(sites[done]) else break
    new_block = spare[spare_left - 1]
    (old_size, old_site, old_block) = (slot.signed_size, slot.site, slot.block)
    freed[frees] = old_block

    is_free = size < 0
    signed_size = if is_free { ~old_size } else { size }
    site = if is_free { old_site } else { new_site }
    block = if is_free { old_block } else { new_block }
    (slot.signed_size, slot.site, slot.block, slot.line) =
      (signed_size, site, block, line_before + done)
    events[done] = Event { signed_size, site, block, line: first_line + u32(done), owner }
    (done, frees, spare_left) = (done + 1, frees + Int(is_free), spare_left - 1 + Int(is_free))
  }

  @spare_count -= done - frees
  @freed_count += frees
  run.count += done
  from + done
}
