// The blocks that are live, by their addresses.
//
// An address keeps its slot after its block is freed, and is moved to its home slot whenever it's
// looked for. As a heap soon uses a freed address again, nearly every event finds its address at
// home, and has nothing to insert or remove.
import ./batch { Batch, rows_ahead, other_line }
import ./events { Event, Run }
import ./results { Line }
import ./slots {
  Held, Salt, Slot, bring_home, has_just, home_of, is_table, min_slots, rebuild,
  slot_is_its_address,
}
import ./syntax { Address }

pub type LiveBlocks {
  salt: Salt,
  slots: List<Slot> = List.filled(min_slots, Slot {}),
  used_slots: Int = 0,
  homes: List<u32> = [],  // For each row of the current batch.
  // Each live block has a number, from 1 up to this. A run's events are judged site by site, so a
  // freed block's number isn't given out again until the next run.
  pub readonly number_limit: Size = 1,
  spare: List<u32> = [],
  spare_count: Size = 0,
  freed: List<u32> = [],
  freed_count: Size = 0,
  pub readonly held: ProofOnly<Held> = proof_only(SpecMap()),
}
  claim is_table(@slots, @salt) and has_just(@slots, @held) and @slots.size <= no_home
  claim @spare_count <= @spare.size and @freed_count <= @freed.size
  claim are_dealt(@spare[..@spare_count], @freed[..@freed_count], @held, @number_limit)

pub spec fn is_unused(number: u32, held: Held) -> Bool {
  every address: Address { held.get(address)?.block != number }
}

// No number is in two places, and each is below the limit.
spec fn are_dealt(spare: [u32], freed: [u32], held: Held, limit: Int) -> Bool {
  opaque
  are_idle(spare, held, limit)
    and are_idle(freed, held, limit)
    and (every number in spare {
      every other in freed { other != number }
    })
    and every address: Address {
      if held.get(address) is some(slot) {
        slot.block < limit
          and every other: Address { other == address or held.get(other)?.block != slot.block }
      }
    }
}

spec fn are_idle(numbers: [u32], held: Held, limit: Int) -> Bool {
  every at, number in numbers {
    number < limit
      and is_unused(number, held)
      and every earlier in 0..at { numbers[earlier] != number }
  }
}

proof fn number_is_taken(spare: [u32], freed: [u32], held: Held, limit: Int, slot: Slot) {
  require are_dealt(spare, freed, held, limit), spare.last() == slot.block
  claim is_unused(slot.block, held)
  claim are_dealt(spare[..spare.size - 1], freed, held.with_entry(slot.address, slot), limit)
}

proof fn number_is_freed(spare: [u32], freed: [u32], held: Held, limit: Int, slot: Slot) {
  require are_dealt(spare, freed, held, limit), held.get(slot.address) == slot
  claim are_dealt(spare, freed + [slot.block], held.without(slot.address), limit)
}

// What's live after an event at this address, or none if the event is wrong. A new block needs an
// address and a number that no live one has, and a free has to be of the block that's there.
pub spec fn after_event(held: Held, address: Address, event: Event, lines_before: Size) -> Held? {
  Event { signed_size, site, block, .. } = event
  if signed_size >= 0 {
    if held.has(address) or not is_unused(block, held) { return none }
    return held.with_entry(address, Slot {
      address,
      signed_size,
      site,
      block,
      line: lines_before + event.line,
    })
  }

  slot = try held.get(address)
  if (slot.signed_size, slot.site, slot.block) != (~signed_size, site, block) { return none }
  held.without(address)
}

pub spec fn after_events(
  held: Held,
  addresses: [Address],
  events: [Event],
  lines_before: Size,
) -> Held? {
  last = events.last() else return held
  before = try after_events(held, addresses, events[..events.size - 1], lines_before)
  after_event(before, try addresses.get(events.size - 1), last, lines_before)
}

// The event is the kind that this row of the batch's columns has, with its size and its site.
pub spec fn is_of_row(event: Event, batch: Batch, row: Int, site_numbers: [u32]) -> Bool {
  batch.addresses.get(row) is some(address)
    and batch.sizes.get(row) is some(size)
    and batch.sites.get(row) is some(site)
    and address != other_line
    and if size < 0 {
      event.signed_size < 0
    } else {
      event.signed_size == size and site_numbers.get(site) == event.site
    }
}

pub fn LiveBlocks.new() -> LiveBlocks { LiveBlocks { salt: Random.bytes(8).load_le64(0) } }

// Makes sure of the numbers for this many more allocations, and of room for as many frees.
pub fn LiveBlocks.reserve(edit self, count: Int) {
  claim identical(@held, old @held)

  @spare.grow_to(count, 0)
  @freed.grow_to(@freed_count + count, 0)
  while @spare_count < count {
    @spare[@spare_count] = u32(@number_limit)
    (@spare_count, @number_limit) = (@spare_count + 1, @number_limit + 1)
  }
}

pub fn LiveBlocks.start_run(edit self) {
  claim identical(@held, old @held)

  @spare.truncate(@spare_count)
  @spare.extend(@freed[..@freed_count])
  (@spare_count, @freed_count) = (@spare.size, 0)
}

// Returns the index of the address's slot.
inline fn LiveBlocks.find(edit self, address: Address) -> Int {
  claim 0 <= result < @slots.size and @slots[result].address == address and address != syntax.null

  if 2 * @used_slots >= @slots.size { @used_slots = rebuild(edit @slots, @salt, @held) }
  bring_home(edit @slots, @salt, address, edit @used_slots, @held)
}

pub data InUse { allocated_at: Line }

// Returns the new block's number.
pub inline fn LiveBlocks.add(
  edit self,
  address: Address,
  size: Size,
  site: u32,
  line: Line,
) -> u32 {
  claim fails == (old @held).has(address)
  claim if succeeds { is_unused(result, old @held) }
  claim if succeeds {
    identical(@held, (old @held).with_entry(address, Slot {
      address,
      signed_size: size,
      site,
      block: result,
      line,
    }))
  }

  at = @find(address)
  if @slots[at].is_live() { fail InUse { allocated_at: @slots[at].line } }
  block = @spare[@spare_count - 1]
  slot = Slot { address, signed_size: size, site, block, line }
  proof slot_is_its_address(@slots, @salt, @held, at, slot)
  @spare_count -= 1
  @slots[at] = slot
  @held = proof_only(@held.with_entry(address, slot))
  block
}

// Frees the block at an address, if one is live, and returns its slot as that leaves it.
pub inline fn LiveBlocks.remove(edit self, address: Address) -> Slot? {
  claim if (old @held).get(address) is some(slot) {
    result == Slot { ..slot, signed_size: ~slot.signed_size }
      and identical(@held, (old @held).without(address))
  } else {
    result is none and identical(@held, old @held)
  }

  at = @find(address)
  proof slot_is_its_address(@slots, @salt, @held, at, Slot {
    ..@slots[at],
    signed_size: ~@slots[at].signed_size,
  })

  edit slot = @slots[at]
  if not slot.is_live() { return none }
  proof number_is_freed(@spare[..@spare_count], @freed[..@freed_count], @held, @number_limit, slot)
  slot.signed_size = ~slot.signed_size
  @held = proof_only(@held.without(address))
  @freed[@freed_count] = slot.block
  @freed_count += 1
  slot
}

// In place of a home, this marks a row that isn't a usual alloc or free.
const no_home = u32.max_value()

// No row that isn't a usual one has a home.
pub spec fn LiveBlocks.has_homes_for(self, batch: Batch) -> Bool {
  batch.line_count <= min(@homes.size, batch.addresses.size) and every row in 0..batch.line_count {
    batch.addresses[row] != other_line or @homes[row] == no_home
  }
}

// Works out the home of each of the batch's addresses, many at a time. If the table is then
// rebuilt, the rest of the batch is only slower, since a slot's address is always compared.
pub simd fn LiveBlocks.find_homes(edit self, batch: Batch) {
  claim @has_homes_for(batch)

  addresses = batch.addresses[..batch.line_count + rows_ahead]
  @homes.grow_to(addresses.size, no_home)
  edit homes = @homes[..addresses.size]
  (slot_count, salt) = (u32(@slots.size), @salt)
  for row, address in addresses {
    homes[row] = if address == other_line { no_home } else { home_of(address, slot_count, salt) }
  }
}

// Does the work of `add` and `remove` for the batch's rows from `from` on, with no branch between
// the two, and adds their events to the run. It returns the first row that needs more than that:
// one of the others, or one whose address isn't at home, whose site is new, or that's at fault.
pub simd fn LiveBlocks.match_usual(
  edit self,
  batch: Batch,
  from: Size,
  site_numbers: [u32],
  first_line: u32,
  owner: u32,
  edit run: Run,
) -> Size {
  require from <= batch.line_count <= u32.max_value() - first_line
  proved require @has_homes_for(batch)
  spec before = old run.events[..run.count]
  claim from <= result <= batch.line_count and run.count == before.size + result - from
  claim run == Run { ..old run, events: run.events, count: run.count }
  claim run.count <= run.events.size and run.events[..before.size] == before
  claim every done, event in run.events[before.size..run.count] {
    is_of_row(event, batch, from + done, site_numbers)
      and event.line == first_line + done
      and event.owner == owner
  }

  claim identical(
    after_events(
      old @held,
      batch.addresses[from..],
      run.events[before.size..run.count],
      run.lines_before,
    ),
    some(@held),
  )

  spec (all_spare, freed_before) = (@spare, @freed[..@freed_count])
  spec lines_before = run.lines_before
  count = batch.line_count - from
  (addresses, homes) = (batch.addresses[from..][..count], @homes[from..][..count + rows_ahead])
  (sizes, sites) = (batch.sizes[from..][..count], batch.sites[from..][..count])
  edit events = run.events[run.count..][..count]
  edit slots = @slots[..]
  edit freed = @freed[@freed_count..][..count]
  spare = @spare[@spare_count - count..@spare_count]
  line_before = Size(run.lines_before + first_line)

  var done: Size = 0, frees: Size = 0, spare_left: Size = count
  spec var held = @held
  while done < count {
    invariant identical(
      after_events(@held, batch.addresses[from..], events[..done], lines_before),
      some(held),
    )

    // Each row so far has taken one spare number or freed one, so neither list can run out.
    invariant frees <= done and spare_left == count - done + frees

    slots.prefetch(homes[done + rows_ahead])
    spec slots_before = slots
    edit slot = slots.get(homes[done]) else break
    size = Int(sizes[done])
    if slot.address != addresses[done] or (slot.signed_size ^ size) >= 0 { break }
    new_site = site_numbers.get(sites[done]) else break
    new_block = spare[spare_left - 1]
    (old_size, old_site, old_block) = (slot.signed_size, slot.site, slot.block)
    freed[frees] = old_block

    is_free = size < 0
    signed_size = if is_free { ~old_size } else { size }
    site = if is_free { old_site } else { new_site }
    block = if is_free { old_block } else { new_block }
    spec new = Slot { address: slot.address, signed_size, site, block, line: line_before + done }
    proof slot_is_its_address(slots_before, @salt, held, homes[done], new)
    spec spare_now = all_spare[..@spare_count - done + frees]
    proof if is_free {
      number_is_freed(spare_now, freed_before + freed[..frees], held, @number_limit, slot)
    } else {
      number_is_taken(spare_now, freed_before + freed[..frees], held, @number_limit, new)
    }

    spec held = if is_free { held.without(new.address) } else { held.with_entry(new.address, new) }
    (slot.signed_size, slot.site, slot.block, slot.line) =
      (signed_size, site, block, line_before + done)
    events[done] = Event { signed_size, site, block, line: first_line + u32(done), owner }
    (done, frees, spare_left) = (done + 1, frees + Int(is_free), spare_left - 1 + Int(is_free))
  }

  @held = proof_only(held)
  @spare_count -= done - frees
  @freed_count += frees
  run.count += done
  from + done
}
