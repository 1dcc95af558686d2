// A hash table of addresses. Each is in the first slot from its home that was empty.
import ./events { SignedSize }
import ./results { Line }
import ./syntax { Address, null }

// An address, and its latest event.
pub data Slot {
  address: Address = null,  // It's null if the slot is empty.
  signed_size: SignedSize = -1,
  site: u32 = 0,
  block: u32 = 0,
  line: Line = 0,
}

pub inline fn Slot.is_live(self) -> Bool { @signed_size >= 0 }

// The slots of the live blocks, by their addresses.
pub type Held = SpecMap<Address, Slot>

// A table's hash depends on this random number, so that no trace can be written to crowd it.
pub type Salt = u64

// Where the search for an address starts. With only one multiplication, blocks that are evenly
// spaced would crowd into a few homes at some spacings.
pub inline fn home_of(address: Address, slot_count: u32, salt: Salt) -> u32 {
  claim slot_count == 0 or result < slot_count

  mixed = (address ^ salt) *% 0x9e37_79b9_7f4a_7c15
  hash = (mixed ^ (mixed >> 32)) *% 0xd6e8_feb8_6659_fd93
  u32(((hash >> 32) * u64(slot_count)) >> 32)
}

spec fn home_in(size: Int, address: Address, salt: Salt) -> Int {
  opaque

  claim size <= 0 or 0 <= result < size

  home_of(address, u32.of(size) else 0, salt)
}

// A search from `from` passes `at` before it comes to `to`.
spec fn is_on_the_way(at: Int, from: Int, to: Int) -> Bool {
  if from <= to { from <= at < to } else { at >= from or at < to }
}

// No address has two slots, and a search finds each.
pub spec fn is_table(slots: [Slot], salt: Salt) -> Bool {
  opaque
  every at, slot in slots {
    if slot.address != null {
      every other in 0..slots.size {
        (other == at or slots[other].address != slot.address)
          and (slots[other].address != null
            or not is_on_the_way(other, home_in(slots.size, slot.address, salt), at))
      }
    }
  }
}

// The live slots are just those that are held.
pub spec fn has_just(slots: [Slot], held: Held) -> Bool {
  opaque
  (every slot in slots {
    if slot.is_live() { slot.address != null and held.get(slot.address) == slot }
  })
    and every address: Address {
      if held.get(address) is some(slot) {
        slot.address == address and slot.is_live() and slots.has(slot)
      }
    }
}

// Returns the slot that has the address, or else the empty one where the search for it ends.
inline fn search(slots: [Slot], salt: Salt, address: Address) -> Int {
  claim 0 <= result < slots.size <= u32.max_value()
  claim slots[result].address == address or slots[result].address == null
  claim every at, slot in slots {
    if is_on_the_way(at, home_in(slots.size, address, salt), result) {
      slot.address != address and slot.address != null
    }
  }

  var at = Int(home_of(address, u32(slots.size), salt))
  while slots[at].address != address and slots[at].address != null {
    at = if at + 1 < slots.size { at + 1 } else { 0 }
  }

  at
}

// Puts an address in its home slot, adding it if it's new, and returns that slot's index.
pub inline fn bring_home(
  edit slots: [Slot],
  salt: Salt,
  address: Address,
  edit used: Int,
  held: ProofOnly<Held>,
) -> Int {
  require address != null
  proved require is_table(slots, salt) and has_just(slots, held)
  claim is_table(slots, salt) and has_just(slots, held)
  claim 0 <= result < slots.size and slots[result].address == address

  (home, at) = (Int(home_of(address, u32(slots.size), salt)), search(slots, salt, address))
  prove home == home_in(slots.size, address, salt)
  if slots[at].address == null {
    if at != home and not slots[home].is_live() {
      slots[home].address = address
      return home
    }

    slots[at].address = address
    used += 1
  }

  // No slot between the two is empty, so a search still finds the address that's moved away.
  if at != home { slots.swap(home, at) }
  home
}

// A slot says whether its address has a live block, and a change to it affects no other address.
pub proof fn slot_is_its_address(slots: [Slot], salt: Salt, held: Held, at: Int, new: Slot) {
  require is_table(slots, salt), has_just(slots, held)
  require 0 <= at < slots.size, slots[at].address == new.address, new.address != null

  spec after = slots.with_item_at(at, new)
  claim held.get(new.address) == if slots[at].is_live() { some(slots[at]) } else { none }
  claim is_table(after, salt)
  claim has_just(
    after,
    if new.is_live() { held.with_entry(new.address, new) } else { held.without(new.address) },
  )
}

pub const min_slots = 256

// Forgets the addresses that have no block, and leaves room for as many again as are left. Returns
// how many that is.
pub fn rebuild(edit slots: List<Slot>, salt: Salt, held: ProofOnly<Held>) -> Int {
  proved require has_just(slots, held)
  claim is_table(slots, salt) and has_just(slots, held) and slots.size <= u32.max_value()

  var live = slots.take()
  live.retain(slot => slot.is_live())
  live.shrink_to_fit()
  slots = List.filled(max(min_slots, 4 * live.size), Slot {})
  for done, slot in live {
    invariant every placed in live[..done] { slots.has(placed) }

    slots[search(slots, salt, slot.address)] = slot
  }

  live.size
}
