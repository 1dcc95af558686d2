// Numbers labels in the order that they're met, and finds them again where they lie in a trace.
// Each is handled together with the space before it, so finding one also shows that that's there.
import masks
import ./numbering { Labeling }

pub const key_bytes = 32

// The last 32 bytes of a space and a label, with zeros in front if they're fewer. A label is short
// if its key has the space, and then no other short label has the same key.
type Key = [u8; key_bytes]

// The 32 bytes from index n keep the last n bytes of a key.
const keep_last = zeros_then_ones()

fn zeros_then_ones() -> [u8; 2 * key_bytes] {
  var bytes = [u8(0); 2 * key_bytes]
  bytes[key_bytes..].fill(0xff)
  bytes
}

// The key is of a space and this short label.
pub spec fn is_key_of(key: [u8], label: [u8]) -> Bool {
  opaque
  space_at = key_bytes - 1 - label.size
  key.size == key_bytes and space_at >= 0 and every k, byte in key {
    byte == if k < space_at { 0 } else if k == space_at { ' ' } else { label[k - space_at - 1] }
  }
}

proof fn a_key_has_one_label(key: [u8], label: [u8], other: [u8]) {
  require is_key_of(key, label), is_key_of(key, other)
  claim label == other

  prove key[key_bytes - 1 - label.size] == ' ' and key[key_bytes - 1 - other.size] == ' '
}

pub inline fn key_at(text: [u8], space_at: Int, end: Int) -> Key {
  require key_bytes <= end <= text.size, 0 <= space_at <= end
  claim if 0 < end - space_at <= key_bytes and text[space_at] == ' ' {
    is_key_of(result, text[space_at + 1..end])
  }

  kept = min(end - space_at, key_bytes)
  var key: Key = [0; key_bytes]
  for k in 0..key_bytes { key[k] = text[end - key_bytes + k] & keep_last[kept + k] }
  key
}

// A table's hash depends on these random numbers, so that no trace can be written to crowd it.
type Salt = [u64; 3]

inline fn mix(left: u64, right: u64) -> u64 { (left *% right) ^ left.mul_high(right) }

// No two of a label's words meet before the salt is in, or one could make up for the other.
inline fn hash_of_key(key: [u8], salt: Salt) -> u64 {
  require key.size == key_bytes

  tail = mix(key.load_le64(24) ^ salt[0], key.load_le64(16) ^ salt[1])
  mix(key.load_le64(8) ^ tail, key.load_le64(0) ^ salt[2])
}

inline fn hash_at(text: [u8], space_at: Int, end: Int, salt: Salt) -> u64 {
  require key_bytes <= end <= text.size, 0 <= space_at <= end

  var head = salt[0]
  for at in space_at..end - key_bytes by 8 { head = mix(text.load_le64(at) ^ head, salt[1]) }
  hash_of_key(key_at(text, space_at, end), [head, salt[1], salt[2]])
}

const empty = u32.max_value()

// Each label's slot is the first free one from its hash. With this many slots to spare, a search
// nearly always ends at the first, which keeps its branch predictable.
const slots_per_label = 8

pub type Labels {
  salt: Salt,
  slots: List<u32> = List.filled(64, empty),
  keys: List<Key> = [],  // A long label has zeros here, so that it's never taken for a short one.
  store: List<u8> = List.filled(key_bytes, 0),  // Room for a key, and then every space and label.
  bounds: List<Int> = [key_bytes],
  pub readonly all: ProofOnly<Labeling> = proof_only([]),
}
  claim 0 < @slots.size <= 64 + 2 * slots_per_label * @keys.size and @keys.size <= empty
  claim every number in @slots { number == empty or number < @keys.size }
  claim @bounds.size == @keys.size + 1
    and (every bound in @bounds { key_bytes <= bound <= @bounds[@keys.size] <= @store.size })
    and every number in 0..@keys.size { @bounds[number] < @bounds[number + 1] }
  claim @all.size == @keys.size and every number, label in @all {
    @store[@bounds[number] + 1..@bounds[number + 1]] == label
      and (is_key_of(@keys[number], label) or every byte in @keys[number] { byte == 0 })
  }

// That many would take some hundreds of gigabytes.
pub fn too_many_labels() -> never { panic("a trace has fewer than 2^32 - 1 labels") }

pub fn Labels.new() -> Labels {
  bytes = Random.bytes(24)
  Labels { salt: [bytes.load_le64(0), bytes.load_le64(8), bytes.load_le64(16)] }
}

pub fn Labels.count(self) -> Size { @keys.size }

// Finds a short label by its key.
pub inline fn Labels.find_short(self, key: [u8]) -> u32? {
  require key.size == key_bytes
  claim if result is some(number) {
    number < @all.size
      and every label: List<u8> { not is_key_of(key, label) or @all[number] == label }
  }

  var slot = Int.wrap(hash_of_key(key, @salt))
  loop {
    slot &= @slots.size - 1
    number = @slots[slot]
    known = try @keys.get(number)
    if masks.bitmask_x32(k => known[k] == key[k]) == u32.max_value() {
      prove every label: List<u8> { not is_key_of(key, label) or @all[number] == label } by {
        if is_key_of(key, label) {
          prove key[key_bytes - 1 - label.size] == ' '
          a_key_has_one_label(key, label, @all[number])
        }
      }

      return number
    }

    slot += 1
  }
}

// Finds the space and the label that are at `space_at..end`.
pub simd fn Labels.find(self, text: [u8], space_at: Int, end: Int) -> u32? {
  require key_bytes <= end <= text.size, 0 <= space_at <= end
  claim if result is some(number) {
    space_at < end and @all.get(number) == text[space_at + 1..end]
  }

  var slot = Int.wrap(hash_at(text, space_at, end, @salt))
  loop {
    slot &= @slots.size - 1
    number = @slots[slot]
    if number == empty { return none }
    if @store[@bounds[number]..@bounds[number + 1]] == text[space_at..end] { return number }
    slot += 1
  }
}

// Returns a label's number, which for a new one is the count of those before it.
pub fn Labels.number(edit self, label: [u8]) -> u32 {
  claim @all == if result == (old @all).size { old @all + [label] } else { old @all }
  claim @all.get(result) == label

  // The label is looked for where it would be stored. If it's found, the next one takes its place.
  space_at = @bounds[@keys.size]
  @store.truncate(space_at)
  @store.push(' ')
  @store.extend(label)
  if @find(@store, space_at, @store.size) is some(number) { return number }

  if @keys.size >= empty { too_many_labels() }
  number = u32(@keys.size)
  is_short = label.size < key_bytes
  @keys.push(if is_short { key_at(@store, space_at, @store.size) } else { [0; key_bytes] })
  @bounds.push(@store.size)
  @all = proof_only(@all + [label])
  if @keys.size * slots_per_label <= @slots.size {
    @place(number)
  } else {
    @slots = List.filled(2 * @slots.size, empty)
    for other in 0..=number { @place(other) }
  }

  number
}

fn Labels.place(edit self, number: u32) {
  hash = hash_at(@store, @bounds[number], @bounds[number + 1], @salt)
  var slot = Int.wrap(hash) & (@slots.size - 1)
  while @slots[slot] != empty { slot = (slot + 1) & (@slots.size - 1) }
  @slots[slot] = number
}
