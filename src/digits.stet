// Reads numbers without a branch for each digit. A number ends at the first byte that isn't one of
// its digits, and if it has none, its value is 0.
import masks

inline fn is_hex(byte: u8) -> Bool { (byte -% '0' < 10) | ((byte | 0x20) -% 'a' < 6) }

// This is some number below 16 even if the byte isn't a digit, so that it leaves its neighbor
// alone.
inline fn nibble_of(byte: u8) -> u8 { min(byte -% '0', (byte | 0x20) -% ('a' - 10)) & 15 }

// Packs the two nibbles at `at` into a byte.
inline fn pair_at(nibbles: [u8], at: Int) -> u8 {
  require 0 <= at <= nibbles.size - 2

  u8.wrap((nibbles.load_le16(at) *% 0x1001) >> 8)
}

pub type HexCount = u8 where it <= 16

// Returns the value and the count of the hex digits that 16 bytes start with.
pub inline fn hex(text: [u8]) -> (u64, HexCount) {
  require text.size == 16

  count = (~u32(masks.bitmask_x16(k => is_hex(text[k])))).trailing_zeros()
  var nibbles = [u8(0); 16], pairs = [u8(0); 8]
  for k in 0..16 { nibbles[k] = nibble_of(text[k]) }
  for k in 0..8 { pairs[k] = pair_at(nibbles, 2 * k) }
  (if count == 0 { 0 } else { pairs.load_be64(0) >> (64 - 4 * count) }, u8(count))
}

// The same for eight numbers at once, which start 16 bytes apart.
pub inline fn eight_hex(text: [u8], edit values: [u64], edit counts: [HexCount]) {
  require text.size == 128, values.size == 8, counts.size == 8

  var nibbles = [u8(0); 128], flags = [u8(0); 128]
  for k in 0..128 {
    nibbles[k] = nibble_of(text[k])
    flags[k] = if is_hex(text[k]) { 0 } else { 8 }
  }

  var pairs = [u8(0); 64], flag_pairs = [u8(0); 64]
  for k in 0..64 { pairs[k] = pair_at(nibbles, 2 * k) }
  for k in 0..64 { flag_pairs[k] = pair_at(flags, 2 * k) }

  var all_digits = [u64(0); 8], all_flags = [u64(0); 8]
  for k in 0..8 { all_digits[k] = pairs.load_le64(8 * k).swap_bytes() }
  for k in 0..8 { all_flags[k] = flag_pairs.load_le64(8 * k).swap_bytes() }
  for k in 0..8 {
    count = all_flags[k].leading_zeros()
    values[k] = if count == 0 { 0 } else { all_digits[k] >> (64 - count) }
    counts[k] = u8(count / 4)
  }
}

// Returns the value and the count of the decimal digits that 8 bytes start with.
pub inline fn decimal(text: [u8]) -> (u32, Int) {
  require text.size == 8
  claim result.0 < 100_000_000 and 0 <= result.1 <= 8 by bits

  values = text.load_le64(0) ^ 0x3030_3030_3030_3030
  flags = ((values +% 0x7676_7676_7676_7676) | values) & 0x8080_8080_8080_8080
  count = flags.trailing_zeros() / 8
  if count == 0 { return (0, 0) }

  // Each multiplication joins neighboring numbers, and so halves how many there are.
  ones = values <<% (64 - 8 * count)
  pairs = ((ones *% (1 + (10 << 8))) >> 8) & 0x00ff_00ff_00ff_00ff
  fours = ((pairs *% (1 + (100 << 16))) >> 16) & 0x0000_ffff_0000_ffff
  (u32((fours *% (1 + (10_000 << 32))) >> 32), count)
}
