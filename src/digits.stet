// Reads numbers without a branch for each digit. A number ends at the first byte that isn't one of
// its digits, and if it has none, its value is 0.
part digit_proofs

import masks

// The text starts with just `count` digits, which have this value.
pub spec fn starts_with_number(text: [u8], radix: Int, value: Int, count: Int) -> Bool {
  0 <= count <= text.size
    and (every at in 0..count { digit_of(text[at]) < radix })
    and (count == text.size or digit_of(text[count]) >= radix)
    and value == value_of_digits(text[..count], radix)
}

inline fn is_hex(byte: u8) -> Bool {
  claim result == (digit_of(byte) < 16)

  (byte -% '0' < 10) | ((byte | 0x20) -% 'a' < 6)
}

// This is some number below 16 even if the byte isn't a digit, so that it leaves its neighbor
// alone.
inline fn nibble_of(byte: u8) -> u8 {
  claim result < 16 and (digit_of(byte) >= 16 or result == digit_of(byte))

  min(byte -% '0', (byte | 0x20) -% ('a' - 10)) & 15
}

// Packs the two nibbles at `at` into a byte.
inline fn pair_at(nibbles: [u8], at: Int) -> u8 {
  require 0 <= at <= nibbles.size - 2
  claim if nibbles[at] < 16 and nibbles[at + 1] < 16 {
    result == 16 * nibbles[at] + nibbles[at + 1]
  }

  u8.wrap((nibbles.load_le16(at) *% 0x1001) >> 8)
}

pub type HexCount = u8 where it <= 16

// Returns the value and the count of the hex digits that 16 bytes start with.
pub inline fn hex(text: [u8]) -> (u64, HexCount) {
  require text.size == 16
  claim starts_with_number(text, 16, result.0, result.1)

  count = (~u32(masks.bitmask_x16(k => is_hex(text[k])))).trailing_zeros()
  var nibbles = [u8(0); 16], pairs = [u8(0); 8]
  for k in 0..16 { nibbles[k] = nibble_of(text[k]) }
  for k in 0..8 { pairs[k] = pair_at(nibbles, 2 * k) }
  proof {
    pairs_are_packed(pairs.load_be64(0), pairs, nibbles)
    hex_has_value(pairs.load_be64(0), nibbles, text, count)
  }

  (if count == 0 { 0 } else { pairs.load_be64(0) >> (64 - 4 * count) }, u8(count))
}

// The same for eight numbers at once, which start 16 bytes apart.
pub inline fn eight_hex(text: [u8], edit values: [u64], edit counts: [HexCount]) {
  require text.size == 128, values.size == 8, counts.size == 8
  claim every k in 0..8 {
    starts_with_number(text[16 * k..16 * k + 16], 16, values[k], counts[k])
  }

  var nibbles = [u8(0); 128], flags = [u8(0); 128]
  for k in 0..128 {
    nibbles[k] = nibble_of(text[k])
    flags[k] = if is_hex(text[k]) { 0 } else { 8 }
  }

  var pairs = [u8(0); 64], flag_pairs = [u8(0); 64]
  for k in 0..64 { pairs[k] = pair_at(nibbles, 2 * k) }
  for k in 0..64 { flag_pairs[k] = pair_at(flags, 2 * k) }

  prove are_split(text, nibbles, flags)
  prove are_pairs_of(pairs, nibbles) and are_pairs_of(flag_pairs, flags)

  var all_digits = [u64(0); 8], all_flags = [u64(0); 8]
  for k in 0..8 { all_digits[k] = pairs.load_le64(8 * k).swap_bytes() }
  for k in 0..8 { all_flags[k] = flag_pairs.load_le64(8 * k).swap_bytes() }
  for k in 0..8 {
    count = all_flags[k].leading_zeros()
    proof {
      (from, to) = (16 * k, 16 * k + 16)
      part_is_packed(all_digits[k], pairs, nibbles, k)
      part_is_packed(all_flags[k], flag_pairs, flags, k)
      flagged_hex_is_read(
        all_digits[k],
        all_flags[k],
        nibbles[from..to],
        flags[from..to],
        text[from..to],
      )
    }

    values[k] = if count == 0 { 0 } else { all_digits[k] >> (64 - count) }
    counts[k] = u8(count / 4)
  }
}

// Returns the number whose digits are the word's bytes, from the lowest.
inline fn join_digits(ones: u64) -> u32 {
  proved require every k in 0..8 { byte_of(ones, k) <= 9 }
  claim result
    == 10_000_000 * byte_of(ones, 0)
      + 1_000_000 * byte_of(ones, 1)
      + 100_000 * byte_of(ones, 2)
      + 10_000 * byte_of(ones, 3)
      + 1000 * byte_of(ones, 4)
      + 100 * byte_of(ones, 5)
      + 10 * byte_of(ones, 6)
      + byte_of(ones, 7)

  // Each multiplication joins neighboring numbers, and so halves how many there are.
  pairs = ((ones *% (1 + (10 << 8))) >> 8) & 0x00ff_00ff_00ff_00ff
  fours = ((pairs *% (1 + (100 << 16))) >> 16) & 0x0000_ffff_0000_ffff
  u32((fours *% (1 + (10_000 << 32))) >> 32)
}

// Returns how many of the word's bytes, from the lowest, are at most 9.
inline fn count_digits(values: u64) -> Int {
  claim 0 <= result <= 8
  claim every k in 0..8 {
    if k <= result { (byte_of(values, k) <= 9) == (k < result) }
  } by bits

  flags = ((values +% 0x7676_7676_7676_7676) | values) & 0x8080_8080_8080_8080
  flags.trailing_zeros() / 8
}

// Returns the value and the count of the decimal digits that 8 bytes start with.
pub inline fn decimal(text: [u8]) -> (u32, Int) {
  require text.size == 8
  claim result.0 < 100_000_000 and starts_with_number(text, 10, result.0, result.1)

  values = text.load_le64(0) ^ 0x3030_3030_3030_3030
  proof bytes_are_digits(text, values)
  count = count_digits(values)
  if count == 0 { return (0, 0) }
  ones = values <<% (64 - 8 * count)
  proof {
    bytes_are_moved_up(values, count)
    decimal_has_value(ones, text, count, 8)
  }

  (join_digits(ones), count)
}
