// The lemmas that tie the bits of a word to the digits that it was made from.
part of digits

// Bytes are counted from the lowest, and nibbles from the highest.
spec fn byte_of(word: u64, k: Int) -> Int {
  require 0 <= k < 8

  Int((word >> (8 * k)) & 255)
}

spec fn nibble_at(word: u64, k: Int) -> Int {
  require 0 <= k < 16

  Int((word >> (60 - 4 * k)) & 15)
}

spec fn is_packed(word: u64, nibbles: [u8]) -> Bool {
  nibbles.size == 16 and every k in 0..16 { nibble_at(word, k) == nibbles[k] }
}

proof fn pairs_are_packed(word: u64, pairs: [u8], nibbles: [u8]) {
  require pairs.size == 8, nibbles.size == 16, word == pairs.load_be64(0)
  require every k in 0..16 { nibbles[k] < 16 }
  require every k in 0..8 { pairs[k] == 16 * nibbles[2 * k] + nibbles[2 * k + 1] }
  claim is_packed(word, nibbles)
}

spec fn are_pairs_of(pairs: [u8], nibbles: [u8]) -> Bool {
  nibbles.size == 2 * pairs.size
    and (every nibble in nibbles { nibble < 16 })
    and every k, pair in pairs { pair == 16 * nibbles[2 * k] + nibbles[2 * k + 1] }
}

proof fn part_is_packed(word: u64, pairs: [u8], nibbles: [u8], part: Int) {
  require 0 <= part < 8, pairs.size == 64, are_pairs_of(pairs, nibbles)
  require word == pairs.load_le64(8 * part).swap_bytes()

  spec own = nibbles[16 * part..16 * part + 16]
  claim is_packed(word, own)
}

proof fn hex_has_value(word: u64, nibbles: [u8], text: [u8], count: Int) {
  require is_packed(word, nibbles), 0 <= count <= 16, text.size == 16
  require every k in 0..count { nibbles[k] == digit_of(text[k]) }
  decreases count
  claim value_of_digits(text[..count], 16) == if count == 0 { 0 } else { word >> (64 - 4 * count) }

  if count > 0 { hex_has_value(word, nibbles, text, count - 1) }
}

proof fn flags_give_count(word: u64, flags: [u8]) {
  require is_packed(word, flags), every flag in flags { flag == 0 or flag == 8 }

  spec zeros = word.leading_zeros()
  claim zeros % 4 == 0 and every k in 0..16 {
    if 4 * k <= zeros { (flags[k] == 0) == (4 * k < zeros) }
  }

  first_flag_is_found(word)
}

// Each byte has a flag, which is 0 for a hex digit, and then it has that digit's nibble.
spec fn are_split(text: [u8], nibbles: [u8], flags: [u8]) -> Bool {
  nibbles.size == text.size and flags.size == text.size and every k, byte in text {
    if digit_of(byte) < 16 { flags[k] == 0 and nibbles[k] == digit_of(byte) } else { flags[k] == 8 }
  }
}

proof fn flagged_hex_is_read(word: u64, flag_word: u64, nibbles: [u8], flags: [u8], text: [u8]) {
  require is_packed(word, nibbles), is_packed(flag_word, flags), are_split(text, nibbles, flags)

  spec zeros = flag_word.leading_zeros()
  claim starts_with_number(text, 16, if zeros == 0 { 0 } else { word >> (64 - zeros) }, zeros / 4)

  flags_give_count(flag_word, flags)
  hex_has_value(word, nibbles, text, zeros / 4)
}

proof fn first_flag_is_found(word: u64) {
  require every k in 0..16 { nibble_at(word, k) == 0 or nibble_at(word, k) == 8 }

  spec zeros = word.leading_zeros()
  claim zeros % 4 == 0 by bits
  claim every k in 0..16 {
    if 4 * k <= zeros { (nibble_at(word, k) == 0) == (4 * k < zeros) }
  } by bits
}

proof fn bytes_are_digits(text: [u8], values: u64) {
  require text.size == 8, values == text.load_le64(0) ^ 0x3030_3030_3030_3030
  claim every k in 0..8 { min(byte_of(values, k), 10) == min(digit_of(text[k]), 10) }
}

proof fn bytes_are_moved_up(word: u64, count: Int) {
  require 1 <= count <= 8
  claim every k in 0..8 {
    byte_of(word <<% (64 - 8 * count), k)
      == if k < 8 - count { 0 } else { byte_of(word, k - 8 + count) }
  } by bits
}

spec fn value_of_bytes(word: u64, count: Int) -> Int {
  require 0 <= count <= 8

  if count == 0 {
    0
  } else {
    10 * value_of_bytes(word, count - 1) + byte_of(word, count - 1)
  }
}

// The word has some zeros, and then the text's first `count` digits.
proof fn decimal_has_value(word: u64, text: [u8], count: Int, done: Int) {
  require 0 <= count <= 8, 0 <= done <= 8, text.size == 8
  require every k in 0..8 {
    byte_of(word, k) == if k < 8 - count { 0 } else { digit_of(text[k - 8 + count]) }
  }

  decreases done
  claim value_of_bytes(word, done) == value_of_digits(text[..max(done - 8 + count, 0)], 10)

  if done > 0 { decimal_has_value(word, text, count, done - 1) }
}
