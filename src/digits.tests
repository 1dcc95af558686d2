// Some digits, then every byte in turn, and then more digits that mustn't be read if that ends
// them.
fn texts(digits: Str, count: Int) -> List<List<u8>> {
  List.filled_by(256, byte => concat([digits[..count], [u8(byte)], digits]))
}

fn plain(text: [u8], radix: Int) -> (u64, Int) {
  count = text.find_where(byte => byte.to_digit(radix) is none) else text.size
  (text[..count].parse_digits_u64(radix) else 0, count)
}

test "hex is read up to the first byte that isn't a digit" {
  for eight in texts(each("f0e1D2c3B4a59687", "0000000000000001"), each(0..=16)).chunks(8) {
    var values = [u64(0); 8], counts: [HexCount; 8] = [0; 8]
    eight_hex(eight.flat_map(text => copy text[..16]), edit values, edit counts)
    for k, text in eight {
      expect (values[k], Int(counts[k])) == plain(text[..16], 16)
      expect hex(text[..16]) == (values[k], counts[k])
    }
  }
}

test "a decimal is read up to the first byte that isn't a digit" {
  for text in texts(each("99999999", "10203045", "00000876"), each(0..=8)) {
    (value, count) = decimal(text[..8])
    expect (u64(value), count) == plain(text[..8], 10)
  }
}
