// How `parse` reads the lines that are written the usual way, which the scanner reads by itself.
part of syntax

spec fn is_blank(byte: u8) -> Bool { byte == ' ' or byte == '\t' }

// It has no blanks around it.
pub spec fn is_label(text: [u8]) -> Bool {
  text.size > 0 and not is_blank(text[0]) and not text[text.size - 1].is_space()
}

pub spec fn is_number(word: [u8], radix: Int, value: Int) -> Bool {
  word.size > 0
    and (every byte in word { digit_of(byte) < radix })
    and value == value_of_digits(word, radix)
}

pub spec fn is_hex(word: [u8], address: Address) -> Bool {
  word.size > 2 and word[0] == '0' and word[1] == 'x' and is_number(word[2..], 16, address)
}

// The text is the request's address, size and label, with a space at `first` and at `second`.
pub spec fn is_request(text: [u8], first: Int, second: Int, address: Address, size: Size) -> Bool {
  0 <= first < second < text.size
    and text[first] == ' '
    and text[second] == ' '
    and address != null
    and is_hex(text[..first], address)
    and is_number(text[first + 1..second], 10, size)
    and is_label(text[second + 1..])
}

proof fn word_is_cut(text: [u8], end: Int) {
  require 0 <= end <= text.size, every at in 0..end { not is_blank(text[at]) }
  require end == text.size
    or (text[end] == ' ' and end + 1 < text.size and not is_blank(text[end + 1]))
  claim cut_word(text) == (text[..end], text[min(end + 1, text.size)..])
}

proof fn hex_is_read(word: [u8], address: Address) {
  require is_hex(word, address)
  claim parse_address(word) == address
  claim every byte in word { not byte.is_space() }
}

proof fn request_is_read(text: [u8], first: Int, second: Int, address: Address, size: Size) {
  require is_request(text, first, second, address, size)
  claim parse_fields(text).request() == Request { address, size, site: text[second + 1..] }

  hex_is_read(text[..first], address)
  word_is_cut(text, first)
}

proof fn nothing_is_trimmed(line: [u8]) {
  require line.size > 0, not line[0].is_space(), not line[line.size - 1].is_space()
  claim line.trim() == line
}

pub proof fn alloc_is_read(line: [u8], first: Int, second: Int, address: Address, size: Size) {
  require line.size > 6 and line[..6] == "alloc ".bytes,
    is_request(line[6..], first, second, address, size)
  claim parse(line) == :alloc(Request { address, size, site: line[7 + second..] })

  nothing_is_trimmed(line)
  word_is_cut(line, 5)
  request_is_read(line[6..], first, second, address, size)
}

pub proof fn free_is_read(line: [u8], address: Address) {
  require line.size > 5 and line[..5] == "free ".bytes, is_hex(line[5..], address)
  claim parse(line) == :free(address)

  hex_is_read(line[5..], address)
  nothing_is_trimmed(line)
  word_is_cut(line, 4)
}

// The old address ends at `gap`.
pub proof fn realloc_is_read(
  line: [u8],
  gap: Int,
  from: Address,
  first: Int,
  second: Int,
  address: Address,
  size: Size,
) {
  require 8 < gap < line.size and line[..8] == "realloc ".bytes and line[gap] == ' '
  require is_hex(line[8..gap], from), is_request(line[gap + 1..], first, second, address, size)
  claim parse(line) == :realloc(from, Request { address, size, site: line[gap + 2 + second..] })

  hex_is_read(line[8..gap], from)
  nothing_is_trimmed(line)
  word_is_cut(line, 7)
  word_is_cut(line[8..], gap - 8)
  request_is_read(line[gap + 1..], first, second, address, size)
}

pub proof fn begin_is_read(line: [u8]) {
  require line.size > 6 and line[..6] == "begin ".bytes, is_label(line[6..])
  claim parse(line) == :begin(line[6..])

  word_is_cut(line, 5)
}

pub proof fn end_is_read(line: [u8]) {
  require line.size > 4 and line[..4] == "end ".bytes, is_label(line[4..])
  claim parse(line) == :end(line[4..])

  word_is_cut(line, 3)
}
