// Reads one line of a trace. README.md describes the format.
must not panic

part usual_lines

// Where the traced program had a block. It only serves to match a free with its allocation.
pub type Address = u64

pub const null: Address = 0

pub type Entry =
  | blank
  | begin(operation: [u8])
  | end(operation: [u8])
  | alloc(Request)
  | free(Address)
  | realloc(from: Address, Request)

pub data Request { address: Address, size: Size, site: [u8] }

// What's wrong with a line by itself. A site's or an operation's label is only checked for UTF-8
// when the matcher first meets it.
pub table Error  | message: Str {
  unknown_event  | "expected alloc, free, realloc, begin or end"
  bad_address    | "expected an address of up to 64 bits, in decimal or with 0x"
  null_block     | "a block can't be at address 0, so leave failed allocations out"
  bad_size       | "expected a size in decimal, of at most 2^56 bytes"
  no_label       | "expected a label at the end of the line"
  label_not_utf8 | "the label isn't UTF-8"
  extra_text     | "expected nothing after the address"
}

const blanks = ascii_set(" \t")

// Returns the first word of `text`, and what follows the blanks after it.
inline fn cut_word(text: [u8]) -> ([u8], [u8]) {
  end = text.find_in_or_end(blanks)
  (text[..end], text[text.skip(end, blanks)..])
}

fn parse_address(word: [u8]) -> Address {
  if word.strip_prefix("0x") is some(digits) {
    return digits.parse_digits_u64(16) else fail Error.bad_address
  }

  if word == "(nil)" { return null }  // This is how glibc's %p prints a null pointer.
  word.parse_digits_u64(10) else fail Error.bad_address
}

fn parse_label(text: [u8]) -> [u8] {
  if text.is_empty() { fail Error.no_label }
  text
}

// What an alloc's line or a realloc's says of its new block. Only the address has been checked.
data Fields { address: Address, size: Int?, label: [u8] }

inline fn parse_fields(text: [u8]) -> Fields {
  (address_word, after_address) = cut_word(text)
  address = parse_address(address_word)
  (size_word, label) = cut_word(after_address)
  Fields { address, size: size_word.parse_digits(10), label }
}

inline fn Fields.request(self) -> Request {
  if @address == null { fail Error.null_block }
  size = Size.of(@size else fail Error.bad_size) else fail Error.bad_size
  Request { address: @address, size, site: parse_label(@label) }
}

fn parse_realloc(text: [u8]) -> Entry {
  (word, rest) = cut_word(text)
  (from, fields) = (parse_address(word), parse_fields(rest))
  if fields.address != null or fields.size != 0 { return :realloc(from, fields.request()) }

  // A realloc to size 0 that returned null only freed the old block. Its label makes no site, so
  // the matcher won't check it.
  if parse_label(fields.label).utf8() is none { fail Error.label_not_utf8 }
  :free(from)
}

pub fn parse(line: [u8]) -> Entry {
  claim never panics
  claim terminates
  claim if succeeds {
    match result {
      :begin(name) | :end(name) => is_label(name)
      :alloc(request) | :realloc(_, request) => is_label(request.site) and request.address != null
      :blank | :free(_) => true
    }
  }

  (keyword, rest) = cut_word(line.trim())
  if keyword == "alloc" { return :alloc(parse_fields(rest).request()) }
  if keyword == "free" {
    (word, extra) = cut_word(rest)
    address = parse_address(word)
    if not extra.is_empty() { fail Error.extra_text }
    return :free(address)
  }

  if keyword == "realloc" { return parse_realloc(rest) }
  if keyword == "begin" { return :begin(parse_label(rest)) }
  if keyword == "end" { return :end(parse_label(rest)) }
  if keyword.is_empty() or keyword.starts_with("#") { return :blank }
  fail Error.unknown_event
}
