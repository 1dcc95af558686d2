// Reads one line of a trace. README.md describes the format.
must not panic

part usual_lines

// Where the traced program had a block. It only serves to match a free with its allocation.
pub type Address = u64

pub const null: Address = 0

pub type Entry =
  | blank
  | begin(operation: [u8])
  | end(operation: [u8])
  | alloc(Request)
  | free(Address)
  | realloc(from: Address, Request)

pub data Request { address: Address, size: Size, site: [u8] }

pub table Error | message: Str {
  unknown_event | "expected alloc, free, realloc, begin or end"
  bad_address   | "expected an address of up to 64 bits, in decimal or with 0x"
  null_block    | "a block can't be at address 0, so leave failed allocations out"
  bad_size      | "expected a size in decimal, of at most 2^56 bytes"
  no_label      | "expected a label at the end of the line"
  not_utf8      | "the label isn't UTF-8"
  extra_text    | "expected nothing after the address"
}

const blanks = ascii_set(" \t")

// Returns the first word of `text`, and what follows the blanks after it.
inline fn cut_word(text: [u8]) -> ([u8], [u8]) {
  end = text.find_in_or_end(blanks)
  (text[..end], text[text.skip(end, blanks)..])
}

fn parse_address(word: [u8]) -> Address {
  if word.strip_prefix("0x") is some(digits) {
    return digits.parse_digits_u64(16) else fail Error.bad_address
  }

  if word == "(nil)" { return null }  // This is how glibc's %p prints a null pointer.
  word.parse_digits_u64(10) else fail Error.bad_address
}

fn parse_label(text: [u8]) -> [u8] {
  if text.is_empty() { fail Error.no_label }
  text
}

// Only a realloc to size 0 may have returned null.
fn parse_request(text: [u8], is_realloc: Bool) -> Request {
  (address_word, after_address) = cut_word(text)
  address = parse_address(address_word)
  (size_word, label) = cut_word(after_address)
  number = size_word.parse_digits(10)
  if address == null and not (is_realloc and number == 0) { fail Error.null_block }
  size = Size.of(number else fail Error.bad_size) else fail Error.bad_size
  Request { address, size, site: parse_label(label) }
}

pub fn parse(line: [u8]) -> Entry {
  claim never panics
  claim terminates
  claim if succeeds {
    match result {
      :begin(name) | :end(name) => is_label(name)
      :alloc(request) | :realloc(_, request) => is_label(request.site) and request.address != null
      :blank | :free(_) => true
    }
  }

  (keyword, rest) = cut_word(line.trim())
  if keyword == "alloc" { return :alloc(parse_request(rest, is_realloc: false)) }
  if keyword == "free" {
    (word, extra) = cut_word(rest)
    address = parse_address(word)
    if not extra.is_empty() { fail Error.extra_text }
    return :free(address)
  }

  if keyword == "realloc" {
    (word, after_word) = cut_word(rest)
    (from, request) = (parse_address(word), parse_request(after_word, is_realloc: true))
    if request.address != null { return :realloc(from, request) }

    // It only freed the old block. The label makes no site, so no later stage will check it.
    if request.site.utf8() is none { fail Error.not_utf8 }
    return :free(from)
  }

  if keyword == "begin" { return :begin(parse_label(rest)) }
  if keyword == "end" { return :end(parse_label(rest)) }
  if keyword.is_empty() or keyword.starts_with("#") { return :blank }
  fail Error.unknown_event
}
