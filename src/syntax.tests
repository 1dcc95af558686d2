fn request(address: Address, size: Size, site: Str) -> Request {
  Request { address, size, site: site.bytes }
}

test "each kind of line is read" {
  expect parse("alloc 0x1F 48 parse.c:10") == :alloc(request(31, 48, "parse.c:10"))
  expect parse("free 31") == :free(31)
  expect parse("realloc 1 2 0 grow") == :realloc(1, request(2, 0, "grow"))
  expect parse("begin request") == :begin("request".bytes)
  expect parse("end request") == :end("request".bytes)
  expect parse(each("", " \t", "# alloc", "  #x")) == :blank
}

test "blanks separate the fields, and a label may hold some" {
  expect parse("  alloc\t7  8 \t operator new(long) ")
    == :alloc(request(7, 8, "operator new(long)"))
}

test "a null pointer may be freed, but not allocated" {
  word = each("0", "0x0", "(nil)")
  expect parse("free {word}") == :free(null)
  expect parse("alloc {word} 8 a") fails :null_block
  expect parse("realloc 1 {word} 8 a") fails :null_block
}

test "a realloc to size 0 that returns null is a free, if it has a label" {
  word = each("0", "0x0", "(nil)")
  expect parse("realloc 7 {word} {each("0", "00")} a") == :free(7)
  expect parse("realloc {word} {word} 0 a") == :free(null)
  expect parse("realloc 7 {word} 0") fails :no_label
  expect parse(concat(["realloc 7 {word} 0 ", [u8(0xff)]])) fails :label_not_utf8
  expect parse("realloc x {word} 0 a") fails :bad_address
  expect parse(
    each("alloc {word} 0 a", "realloc 7 {word}", "realloc 7 {word} -0 a")
  ) fails :null_block
}

test "any address and size read back" (address: Address, size: Size) {
  if address == null { return }
  expect parse("alloc {address} {size} a") == :alloc(request(address, size, "a"))
  expect parse("free 0x{address.hex(1)}") == :free(address)
}

test "a malformed line is refused" {
  expect parse(each("malloc 1 8 a", "allocate", "ALLOC 1 8 a")) fails :unknown_event
  expect parse(each("free", "free 0x", "free -1", "free 1f", "alloc")) fails :bad_address
  expect parse(each("free 0x10000000000000000", "free 18446744073709551616")) fails :bad_address
  expect parse(each("alloc 1", "alloc 1 -8 a", "alloc 1 72057594037927937 a")) fails :bad_size
  expect parse(each("alloc 1 8", "begin", "end ")) fails :no_label
  expect parse("free 1 2") fails :extra_text
}
