import random

// Scans the texts in turn, and checks that each line comes out as `syntax.parse` reads it. Returns
// how many lines went in the columns.
fn check(texts: [List<u8>]) -> Int {
  var scanner = Scanner.new(0), batch = Batch {}, in_columns = 0
  var sites = List<List<u8>>(), names = List<List<u8>>()
  for text in texts {
    scanner.scan(text, edit batch)
    sites.extend(batch.new_sites)
    names.extend(batch.new_names)
    lines = text.lines()
    expect batch.line_count == lines.size
    var others: Size = 0
    for row, line in lines {
      expect_same(batch.entry(row, edit others), line, sites, names)
    }

    expect others == batch.others.size
    in_columns += lines.size - others
  }

  expect Set.of(sites).size == sites.size and Set.of(names).size == names.size
  in_columns
}

fn labeled(request: Request, sites: [List<u8>]) -> syntax.Request {
  syntax.Request { address: request.address, size: request.size, site: sites[request.site] }
}

fn expect_same(entry: Entry, line: [u8], sites: [List<u8>], names: [List<u8>]) {
  expected = syntax.parse(line) catch e {
    expect entry == :malformed(e)
    return
  }

  match entry {
    :blank => expect expected == :blank
    :begin(name) => expect expected == :begin(names[name])
    :end(name) => expect expected == :end(names[name])
    :alloc(request) => expect expected == :alloc(labeled(request, sites))
    :free(address) => expect expected == :free(address)
    :realloc(from, request) => expect expected == :realloc(from, labeled(request, sites))
    :malformed(_) => panic("a good line was refused")
  }
}

const samples: List<Text> = [
  "alloc 0x7f3a062050a0 48 src/db/table.c:142",
  "alloc 0xFFFFffffFFFFffff 99999999 a",
  "alloc 0x1 0 a label of just 31 bytes, or so",
  "realloc 0x10 0x7f3a062050a0 4096 a",
  "realloc 0x10 0x0 0 a",
  "free 0x7f3a062050a0",
  "free 0xffffffffffffffff",
  "free 0x1",
  "begin request",
  "end request",
]

test "a usual line is still read rightly with any one byte added, changed or dropped" {
  line = samples[each(0..samples.size)]
  ending = each("\n", "\r\n")
  var changed = List<u8>()
  for at in 0..=line.size {
    for byte in concat(["0fFgx:/@` \t\r\n\0#", [u8(0x0c), 0x80, 0xb0, 0xff]]) {
      changed.extend(concat([line[..at], [byte], line[at..], ending]))
      changed.extend(concat([line[..at], [byte], line[min(at + 1, line.size)..], ending]))
    }

    changed.extend(concat([line[..at], line[min(at + 1, line.size)..], ending, line[..at], ending]))
  }

  _ = check([concat([samples.join(ending)]), changed])
}

test "usual lines go in the columns, wherever a stretch ends" (seed: u64) {
  var rng = random.new(seed), text = ""
  ending = if rng.chance(0.5) { "\n" } else { "\r\n" }
  for _ in 0..1000 {
    address = (rng.below(1 << 60) >> rng.below(60)) + 1
    text.add("alloc 0x{address.hex(1)} {rng.below(100_000_000) >> rng.below(27)} a{ending}")
    text.add("free 0x{address.hex(1)}{ending}")
  }

  expect check([concat(["alloc 1 1 a"]), concat([text])]) == 2000
}

test "very long lines, many short ones, and a last one with no line feed" {
  long = "alloc 0x1 8 {"x".repeat(stretch_bytes - 13 + each(-1, 0, 1, 20_000))}\n"
  _ = check([concat([long, long, "\n".repeat(stretch_bytes + 70), long, "free 0x1"])])
}

test "any bytes are read as their lines would be" (texts: List<List<u8>>) { _ = check(texts) }
