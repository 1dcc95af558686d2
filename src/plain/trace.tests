import ./helpers { trace_of }

test "a free is matched with the latest block at its address" {
  trace = trace_of("alloc 1 8 a; free 1; # note; alloc 0x1 9 b; alloc 2 7 a; free 1; free 0")
  expect trace.sites.map(site => site.label) == ["a", "b"]
  expect trace.sites[0].blocks
    == [Block { size: 8, allocated_at: 1, freed_at: 2 }, Block { size: 7, allocated_at: 5 }]
  expect trace.sites[1].blocks == [Block { size: 9, allocated_at: 4, freed_at: 6 }]
}

test "a block belongs to the innermost open operation" {
  trace = trace_of("begin x; alloc 1 8 a; begin y; alloc 2 8 a; end y; alloc 3 8 a")
  expect trace.sites[0].blocks.map(block => block.operation) == [0, 1, 0]
  expect trace.operations
    == [Operation { name: 0, began_at: 1 }, Operation { name: 1, began_at: 3, ended_at: 5 }]
}

test "with an owner's name, other operations own no blocks" {
  lines =
    "begin y; alloc 1 8 a; begin x; begin y; alloc 2 8 a; end y; alloc 3 8 a; end x; alloc 4 8 a"
  trace = trace_of(lines, Settings { owner_name: "x" })
  expect trace.sites[0].blocks.map(block => block.operation) == [none, 1, 1, none]
}

test "a realloc is a free and then an allocation" {
  trace = trace_of("realloc 0 1 8 a; realloc 1 1 16 a")
  first = BlockId { site: 0, index: 0 }
  second = BlockId { site: 0, index: 1 }
  expect trace.events == [:allocate(first), :free(first), :allocate(second)]
  expect trace.block(first).freed_at == 2 and trace.block(second).allocated_at == 2
}

test "a realloc is recorded unless it's from address 0" {
  lines = "realloc 0 1 8 a; realloc 1 2 9 b; realloc 1 3 7 b; realloc 3 3 8 b"
  (a, b) = (Source.of_site(0), Source.of_site(1))
  expect trace_of(lines, Settings { skips_unknown_frees: true }).reallocs == [
    Realloc { route: Route { from: a, to: b }, old_size: 8, new_size: 9, line: 2 },
    Realloc { route: Route { from: before_trace, to: b }, old_size: 0, new_size: 7, line: 3 },
    Realloc { route: Route { from: b, to: b }, old_size: 7, new_size: 8, line: 4 },
  ]
}

test "a trace that contradicts itself is refused at the faulty line" {
  expect trace_of("alloc 1 8 a; alloc 1 8 b") fails Error {
    line: 2,
    problem: :address_in_use(1),
    ..,
  }

  expect trace_of("alloc 1 8 a; free 1; free 1") fails Error { line: 3, problem: :unknown_free, .. }
  expect trace_of("realloc 1 2 8 a") fails Error { line: 1, problem: :unknown_free, .. }
  expect trace_of("begin x; end x; end x") fails Error { line: 3, problem: :nothing_to_end, .. }
  expect trace_of("begin x; begin y; end x") fails Error {
    line: 3,
    problem: :not_innermost("y", 2),
    ..,
  }

  expect trace_of("; free") fails Error { line: 2, problem: :malformed(:bad_address), .. }
}

test "a label has to be UTF-8" {
  var builder = Builder.new()
  line = concat([each("begin ", "alloc 1 8 "), [u8(0xff)]])
  expect builder.add_line(line) fails Error { line: 1, problem: :malformed(:label_not_utf8), .. }
}

test "sizes that would overflow a replay are refused" {
  largest = "alloc 1 {1 << 56} a; free 1;".repeat(64)
  expect trace_of(largest).sites[0].blocks.size == 64
  expect trace_of("{largest} alloc 1 1 a") fails Error { line: 129, problem: :too_many_bytes, .. }
}
