test "a block takes a multiple of 16 bytes, and never none" {
  expect [0, 1, 16, 17].map(size => footprint(size)) == [16, 16, 16, 32]
}

test "a stack reuses the room at its top" {
  var stack = Stack.new()
  expect stack.allocate(20) == 0 and stack.allocate(100) == 32
  stack.free(32, 100)
  expect stack.allocate(1) == 32
  expect stack.reserved == 144
}

// A step of none allocates, and a number picks a block to free.
test "a pool gives out only free slots, and grows only when it's full" (steps: List<u8?>) {
  var pool = Pool.new(24), memory = Buffer.new(), live = List<Offset>(), most_live = 0
  for step in steps {
    if step is some(pick) and not live.is_empty() {
      pool.free(edit memory, live.remove(Int(pick) % live.size))
    } else {
      address = pool.allocate(memory, 24)
      expect address % 32 == 0 and address < pool.reserved and not live.has(address)
      live.push(address)
    }

    most_live = max(most_live, live.size)
    expect pool.reserved == 32 * most_live
  }
}

test "an arena releases an inner operation's blocks, and keeps the outer one's" {
  var arena = Arena.new()
  expect arena.allocate(0, 8) == 0
  expect arena.allocate(1, 40) == 16 and arena.allocate(1, 8) == 64
  arena.release(1)
  expect arena.holds(0) and not arena.holds(16)
  expect arena.allocate(0, 8) == 16
  arena.release(0)
  expect arena.allocate(2, 8) == 0
  expect arena.reserved() == 80
}
