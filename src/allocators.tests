import sim
import tasks

test "a block takes a multiple of 16 bytes, and never none" {
  expect [0, 1, 16, 17].map(size => footprint(size)) == [16, 16, 16, 32]
}

test "a stack reuses the room at its top" {
  var stack = Stack.new()
  expect stack.allocate(20, 1) == 0 and stack.allocate(100, 2) == 32
  stack.free(2)
  expect stack.allocate(1, 3) == 32
  expect stack.reserved == 144
}

// A step of none allocates, and a number picks a block to free.
test "a pool gives out only free slots, and grows only when it's full" (steps: List<u8?>) {
  var pool = Pool.new(24), live = List<(u32, u32)>(), most_live = 0
  for number, step in steps {
    if step is some(pick) and not live.is_empty() {
      (slot, stamp) = live.remove(Int(pick) % live.size)
      pool.free(slot, stamp)
    } else {
      slot = pool.allocate(24, u32(number))
      expect 32 * slot < pool.reserved() and live.all(((other, _)) => other != slot)
      live.push((slot, u32(number)))
    }

    most_live = max(most_live, live.size)
    expect pool.reserved() == 32 * most_live
  }
}

test "an arena releases an inner operation's blocks, and keeps the outer one's" {
  var arena = Arena.new()
  arena.enter(1)
  outer = arena.allocate(8, 1)
  arena.enter(2)
  expect arena.allocate(40, 2) == 1 and arena.allocate(8, 3) == 2 and arena.top == 80
  arena.release()
  expect arena.operation() == 1 and arena.top == 16
  arena.free(outer, 1)
  arena.release()
  expect arena.operation() == 0 and arena.top == 0 and arena.reserved == 80
}

test "an arena starts over for the next outermost operation" {
  var arena = Arena.new()
  for operation in [u32(1), 2] {
    expect arena.is_outermost()
    arena.start_over(operation)
    expect arena.allocate(20, operation) == 0 and arena.operation() == operation
  }

  expect arena.reserved == 32
}

type Misuse = freed_from_under | odd_size | slot_taken | slot_free | released | room_taken

fn commit(misuse: Misuse) {
  var stack = Stack.new(), pool = Pool.new(8), arena = Arena.new()
  match misuse {
    :freed_from_under => {
      for stamp in [u32(1), 2] { _ = stack.allocate(8, stamp) }
      stack.free(1)
    }
    :odd_size => _ = pool.allocate(9, 1)
    :slot_taken => pool.free(pool.allocate(8, 1), 2)
    :slot_free => {
      // The second slot ends up with a link to the first, whose index is the same as its old stamp.
      slots = [pool.allocate(8, 1), pool.allocate(8, 0)]
      pool.free(slots[0], 1)
      pool.free(slots[1], 0)
      pool.free(slots[1], 0)
    }
    :released | :room_taken => {
      arena.enter(1)
      place = arena.allocate(8, 1)
      arena.release()
      arena.enter(2)
      if misuse == :room_taken { _ = arena.allocate(8, 2) }
      arena.free(place, 1)
    }
  }
}

test "an allocator that doesn't suit its site gives no figures" {
  sim.allow_panics(1)
  misuse = each(Misuse.all)
  expect tasks.isolated(() => commit(misuse)) fails tasks.StopReport(_)
}
