// The memory that a replayed allocator hands out.
//
// A trace may hold blocks that are larger than this machine's memory, and a replay only touches the
// ends of each. So a buffer is one array as far as it's written densely, and beyond that it keeps
// just the words that were written. Either way, its cost is bounded by the number of writes.

pub const word_bytes = 8

const max_dense_words_per_write = 16

pub type Buffer { dense: List<u64> = [], sparse: Map<Int, u64> = Map(), writes: Int = 0 }
  claim every index, _ in @sparse { index >= @dense.size }

spec fn Buffer.word_at(self, index: Int) -> u64 {
  if 0 <= index < @dense.size { @dense[index] } else { @sparse.get(index) else 0 }
}

pub fn Buffer.new() -> Buffer { Buffer {} }

// Reads the word at an aligned address. One that was never written is 0.
pub fn Buffer.load(self, address: Int) -> u64 {
  require address >= 0
  claim result == @word_at(address / word_bytes)

  index = address / word_bytes
  if index < @dense.size { @dense[index] } else { @sparse.get(index) else 0 }
}

pub fn Buffer.store(edit self, address: Int, word: u64) {
  require address >= 0
  claim every at: Int {
    @word_at(at) == if at == address / word_bytes { word } else { (old self).word_at(at) }
  }

  index = address / word_bytes
  @writes += 1
  if index >= @dense.size and index / max_dense_words_per_write < @writes { @grow_past(index) }
  if index < @dense.size { @dense[index] = word } else { @sparse[index] = word }
}

// The array at least doubles, so that the sparse words are seldom gone through.
fn Buffer.grow_past(edit self, last_index: Int) {
  claim every at: Int { @word_at(at) == (old self).word_at(at) }

  @dense.grow_to(max(last_index + 1, 2 * @dense.size), 0)
  for index, word in @sparse {
    if index < @dense.size { @dense[index] = word }
  }

  size = @dense.size
  @sparse.retain((index, _) => index >= size)
}
