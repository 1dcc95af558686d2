type WordIndex = Int where 0 <= it < 200

test "a buffer agrees with a plain map" (writes: List<(WordIndex, u64)>) {
  var buffer = Buffer.new(), model = Map<Int, u64>()
  for (index, word) in writes {
    buffer.store(index * 8, word)
    model[index] = word
  }

  for index in 0..200 { expect buffer.load(index * 8) == (model.get(index) else 0) }
}

test "a far word takes little memory, and survives the array's growth over it" {
  var buffer = Buffer.new()
  buffer.store(1 << 60, 1)
  buffer.store(8000, 2)
  expect buffer.dense.is_empty()

  for index in 0..1000 { buffer.store(index * 8, 3) }
  expect buffer.load(1 << 60) == 1 and buffer.load(8000) == 2
  expect buffer.sparse.size == 1
}
