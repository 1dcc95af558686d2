// Numbers the labels, and before each one looks for it in both ways.
fn check(all: [List<u8>]) {
  var labels = Labels.new(), model = Map<List<u8>, u32>()
  for label in all {
    text = concat(["x".repeat(key_bytes), " ", label])
    expect labels.find(text, key_bytes, text.size) == model.get(label)
    if label.size < key_bytes {
      expect labels.find_short(key_at(text, key_bytes, text.size)) == model.get(label)
    }

    next = u32(model.size)
    expect labels.number(label) == model.get_or_insert(label, next)
  }

  expect labels.count() == model.size
}

test "labels are numbered as a map would number them" (all: List<List<u8>>) { check(all + all) }

test "labels that end alike are told apart, whatever their length" {
  filler = each("\0", " ", "a")
  var all = List<List<u8>>()
  for length in reverse 0..70 {
    for first in ["\0", "a", "b"] { all.push(concat([first, filler.repeat(length), " x"])) }
  }

  check(all + all)
}
