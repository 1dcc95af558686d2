import random

// Numbers the labels, and before each one looks for it in both ways.
fn check(all: [List<u8>]) {
  var labels = Labels.new(), model = Map<List<u8>, u32>()
  for label in all {
    text = concat(["x".repeat(key_bytes), " ", label])
    expect labels.find(text, key_bytes, text.size) == model.get(label)
    if label.size < key_bytes {
      expect labels.find_short(key_at(text, key_bytes, text.size)) == model.get(label)
    }

    next = u32(model.size)
    expect labels.number(label) == model.get_or_insert(label, next)
  }

  expect labels.count() == model.size
}

test "labels are numbered as a map would number them" (all: List<List<u8>>) { check(all + all) }

test "labels that end alike are told apart, whatever their length" {
  filler = each("\0", " ", "a")
  var all = List<List<u8>>()
  for length in reverse 0..70 {
    for first in ["\0", "a", "b"] { all.push(concat([first, filler.repeat(length), " x"])) }
  }

  check(all + all)
}

fn table_of(all: [List<u8>]) -> Labels {
  var labels = Labels.new()
  for label in all { _ = labels.number(label) }
  expect labels.count() == all.size
  labels
}

// The most slots that a search may have to pass.
fn longest_search(labels: Labels) -> Int {
  var longest = 0, passed = 0
  for number in labels.slots {
    passed = if number == empty { 0 } else { passed + 1 }
    longest = max(longest, passed)
  }

  longest
}

test "labels in which some bytes make up for others are quick to find" {
  all = List.filled_by(2000, number => {
    var key = concat([" ", "@".repeat(15), "m".repeat(16)])
    for place in 0..6 {
      digit = u8((number >> (2 * place)) & 3)
      key[8 + place] += 8 * digit
      key[24 + (place + 4) % 8] -= digit
    }

    copy key[1..]
  })

  expect longest_search(table_of(all)) < 200
}

test "labels that are neighbors in one table don't crowd the next" (seed: u64) {
  var rng = random.new(seed)
  (before, after) = (rng.bytes(rng.below(30)), rng.bytes(rng.below(40)))
  all = List.filled_by(4000, number => concat([before, "{number}", after]))
  known = table_of(all)

  // A smaller table goes by fewer of a hash's low bits.
  var neighbors = List<List<u8>>()
  for slot, number in known.slots {
    if number != empty and slot % 4096 < 400 { neighbors.push(all[number]) }
  }

  expect longest_search(table_of(neighbors)) < 50
}
