import random

fn table_of(addresses: [Address]) -> LiveBlocks {
  var live = LiveBlocks.new()
  live.reserve(addresses.size)
  for line, address in addresses { _ = live.add(address, 8, 0, line) }
  live
}

// The most slots that a search may have to pass.
fn longest_search(live: LiveBlocks) -> Int {
  var longest = 0, passed = 0
  for slot in live.slots {
    passed = if slot.address == syntax.null { 0 } else { passed + 1 }
    longest = max(longest, passed)
  }

  longest
}

test "addresses that were made by running the hash backward are quick to find" {
  addresses = List.filled_by(2000, number => {
    mixed = u64(number + 1) *% 0xcfee_444d_8b59_a89b
    (mixed ^ (mixed >> 32)) *% 0xf1de_83e1_9937_733d
  })

  expect longest_search(table_of(addresses)) < 200
}

test "addresses that are neighbors in one table don't crowd the next" (seed: u64) {
  var rng = random.new(seed)
  known = table_of(List.filled_by(8000, _ => rng.next() | 1))
  neighbors = known.slots.filter(slot => slot.is_live()).map(slot => slot.address)
  expect longest_search(table_of(neighbors[..500])) < 200
}
