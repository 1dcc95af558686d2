import random

fn check(all: [Size], max_examples: MaxExamples) {
  var sizes = Sizes.new(all.first() else return, max_examples), counts = Map<Size, Int>()
  for line, size in all {
    sizes.add(size, line)
    counts.increment(size)
  }

  most = counts.values().max()
  usual = all.first_where(size => counts.get(size) == most) else panic("some size is the commonest")
  var spoilers = List<Example>()
  for line, size in all {
    if size != usual {
      spoilers.push(Example { allocated_at: line, offense: :odd_size(size, usual) })
    }
  }

  expected: Trial = :rejected(spoilers.size, copy spoilers.first_items(max_examples))
  expect sizes.rejection(all.size, proof_only([]))
    == if spoilers.is_empty() { none } else { expected }
}

type Pick = Int where 0 <= it < 5
type Repeats = Int where 1 <= it <= 9

test "the spoilers are the blocks that differ from the commonest size" (
  runs: List<(Pick, Repeats)>,
) {
  choices: List<Size> = [0, 8, 65_534, 65_535, 1 << 56]
  all = runs.flat_map(((pick, repeats)) => List.filled(repeats, choices[pick]))
  for max_examples in [1, 2, 3, Int.max_value()] { check(all, max_examples) }
}

test "counts carry over when there are too many sizes to keep" {
  var rng = random.new(1)
  limit = each(3, 3000, 80_000)
  check(List.filled_by<Size>(40_000, _ => rng.below(limit)), 3)
}
