import ./helpers { trace_of }

fn verdict_on(pattern: Pattern, lines: Str, max_examples: MaxExamples = 9) -> Verdict {
  trace = trace_of(lines)
  judge(pattern, trace.sites[0], trace.operations, max_examples)
}

fn offending_lines(pattern: Pattern, lines: Str) -> List<Line> {
  verdict_on(pattern, lines).examples.map(spoiler => spoiler.line())
}

test "nested lifetimes fit a stack, whatever other sites do" {
  expect verdict_on(:stack, "alloc 1 8 a; alloc 2 9 a; free 2; alloc 2 7 a; free 2; free 1").fits()
  expect verdict_on(:stack, "alloc 1 8 a; alloc 2 8 b; free 1; free 2").fits()
  expect verdict_on(:stack, "alloc 1 8 a; alloc 2 8 a; alloc 3 8 a; free 3").fits()
}

test "a free from under a newer block spoils a stack" {
  expect offending_lines(:stack, "alloc 1 8 a; alloc 2 8 a; free 1; free 2") == [3]
  expect offending_lines(:stack, "alloc 1 8 a; alloc 2 8 a; free 2; alloc 3 8 a; free 1") == [5]
}

test "only the top of a stack can be reallocated" {
  expect verdict_on(:stack, "alloc 1 8 a; alloc 2 8 a; realloc 2 3 9 a; free 3; free 1").fits()
  expect offending_lines(:stack, "alloc 1 8 a; alloc 2 8 a; realloc 1 3 9 a") == [3]
}

test "a pool's spoilers are the blocks that differ from the commonest size" {
  expect verdict_on(:pool, "alloc 1 0 a; alloc 2 0 a; alloc 3 9 b").fits()
  expect offending_lines(:pool, "alloc 1 9 a; alloc 2 8 a; alloc 3 8 a") == [1]
  expect offending_lines(:pool, "alloc 1 9 a; alloc 2 8 a; alloc 3 8 a; alloc 4 9 a") == [2, 3]
}

test "blocks that die within their operation fit an arena" {
  expect verdict_on(:arena, "begin x; alloc 1 8 a; begin y; free 1; end y; end x").fits()
  expect verdict_on(:arena, "begin x; alloc 1 8 a; free 1").fits()
}

test "a block that isn't seen to die within its operation spoils an arena" {
  expect offending_lines(:arena, "begin x; alloc 1 8 a; end x; begin x; free 1; end x") == [3]
  expect offending_lines(:arena, "begin x; begin y; alloc 1 8 a; end y; free 1; end x") == [4]
  expect offending_lines(:arena, "begin x; alloc 1 8 a; end x") == [3]
  expect offending_lines(:arena, "begin x; alloc 1 8 a") == [2]
  expect offending_lines(:arena, "alloc 1 8 a; begin x; free 1; end x") == [1]
}

test "every spoiler is counted, though only a few are kept" {
  verdict = verdict_on(:arena, "alloc 1 8 a; alloc 2 8 a; alloc 3 8 a", max_examples: 2)
  expect verdict.spoiler_count == 3
  expect verdict.examples.map(spoiler => spoiler.line()) == [1, 2]
}
