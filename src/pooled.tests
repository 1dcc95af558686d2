import ./results { Cost }

test "just the splits' sizes are pooled, on both sides of a table's end" {
  sizes: List<(u32, Size)> = [(2, 0), (0, 63), (2, 127), (2, 1 << 56), (2, 256), (3, 64)]
  pooled = Pooled.of(sizes.map(((site, size)) => {
    Split { site, size, blocks: 2, first_at: 1, on_heap: Cost {}, bytes: 0 }
  }))

  site = u32(each(0, 2, 3))
  for size in List.filled_by(300, size => size) + [1 << 56] {
    expect pooled.has(site, size) == sizes.has((site, size))
  }
}
