test "evenly spaced addresses are spread over the slots" (salt: Salt) {
  var spacings: List<Int> = [46_368, 4096, 1 << 20, 1 << 32]
  for spacing in 16..4096 by 16 { spacings.push(spacing) }
  for spacing in spacings {
    var homes = Set<u32>()
    for block in 0..1000 {
      homes.add(home_of(u64(0x7f00_0000_0000 + spacing * block), 4000, salt))
    }

    expect homes.size > 800
  }
}
