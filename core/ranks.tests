test "a number's rank is right at every size where a block or a level fills up" {
  size = each(0, 1, 15, 16, 17, 255, 256, 257, 271, 272, 8191, 8192)
  ranks = Ranks.new(List.filled_by(size, at => u32(2 * at + 1)))
  for number in 0..2 * size + 2 {
    expect ranks.rank(u32(number)) == min((number + 1) / 2, size)
  }
}

test "the keys may be as large as an address" {
  ranks = Ranks.new(List.filled_by(512, at => u32((at + 1) * (1 << 23) - 1)))
  expect ranks.rank(1 << 31) == 256 and ranks.rank(u32.max_value()) == 512
}
