// Finds where a number falls among as many as 8,192 rising keys. One copy may have to search 31
// such lists, where binary searches miss the cache so often that they take several times as long.

const block = 16

// `middle` has the last key of each whole block of `keys`, and `top` does the same for `middle`.
pub type Ranks { pub readonly keys: List<u32>, middle: List<u32>, top: List<u32> }
  claim is_rising(@keys) and are_block_ends(@middle, @keys) and are_block_ends(@top, @middle)

pub spec fn is_rising(keys: [u32]) -> Bool {
  every later in 0..keys.size {
    every earlier in 0..later { keys[earlier] <= keys[later] }
  }
}

spec fn are_block_ends(ends: [u32], keys: [u32]) -> Bool {
  ends.size == keys.size / block and every at, end in ends { end == keys[at * block + block - 1] }
}

// Whether the first `rank` keys are no more than the number, and the others are above it.
pub spec fn is_rank(rank: Int, keys: [u32], number: Int) -> Bool {
  0 <= rank <= keys.size and every at, key in keys { (key <= number) == (at < rank) }
}

pub fn Ranks.new(take keys: List<u32>) -> Ranks {
  proved require is_rising(keys)

  claim result.keys == old keys

  middle = block_ends(keys)
  Ranks { keys, top: block_ends(middle), middle }
}

fn block_ends(keys: [u32]) -> List<u32> {
  List.filled_by(keys.size / block, at => keys[at * block + block - 1])
}

// Returns how many of the keys are no more than this number.
pub simd fn Ranks.rank(self, number: u32) -> Size {
  claim is_rank(result, @keys, number)

  in_top = @top.count(key => key <= number)
  proof count_is_rank(@top, number)
  in_middle = rank_after(in_top, @middle, number)
  rank_after(in_middle, @keys, number)
}

// The first `blocks` blocks are known to be no more than the number, and the next to end above it.
inline fn rank_after(blocks: Size, keys: [u32], number: u32) -> Size {
  proved require is_rising(keys) and blocks * block <= keys.size
  proved require blocks == 0 or keys[blocks * block - 1] <= number
  proved require blocks * block + block > keys.size or keys[blocks * block + block - 1] > number

  claim is_rank(result, keys, number)

  rest = keys[blocks * block..]
  proof count_is_rank(if rest.size < block { rest } else { rest[..block] }, number)

  // A whole block is counted apart, since its fixed size makes that a few vector instructions.
  if rest.size < block { return blocks * block + rest.count(key => key <= number) }
  blocks * block + rest[..block].count(key => key <= number)
}

proof fn count_is_rank(keys: [u32], number: u32) {
  require is_rising(keys)

  claim is_rank(keys.count(key => key <= number), keys, number)

  if keys.size > 0 { count_is_rank(keys[..keys.size - 1], number) }
}
