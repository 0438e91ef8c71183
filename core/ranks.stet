// Finds where a number falls among as many as 8,192 rising keys. One copy may have to search 31
// such lists, and binary searches of them miss the cache so often that they take several times as
// long.

const block = 16

// `middle` has the last key of each whole block of `keys`, and `top` does the same for `middle`.
pub type Ranks { pub readonly keys: List<u32>, middle: List<u32>, top: List<u32> }

pub fn Ranks.new(take keys: List<u32>) -> Ranks {
  middle = block_ends(keys)
  Ranks { keys, top: block_ends(middle), middle }
}

fn block_ends(keys: [u32]) -> List<u32> {
  List.filled_by(keys.size / block, at => keys[at * block + block - 1])
}

// Returns how many of the keys are no more than this number.
pub simd fn Ranks.rank(self, number: u32) -> Size {
  in_top = @top.count(key => key <= number)
  in_middle = rank_after(in_top, @middle, number)
  rank_after(in_middle, @keys, number)
}

// The first `blocks` blocks are known to be no more than the number, and the next to end above it.
inline fn rank_after(blocks: Size, keys: [u32], number: u32) -> Size {
  rest = keys[blocks * block..]

  // A whole block is counted apart, since its fixed size makes that a few vector instructions.
  if rest.size < block { return blocks * block + rest.count(key => key <= number) }
  blocks * block + rest[..block].count(key => key <= number)
}
