// What a fill writes, and how long it takes.

import ./spans { Span }

const bytes_per_cycle = 16

// Returns the cycles that a fill takes after its first.
pub fn extra_cycles(block: Span) -> Int { max(block.size().ceil_div(bytes_per_cycle) - 1, 0) }

// Whether these are a pattern's four bytes over and over, lowest first.
pub spec fn repeats(pattern: u32, bytes: [u8]) -> Bool {
  every at, byte in bytes { byte == (pattern >> (8 * (at % 4))) % 256 }
}

pub fn repeat(pattern: u32, edit block: [u8]) {
  claim repeats(pattern, block)

  words = block.size / 4
  for word in 0..words { block.store_le32(4 * word, pattern) }
  for at in 4 * words..block.size { block[at] = pattern.le_bytes()[at % 4] }
}
