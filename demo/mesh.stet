// The demo's data, and the answer that its programs should give.

import random

// A quarter turn about z, twice the size, and a move of (100, 200, 300).
const columns: [F32; 16] = [0, 2, 0, 0, -2, 0, 0, 0, 0, 0, 2, 0, 100, 200, 300, 1]

pub fn input(vertex_count: Size) -> List<u8> {
  with_matrix(vertex_count, (x, y, z) => [x, y, z, 1])
}

pub fn expected(vertex_count: Size) -> List<u8> {
  with_matrix(vertex_count, (x, y, z) => [100 - 2 * y, 200 + 2 * x, 300 + 2 * z, 1])
}

// A mesh with twice as many vertices as indices, laid out for indexed.asm.
pub fn indexed_input(index_count: Size) -> List<u8> {
  with_indices(input(2 * index_count), indices(index_count))
}

pub fn indexed_expected(index_count: Size) -> List<u8> {
  var bytes = input(2 * index_count)
  (moved, chosen) = (expected(2 * index_count), indices(index_count))
  for index in chosen {
    bytes[64 + 8 * index..][..8].copy_from(moved[64 + 8 * index..][..8])
  }

  with_indices(bytes, chosen)
}

// Half of the vertices, in no order.
fn indices(count: Size) -> List<Int> {
  var rng = random.new(0), all = List.filled_by(2 * count, index => index)
  rng.shuffle(edit all)
  all.split_off(count)
}

fn with_indices(take bytes: List<u8>, chosen: [Int]) -> List<u8> {
  start = u32(bytes.size)
  for index in chosen { bytes.put_le32(u32(index)) }
  bytes.put_le32(start)
  bytes
}

fn with_matrix(vertex_count: Size, place: fn(Int, Int, Int) -> [Int; 4]) -> List<u8> {
  var bytes = List<u8>()
  bytes.reserve(64 + 8 * vertex_count)
  for number in columns { bytes.put_le32(number.bits()) }
  for i in 0..vertex_count {
    for lane in place(i % 1009 - 500, i % 997 - 500, i % 991) { bytes.put_le16(u16.wrap(lane)) }
  }

  bytes
}
