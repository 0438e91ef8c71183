// The demo's data, and the answer that its programs should give.

// A quarter turn about z, twice the size, and a move of (100, 200, 300).
const columns: [F32; 16] = [0, 2, 0, 0, -2, 0, 0, 0, 0, 0, 2, 0, 100, 200, 300, 1]

pub fn input(vertex_count: Size) -> List<u8> {
  with_matrix(vertex_count, (x, y, z) => [x, y, z, 1])
}

pub fn expected(vertex_count: Size) -> List<u8> {
  with_matrix(vertex_count, (x, y, z) => [100 - 2 * y, 200 + 2 * x, 300 + 2 * z, 1])
}

fn with_matrix(vertex_count: Size, place: fn(Int, Int, Int) -> [Int; 4]) -> List<u8> {
  var bytes = List<u8>()
  bytes.reserve(64 + 8 * vertex_count)
  for number in columns { bytes.put_le32(number.bits()) }
  for i in 0..vertex_count {
    for lane in place(i % 1009 - 500, i % 997 - 500, i % 991) { bytes.put_le16(u16.wrap(lane)) }
  }

  bytes
}
