// The vector unit. A register holds one vertex, as four lanes of 32-bit floats.

// Lanes are kept as bits, so that a load and a store move any bytes unchanged, even a NaN's.
pub type Vector = [u32; 4]

pub inline fn from_bytes(bytes: [u8; 16]) -> Vector {
  [bytes.load_le32(0), bytes.load_le32(4), bytes.load_le32(8), bytes.load_le32(12)]
}

pub inline fn to_bytes(vector: Vector) -> [u8; 16] {
  var bytes = [u8(0); 16]
  for lane in 0..4 { bytes.store_le32(4 * lane, vector[lane]) }
  bytes
}

// Widens a packed vertex, which is four signed 16-bit integers.
pub inline fn unpack(bytes: [u8; 8]) -> Vector {
  var vector = [u32(0); 4]
  for lane in 0..4 {
    vector[lane] = F32(i16.wrap(bytes.load_le16(2 * lane))).bits()
  }

  vector
}

// Rounds each lane to the nearest 16-bit integer, with ties to even. A NaN becomes 0.
pub inline fn pack(vector: Vector) -> [u8; 8] {
  var bytes = [u8(0); 8]
  for lane in 0..4 {
    number = F32.from_bits(vector[lane])
    limited = if number.is_nan() { F32(0) } else { number.clamp(-32768.0, 32767.0) }

    // Floats near 1.5 * 2^23 are 1 apart, so the sum rounds, and its low bits are the integer.
    bytes.store_le16(2 * lane, u16.wrap((limited + 12_582_912.0).bits()))
  }

  bytes
}

pub inline fn combine(x: Vector, y: Vector, f: fn(F32, F32) -> F32) -> Vector {
  var vector = [u32(0); 4]
  for lane in 0..4 {
    vector[lane] = f(F32.from_bits(x[lane]), F32.from_bits(y[lane])).bits()
  }

  vector
}

// These two keep the first operand's lane if the lanes are equal, or if either is a NaN.
pub inline fn minimum(x: Vector, y: Vector) -> Vector {
  combine(x, y, (first, second) => if second < first { second } else { first })
}

pub inline fn maximum(x: Vector, y: Vector) -> Vector {
  combine(x, y, (first, second) => if second > first { second } else { first })
}

// The product is rounded before the sum, as if they were two instructions.
pub inline fn multiply_add(x: Vector, y: Vector, z: Vector) -> Vector {
  var vector = [u32(0); 4]
  for lane in 0..4 {
    product = F32.from_bits(x[lane]) * F32.from_bits(y[lane])
    vector[lane] = (product + F32.from_bits(z[lane])).bits()
  }

  vector
}
