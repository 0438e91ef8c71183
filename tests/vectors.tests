import ./helpers { run }

fn floats_at(bytes: [u8], at: Size) -> List<F32> {
  bytes[at..at + 16].load_le32s(bits => F32.from_bits(bits))
}

// Runs the lines with v1 = (1, 2, 3, 4) and v2 = (2, 2, 2, 2), and returns v0.
fn v0_after(lines: Str) -> List<F32> {
  setup = "set r2, 0x20001 | store r2, [0] | set r2, 0x40003 | store r2, [4] | vunpack v1, [0]"
  floats_at(run("{setup} | vset v2, 2.0 | {lines} | vstore v0, [17]").local, 17)
}

test "each operation works lane by lane" {
  expect v0_after("vset v0, -1.5") == [-1.5, -1.5, -1.5, -1.5]
  expect v0_after("vsplat v0, v1, x") == [1.0, 1.0, 1.0, 1.0]
  expect v0_after("vsplat v0, v1, w") == [4.0, 4.0, 4.0, 4.0]
  expect v0_after("vadd v0, v1, v2") == [3.0, 4.0, 5.0, 6.0]
  expect v0_after("vsub v0, v1, v2") == [-1.0, 0.0, 1.0, 2.0]
  expect v0_after("vmul v0, v1, v2") == [2.0, 4.0, 6.0, 8.0]
  expect v0_after("vdiv v0, v1, v2") == [0.5, 1.0, 1.5, 2.0]
  expect v0_after("vmin v0, v1, v2") == [1.0, 2.0, 2.0, 2.0]
  expect v0_after("vmax v0, v1, v2") == [2.0, 2.0, 3.0, 4.0]
  expect v0_after("vmadd v0, v1, v1, v2") == [3.0, 6.0, 11.0, 18.0]
  expect v0_after("vstore v1, [100] | vload v0, [104]") == [2.0, 3.0, 4.0, 0.0]
  expect v0_after("set r2, -2 | store r2, [0] | vunpack v0, [0]") == [-2.0, -1.0, 3.0, 4.0]
}

fn packed(lines: Str) -> i16 { i16.wrap(run("{lines} | vpack v0, [0]").local.load_le16(6)) }

test packed {
  "vset v0, 2.5"                 => 2
  "vset v0, 3.5"                 => 4
  "vset v0, -2.6"                => -3
  "vset v0, 32767.5"             => 32767
  "vset v0, -1e30"               => -32768
  "vset v1, 1 | vdiv v0, v1, v0" => 32767
  "vdiv v0, v0, v0"              => 0
}

fn bits_after(lines: Str) -> u32 { run("{lines} | vstore v0, [0]").local.load_le32(0) }

// 1.000244140625 is 1 + 2^-12, and the last term of its square is lost when the product is rounded.
test bits_after {
  "vset v1, -0.0 | vmin v0, v1, v2" => 0x8000_0000
  "vset v1, -0.0 | vmin v0, v2, v1" => 0
  "vset v1, -0.0 | vmax v0, v1, v2" => 0x8000_0000
  "vset v1, -0.0 | vmax v0, v2, v1" => 0
  "vset v1, 1.000244140625 | vset v2, -1.00048828125 | vmadd v0, v1, v1, v2" => 0
}

test "vmin and vmax keep B if either is a NaN, and arithmetic has just one NaN" {
  setup = "set r2, 0xff800123 | store r2, [0] | vload v1, [0] | vset v2, 2.0"
  nan = bits_after("vdiv v0, v0, v0")
  expect F32.from_bits(nan).is_nan()
  expect bits_after("{setup} | {each("vmin", "vmax")} v0, v2, v1") == F32(2).bits()
  for mnemonic in ["vadd", "vsub", "vmul", "vdiv", "vmin", "vmax"] {
    expect bits_after("{setup} | {mnemonic} v0, v1, v2") == nan
  }
}

test "a load and a store don't change a NaN's bits" {
  report = run("set r2, 0xff800123 | store r2, [0] | vload v0, [0] | vstore v0, [16]")
  expect report.local.load_le32(16) == 0xff80_0123
}

test "each access may end at the local store's last byte, and no later" {
  (mnemonic, size) = each(("vload", 16), ("vstore", 16), ("vunpack", 8), ("vpack", 8))
  expect run("{mnemonic} v0, [{65536 - size}]").ending is :halted
  expect run("{mnemonic} v0, [{65537 - size}]").ending is :faulted(:outside_local(_))
}
