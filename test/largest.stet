// Copies to and from the top of the largest main memory, and checks that one more byte is refused.

import workercore { TooMuchData }

const source = """
  set r2, 65536
  sub r3, r1, r2
  get r0, r3, r2, 0
  putf r0, r0, r2, 0
  wait 0
  store r1, [65532]
  put r0, r3, r2, 1
  wait 1

  ; The longest list scatters the local store, which is that list, down from 64 KiB below the top.
  set r5, 8
  set r6, 0
  entry: sub r3, r3, 16
  store r3, [r6]
  store r5, [r6 + 4]
  add r6, r6, 8
  jlt r6, r2, entry
  set r7, 8192
  putl r0, r0, r7, 2

  ; And a list gathers the very last bytes.
  sub r3, r1, 8
  wait 2
  store r3, [0]
  set r7, 1
  getl r0, r0, r7, 2
  wait 2
  halt
  """

const largest = (1 << 32) - 1

fn handles_largest(program: [u8]) -> Bool {
  var data = List.filled(largest, u8(0))
  data[largest - 1] = 7
  report = workercore.run(program, data, 0)
  Console.print(workercore.explain(report))
  report.ending is :halted
    and report.races.is_empty()
    and report.main[65535] == 7
    and report.main.load_le32(largest - 4) == largest
    and report.main.load_le32(largest - 65536 - 16 * 8192) == largest - 65536 - 16 * 8192
    and report.local.load_le32(4) == largest
}

fn refuses_more(program: [u8]) -> Bool {
  _ = workercore.run(program, List.filled(largest + 1, u8(0)), 0) catch TooMuchData(_) {
    return true
  }

  false
}

fn main() -> u8 {
  program = workercore.assemble(source).bytes
  if handles_largest(program) and refuses_more(program) { 0 } else { 1 }
}
