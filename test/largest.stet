// Copies to and from the top of the largest main memory, and checks that one more byte is refused.

import workercore { TooMuchData }

const source = """
  set r2, 65536
  sub r3, r1, r2
  get r0, r3, r2, 0
  putf r0, r0, r2, 0
  wait 0
  store r1, [65532]
  put r0, r3, r2, 1
  wait 1
  halt
  """

const largest = (1 << 32) - 1

fn handles_largest(program: [u8]) -> Bool {
  var data = List.filled(largest, u8(0))
  data[largest - 1] = 7
  report = workercore.run(program, data, 0)
  Console.print(workercore.explain(report))
  report.ending is :halted
    and report.races.is_empty()
    and report.main[65535] == 7
    and report.main.load_le32(largest - 4) == largest
}

fn refuses_more(program: [u8]) -> Bool {
  _ = workercore.run(program, List.filled(largest + 1, u8(0)), 0) catch TooMuchData(_) {
    return true
  }

  false
}

fn main() -> u8 {
  program = workercore.assemble(source).bytes
  if handles_largest(program) and refuses_more(program) { 0 } else { 1 }
}
