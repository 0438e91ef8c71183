// Times the machine on a few kinds of program. Its argument is the number of vertices.

import workercore { Options }
import ../demo/mesh

const double: Str = embed "../demo/double.asm"

// Keeps the list of active copies full, and loads and stores on both sides of their bytes.
const crowded = """
        set r2, 1000
        set r3, 8
        set r4, 1256
  more: get r2, r0, r3, 0
        add r2, r2, 8
        jlt r2, r4, more
  top:  vload v0, [0]
        vload v1, [2000]
        vstore v0, [2016]
        jump top
  """

const racing = "get r0, r0, r1, 0\ntop: vload v0, [0]\njump top"
const copying = "set r2, 64\ntop: get r0, r0, r2, 0\nputf r0, r0, r2, 0\nwait 0\njump top"
const counting = "top: add r2, r2, 1\nxor r3, r3, r2\njump top"

fn time(
  title: Str,
  source: Str,
  take data: List<u8>,
  max_steps: workercore.Steps,
) -> workercore.Report {
  program = workercore.assemble(source).bytes
  start = Clock.monotonic()
  report = workercore.run(program, data, 1, Options { max_steps })
  elapsed = Clock.monotonic() - start
  steps = report.cycles - report.waiting
  each_step = elapsed.float_seconds() * 1e9 / F64(steps)
  Console.print(
    "{title}: {steps.with_commas()} steps in {elapsed.ms()} ms, {each_step.to_fixed(2)} ns each"
  )
  report
}

fn main() -> u8 {
  [argument] = Env.args() else return usage()
  count = argument.to_int() else return usage()
  if not 0 <= count < 1 << 32 { return usage() }

  report = time("double buffering", double, mesh.input(count), 1 << 48)
  if report.ending is not :halted
      or not report.races.is_empty()
      or report.main != mesh.expected(count) {
    Log.line("the mesh came out wrong")
    return 1
  }

  for (title, source) in [
    ("a full queue", crowded),
    ("a race", racing),
    ("copies", copying),
    ("scalars", counting),
  ] {
    _ = time(title, source, mesh.input(0), 20_000_000)
  }

  0
}

fn usage() -> u8 {
  Log.line("give the number of vertices, such as 10000000")
  2
}
