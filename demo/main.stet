// Transforms a mesh with one buffer, with two, and with two of the usual mistakes.

import workercore
import ./mesh

const single: Str = embed "single.asm"
const double: Str = embed "double.asm"

const vertex_count = 256
const seed_count = 100

fn show(title: Str, source: Str) {
  program = workercore.assemble(source)
  reports = List.filled_by(seed_count, seed => {
    workercore.run(program.bytes, mesh.input(vertex_count), u64(seed))
  })

  right = reports.count(report => report.main == mesh.expected(vertex_count))
  racy = reports.count(report => not report.races.is_empty())
  Console.print(
    "{title}: of {seed_count} seeds, {right} give the right mesh and {racy} report races."
  )
  explanation = workercore.explain(reports[0], program.lines)
  for line in explanation.lines().first_items(3) { Console.print("  {line}") }
  if reports[0].races.size > 2 { Console.print("  - and {reports[0].races.size - 2} more") }
}

fn main() {
  show("One buffer", single)
  show("Two buffers", double)
  show("Two buffers, without the fence", double.replace("getf", "get"))

  // The first chunk comes with the matrix, and the others are assumed to arrive in time.
  hopeful = double.replace("get   r3, r2, r5, r4", "get   r3, r2, r5, 2").replace("wait  r4", "")
  show("Two buffers, waiting only for the first chunk", hopeful)
}
