// Transforms a mesh with one buffer, with two, and with two of the usual mistakes. It then
// transforms indexed vertices with list copies.

import workercore
import ./mesh

const single: Str = embed "single.asm"
const double: Str = embed "double.asm"
const indexed: Str = embed "indexed.asm"

const vertex_count = 256
const index_count = 4096
const seed_count = 100

fn show(title: Str, source: Str, input: [u8], expected: [u8]) {
  program = workercore.assemble(source)
  reports = List.filled_by(seed_count, seed => { workercore.run(program.bytes, input, u64(seed)) })

  right = reports.count(report => report.main == expected)
  racy = reports.count(report => not report.races.is_empty())
  Console.print(
    "{title}: of {seed_count} seeds, {right} give the right mesh and {racy} report races."
  )
  explanation = workercore.explain(reports[0], program.lines)
  for line in explanation.lines().first_items(3) { Console.print("  {line}") }
  if reports[0].races.size > 2 { Console.print("  - and {reports[0].races.size - 2} more") }
}

fn main() {
  (input, expected) = (mesh.input(vertex_count), mesh.expected(vertex_count))
  show("One buffer", single, input, expected)
  show("Two buffers", double, input, expected)
  show("Two buffers, without the fence", double.replace("getf", "get"), input, expected)

  // The first chunk comes with the matrix, and the others are assumed to arrive in time.
  hopeful = double.replace("get   r3, r2, r5, r4", "get   r3, r2, r5, 2").replace("wait  r4", "")
  show("Two buffers, waiting only for the first chunk", hopeful, input, expected)

  show(
    "Indexed vertices, with two buffers",
    indexed,
    mesh.indexed_input(index_count),
    mesh.indexed_expected(index_count),
  )
}
