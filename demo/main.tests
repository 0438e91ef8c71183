import system { FakeLog, FakeStdout }

test "both programs transform a mesh of any size, with no races" (seed: u64, count: u8) {
  size = Int(count) + each(0, 1000)
  for source in [single, double] {
    program = workercore.assemble(source).bytes
    report =
      workercore.run(program, mesh.input(size), seed, workercore.Options { max_steps: 20_000 })
    expect report.ending is :halted and report.races.is_empty()
    expect report.main == mesh.expected(size)
  }
}

test "two buffers hide all but the first and last copies" (seed: u64) {
  options = workercore.Options { max_steps: 100_000 }
  waiting = [single, double].map(source => {
    workercore.run(workercore.assemble(source).bytes, mesh.input(6400), seed, options).waiting
  })

  expect waiting[0] >= 200 * 95 and waiting[1] <= 3 * 351
}

test "list copies update just the indexed vertices, with no races" (seed: u64, count: u8) {
  size = Int(count) + each(0, 1000)
  options = workercore.Options { max_steps: 30_000 }
  report =
    workercore.run(workercore.assemble(indexed).bytes, mesh.indexed_input(size), seed, options)
  expect report.ending is :halted and report.races.is_empty()
  expect report.main == mesh.indexed_expected(size)
}

// With a plain copy for each vertex, this took 144,316 cycles, and 63,410 of them were waiting.
test "two buffers hide nearly all of the list copies' time" (seed: u64) {
  options = workercore.Options { max_steps: 100_000 }
  report =
    workercore.run(workercore.assemble(indexed).bytes, mesh.indexed_input(4096), seed, options)
  expect report.ending is :halted and report.waiting < 3000
}

test "the demo's mistakes are reported for every seed" {
  var stdout = FakeStdout.new()
  code = with Console = edit stdout, Log = FakeLog.new() { main() }
  printed = stdout.out.utf8_lossy()
  expect code == 0
  expect printed.count("100 give the right mesh and 0 report races") == 3
  expect printed.count("and 100 report races") == 2
}
