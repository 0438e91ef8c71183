// Checks that the default limits stop a loop of copies or fills, whether it's after time or memory.
// slow/runaways.stet has the loops that take longer to stop.

import workercore { Options }

// Each copy has the longest list, though it moves no bytes.
fn stops_lists() -> Bool {
  source = "set r2, 8192\ntop: putl r0, r0, r2, 0\nwait 0\njump top"
  report =
    workercore.run(workercore.assemble(source).bytes, [], 0, Options { lists_transfers: true })
  Console.print(workercore.explain(report))
  report.ending is :out_of_work and report.transfers.size == 4_000_000_000 / (8192 * 64) + 1
}

// With only max_steps to stop it, this would take over twenty minutes.
fn stops_fills() -> Bool {
  source = "set r2, 65536\ntop: add r3, r3, 1\nfill r0, r2, r3\njump top"
  report = workercore.run(workercore.assemble(source).bytes, [], 0)
  Console.print(workercore.explain(report))
  report.ending is :out_of_work and report.local.load_le32(65532) == 4_000_000_000 / 4096 + 1
}

fn main() -> u8 {
  program = workercore.assemble("top: get r0, r0, r1, 0\nwait 0\njump top").bytes
  listed = workercore.run(program, List.filled(16, u8(1)), 0, Options { lists_transfers: true })
  large = workercore.run(program, List.filled(65536, u8(1)), 0)
  for report in [listed, large] { Console.print(workercore.explain(report)) }

  is_stopped = listed.ending is :report_full
    and listed.transfers.size == 1_000_001
    and large.ending is :out_of_work
    and large.cycles - large.waiting < 3_000_000
  if is_stopped and stops_lists() and stops_fills() { 0 } else { 1 }
}
