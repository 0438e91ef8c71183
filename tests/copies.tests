import workercore { Options, Span }
import ./helpers { counting, run, run_case, with_transfers }

test "data goes in, is changed and comes back out" (seed: u64) {
  lines = "get r0, r0, r1, 5 | wait 5 | load r2, [0] | add r2, r2, 1 | store r2, [0]"
  report = run("{lines} | put r0, r0, r1, 6 | wait 6", [1, 2, 3, 4, 5], seed, with_transfers)
  expect report.ending is :halted and report.main == [2, 2, 3, 4, 5]

  // Each wait comes one cycle after its copy was queued.
  expect report.transfers.size == 2
  expect report.waiting == report.transfers.sum(each => each.finish - each.queued - 1)
  expect report.cycles == 7 + report.waiting
}

test "a get's bytes appear at the cycle when it finishes" (seed: u64) {
  spin = "get r0, r0, r1, 0 | top: add r3, r3, 1 | load r2, [0] | jeq r2, r0, top"
  report = run(spin, [7], seed, with_transfers)

  // The nth load is at cycle 3n - 1.
  last_load = 3 * Int(report.registers[3]) - 1
  expect report.registers[2] == 7 and last_load - 3 < report.transfers[0].finish <= last_load
}

test "a put sends what its buffer holds when it finishes" (seed: u64) {
  expect run("put r0, r0, r1, 0 | set r2, 9 | store r2, [0] | wait 0", [7], seed).main == [9]
}

test "a fence lets a buffer be refilled while it's still being sent" {
  lines = "set r2, 1 | store r2, [0] | put r0, r0, r2, 3 | GET r0, r2, r2, 3 | wait 3"
  fenced = List.filled_by(20, seed => run(lines.replace("GET", "getf"), [7, 8], u64(seed)).main)
  plain = List.filled_by(20, seed => run(lines.replace("GET", "get"), [7, 8], u64(seed)).main)
  expect fenced.all(main => main == [1, 8])
  expect plain.has([1, 8]) and plain.has([8, 8])
}

test "a wait leaves another tag's copy unfinished, and the halt loses it" (seed: u64) {
  lines = "put r0, r0, r1, 0 | set r2, 16 | get r1, r0, r2, 1 | wait 1"
  report = run(lines, List.filled(60_000, u8(7)), seed, with_transfers)
  expect report.cycles == report.transfers[1].finish + 1
  expect report.local[60_000] == 7 and report.main[0] == 7
}

test "a copy that can't be made is a fault" {
  past_end = Span { start: 65535, end: 65537 }
  expect run("set r2, 65535 | get r2, r0, r1, 0", [1, 2]).ending
    == :faulted(:outside_local(past_end))
  expect run("put r0, r1, r1, 0", [1]).ending == :faulted(:outside_main(Span { start: 1, end: 2 }))
  expect run("set r2, -1 | get r0, r2, r1, 0", [1]).ending is :faulted(:outside_main(_))
  expect run("get r0, r0, r0, 32").ending == :faulted(:no_such_tag(32))
  expect run("wait 256").ending == :faulted(:no_such_tag(256))

  flood = run("top: get r0, r0, r0, 31 | jump top", options: with_transfers)
  expect flood.ending == :faulted(:too_many_copies) and flood.transfers.size == 32
}

test "of two copies that finish in the same cycle, the one that was queued last wins" {
  lines = "set r2, 1 | get r0, r0, r2, 0 | get r0, r2, r2, 0 | wait 0"
  for seed in 0..3000 {
    report = run(lines, [7, 8], u64(seed), with_transfers)
    if report.transfers[0].finish == report.transfers[1].finish {
      expect report.local[0] == 8
      return
    }
  }

  panic("no seed gave a tie")
}

test "a copy may be empty, or fill the local store" {
  data = List.filled_by(65536, i => u8.wrap(i * 7))
  report = run("get r0, r0, r1, 0 | put r1, r1, r0, 0 | wait 0", data)
  expect report.ending is :halted and report.local == data and report.transfers.is_empty()
}

test "an empty copy may be at the end of main memory, and no further" {
  at_end = run_case("set r2, 256 | get r0, r2, r0, 0")
  expect at_end.ending is :halted and at_end.cycles == 2
  expect at_end.transfers.size == 1 and at_end.races.is_empty()

  past_end = run_case("set r2, 257 | get r0, r2, r0, 0")
  expect past_end.ending == :faulted(:outside_main(Span { start: 257, end: 257 }))
  expect past_end.cycles == 1 and past_end.transfers.is_empty()
}

test "a fault keeps a put's bytes only if it had finished, and reports no race" {
  early = run_case("put r0, r0, r1, 0 | wait 32")
  expect early.ending == :faulted(:no_such_tag(32)) and early.cycles == 1
  expect early.races.is_empty() and early.main == counting()

  late = run_case("put r0, r0, r1, 0 | set r2, 8192 | fill r2, r2, 0 | wait 32")
  expect late.ending == :faulted(:no_such_tag(32)) and late.cycles == 514
  expect late.races.is_empty() and late.main == List.filled(256, u8(0))
  expect late.transfers is [transfer] and transfer.finish == 259
}
