import workercore { Options, Report, Span }
import ./helpers { counting, races_in, run, run_case, with_transfers }

fn filling(address: Int, size: Int) -> Text {
  "set r2, {address} | set r3, {size} | fill r2, r3, 0x04030201"
}

fn repeated(size: Int) -> List<u8> { List.filled_by(size, i => u8(1 + i % 4)) }

fn zeros(size: Int) -> List<u8> { List.filled(size, u8(0)) }

test "the pattern starts at the block, and its last repeat is cut short" {
  report = run_case(filling(5, 10))
  expect report.ending is :halted and (report.cycles, report.waiting) == (3, 0)
  expect report.local[4..16] == [0, 1, 2, 3, 4, 1, 2, 3, 4, 1, 2, 0]
}

test "a fill changes its block and nothing else, at any alignment" {
  (address, size) = (each(0..5), each(0..70))
  report = run_case(filling(address, size))
  expect report.local == zeros(address) + repeated(size) + zeros(65536 - address - size)
  expect report.main == counting() and report.transfers.is_empty()
  expect report.registers == run_case("set r2, {address} | set r3, {size}").registers
}

test "a fill takes a cycle for each 16 bytes, and none of them is waiting" {
  (size, cycles) = each((0, 3), (16, 3), (17, 4), (65536, 4098))
  report = run_case(filling(0, size))
  expect report.ending is :halted and (report.cycles, report.waiting) == (cycles, 0)
}

test "the value is written as for set" {
  report = run_case(
    "set r3, 16 | fill r0, r3, -1 | set r2, 6 | set r3, 3 | set r4, -1 | fill r2, r3, r4 + 1"
  )
  expect report.local[..16] == List.filled(6, u8(255)) + zeros(3) + List.filled(7, u8(255))
}

test "a fill hides the fetch of another buffer" {
  (size, cycles, waiting) = each((1600, 262, 158), (16384, 1028, 0))
  report = run_case("set r2, 4096 | set r3, {size} | get r0, r0, r1, 0 | fill r2, r3, 0 | wait 0")
  expect report.ending is :halted and (report.cycles, report.waiting) == (cycles, waiting)
  expect report.local[..256] == counting() and report.races.is_empty()
  expect report.transfers is [transfer] and (transfer.queued, transfer.finish) == (2, 261)
}

test "a copy is queued when the fill before it is done" {
  report = run_case("set r3, 33 | fill r0, r3, 0x3F800000 | put r0, r0, r3, 0 | wait 0")
  expect report.ending is :halted and (report.cycles, report.waiting) == (251, 245)
  expect report.transfers is [transfer] and transfer.queued == 4
  expect report.main[..32].load_le32s(bits => F32.from_bits(bits)) == List.filled(8, F32(1.0))
  expect report.main[32..34] == [0, 33]
}

test "a block may reach the end of the local store" {
  (address, size) = each((65520, 16), (65536, 0))
  report = run_case(filling(address, size))
  expect report.ending is :halted and report.local[address..] == repeated(size)
}

test "a block that doesn't fit is a fault, which writes nothing and takes no cycle" {
  (address, size) = each((65521, 16), (65537, 0), (1, 0xffff_ffff), (0xffff_ffff, 0xffff_ffff))
  report = run_case(filling(address, size))
  expect report.ending == :faulted(:outside_local(Span { start: address, end: address + size }))
  expect (report.instruction, report.cycles) == (2, 2) and report.local == zeros(65536)
}

test "a fill of any size is one step" {
  lines = filling(0, 65536)
  expect run_case(lines, Options { max_steps: 4 }).ending is :halted

  stopped = run_case(lines, Options { max_steps: 3 })
  expect stopped.ending is :out_of_steps and (stopped.instruction, stopped.cycles) == (3, 4098)
  expect stopped.local == repeated(65536)
}

test "a fill counts one toward max_work for each whole 16 bytes, and its races count too" {
  (lines, work) = each(
    (filling(0, 31), 1),
    (filling(0, 65536), 4096),
    ("get r0, r0, r1, 0 | {filling(0, 32)} | wait 0", 80 + 2 + 64),
  )

  expect run_case(lines, Options { ..with_transfers, max_work: work }).ending is :halted
  expect run_case(lines, Options { ..with_transfers, max_work: work - 1 }).ending is :out_of_work
}

test "the fill that passes max_work is completed" {
  report = run_case(filling(0, 65536), Options { ..with_transfers, max_work: 0 })
  expect report.ending is :out_of_work and (report.instruction, report.cycles) == (3, 4098)
  expect report.local == repeated(65536)
}

test "a fill takes no place in the queue" {
  report = run_case("{"get r0, r0, r0, 0 | ".repeat(32)}{filling(0, 16)} | wait 0")
  expect report.ending is :halted and report.transfers.size == 32
  expect report.local[..16] == repeated(16)
}

test "a fill races as a store does, even with a copy that's far from both its ends" (seed: u64) {
  mnemonic = each("get", "put")
  (address, size, expected) = each(
    (0, 65536, "writes local 1000..1256 x1"),
    (0, 1000, ""),
    (0, 1001, "writes local 1000..1001 x1"),
    (1255, 500, "writes local 1255..1256 x1"),
    (1256, 500, ""),
    (1100, 0, ""),
    (1100, 65536, ""),  // This one faults.
  )

  lines = "set r4, 1000 | {mnemonic} r4, r0, r1, 0 | {filling(address, size)} | wait 0"
  expect races_in(run(lines, counting(), seed)) == expected
}

// The copy finishes at cycle 259. A fill elsewhere passes the time, until one of 100 cycles starts
// on the copy's bytes.
fn fill_over(mnemonic: Str, cycle: Int) -> Report {
  run_case(
    "{mnemonic} r0, r0, r1, 0 | {filling(4096, 16 * (cycle - 5))} | {filling(0, 1600)} | wait 0"
  )
}

test "a copy that had finished when the fill started is a lucky race, and does no harm" {
  report = fill_over(each("get", "put"), 259)
  expect report.races is [race] and race.cycle == 259 and race.was_lucky()
  expect report.local[..1600] == repeated(1600)
  expect fill_over("put", 259).main == zeros(256)
}

test "a copy that finishes during the fill is an unlucky race, and its bytes move afterward" {
  report = fill_over(each("get", "put"), 258)
  expect report.races is [race] and race.cycle == 258 and not race.was_lucky()
  expect fill_over("get", 258).local[..1600] == counting() + repeated(1600 - 256)
  expect fill_over("put", 258).main == repeated(256)
}

test "a copy that finishes during a run's last fill has moved its bytes" {
  lines = "get r0, r0, r1, 0 | {filling(4096, 16384)}"
  report = run_case(lines, Options { max_steps: 4 })
  expect report.ending is :out_of_steps and report.local[..256] == counting()
}

test "older source may still use fill as a name" {
  lines = each("fill = 3 | set r2, fill", "set r2, 3 | jump fill | set r2, 4 | fill:")
  expect run_case(lines).registers[2] == 3
}
