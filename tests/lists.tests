// Main memory is 256 bytes, and byte i holds i.

import random
import workercore { Fault, Options, Report, Span }
import ./helpers { counting, races_in, run, run_case, with_transfers }

// Stores a list at an address, and leaves that in r2 and the number of entries in r3.
fn stored(entries: [(Int, Int)], address: Int = 1024) -> Text {
  var lines = "set r2, {address} | set r3, {entries.size}"
  for at, (start, size) in entries {
    lines.add(" | set r9, {start} | store r9, [r2 + {8 * at}]")
    lines.add(" | set r9, {size} | store r9, [r2 + {8 * at + 4}]")
  }

  lines
}

fn gather() -> Text {
  list = stored([(200, 8), (16, 3), (100, 0), (200, 8)])
  "{list} | getl r0, r2, r3, 0 | store r0, [1024] | wait 0"
}

test "a gather packs its pieces in list order, and its list may be changed at once" {
  report = run_case(gather())
  expect report.ending is :halted and report.races.is_empty()
  expect report.local[..20] == counting(200, 208) + counting(16, 19) + counting(200, 208) + [0]

  [transfer] = report.transfers else panic("there should be one transfer")
  expect transfer.request.entry_count == 4 and transfer.request.local.size() == 19
  expect transfer.request.main == Span { start: 16, end: 208 }
  expect transfer.finish - transfer.start == 246
}

test "each entry counts toward max_work as a plain copy does, and an empty list counts 64" {
  (lines, work) = each(
    (gather(), 256),
    ("{stored([(0, 31), (0, 33)])} | getl r0, r2, r3, 0 | wait 0", 131),
    ("getl r0, r0, r0, 0 | wait 0", 64),
  )

  expect run_case(lines, Options { ..with_transfers, max_work: work }).ending is :halted
  expect run_case(lines, Options { ..with_transfers, max_work: work - 1 }).ending is :out_of_work
}

test "a gather may overwrite its own list" (seed: u64) {
  report = run("{stored([(200, 8), (16, 8)])} | getl r2, r2, r3, 0 | wait 0", counting(), seed)
  expect report.races.is_empty()
  expect report.local[1024..1040] == counting(200, 208) + counting(16, 24)
}

test "in a scatter the later piece wins, and that's no race" (seed: u64) {
  bytes = "set r4, 0x04030201 | store r4, [0] | set r4, 0x08070605 | store r4, [4]"
  lines = "{bytes} | {stored([(10, 4), (12, 4)])} | putl r0, r2, r3, 0 | wait 0"
  report = run(lines, counting(), seed)
  expect report.races.is_empty() and report.main[9..17] == [9, 1, 2, 5, 6, 7, 8, 16]
}

fn after_scatter(lines: Str, seed: u64) -> Report {
  scatter = "{stored([(32, 8), (8, 8), (0, 8)])} | putl r0, r2, r3, 0 | set r4, 512"
  run("{scatter} | {lines}", counting(), seed, with_transfers)
}

test "a list copy races on its pieces, and never on the gaps" (seed: u64) {
  (lines, expected) = each(
    ("set r5, 16 | set r6, 16 | get r4, r5, r6, 1 | wait 0 | wait 1", ""),
    ("set r5, 4 | set r6, 32 | get r4, r5, r6, 1 | wait 0 | wait 1", "reads main 4..16 x1"),
    ("halt", "halts main 0..16 x1"),
  )

  expect races_in(after_scatter(lines, seed)) == expected
}

test "a fenced copy starts when a list copy finishes" (seed: u64) {
  report = after_scatter("set r5, 4 | set r6, 32 | getf r4, r5, r6, 0 | wait 0", seed)
  expect report.races.is_empty() and report.transfers[1].start == report.transfers[0].finish
}

test "two list copies race on the lowest bytes that they share" (seed: u64) {
  (list, expected) = each(
    (stored([(16, 16), (40, 8)], 2048), ""),
    (stored([(16, 17), (39, 8)], 2048), "writes main 32..33 x1"),
  )

  expect races_in(after_scatter("{list} | putl r0, r2, r3, 1 | wait 0 | wait 1", seed)) == expected
}

// Fetches a list from main memory, and gathers with it after some other lines.
fn fetch_then(lines: Str, seed: u64) -> Report {
  data = concat([[200, 0, 0, 0, 8, 0, 0, 0, 16, 0, 0, 0, 3, 0, 0, 0], counting(16)])
  fetch = "set r2, 1024 | set r3, 2 | set r4, 16 | get r2, r0, r4, 0"
  run("{fetch} | {lines}getlf r0, r2, r3, 0 | wait 0", data, seed)
}

test "reading a list races with a get that writes it, fence or no fence" (seed: u64) {
  gathered = counting(200, 208) + counting(16, 19)

  hasty = fetch_then("", seed)
  expect races_in(hasty) == "reads local 1024..1040 x1" and not hasty.races[0].was_lucky()
  expect hasty.local[..11] == List.filled(11, u8(0))

  lucky = fetch_then("add r5, r5, 1 | ".repeat(1000), seed)
  expect races_in(lucky) == "reads local 1024..1040 x1" and lucky.races[0].was_lucky()
  expect lucky.local[..11] == gathered

  patient = fetch_then("wait 0 | ", seed)
  expect patient.races.is_empty() and patient.local[..11] == gathered
}

test "a list may be read while a put is sending it" {
  sending = "set r2, 1024 | set r3, 1 | set r4, 8 | store r4, [1028] | put r2, r4, r4, 0"
  report = run_case("{sending} | getl r0, r2, r3, 1 | wait 0 | wait 1")
  expect report.ending is :halted and (report.cycles, report.waiting) == (256, 248)
  expect report.races.is_empty() and report.local[..8] == counting(0, 8)
}

test "reading the list is judged first, and is a time of its own" (seed: u64) {
  lines = "{stored([(0, 8)], 64)} | get r0, r0, r1, 0 | getl r0, r2, r3, 1 | wait 0 | wait 1"
  expect races_in(run(lines, counting(), seed)) == "reads local 64..72 x2"
}

test "if reading a list passes max_work, that's the ending, though max_listed is passed too" {
  gets = "get r0, r0, r1, 0 | getf r0, r0, r1, 0"
  options = Options { max_steps: 100, max_work: 80 + 80 + 127, max_listed: 0 }
  report = run("{gets} | set r3, 1 | getl r0, r0, r3, 1", counting(), options: options)
  expect report.ending is :out_of_work and report.races.size == 2
}

test "a race in reading a list is reported, though the instruction then faults" (seed: u64) {
  lines = "{stored([(0, 8), (250, 8)])} | set r4, 16 | get r2, r0, r4, 0 | getl r0, r2, r3, 1"
  report = run(lines, counting(), seed, with_transfers)
  expect report.ending == :faulted(:entry_outside_main(1, Span { start: 250, end: 258 }))
  expect races_in(report) == "reads local 1024..1040 x1"
  expect report.transfers is [transfer] and transfer.request.entry_count is none
}

test "a list isn't read if the tag is bad or the list doesn't fit" {
  operands = each("r0, r0, r1, 32", "r0, r0, r3, 1")
  report = run("set r3, 8193 | get r0, r0, r1, 0 | getl {operands}", counting())
  expect report.ending is :faulted(_) and report.races.is_empty()
}

fn ending_of(entries: [(Int, Int)], local: Int, address: Int) -> Text {
  lines = "{stored(entries, address)} | set r4, {local} | getl r4, r2, r3, 0 | wait 0"
  match run(lines, counting()).ending {
    :faulted(fault) => "{fault}"
    other => "{other}"
  }
}

test "the list and the pieces have to fit, even if they're empty, and nothing wraps around" {
  local = "aren't all in the local store"
  main = "of the list, aren't all in main memory"
  expect ending_of([(0, 8), (248, 8)], 65520, 1024) == "halted"
  expect ending_of([(0, 8), (248, 8)], 65521, 1024) == "bytes 0xfff1..0x10001 {local}"
  expect ending_of([(0xffff_ffff, 2)], 0, 1024)
    == "bytes 0xffffffff..0x100000001, in entry 0 {main}"
  expect ending_of([(0, 0xffff_ffff), (0, 2)], 0, 1024) == "bytes 0x0000..0x100000001 {local}"
  expect ending_of([(256, 0), (257, 0), (300, 1)], 0, 1024)
    == "bytes 0x0101..0x0101, in entry 1 {main}"
  expect ending_of([], 65536, 65536) == "halted"
  expect ending_of([], 65537, 0) == "bytes 0x10001..0x10001 {local}"
  expect ending_of([], 0, 65537) == "bytes 0x10001..0x10001 {local}"
}

test "a list may fill the local store, and no more" {
  lines = "getl r0, r0, r3, 0 | wait 0"
  expect run("set r3, {each(0, 8192)} | {lines}", counting()).ending is :halted

  count = each(8193, 0x2000_0000, 0xffff_ffff)
  expect run("set r3, {count} | {lines}", counting()).ending
    == :faulted(:outside_local(Span { start: 0, end: 8 * count }))
}

test "the largest sizes in the longest list are added up exactly" {
  lines = "get r0, r0, r1, 0 | wait 0 | set r3, 8192 | set r4, -1 | putl r4, r0, r3, 0"
  expect run(lines, List.filled(65536, u8(255))).ending
    == :faulted(:outside_local(Span { start: 0xffff_ffff, end: 8193 * 0xffff_ffff }))
}

test "a list copy takes one place in the queue" {
  report =
    run("set r3, 100 | top: getl r0, r0, r3, 0 | jump top", counting(), options: with_transfers)
  expect report.ending == :faulted(:too_many_copies) and report.transfers.size == 32
}

test "a list copy's faults are named in order: the local store, main memory and a full queue" {
  (size, fault) = each(
    (65537, Fault.outside_local(Span { start: 0, end: 65537 })),
    (257, Fault.entry_outside_main(0, Span { start: 0, end: 257 })),
    (256, Fault.too_many_copies),
  )

  gets = "get r0, r0, r0, 0 | ".repeat(32)
  report = run_case("{gets}set r2, {size} | store r2, [4] | set r3, 1 | getl r0, r0, r3, 0")
  expect report.ending == :faulted(fault)
  expect (report.instruction, report.cycles, report.transfers.size) == (35, 35, 32)
}

test "the explanation calls it a list copy" {
  expect workercore.explain(after_scatter("halt", 0))
    .contains("halts, though the list copy at instruction 14 writes main bytes 0x0000..0x0010")
}

// This doesn't depend on the model. The pieces are crowded, so that many repeat or overlap.
test "a list copy leaves the bytes that plain copies of its entries would" (seed: u64) {
  var rng = random.new(seed)
  (mnemonic, data, start) = (each("get", "put"), rng.bytes(256), rng.below(1100))
  entries = List.filled_by(rng.below(30), _ => (rng.below(217), rng.below(40)))
  setup = "get r0, r0, r1, 0 | wait 0 | {stored(entries)} | set r4, {start}"
  singly = entries.map(((address, size)) => {
    "set r5, {address} | set r6, {size} | {mnemonic} r4, r5, r6, 0 | wait 0 | add r4, r4, r6"
  })

  by_list = run("{setup} | {mnemonic}{each("l", "lf")} r4, r2, r3, 0 | wait 0", data, seed)
  plain = run("{setup} | {singly.join(" | ")}", data, seed)
  expect by_list.ending is :halted and by_list.races.is_empty()
  expect by_list.main == plain.main and by_list.local == plain.local
}
