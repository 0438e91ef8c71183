// Runs random programs, which crowd their accesses into a few hundred bytes and three tags.

import random { Rng }
import workercore { Ending, Options, Report, Transfer }
import ./helpers { assembled, delay, fragment, pick, pick_weighted }
import ./model { Found, Job }

const data_size = 300
const options = Options { max_steps: 1500, lists_transfers: true }

// A program is drawn from some of these kinds of statement, in proportion to their weights.
table Kind          | weight: F64 {
  plain_copy        | 3.0
  wait              | 2.0
  delay             | 1.0
  scalar_access     | 1.0
  vector_access     | 2.0
  scalar_arithmetic | 1.0
  vector_arithmetic | 1.0
  jump              | 1.0
  list_copy         | 5.0
  fill              | 4.0
}

// The kinds that a program may have. A test runs with and without list copies, and likewise fills.
fn each_mix() -> List<Kind> {
  left_out: List<Kind> = each([:list_copy, :fill], [:list_copy], [:fill], [])
  Kind.all.filter(kind => not left_out.has(kind))
}

// A copy's operands are set just before it, and r13 is kept for delays, so that few programs fault.
fn statement(edit rng: Rng, kind: Kind, label: Int, label_count: Int) -> Text {
  (a, b, c) = (2 + rng.below(4), rng.below(6), rng.below(6))
  address = if rng.chance(0.01) { 65520 + rng.below(20) } else { rng.below(data_size) }
  match kind {
    :plain_copy => {
      size = if rng.chance(0.1) { 0 } else { rng.below(50) }
      setup = "set r10, {address} | set r11, {rng.below(data_size - 48)} | set r12, {size}"
      "{setup} | {pick(edit rng, "get put getf putf")} r10, r11, r12, {rng.below(3)}"
    }
    :wait => "wait {rng.below(3)}"
    :delay => delay(1 + rng.below(150), label)
    :scalar_access => "{pick(edit rng, "load store")} r{a}, [{address}]"
    :vector_access => "{pick(edit rng, "vload vstore vunpack vpack")} v{a}, [{address}]"
    :scalar_arithmetic =>
      "{pick(edit rng, "add sub mul min and or xor shl shr")} r{a}, r{b}, r{c} + {rng.below(99)}"
    :vector_arithmetic => match rng.below(6) {
      0 => "vset v{a}, {rng.normal() * 100.0}"
      1 => "vsplat v{a}, v{b}, {pick(edit rng, "x y z w")}"
      2 => "vmadd v{a}, v{b}, v{c}, v{rng.below(6)}"
      else => "{pick(edit rng, "vadd vsub vmul vdiv vmin vmax")} v{a}, v{b}, v{c}"
    }
    :jump => "{pick(edit rng, "jeq jne jlt jge")} r{b}, r{c}, at{rng.below(label_count)}"
    :list_copy => list_statement(edit rng, label)
    :fill => fill_statement(edit rng)
  }
}

fn entry(edit rng: Rng) -> (Int, Int) {
  if rng.chance(0.01) { return (rng.below(1 << 32), rng.below(20)) }
  (rng.below(data_size - 20), if rng.chance(0.2) { 0 } else { rng.below(20) })
}

// A program with lists also gets a table of entries to fetch them from.
fn data_for(edit rng: Rng, mix: [Kind]) -> List<u8> {
  var data = rng.bytes(data_size)
  if not mix.has(:list_copy) { return data }

  for _ in 0..24 {
    (address, size) = entry(edit rng)
    data.put_le32(u32(address))
    data.put_le32(u32(size))
  }

  data
}

// A list copy, whose list has just been stored, or fetched with more or less care.
fn list_statement(edit rng: Rng, label: Int) -> Text {
  count = rng.below(9)
  list = if rng.chance(0.2) { rng.below(data_size) } else { 400 + 8 * rng.below(16) }
  var lines = "set r11, {list} | "
  if rng.chance(0.5) {
    for at in 0..count {
      (address, size) = entry(edit rng)
      lines.add("set r12, {address} | store r12, [r11 + {8 * at}] | ")
      lines.add("set r12, {size} | store r12, [r11 + {8 * at + 4}] | ")
    }
  } else {
    tag = rng.below(3)
    lines.add("set r10, {data_size + 8 * rng.below(16)} | set r12, {8 * count} | ")
    lines.add("get r11, r10, r12, {tag} | ")
    if rng.chance(0.7) {
      lines.add(
        "{if rng.chance(0.7) { "wait {tag}" } else { delay(1 + rng.below(150), label) }} | "
      )
    }
  }

  local = if rng.chance(0.02) { 65500 + rng.below(40) } else { rng.below(data_size + 200) }
  lines.add("set r10, {local} | set r12, {count} | ")
  "{lines}{pick(edit rng, "getl putl getlf putlf")} r10, r11, r12, {rng.below(3)}"
}

// Some fills last long enough for copies to finish meanwhile, and a few don't fit.
fn fill_statement(edit rng: Rng) -> Text {
  address = if rng.chance(0.03) { 65500 + rng.below(40) } else { rng.below(data_size + 200) }
  size = if rng.chance(0.1) {
    0
  } else {
    rng.below(if rng.chance(0.3) { 5000 } else { 50 })
  }

  "set r10, {address} | set r12, {size} | fill r10, r12, r{rng.below(6)} + {rng.below(1 << 32)}"
}

// Most programs end by waiting for everything. All of them then store their vector registers.
fn program(edit rng: Rng, mix: [Kind], length: Int) -> List<u8> {
  var lines = List.filled_by(length, at => {
    kind = pick_weighted(edit rng, mix, each => each.weight)
    "at{at}: {statement(edit rng, kind, at, length)}"
  })

  if rng.chance(0.8) { lines.push("wait 0 | wait 1 | wait 2") }
  for v in 2..6 { lines.push("vstore v{v}, [{1000 + 16 * v}]") }
  assembled(lines.join(" | "))
}

fn in_model_words(ending: Ending) -> Text {
  match ending {
    :halted => "halted"
    :faulted(:outside_local(span)) => "outside local {span.start}..{span.end}"
    :faulted(:outside_main(span)) => "outside main {span.start}..{span.end}"
    :faulted(:entry_outside_main(entry, span)) =>
      "entry {entry} outside main {span.start}..{span.end}"
    :faulted(:no_such_tag(tag)) => "no tag {tag}"
    :faulted(:too_many_copies) => "too many copies"
    :out_of_steps => "out of steps"
    :out_of_work => "out of work"
    :report_full => "report full"
  }
}

fn as_job(transfer: Transfer) -> Job {
  Transfer { request, queued, start, finish } = transfer
  Job {
    instruction: request.instruction,
    is_get: request.direction is :get,
    is_fenced: request.is_fenced,
    tag: request.tag,
    local: request.local.start,
    main: request.main.start,
    main_end: request.main.end,
    size: request.local.size(),
    entry_count: request.entry_count.map(count => Int(count)),
    queued,
    start,
    finish,
  }
}

// Compares every field of the report.
fn expect_agreement(bytes: [u8], data: [u8], seed: u64, limits: Options = options) {
  report = workercore.run(bytes, data, seed, limits)
  plain = model.run(bytes, data, seed, limits.max_steps, limits.max_work, limits.max_listed)
  expect (in_model_words(report.ending), report.instruction) == (plain.ending, plain.position)
  expect (report.cycles, report.waiting) == (plain.cycle, plain.waiting)
  expect report.registers == plain.scalars
  expect report.main == plain.main and report.local == plain.local
  expect report.transfers.map(as_job) == plain.jobs

  races = report.races.map(race => Found {
    instruction: race.instruction,
    action: race.action.name,
    is_local: race.place is :local,
    bytes: List.filled_by(race.bytes.size(), i => race.bytes.start + i),
    job: report.transfers.find(race.transfer) else panic("a race's copy was never queued"),
    cycle: race.cycle,
    had_moved: race.transfer.finish <= race.cycle,
    times: race.times,
    unmoved_times: race.unlucky_times,
  })

  expect races == plain.races.values()
}

test "the machine agrees with a plain model" (seed: u64) {
  mix = each_mix()
  var rng = random.new(seed)
  for length in [4, 12, 40] {
    expect_agreement(program(edit rng, mix, length), data_for(edit rng, mix), seed)
  }
}

test "a run stops at its limits as the model does" (seed: u64) {
  mix = each_mix()
  var rng = random.new(seed)
  limits = Options {
    ..options,
    max_steps: rng.below(400),
    max_work: rng.below(if mix.has(:list_copy) { 3000 } else { 1000 }),
    max_listed: rng.below(16),
  }

  expect_agreement(program(edit rng, mix, 30), data_for(edit rng, mix), seed, limits)
}

test "a damaged program is refused, or runs as the model does" (seed: u64) {
  mix = each_mix()
  var rng = random.new(seed)
  var bytes = program(edit rng, mix, 20)
  for _ in 0..3 { bytes[rng.below(bytes.size)] = u8(rng.below(each(41, 256))) }
  data = data_for(edit rng, mix)
  _ = workercore.run(bytes, data, seed, options) catch _ { return }
  expect_agreement(bytes, data, seed)
}

// As floats, these are both zeros, both infinities, two NaNs, the smallest, the largest, and 0.5.
const edge_bits: [u32] = [
  0, 0x8000_0000, 0x7f80_0000, 0xff80_0000, 0x7fc0_0001, 0xffff_ffff, 1, 0x7f7f_ffff, 0x3f00_0000,
]

fn awkward_bits(edit rng: Rng) -> u32 {
  if rng.chance(0.5) { return edge_bits[rng.below(edge_bits.size)] }
  F32(rng.normal() * 1000.0).bits()
}

// The assembler never sets a field that an operation ignores, so this writes one instruction's
// bytes.
test "each arithmetic instruction agrees with the model, on awkward values in any registers" (
  seed: u64,
) {
  var rng = random.new(seed), data = List<u8>()
  for _ in 0..80 { data.put_le32(awkward_bits(edit rng)) }

  loads = List.filled_by(16, n => "vload v{n}, [{16 * n}] | load r{max(n, 1)}, [{256 + 4 * n}]")
  stores = List.filled_by(16, n => "vstore v{n}, [{16 * n}] | vpack v{n}, [{256 + 8 * n}]")
  before = fragment("get r0, r0, r1, 0 | wait 0 | {loads.join(" | ")}")
  after = assembled(stores.join(" | "))
  for opcode in 1..=30 {
    if opcode is 11..=21 { continue }
    var word: List<u8> = [
      u8(opcode),
      0,
      u8(1 + rng.below(15) + 16 * rng.below(16)),
      u8(rng.below(256)),
    ]
    word.put_le32(awkward_bits(edit rng))
    expect_agreement(before + word + after, data, seed)
  }
}

fn results(report: Report) -> (List<u8>, List<u8>, [u32; 16]) {
  (report.main, report.local, report.registers)
}

// This doesn't depend on what the model calls a race. If timing can change the results at all, then
// a race was missed.
test "no seed changes a clean run's results, or hides a program's first race" (seed: u64) {
  mix = each_mix()
  var rng = random.new(seed)
  for length in [3, 6, 9, 12, 15] {
    (bytes, data) = (program(edit rng, mix, length), data_for(edit rng, mix))
    first = workercore.run(bytes, data, 0, options)
    expect workercore.run(bytes, data, 0, options) == first
    for _ in 0..4 {
      other = workercore.run(bytes, data, rng.next(), options)
      expect other.races.first()?.instruction == first.races.first()?.instruction
      if first.ending is :halted and first.races.is_empty() {
        expect results(other) == results(first)
      }
    }
  }
}
