// A race sums up every time that two instructions clashed, so it's only lucky if they all were.

import random { Rng }
import workercore
import ./helpers { delay, pick, pick_weighted, run }

// Copies the data 8 bytes at a time, from one instruction. Each copy finishes before the next one
// is queued, and the last is still going when the loop ends.
fn slow_copies(mnemonic: Str) -> Text {
  "set r3, 8 | top: {delay(200)} | {mnemonic} r2, r2, r3, 0 | add r2, r2, 8 | jlt r2, r1, top"
}

test "a halt that loses a put isn't lucky, though the loop's other puts had finished" (seed: u64) {
  report = run(slow_copies("put"), List.filled(24, u8(7)), seed)
  expect report.main == List.filled(16, u8(0)) + List.filled(8, u8(7))
  expect report.races is [race] and race.times == 3 and not race.was_lucky()
  expect not workercore.explain(report).contains("luck")
}

test "a load that gets old bytes isn't lucky, though its other bytes had arrived" (seed: u64) {
  report = run("{slow_copies("get")} | load r5, [6] | wait 0", List.filled(16, u8(7)), seed)
  expect report.registers[5] == 0x0707
  expect report.races is [race] and race.times == 2 and not race.was_lucky()
  expect not workercore.explain(report).contains("luck")
}

// A loop is drawn from some of these kinds of statement, in proportion to their weights.
table Kind   | weight: F64 {
  plain_copy | 3.0
  load       | 1.0
  store      | 1.0
  wait       | 1.0
  delay      | 2.0
  list_fetch | 1.0
  list_copy  | 2.0
  short_fill | 1.5
  long_fill  | 1.5
  long_clear | 1.5
}

// The kinds that a loop may have. A test runs with and without list copies, and likewise fills. A
// long fill covers the lists too, so beside them it has to clear, which makes entries that fit.
fn each_mix() -> List<Kind> {
  plain: List<Kind> = [:plain_copy, :load, :store, :wait, :delay]
  others: List<Kind> = each(
    [],
    [:short_fill, :long_fill],
    [:list_fetch, :list_copy],
    [:list_fetch, :list_copy, :short_fill, :long_clear],
  )

  plain + others
}

// Returns a statement, and what follows it in a version of the program that waits for every copy.
fn statement(edit rng: Rng, mix: [Kind], label: Int) -> (Text, Text) {
  (address, tag) = ("r9 + {rng.below(32)}", rng.below(2))
  wait = "wait {tag}"
  match pick_weighted(edit rng, mix, kind => kind.weight) {
    :plain_copy => {
      setup = "set r10, {address} | set r11, r9 + {rng.below(32)} | set r12, {1 + rng.below(16)}"
      ("{setup} | {pick(edit rng, "get put getf putf")} r10, r11, r12, {tag}", wait)
    }
    :load => ("load r2, [{address}] | add r3, r3, r2 + 1", "")
    :store => ("store r3, [{address}]", "")
    :wait => (wait, "")
    :delay => (delay(1 + rng.below(200), label), "")
    :list_fetch =>
      ("set r10, 200 | set r11, r9 + 100 | set r12, 24 | get r10, r11, r12, {tag}", wait)
    :list_copy => {
      setup = "set r10, {address} | set r11, 200 | set r12, 3"
      ("{setup} | {pick(edit rng, "getl putl getlf putlf")} r10, r11, r12, {tag}", wait)
    }
    :short_fill => (fill(address, rng.between(0, 32), rng.below(1 << 32)), "")
    :long_fill => (fill(address, rng.below(6000), rng.below(1 << 32)), "")
    :long_clear => (fill(address, rng.below(6000), 0), "")
  }
}

fn fill(address: Str, size: Int, pattern: Int) -> Text {
  "set r10, {address} | set r12, {size} | fill r10, r12, {pattern}"
}

// This doesn't depend on what counts as a race, or as luck.
test "if every race was lucky, the results are as if each copy had been waited for" (seed: u64) {
  mix = each_mix()
  var rng = random.new(seed)
  for _ in 0..20 {
    var statements = List.filled_by(5, at => statement(edit rng, mix, at))
    statements.insert(1 + rng.below(5), ("add r9, r9, 16 | set r8, 48 | jlt r9, r8, top", ""))
    hasty = statements.map(((text, _)) => text).join(" | ")
    patient = statements.map(((text, wait)) => "{text} | {wait}").join(" | ")

    // The lists are fetched from the entries that follow the first 100 bytes.
    var data = rng.bytes(100)
    for _ in 0..9 {
      data.put_le32(u32(rng.below(90)))
      data.put_le32(u32(rng.below(10)))
    }

    (report, right) = (run("top: {hasty}", data, seed), run("top: {patient}", data, seed))
    expect report.ending is :halted and right.races.is_empty()

    if report.races.all(race => race.was_lucky()) {
      expect report.main == right.main and report.local == right.local
      expect report.registers == right.registers
    }

    expect workercore.explain(report).count("by luck")
      == report.races.count(race => race.was_lucky())
  }
}
