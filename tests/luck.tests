// A race sums up every time that two instructions clashed, so it's only lucky if they all were.

import random { Rng }
import workercore
import ./helpers { run }

// Copies the data 8 bytes at a time, from one instruction. Each copy finishes before the next one
// is queued, and the last is still going when the loop ends.
fn slow_copies(mnemonic: Str) -> Text {
  delay = "set r4, 200 | spin: sub r4, r4, 1 | jne r4, r0, spin"
  "set r3, 8 | top: {delay} | {mnemonic} r2, r2, r3, 0 | add r2, r2, 8 | jlt r2, r1, top"
}

test "a halt that loses a put isn't lucky, though the loop's other puts had finished" (seed: u64) {
  report = run(slow_copies("put"), List.filled(24, u8(7)), seed)
  expect report.main == List.filled(16, u8(0)) + List.filled(8, u8(7))
  expect report.races is [race] and race.times == 3 and not race.was_lucky()
  expect not workercore.explain(report).contains("luck")
}

test "a load that gets old bytes isn't lucky, though its other bytes had arrived" (seed: u64) {
  report = run("{slow_copies("get")} | load r5, [6] | wait 0", List.filled(16, u8(7)), seed)
  expect report.registers[5] == 0x0707
  expect report.races is [race] and race.times == 2 and not race.was_lucky()
  expect not workercore.explain(report).contains("luck")
}

// Returns a statement, and what follows it in a version of the program that waits for every copy.
fn statement(edit rng: Rng, label: Int, has_lists: Bool, has_fills: Bool) -> (Text, Text) {
  (address, tag) = ("r9 + {rng.below(32)}", rng.below(2))
  if has_fills and rng.chance(0.25) {
    // A long fill covers the lists too, so its pattern has to make entries that fit.
    size = rng.below(if rng.chance(0.5) { 6000 } else { 32 })
    value = if has_lists and size > 32 { 0 } else { rng.below(1 << 32) }
    return ("set r10, {address} | set r12, {size} | fill r10, r12, {value}", "")
  }

  match rng.below(if has_lists { 11 } else { 8 }) {
    0..=2 => {
      setup = "set r10, {address} | set r11, r9 + {rng.below(32)} | set r12, {1 + rng.below(16)}"
      mnemonic = ["get", "put", "getf", "putf"][rng.below(4)]
      ("{setup} | {mnemonic} r10, r11, r12, {tag}", "wait {tag}")
    }
    3 => ("load r2, [{address}] | add r3, r3, r2 + 1", "")
    4 => ("store r3, [{address}]", "")
    5 => ("wait {tag}", "")
    8 => ("set r10, 200 | set r11, r9 + 100 | set r12, 24 | get r10, r11, r12, {tag}", "wait {tag}")
    9 | 10 => {
      mnemonic = ["getl", "putl", "getlf", "putlf"][rng.below(4)]
      (
        "set r10, {address} | set r11, 200 | set r12, 3 | {mnemonic} r10, r11, r12, {tag}",
        "wait {tag}",
      )
    }
    else =>
      ("set r4, {1 + rng.below(200)} | spin{label}: sub r4, r4, 1 | jne r4, r0, spin{label}", "")
  }
}

// This doesn't depend on what counts as a race, or as luck.
test "if every race was lucky, the results are as if each copy had been waited for" (seed: u64) {
  (has_lists, has_fills) = (each(false, true), each(false, true))
  var rng = random.new(seed)
  for _ in 0..20 {
    var statements = List.filled_by(5, at => statement(edit rng, at, has_lists, has_fills))
    statements.insert(1 + rng.below(5), ("add r9, r9, 16 | set r8, 48 | jlt r9, r8, top", ""))
    hasty = statements.map(((text, _)) => text).join(" | ")
    patient = statements.map(((text, wait)) => "{text} | {wait}").join(" | ")

    // The lists are fetched from the entries that follow the first 100 bytes.
    var data = rng.bytes(100)
    for _ in 0..9 {
      data.put_le32(u32(rng.below(90)))
      data.put_le32(u32(rng.below(10)))
    }

    (report, right) = (run("top: {hasty}", data, seed), run("top: {patient}", data, seed))
    expect report.ending is :halted and right.races.is_empty()

    if report.races.all(race => race.was_lucky()) {
      expect report.main == right.main and report.local == right.local
      expect report.registers == right.registers
    }

    expect workercore.explain(report).count("by luck")
      == report.races.count(race => race.was_lucky())
  }
}
