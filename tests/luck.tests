// A race sums up every time that two instructions clashed, so it's only lucky if they all were.

import workercore
import ./helpers { run }

// Copies the data 8 bytes at a time, from one instruction. Each copy finishes before the next one
// is queued, and the last is still going when the loop ends.
fn slow_copies(mnemonic: Str) -> Text {
  delay = "set r4, 200 | spin: sub r4, r4, 1 | jne r4, r0, spin"
  "set r3, 8 | top: {delay} | {mnemonic} r2, r2, r3, 0 | add r2, r2, 8 | jlt r2, r1, top"
}

test "a halt that loses a put isn't lucky, though the loop's other puts had finished" (seed: u64) {
  report = run(slow_copies("put"), List.filled(24, u8(7)), seed)
  expect report.main == List.filled(16, u8(0)) + List.filled(8, u8(7))
  expect report.races is [race] and race.times == 3 and not race.was_lucky()
  expect not workercore.explain(report).contains("luck")
}

test "a load that gets old bytes isn't lucky, though its other bytes had arrived" (seed: u64) {
  report = run("{slow_copies("get")} | load r5, [6] | wait 0", List.filled(16, u8(7)), seed)
  expect report.registers[5] == 0x0707
  expect report.races is [race] and race.times == 2 and not race.was_lucky()
  expect not workercore.explain(report).contains("luck")
}
