import random { Rng }
import workercore { Options, Report }

pub const with_transfers = Options { max_steps: 100_000, lists_transfers: true }

// Assembles some lines and then a halt. They can be separated by " | ", to keep a short test short.
pub fn assembled(lines: Str) -> List<u8> {
  workercore.assemble("{lines.replace(" | ", "\n")}\nhalt").bytes
}

// The same bytes without the halt, for the start of a program.
pub fn fragment(lines: Str) -> List<u8> {
  bytes = assembled(lines)
  copy bytes[..bytes.size - 8]
}

// Runs some lines and then a halt.
pub fn run(
  lines: Str,
  data: [u8] = [],
  seed: u64 = 0,
  options: Options = Options { max_steps: 100_000 },
) -> Report {
  workercore.run(assembled(lines), data, seed, options)
}

// Runs a case that was worked out by hand. Main memory is 256 bytes, and byte i holds i. The seed
// is 7, whose first delay for tag 0 is 179.
pub fn run_case(lines: Str, options: Options = with_transfers) -> Report {
  run(lines, counting(), 7, options)
}

pub fn counting(from: Int = 0, end: Int = 256) -> List<u8> {
  List.filled_by(end - from, i => u8(from + i))
}

pub fn races_in(report: Report) -> Text {
  report.races
    .map(race => "{race.action} {race.place} {race.bytes.start}..{race.bytes.end} x{race.times}")
    .join(", ")
}

// A loop that only passes the time, counting down in r13. A program's delays need different labels.
pub fn delay(passes: Int, label: Int = 0) -> Text {
  "set r13, {passes} | spin{label}: sub r13, r13, 1 | jne r13, r0, spin{label}"
}

pub fn pick(edit rng: Rng, words: Str) -> Text {
  rng.choice(words.words().list()) else panic("no words")
}

pub fn pick_weighted<T: Plain>(edit rng: Rng, choices: [T], weight_of: fn(T) -> F64) -> T {
  choices[rng.weighted(choices.map(weight_of)) else panic("no choices")]
}
