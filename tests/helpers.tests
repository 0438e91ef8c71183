import workercore { Options, Report }

// Runs some lines and then a halt. They can be separated by " | ", to keep a short test short.
pub fn run(
  lines: Str,
  data: [u8] = [],
  seed: u64 = 0,
  options: Options = Options { max_steps: 100_000 },
) -> Report {
  source = "{lines.replace(" | ", "\n")}\nhalt"
  workercore.run(workercore.assemble(source).bytes, data, seed, options)
}

// The bytes of the start of a program, which can't be assembled without an ending.
pub fn fragment(lines: Str) -> List<u8> {
  bytes = workercore.assemble("{lines}\nhalt").bytes
  copy bytes[..bytes.size - 8]
}

pub fn counting(from: Int = 0, end: Int = 256) -> List<u8> {
  List.filled_by(end - from, i => u8(from + i))
}

pub fn races_in(report: Report) -> Text {
  report.races
    .map(race => "{race.action} {race.place} {race.bytes.start}..{race.bytes.end} x{race.times}")
    .join(", ")
}
