// Times the slowest runaway loops that we know of, at the default limits, and fails if one takes
// over three minutes. It's too slow for the gate, so run it by hand:
//
//   stet build slow/runaways.stet -o tmp/runaways && tmp/runaways

import workercore

fn copies(mnemonic: Str, count: Size) -> Text { "{mnemonic} r0, r0, r1, 0\n".repeat(count) }

// Each get races with every load, on its own pass around the loop.
fn every_pair(count: Size) -> Text {
  gets = List.filled_by(count, at => {
    "set r4, {at}\njne r3, r4, skip{at}\nget r0, r0, r1, 0\nskip{at}:"
  })

  "top: {gets.join("\n")}\n{"load r2, [0]\n".repeat(count)}wait 0\nadd r3, r3, 1"
}

fn stops_in_time(title: Str, lines: Str, data_size: Size) -> Bool {
  program = workercore.assemble("{lines}\njump top").bytes
  start = Clock.monotonic()
  report = workercore.run(program, List.filled(data_size, u8(1)), 0)
  elapsed = Clock.monotonic() - start
  Console.print("{title}: {report.ending} after {elapsed.seconds()} s")
  report.ending is (:out_of_steps | :out_of_work | :report_full) and elapsed < 3m
}

fn main() -> u8 {
  crowd = copies("get", 31)
  tiny = "vset v1, 1e-40\nvset v2, 0.9\n"
  results = [
    stops_in_time("idle waits", "{crowd}top: {"wait 1\n".repeat(20)}", 65536),
    stops_in_time("busy waits", "{crowd}top: get r0, r0, r0, 1\nwait 1", 65536),
    stops_in_time("near misses", "{crowd}top: {"load r2, [32]\n".repeat(20)}", 16),
    stops_in_time("racing loads", "{crowd}top: {"load r2, [0]\n".repeat(20_000)}", 16),
    stops_in_time("racing copies", "top: {copies("put", 16)}{copies("get", 16)}wait 0", 16),
    stops_in_time("empty copies", "top: {copies("get", 32)}wait 0", 0),
    stops_in_time("distinct races", every_pair(10_000), 16),
    stops_in_time("tiny floats", "{tiny}top: {"vmul v0, v1, v2\n".repeat(20)}", 0),

    // This uses up max_steps and max_work together, so their times add up.
    stops_in_time(
      "busy waits and tiny floats",
      "{tiny}{crowd}top: get r0, r0, r0, 1\n{"vmul v0, v1, v2\n".repeat(13)}wait 1",
      65536,
    ),
  ]

  if results.all(is_in_time => is_in_time) { 0 } else { 1 }
}
