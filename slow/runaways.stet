// Times the slowest runaway loops that we know of, at the default limits, and fails if one takes
// over three minutes. It's too slow for the gate, so run it by hand:
//
//   stet build slow/runaways.stet -o tmp/runaways && tmp/runaways

import random
import workercore

const tiny = "vset v1, 1e-40\nvset v2, 0.9\n"

fn copies(mnemonic: Str, count: Size) -> Text { "{mnemonic} r0, r0, r1, 0\n".repeat(count) }

// Each get races with every load, on its own pass around the loop.
fn every_pair(count: Size, get: Str) -> Text {
  gets = List.filled_by(count, at => { "set r4, {at}\njne r3, r4, skip{at}\n{get}\nskip{at}:" })

  "top: {gets.join("\n")}\n{"load r2, [0]\n".repeat(count)}wait 0\nadd r3, r3, 1"
}

// Main memory starts with two shuffled lists of 8,192 entries. The first has the first 7 bytes of
// each 8 that follow the lists, and the second has the byte that's left.
fn interleaved_lists() -> List<u8> {
  var rng = random.new(0), data = List<u8>()
  for (offset, size) in [(0, 7), (7, 1)] {
    var addresses = List.filled_by(8192, at => 0x20000 + 8 * at + offset)
    rng.shuffle(edit addresses)
    for address in addresses {
      data.put_le32(u32(address))
      data.put_le32(u32(size))
    }
  }

  data + List.filled(65536, u8(1))
}

fn fetch_list(number: Int) -> Text {
  "set r5, 65536\nset r6, {65536 * number}\nget r0, r6, r5, 1\nwait 1\nset r7, 8192\n"
}

fn list_loops() -> List<(Text, Text)> {
  // The gets overwrite their list, but not until they've all been queued.
  gathers = "{fetch_list(0)}{"getlf r0, r0, r7, 0\n".repeat(31)}set r8, 1\nset r9, 60000\n"
  scatters = "{fetch_list(0)}{"putlf r0, r0, r7, 0\n".repeat(31)}"
  random_gap = "mul r3, r3, 69069\nadd r3, r3, 1\nshr r4, r3, 16\nor r4, r4, 0x20007\n"
  [
    ("shuffled lists", "{fetch_list(0)}top: putl r0, r0, r7, 0\nwait 0"),
    ("short shuffled lists", "{fetch_list(0)}set r7, 60\ntop: putl r0, r0, r7, 0\nwait 0"),
    ("interleaved lists", "{scatters}{fetch_list(1)}top: putl r0, r0, r7, 1\nwait 1"),
    ("copies in the gaps", "{gathers}top: {random_gap}put r9, r4, r8, 1\nwait 1"),
    (
      "distinct races with lists",
      "{fetch_list(0)}set r7, 32\nset r8, 256\n"
        + every_pair(10_000, "getl r8, r0, r7, 0").replace("[0]", "[256]"),
    ),

    // These use up max_steps too.
    (
      "interleaved lists, and tiny floats",
      "{tiny}{scatters}{fetch_list(1)}set r7, 8\ntop: add r4, r4, 64\nand r4, r4, 0xffff\n"
        + "putl r0, r4, r7, 1\n{"vmul v0, v1, v2\n".repeat(123)}wait 1",
    ),
    (
      "lists in the gaps, and tiny floats",
      "{tiny}{gathers}store r8, [60004]\ntop: {random_gap}store r4, [r9]\nputl r9, r9, r8, 1\n"
        + "{"vmul v0, v1, v2\n".repeat(8)}wait 1",
    ),
  ]
}

fn stops_in_time(title: Str, lines: Str, data_size: Size) -> Bool {
  stops_in_time_on(List.filled(data_size, u8(1)), title, lines)
}

fn stops_in_time_on(take data: List<u8>, title: Str, lines: Str) -> Bool {
  program = workercore.assemble("{lines}\njump top").bytes
  start = Clock.monotonic()
  report = workercore.run(program, data, 0)
  elapsed = Clock.monotonic() - start
  Console.print("{title}: {report.ending} after {elapsed.seconds()} s")
  report.ending is (:out_of_steps | :out_of_work | :report_full) and elapsed < 3m
}

fn main() -> u8 {
  crowd = copies("get", 31)
  results = [
    stops_in_time("idle waits", "{crowd}top: {"wait 1\n".repeat(20)}", 65536),
    stops_in_time("busy waits", "{crowd}top: get r0, r0, r0, 1\nwait 1", 65536),
    stops_in_time("near misses", "{crowd}top: {"load r2, [32]\n".repeat(20)}", 16),
    stops_in_time("racing loads", "{crowd}top: {"load r2, [0]\n".repeat(20_000)}", 16),
    stops_in_time("racing copies", "top: {copies("put", 16)}{copies("get", 16)}wait 0", 16),
    stops_in_time("empty copies", "top: {copies("get", 32)}wait 0", 0),
    stops_in_time("distinct races", every_pair(10_000, "get r0, r0, r1, 0"), 16),
    stops_in_time("large fills", "set r2, 1\nset r3, 65535\ntop: fill r2, r3, 0x01020304", 0),
    stops_in_time("racing fills", "{crowd}top: {"fill r0, r1, 1\n".repeat(20_000)}", 15),

    // This fill is as long as it can be while max_steps lasts, and is checked against 31 copies.
    stops_in_time(
      "short fills",
      "{crowd}set r2, 33\nset r3, 79\ntop: {"fill r2, r3, 0x01020304\n".repeat(20)}",
      16,
    ),
    stops_in_time("tiny floats", "{tiny}top: {"vmul v0, v1, v2\n".repeat(20)}", 0),

    // This uses up max_steps and max_work together, so their times add up.
    stops_in_time(
      "busy waits and tiny floats",
      "{tiny}{crowd}top: get r0, r0, r0, 1\n{"vmul v0, v1, v2\n".repeat(13)}wait 1",
      65536,
    ),
  ]

  list_results =
    list_loops().map(((title, lines)) => stops_in_time_on(interleaved_lists(), title, lines))
  if (results + list_results).all(is_in_time => is_in_time) { 0 } else { 1 }
}
