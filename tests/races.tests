import workercore { Span }
import ./helpers { run }

// Runs the lines with 16 in r2 and 32 in r3, and names both instructions of each race. Positions
// count from the first of the lines.
fn racing_pairs(lines: Str, seed: u64) -> Text {
  report = run("set r2, 16 | set r3, 32 | {lines}", List.filled(64, u8(1)), seed)
  found = report.races.map(race => {
    both = "{race.instruction - 2} with {race.transfer.request.instruction - 2}"
    "{both} {race.action} {race.place} {race.bytes.start}..{race.bytes.end}"
  })

  found.join(", ")
}

test "a load or a store races with a get on the bytes that they share" (seed: u64) {
  get = "get r2, r0, r2, 0"
  expect racing_pairs("{get} | load r4, [12] | load r4, [32] | wait 0", seed) == ""
  expect racing_pairs("{get} | load r4, [13] | wait 0", seed) == "1 with 0 reads local 16..17"
  expect racing_pairs("{get} | store r4, [31] | wait 0", seed) == "1 with 0 writes local 31..32"
  expect racing_pairs("{get} | vload v0, [1] | wait 0", seed) == "1 with 0 reads local 16..17"
  expect racing_pairs("{get} | vstore v0, [1] | wait 0", seed) == "1 with 0 writes local 16..17"
  expect racing_pairs("{get} | vunpack v0, [9] | wait 0", seed) == "1 with 0 reads local 16..17"
  expect racing_pairs("{get} | vpack v0, [9] | wait 0", seed) == "1 with 0 writes local 16..17"
}

test "a put's buffer may be read, but not written" (seed: u64) {
  lines = "put r0, r0, r2, 0 | load r4, [0] | store r4, [0] | wait 0"
  expect racing_pairs(lines, seed) == "2 with 0 writes local 0..4"
}

test "only a wait for the copy's own tag makes its bytes safe" (seed: u64) {
  expect racing_pairs("get r0, r0, r2, 1 | wait 1 | load r4, [0]", seed) == ""
  lines = "get r0, r0, r2, 1 | wait 0 | load r4, [0] | wait 1"
  expect racing_pairs(lines, seed) == "2 with 0 reads local 0..4"
}

test "a race is reported even if the copy finished long before" (seed: u64) {
  delay = "set r3, 1000 | top: sub r3, r3, 1 | jne r3, r0, top"
  report = run("get r0, r0, r1, 0 | {delay} | load r2, [0] | wait 0", [7], seed)
  expect report.registers[2] == 7 and report.waiting == 0
  expect report.races is [race] and race.was_lucky() and race.cycle == 2002
}

test "an unlucky load gets the old bytes" (seed: u64) {
  report = run("get r0, r0, r1, 0 | load r2, [0] | wait 0", [7], seed)
  expect report.registers[2] == 0 and report.races is [race] and not race.was_lucky()
}

test "a race is lucky from the very cycle when the copy finishes" (seed: u64) {
  get = "get r0, r0, r1, 0"
  finish = run("{get} | load r2, [0]", [7], seed).races[0].transfer.finish
  for cycle in [finish - 1, finish, finish + 1] {
    report = run("{get} | {"set r3, 0 | ".repeat(cycle - 1)}load r2, [0] | wait 0", [7], seed)
    expect report.races is [race] and race.cycle == cycle and race.was_lucky() == (cycle >= finish)
    expect report.races[0].was_lucky() == (report.registers[2] == 7)
  }
}

test "a fenced copy's race is dated when it's queued, and not when it starts" (seed: u64) {
  lines = "get r0, r0, r1, 0 | get r0, r0, r0, 1 | getf r0, r0, r1, 1 | wait 0 | wait 1"
  expect run(lines, [7], seed).races is [race] and race.cycle == 2 and not race.was_lucky()
}

test "thousands of races all reach the report, in order, however the run ends" {
  gets = List.filled_by(32, tag => "set r2, {tag / 2} | get r2, r0, r1, {tag}").join(" | ")
  loads = "vload v0, [0] | ".repeat(100)
  report = run("{gets} | {loads}{each("halt", "wait 32", "top: jump top")}", [7])
  found = report.races.filter(race => race.action is :reads)
  expect found.map(race => (Int(race.instruction), Int(race.transfer.request.tag)))
    == List.filled_by(3200, at => (64 + at / 32, at % 32))
}

test "copies race with each other, in both memories" (seed: u64) {
  (lines, expected) = each(
    ("put r0, r0, r2, 0 | get r0, r2, r2, 0", "1 with 0 writes local 0..16"),
    ("get r0, r0, r2, 0 | put r0, r2, r2, 0", "1 with 0 reads local 0..16"),
    ("get r0, r0, r3, 0 | get r2, r0, r3, 0", "1 with 0 writes local 16..32"),
    ("put r0, r0, r2, 0 | get r2, r0, r2, 0", "1 with 0 reads main 0..16"),
    ("get r0, r0, r2, 0 | put r2, r0, r2, 0", "1 with 0 writes main 0..16"),
    ("put r0, r0, r2, 0 | put r0, r0, r2, 0", "1 with 0 writes main 0..16"),
    ("put r0, r0, r2, 0 | put r0, r2, r2, 0", ""),
    ("get r0, r0, r2, 0 | get r2, r0, r2, 0", ""),
    ("get r0, r0, r3, 0 | get r2, r2, r0, 0", ""),
  )

  expect racing_pairs("{lines} | wait 0", seed) == expected
}

test "a fence covers only its own copy, and only against its own tag" (seed: u64) {
  (lines, expected) = each(
    ("getf r0, r2, r2, 0", ""),
    ("getf r0, r2, r2, 1", "1 with 0 writes local 0..16"),
    ("getf r0, r0, r0, 0 | get r0, r2, r2, 0", "2 with 0 writes local 0..16"),
    ("getf r0, r0, r0, 0 | store r0, [0]", "2 with 0 writes local 0..4"),
  )

  expect racing_pairs("put r0, r0, r2, 0 | {lines} | wait 0 | wait 1", seed) == expected
}

test "a halt races with every copy that hasn't been waited for" (seed: u64) {
  found = racing_pairs("get r0, r0, r2, 0 | put r2, r3, r2, 1", seed)
  expect found == "2 with 0 halts local 0..16, 2 with 1 halts main 32..48"
}

test "a race in a loop is listed once, and counted" {
  lines = "get r0, r0, r1, 0 | top: load r2, [r3] | add r3, r3, 4 | jlt r3, r1, top | wait 0"
  [race] = run(lines, List.filled(400, u8(0))).races else panic("there should be one race")
  expect race.times == 100 and race.bytes == Span { start: 0, end: 4 } and race.cycle == 1
}

test "a fault keeps the races that came before it" {
  report = run("get r0, r0, r1, 0 | load r2, [0] | wait 99", [7])
  expect report.ending is :faulted(_) and report.races.size == 1
}

// The fast check works in lines of 64 bytes. A second get shares the lines, and is waited for.
test "a race is found at every offset, for a copy at any place in a line" {
  (start, size) = (each(63, 64, 127, 65_400), each(1, 64, 66))
  copies = "set r2, {start} | set r3, {size} | get r2, r0, r3, 0 | add r2, r2, r3 | set r3, 1"
  sweep = "set r4, {start - 60} | set r5, {start + 100} | top: {each("vload", "vstore")} v0, [r4]"
  report = run(
    "{copies} | get r2, r0, r3, 1 | wait 1 | {sweep} | add r4, r4, 1 | jlt r4, r5, top | wait 0",
    List.filled(66, u8(0)),
  )

  expect report.ending is :halted and report.races is [race] and race.times == size + 15
}
