import workercore { Options }
import ./helpers { run }

fn explained(source: Str, options: Options = Options { max_steps: 2000 }) -> List<Text> {
  program = workercore.assemble(source)
  report = workercore.run(program.bytes, [1, 2, 3, 4], 0, options)
  workercore.explain(report, program.lines).lines().map(line => "{line}")
}

test "README.md's first run has a race, and its mended one doubles x" {
  vertex = [1.0, 2.0, 3.0, 1.0].flat_map(lane => copy F32(lane).bits().le_bytes()[..])
  rest = "vadd v0, v0, v0 | vstore v0, [0] | put r0, r0, r1, 0 | wait 0"

  hasty = run("get r0, r0, r1, 0 | vload v0, [0] | wait 0 | {rest}", vertex, 7)
  expect F32.from_bits(hasty.main.load_le32(0)) == 0.0
  expect workercore.explain(hasty, [1, 2])
    == "Halted after 384 cycles, 377 of them waiting, with 1 race.\n"
      + "- line 2 reads local bytes 0x0000..0x0010, which the get at line 1 writes, before a wait "
      + "for tag 0. At cycle 1 the copy hadn't finished."

  mended = run("get r0, r0, r1, 0 | wait 0 | vload v0, [0] | {rest}", vertex, 7)
  expect F32.from_bits(mended.main.load_le32(0)) == 2.0
  expect workercore.explain(mended) == "Halted after 385 cycles, 378 of them waiting, with 0 races."
}

test "each ending is explained" {
  expect explained("set r2, 1\nhalt") == ["Halted after 1 cycle, 0 of them waiting, with 0 races."]
  expect explained("\ntop: jump top")[0]
    .starts_with("Reached max_steps at line 2 after 2,000 cycles")

  (source, reason) = each(
    ("load r2, [65534]", "bytes 0xfffe..0x10002 aren't all in the local store"),
    ("get r0, r1, r1, 0", "bytes 0x0004..0x0008 aren't all in main memory"),
    ("wait 40", "there's no tag 40"),
    (
      "top: get r0, r0, r0, 0\njump top",
      "the queue is full of copies that haven't been waited for",
    ),
  )

  expect explained("{source}\nhalt")[0].starts_with("Faulted at line 1 ({reason}) after")
}

test "a limit that stops a run is named" {
  source = "get r0, r0, r1, 0\nload r2, [0]\nhalt"
  expect explained(source, Options { max_steps: 100, max_work: 0 })[0]
    .starts_with("Passed max_work at line 2 after")
  expect explained(source, Options { max_steps: 100, max_listed: 0 })[0]
    .starts_with("Passed max_listed at line 3 after")
}

test "a race names both lines, the bytes and the tag" {
  source = """
    put r0, r0, r1, 3
    top: store r2, [2]
    add r2, r2, 1
    set r3, 200
    jlt r2, r3, top
    halt
    """

  expect explained(source)[1..] == [
    "- line 2 writes local bytes 0x0002..0x0004, which the put at line 1 reads, before a wait for "
      + "tag 3. At cycle 1 the copy hadn't finished. That was the first of 200 times.",
    "- line 6 halts, though the put at line 1 writes main bytes 0x0000..0x0004, before a wait for "
      + "tag 3. At cycle 801 the copy had finished, but only by luck.",
  ]
}

test "a race with a get says that the get writes, and a second time is counted" {
  source = "get r0, r0, r1, 0\ntop: load r3, [0]\nadd r2, r2, 2\njlt r2, r1, top\nwait 0\nhalt"
  expect explained(source)[1..] == [
    "- line 2 reads local bytes 0x0000..0x0004, which the get at line 1 writes, before a wait for "
      + "tag 0. At cycle 1 the copy hadn't finished. That was the first of 2 times.",
  ]
}

test "a race that began with a finished copy says how many of the others hadn't finished" {
  source = """
    set r3, 1
    top: set r4, 200
    spin: sub r4, r4, 1
    jne r4, r0, spin
    put r2, r2, r3, 0
    add r2, r2, 1
    jlt r2, r1, top
    halt
    """

  expect explained(source)[1..] == [
    "- line 8 halts, though the put at line 5 writes main bytes 0x0000..0x0001, before a wait for "
      + "tag 0. At cycle 1,617 the copy had finished. That was the first of 4 times. In 1 of them, "
      + "a copy hadn't.",
  ]
}

test "every race gets a line, however many there are" {
  lines = explained("get r0, r0, r1, 0\n{"load r2, [0]\n".repeat(1500)}wait 0\nhalt")
  expect lines[0].ends_with("with 1,500 races.") and lines.size == 1501
  for at, line in lines[1..] { expect line.starts_with("- line {at + 2} reads") }
}

test "without the source, an instruction goes by its position" {
  report = workercore.run(workercore.assemble("\nwait 32\nhalt").bytes, [], 0)
  expect workercore.explain(report).starts_with("Faulted at instruction 0 ")
}

fn program_refusal(program: [u8]) -> Text {
  _ = workercore.run(program, [], 0, Options { max_steps: 10 }) catch e { return "{e}" }
  "accepted"
}

test program_refusal {
  [0]                       => "the program's size isn't a multiple of 8 bytes"
  []                        => "the program's last instruction has to be halt or jump"
  [99, 0, 0, 0, 0, 0, 0, 0] => "instruction 0 has an unknown opcode"
  [1, 0, 0, 0, 0, 0, 0, 0]  => "instruction 0 writes to r0, which is always 0"
  [11, 0, 0, 0, 1, 0, 0, 0] => "instruction 0 jumps outside the program"
}
