import workercore { Options, Span }
import ../core/instructions { Operation }
import ./helpers { assembled, fragment, run }

fn r2_after(lines: Str) -> u32 { run(lines).registers[2] }

test r2_after {
  "set r3, 5 | set r2, r3 + 2"                            => 7
  "set r3, -1 | add r2, r3, 3"                            => 2
  "set r3, 2 | set r4, 5 | sub r2, r3, r4 - 2"            => 0xffff_ffff
  "set r3, 0x10001 | mul r2, r3, r3"                      => 0x20001
  "set r3, -1 | min r2, r3, 9"                            => 9
  "set r3, 12 | and r2, r3, 10"                           => 8
  "set r3, 12 | or r2, r3, 10"                            => 14
  "set r3, 12 | xor r2, r3, 10"                           => 6
  "set r3, 3 | shl r2, r3, 31"                            => 0x8000_0000
  "set r3, 3 | shl r2, r3, 33"                            => 6
  "set r3, -1 | shr r2, r3, 28"                           => 15
  "set r3, 0x11223344 | store r3, [7] | load r2, [8]"     => 0x112233
  "set r3, 9 | store r3, [65532] | load r2, [r3 + 65523]" => 9
}

// Returns whether the jump is taken for 1 and -1, for 1 and 1, and for -1 and 1.
fn jumps_taken(mnemonic: Str) -> List<Bool> {
  [(1, -1), (1, 1), (-1, 1)].map(((x, y)) => {
    r2_after("set r3, {x} | set r4, {y} | {mnemonic} r3, r4, end | set r2, 1 | end:") == 0
  })
}

test jumps_taken {
  "jeq" => [false, true, false]
  "jne" => [true, false, true]
  "jlt" => [true, false, false]
  "jge" => [false, true, true]
}

test "r1 starts as the data's size, and each instruction before the halt takes a cycle" {
  report = run("top: add r2, r2, 1 | jlt r2, r1, top", [7, 8, 9])
  expect report.ending is :halted and report.instruction == 2
  expect report.registers[2] == 3 and report.cycles == 6 and report.main == [7, 8, 9]
}

test "an access outside the local store is a fault, and changes nothing" {
  report = run("set r2, -1 | {each("load", "store")} r2, [65533]")
  expect report.ending == :faulted(:outside_local(Span { start: 65533, end: 65537 }))
  expect report.instruction == 1 and report.registers[2] == 0xffff_ffff
  expect report.local[65533..] == [0, 0, 0]
  expect run("load r2, [-1]").ending is :faulted(:outside_local(_))
}

test "a program that never halts is stopped" {
  report = run("top: jump top", options: Options { max_steps: 1000 })
  expect report.ending is :out_of_steps and report.cycles == 1000
}

test "a long program is accepted, and can jump to an instruction past 65,535" {
  report = run("jump far | {"add r2, r2, 1 | ".repeat(70_000)}far: add r3, r3, 1")
  expect report.ending is :halted and report.instruction == 70_002
  expect report.registers[2] == 0 and report.registers[3] == 1
}

test "the halt needs a step too" {
  expect run("set r2, 1", options: Options { max_steps: 1 }).ending is :out_of_steps
  expect run("set r2, 1", options: Options { max_steps: 2 }).ending is :halted
}

test "no instruction changes r0" {
  word: [u8] = [u8(Int(each(Operation.all))), 0, 0x20, 0x02, 4, 0, 0, 0]
  program = fragment("set r2, 7 | store r2, [11]") + word + assembled("halt")
  report = workercore.run(program, [], 0, Options { max_steps: 100 }) catch e {
    expect "{e}" == "instruction 2 writes to r0, which is always 0"
    return
  }

  expect report.registers[0] == 0
}
