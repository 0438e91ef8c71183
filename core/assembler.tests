fn parsed(source: Str) -> List<Instruction> { instructions.decode(assemble(source).bytes) }

test "labels, named numbers and comments" {
  source = """
    stride = 0x10
    top:  ; a comment: with = signs
      add r1, r2, stride
      jne r1, r0, end

    back: jump top
    end: halt
    """

  expect assemble(source).lines == [3, 4, 6, 7]
  expect parsed(source) == [
    Instruction { operation: :add, fields: [1, 2, 0, 0], constant: 16 },
    Instruction { operation: :jump_if_unequal, fields: [1, 0, 0, 0], constant: 3 },
    Instruction { operation: :jump, fields: [0, 0, 0, 0], constant: 0 },
    Instruction { operation: :halt, fields: [0, 0, 0, 0], constant: 0 },
  ]
}

fn value_in(source: Str) -> (Int, Int) {
  instruction = parsed("{source}\nhalt")[0]
  (instruction.fields[1], instruction.constant)
}

test value_in {
  "set r1, r15"         => (15, 0)
  "set\tr1,7"           => (0, 7)
  "set r1, -1"          => (0, 0xffff_ffff)
  "set r1, -2147483648" => (0, 0x8000_0000)
  "set r1, 4294967295"  => (0, 0xffff_ffff)
  "set r1, 0xFFFFFFFF"  => (0, 0xffff_ffff)
  "set r1, +0x10"       => (0, 16)
  "load r1, [ r2 + 8 ]" => (2, 8)
  "store r1, [r2-8]"    => (2, 0xffff_fff8)
}

test "no operation has more operands than an instruction can hold" {
  for operation in Operation.all {
    expect operation.operands.size <= 4
    expect operation.operands.count(each => each is not (:output | :input | :vector | :lane)) <= 1
  }
}
