const halt: [u8] = [0, 0, 0, 0, 0, 0, 0, 0]
const halting = Instruction { operation: :halt, fields: [0; 4], constant: 0 }

test "the format, worked by hand" {
  add = Instruction { operation: :add, fields: [1, 2, 3, 4], constant: 0x0a0b_0c0d }
  expect encode([add]) == [2, 0, 0x21, 0x43, 0x0d, 0x0c, 0x0b, 0x0a]
  expect decode([2, 0, 0x21, 0x43, 0x0d, 0x0c, 0x0b, 0x0a] + halt) == [add, halting]
}

test "decoding undoes encoding" (operation: Operation, b: Field, c: Field, d: Field, n: u32) {
  constant = if operation.operands.has(:target) { n % 2 } else { n }
  program = [Instruction { operation, fields: [15, b, c, d], constant }, halting]
  expect decode(encode(program)) == program
}

test "a program that can't be run is refused, with the place" {
  expect decode([]) fails :no_ending
  expect decode(halt + [12, 0, 0, 0, 0, 0, 0, 0]) fails :no_ending
  expect decode(halt[..7]) fails :partial_instruction
  expect decode(halt + [0, 1, 0, 0, 0, 0, 0, 0]) fails :unknown_opcode(1)
  expect decode(halt + [1, 0, 0x10, 0, 0, 0, 0, 0]) fails :writes_r0(1)
  expect decode(halt + [11, 0, 0, 0, 2, 0, 0, 0]) fails :jumps_outside(1)
  expect decode(halt + [11, 0, 0, 0, 1, 0, 0, 0]) succeeds
}

test "only the 41 opcodes are accepted" {
  for opcode in 0..1 << 16 {
    bytes = concat([u16(opcode).le_bytes(), [1, 0, 0, 0, 0, 0], halt])
    if opcode < 41 {
      expect Int(decode(bytes)[0].operation) == opcode
    } else {
      expect decode(bytes) fails :unknown_opcode(0)
    }
  }
}

test "the jumps are the operations that have a target" {
  for operation in Operation.all {
    expect operation.is_jump() == operation.operands.has(:target)
  }
}
