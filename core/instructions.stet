// The instruction set, and how it's written as bytes. Each instruction takes eight:
//
//   2 bytes   the opcode, which is a position in the table of operations
//   2 bytes   four fields of four bits, lowest first, with a register for each operand
//   4 bytes   a constant
//
// Numbers are little-endian, and a field that an operation has no use for is ignored.

pub const instruction_size = 8

pub type Field = u8 where it < 16

pub type Operand =
  | output   // A scalar register that's written. It can't be r0, which is always 0.
  | input    // A scalar register that's read.
  | value    // A scalar register plus the constant.
  | address  // A value that's an address in the local store.
  | target   // The constant, as the position of an instruction.
  | vector   // A vector register.
  | lane     // A lane's number, which is the low two bits of the field.
  | float    // The constant, as a float's bits.

// Add new operations at the end, since moving a row changes its opcode.
pub table Operation   | mnemonic: Str | operands: [Operand] {
  halt                | "halt"        | []
  set                 | "set"         | [:output, :value]
  add                 | "add"         | [:output, :input, :value]
  subtract            | "sub"         | [:output, :input, :value]
  multiply            | "mul"         | [:output, :input, :value]
  minimum             | "min"         | [:output, :input, :value]
  bit_and             | "and"         | [:output, :input, :value]
  bit_or              | "or"          | [:output, :input, :value]
  bit_xor             | "xor"         | [:output, :input, :value]
  shift_left          | "shl"         | [:output, :input, :value]
  shift_right         | "shr"         | [:output, :input, :value]
  jump                | "jump"        | [:target]
  jump_if_equal       | "jeq"         | [:input, :input, :target]
  jump_if_unequal     | "jne"         | [:input, :input, :target]
  jump_if_less        | "jlt"         | [:input, :input, :target]
  jump_if_not_less    | "jge"         | [:input, :input, :target]
  load                | "load"        | [:output, :address]
  store               | "store"       | [:input, :address]
  vector_load         | "vload"       | [:vector, :address]
  vector_store        | "vstore"      | [:vector, :address]
  vector_unpack       | "vunpack"     | [:vector, :address]
  vector_pack         | "vpack"       | [:vector, :address]
  vector_set          | "vset"        | [:vector, :float]
  vector_splat        | "vsplat"      | [:vector, :vector, :lane]
  vector_add          | "vadd"        | [:vector, :vector, :vector]
  vector_subtract     | "vsub"        | [:vector, :vector, :vector]
  vector_multiply     | "vmul"        | [:vector, :vector, :vector]
  vector_divide       | "vdiv"        | [:vector, :vector, :vector]
  vector_minimum      | "vmin"        | [:vector, :vector, :vector]
  vector_maximum      | "vmax"        | [:vector, :vector, :vector]
  vector_multiply_add | "vmadd"       | [:vector, :vector, :vector, :vector]
  get                 | "get"         | [:input, :input, :input, :value]
  put                 | "put"         | [:input, :input, :input, :value]
  fenced_get          | "getf"        | [:input, :input, :input, :value]
  fenced_put          | "putf"        | [:input, :input, :input, :value]
  wait                | "wait"        | [:value]
  get_list            | "getl"        | [:input, :input, :input, :value]
  put_list            | "putl"        | [:input, :input, :input, :value]
  fenced_get_list     | "getlf"       | [:input, :input, :input, :value]
  fenced_put_list     | "putlf"       | [:input, :input, :input, :value]
  fill                | "fill"        | [:input, :input, :value]
}

pub data Instruction { operation: Operation, fields: [Field; 4], constant: u32 }

// A number is the position of the instruction, counting from 0.
pub type BadProgram =
  | partial_instruction
  | no_ending
  | unknown_opcode(Size)
  | writes_r0(Size)
  | jumps_outside(Size)

pub BadProgram is Shown {
  fn text(self) -> Text {
    match self {
      :partial_instruction => "the program's size isn't a multiple of {instruction_size} bytes"
      :no_ending => "the program's last instruction has to be halt or jump"
      :unknown_opcode(at) => "instruction {at} has an unknown opcode"
      :writes_r0(at) => "instruction {at} writes to r0, which is always 0"
      :jumps_outside(at) => "instruction {at} jumps outside the program"
    }
  }
}

pub fn encode(program: [Instruction]) -> List<u8> {
  claim spells(result, program)

  var bytes = List<u8>()
  for instruction in program {
    [a, b, c, d] = instruction.fields
    bytes.put_le16(u16(Int(instruction.operation)))
    bytes.extend([a + 16 * b, c + 16 * d])
    bytes.put_le32(instruction.constant)
  }

  bytes
}

// Whether these bytes are the program, in the format at the top of this file.
spec fn spells(bytes: [u8], program: [Instruction]) -> Bool {
  bytes.size == program.size * instruction_size and every at, each in program {
    start = at * instruction_size
    bytes.load_le16(start) == Int(each.operation)
      and bytes[start + 2] == each.fields[0] + 16 * each.fields[1]
      and bytes[start + 3] == each.fields[2] + 16 * each.fields[3]
      and bytes.load_le32(start + 4) == each.constant
  }
}

pub spec fn writes_r0(instruction: Instruction) -> Bool {
  instruction.operation.operands.first() == :output and instruction.fields[0] == 0
}

// Whether a run of this program is sure to stay among its instructions.
pub spec fn is_closed(program: [Instruction]) -> Bool {
  program.size > 0
    and program[program.size - 1].operation is (:halt | :jump)
    and every each in program {
      if each.operation.is_jump() { each.constant < program.size }
    }
}

pub fn Operation.is_jump(self) -> Bool {
  self is :jump | :jump_if_equal | :jump_if_unequal | :jump_if_less | :jump_if_not_less
}

pub fn decode(bytes: [u8]) -> List<Instruction> fails BadProgram {
  claim if succeeds { is_closed(result) }
  claim every program: List<Instruction> {
    if spells(bytes, program) and is_closed(program) and not program.any(writes_r0) { succeeds }
  }

  if bytes.size % instruction_size != 0 { fail :partial_instruction }

  count = bytes.size / instruction_size
  var program = List<Instruction>()
  for at in 0..count {
    word = bytes[at * instruction_size..][..instruction_size]
    operation = Operation.all.get(word.load_le16(0)) else fail :unknown_opcode(at)
    fields: [Field; 4] = [word[2] & 15, word[2] >> 4, word[3] & 15, word[3] >> 4]
    constant = word.load_le32(4)
    if operation.operands.first() == :output and fields[0] == 0 { fail :writes_r0(at) }
    if operation.is_jump() and constant >= count { fail :jumps_outside(at) }
    program.push(Instruction { operation, fields, constant })
  }

  if program.last()?.operation is not some(:halt | :jump) { fail :no_ending }
  program
}
