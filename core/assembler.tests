fn parsed(source: Str) -> List<Instruction> { instructions.decode(assemble(source).bytes) }

test "labels, named numbers and comments" {
  source = """
    stride = 0x10
    top:  ; a comment: with = signs
      add r1, r2, stride
      jne r1, r0, end

    back: jump top
    end: halt
    """

  expect assemble(source).lines == [3, 4, 6, 7]
  expect parsed(source) == [
    Instruction { operation: :add, fields: [1, 2, 0, 0], constant: 16 },
    Instruction { operation: :jump_if_unequal, fields: [1, 0, 0, 0], constant: 3 },
    Instruction { operation: :jump, fields: [0, 0, 0, 0], constant: 0 },
    Instruction { operation: :halt, fields: [0, 0, 0, 0], constant: 0 },
  ]
}

fn value_in(source: Str) -> (Int, Int) {
  instruction = parsed("{source}\nhalt")[0]
  (instruction.fields[1], instruction.constant)
}

test value_in {
  "set r1, r15"         => (15, 0)
  "set\tr1,7"           => (0, 7)
  "set r1, -1"          => (0, 0xffff_ffff)
  "set r1, -2147483648" => (0, 0x8000_0000)
  "set r1, 4294967295"  => (0, 0xffff_ffff)
  "set r1, 0xFFFFFFFF"  => (0, 0xffff_ffff)
  "set r1, +0x10"       => (0, 16)
  "load r1, [ r2 + 8 ]" => (2, 8)
  "store r1, [r2-8]"    => (2, 0xffff_fff8)
}

fn complaint(source: Str) -> Text {
  _ = assemble(source) catch e { return "{e}" }
  "accepted"
}

test complaint {
  "\nfly r1"               => "line 2: there's no instruction called 'fly'"
  "set r1"                 => "line 1: set takes 2 operands"
  "halt 1"                 => "line 1: halt takes 0 operands"
  "set r0, 1"              => "line 1: r0 is always 0"
  "set r16, 1"             => "line 1: expected a register from r0 to r15, but found 'r16'"
  "set r1, 4294967296"     => "line 1: expected a 32-bit number, but found '4294967296'"
  "set r1, -2147483649"    => "line 1: expected a 32-bit number, but found '-2147483649'"
  "set r1, r2 + r3"        => "line 1: expected a 32-bit number, but found 'r3'"
  "load r1, r2"            => "line 1: expected an [address], but found 'r2'"
  "vset r1, 1"             => "line 1: expected a register from v0 to v15, but found 'r1'"
  "vset v1, one"           => "line 1: expected a float, but found 'one'"
  "vsplat v1, v1, 4"       => "line 1: expected x, y, z or w, but found '4'"
  "jump nowhere"           => "line 1: expected a label, but found 'nowhere'"
  "a:\na = 1"              => "line 2: 'a' is already defined"
  "a = 1\na: halt"         => "line 2: 'a' is already defined"
  "a = 1\na = 2"           => "line 2: 'a' is already defined"
  "a = b\nb = 1"           => "line 1: expected a 32-bit number, but found 'b'"
  "b = 1\na = b\nhalt"     => "accepted"
  "set r1, a\na = 1\nhalt" => "accepted"
  "r3 = 1"                 => "line 1: 'r3' can't be a name"
  "3 = 1"                  => "line 1: '3' can't be a name"
  ": halt"                 => "line 1: '' can't be a name"
}

test "no operation has more operands than an instruction can hold" {
  for operation in Operation.all {
    expect operation.operands.size <= 4
    expect operation.operands.count(each => each is not (:output | :input | :vector | :lane)) <= 1
  }
}
