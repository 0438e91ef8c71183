// Turns assembly text into program bytes. A line may have a label, an instruction and a comment,
// or it may name a number:
//
//   stride = 16
//   next: add r1, r1, stride  ; a comment

import ./instructions { Field, Instruction, Operand, Operation }

// `lines` has the line that each instruction came from, counting from 1.
pub data Assembly { bytes: List<u8>, lines: List<Size> }

pub data BadSource { line: Size, problem: Text }

pub BadSource is Shown {
  fn text(self) -> Text { "line {@line}: {@problem}" }
}

data Mistake { problem: Text }

type Names { labels: Map<Text, Size> = Map(), numbers: Map<Text, u32> = Map() }

pub fn assemble(source: Str) -> Assembly fails BadSource {
  check_line_endings(source)

  var names = Names {}, statements = List<(Size, Str)>()
  for index, line in source.lines() {
    statement = names.define(line.cut(';').0, statements.size) catch e {
      fail BadSource { line: index + 1, problem: e.problem }
    }

    if not statement.is_empty() { statements.push((index + 1, statement)) }
  }

  program = statements.map(((line, statement)) => {
    names.instruction(statement, statements.size) catch e {
      fail BadSource { line, problem: e.problem }
    }
  })

  lines = statements.map(((line, _)) => line)
  last = program.last()
    else fail BadSource { line: 1, problem: "there are no instructions, and {ending_rule}" }
  if last.operation is not (:halt | :jump) {
    fail BadSource { line: lines[program.size - 1], problem: ending_rule }
  }

  Assembly { bytes: instructions.encode(program), lines }
}

const ending_rule = "a program has to end with halt or jump"

// A carriage return by itself may or may not be meant to end a line. After a comment, a wrong guess
// would lose an instruction, or run one that was commented out.
fn check_line_endings(source: Str) {
  var from = 0
  while source.bytes[from..].find('\r') is some(offset) {
    invariant every before in 0..from { source[before] != '\r' or source.get(before + 1) == '\n' }

    at = from + offset
    if source.get(at + 1) != '\n' {
      line = source.bytes[..at].count(each => each == '\n') + 1
      fail BadSource {
        line,
        problem: "there's a stray carriage return, with no line feed after it",
      }
    }

    from = at + 1
  }
}

// Records the label or the number that a line defines, and returns what's left of the line.
fn Names.define(edit self, line: Str, position: Size) -> Str {
  from line

  if line.cut('=') is (name, some(number)) {
    @check_new(name.trim())
    @numbers[name.trim()] = @number(number.trim())
    return ""
  }

  (label, some(statement)) = line.cut(':') else return line.trim()
  @check_new(label.trim())
  @labels[label.trim()] = position
  statement.trim()
}

fn Names.check_new(self, name: Str) {
  is_word = name.bytes.all(c => c.is_letter() or c.is_digit() or c == '_')
  if name.is_empty() or not is_word or name[0].is_digit() or register('r', name) is not none {
    fail Mistake { problem: "'{name}' can't be a name" }
  }

  if @labels.has(name) or @numbers.has(name) {
    fail Mistake { problem: "'{name}' is already defined" }
  }
}

fn Names.instruction(self, statement: Str, instruction_count: Size) -> Instruction {
  claim if succeeds { not instructions.writes_r0(result) }
  claim if succeeds and result.operation.is_jump() { result.constant < instruction_count }

  mnemonic = statement[..statement.find_in(blank) else statement.size]
  operation = Operation.all.first_where(each => each.mnemonic == mnemonic)
    else fail Mistake { problem: "there's no instruction called '{mnemonic}'" }

  rest = statement[mnemonic.size..]
  texts = if rest.is_empty() { List<Str>() } else { rest.split(',').list() }
  if texts.size != operation.operands.size {
    fail Mistake { problem: "{mnemonic} takes {operation.operands.size.with_noun("operand")}" }
  }

  var instruction = Instruction { operation, fields: [0; 4], constant: 0 }
  for at, operand in operation.operands {
    // A jump's target is its last operand, and the only one with a constant.
    invariant if operation.is_jump() {
      if at < operation.operands.size {
        instruction.constant == 0
      } else {
        instruction.constant < instruction_count
      }
    }

    (field, constant) = @operand(operand, texts[at].trim(), instruction_count)
    instruction.fields[at] = field
    instruction.constant |= constant  // No operation has two operands that use the constant.
  }

  instruction
}

const blank = ascii_set(" \t")

// Returns an operand's register and its constant, with 0 for whichever it lacks.
fn Names.operand(self, operand: Operand, text: Str, instruction_count: Size) -> (Field, u32) {
  match operand {
    :output | :input => {
      field = register('r', text) else fail expected("a register from r0 to r15", text)
      if operand is :output and field == 0 { fail Mistake { problem: "r0 is always 0" } }
      (field, 0)
    }
    :value => @value(text)
    :address => {
      inside = text.strip_prefix("[")?.strip_suffix("]") else fail expected("an [address]", text)
      @value(inside.trim())
    }
    :target => {
      position = @labels.get(text) else fail expected("a label", text)
      if position >= instruction_count {
        fail Mistake { problem: "there's no instruction after the label '{text}'" }
      }

      (0, u32.of(position) else fail Mistake { problem: "'{text}' is too far to jump to" })
    }
    :vector => (register('v', text) else fail expected("a register from v0 to v15", text), 0)
    :lane => {
      lane = ["x", "y", "z", "w"].find(text) else fail expected("x, y, z or w", text)
      (u8(lane), 0)
    }
    :float => (0, (text.to_f32() else fail expected("a float", text)).bits())
  }
}

// Reads a register, a number, or a register plus or minus a number.
fn Names.value(self, text: Str) -> (Field, u32) {
  if register('r', text) is some(field) { return (field, 0) }

  if text.cut('+') is (base, some(offset)) and register('r', base.trim()) is some(field) {
    return (field, @number(offset.trim()))
  }

  if text.cut('-') is (base, some(offset)) and register('r', base.trim()) is some(field) {
    return (field, u32(0) -% @number(offset.trim()))
  }

  (0, @number(text))
}

// A negative number is stored in two's complement.
fn Names.number(self, text: Str) -> u32 {
  if @numbers.get(text) is some(number) { return number }

  if integer(text) is some(number) and -(1 << 31) <= number < 1 << 32 { return u32.wrap(number) }
  fail expected("a 32-bit number", text)
}

// Reads decimal digits, or 0x and hex digits, after an optional sign.
fn integer(text: Str) -> Int? {
  unsigned = text.strip_prefix("-") else text.trim_prefix("+")
  radix = if unsigned.starts_with("0x") { 16 } else { 10 }
  magnitude = try unsigned.trim_prefix("0x").parse_digits(radix)
  if text.starts_with("-") { -magnitude } else { magnitude }
}

fn register(prefix: u8, text: Str) -> Field? {
  if text.get(0) != prefix { return none }
  Field.of(try u8.of(try text.bytes[1..].parse_digits(10)))
}

fn expected(wanted: Str, found: Str) -> Mistake {
  Mistake { problem: "expected {wanted}, but found '{found}'" }
}
