// How source is read, as a caller sees it.

import workercore { Assembly, BadProgram, Options, Report }

// Unlike helpers.run, this adds no halt.
fn run_source(source: Str) -> Report {
  data = List.filled(256, u8(0))
  workercore.run(workercore.assemble(source).bytes, data, 0, Options { max_steps: 1000 })
}

fn source_refusal(source: Str) -> Text {
  _ = workercore.assemble(source) catch e { return "{e}" }
  "accepted"
}

test source_refusal {
  "\nfly r1"               => "line 2: there's no instruction called 'fly'"
  "set r1"                 => "line 1: set takes 2 operands"
  "halt 1"                 => "line 1: halt takes 0 operands"
  "set r0, 1"              => "line 1: r0 is always 0"
  "set r16, 1"             => "line 1: expected a register from r0 to r15, but found 'r16'"
  "set r1, 4294967296"     => "line 1: expected a 32-bit number, but found '4294967296'"
  "set r1, -2147483649"    => "line 1: expected a 32-bit number, but found '-2147483649'"
  "set r1, r2 + r3"        => "line 1: expected a 32-bit number, but found 'r3'"
  "load r1, r2"            => "line 1: expected an [address], but found 'r2'"
  "vset r1, 1"             => "line 1: expected a register from v0 to v15, but found 'r1'"
  "vset v1, one"           => "line 1: expected a float, but found 'one'"
  "vsplat v1, v1, 4"       => "line 1: expected x, y, z or w, but found '4'"
  "jump nowhere"           => "line 1: expected a label, but found 'nowhere'"
  "a:\na = 1"              => "line 2: 'a' is already defined"
  "a = 1\na: halt"         => "line 2: 'a' is already defined"
  "a = 1\na = 2"           => "line 2: 'a' is already defined"
  "a = b\nb = 1"           => "line 1: expected a 32-bit number, but found 'b'"
  "b = 1\na = b\nhalt"     => "accepted"
  "set r1, a\na = 1\nhalt" => "accepted"
  "r3 = 1"                 => "line 1: 'r3' can't be a name"
  "3 = 1"                  => "line 1: '3' can't be a name"
  ": halt"                 => "line 1: '' can't be a name"
}

const stray_return = "there's a stray carriage return, with no line feed after it"

test "a stray carriage return is refused at its line, before any other mistake" {
  (source, line) = each(
    ("set r2, 1 ; note\rset r3, 1\nhalt", 1),
    ("; my program\rset r2, 1\rhalt", 1),
    ("set r2, 1\nhalt\r", 2),
    ("set r2, 1\nset r3,\r1\nhalt", 2),
    ("set r2, 1\nhalt\r\r\n", 2),
    ("fly r1\nhalt ; a\rb", 2),
    ("3 = 1\r\n\r\n\r \nhalt\r", 3),
    ("halt\n\r", 2),
    ("\r", 1),
  )

  expect source_refusal(source) == "line {line}: {stray_return}"
}

test "CR LF ends a comment's line" {
  report = run_source("set r2, 1 ; note\r\nset r3, 1\nhalt")
  expect report.ending is :halted and report.cycles == 2
  expect report.registers[2] == 1 and report.registers[3] == 1
}

// The long comment has the other characters that some editors take for the end of a line.
table Line  | text: Str | has_instruction: Bool {
  blank     | " "       | false
  comment   | "; note"  | false
  plain     | "wait 0"  | true
  commented | "wait 0 ; \u{b}a \u{c}b \u{85}c \u{2028}d \u{2029}e" | true
}

table LineEnd | text: Str {
  lf          | "\n"
  cr_lf       | "\r\n"
  cr          | "\r"
}

test "however its lines end, a source keeps every instruction or is refused" (
  lines: List<(Line, LineEnd)>,
) {
  var source = "", instruction_lines = List<Size>()
  for at, (line, end) in lines {
    source.add("{line.text}{end.text}")
    if line.has_instruction { instruction_lines.push(at + 1) }
  }

  source.add("halt")
  if lines.find_where(((_, end)) => end is :cr) is some(at) {
    expect source_refusal(source) == "line {at + 1}: {stray_return}"
    return
  }

  program = workercore.assemble(source)
  expect program.lines == instruction_lines + [lines.size + 1]
  expect run_source(source).cycles == instruction_lines.size
}

fn no_instruction_after(label: Str) -> Text { "there's no instruction after the label '{label}'" }

const bad_ending = "a program has to end with halt or jump"
const no_instructions = "there are no instructions, and a program has to end with halt or jump"

test "a jump to a label with no instruction after it is refused at the jump" {
  countdown = "; count\nset r2, 3\ntop: sub r2, r2, 1\njeq r2, r0, done\njump top\ndone:"
  expect source_refusal(countdown) == "line 4: {no_instruction_after("done")}"
  expect source_refusal("set r2, 1\njump end\njump end\nset r3, 1\nend:")
    == "line 2: {no_instruction_after("end")}"
  expect source_refusal("jump end\nend:\n; nothing\nsize = 16")
    == "line 1: {no_instruction_after("end")}"

  report = run_source("{countdown} halt")
  expect report.ending is :halted and report.cycles == 9 and report.registers[2] == 0
}

test "a label can come last if nothing jumps to it" {
  report = run_source("set r2, 1\nhalt\nend:")
  expect report.ending is :halted and report.cycles == 1
}

test "a source has to end with halt or jump" {
  expect source_refusal("set r2, 3\ntop: sub r2, r2, 1\njne r2, r0, top\n; end")
    == "line 3: {bad_ending}"
  expect source_refusal(each("", "; nothing\nsize = 16", "\n\nend:")) == "line 1: {no_instructions}"
  expect source_refusal("top: jump top") == "accepted"
}

test "a bad definition is named before an earlier bad instruction" {
  expect source_refusal("fly r1\n3 = 1\nhalt") == "line 2: '3' can't be a name"
}

test "a named number isn't a float or a label, and a label isn't a number" {
  expect source_refusal("one = 1\nvset v0, one\nhalt")
    == "line 2: expected a float, but found 'one'"
  expect source_refusal("n = 0\njump n") == "line 2: expected a label, but found 'n'"
  expect source_refusal("top: set r2, top\nhalt")
    == "line 1: expected a 32-bit number, but found 'top'"
}

test "how a source ends is only named if it has no other mistake" {
  expect source_refusal("fly r1\nset r2, 1") == "line 1: there's no instruction called 'fly'"
  expect source_refusal("set r2, 1\nend:\nend:") == "line 3: 'end' is already defined"
  expect source_refusal("; nothing\n3 = 1") == "line 2: '3' can't be a name"
}

test "a jump past the end takes its turn among the mistakes in instructions" {
  expect source_refusal("jump end\nfly r1\nend:") == "line 1: {no_instruction_after("end")}"
  expect source_refusal("fly r1\njump end\nend:") == "line 1: there's no instruction called 'fly'"
  expect source_refusal("jump end\nend: fly r1") == "line 2: there's no instruction called 'fly'"
}

table Statement | text: Str     | opcode: u8 | fields: u8 | is_jump: Bool {
  halt          | "halt"        | 0          | 0          | false
  set           | "set r2, 0"   | 1          | 0x02       | false
  jump          | "jump"        | 11         | 0          | true
  jeq           | "jeq r2, r3," | 12         | 0x32       | true
  jne           | "jne r2, r3," | 13         | 0x32       | true
  jlt           | "jlt r2, r3," | 14         | 0x32       | true
  jge           | "jge r2, r3," | 15         | 0x32       | true
}

// Writes a program both as source and as bytes. Each position has a label on a line of its own, and
// so does the end. A jump's number chooses among them.
test "a source assembles exactly when its bytes would run, and to those bytes" (
  program: List<(Statement, u8)>,
) {
  var source = "", bytes = List<u8>(), lines = List<Size>(), mistakes = List<Text>()
  for at, (statement, number) in program {
    (line, target) = (2 * at + 2, Int(number) % (program.size + 1))
    source.add("at{at}:\n{statement.text} {if statement.is_jump { "at{target}" } else { "" }}\n")
    bytes.extend([statement.opcode, 0, statement.fields, 0])
    bytes.put_le32(if statement.is_jump { u32(target) } else { 0 })
    lines.push(line)
    if statement.is_jump and target == program.size {
      mistakes.push("line {line}: {no_instruction_after("at{target}")}")
    }
  }

  source.add("at{program.size}:")
  match program.last() {
    none => mistakes.push("line 1: {no_instructions}")
    some((:halt | :jump, _)) => {}
    some(_) => mistakes.push("line {2 * program.size}: {bad_ending}")
  }

  if mistakes.first() is some(mistake) {
    expect source_refusal(source) == mistake
    expect workercore.run(bytes, [], 0, Options { max_steps: 10 }) fails BadProgram(_)
  } else {
    expect workercore.assemble(source) == Assembly { bytes, lines }
    expect workercore.run(bytes, [], 0, Options { max_steps: 10 }) succeeds
  }
}

test "a negative number can be written in hex" {
  expect run_source("set r2, 37\nand r2, r2, -0x10\nhalt").registers[2] == 32

  source = """
    mask = -0x10
    set r2, mask
    set r3, r1 + -0x10
    set r4, r1 - -0x10
    set r5, -0x80000000
    halt
    """

  expect run_source(source).registers[2..=5] == [0xffff_fff0, 240, 272, 0x8000_0000]
}

test "hex that's out of range or misspelled is refused, and so is hex for a float" {
  text = each("-0x80000001", "0x-10", "--0x10", "-0x", "-+0x10", "-0x+10", "- 0x10", "0x0x10")
  expect source_refusal("set r2, {text}\nhalt")
    == "line 1: expected a 32-bit number, but found '{text}'"
  expect source_refusal("vset v0, -0x10\nhalt") == "line 1: expected a float, but found '-0x10'"
}

// Each place where a number can stand.
const number_places = [
  "set r2, N",
  "set r2, r3 + N",
  "set r2, r3-N",
  "load r2, [N]",
  "store r2, [r3 - N]",
  "wait N",
  "size = N\nset r2, size",
]

// The edges put the number on both sides of each end of the range, and of zero.
test "a number means the same in decimal and in hex, wherever it stands" (offset: i32) {
  (sign, edge) = (each("", "-", "+"), each(0, 1 << 31, 1 << 32))
  magnitude = (edge + Int(offset)).abs()
  number = if sign == "-" { -magnitude } else { magnitude }
  for place in number_places {
    for text in ["{sign}{magnitude}", "{sign}0x{magnitude.to_radix(16, 1)}"] {
      source = "{place.replace("N", text)}\nhalt"
      if -0x8000_0000 <= number <= 0xffff_ffff {
        constant = if place.has('-') { -number } else { number }
        expect workercore.assemble(source).bytes.load_le32(4) == constant.floor_mod(1 << 32)
        expect workercore.assemble(source)
          == workercore.assemble("{place.replace("N", "{number}")}\nhalt")
      } else {
        expect source_refusal(source) == "line 1: expected a 32-bit number, but found '{text}'"
      }
    }
  }
}
