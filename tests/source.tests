// How source is read, as a caller sees it.

import workercore { Options, Report }

// Unlike helpers.run, this adds no halt.
fn run_source(source: Str) -> Report {
  data = List.filled(256, u8(0))
  workercore.run(workercore.assemble(source).bytes, data, 0, Options { max_steps: 1000 })
}

fn refusal(source: Str) -> Text {
  _ = workercore.assemble(source) catch e { return "{e}" }
  "accepted"
}

const stray_return = "there's a stray carriage return, with no line feed after it"

test "a stray carriage return is refused at its line, before any other mistake" {
  (source, line) = each(
    ("set r2, 1 ; note\rset r3, 1\nhalt", 1),
    ("; my program\rset r2, 1\rhalt", 1),
    ("set r2, 1\nhalt\r", 2),
    ("set r2, 1\nset r3,\r1\nhalt", 2),
    ("set r2, 1\nhalt\r\r\n", 2),
    ("fly r1\nhalt ; a\rb", 2),
    ("3 = 1\r\n\r\n\r \nhalt\r", 3),
    ("halt\n\r", 2),
    ("\r", 1),
  )

  expect refusal(source) == "line {line}: {stray_return}"
}

test "CR LF ends a comment's line" {
  report = run_source("set r2, 1 ; note\r\nset r3, 1\nhalt")
  expect report.ending is :halted and report.cycles == 2
  expect report.registers[2] == 1 and report.registers[3] == 1
}

// The long comment has the other characters that some editors take for the end of a line.
table Line  | text: Str | has_instruction: Bool {
  blank     | " "       | false
  comment   | "; note"  | false
  plain     | "wait 0"  | true
  commented | "wait 0 ; \u{b}a \u{c}b \u{85}c \u{2028}d \u{2029}e" | true
}

table LineEnd | text: Str {
  lf          | "\n"
  cr_lf       | "\r\n"
  cr          | "\r"
}

test "however its lines end, a source keeps every instruction or is refused" (
  lines: List<(Line, LineEnd)>,
) {
  var source = "", instruction_lines = List<Size>()
  for at, (line, end) in lines {
    source.add("{line.text}{end.text}")
    if line.has_instruction { instruction_lines.push(at + 1) }
  }

  source.add("halt")
  if lines.find_where(((_, end)) => end is :cr) is some(at) {
    expect refusal(source) == "line {at + 1}: {stray_return}"
    return
  }

  program = workercore.assemble(source)
  expect program.lines == instruction_lines + [lines.size + 1]
  expect run_source(source).cycles == instruction_lines.size
}
