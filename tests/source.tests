// How source is read, as a caller sees it.

import workercore { Options, Report }

// Unlike helpers.run, this adds no halt.
fn run_source(source: Str) -> Report {
  data = List.filled(256, u8(0))
  workercore.run(workercore.assemble(source).bytes, data, 0, Options { max_steps: 1000 })
}

fn refusal(source: Str) -> Text {
  _ = workercore.assemble(source) catch e { return "{e}" }
  "accepted"
}

const stray_return = "there's a stray carriage return, with no line feed after it"

test "a stray carriage return is refused at its line, before any other mistake" {
  (source, line) = each(
    ("set r2, 1 ; note\rset r3, 1\nhalt", 1),
    ("; my program\rset r2, 1\rhalt", 1),
    ("set r2, 1\nhalt\r", 2),
    ("set r2, 1\nset r3,\r1\nhalt", 2),
    ("set r2, 1\nhalt\r\r\n", 2),
    ("fly r1\nhalt ; a\rb", 2),
    ("3 = 1\r\n\r\n\r \nhalt\r", 3),
    ("halt\n\r", 2),
    ("\r", 1),
  )

  expect refusal(source) == "line {line}: {stray_return}"
}

test "CR LF ends a comment's line" {
  report = run_source("set r2, 1 ; note\r\nset r3, 1\nhalt")
  expect report.ending is :halted and report.cycles == 2
  expect report.registers[2] == 1 and report.registers[3] == 1
}
