// An invented worker processor, for practicing double buffering. It computes in a small local
// store, moves data to and from main memory with tagged background copies, and reports code that
// uses a buffer too soon. README.md describes the machine and its instructions.

pub module

// A program's bytes may be anything, so every index and sum has to be proved safe.
must only panic explicitly

import ./core/assembler
import ./core/faults
import ./core/instructions
import ./core/limits
import ./core/machine
import ./core/queue
import ./core/races
import ./core/report
import ./core/spans
import ./core/wording

pub type Cycle = queue.Cycle

pub type Offset = spans.Offset

pub type Steps = limits.Steps

pub type Work = limits.Work

pub type Assembly = assembler.Assembly
pub type BadSource = assembler.BadSource
pub type BadProgram = instructions.BadProgram
pub type Options = limits.Options
pub type Report = report.Report
pub type Ending = report.Ending
pub type Fault = faults.Fault
pub type Race = races.Race
pub type Action = races.Action
pub type Place = races.Place
pub type Transfer = queue.Transfer
pub type Request = queue.Request
pub type Direction = queue.Direction
pub type EntryCount = queue.EntryCount
pub type Tag = queue.Tag
pub type Span = spans.Span

// A register has to be able to hold the data's size.
pub data TooMuchData {}

pub TooMuchData is Shown {
  fn text(self) -> Text { "the data has to be smaller than 4 GiB" }
}

// Turns assembly text into program bytes.
pub fn assemble(source: Str) -> Assembly fails BadSource {
  claim terminates
  claim never panics

  // Whatever assembles is a program that `run` accepts.
  claim if succeeds { instructions.decode(result.bytes) succeeds }

  // A source with a stray carriage return is refused at the first one's line, whatever else it has.
  claim every at in 0..source.size {
    if is_stray_return(source, at) and not any before in 0..at { is_stray_return(source, before) } {
      fails BadSource(e) and e.line == 1 + source.bytes[..at].count(byte => byte == '\n')
    }
  }

  assembler.assemble(source)
}

spec fn is_stray_return(source: [u8], at: Int) -> Bool {
  source.get(at) == '\r' and source.get(at + 1) != '\n'
}

// Runs a program, with the data as its main memory. The seed decides how long each copy takes. It
// only fails if the program can't start. Whatever the program then does wrong is in the report.
pub fn run(program: [u8], take data: List<u8>, seed: u64, options: Options = Options {}) -> Report
    fails BadProgram | TooMuchData uses nothing {
  claim terminates
  claim never panics except [queue.clock_overflowed, races.count_overflowed]

  // Only malformed bytes or too much data stop a program from starting.
  claim succeeds == (data.size < 1 << 32 and instructions.decode(program) succeeds)

  // The caller gets the very report that machine.run's claims are about.
  claim if succeeds {
    identical(result, machine.run(instructions.decode(program), old data, seed, options).report)
  }

  if data.size > u32.max_value() { fail TooMuchData {} }
  machine.run(instructions.decode(program), data, seed, options).report
}

// Says how a run ended and how long it waited, with a line for each race. Give it the `lines` of
// the program's Assembly to have it name lines of the source.
pub fn explain(report: Report, lines: [Size] = []) -> Text {
  claim terminates
  claim never panics

  wording.explain(report, lines)
}
