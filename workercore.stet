// An invented worker processor, for practicing double buffering. It computes in a small local
// store, moves data to and from main memory with tagged background copies, and reports code that
// uses a buffer too soon. README.md describes the machine and its instructions.

pub module

import ./core/assembler

pub type Assembly = assembler.Assembly
pub type BadSource = assembler.BadSource

// Turns assembly text into program bytes.
pub fn assemble(source: Str) -> Assembly fails BadSource { assembler.assemble(source) }
