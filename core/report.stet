// What a run returns.

import ./faults { Fault }
import ./queue { Transfer }
import ./races { Race }

pub type Ending = halted | faulted(Fault) | out_of_steps

pub data Report {
  ending: Ending,
  instruction: Size,          // The one that halted or faulted, or that there was no step left for.
  races: List<Race>,          // In the order they were first seen.
  main: List<u8>,             // Main memory, which began as the run's data.
  local: List<u8>,            // The local store.
  registers: [u32; 16],       // The scalar ones.
  cycles: Int,                // One for each instruction that was completed, plus the waiting.
  waiting: Int,               // The cycles that were spent in waits.
  transfers: List<Transfer>,  // Every copy in the order it was queued, if the options asked.
}
