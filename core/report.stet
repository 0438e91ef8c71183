// What a run returns.

import ./faults { Fault }
import ./queue { Transfer }
import ./races { Race }

// The last three are for the limits in Options: max_steps, max_work and max_listed.
pub type Ending = halted | faulted(Fault) | out_of_steps | out_of_work | report_full

pub data Report {
  ending: Ending,
  instruction: Size,          // The one that halted or faulted, or that a limit kept from running.
  races: List<Race>,          // In the order they were first seen.
  main: List<u8>,             // Main memory, which began as the run's data.
  local: List<u8>,            // The local store.
  registers: [u32; 16],       // The scalar ones.
  cycles: Int,                // The time that the completed instructions took, with the waiting.
  waiting: Int,               // The cycles that were spent in waits.
  transfers: List<Transfer>,  // Every copy in the order it was queued, if the options asked.
}
