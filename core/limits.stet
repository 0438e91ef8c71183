// What stops a program that would otherwise take all of the caller's time or memory.

import ./events
import ./lists
import ./queue { ActiveCopy }
import ./report { Ending }
import ./spans { Span }

// The upper limit keeps the clock within an Int. A run of that many steps would take days.
pub type Steps = Int where 0 <= it <= 1 << 48

pub type Work = Int where it >= 0

pub data Options {
  // A run that would take more instructions than this is stopped, since it may never halt.
  max_steps: Steps = 1_000_000_000,

  // Whether the report lists every copy, which takes memory for each one.
  lists_transfers: Bool = false,

  // Copies, fills and races can make an instruction a thousand times as slow, so a run is also
  // stopped once they've come to more than this. A copy counts 64 plus one for each whole 16 bytes,
  // as does each entry of a list. An empty list counts 64, and so does a race each time that it
  // happens. A fill counts one for each whole 16 bytes.
  max_work: Work = 4_000_000_000,

  // A run is stopped once its report lists more races and copies than this. None are left out.
  max_listed: Size = 1_000_000,
}

// What counts toward max_work. A list copy pays work_per_copy for each entry, and at least once.
const work_per_copy = 64
pub const work_per_race = 64
const bytes_per_work = 16

pub fn copy_work(added: ActiveCopy) -> Int {
  proved require added.main_spans().size <= lists.max_entries

  claim result == events.work_of(added)

  pieces = added.pieces else return piece_work(added.transfer.request.main)
  max(pieces.in_order.sum(piece_work), work_per_copy)
}

fn piece_work(piece: Span) -> Int { work_per_copy + piece.size() / bytes_per_work }

pub fn fill_work(block: Span) -> Int { block.size() / bytes_per_work }

// The machine loads this before each instruction, so it's kept smaller than an Ending.
type Limit = out_of_steps | out_of_work | report_full

// What's left of a run's limits. Passing max_work or max_listed takes away the remaining steps, so
// that the machine has just one number to test before each instruction.
pub type Budget {
  pub readonly max_steps: Steps,
  limit: Limit = :out_of_steps,
  work_left: Work,
  max_listed: Size,
}

// How the run ends if it gets to max_steps.
pub fn Budget.ending(self) -> Ending {
  match @limit {
    :out_of_steps => :out_of_steps
    :out_of_work => :out_of_work
    :report_full => :report_full
  }
}

// Whether the budget is right for a run that has done this much work, and reported this much.
pub spec fn Budget.reflects(self, options: Options, work: Int, reported: Int) -> Bool {
  @max_listed == options.max_listed and match @limit {
    :out_of_work =>
      @max_steps == 0 and work > options.max_work and @work_left >= options.max_work - work
    :report_full =>
      @max_steps == 0 and reported > options.max_listed and @work_left == options.max_work - work
    else => @max_steps == options.max_steps
      and @work_left == options.max_work - work
      and reported <= options.max_listed
  }
}

pub fn Budget.new(options: Options) -> Budget {
  Budget {
    max_steps: options.max_steps,
    work_left: options.max_work,
    max_listed: options.max_listed,
  }
}

// `reported` is the number of races and copies that the report has so far.
pub fn Budget.spend(edit self, work: Work, reported: Int) {
  // A list copy spends twice, and max_listed mustn't replace max_work as the ending.
  if work > @work_left or @limit is :out_of_work { return @stop(:out_of_work) }
  @work_left -= work
  if reported > @max_listed { @stop(:report_full) }
}

fn Budget.stop(edit self, limit: Limit) {
  require limit is :out_of_work | :report_full

  @max_steps = 0
  @limit = limit
}
