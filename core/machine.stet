// The processor, which runs a program one instruction at a time.

import ./events { Event }
import ./faults { Fault }
import ./instructions { Instruction }
import ./ledger { Step }
import ./limits { Options, Steps }
import ./lists
import ./memory { Memory }
import ./overshoot
import ./promises
import ./queue { Cycle, Request, Tag }
import ./races
import ./report { Ending, Report }
import ./spans { Span }
import ./trace { Executed }
import ./vectors { Vector }

// The cycles that waits and fills have taken, besides the one for each step. No copy or fill takes
// 16,384 cycles, and each needs a step to start it.
type Stall = Int where 0 <= it <= 1 << 61

type Core {
  scalars: [u32; 16] = [0; 16],
  vectors: [Vector; 16] = [[0; 4]; 16],
  position: Size = 0,
  steps: Steps = 0,
  stall: Stall = 0,
  executed: ProofOnly<List<Executed>> = proof_only([]),
}

fn Core.now(self) -> Cycle { @steps + @stall }

// Makes the instruction that's running last until the end of this cycle.
fn Core.stall_until(edit self, cycle: Cycle) {
  @stall = Stall.of(cycle - @steps) else queue.clock_overflowed()
}

fn Core.step(self) -> Step { Step { instruction: @position, now: @now() } }

spec fn Core.is_logged_in(self, log: [Event], program: [Instruction]) -> Bool {
  trace.is_log_of(log, @executed, program) and @stall == events.stall_in(log)
}

spec fn most_step_work(program: [Instruction]) -> Int {
  has_lists = any each in program { trace.is_list_copy(each.operation) }
  if has_lists { overshoot.list_work } else { overshoot.plain_work }
}

spec fn Core.is_near_limits(self, memory: Memory, program: [Instruction]) -> Bool {
  @steps <= memory.ledger.options.max_steps
    and events.work_in(memory.ledger.log)
      <= memory.ledger.options.max_work + most_step_work(program)
    and memory.ledger.reported_count() <= memory.ledger.options.max_listed + overshoot.reported
}

// A report, and what really happened, for the claims to compare it with.
pub data Run { report: Report, executed: ProofOnly<List<Executed>>, log: ProofOnly<List<Event>> }

pub fn run(program: [Instruction], take data: List<u8>, seed: u64, options: Options) -> Run {
  proved require instructions.is_closed(program)
  require data.size <= u32.max_value()

  // Every instruction that used memory is in the log, and every cycle is accounted for.
  claim if result.report.ending is :faulted(_) {
    faulted = Executed { position: result.report.instruction, scalars: result.report.registers }
    trace.is_log_of_fault(result.log, result.executed, faulted, program)
  } else {
    trace.is_log_of(result.log, result.executed, program)
  }

  claim result.report.waiting == events.waiting_in(result.log)
  spec steps = result.executed.size - Int(result.report.ending is :halted)
  claim result.report.cycles == steps + result.report.waiting + events.filling_in(result.log)

  // The report has every race, with the right details, and no others.
  claim races.is_summary(result.report.races, events.sightings_in(result.log))

  // Every copy and every wait took just as long as its own tag needed.
  claim events.is_on_time(result.log, seed)
  claim result.report.transfers
    == if options.lists_transfers { events.copies_in(result.log) } else { [] }

  // And so the spec's promises are kept.
  claim promises.fences_hold(result.log) and promises.waits_are_exact(result.log)
  claim promises.early_touches_are_reported(result.log, result.report.races)
  claim promises.collisions_are_reported(result.log, result.report.races)
  claim promises.harm_is_never_lucky(result.log, result.report.races)

  // A run keeps to its limits, give or take its last instruction, and only stops for a true reason.
  spec work = events.work_in(result.log)
  spec reported = result.report.races.size + result.report.transfers.size
  claim steps <= options.max_steps
  claim work <= options.max_work + most_step_work(program)
  claim reported <= options.max_listed + overshoot.reported
  claim match result.report.ending {
    :halted => program[result.report.instruction].operation is :halt
    :faulted(_) => trace.is_impossible(
      program[result.report.instruction],
      result.report.registers,
      old data.size,
      result.log,
    )
    :out_of_steps => steps == options.max_steps
    :out_of_work => work > options.max_work
    :report_full => reported > options.max_listed and work <= options.max_work
  }

  var core = Core {}
  core.scalars[1] = u32(data.size)
  var memory = Memory.new(data, seed, options)
  ending = core.execute(program, edit memory) catch fault { :faulted(fault) }

  log = memory.ledger.log
  waiting = core.stall - memory.filling
  contents = memory.into_contents(core.now())
  report = Report {
    ending,
    instruction: core.position,
    races: contents.races,
    main: contents.main,
    local: contents.local,
    registers: core.scalars,
    cycles: core.now(),
    waiting,
    transfers: contents.transfers,
  }

  proof promises.keeps_timing(log, seed)
  proof promises.reports_early_touches(log, report.races)
  proof promises.reports_collisions(log, report.races)
  proof promises.excuses_no_harm(log, report.races)
  Run { report, executed: core.executed, log }
}

// Inlining this saves a tenth of the time, since the core and the memory are then on the stack.
inline fn Core.execute(edit self, program: [Instruction], edit memory: Memory) -> Ending
    fails Fault {
  proved require instructions.is_closed(program) and @position < program.size
  proved require @is_logged_in(memory.ledger.log, program) and @executed.size == @steps
  proved require @is_near_limits(memory, program)

  claim @stall == events.stall_in(memory.ledger.log)
  claim if fails {
    trace.is_log_of_fault(
      memory.ledger.log,
      @executed,
      Executed { position: @position, scalars: @scalars },
      program,
    )
  } else {
    trace.is_log_of(memory.ledger.log, @executed, program)
  }

  claim @executed.size == @steps + Int(succeeds and result is :halted)
  claim memory.seed() == (old memory).seed() and memory.ledger.options == old memory.ledger.options
  claim @is_near_limits(memory, program) and @position < program.size
  claim if fails {
    trace.is_impossible(program[@position], @scalars, (old memory).main_size(), memory.ledger.log)
  } else if result is :halted {
    program[@position].operation is :halt
  } else {
    result == memory.ledger.budget.ending() and @steps >= memory.ledger.budget.max_steps
  }

  while @steps < memory.ledger.budget.max_steps {
    invariant @is_logged_in(memory.ledger.log, program) and @executed.size == @steps
    invariant @is_near_limits(memory, program)
    decreases (1 << 48) - @steps

    Instruction { operation, fields, constant } = program[@position]
    [a, b, c, d] = fields
    spec executed = @executed + [Executed { position: @position, scalars: @scalars }]
    var next = @position + 1
    match operation {
      :halt => {
        memory.halt(@step())
        @executed = proof_only(executed)
        return :halted
      }
      :set => @scalars[a] = @scalars[b] +% constant
      :add => @scalars[a] = @scalars[b] +% (@scalars[c] +% constant)
      :subtract => @scalars[a] = @scalars[b] -% (@scalars[c] +% constant)
      :multiply => @scalars[a] = @scalars[b] *% (@scalars[c] +% constant)
      :minimum => @scalars[a] = min(@scalars[b], @scalars[c] +% constant)
      :bit_and => @scalars[a] = @scalars[b] & (@scalars[c] +% constant)
      :bit_or => @scalars[a] = @scalars[b] | (@scalars[c] +% constant)
      :bit_xor => @scalars[a] = @scalars[b] ^ (@scalars[c] +% constant)
      :shift_left => @scalars[a] = @scalars[b] <<% ((@scalars[c] +% constant) % 32)
      :shift_right => @scalars[a] = @scalars[b] >> ((@scalars[c] +% constant) % 32)
      :jump => next = constant
      :jump_if_equal => if @scalars[a] == @scalars[b] { next = constant }
      :jump_if_unequal => if @scalars[a] != @scalars[b] { next = constant }
      :jump_if_less => if @scalars[a] < @scalars[b] { next = constant }
      :jump_if_not_less => if @scalars[a] >= @scalars[b] { next = constant }
      :load => @scalars[a] = memory.load<4>(@scalars[b] +% constant, @step()).load_le32(0)
      :store => memory.store(@scalars[b] +% constant, @scalars[a].le_bytes(), @step())
      :vector_load =>
        @vectors[a] = vectors.from_bytes(memory.load<16>(@scalars[b] +% constant, @step()))
      :vector_store => memory.store(@scalars[b] +% constant, vectors.to_bytes(@vectors[a]), @step())
      :vector_unpack =>
        @vectors[a] = vectors.unpack(memory.load<8>(@scalars[b] +% constant, @step()))
      :vector_pack => memory.store(@scalars[b] +% constant, vectors.pack(@vectors[a]), @step())
      :vector_set => @vectors[a] = [constant; 4]
      :vector_splat => @vectors[a] = [@vectors[b][c % 4]; 4]
      :vector_add => @vectors[a] = vectors.combine(@vectors[b], @vectors[c], (x, y) => x + y)
      :vector_subtract => @vectors[a] = vectors.combine(@vectors[b], @vectors[c], (x, y) => x - y)
      :vector_multiply => @vectors[a] = vectors.combine(@vectors[b], @vectors[c], (x, y) => x * y)
      :vector_divide => @vectors[a] = vectors.combine(@vectors[b], @vectors[c], (x, y) => x / y)
      :vector_minimum => @vectors[a] = vectors.minimum(@vectors[b], @vectors[c])
      :vector_maximum => @vectors[a] = vectors.maximum(@vectors[b], @vectors[c])
      :vector_multiply_add =>
        @vectors[a] = vectors.multiply_add(@vectors[b], @vectors[c], @vectors[d])
      :get | :put | :fenced_get | :fenced_put =>
        memory.copy_later(@request(program[@position], @scalars[b], @scalars[c]), @now())
      :get_list | :put_list | :fenced_get_list | :fenced_put_list => {
        empty = @request(program[@position], main: 0, size: 0)
        memory.copy_list_later(empty, lists.span_at(@scalars[b], @scalars[c]), @now())
      }
      :wait => @stall_until(memory.wait(tag_for(@scalars[a] +% constant), @now()))
      :fill => {
        block = Span.at(@scalars[a], @scalars[b])
        @stall_until(memory.fill(block, @scalars[c] +% constant, @step()))
      }
    }

    @position = next
    @steps += 1
    @executed = proof_only(executed)
  }

  memory.ledger.budget.ending()
}

// Every kind of copy has its local address first and its tag last.
inline fn Core.request(self, instruction: Instruction, main: u32, size: u32) -> Request
    fails Fault {
  Instruction { operation, fields: [local, _, _, tag], constant } = instruction
  is_get = operation is :get | :fenced_get | :get_list | :fenced_get_list
  Request {
    instruction: @position,
    direction: if is_get { :get } else { :put },
    tag: tag_for(@scalars[tag] +% constant),
    is_fenced: operation is :fenced_get | :fenced_put | :fenced_get_list | :fenced_put_list,
    local: Span.at(@scalars[local], size),
    main: Span.at(main, size),
  }
}

fn tag_for(number: u32) -> Tag fails Fault {
  if number >= queue.tag_count { fail :no_such_tag(number) }
  u8(number)
}
