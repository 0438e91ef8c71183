// Says what the log of a run should hold, given the instructions that it ran. Only proofs use this.

import ./events { Event }
import ./instructions { Instruction, Operation }
import ./memory { Step }
import ./queue { Job }
import ./spans { Span }

// An instruction that ran, and the scalar registers that it found.
pub data Executed { position: Size, scalars: [u32; 16] }

// Whether the log has just one event for each instruction that uses memory, with the operands that
// it gave and the cycle at which it ran.
pub spec fn is_log_of(log: [Event], executed: [Executed], program: [Instruction]) -> Bool {
  last = executed.last() else return log.size == 0
  instruction = program.get(last.position) else return false
  before = executed[..executed.size - 1]
  if not uses_memory(instruction.operation) { return is_log_of(log, before, program) }

  event = log.last() else return false
  earlier = log[..log.size - 1]
  is_log_of(earlier, before, program)
    and last.asks_for(event, instruction, before.size + events.waiting_in(earlier))
}

// Whether an instruction asks for bytes outside a memory, a tag that isn't one, or a 33rd copy.
pub spec fn is_impossible(
  instruction: Instruction,
  scalars: [u32; 16],
  main_size: Int,
  log: [Event],
) -> Bool {
  Instruction { operation, fields: [a, b, c, d], constant } = instruction
  if operation is :wait { return scalars[a] +% constant > 31 }
  if is_copy(operation) {
    return scalars[d] +% constant > 31
      or scalars[a] + scalars[c] > 65536
      or scalars[b] + scalars[c] > main_size
      or events.active_after(log).size >= 32
  }

  size = read_size(operation) + write_size(operation)
  size > 0 and (scalars[b] +% constant) + size > 65536
}

spec fn uses_memory(operation: Operation) -> Bool {
  read_size(operation) + write_size(operation) > 0
    or is_copy(operation)
    or operation is (:wait | :halt)
}

spec fn is_copy(operation: Operation) -> Bool {
  operation is :get | :put | :fenced_get | :fenced_put
}

spec fn read_size(operation: Operation) -> Int {
  match operation {
    :load => 4
    :vector_unpack => 8
    :vector_load => 16
    else => 0
  }
}

spec fn write_size(operation: Operation) -> Int {
  match operation {
    :store => 4
    :vector_pack => 8
    :vector_store => 16
    else => 0
  }
}

spec fn Executed.asks_for(self, event: Event, instruction: Instruction, cycle: Int) -> Bool {
  Instruction { operation, fields: [a, b, c, d], constant } = instruction
  address = @scalars[b] +% constant
  match event {
    :loads(span, step) => @is_at(step, cycle)
      and read_size(operation) > 0
      and is_span(span, address, read_size(operation))
    :stores(span, step) => @is_at(step, cycle)
      and write_size(operation) > 0
      and is_span(span, address, write_size(operation))
    :queues(Job { transfer, pieces }) => {
      request = transfer.request
      is_copy(operation)
        and request.instruction == @position
        and transfer.queued == cycle
        and (request.direction is :get) == (operation is :get | :fenced_get)
        and request.is_fenced == (operation is :fenced_get | :fenced_put)
        and request.tag == @scalars[d] +% constant
        and pieces is none
        and request.entry_count is none
        and is_span(request.local, @scalars[a], @scalars[c])
        and is_span(request.main, @scalars[b], @scalars[c])
    }
    :waits(wait) =>
      operation is :wait and wait.tag == @scalars[a] +% constant and wait.from == cycle
    :halts(step) => operation is :halt and @is_at(step, cycle)
  }
}

spec fn Executed.is_at(self, step: Step, cycle: Int) -> Bool {
  step.instruction == @position and step.now == cycle
}

spec fn is_span(span: Span, start: Int, size: Int) -> Bool {
  span.start == start and span.end == start + size
}
