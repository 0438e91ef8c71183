// Says what the log of a run should hold, given the instructions that it ran. Only proofs use this.

import ./events { Event }
import ./instructions { Instruction, Operation }
import ./ledger { Step }
import ./queue { ActiveCopy }
import ./spans { Span }

// An instruction that ran, and the scalar registers that it found.
pub data Executed { position: Size, scalars: [u32; 16] }

// Whether the log has just one event for each instruction that uses memory, with the operands that
// it gave and the cycle at which it ran. A list copy has two, since it first reads its list.
pub spec fn is_log_of(log: [Event], executed: [Executed], program: [Instruction]) -> Bool {
  last = executed.last() else return log.size == 0
  instruction = program.get(last.position) else return false
  before = executed[..executed.size - 1]
  if not uses_memory(instruction.operation) { return is_log_of(log, before, program) }

  event = log.last() else return false
  earlier = log[..log.size - 1]
  if is_list_copy(instruction.operation) {
    reading = earlier.last() else return false
    start = earlier[..earlier.size - 1]
    cycle = before.size + events.stall_in(start)
    return is_log_of(start, before, program)
      and last.asks_to_read(reading, instruction, cycle)
      and reading is :reads_list(_, _, pieces)
      and last.asks_to_move(event, instruction, pieces, cycle)
  }

  is_log_of(earlier, before, program)
    and last.asks_for(event, instruction, before.size + events.stall_in(earlier))
}

// An instruction that faults adds nothing to the log, unless it got as far as reading its list.
pub spec fn is_log_of_fault(
  log: [Event],
  executed: [Executed],
  faulted: Executed,
  program: [Instruction],
) -> Bool {
  instruction = program.get(faulted.position) else return false
  if not can_read_list(instruction, faulted.scalars) { return is_log_of(log, executed, program) }

  event = log.last() else return false
  earlier = log[..log.size - 1]
  is_log_of(earlier, executed, program)
    and faulted.asks_to_read(event, instruction, executed.size + events.stall_in(earlier))
}

spec fn can_read_list(instruction: Instruction, scalars: [u32; 16]) -> Bool {
  Instruction { operation, fields: [_, b, c, d], constant } = instruction
  is_list_copy(operation) and scalars[d] +% constant <= 31 and scalars[b] + 8 * scalars[c] <= 65536
}

// Whether an instruction asks for bytes outside a memory, a tag that isn't one, or a 33rd copy.
pub spec fn is_impossible(
  instruction: Instruction,
  scalars: [u32; 16],
  main_size: Int,
  log: [Event],
) -> Bool {
  Instruction { operation, fields: [a, b, c, d], constant } = instruction
  if operation is :wait { return scalars[a] +% constant > 31 }
  if operation is :fill { return scalars[a] + scalars[b] > 65536 }
  if is_copy(operation) {
    return scalars[d] +% constant > 31
      or scalars[a] + scalars[c] > 65536
      or scalars[b] + scalars[c] > main_size
      or events.active_after(log).size >= 32
  }

  if is_list_copy(operation) {
    if not can_read_list(instruction, scalars) { return true }
    return log.last() is some(:reads_list(_, _, pieces))
      and (scalars[a] + pieces.sum(piece => piece.end - piece.start) > 65536
        or pieces.any(piece => piece.end > main_size)
        or events.active_after(log).size >= 32)
  }

  size = read_size(operation) + write_size(operation)
  size > 0 and (scalars[b] +% constant) + size > 65536
}

spec fn uses_memory(operation: Operation) -> Bool {
  read_size(operation) + write_size(operation) > 0
    or is_copy(operation)
    or is_list_copy(operation)
    or operation is (:fill | :wait | :halt)
}

spec fn is_copy(operation: Operation) -> Bool {
  operation is :get | :put | :fenced_get | :fenced_put
}

pub spec fn is_list_copy(operation: Operation) -> Bool {
  operation is :get_list | :put_list | :fenced_get_list | :fenced_put_list
}

spec fn read_size(operation: Operation) -> Int {
  match operation {
    :load => 4
    :vector_unpack => 8
    :vector_load => 16
    else => 0
  }
}

spec fn write_size(operation: Operation) -> Int {
  match operation {
    :store => 4
    :vector_pack => 8
    :vector_store => 16
    else => 0
  }
}

spec fn Executed.asks_for(self, event: Event, instruction: Instruction, cycle: Int) -> Bool {
  Instruction { operation, fields: [a, b, c, d], constant } = instruction
  address = @scalars[b] +% constant
  match event {
    :loads(span, step) => @is_at(step, cycle)
      and read_size(operation) > 0
      and is_span(span, address, read_size(operation))
    :reads_list(_, _, _) => false
    :stores(span, step) => @is_at(step, cycle)
      and write_size(operation) > 0
      and is_span(span, address, write_size(operation))
    :fills(span, step, pattern) => operation is :fill
      and @is_at(step, cycle)
      and is_span(span, @scalars[a], @scalars[b])
      and pattern == @scalars[c] +% constant
    :queues(ActiveCopy { transfer, pieces }) => {
      request = transfer.request
      is_copy(operation)
        and request.instruction == @position
        and transfer.queued == cycle
        and (request.direction is :get) == (operation is :get | :fenced_get)
        and request.is_fenced == (operation is :fenced_get | :fenced_put)
        and request.tag == @scalars[d] +% constant
        and pieces is none
        and request.entry_count is none
        and is_span(request.local, @scalars[a], @scalars[c])
        and is_span(request.main, @scalars[b], @scalars[c])
    }
    :waits(wait) =>
      operation is :wait and wait.tag == @scalars[a] +% constant and wait.from == cycle
    :halts(step) => operation is :halt and @is_at(step, cycle)
  }
}

spec fn Executed.asks_to_read(self, event: Event, instruction: Instruction, cycle: Int) -> Bool {
  [_, b, c, _] = instruction.fields
  event is :reads_list(span, step, pieces)
    and @is_at(step, cycle)
    and is_span(span, @scalars[b], 8 * @scalars[c])
    and pieces.size == @scalars[c]
}

spec fn Executed.asks_to_move(
  self,
  event: Event,
  instruction: Instruction,
  pieces: [Span],
  cycle: Int,
) -> Bool {
  Instruction { operation, fields: [a, _, c, d], constant } = instruction
  :queues(added) = event else return false
  request = added.transfer.request
  request.instruction == @position
    and added.transfer.queued == cycle
    and (request.direction is :get) == (operation is :get_list | :fenced_get_list)
    and request.is_fenced == (operation is :fenced_get_list | :fenced_put_list)
    and request.tag == @scalars[d] +% constant
    and request.entry_count is some(count)
    and count == @scalars[c]
    and added.main_spans() == pieces
    and is_span(request.local, @scalars[a], pieces.sum(piece => piece.end - piece.start))
    and spans.is_bounds(request.main, pieces)
}

spec fn Executed.is_at(self, step: Step, cycle: Int) -> Bool {
  step.instruction == @position and step.now == cycle
}

spec fn is_span(span: Span, start: Int, size: Int) -> Bool {
  span.start == start and span.end == start + size
}
