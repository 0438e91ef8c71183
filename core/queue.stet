// Decides when each background copy starts and finishes, and which ones are still active.
//
// A copy is active until the program waits for its tag, even if it finished long before, since a
// program that hasn't waited can't know that.

import random
import ./faults { Fault }
import ./spans { Span }

pub const tag_count = 32
pub const max_active = 32

// A copy takes the latency, a delay of up to max_jitter cycles, and then the time for its bytes.
const latency = 64
const max_jitter = 255
const bytes_per_cycle = 16

pub type Tag = u8 where it < tag_count

// Under the limit on a run's steps, the clock can't get halfway through this range.
pub type Cycle = Int where 0 <= it <= 1 << 62

// A get copies from main memory to the local store, and a put copies the other way.
pub type Direction = get | put

// What a program asked for. `instruction` is the position of the one that asked.
pub data Request {
  instruction: Size,
  direction: Direction,
  tag: Tag,
  is_fenced: Bool,
  local: Span,
  main: Span,
} where local.size() == main.size()

// A copy, with the cycles at which it was queued, starts and finishes.
pub data Transfer { request: Request, queued: Cycle, start: Cycle, finish: Cycle }

// `finish` is when every copy so far with this tag will have finished. Each tag draws its own
// delays, so that copies with other tags can't change how long its copies take.
type TagState { finish: Cycle, delays: random.Rng }

pub type Queue {
  pub readonly active: List<Transfer>,
  tags: List<TagState>,
  history: ProofOnly<List<Transfer>> = proof_only([]),  // Every copy that has been queued.
} where tags.size == tag_count
  // A fenced copy never starts before earlier copies with its tag have finished.
  claim every at, later in @history {
    every earlier in @history[..at] {
      if later.request.is_fenced and earlier.request.tag == later.request.tag {
        earlier.finish <= later.start
      }
    }
  }

  claim every transfer in @history { transfer.finish <= @tags[transfer.request.tag].finish }
  claim every tag in 0..tag_count {
    @tags[tag].finish == 0 or finishes_at(@history, tag, @tags[tag].finish)
  }

spec fn finishes_at(transfers: [Transfer], tag: Int, cycle: Int) -> Bool {
  any transfer in transfers { transfer.request.tag == tag and transfer.finish == cycle }
}

pub fn Queue.new(seed: u64) -> Queue {
  claim result.active.size == 0 and result.history.size == 0

  tags = List.filled_by(tag_count, tag => TagState { finish: 0, delays: random.stream(seed, tag) })
  Queue { active: [], tags }
}

pub fn Queue.add(edit self, request: Request, now: Cycle) -> Transfer fails Fault {
  claim fails == (old @active.size >= max_active)
  claim if fails { identical(self, old self) }
  claim if succeeds {
    @active == old @active + [result] and @history == old @history + [result]
  }

  claim if succeeds {
    result.request == request and now <= result.start < result.finish
  }

  if @active.size >= max_active { fail :too_many_copies }

  edit tag = @tags[request.tag]
  start = if request.is_fenced { max(now, tag.finish) } else { now }
  jitter = tag.delays.between(0, max_jitter)
  duration = latency + jitter + request.local.size().ceil_div(bytes_per_cycle)
  finish = Cycle.of(start + duration) else panic("max_steps keeps the clock in range")
  tag.finish = max(tag.finish, finish)

  transfer = Transfer { request, queued: now, start, finish }
  @active.push(transfer)
  @history = proof_only(@history + [transfer])
  transfer
}

// Retires the copies with this tag, and returns the cycle at which the program may go on.
pub fn Queue.wait(edit self, tag: Tag, now: Cycle) -> Cycle {
  // It lasts until every copy with this tag has finished.
  claim result >= now
  claim every transfer in @history {
    if transfer.request.tag == tag { transfer.finish <= result }
  }

  // If it lasts at all, it ends just as one of them finishes, so it never waits for another tag.
  claim result == now or finishes_at(@history, tag, result)

  claim @active == (old @active).filter(transfer => transfer.request.tag != tag)
  claim @history == old @history

  @active.retain(transfer => transfer.request.tag != tag)
  max(now, @tags[tag].finish)
}
