// Decides when each background copy starts and finishes, and which ones are still active.
//
// A copy is active until the program waits for its tag, even if it finished long before, since a
// program that hasn't waited can't know that.
//
// Three types describe a copy, and each adds to the one before:
//   Request     what the program asked for
//   Transfer    a Request with its times, which is what a report shows
//   ActiveCopy  a Transfer with its list's pieces, which the machine needs until the wait
// Callers name and print the first two, so their names and fields are part of the interface.

import random
import ./faults { Fault }
import ./lists { Pieces, Region }
import ./spans { Span }

pub const tag_count = 32
pub const max_active = 32

// A copy takes the latency, a delay of up to max_jitter cycles, and then the time for its bytes.
const latency = 64
const max_jitter = 255
const bytes_per_cycle = 16

pub type Tag = u8 where it < tag_count

pub type EntryCount = u16 where it <= lists.max_entries

// Under the limit on a run's steps, the clock can't get halfway through this range.
pub type Cycle = Int where 0 <= it <= 1 << 62

pub fn clock_overflowed() -> never { panic("max_steps keeps the clock in range") }

// A get copies from main memory to the local store, and a put copies the other way.
pub type Direction = get | put

// What a program asked for. `instruction` is the position of the one that asked. Only a list copy
// has an `entry_count`. Its `local` holds all of its bytes, and its `main` reaches from the lowest
// of them to the highest, with the gaps, or is 0..0 if there are none.
pub data Request {
  instruction: Size,
  direction: Direction,
  tag: Tag,
  is_fenced: Bool,
  local: Span,
  main: Span,
  entry_count: EntryCount? = none,
} where entry_count is not none or local.size() == main.size()

// A copy, with the cycles at which it was queued, starts and finishes.
pub data Transfer { request: Request, queued: Cycle, start: Cycle, finish: Cycle }

// A list copy's pieces are kept out of its Transfer, since a report with a million of those would
// then take gigabytes.
pub data ActiveCopy { transfer: Transfer, pieces: Frozen<Pieces>? }

pub inline fn ActiveCopy.local(self) -> Region { Region { span: @transfer.request.local } }

pub inline fn ActiveCopy.main(self) -> Region {
  Region { span: @transfer.request.main, pieces: @pieces?.value }
}

pub spec fn ActiveCopy.main_spans(self) -> [Span] { main_spans_of(@transfer.request, @pieces) }

// What a copy will use of main memory, which is its pieces if it has a list.
pub spec fn main_spans_of(request: Request, pieces: Frozen<Pieces>?) -> [Span] {
  if pieces is some(list) { list.in_order } else { [request.main] }
}

pub spec fn ActiveCopy.is_made_from(
  self,
  request: Request,
  pieces: Frozen<Pieces>?,
  now: Int,
) -> Bool {
  @transfer.request == request and @pieces == pieces and @transfer.queued == now
}

// `finish` is when every copy so far with this tag will have finished. Each tag draws its own
// delays, so that copies with other tags can't change how long its copies take.
type TagState { finish: Cycle, delays: random.Rng }

pub type Queue {
  pub readonly active: List<ActiveCopy>,
  tags: List<TagState>,
  pub readonly seed: ProofOnly<u64>,
  // Every copy that has been queued.
  pub readonly history: ProofOnly<List<Transfer>> = proof_only([]),
} where tags.size == tag_count
  claim @active.size <= max_active

  // A fenced copy never starts before earlier copies with its tag have finished.
  claim every at, later in @history {
    every earlier in @history[..at] {
      if later.request.is_fenced and earlier.request.tag == later.request.tag {
        earlier.finish <= later.start
      }
    }
  }

  claim every active in @active { @history.has(active.transfer) }
  claim every transfer in @history { transfer.finish <= @tags[transfer.request.tag].finish }
  claim every tag in 0..tag_count {
    @tags[tag].finish == 0 or finishes_at(@history, tag, @tags[tag].finish)
  }

  claim every tag in 0..tag_count {
    identical(@tags[tag].delays, delays_after(@seed, u8(tag), count_with(@history, tag)))
  }

spec fn finishes_at(transfers: [Transfer], tag: Int, cycle: Int) -> Bool {
  any transfer in transfers { transfer.request.tag == tag and transfer.finish == cycle }
}

// Whether `until` is the first cycle, counting from `now`, by which the copies with this tag have
// all finished. No other tag's copies come into it.
pub spec fn is_first_clear(until: Int, now: Int, tag: Int, transfers: [Transfer]) -> Bool {
  until >= now
    and (until == now or finishes_at(transfers, tag, until))
    and every transfer in transfers {
      if transfer.request.tag == tag { transfer.finish <= until }
    }
}

// Whether a copy starts and finishes exactly when it should, given those that were queued before
// it. The other tags' copies change neither its start nor the delay that it draws.
pub spec fn ActiveCopy.is_on_time(self, earlier: [Transfer], seed: u64) -> Bool {
  Transfer { request: Request { tag, is_fenced, .. }, queued, start, finish } = @transfer
  delay = draw(delays_after(seed, tag, count_with(earlier, tag))).0
  starts_well = if is_fenced {
    is_first_clear(start, queued, tag, earlier)
  } else {
    start == queued
  }

  starts_well
    and 0 <= delay <= 255
    and finish == start + 64 + delay + @main_spans().sum(span => (span.end - span.start + 15) / 16)
}

spec fn count_with(transfers: [Transfer], tag: Int) -> Int {
  transfers.count(transfer => transfer.request.tag == tag)
}

// A tag's source of delays, after it has drawn this many.
spec fn delays_after(seed: u64, tag: Tag, count: Int) -> random.Rng {
  if count > 0 { return draw(delays_after(seed, tag, count - 1)).1 }
  random.stream(seed, tag)
}

// Returns a delay, and the source of those that follow it.
fn draw(delays: random.Rng) -> (Int, random.Rng) {
  claim never panics
  claim terminates
  claim 0 <= result.0 <= max_jitter

  var rest = copy delays
  delay = rest.between(0, max_jitter)
  (delay, rest)
}

pub fn Queue.new(seed: u64) -> Queue {
  claim result.active.size == 0 and result.history.size == 0 and result.seed == seed

  tags = List.filled_by(tag_count, tag => TagState { finish: 0, delays: random.stream(seed, tag) })
  Queue { active: [], tags, seed: proof_only(seed) }
}

// Gives a copy its times, and makes it active. Only a list copy has pieces.
pub inline fn Queue.add(edit self, request: Request, pieces: Frozen<Pieces>?, now: Cycle)
    fails Fault {
  proved require main_spans_of(request, pieces).size <= lists.max_entries

  claim fails == (old @active.size >= max_active)
  claim if fails { identical(self, old self) }
  claim if succeeds {
    @active.last() is some(added)
      and @active == old @active + [added]
      and @history == old @history + [added.transfer]
      and @seed == old @seed
      and added.is_made_from(request, pieces, now)
      and now <= added.transfer.start < added.transfer.finish
      and added.is_on_time(old @history, @seed)
  }

  if @active.size >= max_active { fail :too_many_copies }

  edit tag = @tags[request.tag]
  start = if request.is_fenced { max(now, tag.finish) } else { now }
  (jitter, rest) = draw(tag.delays)
  tag.delays = rest
  duration = latency
    + jitter
    + if pieces is some(list) { list.in_order.sum(cycles_for) } else { cycles_for(request.main) }

  finish = Cycle.of(start + duration) else clock_overflowed()
  tag.finish = max(tag.finish, finish)

  transfer = Transfer { request, queued: now, start, finish }
  @active.push(ActiveCopy { transfer, pieces })
  @history = proof_only(@history + [transfer])
}

fn cycles_for(bytes: Span) -> Int { bytes.size().ceil_div(bytes_per_cycle) }

// Retires the copies with this tag, and returns the cycle at which the program may go on.
pub fn Queue.wait(edit self, tag: Tag, now: Cycle) -> Cycle {
  claim is_first_clear(result, now, tag, @history)
  claim @active == (old @active).filter(each => each.transfer.request.tag != tag)
  claim @history == old @history and @seed == old @seed

  // A search is quicker than a `retain` that has nothing to drop.
  if @active.any(each => each.transfer.request.tag == tag) {
    @active.retain(each => each.transfer.request.tag != tag)
  }

  max(now, @tags[tag].finish)
}
