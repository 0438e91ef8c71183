// What an instruction can ask of the local store and main memory. The storage is private, so that
// an instruction can only reach a byte through a method that checks the access.
//
// Each method claims when it faults, and what it adds to the log. What it does to the races, the
// active copies and the budget follows from that, by the claims on Memory and Ledger.

import ./events { Event, Wait }
import ./faults { Fault }
import ./fills
import ./ledger { Ledger, Step, Usage }
import ./limits { Options }
import ./lists { Pieces }
import ./overshoot
import ./queue { ActiveCopy, Cycle, Queue, Request, Tag, Transfer }
import ./races { Race }
import ./spans { Span, local_size }
import ./storage { Storage }
import ./watch { Watch }

pub type Memory {
  storage: Storage,
  queue: Queue,
  watch: Watch,
  pub readonly ledger: Ledger,

  // The cycles that fills have taken after their first. A second count in the core would slow
  // every instruction down.
  pub readonly filling: Cycle = 0,
}
  claim every flying in @storage.in_flight { @queue.active.has(flying) }
  claim every active in @queue.active {
    active.transfer.request.local.end <= local_size and @watch.covers(active.transfer.request)
  }

  // The copies are those in the log, and nothing in it took too long or too little.
  claim @queue.active == events.active_after(@ledger.log)
  claim @queue.history == events.copies_in(@ledger.log)
  claim events.is_on_time(@ledger.log, @seed())
  claim @filling == events.filling_in(@ledger.log)

  // One instruction can't go far past the budget.
  claim every method except [into_contents] {
    @seed() == (old self).seed()
      and @ledger.options == old @ledger.options
      and @main_size() == (old self).main_size()
      and @work() <= (old self).work() + overshoot.list_work
      and @ledger.reported_count() <= (old @ledger).reported_count() + overshoot.reported
  }

  claim every method except [into_contents, copy_list_later, enqueue] {
    @work() <= (old self).work() + overshoot.plain_work
  }

pub spec fn Memory.seed(self) -> u64 { @queue.seed }

pub spec fn Memory.main_size(self) -> Int { @storage.main.size }

spec fn Memory.work(self) -> Int { events.work_in(@ledger.log) }

pub fn Memory.new(take main: List<u8>, seed: u64, options: Options) -> Memory {
  require main.size <= u32.max_value()

  claim result.ledger.log.size == 0 and result.seed() == seed and result.ledger.options == options
  claim result.main_size() == old main.size and result.ledger.reported_count() == 0

  Memory {
    storage: Storage.new(main),
    queue: Queue.new(seed),
    watch: Watch.new(),
    ledger: Ledger.new(options),
  }
}

// Records an access to the local store, and brings its bytes up to date. If a finished copy were
// left to land afterward, a read would miss a get's bytes, a get would undo a store or a fill, and
// a put would send it. Only a copy that the access races with could do any of that.
inline fn admit(usage: Usage, active: [ActiveCopy], edit book: Ledger, edit bytes: Storage) {
  proved require active == events.active_after(book.log) and usage.is_faithful(active)
  proved require every flying in bytes.in_flight { active.has(flying) }

  claim every flying in bytes.in_flight {
    if races.is_race(usage.local, flying) { flying.transfer.finish > usage.now }
  }

  race_count = book.record(usage, active)
  if race_count > 0 { bytes.land(usage.now) }
}

pub inline fn Memory.load<n>(edit self, address: u32, step: Step) -> [u8; n] fails Fault {
  spec event = Event.loads(Span.at(address, u32(n)), step)
  claim fails == (address + n > local_size)
  claim @ledger.log == old @ledger.log + if succeeds { [event] } else { [] }

  span = Span.at(address, u32(n))
  @touch(span, step, writes: false)

  var bytes = [u8(0); n]
  bytes.copy_from(@storage.local[span.start..span.end])
  bytes
}

pub inline fn Memory.store<n>(edit self, address: u32, bytes: [u8; n], step: Step) fails Fault {
  spec event = Event.stores(Span.at(address, u32(n)), step)
  claim fails == (address + n > local_size)
  claim @ledger.log == old @ledger.log + if succeeds { [event] } else { [] }

  span = Span.at(address, u32(n))
  @touch(span, step, writes: true)
  @storage.write(span, bytes)
}

// Admits a load or a store. Unlike a fill or a list, it's short enough for the watch to judge.
inline fn Memory.touch(edit self, span: Span, step: Step, writes: Bool) fails Fault {
  proved require 1 <= span.size() <= watch.line_size

  if span.end > local_size { fail :outside_local(span) }

  spec event = if writes { Event.stores(span, step) } else { Event.loads(span, step) }
  if @watch.may_race(span, writes) {
    usage = Usage.of_local(proof_only(event), if writes { :writes } else { :reads }, span, step)
    admit(usage, @queue.active, edit @ledger, edit @storage)
  } else {
    // The watch only skips an access that has no race.
    @ledger.record_harmless(proof_only(event))
  }
}

// All of the block is written in the fill's first cycle, so a copy that finishes any later is
// unlucky. Returns its last cycle.
pub fn Memory.fill(edit self, block: Span, pattern: u32, step: Step) -> Cycle fails Fault {
  spec event = Event.fills(block, step, pattern)
  claim fails == (block.end > local_size)
  claim if fails { identical(self, old self) }
  claim if succeeds {
    @ledger.log == old @ledger.log + [event] and result == step.now + @filling - old @filling
  }

  // The pattern is in every byte of the block.
  claim if succeeds {
    fills.repeats(pattern, @storage.local[block.start..block.end])
  }

  // No copy that had finished is left to overwrite the pattern, or to send it.
  claim every flying in @storage.in_flight {
    if succeeds and flying.transfer.request.local.overlaps(block) {
      flying.transfer.finish > step.now
    }
  }

  // Any other byte is left alone, unless a get was on its way to it.
  claim every byte in 0..local_size {
    block.has(byte)
      or @storage.local[byte] == (old @storage.local)[byte]
      or (old @storage).is_incoming(byte)
  }

  if block.end > local_size { fail :outside_local(block) }

  admit(Usage.of_fill(block, pattern, step), @queue.active, edit @ledger, edit @storage)
  @storage.fill(block, pattern)

  stall = fills.extra_cycles(block)
  @filling = Cycle.of(@filling + stall) else queue.clock_overflowed()
  Cycle.of(step.now + stall) else queue.clock_overflowed()
}

pub fn Memory.copy_later(edit self, request: Request, now: Cycle) fails Fault {
  proved require request.entry_count is none

  claim fails
    == (request.local.end > local_size
      or request.main.end > old @storage.main.size
      or old @queue.active.size >= queue.max_active)
  claim if fails {
    @ledger.log == old @ledger.log
  } else {
    has_queued(@ledger.log, old @ledger.log, request, none, now)
  }

  if request.local.end > local_size { fail :outside_local(request.local) }
  if request.main.end > @storage.main.size { fail :outside_main(request.main) }
  @enqueue(request, none, now)
}

// Reads a list from the local store, and queues the `empty` copy with the list's pieces added.
pub fn Memory.copy_list_later(edit self, empty: Request, list: Span, now: Cycle) fails Fault {
  proved require empty.local.end <= u32.max_value() and list.size() % lists.entry_size == 0

  spec start = old @ledger.log.size
  claim if list.end > local_size { fails and @ledger.log == old @ledger.log }

  // The pieces are those that the local store lists.
  claim if list.end <= local_size {
    @ledger.log.get(start) is some(:reads_list(span, step, pieces))
      and span == list
      and step == Step { instruction: empty.instruction, now }
      and lists.are_listed(pieces, @storage.local[span.start..span.end])
      and fails
        == (empty.local.start + pieces.sum(piece => piece.end - piece.start) > local_size
          or pieces.any(piece => piece.end > @storage.main.size)
          or old @queue.active.size >= queue.max_active)
      and if fails {
        @ledger.log == old @ledger.log + [@ledger.log[start]]
      } else {
        @ledger.log.last() is some(:queues(added))
          and @ledger.log == old @ledger.log + [@ledger.log[start]] + [Event.queues(added)]
          and added.transfer.queued == now
          and is_grown_from(added, empty, pieces)
      }
  }

  entries = @read_list(list, Step { instruction: empty.instruction, now })

  local = Span { ..empty.local, end: empty.local.start + entries.sum(piece => piece.size()) }
  if local.end > local_size { fail :outside_local(local) }
  if entries.find_where(piece => piece.end > @storage.main.size) is some(entry) {
    fail :entry_outside_main(entry, entries[entry])
  }

  entry_count = u16(entries.size)
  pieces = Pieces.new(entries)
  request = Request { ..empty, local, main: pieces.bounds(), entry_count }
  @enqueue(request, Frozen.of(pieces), now)
}

spec fn is_grown_from(added: ActiveCopy, empty: Request, pieces: [Span]) -> Bool {
  request = added.transfer.request
  request.instruction == empty.instruction
    and request.direction == empty.direction
    and request.tag == empty.tag
    and request.is_fenced == empty.is_fenced
    and request.entry_count is some(count)
    and count == pieces.size
    and request.local.start == empty.local.start
    and request.local.end == empty.local.start + pieces.sum(piece => piece.end - piece.start)
    and added.main_spans() == pieces
    and spans.is_bounds(request.main, pieces)
}

fn Memory.read_list(edit self, span: Span, step: Step) -> List<Span> fails Fault {
  require span.size() % lists.entry_size == 0

  claim fails == (span.end > local_size)
  claim if fails {
    @ledger.log == old @ledger.log
  } else {
    @ledger.log == old @ledger.log + [Event.reads_list(span, step, result)]
  }

  claim if succeeds {
    lists.are_listed(result, @storage.local[span.start..span.end])
  }

  // These are steps toward a list copy's bounds in overshoot.stet, and `enqueue` has the rest. The
  // report only gains races in the local store, one at most for each active copy.
  claim @work() <= (old self).work() + overshoot.access_work
  claim @ledger.reported_count()
    <= (old @ledger).reported_count()
      + @queue.active.count(each => @ledger.races.has(step.instruction, each, :local))

  if span.end > local_size { fail :outside_local(span) }

  // The pieces aren't known until the bytes are up to date.
  spec event = Event.reads_list(span, step, [])
  usage = Usage.of_local(proof_only(event), :reads, span, step)
  admit(usage, @queue.active, edit @ledger, edit @storage)
  pieces = lists.decode(@storage.local[span.start..span.end])
  @ledger.note_pieces(pieces)
  pieces
}

spec fn has_queued(
  log: [Event],
  before: [Event],
  request: Request,
  pieces: Frozen<Pieces>?,
  now: Int,
) -> Bool {
  log.last() is some(:queues(added))
    and added.is_made_from(request, pieces, now)
    and log == before + [Event.queues(added)]
}

inline fn Memory.enqueue(edit self, request: Request, pieces: Frozen<Pieces>?, now: Cycle)
    fails Fault {
  proved require storage.fits(request.local, queue.main_spans_of(request, pieces), @main_size())
  proved require queue.main_spans_of(request, pieces).size <= lists.max_entries

  claim @storage.local == old @storage.local
  claim fails == (old @queue.active.size >= queue.max_active)
  claim if fails {
    @ledger.log == old @ledger.log
  } else {
    has_queued(@ledger.log, old @ledger.log, request, pieces, now)
  }

  // These are steps toward the bounds in overshoot.stet. A race in the local store is only new if
  // `read_list` hasn't just found it, so the two together add no more than a plain copy can.
  spec main_spans = queue.main_spans_of(request, pieces)
  claim @work() <= (old self).work() + overshoot.copy_work(main_spans.size)
  claim @ledger.reported_count()
    <= (old @ledger).reported_count()
      + overshoot.reported_outside_local
      + (old @queue.active).count(
        each => not (old @ledger.races).has(request.instruction, each, :local)
      )

  proof overshoot.bounds_work(main_spans)
  @queue.add(request, pieces, now)
  last = @queue.active.size - 1
  added = @queue.active[last]
  _ = @ledger.record(Usage.of_copy(added), @queue.active[..last])
  @watch.add(request)
  @storage.add(added)
}

// Returns the cycle at which the program may go on.
pub fn Memory.wait(edit self, tag: Tag, now: Cycle) -> Cycle {
  claim queue.is_first_clear(result, now, tag, old @queue.history)
  claim @ledger.log == old @ledger.log + [Event.waits(Wait { tag, from: now, until: result })]

  active_count = @queue.active.size
  resumed = @queue.wait(tag, now)

  // This can be slow, and max_work only bounds the waits that retire a copy.
  if @queue.active.size < active_count { @watch.forget(tag, @queue.active) }
  @ledger.record_harmless(proof_only(Event.waits(Wait { tag, from: now, until: resumed })))

  // This step saves the prover a long search.
  prove @queue.active == events.active_after(@ledger.log)

  // Nothing can race with the retired copies now, so no access would land them.
  @storage.land(resumed)
  resumed
}

// Unless this is inlined, the compiler builds the machine's loop for AVX2. That speeds up vertices
// and long fills, but slows scalar code and loads near a copy by a twentieth.
pub inline fn Memory.halt(edit self, step: Step) {
  claim @ledger.log == old @ledger.log + [Event.halts(step)]

  _ = @ledger.record(Usage.of_halt(step), @queue.active)
}

pub data Contents { local: List<u8>, main: List<u8>, races: List<Race>, transfers: List<Transfer> }

// A copy that hasn't finished by now is lost.
pub fn Memory.into_contents(take self, now: Cycle) -> Contents {
  claim races.is_summary(result.races, events.sightings_in(old @ledger.log))
  claim result.races.size + result.transfers.size == (old @ledger).reported_count()
  claim result.transfers
    == if old @ledger.options.lists_transfers { events.copies_in(old @ledger.log) } else { [] }

  (local, main) = (take @storage).into_bytes(now)
  (found, transfers) = (take @ledger).into_findings()
  Contents { local, main, races: found, transfers }
}
