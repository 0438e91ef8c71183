// The local store and main memory. Their fields are private, so that an instruction can only reach
// a byte through a method that checks the access.

import ./events { Event, Wait }
import ./faults { Fault }
import ./limits { Budget, Options }
import ./lists { Pieces, Region }
import ./overshoot
import ./queue { Cycle, Direction, ActiveCopy, Queue, Request, Tag, Transfer }
import ./races { Access, Action, Place, Race, Races }
import ./spans { Span, local_size }
import ./watch { Watch }

const fill_bytes_per_cycle = 16

// Which instruction is running, and at which cycle.
pub data Step { instruction: Size, now: Cycle }

pub type Memory {
  local: List<u8>,
  main: List<u8>,
  queue: Queue,
  in_flight: List<ActiveCopy>,  // The copies whose bytes haven't been moved, earliest finish first.
  races: Races,
  watch: Watch,
  transfers: List<Transfer>?,  // Every copy that has been queued, if the options asked.
  pub readonly budget: Budget,

  // The cycles that fills have taken after their first. A second count in the core would slow
  // every instruction down.
  pub readonly filling: Cycle = 0,
  pub readonly options: ProofOnly<Options>,
  pub readonly log: ProofOnly<List<Event>> = proof_only([]),
} where local.size == local_size
  claim @main.size <= u32.max_value()
  claim every each in @in_flight {
    fits(each.transfer.request.local, each.main_spans(), @main.size)
  }

  claim every each in @queue.active {
    each.transfer.request.local.end <= local_size and @watch.covers(each.transfer.request)
  }

  // The races are exactly those in the log, and no copy or wait in it took too long or too little.
  claim @races.seen == events.sightings_in(@log)
  claim events.is_on_time(@log, @seed())
  claim @filling == events.filling_in(@log)
  claim @queue.active == events.active_after(@log) and @queue.history == events.copies_in(@log)
  claim if @transfers is some(transfers) { transfers == @queue.history }

  // The budget follows the options, and one instruction can't go far past it.
  claim (@transfers is not none) == @options.lists_transfers
  claim @budget.reflects(@options, events.work_in(@log), @reported_count())
  claim every method except [into_contents] {
    @seed() == (old self).seed()
      and @options == old @options
      and @main_size() == (old self).main_size()
      and events.work_in(@log) <= events.work_in(old @log) + overshoot.list_work
      and @reported_count() <= (old self).reported_count() + overshoot.reported
  }

  claim every method except [into_contents, copy_list_later, enqueue] {
    events.work_in(@log) <= events.work_in(old @log) + overshoot.plain_work
  }

// Whether a copy is inside both memories, and has as many bytes in one as in the other.
spec fn fits(local: Span, main: [Span], main_size: Int) -> Bool {
  local.end <= local_size
    and main.sum(span => span.end - span.start) == local.end - local.start
    and every span in main { span.end <= main_size }
}

pub spec fn Memory.seed(self) -> u64 { @queue.seed }

pub spec fn Memory.main_size(self) -> Int { @main.size }

pub spec fn Memory.reported_count(self) -> Int {
  @races.found.size + if @options.lists_transfers { @queue.history.size } else { 0 }
}

pub fn Memory.new(take main: List<u8>, seed: u64, options: Options) -> Memory {
  require main.size <= u32.max_value()

  claim result.log.size == 0 and result.seed() == seed and result.options == options
  claim result.main_size() == old main.size and result.reported_count() == 0

  Memory {
    local: List.filled(local_size, u8(0)),
    main,
    queue: Queue.new(seed),
    in_flight: [],
    races: Races.new(),
    watch: Watch.new(),
    transfers: if options.lists_transfers { List<Transfer>() } else { none },
    budget: Budget.new(options),
    options: proof_only(options),
  }
}

fn count_reported(recorded: Races, transfers: List<Transfer>?) -> Int {
  recorded.found.size + (transfers?.size else 0)
}

pub inline fn Memory.load<n>(edit self, address: u32, step: Step) -> [u8; n] fails Fault {
  claim fails == (address + n > local_size)
  claim @log == old @log + if succeeds { [Event.loads(Span.at(address, u32(n)), step)] } else { [] }

  span = Span.at(address, u32(n))
  @touch(span, step, writes: false)

  var bytes = [u8(0); n]
  bytes.copy_from(@local[span.start..span.end])
  bytes
}

pub inline fn Memory.store<n>(edit self, address: u32, bytes: [u8; n], step: Step) fails Fault {
  claim fails == (address + n > local_size)
  claim @log
    == old @log + if succeeds { [Event.stores(Span.at(address, u32(n)), step)] } else { [] }

  span = Span.at(address, u32(n))
  @touch(span, step, writes: true)
  @local[span.start..span.end].copy_from(bytes)
}

inline fn Memory.touch(edit self, span: Span, step: Step, writes: Bool) fails Fault {
  proved require 1 <= span.size() <= watch.line_size

  if span.end > local_size { fail :outside_local(span) }

  action: Action = if writes { :writes } else { :reads }
  access = Access { instruction: step.instruction, action, place: :local, region: Region { span } }

  // The watch only skips an access that has no race.
  prove @watch.may_race(span, writes)
    or every each in @queue.active { not races.is_race(access, each) }
  prove @watch.may_race(span, writes) or races.sightings(access, @queue.active, step.now).size == 0
  count = if @watch.may_race(span, writes) {
    @races.check(access, @queue.active, step.now)
  } else {
    0
  }

  @log =
    proof_only(@log + [if writes { Event.stores(span, step) } else { Event.loads(span, step) }])

  // Only an access that races can tell whether a finished copy's bytes have been moved yet, so the
  // others leave that for later.
  if count > 0 {
    @budget.spend(count * limits.work_per_race, count_reported(@races, @transfers))
    @land(step.now)
  }
}

// This is like a store, but a block may be too long for the watch, so it gets the exact check. All
// of it is written in the fill's first cycle, so a copy that finishes any later is unlucky.
// Returns its last cycle.
pub fn Memory.fill(edit self, block: Span, pattern: u32, step: Step) -> Cycle fails Fault {
  claim fails == (block.end > local_size)
  claim if fails { identical(self, old self) }
  claim if succeeds {
    @log == old @log + [Event.fills(block, step, pattern)]
      and result == step.now + @filling - old @filling
  }

  // The pattern is in every byte of the block.
  claim if succeeds { repeats(pattern, @local[block.start..block.end]) }

  // Any other byte is left alone, unless a get was on its way to it.
  claim every byte in 0..local_size {
    block.has(byte) or @local[byte] == (old @local)[byte] or is_incoming(byte, old @in_flight)
  }

  if block.end > local_size { fail :outside_local(block) }

  access = Access {
    instruction: step.instruction,
    action: :writes,
    place: :local,
    region: Region { span: block },
  }

  count = @races.check(access, @queue.active, step.now)
  stall = max(block.size().ceil_div(fill_bytes_per_cycle) - 1, 0)
  @filling = Cycle.of(@filling + stall) else queue.clock_overflowed()
  @log = proof_only(@log + [Event.fills(block, step, pattern)])
  @budget.spend(
    limits.fill_work(block) + count * limits.work_per_race,
    count_reported(@races, @transfers),
  )
  @land(step.now)
  repeat(pattern, edit @local[block.start..block.end])
  Cycle.of(step.now + stall) else queue.clock_overflowed()
}

// Whether these are a pattern's four bytes over and over, lowest first.
spec fn repeats(pattern: u32, bytes: [u8]) -> Bool {
  every at, byte in bytes { byte == (pattern >> (8 * (at % 4))) % 256 }
}

spec fn is_incoming(byte: Int, in_flight: [ActiveCopy]) -> Bool {
  any each in in_flight {
    each.transfer.request.direction is :get and each.transfer.request.local.has(byte)
  }
}

fn repeat(pattern: u32, edit block: [u8]) {
  claim repeats(pattern, block)

  words = block.size / 4
  for word in 0..words { block.store_le32(4 * word, pattern) }
  for at in 4 * words..block.size { block[at] = pattern.le_bytes()[at % 4] }
}

pub fn Memory.copy_later(edit self, request: Request, now: Cycle) fails Fault {
  proved require request.entry_count is none

  claim fails
    == (request.local.end > local_size
      or request.main.end > old @main.size
      or old @queue.active.size >= queue.max_active)
  claim if fails { @log == old @log } else { has_queued(@log, old @log, request, none, now) }

  if request.local.end > local_size { fail :outside_local(request.local) }
  if request.main.end > @main.size { fail :outside_main(request.main) }
  @enqueue(request, none, now)
}

// Reads a list from the local store, and queues the `empty` copy with the list's pieces added.
pub fn Memory.copy_list_later(edit self, empty: Request, list: Span, now: Cycle) fails Fault {
  proved require empty.local.end <= u32.max_value() and list.size() % lists.entry_size == 0

  spec start = old @log.size
  claim if list.end > local_size { fails and @log == old @log }

  // The pieces are those that the local store lists.
  claim if list.end <= local_size {
    @log.get(start) is some(:reads_list(span, step, pieces))
      and span == list
      and step == Step { instruction: empty.instruction, now }
      and lists.are_listed(pieces, @local[span.start..span.end])
      and fails
        == (empty.local.start + pieces.sum(piece => piece.end - piece.start) > local_size
          or pieces.any(piece => piece.end > @main.size)
          or old @queue.active.size >= queue.max_active)
      and if fails {
        @log == old @log + [@log[start]]
      } else {
        @log.last() is some(:queues(added))
          and @log == old @log + [@log[start]] + [Event.queues(added)]
          and added.transfer.queued == now
          and is_grown_from(added, empty, pieces)
      }
  }

  entries = @read_list(list, Step { instruction: empty.instruction, now })

  local = Span { ..empty.local, end: empty.local.start + entries.sum(piece => piece.size()) }
  if local.end > local_size { fail :outside_local(local) }
  if entries.find_where(piece => piece.end > @main.size) is some(entry) {
    fail :entry_outside_main(entry, entries[entry])
  }

  entry_count = u16(entries.size)
  pieces = Pieces.new(entries)
  request = Request { ..empty, local, main: pieces.bounds(), entry_count }
  @enqueue(request, Frozen.of(pieces), now)
}

spec fn is_grown_from(added: ActiveCopy, empty: Request, pieces: [Span]) -> Bool {
  request = added.transfer.request
  request.instruction == empty.instruction
    and request.direction == empty.direction
    and request.tag == empty.tag
    and request.is_fenced == empty.is_fenced
    and request.entry_count is some(count)
    and count == pieces.size
    and request.local.start == empty.local.start
    and request.local.end == empty.local.start + pieces.sum(piece => piece.end - piece.start)
    and added.main_spans() == pieces
    and spans.is_bounds(request.main, pieces)
}

// This is like a load, but a list may be too long for the watch, so it always gets the exact check.
fn Memory.read_list(edit self, span: Span, step: Step) -> List<Span> fails Fault {
  require span.size() % lists.entry_size == 0

  claim fails == (span.end > local_size)
  claim if fails {
    @log == old @log
  } else {
    @log == old @log + [Event.reads_list(span, step, result)]
  }

  claim if succeeds { lists.are_listed(result, @local[span.start..span.end]) }

  // These are steps toward a list copy's bounds in overshoot.stet, and `enqueue` has the rest. The
  // report only gains races in the local store, one at most for each active copy.
  claim events.work_in(@log) <= events.work_in(old @log) + overshoot.access_work
  claim @reported_count()
    <= (old self).reported_count()
      + @queue.active.count(each => @races.has(step.instruction, each, :local))

  if span.end > local_size { fail :outside_local(span) }

  @land(step.now)
  pieces = lists.decode(@local[span.start..span.end])
  access = Access {
    instruction: step.instruction,
    action: :reads,
    place: :local,
    region: Region { span },
  }

  count = @races.check(access, @queue.active, step.now)
  @log = proof_only(@log + [Event.reads_list(span, step, pieces)])
  @budget.spend(count * limits.work_per_race, count_reported(@races, @transfers))
  pieces
}

spec fn has_queued(
  log: [Event],
  before: [Event],
  request: Request,
  pieces: Frozen<Pieces>?,
  now: Int,
) -> Bool {
  log.last() is some(:queues(added))
    and added.transfer.request == request
    and added.transfer.queued == now
    and added.pieces == pieces
    and log == before + [Event.queues(added)]
}

inline fn Memory.enqueue(edit self, request: Request, pieces: Frozen<Pieces>?, now: Cycle)
    fails Fault {
  proved require fits(request.local, queue.main_spans_of(request, pieces), @main.size)
  proved require queue.main_spans_of(request, pieces).size <= 8192

  claim @local == old @local
  claim fails == (old @queue.active.size >= queue.max_active)
  claim if fails { @log == old @log } else { has_queued(@log, old @log, request, pieces, now) }

  // These are steps toward the bounds in overshoot.stet. A race in the local store is only new if
  // `read_list` hasn't just found it, so the two together add no more than a plain copy can.
  spec piece_count = queue.main_spans_of(request, pieces).size
  claim events.work_in(@log) <= events.work_in(old @log) + overshoot.copy_work(piece_count)
  claim @reported_count()
    <= (old self).reported_count()
      + overshoot.reported_outside_local
      + (old @queue.active).count(each => not (old @races).has(request.instruction, each, :local))

  proof overshoot.bounds_work(queue.main_spans_of(request, pieces))
  added = @queue.add(request, pieces, now)
  earlier = @queue.active[..@queue.active.size - 1]
  count = @races.check(races.access_by(added, :local), earlier, now)
    + @races.check(races.access_by(added, :main), earlier, now)

  @watch.add(request)
  if edit @transfers is some(transfers) { transfers.push(added.transfer) }
  @log = proof_only(@log + [Event.queues(added)])
  @budget.spend(
    limits.copy_work(added) + count * limits.work_per_race,
    count_reported(@races, @transfers),
  )
  place = @in_flight.partition_point(each => each.transfer.finish <= added.transfer.finish)
  @in_flight.insert(place, added)
}

// Returns the cycle at which the program may go on.
pub fn Memory.wait(edit self, tag: Tag, now: Cycle) -> Cycle {
  claim queue.is_first_clear(result, now, tag, old @queue.history)
  claim @log == old @log + [Event.waits(Wait { tag, from: now, until: result })]

  active_count = @queue.active.size
  resumed = @queue.wait(tag, now)

  // This can be slow, and max_work only bounds the waits that retire a copy.
  if @queue.active.size < active_count { @watch.forget(tag, @queue.active) }
  @log = proof_only(@log + [Event.waits(Wait { tag, from: now, until: resumed })])
  @land(resumed)
  resumed
}

pub fn Memory.halt(edit self, step: Step) {
  claim @log == old @log + [Event.halts(step)]

  access = Access {
    instruction: step.instruction,
    action: :halts,
    place: :local,
    region: Region { span: Span.everything() },
  }

  count = @races.check(access, @queue.active, step.now)
    + @races.check(Access { ..access, place: :main }, @queue.active, step.now)
  @budget.spend(count * limits.work_per_race, count_reported(@races, @transfers))
  @log = proof_only(@log + [Event.halts(step)])
}

// Moves the bytes of the copies that have finished. A copy reads and writes all of its bytes at its
// last moment, so that using either of its buffers too soon does visible harm.
fn Memory.land(edit self, now: Cycle) {
  claim every byte in 0..local_size {
    @local[byte] == (old @local)[byte] or is_incoming(byte, old @in_flight)
  }

  finished = @in_flight.partition_point(each => each.transfer.finish <= now)
  if finished == 0 { return }

  for each in @in_flight[..finished] {
    Request { direction, local, main, .. } = each.transfer.request
    if each.pieces is some(pieces) {
      move_pieces(direction, edit @local[local.start..local.end], edit @main, pieces.in_order)
    } else {
      move(direction, edit @local[local.start..local.end], edit @main[main.start..main.end])
    }
  }

  @in_flight.remove_range(0, finished)
}

fn move_pieces(direction: Direction, edit packed: [u8], edit main: [u8], pieces: [Span]) {
  proved require pieces.sum(piece => piece.end - piece.start) == packed.size
  proved require every piece in pieces { piece.end <= main.size }

  var at = 0
  for index, piece in pieces {
    invariant at == pieces[..index].sum(each => each.end - each.start)

    move(direction, edit packed[at..at + piece.size()], edit main[piece.start..piece.end])
    at += piece.size()
  }
}

inline fn move(direction: Direction, edit local: [u8], edit main: [u8]) {
  require local.size == main.size

  match direction {
    :get => local.copy_from(main)
    :put => main.copy_from(local)
  }
}

pub data Contents { local: List<u8>, main: List<u8>, races: List<Race>, transfers: List<Transfer> }

// A copy that hasn't finished by now is lost.
pub fn Memory.into_contents(take self, now: Cycle) -> Contents {
  claim races.is_summary(result.races, events.sightings_in(old @log))
  claim result.races.size + result.transfers.size == (old self).reported_count()
  claim result.transfers
    == if old @options.lists_transfers { events.copies_in(old @log) } else { [] }

  @land(now)
  Contents {
    local: take @local,
    main: take @main,
    races: @races.in_order(),
    transfers: take @transfers else [],
  }
}
