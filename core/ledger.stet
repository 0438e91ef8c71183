// The record of a run: its races, its transfers, what's left of its budget and, for the proofs, its
// log. They all change together, in `record`.

import ./events { Event }
import ./limits { Budget, Options }
import ./lists { Region }
import ./queue { ActiveCopy, Cycle, Transfer }
import ./races { Access, Action, Race, Races }
import ./spans { Span }

// Which instruction is running, and at which cycle.
pub data Step { instruction: Size, now: Cycle }

// An event, in the terms that the ledger needs to check it and charge for it.
pub data Usage {
  event: ProofOnly<Event>,
  now: Cycle,
  local: Access,
  main: Access? = none,
  work: Size = 0,  // Besides that of its races.
  transfer: read Transfer? = none,
}

// An event that only uses the local store, such as a load.
pub inline fn Usage.of_local(
  event: ProofOnly<Event>,
  action: Action,
  span: Span,
  step: Step,
) -> Usage {
  local = Access { instruction: step.instruction, action, place: :local, region: Region { span } }
  Usage { event, now: step.now, local }
}

pub inline fn Usage.of_fill(block: Span, pattern: u32, step: Step) -> Usage {
  usage = Usage.of_local(proof_only(Event.fills(block, step, pattern)), :writes, block, step)
  Usage { ..usage, work: limits.fill_work(block) }
}

pub inline fn Usage.of_copy(added: ActiveCopy) -> Usage {
  proved require added.main_spans().size <= lists.max_entries

  Usage {
    event: proof_only(Event.queues(added)),
    now: added.transfer.queued,
    local: races.access_by(added, :local),
    main: races.access_by(added, :main),
    work: limits.copy_work(added),
    transfer: added.transfer,
  }
}

pub fn Usage.of_halt(step: Step) -> Usage {
  usage = Usage.of_local(proof_only(Event.halts(step)), :halts, Span.everything(), step)
  Usage { ..usage, main: Access { ..usage.local, place: :main } }
}

// Whether the other fields say just what the event does.
pub spec fn Usage.is_faithful(self, active: [ActiveCopy]) -> Bool {
  in_main = if @main is some(access) { races.sightings(access, active, @now) } else { [] }
  @event.sightings(active) == races.sightings(@local, active, @now) + in_main and match @event {
    :queues(added) => @work == events.work_of(added) and @transfer == added.transfer
    :fills(span, _, _) => @work == (span.end - span.start) / 16 and @transfer is none
    :loads(_, _) | :reads_list(_, _, _) | :stores(_, _) | :waits(_) | :halts(_) =>
      @work == 0 and @transfer is none
  }
}

pub type Ledger {
  pub readonly races: Races,
  transfers: List<Transfer>?,  // Every copy that has been queued, if the options asked.
  pub readonly budget: Budget,
  pub readonly options: ProofOnly<Options>,
  pub readonly log: ProofOnly<List<Event>> = proof_only([]),
}
  // The races and the transfers are exactly those in the log, and the budget follows the options.
  claim @races.seen == events.sightings_in(@log)
  claim if @transfers is some(transfers) { transfers == events.copies_in(@log) }
  claim (@transfers is not none) == @options.lists_transfers
  claim @budget.reflects(@options, events.work_in(@log), @reported_count())

// What counts toward max_listed.
pub spec fn Ledger.reported_count(self) -> Int {
  @races.found.size + if @options.lists_transfers { events.copies_in(@log).size } else { 0 }
}

pub fn Ledger.new(options: Options) -> Ledger {
  Ledger {
    races: Races.new(),
    transfers: if options.lists_transfers { List<Transfer>() } else { none },
    budget: Budget.new(options),
    options: proof_only(options),
  }
}

// Checks an event for races with the copies that were active before it, logs it, and spends its
// work from the budget. Returns how many races it had.
pub inline fn Ledger.record(edit self, usage: Usage, active: [ActiveCopy]) -> Size {
  proved require active == events.active_after(@log) and usage.is_faithful(active)

  claim @log == old @log + [usage.event] and @options == old @options

  var count = @races.check(usage.local, active, usage.now)
  if usage.main is some(access) { count += @races.check(access, active, usage.now) }
  if usage.transfer is some(transfer) and edit @transfers is some(transfers) {
    transfers.push(transfer)
  }

  @log = proof_only(@log + [usage.event])

  // Whatever adds to the report also costs work.
  work = usage.work + count * limits.work_per_race
  if work > 0 {
    @budget.spend(work, @races.found.size + (@transfers?.size else 0))
  }

  count
}

// Logs an event that's known to have no races and to cost nothing.
pub inline fn Ledger.record_harmless(edit self, event: ProofOnly<Event>) {
  proved require event is :loads(_, _) | :stores(_, _) | :waits(_)
  proved require event.sightings(events.active_after(@log)).size == 0

  @log = proof_only(@log + [event])
}

// Completes the last event, which is the reading of a list, with the pieces that it found.
pub inline fn Ledger.note_pieces(edit self, pieces: List<Span>) {
  proved require @log.size > 0

  @log = proof_only(@log[..@log.size - 1] + [with_pieces(@log[@log.size - 1], pieces)])
}

spec fn with_pieces(event: Event, pieces: List<Span>) -> Event {
  if event is :reads_list(span, step, _) { :reads_list(span, step, pieces) } else { event }
}

pub fn Ledger.into_findings(take self) -> (List<Race>, List<Transfer>) {
  (@races.in_order(), take @transfers else [])
}
