// What a run's rules mean, in terms of a log of all that it asked of its memories. Only proofs keep
// that log, and nothing here is built. Don't share code between these and the machine, or one slip
// would change both.

import ./hazards
import ./ledger { Step }
import ./lists { Region }
import ./queue { Cycle, ActiveCopy, Tag, Transfer }
import ./races { Access, Sighting }
import ./spans { Span }

// A wait's instruction ran at `from`, and held the program up until `until`.
pub data Wait { tag: Tag, from: Cycle, until: Cycle }

pub type Event =
  | loads(Span, Step)
  | reads_list(Span, Step, List<Span>)  // With the pieces that it found there.
  | stores(Span, Step)
  | fills(Span, Step, u32)  // With its pattern.
  | queues(ActiveCopy)
  | waits(Wait)
  | halts(Step)

pub spec fn copies_in(log: [Event]) -> [Transfer] {
  last = log.last() else return []
  before = copies_in(log[..log.size - 1])
  if last is :queues(added) { before + [added.transfer] } else { before }
}

pub spec fn waiting_in(log: [Event]) -> Int {
  log.sum(event => if event is :waits(wait) { wait.until - wait.from } else { 0 })
}

// A fill takes a cycle for each 16 bytes, rounded up, or one if it's empty. These are the cycles
// that fills took after their first.
pub spec fn filling_in(log: [Event]) -> Int {
  log.sum(event => {
    if event is :fills(span, _, _) { max((span.end - span.start + 15) / 16, 1) - 1 } else { 0 }
  })
}

// The time that was taken besides one cycle for each instruction.
pub spec fn stall_in(log: [Event]) -> Int { waiting_in(log) + filling_in(log) }

// What counts toward max_work.
pub spec fn work_in(log: [Event]) -> Int {
  log.sum(event => if event is :queues(added) { work_of(added) } else { 0 })
    + log.sum(event => if event is :fills(span, _, _) { (span.end - span.start) / 16 } else { 0 })
    + 64 * sightings_in(log).size
}

// Each piece counts as a plain copy of its size does, and an empty list counts 64.
pub spec fn work_of(added: ActiveCopy) -> Int {
  pieces = added.main_spans()
  if pieces.size == 0 { 64 } else { pieces.sum(piece => 64 + (piece.end - piece.start) / 16) }
}

// A copy is active from when it's queued until a wait for its tag.
pub spec fn active_after(log: [Event]) -> [ActiveCopy] {
  last = log.last() else return []
  before = active_after(log[..log.size - 1])
  match last {
    :queues(added) => before + [added]
    :waits(wait) => before.filter(each => each.transfer.request.tag != wait.tag)
    :loads(_, _) | :reads_list(_, _, _) | :stores(_, _) | :fills(_, _, _) | :halts(_) => before
  }
}

// Every time that an event raced with a copy that was active then.
pub spec fn sightings_in(log: [Event]) -> [Sighting] {
  last = log.last() else return []
  before = log[..log.size - 1]
  sightings_in(before) + last.sightings(active_after(before))
}

pub spec fn Event.sightings(self, active: [ActiveCopy]) -> [Sighting] {
  claim hazards.are_seen(self, active, :local, result)
  claim hazards.are_seen(self, active, :main, result)
  claim hazards.account_for(self, active, result)

  match self {
    :loads(span, Step { instruction, now }) | :reads_list(span, Step { instruction, now }, _) =>
      races.sightings(
        Access { instruction, action: :reads, place: :local, region: Region { span } },
        active,
        now,
      )
    :stores(span, Step { instruction, now }) | :fills(span, Step { instruction, now }, _) =>
      races.sightings(
        Access { instruction, action: :writes, place: :local, region: Region { span } },
        active,
        now,
      )
    :queues(ActiveCopy { transfer: Transfer { request, queued, .. }, pieces }) => {
      is_get = request.direction is :get
      local = Access {
        instruction: request.instruction,
        action: if is_get { :writes } else { :reads },
        place: :local,
        region: Region { span: request.local },
        fence: if request.is_fenced { request.tag } else { none },
      }

      main = Access {
        ..local,
        action: if is_get { :reads } else { :writes },
        place: :main,
        region: Region { span: request.main, pieces: pieces?.value },
      }

      races.sightings(local, active, queued) + races.sightings(main, active, queued)
    }
    :waits(_) => []
    :halts(Step { instruction, now }) => {
      local = Access {
        instruction,
        action: :halts,
        place: :local,
        region: Region { span: Span { start: 0, end: (1 << 46) - 1 } },
      }

      races.sightings(local, active, now)
        + races.sightings(Access { ..local, place: :main }, active, now)
    }
  }
}

// Whether each copy and each wait took just as long as it should, given the copies before it.
pub spec fn is_on_time(log: [Event], seed: u64) -> Bool {
  last = log.last() else return true
  before = log[..log.size - 1]
  is_on_time(before, seed) and match last {
    :queues(added) => added.is_on_time(copies_in(before), seed)
    :waits(wait) => queue.is_first_clear(wait.until, wait.from, wait.tag, copies_in(before))
    :loads(_, _) | :reads_list(_, _, _) | :stores(_, _) | :fills(_, _, _) | :halts(_) => true
  }
}
