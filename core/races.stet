// Decides whether an access races with a copy, and keeps the races that a run has found.
//
// The decision never looks at the clock, so lucky timing can't hide a race.

import ./lists { Region }
import ./queue { ActiveCopy, Request, Tag, Transfer }
import ./spans { Span }

pub type Place = local | main

// A halt hands both memories to the caller, so it counts as reading every byte.
pub type Action = reads | writes | halts

// `fence` is the tag whose earlier copies are sure to have finished first, if it's a fenced copy.
pub data Access {
  instruction: Size,
  action: Action,
  place: Place,
  region: Region,
  fence: Tag? = none,
}

spec fn Access.spans(self) -> [Span] { @region.spans() }

// An instruction used bytes that a copy hadn't been seen to finish with. A race in a loop is
// reported once, with the bytes, the copy and the cycle of the first time that it happened.
pub data Race {
  instruction: Size,
  action: Action,
  place: Place,
  bytes: Span,  // The lowest unbroken run of those that the instruction and the copy both use.
  transfer: Transfer,
  cycle: Int,
  times: Int,          // An instruction that races with several copies counts once for each.
  unlucky_times: Int,  // How many of those times the copy hadn't finished.
}

// Whether the copy happened to have finished every time, so that the race did no harm.
pub fn Race.was_lucky(self) -> Bool { @unlucky_times == 0 }

// Returns what a copy does to one of the two memories.
pub inline fn action_of(request: Request, place: Place) -> Action {
  if (place is :local) == (request.direction is :get) { :writes } else { :reads }
}

pub inline fn access_by(later: ActiveCopy, place: Place) -> Access {
  request = later.transfer.request
  Access {
    instruction: request.instruction,
    action: action_of(request, place),
    place,
    region: if place is :local { later.local() } else { later.main() },
    fence: if request.is_fenced { request.tag } else { none },
  }
}

// The rule, for the claims. A get writes the local store and reads main memory, and a put does the
// opposite. Two reads never race.
pub spec fn is_race(access: Access, earlier: ActiveCopy) -> Bool {
  request = earlier.transfer.request
  writes = access.action is :writes
  access.fence != request.tag and match (request.direction, access.place) {
    (:get, :local) => spans.meet(access.spans(), [request.local])
    (:get, :main) => writes and spans.meet(access.spans(), earlier.main_spans())
    (:put, :local) => writes and spans.meet(access.spans(), [request.local])
    (:put, :main) => spans.meet(access.spans(), earlier.main_spans())
  }
}

// Whether these are the lowest unbroken run of bytes that an access and a copy both use.
spec fn are_shared(bytes: Span, access: Access, earlier: ActiveCopy) -> Bool {
  other = if access.place is :local {
    [earlier.transfer.request.local]
  } else {
    earlier.main_spans()
  }

  spans.is_lowest_shared(bytes, access.spans(), other)
}

// Returns the bytes on which an access races with an active copy, if there are any.
inline fn contested(access: Access, earlier: ActiveCopy) -> Span? {
  claim (result is not none) == is_race(access, earlier)
  claim if result is some(bytes) { are_shared(bytes, access, earlier) }

  request = earlier.transfer.request
  if access.action is not :writes and action_of(request, access.place) is not :writes {
    return none
  }

  if access.fence == request.tag { return none }
  match access.place {
    :local => access.region.first_shared_with(earlier.local())
    :main => access.region.first_shared_with(earlier.main())
  }
}

// The positions of the racing instruction and of the one that queued the copy, and where they met.
pub data Clash { instruction: Size, queued_by: Size, place: Place }

// One time that an access raced with a copy. Only proofs keep these.
pub data Sighting { access: Access, earlier: ActiveCopy, cycle: Int }

pub spec fn sightings(access: Access, active: [ActiveCopy], cycle: Int) -> [Sighting] {
  active
    .filter(earlier => is_race(access, earlier))
    .map(earlier => Sighting { access, earlier, cycle })
}

spec fn Sighting.clash(self) -> Clash {
  Clash {
    instruction: @access.instruction,
    queued_by: @earlier.transfer.request.instruction,
    place: @access.place,
  }
}

// A copy's bytes are in place for an instruction that runs at the very cycle when it finishes.
spec fn Sighting.is_unlucky(self) -> Bool { @cycle < @earlier.transfer.finish }

// Whether a race has the details of the first sighting of its clash, and the right counts.
spec fn Race.sums_up(self, clash: Clash, seen: [Sighting]) -> Bool {
  unlucky = seen.count(each => each.clash() == clash and each.is_unlucky())
  @times == seen.count(each => each.clash() == clash)
    and @unlucky_times == unlucky
    and @was_lucky() == (unlucky == 0)
    and seen.find_where(each => each.clash() == clash) is some(at)
    and @describes(seen[at])
}

spec fn Race.describes(self, sighting: Sighting) -> Bool {
  Sighting { access, earlier, cycle } = sighting
  @instruction == access.instruction
    and @action == access.action
    and @place == access.place
    and @transfer == earlier.transfer
    and @cycle == cycle
    and are_shared(@bytes, access, earlier)
}

// Whether every sighting has its race in the report, and not as a lucky one unless it was.
pub spec fn reports_all(reported: [Race], seen: [Sighting]) -> Bool {
  every sighting in seen {
    any race in reported {
      race.clash() == sighting.clash() and not (sighting.is_unlucky() and race.was_lucky())
    }
  }
}

// Whether a report has every race that was seen, once each and with the right details, and no
// others.
pub spec fn is_summary(reported: [Race], seen: [Sighting]) -> Bool {
  reports_all(reported, seen)
    and (every race in reported { race.sums_up(race.clash(), seen) })
    and every at, race in reported {
      every other in reported[..at] { other.clash() != race.clash() }
    }
}

pub type Races {
  pub readonly found: Map<Clash, Race> = Map(),
  pub readonly seen: ProofOnly<List<Sighting>> = proof_only([]),
}
  claim every clash, race in @found { clash == race.clash() }
  claim every sighting in @seen { @found.has(sighting.clash()) }
  claim every clash, race in @found { race.sums_up(clash, @seen) }

internal fn Race.clash(self) -> Clash {
  Clash { instruction: @instruction, queued_by: @transfer.request.instruction, place: @place }
}

// The claims that use these two are only steps of a proof. They show that a pair of instructions
// adds its race just once, which bounds how much one instruction can add to the report.
pub spec fn Races.has(self, instruction: Size, earlier: ActiveCopy, place: Place) -> Bool {
  @found.has(Clash { instruction, queued_by: earlier.transfer.request.instruction, place })
}

pub spec fn Races.includes(self, before: Races) -> Bool {
  every clash, _ in before.found { @found.has(clash) }
}

pub fn Races.new() -> Races {
  claim result.seen.size == 0

  Races {}
}

inline fn Races.record(edit self, access: Access, earlier: ActiveCopy, bytes: Span, cycle: Int) {
  proved require are_shared(bytes, access, earlier)
  claim @seen == old @seen + [Sighting { access, earlier, cycle }]
  claim @found.size
    == old @found.size + Int(not (old self).has(access.instruction, earlier, access.place))
  claim @includes(old self) and @has(access.instruction, earlier, access.place)

  Access { instruction, action, place, .. } = access
  transfer = earlier.transfer
  first = Race { instruction, action, place, bytes, transfer, cycle, times: 0, unlucky_times: 0 }
  edit race = @found.get_or_insert(first.clash(), first)
  race.times = race.times.checked_add(1) else count_overflowed()
  if cycle < transfer.finish { race.unlucky_times += 1 }
  @seen = proof_only(@seen + [Sighting { access, earlier, cycle }])
}

pub fn count_overflowed() -> never { panic("max_steps keeps a race's count in range") }

// Records the access's race with each of the active copies, and returns how many it had.
pub inline fn Races.check(edit self, access: Access, active: [ActiveCopy], now: Int) -> Size {
  claim result == active.count(each => is_race(access, each))
  claim @seen == old @seen + sightings(access, active, now)
  claim old @found.size <= @found.size <= old @found.size + result
  claim @found.size
    <= old @found.size
      + active.count(each => not (old self).has(access.instruction, each, access.place))
  claim if result > 0 { @includes(old self) } else { identical(self, old self) }
  claim every earlier in active {
    if is_race(access, earlier) { @has(access.instruction, earlier, access.place) }
  }

  var count = 0
  for earlier in active {
    bytes = contested(access, earlier) else continue
    @record(access, earlier, bytes, now)
    count += 1
  }

  count
}

// Returns the races in the order they were first seen.
pub fn Races.in_order(self) -> List<Race> {
  claim every clash, _ in @found {
    any race in result { race.clash() == clash }
  }

  claim result.size == @found.size
  claim is_summary(result, @seen)

  @found.values()
}
