// A second statement of what races, one kind of event at a time. Memory's races are exactly the
// sightings in its log, and those rest on `races.is_race`. This doesn't use that rule, so a mistake
// in it would show up here, even if the machine made the same one. Nothing here is built.
//
// It goes further than promises.stet, which leaves out some races, and never says what isn't one.

import ./events { Event }
import ./queue { ActiveCopy, Request }
import ./races { Place, Sighting }
import ./spans

// Whether each of the event's hazards in this memory was seen.
pub spec fn are_seen(event: Event, active: [ActiveCopy], place: Place, seen: [Sighting]) -> Bool {
  every earlier in active {
    if is_hazard(event, earlier, place) {
      any sighting in seen {
        sighting.earlier == earlier and sighting.access.place == place
      }
    }
  }
}

// Whether nothing but the event's hazards was seen.
pub spec fn account_for(event: Event, active: [ActiveCopy], seen: [Sighting]) -> Bool {
  every sighting in seen {
    active.has(sighting.earlier)
      and is_hazard(event, sighting.earlier, sighting.access.place)
      and is_by(event, sighting.access.instruction)
  }
}

// The time never comes into it.
spec fn is_hazard(event: Event, earlier: ActiveCopy, place: Place) -> Bool {
  request = earlier.transfer.request
  match event {
    :loads(span, _) | :reads_list(span, _, _) =>
      place is :local and request.direction is :get and request.local.overlaps(span)
    :stores(span, _) | :fills(span, _, _) => place is :local and request.local.overlaps(span)
    :queues(later) => match place {
      :local => clash_locally(later.transfer.request, request)
      :main => clash_in_main(later, earlier)
    }
    :waits(_) => false
    :halts(_) => match place {
      :local => request.direction is :get and request.local.size() > 0
      :main => request.direction is :put and earlier.main_spans().any(span => span.size() > 0)
    }
  }
}

spec fn clash_locally(later: Request, earlier: Request) -> Bool {
  has_writer = later.direction is :get or earlier.direction is :get
  has_writer and later.local.overlaps(earlier.local) and not is_ordered(later, earlier)
}

spec fn clash_in_main(later: ActiveCopy, earlier: ActiveCopy) -> Bool {
  (second, first) = (later.transfer.request, earlier.transfer.request)
  (second.direction is :put or first.direction is :put)
    and spans.meet(later.main_spans(), earlier.main_spans())
    and not is_ordered(second, first)
}

spec fn is_ordered(later: Request, earlier: Request) -> Bool {
  later.is_fenced and later.tag == earlier.tag
}

spec fn is_by(event: Event, instruction: Int) -> Bool {
  match event {
    :loads(_, step) | :reads_list(_, step, _) | :stores(_, step) | :fills(_, step, _) =>
      step.instruction == instruction
    :queues(later) => later.transfer.request.instruction == instruction
    :waits(_) => false
    :halts(step) => step.instruction == instruction
  }
}
