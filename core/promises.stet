// The spec's three promises, in the programmer's terms. They don't use the list of active copies or
// the rule for what a race is, so a mistake in those definitions would show up here. The races
// that these leave out are restated in hazards.stet.

import ./events { Event, active_after, copies_in, is_on_time, sightings_in }
import ./queue { ActiveCopy, Request }
import ./races { Place, Race }
import ./spans

// A fenced copy never starts before earlier copies with its tag have finished.
pub spec fn fences_hold(log: [Event]) -> Bool {
  every at, event in log {
    if event is :queues(ActiveCopy { transfer: later, .. }) and later.request.is_fenced {
      have_finished(log[..at], later.request.tag, later.start)
    }
  }
}

// A wait lasts until its tag's copies have finished. If it lasts at all, it ends as one of them
// does.
pub spec fn waits_are_exact(log: [Event]) -> Bool {
  every at, event in log {
    if event is :waits(wait) {
      have_finished(log[..at], wait.tag, wait.until)
        and (wait.until == wait.from or any earlier in log[..at] {
          earlier is :queues(ActiveCopy { transfer, .. })
            and transfer.request.tag == wait.tag
            and transfer.finish == wait.until
        })
    }
  }
}

spec fn have_finished(log: [Event], tag: Int, cycle: Int) -> Bool {
  every event in log {
    if event is :queues(ActiveCopy { transfer, .. }) and transfer.request.tag == tag {
      transfer.finish <= cycle
    }
  }
}

// Touching bytes that a get writes, with no wait for its tag in between, is always reported.
pub spec fn early_touches_are_reported(log: [Event], reported: [Race]) -> Bool {
  every at, event in log {
    every queued_at, past in log[..at] {
      if event is (:loads(span, step)
            | :reads_list(span, step, _)
            | :stores(span, step)
            | :fills(span, step, _))
          and past is :queues(ActiveCopy { transfer, .. })
          and transfer.request.direction is :get
          and span.overlaps(transfer.request.local)
          and has_no_wait(log[..at], queued_at, transfer.request.tag) {
        has_race(reported, step.instruction, transfer.request, :local)
      }
    }
  }
}

// Queueing a copy that has a piece on an earlier copy's piece is always reported, if either is a
// put and there's no wait or fence between them.
pub spec fn collisions_are_reported(log: [Event], reported: [Race]) -> Bool {
  every at, event in log {
    every queued_at, past in log[..at] {
      if event is :queues(later)
          and past is :queues(earlier)
          and collides(later, earlier)
          and has_no_wait(log[..at], queued_at, earlier.transfer.request.tag) {
        has_race(reported, later.transfer.request.instruction, earlier.transfer.request, :main)
      }
    }
  }
}

spec fn collides(later: ActiveCopy, earlier: ActiveCopy) -> Bool {
  (second, first) = (later.transfer.request, earlier.transfer.request)
  (first.direction is :put or second.direction is :put)
    and not (second.is_fenced and second.tag == first.tag)
    and spans.meet(later.main_spans(), earlier.main_spans())
}

spec fn has_race(reported: [Race], instruction: Size, earlier: Request, place: Place) -> Bool {
  any race in reported {
    race.instruction == instruction
      and race.transfer.request.instruction == earlier.instruction
      and race.place == place
  }
}

// A load, the reading of a list, a store, a fill or a halt that came before its copy had finished
// is never put down to luck.
pub spec fn harm_is_never_lucky(log: [Event], reported: [Race]) -> Bool {
  every at, event in log {
    every queued_at, past in log[..at] {
      if event is (:loads(_, step)
            | :reads_list(_, step, _)
            | :stores(_, step)
            | :fills(_, step, _)
            | :halts(step))
          and past is :queues(earlier)
          and step.now < earlier.transfer.finish
          and is_harmed_by(event, earlier)
          and has_no_wait(log[..at], queued_at, earlier.transfer.request.tag) {
        has_unlucky(reported, step.instruction, earlier.transfer.request)
      }
    }
  }
}

spec fn has_unlucky(reported: [Race], instruction: Size, request: Request) -> Bool {
  any race in reported {
    race.instruction == instruction
      and race.transfer.request.instruction == request.instruction
      and not race.was_lucky()
  }
}

// While a copy is unfinished, a load may get old bytes, a store or a fill may be lost or sent too
// soon, and a halt loses the copy.
spec fn is_harmed_by(event: Event, earlier: ActiveCopy) -> Bool {
  request = earlier.transfer.request
  match event {
    :loads(span, _) | :reads_list(span, _, _) =>
      request.direction is :get and span.overlaps(request.local)
    :stores(span, _) | :fills(span, _, _) => span.overlaps(request.local)
    :halts(_) => match request.direction {
      :get => request.local.size() > 0
      :put => earlier.main_spans().any(span => span.size() > 0)
    }
    :queues(_) | :waits(_) => false
  }
}

spec fn has_no_wait(log: [Event], from: Int, tag: Int) -> Bool {
  every at, event in log {
    if at > from and event is :waits(wait) { wait.tag != tag }
  }
}

pub proof fn keeps_timing(log: [Event], seed: u64) {
  require is_on_time(log, seed)

  claim fences_hold(log) and waits_are_exact(log)

  if log.size > 0 {
    keeps_timing(log[..log.size - 1], seed)
    copies_are_logged(log[..log.size - 1])
  }
}

proof fn copies_are_logged(log: [Event]) {
  claim every event in log {
    if event is :queues(ActiveCopy { transfer, .. }) { copies_in(log).has(transfer) }
  }

  claim every transfer in copies_in(log) {
    any event in log { event is :queues(earlier) and earlier.transfer == transfer }
  }

  if log.size > 0 { copies_are_logged(log[..log.size - 1]) }
}

pub proof fn reports_early_touches(log: [Event], reported: [Race]) {
  require races.reports_all(reported, sightings_in(log))

  claim early_touches_are_reported(log, reported)

  if log.last() is some(event) {
    before = log[..log.size - 1]
    reports_early_touches(before, reported)
    stays_active(before)

    // A get that hasn't been waited for is still active, so the last event is checked against it.
    sees_touches(event, active_after(before), reported)
  }
}

proof fn sees_touches(event: Event, active: [ActiveCopy], reported: [Race]) {
  require races.reports_all(reported, event.sightings(active))

  claim every earlier in active {
    if event is (:loads(span, step)
          | :reads_list(span, step, _)
          | :stores(span, step)
          | :fills(span, step, _))
        and earlier.transfer.request.direction is :get
        and span.overlaps(earlier.transfer.request.local) {
      has_race(reported, step.instruction, earlier.transfer.request, :local)
    }
  }
}

pub proof fn reports_collisions(log: [Event], reported: [Race]) {
  require races.reports_all(reported, sightings_in(log))

  claim collisions_are_reported(log, reported)

  if log.last() is some(event) {
    before = log[..log.size - 1]
    reports_collisions(before, reported)
    stays_active(before)
    if event is :queues(later) { sees_collisions(later, active_after(before), reported) }
  }
}

proof fn sees_collisions(later: ActiveCopy, active: [ActiveCopy], reported: [Race]) {
  require races.reports_all(reported, Event.queues(later).sightings(active))

  claim every earlier in active {
    if collides(later, earlier) {
      has_race(reported, later.transfer.request.instruction, earlier.transfer.request, :main)
    }
  }
}

pub proof fn excuses_no_harm(log: [Event], reported: [Race]) {
  require races.reports_all(reported, sightings_in(log))

  claim harm_is_never_lucky(log, reported)

  if log.last() is some(event) {
    before = log[..log.size - 1]
    excuses_no_harm(before, reported)
    stays_active(before)
    sees_harm(event, active_after(before), reported)
  }
}

proof fn sees_harm(event: Event, active: [ActiveCopy], reported: [Race]) {
  require races.reports_all(reported, event.sightings(active))

  claim every earlier in active {
    if event is (:loads(_, step)
          | :reads_list(_, step, _)
          | :stores(_, step)
          | :fills(_, step, _)
          | :halts(step))
        and step.now < earlier.transfer.finish
        and is_harmed_by(event, earlier) {
      has_unlucky(reported, step.instruction, earlier.transfer.request)
    }
  }
}

proof fn stays_active(log: [Event]) {
  claim every at, event in log {
    if event is :queues(earlier) and has_no_wait(log, at, earlier.transfer.request.tag) {
      active_after(log).has(earlier)
    }
  }

  if log.size > 0 { stays_active(log[..log.size - 1]) }
}
