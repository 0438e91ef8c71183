// The local store and main memory. Their fields are private, so that an instruction can only reach
// a byte through a method that checks the access.

import ./faults { Fault }
import ./queue { Queue, Request, Tag, Transfer }
import ./spans { Span }

pub const local_size = 1 << 16

pub type Memory {
  local: List<u8>,
  main: List<u8>,
  queue: Queue,
  in_flight: List<Transfer>,  // The copies whose bytes haven't been moved, earliest finish first.
} where local.size == local_size

pub fn Memory.new(take main: List<u8>, seed: u64) -> Memory {
  Memory { local: List.filled(local_size, u8(0)), main, queue: Queue.new(seed), in_flight: [] }
}

pub inline fn Memory.load<n>(edit self, address: u32, now: Int) -> [u8; n] fails Fault {
  span = Span.at(address, u32(n))
  if span.end > local_size { fail :outside_local(span) }

  @land(now)
  var bytes = [u8(0); n]
  bytes.copy_from(@local[span.start..span.end])
  bytes
}

pub inline fn Memory.store<n>(edit self, address: u32, bytes: [u8; n], now: Int) fails Fault {
  span = Span.at(address, u32(n))
  if span.end > local_size { fail :outside_local(span) }

  @land(now)
  @local[span.start..span.end].copy_from(bytes)
}

pub fn Memory.copy_later(edit self, request: Request, now: Int) -> Transfer fails Fault {
  if request.local.end > local_size { fail :outside_local(request.local) }
  if request.main.end > @main.size { fail :outside_main(request.main) }

  transfer = @queue.add(request, now)
  @in_flight.insert(@in_flight.partition_point(each => each.finish <= transfer.finish), transfer)
  transfer
}

// Returns the cycle at which the program may go on.
pub fn Memory.wait(edit self, tag: Tag, now: Int) -> Int {
  resumed = @queue.wait(tag, now)
  @land(resumed)
  resumed
}

// Moves the bytes of the copies that have finished. A copy reads and writes all of its bytes at its
// last moment, so that using either of its buffers too soon does visible harm.
fn Memory.land(edit self, now: Int) {
  finished = @in_flight.partition_point(transfer => transfer.finish <= now)
  for transfer in @in_flight[..finished] {
    Request { direction, local, main, .. } = transfer.request
    match direction {
      :get => @local[local.start..local.end].copy_from(@main[main.start..main.end])
      :put => @main[main.start..main.end].copy_from(@local[local.start..local.end])
    }
  }

  @in_flight.remove_range(0, finished)
}

pub data Contents { local: List<u8>, main: List<u8> }

// A copy that hasn't finished by now is lost.
pub fn Memory.into_contents(take self, now: Int) -> Contents {
  @land(now)
  Memory { local, main, .. } = take self
  Contents { local, main }
}
