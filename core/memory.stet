// The local store and main memory. Their fields are private, so that an instruction can only reach
// a byte through a method that checks the access.

import ./faults { Fault }
import ./spans { Span }

pub const local_size = 1 << 16

pub type Memory { local: List<u8>, main: List<u8> } where local.size == local_size

pub fn Memory.new(take main: List<u8>) -> Memory {
  Memory { local: List.filled(local_size, u8(0)), main }
}

pub inline fn Memory.load<n>(edit self, address: u32) -> [u8; n] fails Fault {
  span = Span.at(address, u32(n))
  if span.end > local_size { fail :outside_local(span) }

  var bytes = [u8(0); n]
  bytes.copy_from(@local[span.start..span.end])
  bytes
}

pub inline fn Memory.store<n>(edit self, address: u32, bytes: [u8; n]) fails Fault {
  span = Span.at(address, u32(n))
  if span.end > local_size { fail :outside_local(span) }

  @local[span.start..span.end].copy_from(bytes)
}

pub data Contents { local: List<u8>, main: List<u8> }

pub fn Memory.into_contents(take self) -> Contents {
  Memory { local, main } = take self
  Contents { local, main }
}
