// The bytes of both memories, and the copies that have yet to move theirs.
//
// To a program, all of a copy's bytes move at the cycle when it finishes, so that using either of
// its buffers too soon does visible harm. Here they move late, at the next `land`, since looking
// for finished copies would slow every instruction down. Copies still land in the order they
// finished, so only an access to their bytes, or the report, could tell the difference. Those have
// to call `land` first.

import ./fills
import ./queue { ActiveCopy, Cycle, Direction, Request }
import ./spans { Span, local_size }

pub type Storage {
  pub readonly local: List<u8>,
  pub readonly main: List<u8>,
  pub readonly in_flight: List<ActiveCopy>,  // They haven't landed, though they may have finished.
} where local.size == local_size
  claim @main.size <= u32.max_value()
  claim every flying in @in_flight {
    fits(flying.transfer.request.local, flying.main_spans(), @main.size)
  }

  // The earliest to finish comes first.
  claim every later in 0..@in_flight.size {
    every earlier in 0..later {
      @in_flight[earlier].transfer.finish <= @in_flight[later].transfer.finish
    }
  }

// Whether a copy is inside both memories, and has as many bytes in one as in the other.
pub spec fn fits(local: Span, main: [Span], main_size: Int) -> Bool {
  local.end <= local_size
    and main.sum(span => span.end - span.start) == local.end - local.start
    and every span in main { span.end <= main_size }
}

// Whether a get has yet to deliver this byte of the local store.
pub spec fn Storage.is_incoming(self, byte: Int) -> Bool {
  any flying in @in_flight {
    flying.transfer.request.direction is :get and flying.transfer.request.local.has(byte)
  }
}

pub fn Storage.new(take main: List<u8>) -> Storage {
  require main.size <= u32.max_value()

  Storage { local: List.filled(local_size, u8(0)), main, in_flight: [] }
}

pub inline fn Storage.write(edit self, span: Span, bytes: [u8]) {
  require span.end <= local_size, span.size() == bytes.size

  @local[span.start..span.end].copy_from(bytes)
}

pub inline fn Storage.fill(edit self, block: Span, pattern: u32) {
  require block.end <= local_size

  fills.repeat(pattern, edit @local[block.start..block.end])
}

// Of the copies that finish in one cycle, the last to be added is the last to land.
pub inline fn Storage.add(edit self, added: ActiveCopy) {
  proved require fits(added.transfer.request.local, added.main_spans(), @main.size)

  place = @in_flight.partition_point(each => each.transfer.finish <= added.transfer.finish)

  // Copying it whole, and not field by field, makes a loop of small copies a tenth slower.
  @in_flight.insert(place, ActiveCopy { ..added })
}

// Moves the bytes of the copies that have finished.
pub inline fn Storage.land(edit self, now: Cycle) {
  claim every flying in @in_flight { flying.transfer.finish > now }
  claim every flying in @in_flight { (old @in_flight).has(flying) }
  claim every byte in 0..local_size {
    @local[byte] == (old @local)[byte] or (old self).is_incoming(byte)
  }

  if @in_flight.first() is some(next) and next.transfer.finish <= now { @move_finished(now) }
}

fn Storage.move_finished(edit self, now: Cycle) {
  finished = @in_flight.partition_point(each => each.transfer.finish <= now)
  for landing in @in_flight[..finished] {
    Request { direction, local, main, .. } = landing.transfer.request
    if landing.pieces is some(pieces) {
      move_pieces(direction, edit @local[local.start..local.end], edit @main, pieces.in_order)
    } else {
      move(direction, edit @local[local.start..local.end], edit @main[main.start..main.end])
    }
  }

  @in_flight.remove_range(0, finished)
}

fn move_pieces(direction: Direction, edit packed: [u8], edit main: [u8], pieces: [Span]) {
  proved require pieces.sum(piece => piece.end - piece.start) == packed.size
  proved require every piece in pieces { piece.end <= main.size }

  var at = 0
  for piece in pieces {
    move(direction, edit packed[at..at + piece.size()], edit main[piece.start..piece.end])
    at += piece.size()
  }
}

inline fn move(direction: Direction, edit local: [u8], edit main: [u8]) {
  require local.size == main.size

  match direction {
    :get => local.copy_from(main)
    :put => main.copy_from(local)
  }
}

// Returns the local store and main memory. A copy that hasn't finished by now is lost.
pub fn Storage.into_bytes(take self, now: Cycle) -> (List<u8>, List<u8>) {
  @land(now)
  (take @local, take @main)
}
