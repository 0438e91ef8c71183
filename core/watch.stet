// A coarse map of the local store that says where the active copies are. Most loads and stores are
// far from all of them, and can skip the exact check.

import ./queue { Job, Request }
import ./spans { Span, local_size }

pub const line_size = 64
const line_count = local_size / line_size

// For each line, whether an active copy writes any of its bytes, and whether one uses any at all.
pub type Watch {
  written: [Bool; line_count] = [false; line_count],
  used: [Bool; line_count] = [false; line_count],
}

// Whether every line with a byte of this copy is marked.
pub spec fn Watch.covers(self, request: Request) -> Bool {
  every line in 0..line_count {
    if request.local.start < (line + 1) * line_size and line * line_size < request.local.end {
      @used[line] and (request.direction is :put or @written[line])
    }
  }
}

pub fn Watch.new() -> Watch { Watch {} }

pub fn Watch.add(edit self, request: Request) {
  require request.local.end <= local_size

  claim @covers(request)
  claim every other: Request {
    if (old self).covers(other) { @covers(other) }
  }

  (first, end) = (request.local.start / line_size, request.local.end.ceil_div(line_size))
  @used[first..end].fill(true)
  if request.direction is :get { @written[first..end].fill(true) }
}

// Starts again from the copies that are left, since they may share lines with those that have gone.
pub fn Watch.reset(edit self, active: [Job]) {
  proved require every job in active { job.transfer.request.local.end <= local_size }

  claim every job in active { @covers(job.transfer.request) }

  @written.fill(false)
  @used.fill(false)
  for job in active { @add(job.transfer.request) }
}

// If this returns false, the access has no race. It's in one line or two, so its ends are enough.
pub inline fn Watch.may_race(self, span: Span, writes: Bool) -> Bool {
  require 1 <= span.size() <= line_size, span.end <= local_size

  claim every request: Request {
    if @covers(request) and span.overlaps(request.local) and (writes or request.direction is :get) {
      result
    }
  }

  (first, last) = (span.start / line_size, (span.end - 1) / line_size)
  if writes { @used[first] | @used[last] } else { @written[first] | @written[last] }
}
