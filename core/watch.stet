// A coarse map of the local store that says where the active copies are. Most loads and stores are
// far from all of them, and can skip the exact check.

import ./queue { Direction, ActiveCopy, Request, Tag, tag_count }
import ./spans { Span, local_size }

pub const line_size = 64
const line_count = local_size / line_size

type Line = Int where 0 <= it <= line_count

// For each line, whether an active copy writes any of its bytes, and whether one uses any at all.
pub type Watch {
  written: [Bool; line_count] = [false; line_count],
  used: [Bool; line_count] = [false; line_count],

  // For each tag, the first line that its copies have marked, and the line after the last.
  reach: [(Line, Line); tag_count] = [(line_count, 0); tag_count],
}

// Whether every line with a byte of this copy is marked.
pub spec fn Watch.covers(self, request: Request) -> Bool {
  every line in 0..line_count {
    if request.local.start < (line + 1) * line_size and line * line_size < request.local.end {
      @used[line] and (request.direction is :put or @written[line])
    }
  }
}

pub fn Watch.new() -> Watch { Watch {} }

pub fn Watch.add(edit self, request: Request) {
  require request.local.end <= local_size

  claim @covers(request)
  claim every other: Request {
    if (old self).covers(other) { @covers(other) }
  }

  (first, end) = lines_of(request.local)
  @mark(first, end, request.direction)
  (lowest, highest) = @reach[request.tag]
  @reach[request.tag] = (min(lowest, first), max(highest, end))
}

// Forgets a tag's copies. Those that are left may share their lines, so they're marked again,
// but only there, to leave a runaway loop the time for searching its lists.
pub fn Watch.forget(edit self, tag: Tag, active: [ActiveCopy]) {
  proved require every kept in active { @covers(kept.transfer.request) }

  claim every kept in active { @covers(kept.transfer.request) }

  (first, end) = replace(edit @reach[tag], (line_count, 0))
  if first >= end { return }

  @written[first..end].fill(false)
  @used[first..end].fill(false)
  for kept in active {
    request = kept.transfer.request
    (its_first, its_end) = lines_of(request.local)
    (from, to) = (max(first, its_first), min(end, its_end))
    if from < to { @mark(from, to, request.direction) }
  }
}

fn lines_of(span: Span) -> (Int, Int) { (span.start / line_size, span.end.ceil_div(line_size)) }

inline fn Watch.mark(edit self, first: Int, end: Int, direction: Direction) {
  @used[first..end].fill(true)
  if direction is :get { @written[first..end].fill(true) }
}

// If this returns false, the access has no race. It's in one line or two, so its ends are enough.
pub inline fn Watch.may_race(self, span: Span, writes: Bool) -> Bool {
  require 1 <= span.size() <= line_size, span.end <= local_size

  claim every request: Request {
    if @covers(request) and span.overlaps(request.local) and (writes or request.direction is :get) {
      result
    }
  }

  (first, last) = (span.start / line_size, (span.end - 1) / line_size)
  if writes { @used[first] | @used[last] } else { @written[first] | @written[last] }
}
