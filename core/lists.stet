// The pieces of main memory that a list copy moves. Its list has an entry for each, which is an
// address and then a size, both 32 bits and little-endian.

import ./ranks { Ranks }
import ./spans { Span }

pub const entry_size = 8

pub fn decode(list: [u8]) -> List<Span> {
  List.filled_by(list.size / entry_size, at => {
    Span.at(list.load_le32(at * entry_size), list.load_le32(at * entry_size + 4))
  })
}

pub type Pieces {
  pub readonly in_order: List<Span>,

  // The same bytes as unbroken runs, lowest first. They let a race be found by a search, where
  // comparing every two pieces would let a runaway loop go on for days. Narrow numbers let the
  // active copies' runs stay in the cache.
  starts: List<u32>,
  ends: Ranks,
} where starts.size == ends.keys.size

fn Pieces.run(self, at: Size) -> Span { Span { start: @starts[at], end: @ends.keys[at] } }

// What a copy uses of main memory, which is its pieces if it has a list, and otherwise its span.
pub spec fn spans_of(span: Span, pieces: Frozen<Pieces>?) -> [Span] {
  if pieces is some(list) { list.in_order } else { [span] }
}

pub fn Pieces.new(take in_order: List<Span>) -> Pieces {
  var sorted = in_order.filter(piece => piece.size() > 0)
  sorted.sort_by_int(piece => piece.start)
  runs = joined(sorted)
  starts = runs.map(run => u32(run.start))
  Pieces { in_order, starts, ends: Ranks.new(runs.map(run => u32(run.end))) }
}

// Joins the spans that overlap or touch.
fn joined(sorted: [Span]) -> List<Span> {
  var runs = List<Span>()
  for span in sorted {
    if runs.last() is some(last) and span.start <= last.end {
      runs[runs.size - 1] = Span { start: last.start, end: max(last.end, span.end) }
    } else {
      runs.push(span)
    }
  }

  runs
}

// Returns the span from the pieces' lowest byte to their highest, or 0..0 if they have no bytes.
pub fn Pieces.bounds(self) -> Span {
  if @starts.is_empty() { return Span { start: 0, end: 0 } }
  Span { start: @starts[0], end: @ends.keys[@starts.size - 1] }
}

// Returns the lowest unbroken run of bytes that two sides both use, if there are any. A side that
// has pieces uses only those, and not all of its span.
pub inline fn first_shared(
  our_span: Span,
  our_pieces: Frozen<Pieces>?,
  their_span: Span,
  their_pieces: Frozen<Pieces>?,
) -> Span? {
  if our_pieces is some(ours) {
    if their_pieces is some(theirs) { return ours.first_shared_with(theirs.value) }
    return ours.first_in(their_span)
  }

  if their_pieces is some(theirs) { return theirs.first_in(our_span) }
  our_span.shared_with(their_span)
}

// Returns the lowest unbroken run of the span's bytes that are in a piece, if there are any.
fn Pieces.first_in(self, span: Span) -> Span? {
  at = @ends.rank(try u32.of(span.start))
  if at < @starts.size { @run(at).shared_with(span) } else { none }
}

// Returns the lowest unbroken run of bytes that are in both lists, if there are any.
fn Pieces.first_shared_with(self, other: Pieces) -> Span? {
  // A short list pays for little work, so it mustn't be made to walk through a long one.
  if @starts.size <= other.starts.size {
    other.first_in_runs_of(self)
  } else {
    @first_in_runs_of(other)
  }
}

fn Pieces.first_in_runs_of(self, other: Pieces) -> Span? {
  for at in 0..other.starts.size {
    if @first_in(other.run(at)) is some(bytes) { return bytes }
  }

  none
}
