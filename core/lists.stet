// The pieces of main memory that a list copy moves. Its list has an entry for each, which is an
// address and then a size, both 32 bits and little-endian.

import ./spans { Span }

pub const entry_size = 8

pub fn decode(list: [u8]) -> List<Span> {
  List.filled_by(list.size / entry_size, at => {
    Span.at(list.load_le32(at * entry_size), list.load_le32(at * entry_size + 4))
  })
}

pub type Pieces {
  pub readonly in_order: List<Span>,

  // The same bytes as unbroken runs, lowest first. They let a race be found by a binary search,
  // where comparing every two pieces would let a runaway loop go on for days.
  runs: List<Span>,
}

// What a copy uses of main memory, which is its pieces if it has a list, and otherwise its span.
pub spec fn spans_of(span: Span, pieces: Frozen<Pieces>?) -> [Span] {
  if pieces is some(list) { list.in_order } else { [span] }
}

pub fn Pieces.new(take in_order: List<Span>) -> Pieces {
  var sorted = in_order.filter(piece => piece.size() > 0)
  sorted.sort_by_int(piece => piece.start)
  Pieces { in_order, runs: joined(sorted) }
}

// Joins the spans that overlap or touch.
fn joined(sorted: [Span]) -> List<Span> {
  var runs = List<Span>()
  for span in sorted {
    if runs.last() is some(last) and span.start <= last.end {
      runs[runs.size - 1] = Span { start: last.start, end: max(last.end, span.end) }
    } else {
      runs.push(span)
    }
  }

  runs
}

// Returns the span from the pieces' lowest byte to their highest, or 0..0 if they have no bytes.
pub fn Pieces.bounds(self) -> Span {
  if @runs.is_empty() { return Span { start: 0, end: 0 } }
  Span { start: @runs[0].start, end: @runs[@runs.size - 1].end }
}

// Returns the lowest unbroken run of bytes that two sides both use, if there are any. A side that
// has pieces uses only those, and not all of its span.
pub inline fn first_shared(
  our_span: Span,
  our_pieces: Frozen<Pieces>?,
  their_span: Span,
  their_pieces: Frozen<Pieces>?,
) -> Span? {
  if our_pieces is some(ours) {
    if their_pieces is some(theirs) { return ours.first_shared_with(theirs.value) }
    return ours.first_in(their_span)
  }

  if their_pieces is some(theirs) { return theirs.first_in(our_span) }
  our_span.shared_with(their_span)
}

// Returns the lowest unbroken run of the span's bytes that are in a piece, if there are any.
fn Pieces.first_in(self, span: Span) -> Span? {
  run = try @runs.get(@runs.partition_point(each => each.end <= span.start))
  run.shared_with(span)
}

// Returns the lowest unbroken run of bytes that are in both lists, if there are any.
fn Pieces.first_shared_with(self, other: Pieces) -> Span? {
  // A short list pays for little work, so it mustn't be made to walk through a long one.
  if @runs.size <= other.runs.size { other.first_in_any(@runs) } else { @first_in_any(other.runs) }
}

fn Pieces.first_in_any(self, runs: [Span]) -> Span? {
  for run in runs {
    if @first_in(run) is some(bytes) { return bytes }
  }

  none
}
