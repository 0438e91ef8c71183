// The pieces of main memory that a list copy moves. Its list has an entry for each, which is an
// address and then a size, both 32 bits and little-endian.

import ./ranks { Ranks }
import ./spans { Span, has_byte }

pub const entry_size = 8

// A list has to fit in the local store.
pub const max_entries = spans.local_size / entry_size

// Returns the bytes that a list takes up.
pub fn span_at(address: u32, entry_count: u32) -> Span {
  Span { start: address, end: Int(address) + entry_size * Int(entry_count) }
}

// Whether these are the pieces that a list's bytes name.
pub spec fn are_listed(pieces: [Span], list: [u8]) -> Bool {
  8 * pieces.size == list.size and every at, piece in pieces {
    piece.start == list.load_le32(8 * at) and piece.end == piece.start + list.load_le32(8 * at + 4)
  }
}

pub fn decode(list: [u8]) -> List<Span> {
  require list.size % entry_size == 0

  claim are_listed(result, list)

  List.filled_by(list.size / entry_size, at => {
    Span.at(list.load_le32(at * entry_size), list.load_le32(at * entry_size + 4))
  })
}

pub type Pieces {
  pub readonly in_order: List<Span>,

  // The same bytes as unbroken runs, lowest first. They let a race be found by a search, where
  // comparing every two pieces would let a runaway loop go on for days. Narrow numbers let the
  // active copies' runs stay in the cache.
  starts: List<u32>,
  ends: Ranks,
  runs: ProofOnly<List<Span>>,
} where starts.size == ends.keys.size
  claim are_runs_of(@runs, @in_order) and @runs.size == @starts.size
  claim every at, run in @runs { run.start == @starts[at] and run.end == @ends.keys[at] }

spec fn are_apart(runs: [Span]) -> Bool {
  every later in 0..runs.size {
    runs[later].start < runs[later].end
      and every earlier in 0..later { runs[earlier].end < runs[later].start }
  }
}

spec fn are_runs_of(runs: [Span], pieces: [Span]) -> Bool {
  are_apart(runs) and every byte: Int { has_byte(runs, byte) == has_byte(pieces, byte) }
}

fn Pieces.run(self, at: Size) -> Span {
  require at < @starts.size

  claim result == @runs[at]

  Span { start: @starts[at], end: @ends.keys[at] }
}

pub fn Pieces.new(take in_order: List<Span>) -> Pieces {
  proved require every piece in in_order { piece.end <= u32.max_value() }

  claim result.in_order == old in_order

  var sorted = in_order.filter(piece => piece.size() > 0)
  sorted.sort_by_int(piece => piece.start)
  runs = joined(sorted)
  starts = runs.map(run => u32(run.start))
  ends = Ranks.new(runs.map(run => u32(run.end)))
  Pieces { in_order, starts, ends, runs: proof_only(runs) }
}

// Joins the spans that overlap or touch.
fn joined(sorted: [Span]) -> List<Span> {
  proved require every span in sorted { span.start < span.end <= u32.max_value() }
  proved require every later in 0..sorted.size {
    every earlier in 0..later { sorted[earlier].start <= sorted[later].start }
  }

  claim are_runs_of(result, sorted)
  claim every run in result { run.end <= u32.max_value() }

  var runs = List<Span>()
  for at, span in sorted {
    // The runs hold the bytes of the spans so far, and only the last one can meet the next span.
    invariant are_runs_of(runs, sorted[..at])
    invariant runs.size == 0 or (at > 0 and runs[runs.size - 1].start <= sorted[at - 1].start)

    if runs.last() is some(last) and span.start <= last.end {
      runs[runs.size - 1] = Span { start: last.start, end: max(last.end, span.end) }
    } else {
      runs.push(span)
    }
  }

  runs
}

// Returns the span from the pieces' lowest byte to their highest, or 0..0 if they have no bytes.
pub fn Pieces.bounds(self) -> Span {
  claim spans.is_bounds(result, @in_order)

  if @starts.is_empty() { return Span { start: 0, end: 0 } }
  Span { start: @starts[0], end: @ends.keys[@starts.size - 1] }
}

// The bytes that an access or a copy uses in one memory. If it has pieces, it uses only those, and
// otherwise all of its span.
pub data Region { span: Span, pieces: read Pieces? = none }

pub spec fn Region.spans(self) -> [Span] {
  if @pieces is some(list) { list.in_order } else { [@span] }
}

// Returns the lowest unbroken run of bytes that are in both regions, if there are any.
pub inline fn Region.first_shared_with(self, other: Region) -> Span? {
  claim (result is not none) == spans.meet(@spans(), other.spans())
  claim if result is some(bytes) { spans.is_lowest_shared(bytes, @spans(), other.spans()) }

  if @pieces is some(ours) {
    if other.pieces is some(theirs) { return ours.first_shared_with(theirs) }
    return ours.first_in(other.span)
  }

  if other.pieces is some(theirs) { return theirs.first_in(@span) }
  @span.shared_with(other.span)
}

spec fn is_answer(found: Span?, ours: [Span], theirs: [Span]) -> Bool {
  bytes = found
    else return every byte: Int { not (has_byte(ours, byte) and has_byte(theirs, byte)) }
  spans.is_lowest_shared(bytes, ours, theirs)
}

// Returns the lowest unbroken run of the span's bytes that are in a piece, if there are any.
fn Pieces.first_in(self, span: Span) -> Span? {
  claim is_answer(result, @in_order, [span])

  at = @ends.rank(try u32.of(span.start))
  if at < @starts.size { @run(at).shared_with(span) } else { none }
}

// Returns the lowest unbroken run of bytes that are in both lists, if there are any.
fn Pieces.first_shared_with(self, other: Pieces) -> Span? {
  claim is_answer(result, @in_order, other.in_order)

  // A short list pays for little work, so it mustn't be made to walk through a long one.
  if @starts.size <= other.starts.size {
    other.first_in_runs_of(self)
  } else {
    @first_in_runs_of(other)
  }
}

fn Pieces.first_in_runs_of(self, other: Pieces) -> Span? {
  claim is_answer(result, @in_order, other.in_order)

  for at in 0..other.starts.size {
    invariant every byte: Int {
      not (has_byte(@in_order, byte) and has_byte(other.runs[..at], byte))
    }

    if @first_in(other.run(at)) is some(bytes) { return bytes }
  }

  none
}
