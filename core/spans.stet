// Ranges of bytes, in either memory.

pub const local_size = 1 << 16

// An address is 32 bits, and so is a size. A list adds up as many as 2^13 sizes, so a range that a
// program asks for can end past 2^45.
pub type Offset = Int where 0 <= it < 1 << 46

// The bytes from `start` up to, but not including, `end`.
pub data Span { start: Offset, end: Offset } where start <= end

pub Span is Shown {
  fn text(self) -> Text { "0x{@start.hex(4)}..0x{@end.hex(4)}" }
}

pub fn Span.at(start: u32, size: u32) -> Span {
  claim every byte: Int { result.has(byte) == (start <= byte < start + size) }

  Span { start, end: Int(start) + size }
}

pub fn Span.everything() -> Span { Span { start: 0, end: (1 << 46) - 1 } }

pub fn Span.size(self) -> Offset { @end - @start }

pub spec fn Span.has(self, byte: Int) -> Bool { @start <= byte < @end }

pub spec fn Span.overlaps(self, other: Span) -> Bool {
  claim every byte: Int {
    if @has(byte) and other.has(byte) { result }
  }

  @has(max(@start, other.start)) and other.has(max(@start, other.start))
}

// Returns the bytes that are in both spans, if there are any.
pub inline fn Span.shared_with(self, other: Span) -> Span? {
  (start, end) = (max(@start, other.start), min(@end, other.end))
  if start < end { Span { start, end } } else { none }
}

pub spec fn has_byte(spans: [Span], byte: Int) -> Bool {
  any span in spans { span.has(byte) }
}

// Whether any byte is in both lists.
pub spec fn meet(ours: [Span], theirs: [Span]) -> Bool {
  any our in ours {
    any their in theirs { our.overlaps(their) }
  }
}

// Whether these are the lowest unbroken run of bytes that are in both lists.
pub spec fn is_lowest_shared(bytes: Span, ours: [Span], theirs: [Span]) -> Bool {
  bytes.start < bytes.end and every byte in 0..=bytes.end {
    bytes.has(byte) == (has_byte(ours, byte) and has_byte(theirs, byte))
  }
}

// Whether this reaches from the lowest byte in a list to the highest, or is 0..0 if there are none.
pub spec fn is_bounds(bounds: Span, spans: [Span]) -> Bool {
  (bounds.end == 0 or (has_byte(spans, bounds.start) and has_byte(spans, bounds.end - 1)))
    and every byte: Int {
      if has_byte(spans, byte) { bounds.has(byte) }
    }
}
