import random { Rng }

fn pieces_of(entries: [(u32, u32)]) -> Pieces {
  Pieces.new(entries.map(((address, size)) => Span.at(address, size)))
}

test "pieces that touch or overlap are one run, in whatever order they're listed" {
  pieces = pieces_of([(32, 8), (8, 8), (20, 0), (0, 8), (2, 3), (50, 0)])
  expect pieces.bounds() == Span.at(0, 40)
  expect pieces.first_in(Span.everything()) == Span.at(0, 16)
  expect pieces.first_in(Span.at(4, 32)) == Span.at(4, 12)
  expect pieces.first_in(Span.at(16, 16)) is none
  expect pieces.first_in(Span.at(4, 0)) is none
}

test "empty pieces have no bytes" {
  pieces = Pieces.new(List.filled(each(0, 2), Span.at(7, 0)))
  expect pieces.bounds() == Span.at(0, 0) and pieces.first_in(Span.everything()) is none
}

test "every byte is found among the most runs that a list can have" {
  pieces = Pieces.new(List.filled_by(8192, at => Span.at(u32(3 * (at * 77 % 8192)), 2)))
  for byte in 0..3 * 8192 + 2 {
    span = Span.at(u32(byte), 1)
    is_used = byte % 3 < 2 and byte < 3 * 8192
    expect pieces.first_in(span) == if is_used { span } else { none }
  }
}

const reach = 1000

fn scattered(edit rng: Rng) -> List<Span> {
  count = rng.below(1 + rng.below(200))
  List.filled_by(count, _ => Span.at(u32(rng.below(reach - 8)), u32(rng.below(8))))
}

// Looks at one byte at a time.
fn lowest_shared(a: [Span], b: [Span]) -> Span? {
  shared = List.filled_by(reach, byte => {
    [a, b].all(side => side.any(span => span.start <= byte < span.end))
  })

  start = try shared.find(true)
  Span { start, end: start + (try shared[start..].find(false)) }
}

test "the shared bytes are those that a search of every byte finds" (seed: u64) {
  var rng = random.new(seed)
  (a, b) = (scattered(edit rng), scattered(edit rng))
  expect Pieces.new(a).first_shared_with(Pieces.new(b)) == lowest_shared(a, b)

  span = Span.at(u32(rng.below(reach - 50)), u32(rng.below(50)))
  expect Pieces.new(a).first_in(span) == lowest_shared(a, [span])
}
