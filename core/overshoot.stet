// The most that one instruction can add to a run's work and its report, and so how far a run can go
// past max_work and max_listed. Only claims use these. They have their own numbers, so that a slip
// in the machine's can't move the bound that judges it.

import ./spans { Span }

const queue_size = 32
const most_entries = 8192
const most_bytes = 65536

const cost_of_copy = 64
const cost_of_race = 64
const bytes_per_cost = 16

// An access to one memory can race with every active copy.
pub const access_work = queue_size * cost_of_race

// A copy can move the whole local store, and it has an access to each memory.
const moving_work = most_bytes / bytes_per_cost + 2 * access_work

// Besides that, each piece costs as much as a copy, and so does an empty list.
pub spec fn copy_work(piece_count: Int) -> Int { max(piece_count, 1) * cost_of_copy + moving_work }

// No instruction but a list copy can cost more than a plain copy.
pub const plain_work = cost_of_copy + moving_work

// A list copy has a third access, which reads its list.
pub const list_work = most_entries * cost_of_copy + moving_work + access_work

// A copy can add its transfer, and a race with every active copy in each memory. Reading a list is
// in the local store, so it adds no race that the copy couldn't.
pub const reported_outside_local = 1 + queue_size
pub const reported = reported_outside_local + queue_size

// Cutting bytes into pieces adds only each piece's own cost.
pub proof fn bounds_work(pieces: [Span]) {
  spec work = pieces.sum(piece => cost_of_copy + (piece.end - piece.start) / bytes_per_cost)
  claim bytes_per_cost * work
    <= bytes_per_cost * cost_of_copy * pieces.size + pieces.sum(piece => piece.end - piece.start)

  if pieces.size > 0 { bounds_work(pieces[..pieces.size - 1]) }
}
