fn request(tag: Tag, is_fenced: Bool = false, size: u32 = 16) -> Request {
  span = Span.at(0, size)
  Request { instruction: 0, direction: :get, tag, is_fenced, local: span, main: span }
}

fn Queue.add_plain(edit self, plain: Request, now: Cycle) -> Transfer {
  @add(plain, none, now)
  @active[@active.size - 1].transfer
}

test "the seed decides a copy's delay, from 64 to 319 cycles more than its bytes take" {
  durations = List.filled_by(3000, seed => {
    var queue = Queue.new(u64(seed))
    queue.add_plain(request(0, size: 1601), 1000).finish - 1000
  })

  expect durations.min() == 64 + 101 and durations.max() == 319 + 101
}

test "copies finish out of order, even with one tag" {
  var queue = Queue.new(1)
  finishes = List.filled_by(10, now => queue.add_plain(request(0), now).finish)
  expect not finishes.is_sorted()
}

test "a fence waits for every earlier copy with its tag, and for no others" (seed: u64) {
  var queue = Queue.new(seed)
  slow = queue.add_plain(request(3, size: 16_000), 0)
  _ = queue.add_plain(request(3), 1)
  _ = queue.add_plain(request(4, size: 64_000), 2)
  expect queue.add_plain(request(3, is_fenced: true), 3).start == slow.finish
  expect queue.add_plain(request(3), 4).start == 4
  expect queue.add_plain(request(5, is_fenced: true), 5).start == 5
}

test "a wait ends with its own tag's last copy, and retires only that tag" (seed: u64) {
  var queue = Queue.new(seed)
  slow = queue.add_plain(request(3, size: 16_000), 0)
  other = queue.add_plain(request(4, size: 64_000), 1)
  _ = queue.add_plain(request(3), 2)
  expect queue.wait(5, 3) == 3
  expect queue.wait(3, 4) == slow.finish
  expect queue.active.map(each => each.transfer) == [other]
  expect queue.wait(4, 9000) == 9000
}

test "other tags don't change how long a tag's copies take" (seed: u64) {
  var quiet = Queue.new(seed), busy = Queue.new(seed)
  for now in 0..10 {
    _ = busy.add_plain(request(1), now)
    expect busy.add_plain(request(0), now) == quiet.add_plain(request(0), now)
  }
}

test "a finished copy keeps its place until it's waited for" {
  var queue = Queue.new(0)
  for tag in 0..32 { _ = queue.add_plain(request(u8(tag)), 0) }
  expect queue.add_plain(request(0), 9000) fails :too_many_copies
  _ = queue.wait(7, 9000)
  expect queue.add_plain(request(0), 9001) succeeds
}

test "a list copy draws one delay, and each piece's time is rounded up" (seed: u64) {
  var plain = Queue.new(seed), with_list = Queue.new(seed)
  pieces = Pieces.new([Span.at(200, 17), Span.at(16, 3), Span.at(100, 0)])
  list = Request { ..request(0, size: 20), main: pieces.bounds(), entry_count: 3 }
  with_list.add(list, Frozen.of(pieces), 0)
  expect with_list.active[0].transfer.finish == plain.add_plain(request(0, size: 0), 0).finish + 3
  expect with_list.add_plain(request(0), 1) == plain.add_plain(request(0), 1)
}
