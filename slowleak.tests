test "each label counts its own blocks, and the bytes that were asked for" {
  var heap = LeakHeap.new(4096, labels: 2)
  first = heap.allocate(0, 5)
  _ = heap.allocate(0, 100)
  _ = heap.allocate(1, 0)
  heap.free(first)
  expect heap.usage(0).blocks == 1 and heap.usage(0).bytes == 100
  expect heap.usage(1).blocks == 1 and heap.usage(1).bytes == 0
}

test "a block costs 8 bytes and its padding" {
  var heap = LeakHeap.new(4096, labels: 1)
  _ = heap.allocate(0, 24)
  expect heap.capacity() - heap.free_bytes() == 32
  _ = heap.allocate(0, 25)
  expect heap.capacity() - heap.free_bytes() == 32 + 40
}

test "one block can hold a link to another" {
  var heap = LeakHeap.new(4096, labels: 1)
  head = heap.allocate(0, 8)
  tail = heap.allocate(0, 2)
  if edit heap.bytes(tail) is some(bytes) { bytes.copy_from("ok") }
  if edit heap.bytes(head) is some(bytes) { bytes.store_le64(0, tail.bits()) }
  next = Block.from_bits((try heap.bytes(head)).load_le64(0))
  expect next == tail and (try heap.bytes(next)).utf8() == "ok"
}

test "a second free is refused, even once another label has the address" {
  var heap = LeakHeap.new(4096, labels: 2)
  block = heap.allocate(0, 16)
  heap.free(block)
  expect heap.free(block) fails NotLive { .. }
  expect heap.allocate(1, 16).address() == block.address()
  expect heap.free(block) fails NotLive { .. }
  expect heap.bytes(block) is none and heap.usage(0).blocks == 0 and heap.usage(1).blocks == 1
}

test "bytes that imitate a header don't bring a freed block back" {
  var heap = LeakHeap.new(4096, labels: 1)
  first = heap.allocate(0, 8)
  second = heap.allocate(0, 8)
  imitation = try heap.header_of(second)
  heap.free(first)
  heap.free(second)
  large = heap.allocate(0, 64)
  if edit heap.bytes(large) is some(bytes) { imitation.store(edit bytes, 8) }
  expect heap.free(second) fails NotLive { .. }
  expect heap.usage(0).blocks == 1 and heap.usage(0).bytes == 64
}

test "a block that doesn't fit changes nothing" {
  var heap = LeakHeap.new(4096, labels: 1)
  before = copy heap.region
  expect heap.allocate(0, each(heap.capacity() - 7, 1 << 29, 1 << 56)) fails OutOfMemory { .. }
  expect heap.region == before and heap.free_bytes() == heap.capacity()
  expect heap.allocate(0, heap.capacity() - 8) succeeds
}

test "a region has to hold its labels' records" {
  expect LeakHeap.new(each(0, 100, 256 * ledger.row_size + 8), 256) fails RegionTooSmall { .. }
  var heap = LeakHeap.new(256 * ledger.row_size + 1024, labels: 256)
  _ = heap.allocate(255, 3)
  expect heap.usage(255).bytes == 3
}

// A heap's capacity depends on this, and so does every forecast.
test "a label's record takes 748 bytes" { expect ledger.row_size == 748 }

fn LeakHeap.end_sessions(edit self, count: Int) {
  for _ in 0..count { @end_session() }
}

test "each label learns its own usual lifetime" {
  var heap = LeakHeap.new(4096, labels: 2)
  brief = heap.allocate(0, 8)
  lasting = heap.allocate(1, 8)
  heap.free(brief)
  heap.end_sessions(5)
  expect heap.age(lasting) == 5 and heap.age(brief) is none
  heap.free(lasting)
  expect heap.usual_lifetime(0) == 0 and heap.usual_lifetime(1) == 7
  expect heap.lifetimes(0)[..4] == [1, 0, 0, 0] and heap.lifetimes(1)[..4] == [0, 0, 0, 1]

  heap.allow_lifetime(0, 3)
  heap.allow_lifetime(1, 3)
  expect heap.usual_lifetime(0) == 3 and heap.usual_lifetime(1) == 7
}

test "ages stay right when the session numbers in stamps come round" {
  var heap = LeakHeap.new(4096, labels: 1)
  oldest = heap.allocate(0, 8)
  heap.session = header.max_age
  heap.end_sessions(heap.arena.pages)
  heap.session = header.stamp_period - 2
  recent = heap.allocate(0, 8)
  heap.end_sessions(5)
  expect heap.age(oldest) == header.max_age and heap.age(recent) == 5
  expect heap.free(oldest) succeeds
}

test "a block that moves to a page that has had its turn still stops aging" {
  var heap = LeakHeap.new(4096, labels: 1)
  spacer = heap.allocate(0, 2000)
  block = heap.allocate(0, 8)
  _ = heap.allocate(0, 8)
  heap.free(spacer)
  heap.session = header.max_age
  moved = heap.resize(block, 100)
  heap.session = header.stamp_period + 5
  expect moved != block and heap.age(moved) == header.max_age
}

test "a resize that's refused changes nothing, even during an inspection" {
  var heap = LeakHeap.new(4096, labels: 1)
  block = heap.allocate(0, 8)
  heap.end_session()
  expect heap.quiet_moment()
  before = copy heap.region
  size = each(heap.capacity() - 7, (1 << 29) - 1, 1 << 29, 1 << 56)
  expect heap.resize(block, size) fails OutOfMemory { .. }
  expect heap.region == before and heap.resize(block, heap.capacity() - 8) == block
}

test "handing over changes nothing if it's refused or needless, even during an inspection" {
  var heap = LeakHeap.new(4096, labels: 2)
  freed = heap.allocate(0, 8)
  block = heap.allocate(0, 8)
  heap.free(freed)
  heap.end_session()
  expect heap.quiet_moment()
  before = copy heap.region
  bad = each(freed, Block.from_bits(0), Block.from_bits(u64.max_value()))
  expect heap.hand_over(bad, each(0, 1)) fails NotLive { .. }
  expect heap.hand_over(block, 0) == block and heap.region == before
}

test "a block that has stopped aging starts again when it's handed over" {
  var heap = LeakHeap.new(4096, labels: 2)
  block = heap.allocate(0, 8)
  heap.session = header.max_age
  heap.end_sessions(heap.arena.pages)
  heap.session = header.stamp_period - 2
  handed = heap.hand_over(block, 1)
  heap.end_sessions(5)
  expect heap.age(handed) == 5 and heap.usual_lifetime(0) == header.max_age
}

test "a permanent block is counted once, and its lifetime isn't learned" {
  var heap = LeakHeap.new(4096, labels: 1)
  before = heap.allocate(0, 8)
  block = heap.allocate(0, 30)
  heap.free(before)
  heap.make_permanent(block)
  heap.make_permanent(block)
  expect heap.usage(0) == Usage { blocks: 1, bytes: 30, permanent_blocks: 1, permanent_bytes: 30 }

  heap.end_sessions(100)
  expect heap.age(block) is none
  heap.free(block)
  expect heap.usage(0) == Usage { blocks: 0, bytes: 0, permanent_blocks: 0, permanent_bytes: 0 }
  expect heap.usual_lifetime(0) == 0
  expect heap.make_permanent(block) fails NotLive { .. }
  expect heap.allocate(0, heap.capacity() - 8) succeeds
}

test "an inspection takes a step for each 512 bytes and each label, and changes no block" {
  var heap = LeakHeap.new(2 * ledger.row_size + 16 * 512, labels: 2)
  for _ in 0..100 { _ = heap.allocate(1, 20) }
  heap.end_session()
  before = copy heap.region[heap.arena_at()..]
  expect heap.quiet_moment() and heap.steps_left() == 16 + 2
  expect not heap.inspect(17) and heap.census(1).session == 0
  expect heap.inspect(1) and heap.inspect(1)
  expect heap.census(1) == Census { session: 1, blocks: 100, overdue: 100, overdue_footprint: 3200 }
  expect heap.region[heap.arena_at()..] == before
}

test "a page that's counted ahead of its turn is counted once in each inspection" {
  var heap = LeakHeap.new(8192, labels: 1)
  for _ in 0..100 { _ = heap.allocate(0, 20) }
  for blocks in 100..103 {
    heap.end_session()
    expect heap.quiet_moment()
    steps = heap.steps_left()
    heap.free(heap.allocate(0, 20))
    _ = heap.allocate(0, 20)
    expect heap.steps_left() == steps and heap.inspect(steps)
    expect heap.census(0).overdue == blocks
  }
}

test "a quiet moment counts only after a session, and once the last inspection is over" {
  var heap = LeakHeap.new(8192, labels: 1)
  expect not heap.quiet_moment()
  heap.end_session()
  expect heap.quiet_moment()
  heap.end_session()
  expect not heap.quiet_moment()

  // The ends of sessions finish an inspection that's neglected.
  heap.end_sessions(heap.steps_left())
  expect heap.census(0).session == 1 and heap.quiet_moment()
  expect heap.inspect(100) and not heap.quiet_moment()
}

test "listing overdue blocks goes only as far as its steps" {
  var heap = LeakHeap.new(8192, labels: 1), ages = List<Int>()
  for _ in 0..4 {
    _ = heap.allocate(0, 1016)
    heap.end_session()
  }

  // The first block comes after the arena's own records, which take more than one step's bytes.
  expect heap.each_overdue(0, start: 0, steps: 4, (_, age) => ages.push(age)) == 4
  expect ages == [4, 3]
  expect heap.each_overdue(0, start: 4, steps: 1 << 56, (_, age) => ages.push(age)) is none
  expect heap.each_overdue(0, start: 1 << 56, steps: 1, (_, age) => ages.push(age)) is none
  expect ages == [4, 3, 2, 1]
}
