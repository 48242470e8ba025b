import slowleak { Block, LeakHeap, NotLive, OutOfMemory, Usage }
import ./device { Device }

test "a block grows into the gaps beside it, and gives space back at once" {
  var heap = LeakHeap.new(65_536, labels: 1)
  [a, b, c] = List.filled_by(3, _ => heap.allocate(0, 1000)) else panic("there are three")
  _ = heap.allocate(0, heap.free_bytes() - 8)
  pattern = List.filled_by(2008, at => u8(at % 251))
  if edit heap.bytes(b) is some(bytes) { bytes.copy_from(pattern[..1000]) }

  heap.free(c)
  expect heap.resize(b, 2009) fails OutOfMemory { .. }
  expect heap.resize(b, 2008) == b
  if edit heap.bytes(b) is some(bytes) { bytes[1000..].copy_from(pattern[1000..]) }

  heap.free(a)
  expect heap.resize(b, 3017) fails OutOfMemory { size: 3017, free_bytes: 1008 }
  expect (try heap.bytes(b)) == pattern and heap.free_bytes() == 1008
  moved = heap.resize(b, 3016)
  expect (try heap.bytes(moved)).starts_with(pattern)
  expect heap.resize(b, each(0, 1 << 56)) fails NotLive { .. }
  expect heap.free(b) fails NotLive { .. }

  expect heap.resize(moved, 0) == moved and heap.bytes(moved)?.size == 0
  expect heap.allocate(0, 3008) succeeds
}

test "a resized block keeps its age and permanence, and teaches no lifetime" {
  var device = Device.new(65_536)
  first = device.heap.allocate(0, 100)
  second = device.heap.allocate(0, 50)
  device.heap.make_permanent(second)
  for _ in 0..5 { device.finish_session() }
  resized = [first, second].map(block => device.heap.resize(block, 5000))
  expect device.heap.age(resized[0]) == 5 and device.heap.age(resized[1]) is none
  expect device.heap.usage(0)
    == Usage { blocks: 2, bytes: 10_000, permanent_blocks: 1, permanent_bytes: 5000 }
  expect device.heap.lifetimes(0).all(count => count == 0)
}

test "resizing between an inspection's steps leaves the counts of its quiet moment" {
  var device = Device.new(65_536)
  var lost = device.leak_for(19, size: 40)
  lost.push(device.heap.allocate(0, 40))
  device.heap.end_session()
  expect device.heap.quiet_moment() and not device.heap.inspect(each(1..8))
  for block in lost { _ = device.heap.resize(block, 2000) }
  expect device.heap.inspect(device.heap.steps_left())
  before = (try device.heap.warning(0)).latest
  expect before.overdue == 20 and before.overdue_footprint == 960

  device.finish_session()
  after = (try device.heap.warning(0)).latest
  expect after.overdue == 20 and after.overdue_footprint == 40_160
}

test "the forecast leaves room for both places of a block that moves in each session" {
  var device = Device.new(65_536, labels: 2)
  _ = device.serve(20, (edit each, _) => {
    each.leak(0, 8)
    buffer = each.heap.allocate(1, 992)
    each.hold(1, 8, sessions: 0)
    each.discard(each.heap.resize(buffer, 1992))
  })

  expect device.heap.forecast()?.working_bytes == 1000 + 16 + 2000
}

test "a permanent block that grows isn't mistaken for a batch coming back" {
  var device = Device.new(65_536, labels: 2)
  settings = device.heap.allocate(1, 8)
  device.heap.make_permanent(settings)
  _ = device.serve(40, (edit each, session) => {
    each.leak(0, 8)
    if session == 20 { each.hold(1, 15_992, sessions: 1) }
    if session == 30 { _ = each.heap.resize(settings, 10_000) }
  })

  expect device.heap.forecast()?.batch_bytes == 16_000
}
