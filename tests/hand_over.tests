import sim
import slowleak { Block, LeakHeap, NotLive, Usage }
import tasks
import ./device { Device }

fn Device.has_no_lifetimes(self, label: u8) -> Bool {
  @heap.lifetimes(label).all(count => count == 0)
}

test "a block that's handed over is freed for one label and new for the other" {
  var device = Device.new(65_536, labels: 2)
  block = device.heap.allocate(0, 100)
  pattern = List.filled_by(100, at => u8(at + 1))
  if edit device.heap.bytes(block) is some(bytes) { bytes.copy_from(pattern) }
  for _ in 0..5 { device.finish_session() }

  handed = device.heap.hand_over(block, 1)
  expect handed.address() == block.address() and (try device.heap.bytes(handed)) == pattern
  expect device.heap.age(handed) == 0
  expect device.heap.usage(0).blocks == 0 and device.heap.usual_lifetime(0) == 7
  expect device.heap.lifetimes(0)[..] == [0, 0, 0, 1] + List.filled(20, u16(0))
  expect device.heap.usage(1).blocks == 1 and device.heap.usage(1).bytes == 100
  expect device.has_no_lifetimes(1)

  expect device.heap.free(block) fails NotLive { .. }
  expect device.heap.resize(block, 8) fails NotLive { .. }
  expect device.heap.hand_over(block, each(0, 1)) fails NotLive { .. }

  for _ in 0..2 { device.finish_session() }
  device.heap.free(handed)
  expect device.heap.usual_lifetime(1) == 3
}

test "a block that's handed to its own label keeps its handle and its age" {
  var device = Device.new(65_536, labels: 2)
  block = device.heap.allocate(0, 100)
  for _ in 0..5 { device.finish_session() }
  expect device.heap.hand_over(block, 0) == block and device.heap.age(block) == 5
  expect device.has_no_lifetimes(0) and device.has_no_lifetimes(1)
}

test "blocks can be handed over in a full heap" {
  var heap = LeakHeap.new(65_536, labels: 2)
  blocks = [0, heap.capacity() - 16].map(size => heap.allocate(0, size))
  expect heap.free_bytes() == 0
  handed = blocks.map(block => heap.hand_over(block, 1))
  expect heap.usage(1).blocks == 2 and heap.free_bytes() == 0

  heap.free(handed[0])
  before = (heap.usage(0), heap.usage(1), heap.free_bytes())
  expect heap.hand_over(handed[0], each(0, 1)) fails NotLive { .. }
  expect (heap.usage(0), heap.usage(1), heap.free_bytes()) == before
}

test "a block that was handed over still joins the gap before it when it's freed" {
  var heap = LeakHeap.new(65_536, labels: 2)
  spacer = heap.allocate(0, 100)
  block = heap.allocate(0, 100)
  heap.free(spacer)
  heap.free(heap.hand_over(block, 1))
  expect heap.allocate(0, heap.capacity() - 8) succeeds
}

test "the warning names the label that lost the blocks that it was handed" {
  var device = Device.new(65_536, labels: 2)
  service =
    device.serve(20, (edit each, _) => { _ = each.heap.hand_over(each.heap.allocate(0, 40), 1) })
  expect service.is_never_warned() and device.suspects() == [1]
  expect device.heap.lifetimes(0)[..] == [20] + List.filled(23, u16(0))
  expect "{try device.heap.warning(1)}"
    == "label 1 rose at 19 quiet moments between sessions 1 and 20: live blocks 1 -> 20, "
      + "overdue 1 -> 20 (960 bytes), usual lifetime 0 from 0 frees"
  forecast = try device.heap.forecast()
  expect forecast.bytes_per_session == 48.0 and forecast.working_bytes == 0
}

test "handing over all of a suspect's blocks ends its warning, and accuses no other label" {
  var device = Device.new(65_536, labels: 2)
  lost = device.leak_for(20, size: 40)
  expect device.suspects() == [0]
  for block in lost { _ = device.heap.hand_over(block, 1) }
  expect device.suspects().is_empty() and device.has_no_lifetimes(0)
  for _ in 0..100 {
    device.finish_session()
    expect device.suspects().is_empty()
  }
}

test "retries that hand blocks back and forth hide a leak" {
  var device = Device.new(65_536, labels: 2), outbox = List<Block>()
  outlook = device.foresee((edit each, session) => {
    expect each.suspects().is_empty()
      and each.heap.notice(0) is none
      and each.heap.notice(1) is none
    outbox.push(each.heap.allocate(0, 40))
    if session % 5 != 0 { return }
    for label in [u8(1), 0] {
      for edit block in outbox { block = each.heap.hand_over(block, label) }
    }
  })

  expect outlook.end() == 1299 and outlook.forecasts.all(forecast => forecast is none)
}

test "a swelling block that's handed over begins a new series" {
  var device = Device.new(65_536, labels: 2)
  service = device.serve(29, (edit each, session) => {
    expect each.heap.notice(1) is none
    if session == 21 and each.buffer is some(block) { each.buffer = each.heap.hand_over(block, 1) }
    each.resize_buffer(16 * session)
  })

  expect service.is_noticed_just(from: 9, to: 20)
  expect "{try device.heap.notice(1)}"
    == "label 1 swelled at 8 quiet moments between sessions 21 and 29: "
      + "largest block 336 -> 464 bytes, live blocks 1 -> 1 (344 -> 472 bytes)"
}

test "permanent blocks that are handed over get no warning and no notice" {
  var device = Device.new(65_536, labels: 2)
  service = device.serve(20, (edit each, session) => {
    block = each.heap.allocate(1, 16 * session)
    each.heap.make_permanent(block)
    handed = each.heap.hand_over(block, 0)
    expect each.heap.age(handed) is none
  })

  expect service.is_never_warned() and service.noticed.is_empty() and device.has_no_lifetimes(1)
  expect device.heap.usage(0)
    == Usage { blocks: 20, bytes: 3360, permanent_blocks: 20, permanent_bytes: 3360 }
  expect device.heap.usage(1)
    == Usage { blocks: 0, bytes: 0, permanent_blocks: 0, permanent_bytes: 0 }
}

test "handing over between an inspection's steps leaves the counts of its quiet moment" {
  var device = Device.new(65_536, labels: 2)
  lost = device.leak_for(20, size: 40)
  device.heap.end_session()
  expect device.heap.quiet_moment()
  expect not device.heap.inspect(each(0, 3, 4, 5, device.heap.steps_left() - 1))
  for block in lost { _ = device.heap.hand_over(block, 1) }
  expect device.heap.inspect(device.heap.steps_left())
  expect device.heap.census(0).blocks == 20 and device.heap.census(0).overdue == 20
  expect device.heap.census(1).blocks == 0 and device.suspects().is_empty()
}

test "a label that the heap doesn't have panics, even if the handle isn't live" {
  sim.allow_panics(1)
  is_live = each(true, false)
  expect tasks.isolated(() => {
    var heap = LeakHeap.new(65_536, labels: 2)
    block = heap.allocate(0, 8)
    if not is_live { heap.free(block) }
    _ = heap.hand_over(block, 2)
  }) fails tasks.StopReport { .. }
}

test "a handle is live again if its block comes back to its label in its first session" {
  var heap = LeakHeap.new(65_536, labels: 2)
  block = heap.allocate(0, 8)
  expect heap.hand_over(heap.hand_over(block, 1), 0) == block
  heap.end_session()
  expect heap.hand_over(heap.hand_over(block, 1), 0) != block
  expect heap.free(block) fails NotLive { .. }
}
