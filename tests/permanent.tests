// What declaring a suspect's blocks permanent does to its warning.

import random
import slowleak { Block }
import ./device { Device }

fn Device.is_clear(self) -> Bool { @suspects().is_empty() and @heap.forecast() is none }

test "new blocks don't bring back a warning about blocks that were made permanent" {
  var device = Device.new(4096)
  lost = device.leak_for(20, size: 40)
  expect device.suspects() == [0]
  for block in lost { device.heap.make_permanent(block) }
  for _ in 0..2 { device.leak(0, 40) }
  expect device.is_clear()

  // Nor does the next census, which has only those two.
  for _ in 0..20 {
    device.finish_session()
    expect device.is_clear()
  }
}

test "making one block permanent doesn't silence the others" {
  var device = Device.new(4096)
  lost = device.leak_for(20, size: 40)
  device.heap.make_permanent(lost[each(19, 0)])
  expect device.suspects() == [0] and device.heap.forecast() is not none
}

// The new blocks come before, among or after the declarations, and some are declared or freed too.
// An inspection may be under way, and be finished at any point.
test "a warning stands just if the blocks that weren't declared still show the leak" (seed: u64) {
  var device = Device.new(16_384), rng = random.new(seed)
  var lost = device.leak_for(10 + rng.below(30), size: 40)
  if rng.below(2) == 0 {
    device.heap.end_session()
    expect device.heap.quiet_moment()
  }

  rng.shuffle(edit lost)
  while lost.pop() is some(block) {
    for _ in 0..rng.below(3) {
      added = device.heap.allocate(0, 40)
      if rng.below(3) == 0 { device.heap.make_permanent(added) }
      if rng.below(3) == 0 { device.heap.free(added) }
    }

    device.heap.make_permanent(block)
    _ = device.heap.inspect(rng.below(4))

    // It began to rise with one block.
    expect device.is_clear() == (lost.size <= 1)
  }

  _ = device.heap.inspect(device.heap.steps_left())
  expect device.is_clear()
}

// The first twenty start the highs again, so that the second twenty are more than they've gained.
test "declaring a few of a long leak's blocks permanent never silences it" {
  var device = Device.new(65_536)
  var lost = device.leak_for(800, size: 40)
  for block in lost.split_off(780) { device.heap.make_permanent(block) }
  lost.append(device.leak_for(each(1..60), size: 40))
  for block in lost[..20] { device.heap.make_permanent(block) }
  expect device.suspects() == [0]
}

test "peers that are replaced between quiet moments don't silence a leak" {
  var device = Device.new(16_384), pool = List<Block>()
  for _ in 0..100 { pool.push(device.heap.allocate(0, 8)) }
  _ = device.leak_for(20, size: 40)
  for edit block in pool {
    device.heap.free(block)
    block = device.heap.allocate(0, 8)
  }

  expect device.suspects() == [0]
}
