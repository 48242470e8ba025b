// What declaring a suspect's blocks permanent does to its warning.

import slowleak { Block }
import ./device { Device }

// Loses a block in each of this many sessions, and returns them.
fn Device.lose(edit self, sessions: Int) -> List<Block> {
  var lost = List<Block>()
  _ = @serve(sessions, (edit each, _) => lost.push(each.heap.allocate(0, 40)))
  lost
}

fn Device.is_clear(self) -> Bool { @suspects().is_empty() and @heap.forecast() is none }

test "new blocks don't bring back a warning about blocks that were made permanent" {
  var device = Device.new(4096)
  lost = device.lose(20)
  expect device.suspects() == [0]
  for block in lost { device.heap.make_permanent(block) }
  for _ in 0..2 { device.leak(0, 40) }
  expect device.is_clear()

  // Nor does the next census, which has only those two.
  for _ in 0..20 {
    device.finish_session()
    expect device.is_clear()
  }
}

test "making one block permanent doesn't silence the others" {
  var device = Device.new(4096)
  lost = device.lose(20)
  device.heap.make_permanent(lost[each(19, 0)])
  expect device.suspects() == [0] and device.heap.forecast() is not none
}
