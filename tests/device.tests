// A simulated device for the tests, which is inspected after every session.

import slowleak { Block, LeakHeap }

pub type Device {
  pub heap: LeakHeap,

  // The blocks to free in each session to come.
  due: Map<Int, List<Block>> = Map(),
}

pub fn Device.new(size: Int, labels: Int = 1) -> Device {
  Device { heap: LeakHeap.new(size, labels) }
}

pub fn Device.leak(edit self, label: u8, size: Int) { _ = @heap.allocate(label, size) }

// Allocates a block that will be freed this many sessions from now.
pub fn Device.hold(edit self, label: u8, size: Int, sessions: Int) {
  block = @heap.allocate(label, size)
  @due.get_or_insert(@heap.session + sessions, []).push(block)
}

// Frees a block without teaching its label a lifetime.
pub fn Device.discard(edit self, block: Block) {
  @heap.make_permanent(block)
  @heap.free(block)
}

pub fn Device.finish_session(edit self) {
  for block in @due.swap_remove(@heap.session) else [] { @heap.free(block) }
  @heap.end_session()
  _ = @heap.quiet_moment()
  _ = @heap.inspect(@heap.steps_left())
}

pub fn Device.suspects(self) -> List<Int> {
  var labels = List<Int>()
  @heap.each_warning(warning => labels.push(warning.label))
  labels
}
