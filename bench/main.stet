// Times the heap at its real sizes, and checks its answers there. It exits with a panic if one is
// wrong.

import random
import slowleak { Block, LeakHeap }

fn report(what: Str, start: MonotonicTime, count: Int) {
  ns = (Clock.monotonic() - start).float_seconds() * 1e9 / F64(count)
  Console.print("{what}: {ns.to_fixed(1)} ns")
}

// Replaces blocks at random, with sizes of up to 256 bytes.
fn churn(live: Size) {
  var heap = LeakHeap.new(live * 256, labels: 16), rng = random.new(1)
  var blocks = List<Block>()
  for _ in 0..live { blocks.push(heap.allocate(0, rng.below(256))) }
  picks = List.filled_by(1 << 20, _ => (u32(rng.below(live)), u8(rng.below(256))))

  start = Clock.monotonic()
  for _ in 0..10 {
    for (slot, size) in picks {
      heap.free(blocks[slot])
      blocks[slot] = heap.allocate(size % 16, size)
    }
  }

  report("a free and an allocation, among {live} blocks", start, 10 * picks.size)
}

// Fills the largest region with the smallest blocks, which makes every step as slow as it can be.
fn inspect_full_region() {
  var heap = LeakHeap.new((1 << 29) - 1, labels: 256)
  blocks = heap.capacity() / 8 - 1
  for _ in 0..blocks { _ = heap.allocate(255, 0) }
  heap.end_session()
  _ = heap.quiet_moment()

  steps = heap.steps_left()
  start = Clock.monotonic()
  while not heap.inspect(1) {}
  report("a step at its slowest, in 512 MiB with {blocks} blocks", start, steps)
  if heap.census(255).overdue != blocks { panic("the census missed a block") }
}

// Runs for longer than a stamp can count, with a leak that's only one block in 20,000 sessions.
fn outlast_the_stamps() {
  sessions = 20_000_000
  var heap = LeakHeap.new(64 * 1024, labels: 2)
  start = Clock.monotonic()
  for session in 0..sessions {
    heap.free(heap.allocate(0, 1000))
    kept = heap.allocate(1, 24)
    if session % 20_000 != 0 { heap.free(kept) }
    heap.end_session()
    if session % 100 == 0 and heap.quiet_moment() { _ = heap.inspect(heap.steps_left()) }
  }

  report("a session, of {sessions} with an inspection every 100", start, sessions)
  warning = heap.warning(1) else panic("the leak was missed")
  if warning.latest.overdue != 1000 or heap.warning(0) is not none { panic("a count is wrong") }

  // The blocks of the first 11.6 million sessions have stopped aging, and none looks new again.
  var ancient = 0
  _ = heap.each_overdue(1, start: 0, steps: 128, (_, age) => { ancient += Int(age == 1 << 23) })
  if ancient != 581 { panic("an age is wrong") }
  Console.print("{warning}\n{heap.forecast() else panic("a leak has a forecast")}")
}

fn main() {
  churn(256)
  churn(100_000)
  inspect_full_region()
  outlast_the_stamps()
}
