// Times the heap at its real sizes, and checks its answers there. It exits with a panic if one is
// wrong.

import random
import slowleak { Block, LeakHeap }

fn report(what: Str, start: MonotonicTime, count: Int) {
  ns = (Clock.monotonic() - start).float_seconds() * 1e9 / F64(count)
  Console.print("{what}: {ns.to_fixed(1)} ns")
}

// Replaces blocks at random, with sizes of up to 256 bytes.
fn churn(live: Size) {
  var heap = LeakHeap.new(live * 256, labels: 16), rng = random.new(1)
  var blocks = List<Block>()
  for _ in 0..live { blocks.push(heap.allocate(0, rng.below(256))) }
  picks = List.filled_by(1 << 20, _ => (u32(rng.below(live)), u8(rng.below(256))))

  start = Clock.monotonic()
  for _ in 0..10 {
    for (slot, size) in picks {
      heap.free(blocks[slot])
      blocks[slot] = heap.allocate(size % 16, size)
    }
  }

  report("a free and an allocation, among {live} blocks", start, 10 * picks.size)
}

// Resizes blocks at random, to sizes of up to 256 bytes.
fn resize_at_random(live: Size) {
  var heap = LeakHeap.new(live * 512, labels: 16), rng = random.new(1)
  var blocks = List.filled_by(live, slot => heap.allocate(u8(slot % 16), rng.below(256)))
  picks = List.filled_by(1 << 20, _ => (u32(rng.below(live)), u8(rng.below(256))))

  start = Clock.monotonic()
  for _ in 0..10 {
    for (slot, size) in picks { blocks[slot] = heap.resize(blocks[slot], size) }
  }

  report("a resize, among {live} blocks", start, 10 * picks.size)
}

// Grows a block through half of the largest region. Then it slides down over its own bytes, to fill
// all of the region, during an inspection.
fn swell_to_full_region() {
  var heap = LeakHeap.new((1 << 29) - 1, labels: 256)
  spacer = heap.allocate(0, 1 << 20)
  var block = heap.allocate(255, 0)
  for session in 1..=16 {
    _ = heap.inspect(heap.steps_left())
    block = heap.resize(block, session << 24)
    if edit heap.bytes(block) is some(bytes) { bytes[(session - 1) << 24..].fill(u8(session)) }
    heap.end_session()
    _ = heap.quiet_moment()
  }

  heap.free(spacer)
  start = Clock.monotonic()
  block = heap.resize(block, heap.capacity() - 8)
  report("moving a KiB, of 256 MiB", start, 1 << 18)
  for at, byte in (heap.bytes(block) else panic("a resized block is live"))[..1 << 28] {
    if byte != (at >> 24) + 1 { panic("a byte was lost") }
  }

  _ = heap.inspect(heap.steps_left())
  notice = heap.notice(255) else panic("the swelling was missed")
  forecast = heap.forecast() else panic("a notice has a forecast")
  if notice.latest.largest != 1 << 28 or forecast.sessions_left != 0 { panic("a size is wrong") }
  Console.print("{notice}\n{forecast}")
}

// Fills the largest region with the smallest blocks, which makes every step as slow as it can be.
fn inspect_full_region() {
  var heap = LeakHeap.new((1 << 29) - 1, labels: 256)
  blocks = heap.capacity() / 8 - 1
  for _ in 0..blocks { _ = heap.allocate(255, 0) }
  heap.end_session()
  _ = heap.quiet_moment()

  steps = heap.steps_left()
  start = Clock.monotonic()
  while not heap.inspect(1) {}
  report("a step at its slowest, in 512 MiB with {blocks} blocks", start, steps)
  if heap.census(255).overdue != blocks { panic("the census missed a block") }
}

// Hands over every block of the largest region when it's full, during an inspection.
fn hand_over_full_region() {
  var heap = LeakHeap.new((1 << 29) - 1, labels: 256)
  var blocks = List.filled_by(1 << 24, _ => heap.allocate(0, 0))
  blocks.push(heap.allocate(0, heap.free_bytes() - 8))
  usage = heap.usage(0)
  heap.end_session()
  _ = heap.quiet_moment()

  start = Clock.monotonic()
  for block in blocks { _ = heap.hand_over(block, 255) }
  report("handing over a block, of {blocks.size} that fill 512 MiB", start, blocks.size)
  _ = heap.inspect(heap.steps_left())
  if heap.usage(255) != usage or heap.free_bytes() != 0 { panic("a count is wrong") }
  if heap.census(0).overdue != blocks.size or heap.census(255).blocks != 0 {
    panic("the census isn't that of its quiet moment")
  }
}

// Runs for longer than a stamp can count, with a leak that's only one block in 20,000 sessions.
fn outlast_the_stamps() {
  sessions = 20_000_000
  var heap = LeakHeap.new(64 * 1024, labels: 2)
  start = Clock.monotonic()
  for session in 0..sessions {
    heap.free(heap.allocate(0, 1000))
    kept = heap.allocate(1, 24)
    if session % 20_000 != 0 { heap.free(kept) }
    heap.end_session()
    if session % 100 == 0 and heap.quiet_moment() { _ = heap.inspect(heap.steps_left()) }
  }

  report("a session, of {sessions} with an inspection every 100", start, sessions)
  warning = heap.warning(1) else panic("the leak was missed")
  if warning.latest.overdue != 1000 or heap.warning(0) is not none { panic("a count is wrong") }

  // The blocks of the first 11.6 million sessions have stopped aging, and none looks new again.
  var ancient = 0
  _ = heap.each_overdue(1, start: 0, steps: 128, (_, age) => { ancient += Int(age == 1 << 23) })
  if ancient != 581 { panic("an age is wrong") }
  Console.print("{warning}\n{heap.forecast() else panic("a leak has a forecast")}")
}

fn main() {
  churn(256)
  churn(100_000)
  resize_at_random(256)
  resize_at_random(100_000)
  swell_to_full_region()
  inspect_full_region()
  hand_over_full_region()
  outlast_the_stamps()
}
