import random
import slowleak { Block, Census }
import ./device { Device }

test "only the leaking label is flagged, with the counts behind it" {
  var device = Device.new(16_384, labels: 3)
  for session in 0..45 {
    expect device.suspects() == if session < 40 { [] } else { [1] }
    device.hold(0, 100, sessions: 3)
    device.hold(2, 50, sessions: 0)
    device.hold(1, 20, sessions: 1)
    if session >= 10 and session % 3 == 0 { device.leak(1, 20) }
    device.finish_session()
  }

  // The block that leaks in session 12 is overdue from 14, and another is every third session.
  // The eighth rise is at 38, when a block grows old, and the population next grows at 40.
  warning = try device.heap.warning(1)
  first = Census {
    session: 14,
    blocks: 2,
    overdue: 1,
    overdue_footprint: 32,
    usual_lifetime: 1,
    lifetimes_seen: 13,
  }

  expect warning.first == first and warning.latest == device.heap.census(1)
  expect warning.rises == 10 and warning.level_for == 1
  expect "{warning}"
    == "label 1 rose at 10 quiet moments between sessions 14 and 45: "
      + "live blocks 2 -> 12, overdue 1 -> 11 (352 bytes), usual lifetime 1 from 44 frees"
}

test "permanent blocks aren't suspects however many there are, and don't hide a leak" {
  var device = Device.new(16_384, labels: 2)
  for _ in 0..100 {
    for label in [u8(0), 1] { device.heap.make_permanent(device.heap.allocate(label, 8)) }
    device.leak(1, 8)
    device.finish_session()
    expect device.heap.warning(0) is none
  }

  expect device.heap.warning(1)?.latest.overdue == 100
}

test "declaring a suspect's blocks permanent clears it at once" {
  var device = Device.new(4096)
  blocks = device.leak_for(20)
  expect device.suspects() == [0]
  for block in blocks { device.heap.make_permanent(block) }
  expect device.suspects().is_empty()
}

test "a pool of a fixed size isn't a suspect as its blocks stop being replaced" {
  var device = Device.new(8192), pool = List<Block>()
  for _ in 0..60 { pool.push(device.heap.allocate(0, 8)) }
  for stuck in 0..60 {
    for edit block in pool[stuck..] {
      device.heap.free(block)
      block = device.heap.allocate(0, 8)
    }

    device.finish_session()
    expect device.suspects().is_empty()
  }

  expect device.heap.census(0).overdue == 59
}

// A pool of 100 gains a block in each of sessions 5, 10, … 50, which is too little to stand out
// from the dip in session 3. From session 80 on its blocks are no longer replaced, and grow old.
// Up to `noise` more blocks are live at each quiet moment.
fn is_ever_flagged_as_it_ages(noise: Int, edit rng: random.Rng) -> Bool {
  var device = Device.new(8192), pool = List<Block>()
  device.heap.allow_lifetime(0, 1)
  for _ in 0..100 { pool.push(device.heap.allocate(0, 8)) }
  for session in 0..200 {
    for _ in 0..if session == 0 { 8000 } else { 0 } { device.heap.free(device.heap.allocate(0, 8)) }
    replaced = if session >= 80 { 0 } else if session == 3 { 60 } else { 50 }
    for edit block in pool[..replaced] {
      device.heap.free(block)
      block = device.heap.allocate(0, 8)
    }

    if 5 <= session <= 50 and session % 5 == 0 { device.leak(0, 8) }
    for _ in 0..if session == 60 { noise } else { rng.below(noise + 1) } {
      device.hold(0, 8, sessions: 1)
    }

    device.finish_session()
    if not device.suspects().is_empty() { return true }
  }

  false
}

test "a label that rose and is now level doesn't become a suspect as its blocks grow old" {
  var rng = random.new(u64(each(0..10)))
  expect not is_ever_flagged_as_it_ages(each(0, 1, 3), edit rng)
}

test "a log that's filling is a suspect until soon after it wraps, unless its lifetime is allowed" {
  var device = Device.new(16_384, labels: 2)
  device.heap.allow_lifetime(1, 100)
  for session in 0..400 {
    for label in [u8(0), 1] { device.hold(label, 8, sessions: 100) }
    device.finish_session()
    expect device.suspects() == if 8 <= session < 107 { [0] } else { [] }
  }
}

// Its records are overdue, since over 99% of the label's blocks are freed in their own session.
test "a batch that's sent every 50 sessions is only a suspect in its first three rounds" {
  var device = Device.new(4096)
  for session in 0..1000 {
    for _ in 0..200 { device.heap.free(device.heap.allocate(0, 8)) }
    device.hold(0, 8, sessions: 49 - session % 50)
    device.finish_session()
    if session >= 150 { expect device.suspects().is_empty() }
  }
}

fn Device.resize(edit self, edit held: List<Block>, size: Int) {
  while held.size < size { held.push(@heap.allocate(0, 8)) }
  for block in held.split_off(size) { @discard(block) }
}

// The populations of up to 120 sessions: a few climbs, falls, jumps and level stretches.
fn draw_cycle(edit rng: random.Rng) -> List<Int> {
  var cycle = List<Int>(), from = rng.below(60)
  for _ in 0..=rng.below(3) {
    to = if rng.below(4) == 0 { from } else { rng.below(60) }
    sessions = 1 + rng.below(40)
    for step in 1..=sessions { cycle.push(from + (to - from) * step / sessions) }
    from = if rng.below(2) == 0 { to } else { rng.below(60) }
  }

  cycle
}

// A climb looks like a leak at first, so it may take a few rounds to learn.
test "a population that repeats is a suspect in few of its rounds, whatever its shape" (seed: u64) {
  var device = Device.new(4096), rng = random.new(seed), held = List<Block>(), accused = 0
  cycle = draw_cycle(edit rng)
  for _ in 0..30 {
    var was_suspect = false
    for population in cycle {
      device.resize(edit held, population)
      device.finish_session()
      if not device.suspects().is_empty() { was_suspect = true }
    }

    accused += Int(was_suspect)
  }

  expect accused <= 6
}

test "an idle device's quiet moments don't clear a warning" {
  var device = Device.new(4096)
  _ = device.leak_for(20)
  for _ in 0..100 {
    expect not device.heap.quiet_moment() and device.heap.inspect(100)
  }

  expect device.suspects() == [0]
}

test "a population that only wobbles isn't a suspect" (seed: u64) {
  var device = Device.new(4096), rng = random.new(seed)
  for _ in 0..1500 {
    device.work_noisily(edit rng)
    device.finish_session()
    expect device.suspects().is_empty()
  }
}

// About 50 blocks are overdue at any time, and that count wanders over hundreds of sessions. It
// really does rise for the first 1000.
test "a level population of rare, long-lived blocks isn't a suspect once it has settled" {
  var device = Device.new(8192), rng = random.new(u64(each(0..8)))
  for session in 0..5000 {
    for _ in 0..rng.below(40) {
      device.hold(0, 8, sessions: if rng.below(200) == 0 { rng.below(1000) } else { 0 })
    }

    device.finish_session()
    if session >= 2000 { expect device.suspects().is_empty() }
  }
}

test "a leak that starts late is found among its noisy peers" (seed: u64) {
  var device = Device.new(8192), rng = random.new(seed)
  while device.suspects().is_empty() {
    device.work_noisily(edit rng)
    if device.heap.session >= 500 and rng.below(5) == 0 { device.leak(0, 8) }
    device.finish_session()
    expect device.heap.session < 2000
  }

  expect device.heap.session > 500
}

// Runs a leak of one block in four sessions among noisy peers, and returns the blocks that it lost.
fn leak_noisily(edit device: Device, edit rng: random.Rng, sessions: Int) -> List<Block> {
  var lost = List<Block>()
  for session in 0..sessions {
    device.work_noisily(edit rng)
    if session % 4 == 0 { lost.push(device.heap.allocate(0, 8)) }
    device.finish_session()
  }

  lost
}

fn device_in_service(edit rng: random.Rng, sessions: Int) -> Device {
  var device = Device.new(32_768)
  for _ in 0..sessions {
    device.work_noisily(edit rng)
    device.finish_session()
  }

  device
}

test "one outage, late in a device's life, doesn't hide a later leak" {
  var rng = random.new(0)
  var device = device_in_service(edit rng, sessions: 20_000)
  for _ in 0..300 { device.hold(0, 8, sessions: 20) }
  _ = leak_noisily(edit device, edit rng, sessions: 2000)
  expect device.suspects() == [0]
}

test "a leak that goes on after its blocks were cleaned up is flagged again" {
  var rng = random.new(0)
  var device = device_in_service(edit rng, sessions: 20_000)
  lost = leak_noisily(edit device, edit rng, sessions: 1200)
  expect device.suspects() == [0]
  for block in lost { device.discard(block) }
  _ = leak_noisily(edit device, edit rng, sessions: 2400)
  expect device.suspects() == [0]
}

// The spike's blocks come and go at once or bit by bit, and may or may not be overdue. The leak may
// be a suspect before it, and stays much smaller than it.
test "a leak is flagged soon after a first spike, whatever its shape and whenever it is" (
  seed: u64,
) {
  var rng = random.new(seed), spike = List<Block>()
  var device = device_in_service(edit rng, sessions: 1000 + rng.below(6000))
  if rng.below(2) == 0 { device.heap.allow_lifetime(0, 127) }
  if rng.below(2) == 0 {
    _ = leak_noisily(edit device, edit rng, sessions: rng.below(600))
  }

  height = 600 + rng.below(300)
  for target in [height, height, 0] {
    sessions = if rng.below(2) == 0 { 1 } else { 1 + rng.below(40) }
    from = spike.size
    for step in 1..=sessions {
      device.resize(edit spike, from + (target - from) * step / sessions)
      device.work_noisily(edit rng)
      device.finish_session()
    }
  }

  _ = leak_noisily(edit device, edit rng, sessions: 1200)
  expect device.suspects() == [0]
}
