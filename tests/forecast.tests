import random
import slowleak { Block, Forecast }
import ./device { Device }

fn Device.sessions_left(self) -> Int? { @heap.forecast()?.sessions_left }

fn leak_steadily(edit device: Device) {
  device.leak(0, 20)
  device.leak(1, 8)
  device.hold(2, 3000, sessions: 0)
}

test "steady leaks are added up, and room is left for a session's own work" {
  var device = Device.new(16_384, labels: 3)
  for session in 0..30 {
    expect (device.heap.forecast() is none) == (session < 9)
    leak_steadily(edit device)
    device.finish_session()
  }

  forecast = try device.heap.forecast()
  expect forecast.bytes_per_session == 32.0 + 16.0 and forecast.working_bytes == 3008
  expect forecast.free_bytes == device.heap.free_bytes()
  expect device.foresee((edit each, _) => leak_steadily(edit each)).finished()
    == forecast.sessions_left
  expect device.sessions_left() == 0
}

// Leaves gaps that would each just hold a block of one of these sizes, and that can never join.
fn Device.leave_gaps(edit self, label: u8, sizes: [Int]) {
  var spacers = List<Block>()
  for size in sizes {
    spacers.push(@heap.allocate(label, size))
    @heap.make_permanent(@heap.allocate(label, 8))
  }

  @finish_session()
  for block in spacers { @heap.free(block) }
}

test "free bytes in gaps that are too small for the leak don't count" {
  var device = Device.new(16_384, labels: 2)
  device.leave_gaps(1, List.filled(100, 56))
  _ = device.leak_for(20, size: 72)
  forecast = try device.heap.forecast()
  expect forecast.stranded_bytes == 100 * 64
  expect device.foresee((edit each, _) => each.leak(0, 72)).finished() == forecast.sessions_left
}

test "gaps that are only just too small for the leak don't lengthen the forecast" {
  var device = Device.new(131_072, labels: 2)
  device.leave_gaps(1, List.filled(90, 1024))
  _ = device.leak_for(20, size: 1100)
  left = try device.sessions_left()
  expect device.foresee((edit each, _) => each.leak(0, 1100)).finished() == left
}

fn leak_large_and_small(edit device: Device) {
  device.leak(0, 1100)
  device.leak(1, 8)
}

test "a second leak of small blocks doesn't make small gaps count for the first" {
  var device = Device.new(131_072, labels: 3)
  device.leave_gaps(2, List.filled(90, 800))
  for _ in 0..20 {
    leak_large_and_small(edit device)
    device.finish_session()
  }

  left = try device.sessions_left()
  expect device.foresee((edit each, _) => leak_large_and_small(edit each)).finished() == left
}

// It can't foresee the scraps that the leaks will leave, so it may say too much before the end.
test "steady leaks among any gaps never outlast the forecast, or fail with much left" (seed: u64) {
  var device = Device.new(131_072, labels: 4), rng = random.new(seed)
  var leaks: List<Int> = [400 + rng.below(700)]
  for _ in 0..rng.below(3) {
    leaks.insert(rng.below(2), 1 + rng.below([60, 1100][rng.below(2)]))
  }

  typical = if rng.below(2) == 0 { (try leaks.max()) - 50 } else { rng.below(1200) }
  device.leave_gaps(3, List.filled_by(rng.below(70), _ => typical + rng.below(60)))

  // The blocks that left the gaps count as a batch for two periods.
  for _ in 0..2 {
    for _ in 0..512 { device.heap.end_session() }
    device.finish_session()
  }

  outlook = device.foresee((edit each, _) => {
    for label, size in leaks { each.leak(u8(label), size) }
  })

  expect outlook.errors(from: outlook.start()).all(error => error >= 0)
  expect (try outlook.forecasts[outlook.finished()]).sessions_left <= 2
}

fn leak_at_random(edit device: Device, edit rng: random.Rng) {
  if rng.below(4) == 0 { device.leak(0, 10 + rng.below(30)) }
  for _ in 0..5 { device.hold(1, rng.below(200), sessions: rng.below(3)) }
}

// By chance such a leak can pause for so long that it's cleared for a while, so this judges the
// forecasts of 600 sessions together.
test "a leak that comes at random is mostly forecast to within a factor of two" (seed: u64) {
  var device = Device.new(16_384, labels: 2), rng = random.new(seed), good = 0
  outlook = device.foresee((edit each, _) => leak_at_random(edit each, edit rng))
  expect outlook.finished() >= 700
  for session in 100..700 {
    actual = outlook.finished() - session
    left = outlook.forecasts[session]?.sessions_left else continue
    if actual / 2 < left < actual * 2 { good += 1 }
  }

  expect good >= 450
}

test "the forecast follows a leak that speeds up" {
  var device = Device.new(65_536)
  _ = device.leak_for(1000)
  _ = device.leak_for(64, size: 192)
  expect device.heap.forecast()?.bytes_per_session == 200.0
}

test "a leak that slows down is still forecast at its average speed" {
  var device = Device.new(65_536)
  _ = device.leak_for(101, size: 192)
  _ = device.leak_for(100)
  expect device.heap.forecast()?.bytes_per_session == (200.0 + 16.0) / 2.0
}

test "a burst of work at start-up is forgotten by a later forecast" {
  var device = Device.new(65_536)
  device.hold(0, 60_000, sessions: 0)
  _ = device.leak_for(3000)

  // The leak can't use the last 8 bytes of the gap that the burst left.
  expect device.sessions_left() == (device.heap.free_bytes() - 8) / 16
  expect device.heap.forecast()?.working_bytes == 0
}

test "the forecast counts down between quiet moments" {
  var device = Device.new(4096)
  _ = device.leak_for(20)
  before = try device.sessions_left()
  for _ in 0..5 { device.heap.end_session() }
  expect device.sessions_left() == before - 5
}

test "a suspect whose blocks grow in number but not in bytes still has a forecast" {
  var device = Device.new(16_384)
  large = device.heap.allocate(0, 8000)
  for _ in 0..200 { device.hold(0, 8, sessions: 0) }
  for session in 0..20 {
    device.leak(0, 8)
    if session == 19 { device.heap.free(large) }
    device.finish_session()
  }

  expect device.suspects() == [0] and device.heap.forecast()?.bytes_per_session == 16.0
}

test "a forecast's text gives its counts, and doesn't round a tiny leak to nothing" {
  fast = Forecast {
    sessions_left: 10,
    bytes_per_session: 48.0,
    free_bytes: 900,
    working_bytes: 400,
    stranded_bytes: 16,
  }

  expect "{fast}"
    == "about 10 sessions left: losing 48.0 bytes a session, "
      + "with 900 free, less 400 for work and 16 stranded"
  batched = Forecast { ..fast, batch_bytes: 320 }
  expect "{batched}".ends_with("less 400 for work (320 of it for a batch) and 16 stranded")
  expect "{Forecast { ..fast, swelling_bytes: 64 }}".contains("work (64 of it for swelling) and")
  expect "{Forecast { ..batched, swelling_bytes: 64 }}".contains("a batch, 64 for swelling) and")
  expect "{Forecast { ..fast, missing_gap_bytes: 808 }}".ends_with(
    "stranded (no gap can hold 808 bytes again)"
  )
  slow = Forecast { ..fast, bytes_per_session: 0.0016 }
  expect "{slow}".contains("losing 0.001600 bytes")
}
