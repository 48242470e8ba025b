// Forecasts beside memory that's held across quiet moments, and then given back.

import random
import ./device { Device }

test "the forecast leaves room for a batch that's sent every 50 sessions" {
  var device = Device.new(65_536, labels: 2)
  device.heap.allow_lifetime(1, 50)
  outlook = device.foresee((edit each, session) => {
    each.hold(1, 632, sessions: 49 - (session - 1) % 50)
    each.leak(0, 8)
  })

  // It fails as the batch fills, and larger records can bring that a round or two sooner.
  expect 1890 < device.heap.session < 2000
  expect outlook.errors(from: 1000).all(error => error.abs() <= 100)
}

// The batch fills, waits, drains and rests, each at once or over many sessions. The device can only
// fail when it's full, so a forecast may be up to a cycle too early.
fn expect_room_for_any_batch(edit device: Device, edit rng: random.Rng) {
  device.heap.allow_lifetime(1, 512)
  cycle = if rng.below(4) == 0 { 500 } else { 3 + rng.below(498) }
  filling = 1 + rng.below([1, cycle - 2][rng.below(2)])
  full_at = filling + rng.below(cycle - 1 - filling)
  draining = 1 + rng.below([1, cycle - 1 - full_at][rng.below(2)])

  // Blocks of one size leave no scraps, which a forecast can't foresee.
  blocks = 400 + rng.below(1000)
  outlook = device.foresee((edit each, session) => {
    at = (session - 1) % cycle
    for block in blocks * min(at, filling) / filling..blocks * min(at + 1, filling) / filling {
      each.hold(1, 16, sessions: full_at - at + block * draining / blocks)
    }

    each.leak(0, 16)
  })

  errors = outlook.errors(from: 1000)
  expect errors.size > 0 and errors.all(error => -cycle - 50 <= error <= 5)
}

test "beside any batch, the forecast is never too hopeful, and at most a cycle early" (seed: u64) {
  var device = Device.new(65_536, labels: 2), rng = random.new(seed)
  expect_room_for_any_batch(edit device, edit rng)
}

// It needs 9 quiet moments for its first forecast, by session 1,000.
test "any batch is left its room, however the quiet moments fall among its rounds" (seed: u64) {
  var device = Device.new(65_536, labels: 2), rng = random.new(seed)
  if rng.below(2) == 0 {
    device.quiet_every = 2 + rng.below(109)
  } else {
    device.steps = 1 + rng.below(60)
  }

  expect_room_for_any_batch(edit device, edit rng)
}

test "a slow batch that's draining as a period ends is still left its room" {
  var device = Device.new(65_536, labels: 2)
  device.heap.allow_lifetime(1, 512)
  outlook = device.foresee((edit each, session) => {
    if session % 324 == 1 {
      for block in 0..967 { each.hold(1, 16, sessions: 46 + block * 246 / 967) }
    }

    each.leak(0, 16)
  })

  errors = outlook.errors(from: 1000)
  expect errors.min() == 0 and errors.max() == 0
}

// How many bytes the forecast doesn't expect the leak to get.
fn Device.held_back(self) -> Int? {
  @heap.free_bytes() - 16 * (try @heap.forecast()).sessions_left
}

test "a batch is left room for 512 sessions, and for no more than 1,024" (seed: u64) {
  var device = Device.new(65_536, labels: 2), rng = random.new(seed)
  _ = device.leak_for(20 + rng.below(1100))
  device.hold(1, 15_992, sessions: 1)
  _ = device.leak_for(512)
  expect 16_000 <= (try device.held_back()) < 16_016
  _ = device.leak_for(513)
  expect (try device.held_back()) < 16
}

test "a permanent block isn't mistaken for the batch coming back" {
  var device = Device.new(65_536, labels: 2)
  _ = device.leak_for(20)
  device.hold(1, 15_992, sessions: 1)
  _ = device.leak_for(10)
  device.heap.make_permanent(device.heap.allocate(1, 10_000))
  _ = device.leak_for(10)
  expect 16_000 <= (try device.held_back()) < 16_016
}

test "the figures show the room that's left, which shrinks as the batch fills again" {
  var device = Device.new(65_536, labels: 2)
  _ = device.leak_for(20)
  device.hold(1, 15_992, sessions: 1)
  _ = device.leak_for(10)
  expect device.heap.forecast()?.batch_bytes == 16_000
  device.hold(1, 5992, sessions: 100)
  _ = device.leak_for(1)
  forecast = try device.heap.forecast()
  expect forecast.batch_bytes == 10_000 and forecast.working_bytes >= 10_000
  expect forecast.sessions_left
    == (forecast.free_bytes - forecast.working_bytes - forecast.stranded_bytes) / 16
}

test "gaps that are too small for both the leak and the batch are no use to either" {
  var device = Device.new(65_536, labels: 2)
  small = List.filled_by(200, _ => device.heap.allocate(1, 8))
  for at in 0..200 by 2 { device.heap.free(small[at]) }
  device.hold(1, 15_992, sessions: 1)
  _ = device.leak_for(20, size: 72)
  forecast = try device.heap.forecast()
  expect forecast.stranded_bytes == 1600 and forecast.batch_bytes == 16_000
}

test "a label's ups and downs from before a leak began aren't taken for a large batch" {
  var device = Device.new(65_536, labels: 2), rng = random.new(u64(each(0..10)))
  _ = device.serve(1000, (edit each, _) => each.hold(1, 8, sessions: rng.below(6)))
  _ = device.leak_for(20, size: 200)
  expect (try device.heap.forecast()).batch_bytes <= 6 * 16
}

test "a batch's room is kept once, with few quiet moments or an inspection in small steps" {
  var device = Device.new(65_536, labels: 2)
  (quiet_every, steps) = each((1, 1000), (30, 1000), (1, 8), (1, 1))
  device.quiet_every = quiet_every
  device.steps = steps
  device.heap.allow_lifetime(1, 50)
  outlook = device.foresee((edit each, session) => {
    each.hold(1, 632, sessions: 49 - (session - 1) % 50)
    each.leak(0, 8)
  })

  expect 1850 < outlook.end() <= 1900
  expect outlook.errors(from: 1000).all(error => -150 <= error <= 50)
}

test "a batch under the leaking label makes it look 41 times faster, without allow_lifetime" {
  var device = Device.new(65_536, labels: 2)
  (lifetime, sessions_left, speed) = each((0, 0, 656.0), (50, 869, 16.0))
  device.heap.allow_lifetime(0, lifetime)
  outlook = device.foresee((edit each, session) => {
    each.hold(0, 632, sessions: 49 - (session - 1) % 50)
    each.leak(0, 8)
  })

  forecast = try outlook.forecasts[1025]
  expect forecast.sessions_left == sessions_left and forecast.bytes_per_session == speed
  expect outlook.end() == 1900
}
