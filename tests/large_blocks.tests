// Forecasts beside a block that keeps coming back, and needs one large gap.

import random
import slowleak { OutOfMemory }
import ./device { Device }

fn Device.leak_beside_batch(edit self, blocks: Int, size: Int) {
  for _ in 0..if @heap.session % 10 == 0 { blocks } else { 0 } { @hold(1, size, sessions: 2) }
  @leak(0, 8)
}

test "the forecast says 0 once no gap can hold the batch, and while it's refused" {
  var device = Device.new(65_536, labels: 2)
  outlook = device.foresee((edit each, _) => each.leak_beside_batch(1, 24_000))
  expect 900 < outlook.end() <= 921
  for _ in 0..=400 {
    forecast = try device.heap.forecast()
    expect forecast.sessions_left == 0 and forecast.stranded_bytes == forecast.free_bytes
    device.leak_beside_batch(1, 24_000) catch OutOfMemory(_) { device.leak(0, 8) }
    device.finish_session()
  }
}

test "a batch of small blocks needs no large gap" {
  var device = Device.new(65_536, labels: 2)
  outlook = device.foresee((edit each, _) => each.leak_beside_batch(500, 40))
  expect 2390 < outlook.end() <= 2411
  expect 1400 <= (try outlook.forecasts[920]).sessions_left <= 1500
}

// The block is held for a while or freed in its own session, and may have small ones with it. The
// leak comes before it, and leaves its gap whole, or after it.
test "beside any large block, the forecast runs out just as its gaps do" (seed: u64) {
  set_time_limit(120s)
  var device = Device.new(32_768, labels: 2), rng = random.new(seed)
  device.heap.allow_lifetime(1, 100)
  size = 2000 + rng.below(18_000)
  cycle = 2 + rng.below(99)
  sessions = rng.below(cycle)
  small = [0, rng.below(50)][rng.below(2)]
  leaks_first = rng.below(2) == 0
  _ = device.leak_for(20)
  outlook = device.foresee((edit each, session) => {
    if leaks_first { each.leak(0, 8) }
    if session % cycle == 1 {
      each.hold(1, size, sessions)
      for _ in 0..small { each.hold(1, 8, sessions) }
    }

    if not leaks_first { each.leak(0, 8) }
  })

  // The last session may fail for scraps that it leaves itself, and the last gap may be split a
  // cycle before the block is next wanted.
  expect (try device.heap.forecast()).sessions_left <= 1
  expect (try outlook.forecasts.find_where(each => each?.sessions_left == 0))
    >= outlook.end() - cycle - 2
}

// A block of 40,000 bytes has come and gone, so there's no room for two.
fn after_large_block() -> Device {
  var device = Device.new(65_536, labels: 3)
  device.hold(1, 40_000, sessions: 1)
  _ = device.leak_for(20)
  device
}

test "a block that has come again needs no gap, even if it's smaller or has another label" {
  var device = after_large_block()
  (label, size) = each((u8(1), 40_000), (u8(1), 25_000), (u8(2), 40_000))
  block = device.heap.allocate(label, size)
  expect device.heap.forecast()?.missing_gap_bytes == 0
  device.heap.make_permanent(block)
  expect device.heap.forecast()?.missing_gap_bytes == 40_008
}

test "a smaller block of another label isn't taken for a large block coming again" {
  var device = after_large_block()
  block = device.heap.allocate(2, 30_000)
  expect device.heap.forecast()?.missing_gap_bytes == 40_008
  device.heap.free(block)
  expect device.heap.forecast()?.missing_gap_bytes == 0
}

test "a block that was there before a large one last went isn't taken for it coming again" {
  var device = after_large_block()
  device.leak(1, 12_000)
  device.heap.free(device.heap.allocate(1, 40_000))
  device.leak(2, 30_000)
  expect device.heap.forecast()?.missing_gap_bytes == 40_008
}

test "a buffer that has shrunk needs a gap for what it gave back, until it has grown again" {
  var device = Device.new(65_536, labels: 2)
  _ = device.leak_for(20, label: 1)
  for size in [40_000, 0, 20_000, 40_000, 12_000] {
    device.resize_buffer(size)
    expect device.heap.forecast()?.missing_gap_bytes == 0
  }

  device.resize_buffer(0)
  device.leak(1, 30_000)
  expect device.heap.forecast()?.missing_gap_bytes == 40_000
}

test "the forecast says 0 until it forgets a one-off block whose gap is gone for good" {
  var device = Device.new(65_536, labels: 2)
  device.heap.free(device.heap.allocate(1, 40_000))
  device.heap.make_permanent(device.heap.allocate(1, 25_000))
  outlook = device.foresee((edit each, _) => each.leak(0, 8))
  for forecast in outlook.forecasts[9..1024] {
    expect forecast?.sessions_left == 0 and forecast?.missing_gap_bytes == 40_008
  }

  expect "{try outlook.forecasts[1024]}"
    == "about 1307 sessions left: losing 16.0 bytes a session, "
      + "with 20912 free, less 0 for work and 0 stranded"
  expect outlook.end() == 2332
}
