// Forecasts of a leak that goes on after its label has parted with old blocks.

import random
import slowleak { Block }
import ./device { Device, Outlook }

type Way = make_permanent | hand_over | free | shrink

fn Device.part_with(edit self, block: Block, way: Way) {
  match way {
    :make_permanent => @heap.make_permanent(block)
    :hand_over => _ = @heap.hand_over(block, 1)
    :free => @heap.free(block)
    :shrink => _ = @heap.resize(block, 0)
  }
}

fn leak_beside_table(size: Int, goes_at: Int, way: Way) -> Outlook {
  var device = Device.new(65_536, labels: 2)
  block = device.heap.allocate(0, size)
  device.foresee((edit each, session) => {
    if session == goes_at { each.part_with(block, way) }
    if session % 10 == 0 { each.leak(0, 1000) }
  })
}

test "a table that's made permanent or handed over doesn't upset the forecast" {
  (size, goes_at, end) = each((20_000, 200, 430), (32_000, 100, 310))
  outlook = leak_beside_table(size, goes_at, each(Way.make_permanent, Way.hand_over))
  expect end - 10 <= outlook.end() <= end
  expect outlook.errors(from: goes_at).all(error => error.abs() <= 40)
}

test "a warning gives the bytes of a table that was made permanent, and adds them back" {
  var device = Device.new(65_536, labels: 2)
  block = device.heap.allocate(0, 20_000)
  (last, parted) = each((199, 0), (200, 20_008), (210, 20_008))
  _ = device.serve(last, (edit each, session) => {
    if session == 200 { each.heap.make_permanent(block) }
    if session % 10 == 0 { each.leak(0, 1000) }
  })

  warning = try device.heap.warning(0)
  expect warning.parted_since_first == parted and warning.parted_since_recent == parted
  if last >= 200 { expect warning.bytes_per_session() == 100.8 }
}

// It may be early, since the table counts as a batch.
test "a table that's freed doesn't make the forecast hopeful" {
  (size, goes_at, end) = each((20_000, 200, 610), (32_000, 100, 620))
  outlook = leak_beside_table(size, goes_at, :free)
  expect outlook.end() == end and outlook.errors(from: goes_at).all(error => error <= 40)
}

test "cleaning up lost blocks doesn't make the leak look slower" {
  var device = Device.new(65_536, labels: 2), warnings = 0
  outlook = device.foresee((edit each, session) => {
    if session > 1000 and each.heap.warning(0) is not none { warnings += 1 }
    if session <= 1000 { each.hold(0, 40, sessions: 1000 - session) } else { each.leak(0, 40) }
  })

  speeds = outlook.forecasts[1000..].filter_map(forecast => forecast?.bytes_per_session)
  expect 2290 < outlook.end() <= 2303 and speeds.size == warnings > 1250
  expect speeds.all(speed => 40.0 <= speed <= 56.0)
}

// The table is freed during the inspection that accuses the label, and so teaches it a lifetime.
test "a leak looks no slower when a table's lifetime stops its newer losses from being overdue" {
  var device = Device.new(65_536, labels: 2)
  device.steps = 50
  device.hold(0, 5000, sessions: 26)
  _ = device.leak_for(45)
  expect device.heap.usual_lifetime(0) == 31
  expect 13.0 <= (try device.heap.forecast()).bytes_per_session <= 16.0
}

// Takes the oldest of the blocks, the newest or any.
fn draw_some(edit blocks: List<Block>, edit rng: random.Rng) -> List<Block> {
  order = rng.below(3)
  count = min([1, 1 + rng.below(blocks.size + 1), blocks.size][rng.below(3)], blocks.size)
  List.filled_by(count, _ => blocks.remove([0, blocks.size - 1, rng.below(blocks.size)][order]))
}

// Up to three times, the suspect parts with some of its tables and lost blocks, in any way, at once
// or bit by bit, and perhaps during an inspection. Spikes may leave its warning to the floors.
test "however a suspect parts with old blocks, its leak is forecast at its speed" (seed: u64) {
  set_time_limit(120s)
  var device = Device.new(65_536, labels: 2), rng = random.new(seed)
  if rng.below(2) == 0 { device.steps = 50 }
  var blocks = List.filled_by(rng.below(4), _ => device.heap.allocate(0, rng.below(8000)))
  var leaving = List<Block>()
  gap = 1 + rng.below(6)
  has_spikes = rng.below(2) == 0
  at_a_time = [2, 10_000][rng.below(2)]
  times = List.filled_by(3, _ => 10 + rng.below([100, 1200][rng.below(2)]))

  for session in 1..=1500 {
    if session % gap == 0 { blocks.push(device.heap.allocate(0, 16 * gap - 8)) }
    for _ in 0..if has_spikes and session % 20 == 0 { rng.below(200) } else { 0 } {
      device.hold(0, 0, sessions: 1)
    }

    if times.has(session) { leaving.append(draw_some(edit blocks, edit rng)) }
    if device.heap.warning(0) is not none {
      for _ in 0..min(at_a_time, leaving.size) {
        device.part_with(leaving.remove(0), try rng.choice(Way.all))
      }
    }

    device.finish_session()

    // It loses 16. Even left alone, it looks a ninth slower just before its ninth rise. The newest
    // block isn't an old one, so parting with that may count.
    if device.heap.warning(0) is some(warning) {
      least = 13.0 - F64(16 * gap) / F64(warning.latest.session - warning.first.session)
      expect least <= warning.bytes_per_session() <= (try device.heap.forecast()).bytes_per_session
    }
  }
}

// A suspect learns no lifetimes, so all of these blocks are overdue when they go.
test "overdue blocks that just come and go aren't taken as lost" {
  var device = Device.new(65_536), rng = random.new(0)
  kind = each(0..4)
  _ = device.serve(2000, (edit each, session) => {
    each.leak(0, 8)
    if session < 1000 { return }
    match kind {
      0 => each.hold(0, 200, sessions: 20)
      1 => each.hold(0, 8, sessions: rng.below(20))
      2 => if session % 50 == 20 { each.hold(0, 4000, sessions: 5) }
      else => for size in [4000, 8] { each.resize_buffer(size) }
    }
  })

  expect 16.0 <= (try device.heap.forecast()).bytes_per_session < 19.0
}

// Filling the log comes to 2 bytes a session, and its first round of blocks to 1 more.
test "the blocks of a log that has been full since the leak began aren't taken as lost" {
  var device = Device.new(65_536)
  _ = device.serve(2000, (edit each, session) => {
    each.hold(0, 192, sessions: 20)
    if session % 5 == 0 { each.leak(0, 72) }
  })

  expect 16.0 <= (try device.heap.forecast()).bytes_per_session < 19.0
}
