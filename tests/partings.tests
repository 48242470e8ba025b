// Forecasts of a leak that goes on after its label has parted with old blocks.

import slowleak { Block }
import ./device { Device, Outlook }

type Way = make_permanent | hand_over | free

fn Device.part_with(edit self, block: Block, way: Way) {
  match way {
    :make_permanent => @heap.make_permanent(block)
    :hand_over => _ = @heap.hand_over(block, 1)
    :free => @heap.free(block)
  }
}

fn leak_beside_table(size: Int, goes_at: Int, way: Way) -> Outlook {
  var device = Device.new(65_536, labels: 2)
  block = device.heap.allocate(0, size)
  device.foresee((edit each, session) => {
    if session == goes_at { each.part_with(block, way) }
    if session % 10 == 0 { each.leak(0, 1000) }
  })
}

test "a table that's made permanent or handed over doesn't upset the forecast" {
  (size, goes_at, end) = each((20_000, 200, 430), (32_000, 100, 310))
  outlook = leak_beside_table(size, goes_at, each(Way.make_permanent, Way.hand_over))
  expect end - 10 <= outlook.end() <= end
  expect outlook.errors(from: goes_at).all(error => error.abs() <= 40)
}

// It may be early, since the table counts as a batch.
test "a table that's freed doesn't make the forecast hopeful" {
  (size, goes_at) = each((20_000, 200), (32_000, 100))
  outlook = leak_beside_table(size, goes_at, :free)
  expect outlook.end() == 620 and outlook.errors(from: goes_at).all(error => error <= 40)
}

test "cleaning up lost blocks doesn't make the leak look slower" {
  var device = Device.new(65_536, labels: 2), warnings = 0
  outlook = device.foresee((edit each, session) => {
    if session > 1000 and each.heap.warning(0) is not none { warnings += 1 }
    if session <= 1000 { each.hold(0, 40, sessions: 1000 - session) } else { each.leak(0, 40) }
  })

  speeds = outlook.forecasts[1000..].filter_map(forecast => forecast?.bytes_per_session)
  expect 2290 < outlook.end() <= 2303 and speeds.size == warnings > 1250
  expect speeds.all(speed => 40.0 <= speed <= 56.0)
}
