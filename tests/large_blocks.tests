// Forecasts beside a block that keeps coming back, and needs one large gap.

import slowleak { OutOfMemory }
import ./device { Device }

fn Device.leak_beside_batch(edit self, blocks: Int, size: Int) {
  for _ in 0..if @heap.session % 10 == 0 { blocks } else { 0 } { @hold(1, size, sessions: 2) }
  @leak(0, 8)
}

test "the forecast says 0 once no gap can hold the batch, and while it's refused" {
  var device = Device.new(65_536, labels: 2)
  outlook = device.foresee((edit each, _) => each.leak_beside_batch(1, 24_000))
  expect 900 < outlook.end() <= 921
  for _ in 0..=400 {
    forecast = try device.heap.forecast()
    expect forecast.sessions_left == 0 and forecast.stranded_bytes == forecast.free_bytes
    device.leak_beside_batch(1, 24_000) catch OutOfMemory(_) { device.leak(0, 8) }
    device.finish_session()
  }
}

test "a batch of small blocks needs no large gap" {
  var device = Device.new(65_536, labels: 2)
  outlook = device.foresee((edit each, _) => each.leak_beside_batch(500, 40))
  expect 2390 < outlook.end() <= 2411
  expect 1400 <= (try outlook.forecasts[920]).sessions_left <= 1500
}
