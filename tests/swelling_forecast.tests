// Forecasts beside a label that has a notice.

import random
import ./device { Device }

test "the forecast keeps free twice the size that a swelling block will have reached" {
  var device = Device.new(65_536)
  _ = device.serve(100, (edit each, session) => each.replace_buffer(16 * session))
  forecast = try device.heap.forecast()
  expect 1100 <= forecast.sessions_left <= 1250 and forecast.stranded_bytes == 0
  expect forecast.swelling_bytes / (2 * 16) == 100 + forecast.sessions_left
  expect forecast.sessions_left == (forecast.free_bytes - forecast.working_bytes) / 16
}

test "no forecast is too hopeful, whether the block is replaced, resized or doubled" {
  var device = Device.new(65_536)
  way = each(0..3)
  outlook = device.foresee((edit each, session) => match way {
    0 => each.replace_buffer(16 * session)
    1 => each.resize_buffer(16 * session)
    else => each.double_buffer_to(16 * session)
  })

  expect outlook.errors(from: outlook.start()).all(error => error <= 0)
}

test "a swelling block and another label's leak are added up" {
  var device = Device.new(65_536, labels: 2)
  _ = device.serve(100, (edit each, session) => {
    each.replace_buffer(16 * session)
    each.leak(1, 8)
  })

  forecast = try device.heap.forecast()
  expect forecast.bytes_per_session == 32.0 and 800 <= forecast.sessions_left <= 900
}

test "a label that has a warning and a notice counts once" {
  var device = Device.new(65_536)
  _ = device.serve(100, (edit each, session) => {
    each.resize_buffer(16 * session)
    each.leak(0, 40)
  })

  expect device.heap.warning(0) is not none and device.heap.notice(0) is not none
  forecast = try device.heap.forecast()
  expect forecast.bytes_per_session == 64.0
  expect forecast.swelling_bytes / (2 * 16) == 100 + forecast.sessions_left
}

test "the largest block's speed counts, even while its label's bytes fall" {
  var device = Device.new(65_536)
  for sessions in 0..100 {
    for _ in 0..2 { device.hold(0, 8, sessions) }
  }

  _ = device.serve(50, (edit each, session) => each.resize_buffer(16 * session))
  expect device.heap.forecast()?.bytes_per_session == 16.0
}

test "a block that slows down is still forecast at its average speed" {
  var device = Device.new(65_536)
  _ = device.serve(
    201,
    (edit each, session) => each.resize_buffer(16 * (session + min(session, 101))),
  )
  expect device.heap.forecast()?.bytes_per_session == 24.0
}

test "each swelling label is left its own room, even before it has been inspected again" {
  var device = Device.new(65_536, labels: 2)
  var other = device.heap.allocate(1, 0)
  for session in 1..=50 {
    _ = device.heap.inspect(device.heap.steps_left())
    device.resize_buffer(16 * session)
    other = device.heap.resize(other, 24 * session)
    device.heap.end_session()
    expect device.heap.quiet_moment()
  }

  forecast = try device.heap.forecast()
  expect forecast.bytes_per_session == 40.0
  expect forecast.swelling_bytes / (2 * 40) == 50 + forecast.sessions_left
}

test "gaps that are too small for a swelling block don't count" {
  var device = Device.new(65_536, labels: 2)
  small = List.filled_by(800, _ => device.heap.allocate(1, 40))
  for at in 0..800 by 2 { device.heap.free(small[at]) }

  // The work that left the gaps is remembered for two periods, and its room would hide them.
  for _ in 0..2000 { device.finish_session() }
  outlook = device.foresee((edit each, session) => each.replace_buffer(16 * session))
  expect outlook.errors(from: outlook.start()).all(error => error <= 0)
}

test "ups and downs from before a block began to grow aren't taken for a large batch" {
  var device = Device.new(65_536, labels: 2), rng = random.new(u64(each(0..10)))
  _ = device.serve(1020, (edit each, session) => {
    each.resize_buffer(64 + 200 * max(session - 1000, 0))
    if session <= 1000 { each.hold(1, 8, sessions: rng.below(6)) }
  })

  expect (try device.heap.forecast()).batch_bytes <= 6 * 16
}
