import random
import ./device { Device }

test "a notice gives the sizes behind it, whether the block is replaced or resized" {
  var device = Device.new(65_536)
  is_resized = each(false, true)
  _ = device.serve(9, (edit each, session) => {
    if is_resized { each.resize_buffer(16 * session) } else { each.replace_buffer(16 * session) }
  })

  expect "{try device.heap.notice(0)}"
    == "label 0 swelled at 8 quiet moments between sessions 1 and 9: "
      + "largest block 16 -> 144 bytes, live blocks 1 -> 1 (24 -> 152 bytes)"
}

test "a block that's replaced by ever larger ones has a notice to the end, and no warning" {
  var device = Device.new(65_536)
  service = device.serve(5000, (edit each, session) => each.replace_buffer(16 * session))
  expect 1300 <= device.heap.session < 1319
  expect service.is_noticed_just(from: 9, to: device.heap.session) and service.is_never_warned()
}

test "a block that grows in place is noticed, and lasts three times as long as a replaced one" {
  var device = Device.new(65_536)
  service = device.serve(5000, (edit each, session) => each.resize_buffer(16 * session))
  expect 3930 <= device.heap.session < 3950
  expect service.is_noticed_just(from: 9, to: device.heap.session) and service.is_never_warned()
}

test "a block that doubles keeps its notice through ever longer pauses" {
  var device = Device.new(65_536)
  service = device.serve(5000, (edit each, session) => each.double_buffer_to(16 * session))
  expect device.heap.session == 2048 and service.is_noticed_just(from: 129, to: 2048)
}

test "a block that fills at random and doubles keeps its notice to the end" {
  var device = Device.new(65_536), rng = random.new(u64(each(0..20))), used = 16
  service = device.serve(5000, (edit each, _) => {
    each.double_buffer_to(used)
    used += rng.below(33)
  })

  expect service.is_noticed_just(from: service.noticed[0], to: device.heap.session)
}

test "a block that's cut back is only noticed in its first round" {
  var device = Device.new(65_536)
  service =
    device.serve(1000, (edit each, session) => each.replace_buffer(16 + (session - 1) % 30 * 16))
  expect service.is_noticed_just(from: 9, to: 30)
}

// Its last rise is in session 194, six after the one before.
test "a block that stops growing loses its notice" {
  var device = Device.new(65_536)
  service = device.serve(1000, (edit each, session) => each.replace_buffer(16 * min(session, 200)))
  expect service.is_noticed_just(from: 9, to: 217)
}

test "one late resize gives a notice that lasts four times the pause before it" {
  var device = Device.new(65_536, labels: 2)
  service = device.serve(1000, (edit each, session) => {
    if session <= 8 { each.resize_buffer(64 << session) }
    if session == 101 { each.resize_buffer(17_000) }
  })

  expect device.heap.session == 1000
  expect service.is_noticed_just(from: 101, to: 472) and service.is_never_warned()
}

test "a label that only loses blocks of one size never swells" {
  var device = Device.new(65_536)
  expect device.serve(5000, (edit each, _) => each.leak(0, 40)).noticed.is_empty()
}

test "a block of random sizes is seldom noticed" {
  var noticed = 0
  for seed in 0..100 {
    var device = Device.new(65_536), rng = random.new(u64(seed))
    service = device.serve(5000, (edit each, _) => each.resize_buffer(100 + rng.below(2901)))
    noticed += Int(not service.noticed.is_empty())
  }

  expect noticed <= 5
}

test "growth late in life is noticed, until the block is made permanent" {
  var device = Device.new(65_536)
  service =
    device.serve(5100, (edit each, session) => each.resize_buffer(64 + 16 * max(session - 5000, 0)))
  expect service.is_noticed_just(from: 5008, to: 5100)
  expect device.heap.forecast()?.bytes_per_session == 16.0

  device.heap.make_permanent(try device.buffer)
  for size in 1680..20_000 by 16 {
    expect device.heap.notice(0) is none and device.heap.forecast() is none
    device.resize_buffer(size)
    device.finish_session()
  }
}

test "declaring any block withholds the notice until a later quiet moment is inspected" {
  var device = Device.new(65_536)
  _ = device.serve(20, (edit each, session) => each.resize_buffer(16 * session))
  device.heap.end_session()
  is_under_way = each(false, true)
  if is_under_way { expect device.heap.quiet_moment() }
  device.heap.make_permanent(device.heap.allocate(0, 8))
  _ = device.heap.quiet_moment()
  expect device.heap.notice(0) is none
  expect device.heap.inspect(device.heap.steps_left())
  expect (device.heap.notice(0) is none) == is_under_way

  device.finish_session()
  expect device.heap.notice(0)?.rises == 19
}

test "a notice has the sizes of its quiet moment, whatever happens between the steps" {
  var device = Device.new(65_536)
  device.heap.make_permanent(device.heap.allocate(0, 5000))
  _ = device.serve(8, (edit each, session) => each.resize_buffer(16 * session))
  device.heap.end_session()
  device.replace_buffer(144)
  expect device.heap.quiet_moment() and not device.heap.inspect(each(0..20))
  device.leak(0, 9000)
  device.resize_buffer(each(0, 20_000))
  expect device.heap.inspect(device.heap.steps_left())
  latest = (try device.heap.notice(0)).latest
  expect latest.largest == 144 and latest.blocks == 1 and latest.footprint == 152
}
