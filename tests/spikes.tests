// Leaks in labels that also have spikes, such as the backlog of an outage.

import random
import ./device { Device, Service }

fn two_outages(seed: Int, leaks: Bool) -> Service {
  var device = Device.new(32_768), rng = random.new(u64(seed))
  device.serve(23_000, (edit each, session) => {
    each.work_noisily(edit rng, size: 40)
    for _ in 0..if session is 10_000 | 20_000 { 300 } else { 0 } { each.hold(0, 40, sessions: 20) }
    if leaks and session >= 20_100 and session % 4 == 0 { each.leak(0, 40) }
  })
}

test "a second outage doesn't hide a leak" {
  service = two_outages(each(0..20), leaks: true)
  expect 22_500 < service.warned.size < 22_700 and service.from(21_500).is_always_warned()
}

test "two outages aren't a leak" {
  service = two_outages(each(0..20), leaks: false)
  expect service.warned.size == 23_000 and service.from(2000).is_never_warned()
}

fn recurring_backlog(leaks: Bool) -> Service {
  var device = Device.new(65_536)
  device.serve(7000, (edit each, session) => {
    each.hold(0, 40, sessions: if session % 400 is 300..=339 { 340 - session % 400 } else { 0 })
    if leaks and session % 5 == 0 { each.leak(0, 40) }
  })
}

test "a backlog every 400 sessions doesn't turn a warning off" {
  service = recurring_backlog(leaks: true)
  expect 6500 < service.warned.size < 6650 and service.from(2000).is_mostly_warned()
}

test "a backlog every 400 sessions isn't a leak" {
  service = recurring_backlog(leaks: false)
  expect service.warned.size == 7000 and service.from(2000).is_never_warned()
}
