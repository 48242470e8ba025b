// Leaks in labels whose population is mostly blocks that come and go at random.

import random
import ./device { Device, Service }

fn among_a_thousand(seed: Int, leaks: Bool) -> Service {
  var device = Device.new(131_072), rng = random.new(u64(seed))
  device.serve(6000, (edit each, session) => {
    for _ in 0..rng.below(40) { each.hold(0, 16, sessions: rng.below(100)) }
    if leaks and session % 10 == 0 { each.leak(0, 200) }
  })
}

test "a leak among a thousand changing peers is warned of, on 18 of 20 devices" {
  set_time_limit(120s)
  var found = 0
  for seed in 0..20 {
    service = among_a_thousand(seed, leaks: true)
    expect 4400 < service.warned.size < 5100
    found += Int(service.from(3000).is_mostly_warned())
  }

  expect found >= 18
}

test "a thousand changing peers aren't a leak" {
  service = among_a_thousand(each(0..20), leaks: false)
  expect service.warned.size == 6000 and service.from(2000).is_never_warned()
}
