// Leaks in labels whose population is mostly blocks that come and go at random.

import random
import slowleak { Block }
import ./device { Device, Service }

fn among_a_thousand(seed: Int, leaks: Bool) -> Service {
  var device = Device.new(131_072), rng = random.new(u64(seed))
  device.serve(6000, (edit each, session) => {
    for _ in 0..rng.below(40) { each.hold(0, 16, sessions: rng.below(100)) }
    if leaks and session % 10 == 0 { each.leak(0, 200) }
  })
}

test "a leak among a thousand changing peers is warned of, on 18 of 20 devices" {
  set_time_limit(120s)
  var found = 0
  for seed in 0..20 {
    service = among_a_thousand(seed, leaks: true)
    expect 4400 < service.warned.size < 5100
    found += Int(service.from(3000).is_mostly_warned())
  }

  expect found >= 18
}

test "a thousand changing peers aren't a leak" {
  service = among_a_thousand(each(0..20), leaks: false)
  expect service.warned.size == 6000 and service.from(2000).is_never_warned()
}

// Each session allocates fewer than `most` blocks, which live for fewer than `lifetime` sessions.
data Peers { most: Int, lifetime: Int }

fn Peers.draw(edit rng: random.Rng) -> Peers {
  Peers { most: 10 + rng.below(31), lifetime: 10 + rng.below(91) }
}

fn Peers.work(self, edit device: Device, edit rng: random.Rng) {
  for _ in 0..rng.below(@most) { device.hold(0, 0, sessions: rng.below(@lifetime)) }
}

// About the standard deviation of their population.
fn Peers.noise(self) -> Int { (@most * (@most + 3) * @lifetime / 36).isqrt() }

// Chance decides how soon, so this counts devices.
test "a leak that has lost five times its peers' noise stays warned of, on 38 of 40 devices" {
  set_time_limit(120s)
  var found = 0
  for seed in 0..40 {
    var device = Device.new(32_768), rng = random.new(u64(seed))
    peers = Peers.draw(edit rng)
    deadline = 3000 + rng.below(2000)
    gap = deadline / (5 * peers.noise())
    service = device.serve(deadline + 2000, (edit each, session) => {
      peers.work(edit each, edit rng)
      if session % gap == 0 { each.leak(0, 0) }
    })

    expect service.warned.size == deadline + 2000
    found += Int(service.from(deadline).is_always_warned())
  }

  expect found >= 38
}

// Its overdue blocks climb just as a leak's would. The peers really do grow at start-up.
test "a pool that grows old among changing peers isn't a suspect, on 38 of 40 devices" {
  set_time_limit(120s)
  var spared = 0
  for seed in 0..40 {
    var device = Device.new(32_768), rng = random.new(u64(seed)), pool = List<Block>()
    peers = Peers.draw(edit rng)
    gap = 20 + rng.below(20)
    for _ in 0..250 { pool.push(device.heap.allocate(0, 0)) }
    service = device.serve(5000, (edit each, session) => {
      peers.work(edit each, edit rng)

      // Each block is replaced every 8 sessions, until it's the next to get stuck.
      for at in session / gap + (session - session / gap) % 8..pool.size by 8 {
        each.heap.free(pool[at]) catch _ { panic("the pool's blocks are live") }
        pool[at] = each.heap.allocate(0, 0)
      }
    })

    expect device.heap.census(0).overdue >= 5000 / gap - 10
    spared += Int(service.from(500).is_never_warned())
  }

  expect spared >= 38
}

// It loses 1.6 bytes a session and then 20.8, which by the end is 8 on average.
test "the forecast follows a leak that gets worse among many peers" {
  var device = Device.new(131_072), rng = random.new(u64(each(0..5)))
  _ = device.serve(4500, (edit each, session) => {
    Peers { most: 40, lifetime: 100 }.work(edit each, edit rng)
    if session % 10 == 0 {
      each.leak(0, if session <= 3000 { 8 } else { 200 })
    }
  })

  expect 12.0 < (try device.heap.forecast()).bytes_per_session < 25.0
}
