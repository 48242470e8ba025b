// Leaks in labels that also have spikes, such as the backlog of an outage.

import random
import slowleak { Block }
import ./device { Device, Service }

fn two_outages(seed: Int, leaks: Bool) -> Service {
  var device = Device.new(32_768), rng = random.new(u64(seed))
  device.serve(23_000, (edit each, session) => {
    each.work_noisily(edit rng, size: 40)
    for _ in 0..if session is 10_000 | 20_000 { 300 } else { 0 } { each.hold(0, 40, sessions: 20) }
    if leaks and session >= 20_100 and session % 4 == 0 { each.leak(0, 40) }
  })
}

test "a second outage doesn't hide a leak" {
  service = two_outages(each(0..20), leaks: true)
  expect 22_500 < service.warned.size < 22_700 and service.from(21_500).is_always_warned()
}

test "two outages aren't a leak" {
  service = two_outages(each(0..20), leaks: false)
  expect service.warned.size == 23_000 and service.from(2000).is_never_warned()
}

fn recurring_backlog(leaks: Bool) -> Service {
  var device = Device.new(65_536)
  device.serve(7000, (edit each, session) => {
    each.hold(0, 40, sessions: if session % 400 is 300..=339 { 340 - session % 400 } else { 0 })
    if leaks and session % 5 == 0 { each.leak(0, 40) }
  })
}

test "a backlog every 400 sessions doesn't turn a warning off" {
  service = recurring_backlog(leaks: true)
  expect 6500 < service.warned.size < 6650 and service.from(2000).is_mostly_warned()
}

test "a backlog every 400 sessions isn't a leak" {
  service = recurring_backlog(leaks: false)
  expect service.warned.size == 7000 and service.from(2000).is_never_warned()
}

// Spikes of up to `height` blocks and `length` sessions, with up to `pause` sessions between them.
// Each builds up and drains at once or bit by bit.
type Spikes { height: Int, length: Int, pause: Int, start: Int = 1, end: Int = 0, rate: Int = 0 }

fn Spikes.draw(edit rng: random.Rng) -> Spikes {
  Spikes {
    height: 1 + rng.below(1000),
    length: 1 + rng.below([15, 60, 250][rng.below(3)]),
    pause: 1 + rng.below([3, 100, 1000][rng.below(3)]),
  }
}

fn Spikes.work(edit self, edit device: Device, edit rng: random.Rng, session: Int) {
  if session == @start { @end = session + @length - rng.below(@length / 2 + 1) }
  if session == @start {
    @rate = if rng.below(2) == 0 { 0 } else { @height.ceil_div(@length) }
  }

  if session == @end { @start = session + 1 + rng.below(@pause) }
  if not (@start <= session < @end) { return }
  blocks = if @rate == 0 and session == @start { 1 + rng.below(@height) } else { @rate }
  for _ in 0..blocks {
    device.hold(0, 0, sessions: @end - session - rng.below(@end - session) / 2)
  }
}

test "a leak that has lasted 50 times as long as any spike is warned of from then on" (seed: u64) {
  set_time_limit(120s)
  var device = Device.new(49_152), rng = random.new(seed)
  var spikes = Spikes.draw(edit rng)
  if rng.below(2) == 0 { device.heap.allow_lifetime(0, spikes.length) }
  start = rng.below(3000)
  gap = 4 + rng.below(7)
  deadline = start + 50 * max(spikes.length, 30)
  service = device.serve(deadline + 1000, (edit each, session) => {
    each.work_noisily(edit rng, size: 0)
    spikes.work(edit each, edit rng, session)
    if session > start and session % gap == 0 { each.leak(0, 0) }
  })

  expect service.warned.size == deadline + 1000 and service.from(deadline).is_always_warned()
}

// From the last cleanup, the leak never gets back to the size that it had before.
test "a leak among spikes is warned of again after each of its first cleanups" (seed: u64) {
  set_time_limit(120s)
  var device = Device.new(32_768), rng = random.new(seed), lost = List<Block>()
  var spikes = Spikes { ..Spikes.draw(edit rng), length: 1 + rng.below(15) }
  for round in reverse 0..4 {
    service = device.serve(1500 + 500 * round, (edit each, session) => {
      spikes.work(edit each, edit rng, each.heap.session + 1)
      if session % 4 == 0 { lost.push(each.heap.allocate(0, 0)) }
    })

    expect service.from(1000).is_always_warned()
    for block in lost.split_off(0) { device.discard(block) }
  }
}

// A backlog of 200 to `most` blocks for five sessions in every 400, and a loss every `gap`.
fn rare_leak(seed: Int, most: Int, gap: Int, sessions: Int) -> Service {
  var device = Device.new(65_536, labels: 2), rng = random.new(u64(seed))
  device.serve(sessions, (edit each, session) => {
    for _ in 0..if session % 400 == 0 { 200 + rng.below(most - 199) } else { 0 } {
      each.hold(0, 8, sessions: 5)
    }

    if session % gap == 0 { each.leak(0, 400) }
  })
}

test "short spikes don't hide a loss every 2,500 or 4,000 sessions" {
  set_time_limit(120s)
  service = rare_leak(each(0..20), most: 500, gap: each(2500, 4000), sessions: 200_000)
  expect service.warned.size == 200_000 and service.from(100_000).is_always_warned()
}

test "short spikes of one height don't hide a loss every 2,500 or 4,000 sessions" {
  set_time_limit(120s)
  service = rare_leak(0, most: 200, gap: each(2500, 4000), sessions: 200_000)
  expect service.warned.size == 200_000 and service.from(100_000).is_always_warned()
}

test "short spikes aren't a leak" {
  set_time_limit(120s)
  service = rare_leak(each(0..20), most: each(200, 500), gap: 1_000_000, sessions: 100_000)
  expect service.warned.size == 100_000 and service.from(5000).is_never_warned()
}
