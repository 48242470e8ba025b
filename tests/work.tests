// Forecasts beside memory that's taken and given back within one session.

import random
import ./device { Device, Outlook }

fn leak_beside_job(runs_in: fn(Int) -> Bool) -> Outlook {
  var device = Device.new(65_536, labels: 2)
  device.foresee((edit each, session) => {
    each.leak(0, 8)
    if runs_in(session) { each.hold(1, 30_000, sessions: 0) }
  })
}

test "a regular job's room is kept between its runs" {
  cycle = each(100, 50, 500)
  outlook = leak_beside_job(session => session % cycle == 0)
  expect 2000 < outlook.end() <= 2000 + cycle
  expect outlook.errors(from: cycle).all(error => error <= 20)
  expect outlook.forecasts[outlook.end() - 1]?.sessions_left == 0
  expect 480 <= (try outlook.forecasts[1500]).sessions_left <= 600
}

test "a job that never comes again is forgotten" {
  outlook = leak_beside_job(session => session == 100)
  expect (try outlook.forecasts[100]).working_bytes >= 30_008
  expect (try outlook.forecasts[1200]).working_bytes < 1000
}

test "any session's work is left room for 512 sessions, and for no more than 1,024" (seed: u64) {
  var device = Device.new(32_768, labels: 2), rng = random.new(seed), taken = List<Int>()
  odds = 1 + rng.below(600)
  for session in 1..=2000 {
    if session % 4 == 0 { device.leak(0, 8) }
    span = if rng.below(odds) == 0 { 8 + 8 * rng.below(2000) } else { 0 }
    if span > 0 { device.hold(1, span - 8, sessions: 0) }
    taken.push(span)
    device.finish_session()
    if session > 50 and rng.below(20) == 0 {
      kept = (try device.heap.forecast()).working_bytes
      expect (try taken.last_items(512).max()) <= kept <= (try taken.last_items(1024).max())
    }
  }
}
