// Forecasts beside memory that's held across quiet moments, and then given back.

import slowleak { OutOfMemory }
import ./device { Device }

// Runs until memory does, and returns by how many sessions each forecast from `first` on was too
// hopeful. Label 0 leaks, and label 1 has the batch.
fn Device.forecast_errors(
  edit self,
  first: Int,
  work: fn(edit Device, Int) fails OutOfMemory,
) -> List<Int> {
  var ends = List<Int>()
  service = @serve(1_000_000, (edit each, session) => {
    if session > first {
      ends.push(
        each.heap.session + (each.heap.forecast() else panic("a leak has a forecast")).sessions_left
      )
    }

    work(edit each, session)
  })

  ends.map(end => end - service.warned.size)
}

test "the forecast leaves room for a batch that's sent every 50 sessions" {
  var device = Device.new(65_536, labels: 2)
  device.heap.allow_lifetime(1, 50)
  errors = device.forecast_errors(1000, (edit each, session) => {
    each.hold(1, 632, sessions: 49 - (session - 1) % 50)
    each.leak(0, 8)
  })

  // It fails as the batch fills, and larger records can bring that a round or two sooner.
  expect 1890 < device.heap.session < 2000
  expect errors.all(error => error.abs() <= 100)
}
