// The series after a quiet moment with each of these largest sizes.
fn after(sizes: [Int], rises: Rises = 8) -> Series {
  var series = Series {}
  for at, size in sizes {
    series.observe(Bulk { session: at + 1, largest: u32(size) }, rises)
  }

  series
}

test "a peak is more than 1/32 above the last peak, and not the last size" {
  expect after([0, 0]).peaks == 0 and after([0, 1]).peaks == 1
  expect after([3200, 3300]).peaks == 1 and after([3200, 3301]).peaks == 2
  expect after([3200, 3250, 3300, 3350]).peaks == 2
}

test "a series ends when the size shrinks to its start, but not while it stays there" {
  expect after([64, 64, 64, 80]).peaks == 2
  expect after([64, 80, 65]).peaks == 2
  expect after([64, each(65, 80), each(64, 0)]).peaks == 0
}

test "a peak outlasts its series" {
  expect after([16, 1000, 0, 500, 1000, 1031]).peaks == 0
  again = after([16, 1000, 0, 1032])
  expect again.peaks == 1 and again.first.session == 4
}

test "only a series that's swelling ends for want of rises" {
  expect after([10, 20, 30] + List.filled(10_000, 30), rises: 3).peaks == 3
  expect after([10, 20, 30] + List.filled(7, 30), rises: 2).peaks == 3
  expect after([10, 20, 30] + List.filled(8, 30), rises: 2).peaks == 0
}

test "a swelling series ends after four times the longest pause between two of its rises" {
  growth = List.filled(1000, 10) + List.filled(5, 20) + [30, 40]
  expect after(growth + List.filled(19, 40), rises: 3).is_swelling(3)
  expect after(growth + List.filled(20, 40), rises: 3).peaks == 0
}
