// Each pair is a lifetime, and how many blocks had it.
fn histogram_of(lifetimes: [(Int, Int)]) -> List<u8> {
  var histogram = List.filled(histogram_size, u8(0))
  for (lifetime, blocks) in lifetimes {
    for _ in 0..blocks { record(edit histogram, lifetime) }
  }

  histogram
}

fn usual_of(lifetimes: [(Int, Int)]) -> Int { usual(histogram_of(lifetimes)) }

test usual_of {
  []                  => 0
  [(0, 5)]            => 0
  [(1, 5)]            => 1
  [(4, 1)]            => 7
  [(7, 1)]            => 7
  [(8, 1)]            => 15
  [(0, 99), (500, 1)] => 0
  [(0, 98), (500, 1)] => 511
  [(4_194_303, 1)]    => 4_194_303
  [(4_194_304, 1)]    => max_age
  [(max_age, 1)]      => max_age
}

test "a full bucket halves every count" {
  histogram = histogram_of([(5, 4000), (0, 65_536)])
  expect count(histogram, 0) == 32_768 and count(histogram, 3) == 2000
  expect usual(histogram) == 7
}

test "an old habit fades" { expect usual_of([(100, 5000), (1, 200_000)]) == 1 }
