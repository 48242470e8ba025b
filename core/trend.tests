import ../tests/ranges { from_to }

// The numbers of the censuses, from 1, after which the label is a suspect if it takes three rises.
fn suspect_at(censuses: Int, blocks: fn(Int) -> Int, overdue: fn(Int) -> Int) -> List<Int> {
  var trend = Trend {}, found = List<Int>()
  for n in 1..=censuses {
    counts = Census { session: n, blocks: u32(blocks(n)), overdue: u32(overdue(n)) }
    trend.observe(counts, 3)
    if trend.is_suspect(counts, 3) { found.push(n) }
  }

  found
}

fn all_overdue(censuses: Int, blocks: readonly fn(Int) -> Int) -> List<Int> {
  suspect_at(censuses, blocks, blocks)
}

test "a steady leak is a suspect from its third rise" {
  expect all_overdue(50, n => n) == from_to(4, 50)
}

test "pauses between rises don't clear a suspect" {
  expect all_overdue(100, n => n / 5) == from_to(20, 100)
}

test "a level population isn't a suspect, even as more of it becomes overdue" {
  expect suspect_at(100, _ => 100, n => n).is_empty()
}

test "a last rise that comes only from aging waits for the population to grow" {
  blocks = [10, 11, 12, 13, 13, 13, 13, 14]
  overdue = [1, 2, 3, 3, 3, 13, 13, 13]
  expect suspect_at(8, n => blocks[n - 1], n => overdue[n - 1]) == [8]
}

test "climbing back through counts that the run has already had isn't rising" {
  blocks = [10, 11, 20, 17, 18, 19, 20]
  overdue = [1, 2, 2, 3, 4, 5, 6]
  expect suspect_at(7, n => blocks[n - 1], n => overdue[n - 1]).is_empty()
}

test "a growing population isn't a suspect while no more of it is overdue" {
  expect suspect_at(100, n => 5 + n, _ => 5).is_empty()
}

test "one jump isn't a leak" {
  expect all_overdue(100, n => if n < 50 { 1 } else { 5000 }).is_empty()
}

test "a label that levels off is cleared by its eighth level census" {
  expect all_overdue(100, n => min(n, 20)) == from_to(4, 27)
}

test "a label that frees what it had gained is cleared at once" {
  expect all_overdue(100, n => if n <= 20 { n } else { 0 }) == from_to(4, 20)
}

test "a leak is found in the end however rare it is" {
  // Five runs end before the patience is over 200, and the sixth has its third rise at 1800.
  expect all_overdue(5000, n => n / 200) == from_to(1800, 5000)
}

test "a spike doesn't hide a later leak" {
  expect all_overdue(100, n => if n == 1 { 9000 } else { n }) == from_to(13, 100)
}

test "a burst of young blocks between two rises doesn't clear a suspect" {
  expect suspect_at(100, n => if n == 42 { 9000 } else { n / 5 }, n => n / 5) == from_to(20, 100)
}

test "a label that has lately fallen by 10 has to gain more than 20" {
  // It swings between 100 and 90, and from census 50 gains one each time.
  swinging = all_overdue(100, n => if n < 50 { 100 - 10 * (n % 2) } else { n + 51 })
  expect swinging == from_to(71, 100)
}

test "a trend is read back as it was stored" (trend: Trend) {
  var bytes = [u8(0xff); trend_size]
  trend.store(edit bytes)
  expect load(bytes) == trend
}
