// The numbers of the censuses, from 1, after which the label is a suspect. All its blocks are
// overdue.
fn suspect_at(censuses: Int, blocks: fn(Int) -> Int) -> List<Int> {
  var history = History {}, found = List<Int>()
  for n in 1..=censuses {
    count = u32(blocks(n))
    counts = Census { session: n, blocks: count, overdue: count }
    history.observe(counts, 8)
    if history.is_suspect(counts, 8) { found.push(n) }
  }

  found
}

fn from_to(first: Int, last: Int) -> List<Int> { List.filled_by(last - first + 1, n => first + n) }

// The spikes shrink, so that they never set a high. They take 7 censuses in every 8.
fn spike_at(n: Int) -> Int {
  if n % 8 == 0 { 0 } else { 1_000_000 - 10 * n }
}

test "a leak under spikes is a suspect once its floor has risen 8 times, and it grows again" {
  expect suspect_at(1000, n => n + spike_at(n)) == from_to(9 * 16 + 1, 1000)
}

test "a leak under spikes is cleared once its floors have been level for three stretches" {
  expect suspect_at(1000, n => min(n, 200) + spike_at(n)) == from_to(9 * 16 + 1, 16 * 16 - 1)
}

test "a long, steady leak that stops is still cleared by its eighth level census" {
  expect suspect_at(20_000, n => min(n, 12_345)) == from_to(9, 12_352)
}

test "a backlog that builds up and then waits doesn't clear a leak that's older" {
  backlog = suspect_at(4000, n => n / 40 + if n < 3000 { spike_at(n) } else { min(n - 3000, 130) })
  expect backlog.filter(n => n >= 1000) == from_to(1000, 4000)
}

test "a cleanup during a spike, at the end of every stretch, doesn't hide the rest of the leak" {
  var history = History {}
  for n in 1..=5000 {
    lost = u32(if n <= 4090 { n } else { n - 4090 })
    counts = Census {
      session: n,
      blocks: lost + u32(if n % 8 == 1 { 0 } else { 4000 }),
      overdue: lost,
    }

    history.observe(counts, 8)
    if n >= 4400 { expect history.is_suspect(counts, 8) }
  }
}

test "a history is read back as it was stored" (history: History) {
  var bytes = [u8(0xff); history_size]
  history.store(edit bytes)
  expect load(bytes) == history
}
