import random
import ../tests/ranges { from_to }

// The numbers of the censuses, from 1, after which the label is a suspect. All its blocks are
// overdue.
fn suspect_at(censuses: Int, blocks: fn(Int) -> Int) -> List<Int> {
  var history = History {}, found = List<Int>()
  for n in 1..=censuses {
    count = u32(blocks(n))
    counts = Census { session: n, blocks: count, overdue: count }
    history.observe(counts, 8)
    if history.is_suspect(counts, 8) { found.push(n) }
  }

  found
}

// The spikes shrink, so that they never set a high. They take 7 censuses in every 8.
fn spike_at(n: Int) -> Int {
  if n % 8 == 0 { 0 } else { 1_000_000 - 10 * n }
}

test "a leak under spikes is a suspect once its floor has risen 8 times, and it grows again" {
  expect suspect_at(1000, n => n + spike_at(n)) == from_to(9 * 16 + 1, 1000)
}

test "a leak under spikes is cleared once its floors have been level for three stretches" {
  expect suspect_at(1000, n => min(n, 200) + spike_at(n)) == from_to(9 * 16 + 1, 16 * 16 - 1)
}

test "a long, steady leak that stops is still cleared by its eighth level census" {
  expect suspect_at(20_000, n => min(n, 12_345)) == from_to(9, 12_352)
}

test "a backlog that builds up and then waits doesn't clear a leak that's older" {
  backlog = suspect_at(4000, n => n / 40 + if n < 3000 { spike_at(n) } else { min(n - 3000, 130) })
  expect backlog.filter(n => n >= 1000) == from_to(1000, 4000)
}

test "a cleanup during a spike, at the end of every stretch, doesn't hide the rest of the leak" {
  var history = History {}
  for n in 1..=5000 {
    lost = u32(if n <= 4090 { n } else { n - 4090 })
    counts = Census {
      session: n,
      blocks: lost + u32(if n % 8 == 1 { 0 } else { 4000 }),
      overdue: lost,
    }

    history.observe(counts, 8)
    if n >= 4400 { expect history.is_suspect(counts, 8) }
  }
}

// The losses are evenly spaced, or up to that far apart at random. The spikes are of one height or
// many, and their blocks may be overdue.
test "among short spikes, losses up to 4,000 censuses apart are found, and stay found" (seed: u64) {
  set_time_limit(120s)
  var history = History {}, rng = random.new(seed)
  gap = if rng.below(3) == 0 { 4000 } else { 500 + rng.below(3501) }
  jitter = [1, gap / 4, gap][rng.below(3)]
  length = 1 + rng.below([10, 1000][rng.below(2)])
  cycle = length + 1 + rng.below(1000)
  heights = [1, 300][rng.below(2)]
  are_overdue = rng.below(2) == 0

  var lost = 0, next_loss = 1 + rng.below(5000), height = 200, session = 0
  while lost < 24 or session < 40_000 {
    session += 1
    if session == next_loss {
      lost += 1
      next_loss += gap - rng.below(jitter)
    }

    if session % cycle == 0 { height = 200 + rng.below(heights) }
    blocks = u32(lost + if session % cycle < length { height } else { 0 })
    counts = Census { session, blocks, overdue: if are_overdue { blocks } else { u32(lost) } }
    history.observe(counts, 8)

    // Losses that share a stretch are one rise, so it takes time as well as blocks.
    if lost >= 18 and session >= 25_000 { expect history.is_suspect(counts, 8) }
  }
}

test "a rare leak under spikes is cleared once its floor has been level for five stretches" {
  rare = suspect_at(60_000, n => min(n, 40_000) / 4000 + spike_at(n))
  expect rare == from_to(37 * 1024 + 1, 46 * 1024 - 1)
}

test "a history is read back as it was stored" (history: History) {
  var bytes = [u8(0xff); history_size]
  history.store(edit bytes)
  expect load(bytes) == history
}
