// Decides from a label's censuses whether it's leaking.
//
// A census is a *high* if both its overdue blocks and all its blocks are above the mark, which then
// moves up to it. A leak sets highs for ever, however noisy its counts are, but a population that
// only wobbles soon runs out of them. Asking for both counts keeps out a level population whose
// blocks are just getting old, and a growing one whose blocks still die on time.
//
// A *run* is a series of highs, and each after the first is a *rise*. A run ends when the next high
// is too long in coming. The mark then drops to the top of that wait, so that one spike can't hide
// later leaks for good.

import ./census { Census, census_size }

// Waits are counted in censuses.
pub const shortest_wait = 8
const max_doublings = 20
pub const longest_wait = shortest_wait << max_doublings

// A suspect is cleared once it has been level for this many times its longest pause between highs.
const pause_factor = 4

// How many rises make a label a suspect.
pub type Rises = Int where 1 <= it <= u32.max_value()

pub data Population { blocks: u32 = 0, overdue: u32 = 0 }

pub data Trend {
  // The current run, if highs isn't 0.
  highs: u32 = 0,
  first: Census = Census {},
  longest_pause: u32 = 0,

  // The counts to beat, how many censuses in a row haven't, and the largest counts among those.
  mark: Population = Population {},
  level_for: u32 = 0,
  peak: Population = Population {},

  // Each run that ends doubles the label's patience with the next. So a rare leak is in the end
  // given long enough to rise, and a noisy label is measured against the top of a long stretch.
  doublings: u32 = 0,
}

pub fn Trend.observe(edit self, counts: Census, rises: Rises) {
  if counts.blocks > @mark.blocks and counts.overdue > @mark.overdue {
    @add_high(counts)
    return
  }

  @level_for += 1
  @peak.blocks = max(@peak.blocks, counts.blocks)
  @peak.overdue = max(@peak.overdue, counts.overdue)
  if @level_for >= @patience(rises) { @end_run() }
}

// Whether the run is long enough, and the latest census is still above its start.
pub fn Trend.is_suspect(self, latest: Census, rises: Rises) -> Bool {
  @highs > rises and latest.blocks > @first.blocks and latest.overdue > @first.overdue
}

// How many censuses in a row may fail to be highs before the run ends.
pub fn Trend.patience(self, rises: Rises) -> Int {
  if @highs > rises {
    (pause_factor * Int(@longest_pause)).clamp(shortest_wait, longest_wait)
  } else {
    shortest_wait << min(@doublings, max_doublings)
  }
}

fn Trend.add_high(edit self, counts: Census) {
  if @highs == 0 {
    @first = counts
    @longest_pause = 0
  } else {
    @longest_pause = max(@longest_pause, @level_for + 1)
  }

  @highs += 1
  @wait_to_beat(Population { blocks: counts.blocks, overdue: counts.overdue })
}

fn Trend.end_run(edit self) {
  if @highs > 0 and @doublings < max_doublings { @doublings += 1 }
  @highs = 0
  @wait_to_beat(@peak)
}

fn Trend.wait_to_beat(edit self, mark: Population) {
  @mark = mark
  @level_for = 0
  @peak = Population {}
}

pub const trend_size = 32 + census_size

pub fn load(bytes: [u8]) -> Trend {
  Trend {
    highs: bytes.load_le32(0),
    longest_pause: bytes.load_le32(4),
    mark: Population { blocks: bytes.load_le32(8), overdue: bytes.load_le32(12) },
    level_for: bytes.load_le32(16),
    peak: Population { blocks: bytes.load_le32(20), overdue: bytes.load_le32(24) },
    doublings: bytes.load_le32(28),
    first: census.load(bytes, 32),
  }
}

pub fn Trend.store(self, edit bytes: [u8]) {
  bytes.store_le32(0, @highs)
  bytes.store_le32(4, @longest_pause)
  bytes.store_le32(8, @mark.blocks)
  bytes.store_le32(12, @mark.overdue)
  bytes.store_le32(16, @level_for)
  bytes.store_le32(20, @peak.blocks)
  bytes.store_le32(24, @peak.overdue)
  bytes.store_le32(28, @doublings)
  census.store(edit bytes, 32, @first)
}
