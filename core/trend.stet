// Decides from a label's censuses whether it's leaking.
//
// A census is a *high* if both its overdue blocks and all its blocks are above the mark, which then
// moves up to it. A leak sets highs for ever, however noisy its counts are, but a population that
// only wobbles soon runs out of them. Asking for both counts keeps out a level population whose
// blocks are just getting old, and a growing one whose blocks still die on time.
//
// A *run* is a series of highs, and each after the first is a *rise*. A run ends when the next high
// is too long in coming. The mark then drops to the top of that wait, so that one spike can't hide
// later leaks for good.
//
// Counts that wander slowly can set many highs in one swing. So a run must also have gained more
// than twice the label's *wobble*, which is the furthest that its overdue count has lately fallen.
//
// Waits grow with a label's age, so one spike late in its life could hide a leak until memory ran
// out. A fall that dwarfs all the earlier ones is therefore taken as a *one-off*, and the waits
// start short again. If it's repeated, it counts as one of the label's own ups and downs.
//
// Blocks that grow old can supply the last rise, or the missing gain, long after the population has
// leveled off. So a label only *becomes* a suspect at a census that has the most blocks of its run.

import ./baseline { Baseline, baseline_at, baseline_size }
import ./census { Census }
import ./parting { Parting }
import ./words { only_changes, word }

// Waits are counted in censuses.
pub const shortest_wait = 8
const max_doublings = 20
pub const longest_wait = shortest_wait << max_doublings

// A suspect is cleared once it has been level for this many times its average time between highs.
// Going by the longest would let the ever rarer highs of a noisy, level label keep it a suspect.
const pause_factor = 8

// A leak's recent speed is measured over at least this many of its latest rises, once it has had
// them.
const speed_window = 32

// How many rises make a label a suspect.
pub type Rises = Int where 1 <= it <= u32.max_value()

pub data Population { blocks: u32 = 0, overdue: u32 = 0 }

// How far each count has been seen to fall, as a bit width.
pub data Swing { blocks: u8 = 0, overdue: u8 = 0 }

// A fall of eight times the swing always dwarfs it, and one of four times never does.
fn Swing.is_dwarfed_by(self, fall: Population) -> Bool {
  fall.blocks.bit_width() > Int(@blocks) + 2 or fall.overdue.bit_width() > Int(@overdue) + 2
}

fn Swing.widen(edit self, fall: Population) {
  @blocks = max(@blocks, u8(fall.blocks.bit_width()))
  @overdue = max(@overdue, u8(fall.overdue.bit_width()))
}

pub data Trend {
  // The current run, if highs isn't 0. Its length is the censuses from its first high to its last.
  highs: u32 = 0,
  first: Baseline = Baseline {},
  length: Size = 0,

  // The high that the recent speed is measured from, and the one that will take over from it. They
  // move up, so that the speed follows a leak that gets worse.
  recent: Baseline = Baseline {},
  next_recent: Baseline = Baseline {},

  // The counts to beat, how many censuses in a row haven't, and the largest counts among those.
  mark: Population = Population {},
  level_for: u32 = 0,
  peak: Population = Population {},

  // The furthest that the overdue count has fallen from a peak: in this wait, and in the earlier
  // ones of the run along with the one before the run.
  dip: u32 = 0,
  wobble: u32 = 0,

  // Each run that ends doubles the label's patience with the next. So a rare leak is in the end
  // given long enough to rise, and a noisy label is measured against the top of a long stretch.
  doublings: u8 = 0,

  // The furthest that the counts have been below their top at the end of a wait.
  swing: Swing = Swing {},

  // Whether the evidence has held ever since a census that had the most blocks of the run.
  is_confirmed: Bool = false,
}

pub fn Trend.observe(edit self, counts: Census, rises: Rises) {
  claim @is_up_to(counts, rises)

  // The censuses that it keeps for a warning are ones that it was given.
  claim @first == old @first or @first == Baseline { counts }
  claim @next_recent == old @next_recent or @next_recent == Baseline { counts }
  claim @recent == old @recent or @recent == old @next_recent or @recent == Baseline { counts }

  has_grown = counts.blocks > @most_blocks()
  if counts.blocks > @mark.blocks and counts.overdue > @mark.overdue {
    @add_high(counts)
  } else {
    @wait(counts, rises)
  }

  @is_confirmed = (@is_confirmed or has_grown) and @has_evidence(counts, rises)
}

pub fn Trend.add_back(edit self, gone: Parting) {
  claim self == Trend {
    ..old self,
    first: Baseline { ..old @first, added_back: @first.added_back },
    recent: Baseline { ..old @recent, added_back: @recent.added_back },
    next_recent: Baseline { ..old @next_recent, added_back: @next_recent.added_back },
  }

  bytes = gone.old_bytes(@first.counts, longest_spike: 0)
  @first.add_back(bytes)
  @recent.add_back(bytes)
  @next_recent.add_back(bytes)
}

// Whether this could be the last census that it observed.
pub spec fn Trend.is_up_to(self, latest: Census, rises: Rises) -> Bool {
  @most_blocks() >= latest.blocks and @is_confirmed == @is_suspect(latest, rises)
}

pub fn Trend.is_suspect(self, latest: Census, rises: Rises) -> Bool {
  @is_confirmed and @has_evidence(latest, rises)
}

// Whether the census since `earlier` ended a suspect's run, after a wait in which its overdue count
// stayed at the mark.
pub fn Trend.has_gone_flat(self, earlier: Trend) -> Bool {
  earlier.is_confirmed and @highs == 0 and @wobble == 0 and @mark.overdue == earlier.mark.overdue
}

// The most blocks that the label has had in this run, or in this wait for one.
pub fn Trend.most_blocks(self) -> u32 { max(@mark.blocks, @peak.blocks) }

// Whether the run is long enough, and the latest census is still well above its start.
fn Trend.has_evidence(self, latest: Census, rises: Rises) -> Bool {
  gain = Int(latest.overdue) - @first.counts.overdue

  // A few blocks after a cleanup aren't the growth that the run saw.
  is_remnant = gain < rises and 2 * gain < Int(@mark.overdue) - @first.counts.overdue
  @highs > rises
    and latest.blocks > @first.counts.blocks
    and gain > 2 * Int(max(@wobble, @dip))
    and not is_remnant
}

// How many censuses in a row may fail to be highs before the run ends.
pub fn Trend.patience(self, rises: Rises) -> Int {
  claim shortest_wait <= result <= longest_wait

  if @highs > rises {
    (pause_factor * @length / (@highs - 1)).clamp(shortest_wait, longest_wait)
  } else {
    shortest_wait << min(@doublings, max_doublings)
  }
}

fn Trend.add_high(edit self, counts: Census) {
  // Within a run the mark covers the censuses between highs too, so that a level population can't
  // climb back through counts that it has already had. A suspect's doesn't, or one burst would end
  // its run.
  blocks = if @highs == 0 or @is_confirmed {
    counts.blocks
  } else {
    max(counts.blocks, @peak.blocks)
  }

  if @highs == 0 {
    @first = Baseline { counts }
    @next_recent = @first
    @length = 0
  } else {
    @length += Int(@level_for) + 1
  }

  @highs += 1
  if @highs.is_power_of_two() or @highs % speed_window == 0 {
    @recent = replace(edit @next_recent, Baseline { counts })
  }

  @wobble = max(@wobble, @dip)
  @wait_to_beat(Population { blocks, overdue: counts.overdue })
}

fn Trend.wait(edit self, counts: Census, rises: Rises) {
  @level_for += 1
  @peak.blocks = max(@peak.blocks, counts.blocks)
  @peak.overdue = max(@peak.overdue, counts.overdue)

  // A long run that has been given back was a swing, and its last high was the top of it.
  is_given_back = @highs > rises and counts.blocks <= @first.counts.blocks
  if is_given_back { @peak.overdue = max(@peak.overdue, @mark.overdue) }

  @dip = max(@dip, @peak.overdue - counts.overdue)
  fall = Population {
    blocks: @most_blocks() - counts.blocks,
    overdue: max(@mark.overdue, @peak.overdue) - counts.overdue,
  }

  // A one-off cuts a long wait short, unless the label stands out in spite of it.
  patience = @patience(rises)
  is_cut_short =
    patience > shortest_wait and @swing.is_dwarfed_by(fall) and not @has_evidence(counts, rises)
  if @level_for >= patience or is_cut_short { @end_run(fall, is_given_back) }
}

fn Trend.end_run(edit self, fall: Population, is_given_back: Bool) {
  // A suspect doesn't learn its batch's lifetime, so only a wait as long as its cycle can clear it
  // for good. A swing counts twice, to get there in fewer rounds.
  if is_given_back and @doublings < max_doublings { @doublings += 1 }
  if @swing.is_dwarfed_by(fall) { @doublings = 0 }
  @swing.widen(fall)
  if @highs > 0 and @doublings < max_doublings { @doublings += 1 }
  @highs = 0
  @wobble = @dip
  @wait_to_beat(@peak)
}

fn Trend.wait_to_beat(edit self, mark: Population) {
  @mark = mark
  @level_for = 0
  @peak = Population {}
  @dip = 0
}

pub const trend_size = 44 + 3 * baseline_size

// What `load` returns.
pub spec fn stored_in(bytes: [u8]) -> Trend {
  opaque

  require bytes.size >= trend_size

  Trend {
    highs: u32(word(bytes, 0)),
    doublings: u8(word(bytes, 4) % 256),
    swing: Swing {
      blocks: u8(word(bytes, 4) / 256 % 256),
      overdue: u8(word(bytes, 4) / 65_536 % 256),
    },
    is_confirmed: word(bytes, 4) >= 1 << 24,
    mark: Population { blocks: u32(word(bytes, 8)), overdue: u32(word(bytes, 12)) },
    level_for: u32(word(bytes, 16)),
    peak: Population { blocks: u32(word(bytes, 20)), overdue: u32(word(bytes, 24)) },
    dip: u32(word(bytes, 28)),
    wobble: u32(word(bytes, 32)),
    length: words.size_at(bytes, 36),
    first: baseline_at(bytes, 44),
    recent: baseline_at(bytes, 44 + baseline_size),
    next_recent: baseline_at(bytes, 44 + 2 * baseline_size),
  }
}

pub fn load(bytes: [u8]) -> Trend {
  claim bytes.size >= trend_size and result == stored_in(bytes)

  packed = words.load(bytes, 4)
  Trend {
    highs: words.load(bytes, 0),
    doublings: u8.wrap(packed),
    swing: Swing { blocks: u8.wrap(packed / 256), overdue: u8.wrap(packed / 65_536) },
    is_confirmed: packed >= 1 << 24,
    mark: Population { blocks: words.load(bytes, 8), overdue: words.load(bytes, 12) },
    level_for: words.load(bytes, 16),
    peak: Population { blocks: words.load(bytes, 20), overdue: words.load(bytes, 24) },
    dip: words.load(bytes, 28),
    wobble: words.load(bytes, 32),
    length: words.load_size(bytes, 36),
    first: baseline.load(bytes, 44),
    recent: baseline.load(bytes, 44 + baseline_size),
    next_recent: baseline.load(bytes, 44 + 2 * baseline_size),
  }
}

pub fn Trend.store(self, edit bytes: [u8]) {
  require bytes.size >= trend_size

  claim stored_in(bytes) == self and only_changes(old bytes, bytes, 0, trend_size)

  swing = Int(@swing.blocks) + 256 * Int(@swing.overdue)
  words.store(edit bytes, 0, @highs)
  words.store(edit bytes, 4, u32(@doublings + 256 * swing + (1 << 24) * Int(@is_confirmed)))
  words.store(edit bytes, 8, @mark.blocks)
  words.store(edit bytes, 12, @mark.overdue)
  words.store(edit bytes, 16, @level_for)
  words.store(edit bytes, 20, @peak.blocks)
  words.store(edit bytes, 24, @peak.overdue)
  words.store(edit bytes, 28, @dip)
  words.store(edit bytes, 32, @wobble)
  words.store_size(edit bytes, 36, @length)
  @first.store(edit bytes, 44)
  @recent.store(edit bytes, 44 + baseline_size)
  @next_recent.store(edit bytes, 44 + 2 * baseline_size)
}
