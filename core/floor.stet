// Recognizes a leak by the lowest counts that a label comes back to, which spikes don't change.
//
// Censuses are taken in *stretches* of a fixed length, and a stretch's *floor* is its lowest
// counts. A spike that's shorter than a stretch leaves no trace in them, however high it is and
// however often it comes. A *high* is a floor with more overdue blocks than the one before it or
// any of its run, and each after the first is a *rise*.
//
// What the floors do show is the label's slower ups and downs. The furthest that they've fallen is
// their *wobble*, and a run has to gain a quarter more than that. So a climb that has been seen
// before isn't taken for a leak, and is left to a Floor with longer stretches.

import ./baseline { Baseline, baseline_at, baseline_size }
import ./census { Census }
import ./parting { Parting }
import ./trend { Population, Rises }
import ./words { only_changes, word }

pub const longest_stretch = 1024

// How many stretches in a row without a high end a run. A shorter stretch can give up early, since
// a longer one will find a rarer leak. The longest has to find losses that are 4,000 censuses
// apart. Their highs can be four stretches apart, or five if a spike brings the first one a stretch
// early.
fn patience(stretch: Size) -> Int {
  if stretch < longest_stretch { 3 } else { 5 }
}

// A leak that's cleaned up and goes on looks just like a cycle. It's taken as a leak this many
// times, by forgetting the wobble when its run ends.
const max_pardons = 3

pub data Floor {
  // The lowest counts so far in this stretch.
  low: Population = Population {},

  // The current run, if highs isn't 0. It begins with the smallest census of its first stretch.
  highs: u32 = 0,
  first: Baseline = Baseline {},

  // The most blocks of any floor, and the overdue blocks that the next high has to beat.
  mark: Population = Population {},
  wobble: u32 = 0,

  // How many stretches in a row haven't beaten the mark's overdue blocks, and its blocks.
  level_for: u8 = 0,
  stalled_for: u32 = 0,

  // The most blocks that weren't overdue, in any floor of the run.
  most_young: u32 = 0,

  pardons: u8 = 0,

  // Whether the run has stood out from the wobble, and its population is still growing.
  is_rising: Bool = false,
}

// `position` is how many censuses came before this one in its stretch.
pub fn Floor.observe(edit self, counts: Census, position: Size, stretch: Size, rises: Rises) {
  claim @highs <= old @highs + 1
  claim @first == old @first or @first == Baseline { counts }

  if position == 0 or counts.blocks < @low.blocks {
    @low.blocks = counts.blocks
    if @highs == 0 { @first = Baseline { counts } }
  }

  if position == 0 or counts.overdue < @low.overdue { @low.overdue = counts.overdue }
  if position == stretch - 1 { @end_stretch(stretch, rises) }
}

pub fn Floor.add_back(edit self, gone: Parting, stretch: Size) {
  claim self
    == Floor { ..old self, first: Baseline { ..old @first, added_back: @first.added_back } }

  @first.add_back(gone.old_bytes(@first.counts, longest_spike: stretch))
}

// Whether the floors are rising, and the latest census hasn't given that back.
pub fn Floor.has_evidence(self, latest: Census, rises: Rises) -> Bool {
  @is_rising
    and @highs > rises
    and latest.blocks >= Int(@first.counts.blocks) + rises
    and latest.overdue >= Int(@first.counts.overdue) + rises
}

fn Floor.end_stretch(edit self, stretch: Size, rises: Rises) {
  @stalled_for = if @highs == 0 or @low.blocks > @mark.blocks { 0 } else { @stalled_for + 1 }
  @most_young = if @highs == 0 { @young() } else { max(@most_young, @young()) }
  @mark.blocks = max(@mark.blocks, @low.blocks)
  @wobble = max(@wobble, @mark.blocks - @low.blocks)
  if @low.overdue > @mark.overdue {
    @highs += 1
    @level_for = 0
    @mark.overdue = @low.overdue
  } else if @highs > 0 and @level_for + 1 < patience(stretch) and not @is_given_back() {
    @level_for += 1
  } else {
    @end_run()
  }

  // Blocks that grow old keep a run going, so its later half must also have had more blocks.
  is_growing = @highs > rises and 2 * Int(@stalled_for) < @highs
  @is_rising = is_growing and (@is_rising or @stands_out(rises))
}

// Whether the floor has fallen to where its run began. One that has yet to rise is only pausing.
fn Floor.is_given_back(self) -> Bool {
  @low.overdue < @mark.overdue and @low.overdue <= @first.counts.overdue
}

fn Floor.stands_out(self, rises: Rises) -> Bool {
  overdue = Int(@low.overdue) - @first.counts.overdue
  gain = min(Int(@low.blocks) - @first.counts.blocks, overdue)

  // Among many peers, the population can drift up by chance while a pool grows old. But then the
  // overdue blocks have come out of the young ones, and a leak's haven't.
  aged = Int(@most_young) - @young()
  gain >= rises and 4 * gain > 5 * Int(@wobble) and overdue > 2 * aged
}

fn Floor.young(self) -> u32 { @low.blocks - @low.overdue }

pub fn Floor.end_run(edit self) {
  if @is_rising and @pardons < max_pardons {
    @pardons += 1
    @wobble = 0

    // Not this stretch's floor, since a spike may have covered all of it after the cleanup.
    @mark.blocks = 0
  }

  @highs = 0
  @level_for = 0
  @is_rising = false
  @mark.overdue = @low.overdue
}

pub const floor_size = 36 + baseline_size

// What `load` returns.
pub spec fn floor_at(bytes: [u8], at: Int) -> Floor {
  Floor {
    low: Population { blocks: u32(word(bytes, at)), overdue: u32(word(bytes, at + 4)) },
    highs: u32(word(bytes, at + 8)),
    mark: Population { blocks: u32(word(bytes, at + 12)), overdue: u32(word(bytes, at + 16)) },
    wobble: u32(word(bytes, at + 20)),
    stalled_for: u32(word(bytes, at + 24)),
    level_for: u8(word(bytes, at + 28) % 256),
    pardons: u8(word(bytes, at + 28) / 256 % 256),
    is_rising: word(bytes, at + 28) >= 1 << 16,
    most_young: u32(word(bytes, at + 32)),
    first: baseline_at(bytes, at + 36),
  }
}

pub fn load(bytes: [u8], at: Size) -> Floor {
  claim result == floor_at(bytes, at)

  packed = words.load(bytes, at + 28)
  Floor {
    low: Population { blocks: words.load(bytes, at), overdue: words.load(bytes, at + 4) },
    highs: words.load(bytes, at + 8),
    mark: Population { blocks: words.load(bytes, at + 12), overdue: words.load(bytes, at + 16) },
    wobble: words.load(bytes, at + 20),
    stalled_for: words.load(bytes, at + 24),
    level_for: u8.wrap(packed),
    pardons: u8.wrap(packed / 256),
    is_rising: packed >= 1 << 16,
    most_young: words.load(bytes, at + 32),
    first: baseline.load(bytes, at + 36),
  }
}

pub fn Floor.store(self, edit bytes: [u8], at: Size) {
  claim floor_at(bytes, at) == self and only_changes(old bytes, bytes, at, at + floor_size)

  packed = Int(@level_for) + 256 * Int(@pardons) + (1 << 16) * Int(@is_rising)
  words.store(edit bytes, at, @low.blocks)
  words.store(edit bytes, at + 4, @low.overdue)
  words.store(edit bytes, at + 8, @highs)
  words.store(edit bytes, at + 12, @mark.blocks)
  words.store(edit bytes, at + 16, @mark.overdue)
  words.store(edit bytes, at + 20, @wobble)
  words.store(edit bytes, at + 24, @stalled_for)
  words.store(edit bytes, at + 28, u32(packed))
  words.store(edit bytes, at + 32, @most_young)
  @first.store(edit bytes, at + 36)
}
