// Decides from a label's largest block at each quiet moment whether it's swelling.
//
// A *peak* is a size more than 1/32 above the last peak, which is never forgotten. So a block that
// keeps growing sets peaks for ever, and one that only varies soon runs out of them. A peak begins
// a *series* if none is open, and each later one is a *rise*.

import ./trend { Rises }
import ./words { only_changes, word }

const peak_margin = 32

// A swelling ends after this many times its longest pause without a rise. Each pause of a buffer
// that doubles is about twice the one before, so this leaves room for it to be late.
const pause_factor = 4
const shortest_wait = 8

// The recent speed is measured over at least this many rises, once there have been twice as many.
const speed_window = 4

// How large one label's blocks were at one quiet moment. Permanent blocks are left out.
pub data Bulk {
  session: Size = 0,

  // The size that was asked for the largest block, or 0 if there was none.
  largest: u32 = 0,

  // The blocks, and the bytes that they took up, with their headers and padding.
  blocks: u32 = 0,
  footprint: u32 = 0,
}

pub data Series {
  peak: u32 = 0,
  latest: Bulk = Bulk {},

  // The open series, if peaks isn't 0.
  peaks: u32 = 0,
  first: Bulk = Bulk {},

  // The peak that the recent speed is measured from, and the one that will take over from it.
  recent: Bulk = Bulk {},
  next_recent: Bulk = Bulk {},

  // The quiet moments since the last peak, and the most from one rise to the next. The wait for the
  // first rise is left out, since it may be all of a long life before the block began to grow.
  level_for: Size = 0,
  longest_pause: Size = 0,
}

pub fn Series.is_swelling(self, rises: Rises) -> Bool { @peaks > rises }

pub fn Series.observe(edit self, now: Bulk, rises: Rises) {
  claim @has_observed(old self, now, rises)

  has_shrunk = now.largest < @latest.largest
  @latest = now
  if is_peak(now.largest, @peak) {
    @add_peak(now)
  } else if @peaks > 0 {
    @level_for += 1
    has_stopped =
      @is_swelling(rises) and @level_for >= max(pause_factor * @longest_pause, shortest_wait)
    if has_stopped or (has_shrunk and now.largest <= @first.largest) { @peaks = 0 }
  }
}

fn is_peak(size: u32, last_peak: u32) -> Bool {
  peak_margin * Int(size) > (peak_margin + 1) * Int(last_peak)
}

fn Series.add_peak(edit self, now: Bulk) {
  rise = @peaks
  if rise == 0 {
    @first = now
    @next_recent = now
  }

  if rise.is_power_of_two() or rise % speed_window == 0 {
    @recent = replace(edit @next_recent, now)
  }

  @longest_pause = if rise < 2 { 0 } else { max(@longest_pause, @level_for + 1) }
  @level_for = 0
  @peak = now.largest
  @peaks += 1
}

// Whether the latest size has been judged, and a series that has risen is still above its start.
pub spec fn Series.is_valid(self) -> Bool {
  32 * @latest.largest <= 33 * @peak
    and (@peaks == 0 or @first.largest <= @peak)
    and (@peaks <= 1 or @first.largest < @latest.largest)
}

// What the heap's laws need to know of `observe`. Above all, only growth starts a swelling.
pub spec fn Series.has_observed(self, earlier: Series, now: Bulk, rises: Rises) -> Bool {
  @latest == now
    and (not earlier.is_valid()
      or (@is_valid()
        and (@peaks <= rises or earlier.peaks > rises or now.largest > earlier.latest.largest)))
}

const bulk_size = 20

spec fn bulk_at(bytes: [u8], at: Int) -> Bulk {
  Bulk {
    session: words.size_at(bytes, at),
    largest: u32(word(bytes, at + 8)),
    blocks: u32(word(bytes, at + 12)),
    footprint: u32(word(bytes, at + 16)),
  }
}

inline fn load_bulk(bytes: [u8], at: Size) -> Bulk {
  claim result == bulk_at(bytes, at)

  Bulk {
    session: words.load_size(bytes, at),
    largest: words.load(bytes, at + 8),
    blocks: words.load(bytes, at + 12),
    footprint: words.load(bytes, at + 16),
  }
}

inline fn Bulk.store(self, edit bytes: [u8], at: Size) {
  claim bulk_at(bytes, at) == self and only_changes(old bytes, bytes, at, at + bulk_size)

  words.store_size(edit bytes, at, @session)
  words.store(edit bytes, at + 8, @largest)
  words.store(edit bytes, at + 12, @blocks)
  words.store(edit bytes, at + 16, @footprint)
}

pub const series_size = 24 + 4 * bulk_size

// What `load` returns.
pub spec fn stored_at(bytes: [u8], at: Int) -> Series {
  opaque

  Series {
    peak: u32(word(bytes, at)),
    peaks: u32(word(bytes, at + 4)),
    level_for: words.size_at(bytes, at + 8),
    longest_pause: words.size_at(bytes, at + 16),
    latest: bulk_at(bytes, at + 24),
    first: bulk_at(bytes, at + 24 + bulk_size),
    recent: bulk_at(bytes, at + 24 + 2 * bulk_size),
    next_recent: bulk_at(bytes, at + 24 + 3 * bulk_size),
  }
}

pub fn load(bytes: [u8], at: Size) -> Series {
  claim result == stored_at(bytes, at)

  Series {
    peak: words.load(bytes, at),
    peaks: words.load(bytes, at + 4),
    level_for: words.load_size(bytes, at + 8),
    longest_pause: words.load_size(bytes, at + 16),
    latest: load_bulk(bytes, at + 24),
    first: load_bulk(bytes, at + 24 + bulk_size),
    recent: load_bulk(bytes, at + 24 + 2 * bulk_size),
    next_recent: load_bulk(bytes, at + 24 + 3 * bulk_size),
  }
}

// Reads just enough of a series to tell whether it's swelling.
pub inline fn load_verdict(bytes: [u8], at: Size, rises: Rises) -> Bool {
  claim result == stored_at(bytes, at).is_swelling(rises)

  words.load(bytes, at + 4) > rises
}

pub fn Series.store(self, edit bytes: [u8], at: Size) {
  claim stored_at(bytes, at) == self and only_changes(old bytes, bytes, at, at + series_size)

  words.store(edit bytes, at, @peak)
  words.store(edit bytes, at + 4, @peaks)
  words.store_size(edit bytes, at + 8, @level_for)
  words.store_size(edit bytes, at + 16, @longest_pause)
  @latest.store(edit bytes, at + 24)
  @first.store(edit bytes, at + 24 + bulk_size)
  @recent.store(edit bytes, at + 24 + 2 * bulk_size)
  @next_recent.store(edit bytes, at + 24 + 3 * bulk_size)
}
