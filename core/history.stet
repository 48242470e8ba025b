// All that's remembered of a label's censuses, and the verdict on them.
//
// Two rules can make a label a suspect. Its Trend goes by the highest counts, and is quick, but a
// spike that comes again blinds it. Its Floors go by the lowest, each over stretches of its own
// length, so that one of them suits the label whatever spikes it has.

import ./baseline { Baseline }
import ./census { Census }
import ./floor { Floor, floor_at, floor_size, longest_stretch }
import ./parting { Parting }
import ./trend { Rises, Trend, trend_size }
import ./words { word }

// The censuses in each floor's stretches. Each divides the longest.
const stretches = [16, 64, 256, longest_stretch]

pub data History {
  trend: Trend = Trend {},
  floors: [Floor; 4] = [Floor {}; 4],

  // How many censuses there have been in the current longest stretch.
  position: u16 = 0,

  // The fewest blocks since the last census at which no floor had evidence.
  trough: u32 = 0,

  // The verdict on the last census.
  is_confirmed: Bool = false,
}

// The growth that makes a label a suspect. A Warning's fields say what these are.
pub data Growth { first: Baseline, recent: Baseline, rises: Int, level_for: Int }

// What's left of a census's counts, once some of its blocks have been given up.
pub data Remainder { blocks: Int, overdue: Int }

fn Remainder.all_of(counts: Census) -> Remainder {
  Remainder { blocks: counts.blocks, overdue: counts.overdue }
}

pub fn Remainder.is_above(self, first: Census) -> Bool {
  @blocks > first.blocks and @overdue > first.overdue
}

// Adds back the old blocks that the label parted with before the census that it's about to observe.
pub fn History.add_back(edit self, gone: Parting) {
  @trend.add_back(gone)
  for scale, edit each in @floors { each.add_back(gone, stretches[scale]) }
}

pub fn History.observe(edit self, counts: Census, rises: Rises) {
  claim @is_up_to(counts, rises)

  was = copy @trend
  @trend.observe(counts, rises)

  // A floor needn't wait to see that growth has stopped, if the trend saw all of it and its end.
  stopped_since = if @trend.has_gone_flat(was) { some(was.first.counts.session) } else { none }
  observe_floors(edit @floors, counts, @position, stopped_since, rises)
  @position = u16((Int(@position) + 1) % longest_stretch)

  // Floors are slow, and may only show growth that's over. So they accuse a label once it has grown
  // further, by more than a level population could.
  is_rising = @floors.any(each => each.has_evidence(counts, rises))
  @trough = if is_rising { min(@trough, counts.blocks) } else { counts.blocks }
  has_grown = counts.blocks >= Int(@trough) + rises
  @is_confirmed = @trend.is_confirmed or (is_rising and (@is_confirmed or has_grown))
}

fn observe_floors(
  edit floors: [Floor; 4],
  counts: Census,
  position: Size,
  stopped_since: Size?,
  rises: Rises,
) {
  claim every scale in 0..4 { floors[scale].highs <= (old floors)[scale].highs + 1 }

  for scale, edit each in floors {
    each.observe(counts, position % stretches[scale], stretches[scale], rises)
    if stopped_since is some(session) and each.is_rising and each.first.counts.session >= session {
      each.end_run()
    }
  }
}

// What `add_back` and `observe` make of it, for claims. To a proof, that's none if a count would
// overflow.
pub fn History.after(self, gone: Parting, counts: Census, rises: Rises) -> History? {
  var next = copy self
  next.add_back(gone)
  next.observe(counts, rises)
  next
}

// Whether this could be the last census that it observed.
pub spec fn History.is_up_to(self, latest: Census, rises: Rises) -> Bool {
  @trend.is_up_to(latest, rises)
    and @is_confirmed == @is_suspect(latest, rises)
    and (@is_confirmed or (not @trend.is_confirmed and latest.blocks < @trough + rises))
}

pub fn History.is_suspect(self, latest: Census, rises: Rises) -> Bool {
  @growth(latest, rises) is not none
}

// Returns none if the label isn't a suspect.
pub fn History.growth(self, latest: Census, rises: Rises) -> Growth? {
  @growth_in(Remainder.all_of(latest), latest, rises)
}

// The growth that's still shown by what's left of the latest census.
pub fn History.growth_in(self, left: Remainder, latest: Census, rises: Rises) -> Growth? {
  if not @is_confirmed { return none }
  if @trend.is_suspect(latest, rises) and left.is_above(@trend.first.counts) {
    return Growth {
      first: @trend.first,
      recent: @trend.recent,
      rises: @trend.highs - 1,
      level_for: @trend.level_for,
    }
  }

  scale = try @floors.find_where(
    each => each.has_evidence(latest, rises) and left.is_above(each.first.counts)
  )
  found = @floors[scale]
  stretch = stretches[scale]
  Growth {
    first: found.first,
    recent: @recent_for_floor(found.first, no_later_than: latest.session - stretch),
    rises: found.highs - 1,
    level_for: Int(found.level_for) * stretch + Int(@position) % stretch,
  }
}

// A floor only has its first baseline. The trend's recent one lets the speed follow a leak that
// gets worse, if it's old enough to measure from.
fn History.recent_for_floor(self, first: Baseline, no_later_than: Int) -> Baseline {
  recent = @trend.recent
  if not (first.counts.session < recent.counts.session <= no_later_than) { return first }

  // The trend's run may be so short that it took a spike's blocks as old.
  Baseline { ..recent, added_back: min(recent.added_back, first.added_back) }
}

const packed_at = trend_size
const trough_at = packed_at + 4
const floors_at = trough_at + 4

pub const history_size = floors_at + 4 * floor_size

// What `load` returns.
pub spec fn stored_in(bytes: [u8]) -> History {
  opaque

  require bytes.size >= history_size

  History {
    trend: trend.stored_in(bytes),
    position: u16(word(bytes, packed_at) % 65_536),
    is_confirmed: word(bytes, packed_at) >= 65_536,
    trough: u32(word(bytes, trough_at)),
    floors: [
      floor_at(bytes, floors_at),
      floor_at(bytes, floors_at + floor_size),
      floor_at(bytes, floors_at + 2 * floor_size),
      floor_at(bytes, floors_at + 3 * floor_size),
    ],
  }
}

pub fn load(bytes: [u8]) -> History {
  claim bytes.size >= history_size and result == stored_in(bytes)

  packed = words.load(bytes, packed_at)
  History {
    trend: trend.load(bytes),
    position: u16.wrap(packed),
    is_confirmed: packed >= 65_536,
    trough: words.load(bytes, trough_at),
    floors: [
      floor.load(bytes, floors_at),
      floor.load(bytes, floors_at + floor_size),
      floor.load(bytes, floors_at + 2 * floor_size),
      floor.load(bytes, floors_at + 3 * floor_size),
    ],
  }
}

// Reads just the field is_confirmed.
pub inline fn load_verdict(bytes: [u8]) -> Bool {
  proved require bytes.size >= history_size

  claim result == stored_in(bytes).is_confirmed

  words.load(bytes, packed_at) >= 65_536
}

pub fn History.store(self, edit bytes: [u8]) {
  require bytes.size >= history_size

  claim stored_in(bytes) == self

  words.store(edit bytes, packed_at, u32(Int(@position) + 65_536 * Int(@is_confirmed)))
  words.store(edit bytes, trough_at, @trough)
  @floors[0].store(edit bytes, floors_at)
  @floors[1].store(edit bytes, floors_at + floor_size)
  @floors[2].store(edit bytes, floors_at + 2 * floor_size)
  @floors[3].store(edit bytes, floors_at + 3 * floor_size)
  @trend.store(edit bytes)
}
