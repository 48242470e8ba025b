// The point that a leak's growth and speed are measured from, and how it's kept in the region.

import ./census { Census, census_at, census_size }
import ./words { only_changes }

// A census, and the bytes of the old blocks that the label has parted with since. A leak is no
// slower for those, so its speed adds them back. parting.stet decides which blocks are old.
pub data Baseline { counts: Census = Census {}, added_back: Size = 0 }

// The bytes are negative if old blocks have grown. Those are taken to fill the room that others
// left, so that a buffer which shrinks and grows again isn't a loss.
pub fn Baseline.add_back(edit self, old_bytes: Int) {
  @added_back = max(@added_back + old_bytes, 0)
}

pub const baseline_size = census_size + 8

// What `load` returns.
pub spec fn baseline_at(bytes: [u8], at: Int) -> Baseline {
  Baseline { counts: census_at(bytes, at), added_back: words.size_at(bytes, at + census_size) }
}

pub inline fn load(bytes: [u8], at: Size) -> Baseline {
  claim result == baseline_at(bytes, at)

  Baseline { counts: census.load(bytes, at), added_back: words.load_size(bytes, at + census_size) }
}

pub inline fn Baseline.store(self, edit bytes: [u8], at: Size) {
  claim baseline_at(bytes, at) == self and only_changes(old bytes, bytes, at, at + baseline_size)

  census.store(edit bytes, at, @counts)
  words.store_size(edit bytes, at + census_size, @added_back)
}
