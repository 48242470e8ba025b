// The counts that an inspection finds for one label, and how they're kept in the region.

import ./words { only_changes, word }

// One label's blocks as they were at one quiet moment. Permanent blocks are left out.
pub data Census {
  // The session that was current at the quiet moment, or 0 if there hasn't been one.
  session: Size = 0,
  blocks: u32 = 0,

  // The blocks that were older than the usual lifetime, and the bytes that they took up, with their
  // headers and padding.
  overdue: u32 = 0,
  overdue_footprint: u32 = 0,

  // The usual lifetime in sessions, and how many freed blocks the histogram had to go by.
  usual_lifetime: u32 = 0,
  lifetimes_seen: u32 = 0,
}

pub const census_size = 28

pub inline fn load(bytes: [u8], at: Size) -> Census {
  claim result == census_at(bytes, at)

  Census {
    session: words.load_size(bytes, at),
    blocks: words.load(bytes, at + 8),
    overdue: words.load(bytes, at + 12),
    overdue_footprint: words.load(bytes, at + 16),
    usual_lifetime: words.load(bytes, at + 20),
    lifetimes_seen: words.load(bytes, at + 24),
  }
}

pub inline fn store(edit bytes: [u8], at: Size, counts: Census) {
  claim census_at(bytes, at) == counts and only_changes(old bytes, bytes, at, at + census_size)

  words.store_size(edit bytes, at, counts.session)
  words.store(edit bytes, at + 8, counts.blocks)
  words.store(edit bytes, at + 12, counts.overdue)
  words.store(edit bytes, at + 16, counts.overdue_footprint)
  words.store(edit bytes, at + 20, counts.usual_lifetime)
  words.store(edit bytes, at + 24, counts.lifetimes_seen)
}

// What `load` returns.
pub spec fn census_at(bytes: [u8], at: Int) -> Census {
  Census {
    session: words.size_at(bytes, at),
    blocks: u32(word(bytes, at + 8)),
    overdue: u32(word(bytes, at + 12)),
    overdue_footprint: u32(word(bytes, at + 16)),
    usual_lifetime: u32(word(bytes, at + 20)),
    lifetimes_seen: u32(word(bytes, at + 24)),
  }
}
