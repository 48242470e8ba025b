// The counts that an inspection finds for one label, and how they're kept in the region.

// One label's blocks as they were at one quiet moment. Permanent blocks are left out.
pub data Census {
  // The session that was current at the quiet moment, or 0 if there hasn't been one.
  session: Size = 0,
  blocks: u32 = 0,

  // The blocks that were older than the usual lifetime, and the bytes that they took up, with their
  // headers and padding.
  overdue: u32 = 0,
  overdue_footprint: u32 = 0,

  // The usual lifetime in sessions, and how many freed blocks the histogram had to go by.
  usual_lifetime: u32 = 0,
  lifetimes_seen: u32 = 0,
}

pub const census_size = 28

pub inline fn load(bytes: [u8], at: Size) -> Census {
  Census {
    session: Size(bytes.load_le64(at)),
    blocks: bytes.load_le32(at + 8),
    overdue: bytes.load_le32(at + 12),
    overdue_footprint: bytes.load_le32(at + 16),
    usual_lifetime: bytes.load_le32(at + 20),
    lifetimes_seen: bytes.load_le32(at + 24),
  }
}

pub inline fn store(edit bytes: [u8], at: Size, counts: Census) {
  bytes.store_le64(at, u64(counts.session))
  bytes.store_le32(at + 8, counts.blocks)
  bytes.store_le32(at + 12, counts.overdue)
  bytes.store_le32(at + 16, counts.overdue_footprint)
  bytes.store_le32(at + 20, counts.usual_lifetime)
  bytes.store_le32(at + 24, counts.lifetimes_seen)
}
