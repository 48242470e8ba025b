// A leak's speed is measured between two censuses, so old blocks that went in between would make it
// look slower. This decides which of them to add back. Overdue blocks that just come and go, as a
// spike's or a queue's do, were never lost, and adding those back would make it look far faster.

import ./census { Census }
import ./header { Header }
import ./words { only_changes, word }

pub data Parted {
  // The overdue bytes that a label has freed, handed over, made permanent or shrunk away, less
  // those that its overdue blocks have grown by.
  bytes: Int = 0,

  // Unless that's 0, when the oldest of those blocks was born, and whether any was only resized.
  born: Size = 0,
  has_resized: Bool = false,
}

pub fn Parted.add(edit self, block: Header, bytes: Int, session: Size) {
  if @bytes == 0 { self = Parted { born: session } }
  @born = min(@born, session - block.age(session))
  @has_resized = @has_resized or bytes != block.span()
  @bytes += bytes
}

// What a label parted with from one census to the next.
pub data Parting { parted: Parted, before: Census, after: Census }

// The bytes to add back, for a run that began with this census, and that takes blocks as a spike's
// until they've been overdue for this many sessions. They all go by the oldest.
pub fn Parting.old_bytes(self, first: Census, longest_spike: Size) -> Int {
  // Freeing an old block may teach a longer lifetime, and then others stop being overdue too.
  if @after.usual_lifetime > @before.usual_lifetime {
    return max(Int(@before.overdue_footprint) - @after.overdue_footprint, @parted.bytes)
  }

  run = @before.session - first.session
  overdue_for = @before.session - (@parted.born + first.usual_lifetime + 1)

  // Blocks from the first quarter of a run, or before it, don't just come and go.
  if 4 * overdue_for >= 3 * run { return @parted.bytes }

  // Those from its last sixteenth are taken to, and can't be much of a steady leak.
  is_young = 16 * overdue_for < run or overdue_for < longest_spike
  if is_young or (@parted.bytes > 0 and @is_replaced()) { 0 } else { @parted.bytes }
}

// Whether as many bytes or blocks became overdue as went, as they do in a log that's full.
fn Parting.is_replaced(self) -> Bool {
  @after.overdue_footprint >= @before.overdue_footprint
    or (@after.overdue >= @before.overdue and not @parted.has_resized)
}

pub const parted_size = 20

// What `load` returns.
pub spec fn stored_at(bytes: [u8], at: Int) -> Parted {
  Parted {
    bytes: words.int_at(bytes, at),
    born: words.size_at(bytes, at + 8),
    has_resized: word(bytes, at + 16) != 0,
  }
}

pub inline fn load(bytes: [u8], at: Size) -> Parted {
  claim result == stored_at(bytes, at)

  Parted {
    bytes: words.load_int(bytes, at),
    born: words.load_size(bytes, at + 8),
    has_resized: words.load(bytes, at + 16) != 0,
  }
}

pub inline fn Parted.store(self, edit bytes: [u8], at: Size) {
  claim stored_at(bytes, at) == self and only_changes(old bytes, bytes, at, at + parted_size)

  words.store_int(edit bytes, at, @bytes)
  words.store_size(edit bytes, at + 8, @born)
  words.store(edit bytes, at + 16, u32(Int(@has_resized)))
}
