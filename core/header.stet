// The eight bytes in front of each block, which are read as one little-endian number:
//
//   bits 0-1    the block's Status
//   bit  2      whether there's a gap just before the block
//   bits 3-31   the size that was asked for, in bytes
//   bits 32-39  the label
//   bits 40-63  the session that the block was born in, modulo 2^24
//
// Any allocator needs the lower half. The upper half, the stamp, is all that tracking adds.

import ./words { only_changes, word }

pub const header_size = 8

// Blocks start at multiples of this.
pub const alignment = 8

// A size has 29 bits.
pub const size_limit = 1 << 29

// The session numbers in stamps repeat after this many sessions.
pub const stamp_period = 1 << 24

// An age stops counting here. A block that reaches it has to be marked as ancient before its stamp
// comes round again, and makes it look new.
pub const max_age = stamp_period / 2

pub const status_mask = 3
const follows_gap_bit = 4
pub const size_shift = 3

pub type BlockSize = Int where 0 <= it < size_limit
pub type Age = Int where 0 <= it <= max_age

// A gap is free memory. Only the lower half of its header is used, and its size includes that.
// An ancient block is a watched one that has reached max_age.
pub type Status = gap | watched | ancient | permanent

pub data Header { bits: u64 }

pub fn Header.new(status: Status, size: BlockSize, label: u8, session: Size) -> Header {
  claim result.status() == status and result.size() == size and not result.follows_gap()
  claim result.label() == label and result.birth() == session % stamp_period

  stamp = (u64(session % stamp_period) << 8) | u64(label)
  Header { bits: (stamp << 32) | (u64(size) << size_shift) | u64(Int(status)) }
}

pub fn Header.load(memory: [u8], at: Int) -> Header {
  claim result.is_at(memory, at)

  Header { bits: memory.load_le64(at) }
}

pub fn Header.store(self, edit memory: [u8], at: Int) {
  claim @is_at(memory, at)
  claim only_changes(old memory, memory, at, at + header_size)
  claim if @stamp() == word(old memory, at + 4) { only_changes(old memory, memory, at, at + 4) }

  memory.store_le64(at, @bits)
}

// Notes in the header at this offset whether there's a gap before it.
pub inline fn set_follows_gap(edit memory: [u8], at: Int, follows_gap: Bool) {
  proved require at + 4 <= memory.size

  claim follows_gap_at(memory, at) == follows_gap
  claim size_at(memory, at) == size_at(old memory, at)
    and status_at(memory, at) == status_at(old memory, at)
  claim only_changes(old memory, memory, at, at + 1)
  claim if follows_gap_at(old memory, at) == follows_gap { identical(memory, old memory) }

  if follows_gap { memory[at] |= follows_gap_bit } else { memory[at] &= ~u8(follows_gap_bit) }
}

pub fn Header.status(self) -> Status {
  match @bits & status_mask {
    0 => :gap
    1 => :watched
    2 => :ancient
    else => :permanent
  }
}

pub fn Header.with_status(self, status: Status) -> Header {
  claim result.status() == status and result.follows_gap() == @follows_gap()
  claim result.size() == @size() and result.stamp() == @stamp()

  Header { bits: (@bits & ~u64(status_mask)) | u64(Int(status)) }
}

// The header for this block at a new size. A block that moves could keep missing its page's turn to
// be marked as ancient, so that's done here too.
pub fn Header.resized(self, size: BlockSize, session: Size) -> Header {
  claim result.size() == size and result.stamp() == @stamp() and not result.follows_gap()
  claim result.status() == if @is_due(session) { Status.ancient } else { @status() }

  status = if @is_due(session) { Status.ancient } else { @status() }
  Header { bits: (u64(@stamp()) << 32) | (u64(size) << size_shift) | u64(Int(status)) }
}

// The header for this block as a new one of another label. A permanent block stays permanent.
pub fn Header.handed_over(self, label: u8, session: Size) -> Header {
  claim result.size() == @size() and result.follows_gap() == @follows_gap()
  claim result.label() == label and result.birth() == session % stamp_period
  claim result.status() == if @status() is :permanent { Status.permanent } else { Status.watched }

  status = if @status() is :permanent { Status.permanent } else { Status.watched }
  Header { bits: Header.new(status, @size(), label, session).bits | (@bits & follows_gap_bit) }
}

// Whether it's time to mark the block as ancient.
pub fn Header.is_due(self, session: Size) -> Bool {
  @status() is :watched and @age(session) == max_age
}

pub fn Header.follows_gap(self) -> Bool { @bits & follows_gap_bit != 0 }

pub fn Header.size(self) -> BlockSize { Int(u32.wrap(@bits) >> size_shift) }

pub fn Header.stamp(self) -> u32 { u32(@bits >> 32) }

pub fn Header.label(self) -> u8 {
  claim result == @stamp() % 256

  u8.wrap(@bits >> 32)
}

pub fn Header.birth(self) -> Int {
  claim result == @stamp() / 256

  Int(@bits >> 40)
}

// How many sessions have ended since the block was born. A permanent block's age isn't kept.
pub fn Header.age(self, session: Size) -> Age {
  if @status() is :ancient {
    max_age
  } else {
    min((session - @birth()) & (stamp_period - 1), max_age)
  }
}

pub fn Header.is_overdue(self, session: Size, usual_lifetime: Int) -> Bool {
  claim if @status() is :permanent { not result }

  @status() is not :permanent and @age(session) > usual_lifetime
}

// The bytes that a live block takes up, with its header and padding.
pub fn Header.span(self) -> Size {
  claim result % alignment == 0
  claim @size() + header_size <= result < @size() + header_size + alignment

  (@size() + header_size + alignment - 1) / alignment * alignment
}

// A header's fields as proofs read them from memory. A gap's size is read in the same way.
pub spec fn status_at(memory: [u8], at: Int) -> Int { word(memory, at) % 4 }
pub spec fn follows_gap_at(memory: [u8], at: Int) -> Bool { word(memory, at) % 8 >= 4 }
pub spec fn size_at(memory: [u8], at: Int) -> Int { word(memory, at) / 8 }

pub spec fn Header.is_at(self, memory: [u8], at: Int) -> Bool {
  Int(@status()) == status_at(memory, at)
    and @follows_gap() == follows_gap_at(memory, at)
    and @size() == size_at(memory, at)
    and @stamp() == word(memory, at + 4)
}

pub spec fn span_of(size: Int) -> Int { (size + 15) / 8 * 8 }
