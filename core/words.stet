// Memory as proofs see it: a 32-bit word at each offset. Reasoning about single bytes is much
// slower, so each of these reads and writes says what it does in words.

// The little-endian number at this offset, or 0 outside the memory.
pub spec fn word(memory: [u8], at: Int) -> Int {
  opaque

  claim 0 <= result <= u32.max_value()

  if 0 <= at and at + 4 <= memory.size { memory.load_le32(at) } else { 0 }
}

// Whether the word at this offset has no byte in start..end.
pub spec fn is_outside(at: Int, start: Int, end: Int) -> Bool { at + 4 <= start or at >= end }

pub spec fn only_changes(before: [u8], after: [u8], start: Int, end: Int) -> Bool {
  every at: Int {
    if is_outside(at, start, end) { word(after, at) == word(before, at) }
  }
}

pub inline fn load(memory: [u8], at: Int) -> u32 {
  claim result == word(memory, at)

  memory.load_le32(at)
}

pub inline fn store(edit memory: [u8], at: Int, value: u32) {
  claim word(memory, at) == value
  claim only_changes(old memory, memory, at, at + 4)

  memory.store_le32(at, value)
}

// Whether this many bytes at `to` are those that were at `from`.
pub spec fn is_copy(before: [u8], from: Int, after: [u8], to: Int, size: Int) -> Bool {
  every at in to..to + size - 3 { word(after, at) == word(before, at - to + from) }
}

// Copies bytes between two places, which may overlap.
pub inline fn move(edit memory: [u8], from: Size, to: Size, size: Size) {
  claim is_copy(old memory, from, memory, to, size)
  claim only_changes(old memory, memory, to, to + size)

  memory.copy_items(from, to, size)
}

// The Size that's kept in the eight bytes at this offset.
pub spec fn size_at(memory: [u8], at: Int) -> Size {
  min(word(memory, at) + word(memory, at + 4) * (1 << 32), 1 << 56)
}

pub inline fn load_size(memory: [u8], at: Int) -> Size {
  claim result == size_at(memory, at)

  Size(memory.load_le64(at))
}

pub inline fn store_size(edit memory: [u8], at: Int, value: Size) {
  claim size_at(memory, at) == value
  claim only_changes(old memory, memory, at, at + 8)

  memory.store_le64(at, u64(value))
}

// The Int that's kept in the eight bytes at this offset.
pub spec fn int_at(memory: [u8], at: Int) -> Int {
  word(memory, at) + Int(i32.wrap(word(memory, at + 4))) * (1 << 32)
}

pub inline fn load_int(memory: [u8], at: Int) -> Int {
  claim result == int_at(memory, at)

  load(memory, at) + Int(i32.wrap(load(memory, at + 4))) * (1 << 32)
}

pub inline fn store_int(edit memory: [u8], at: Int, value: Int) {
  claim int_at(memory, at) == value
  claim only_changes(old memory, memory, at, at + 8)

  store(edit memory, at, u32.wrap(value))
  store(edit memory, at + 4, u32.wrap(value >> 32))
}

pub proof fn all_zero(memory: [u8]) {
  require every byte in memory { byte == 0 }

  claim every at: Int { word(memory, at) == 0 }
}

pub spec fn differ_only_in(before: [u8], after: [u8], start: Int, end: Int) -> Bool {
  before.size == after.size
    and every at in 0..before.size { start <= at < end or after[at] == before[at] }
}

pub proof fn words_of_bytes(before: [u8], after: [u8], start: Int, end: Int) {
  require differ_only_in(before, after, start, end)

  claim only_changes(before, after, start, end)
}

pub proof fn bytes_of_words(before: [u8], after: [u8], start: Int, end: Int) {
  require 0 <= start <= end <= before.size, before.size == after.size, start % 4 == 0, end % 4 == 0
  require every at in start..end - 3 { word(after, at) == word(before, at) }

  claim every at in start..end { after[at] == before[at] }
}

pub proof fn bytes_of_copy(before: [u8], from: Int, after: [u8], to: Int, size: Int) {
  require 0 <= from <= before.size - size, 0 <= to <= after.size - size, size % 4 == 0
  require is_copy(before, from, after, to, size)

  claim every at in 0..size { after[to + at] == before[from + at] }
}
