// The allocator: segregated free lists with boundary tags, in the manner of TLSF. Its memory holds,
// in order:
//
//   the start map  one bit for each 8 bytes, set where a live block's header is
//   the classes    for each size class, the offset of its first gap or 0, and its gaps' total size
//   the blocks     live blocks and gaps, end to end. Two gaps are never neighbors
//   an end marker  the header of a block that's never freed
//
// A gap has its size in its first and last four bytes, and between them the offsets of the next and
// previous gaps of its class. A gap of 8 bytes has no room for those, so it's in no list, and waits
// for a neighbor to be freed.
//
// A block's bytes can imitate a header, so only the start map can say whether an offset from a
// caller is really a block's.

import ./header { Header, alignment, follows_gap_bit, header_size, size_limit, size_shift }

// One 64-bit word of the start map covers this many bytes.
pub const page_size = 64 * alignment

const smallest_listed = 16
const next_link = 4
const previous_link = 8
const class_record_size = 8
const class_total = 4
const max_classes = 192

pub type Offset = Int where 0 <= it <= size_limit

pub type Arena {
  pub readonly pages: Offset,
  heads_at: Offset,

  // The bytes that blocks can take up, headers included, and how many of them are in gaps.
  pub readonly capacity: Offset,
  pub readonly free_bytes: Offset,

  // A bit for each class whose list has a gap.
  stocked: [u64; max_classes / 64],
}

// Sets up memory that's all zeros. Returns none if that would leave no room for a block.
pub fn Arena.new(edit memory: [u8]) -> Arena? {
  require memory.size < size_limit

  end = memory.size.round_down(alignment) - header_size
  if end < 0 { return none }
  pages = end.ceil_div(page_size)
  heads_at = pages * 8
  start = (heads_at + class_record_size * (class_of(end) + 1)).round_up(alignment)
  capacity = end - start
  if capacity < smallest_listed { return none }

  var arena = Arena { pages, heads_at, capacity, free_bytes: capacity, stocked: [0; 3] }
  Header.new(:watched, 0, 0, 0).store(edit memory, end)
  memory[end] |= follows_gap_bit
  arena.add_gap(edit memory, start, capacity)
  arena
}

// Places a block with this header, and returns the header's offset. Returns none, and changes
// nothing, if no listed gap is large enough.
pub inline fn Arena.allocate(edit self, edit memory: [u8], block: Header) -> Offset? {
  span = block.span()
  if span > @free_bytes { return none }
  at = try @find_gap(memory, span)
  room = gap_size(memory, at)
  @unlink(edit memory, at, room)
  if room > span {
    @add_gap(edit memory, at + span, room - span)
  } else {
    memory[at + span] &= ~u8(follows_gap_bit)
  }

  block.store(edit memory, at)
  memory[at / 64] |= start_bit(at)
  @free_bytes -= span
  at
}

// Frees the live block at this offset, and joins it to the gaps on either side.
pub inline fn Arena.free(edit self, edit memory: [u8], at: Offset) {
  block = Header.load(memory, at)
  memory[at / 64] &= ~start_bit(at)
  @free_bytes += block.span()

  var start: Int = at, end = at + block.span()
  if block.follows_gap() {
    size = gap_size(memory, at - 4)
    start -= size
    @unlink(edit memory, start, size)
  }

  if Header.load(memory, end).status() is :gap {
    size = gap_size(memory, end)
    @unlink(edit memory, end, size)
    end += size
  } else {
    memory[end] |= follows_gap_bit
  }

  @add_gap(edit memory, start, end - start)
}

// Whether a live block's header is at this offset, which may be any number.
pub fn Arena.has_block(self, memory: [u8], at: u32) -> Bool {
  at % alignment == 0 and at < @pages * page_size and memory[at / 64] & start_bit(at) != 0
}

// The free bytes that are in gaps of a smaller class than a block of this span needs.
pub fn Arena.stranded_bytes(self, memory: [u8], span: Offset) -> Size {
  var stranded: Int = @free_bytes
  for class in class_of(span)..=class_of(@capacity) {
    stranded -= memory.load_le32(@head_at(class) + class_total)
  }

  stranded
}

// The offsets of the live blocks whose headers are in one page. There are at most 64.
pub type PageBlocks { page: Offset, starts: u64 }

pub fn blocks_in(memory: [u8], page: Offset) -> PageBlocks {
  PageBlocks { page, starts: memory.load_le64(page * 8) }
}

pub PageBlocks is Iterator {
  fn next(edit self) -> Offset? {
    claim result is none or @starts < old @starts

    if @starts == 0 { return none }
    at = @page * page_size + @starts.trailing_zeros() * alignment
    @starts &= @starts - 1
    at
  }
}

// Marks the blocks of this page that have reached max_age.
pub fn mark_ancient(edit memory: [u8], page: Offset, session: Size) {
  for at in blocks_in(memory, page) {
    block = Header.load(memory, at)
    if block.status() is :watched and block.age(session) == header.max_age {
      block.with_status(:ancient).store(edit memory, at)
    }
  }
}

fn start_bit(at: Size) -> u8 { u8(1) << (at / alignment % 8) }

fn gap_size(memory: [u8], tag_at: Int) -> Offset { Int(memory.load_le32(tag_at) >> size_shift) }

// Each size below 128 bytes has its own class, and after that each doubling has eight.
fn class_of(size: Offset) -> Size {
  units = size / alignment
  shift = (units | 8).bit_width() - 4
  shift * 8 + (units >> shift)
}

fn Arena.head_at(self, class: Size) -> Int { @heads_at + class_record_size * class }

inline fn Arena.add_to_total(self, edit memory: [u8], class: Size, bytes: Int) {
  at = @head_at(class) + class_total
  memory.store_le32(at, u32(Int(memory.load_le32(at)) + bytes))
}

inline fn Arena.find_gap(self, memory: [u8], span: Offset) -> Offset? {
  class = class_of(span)
  first = memory.load_le32(@head_at(class))
  if first != 0 and gap_size(memory, first) >= span { return Int(first) }
  if @first_stocked(class + 1) is some(larger) { return Int(memory.load_le32(@head_at(larger))) }
  search_list(memory, first, span)
}

// The last resort, and the only search that isn't constant time. Without it, a nearly full heap
// would refuse a block that it has room for.
fn search_list(memory: [u8], first: u32, span: Offset) -> Offset? {
  var at = first

  // No list is longer than this, so the loop ends at a 0.
  for _ in 0..memory.size / smallest_listed {
    if at == 0 { return none }
    if gap_size(memory, at) >= span { return Int(at) }
    at = memory.load_le32(Int(at) + next_link)
  }

  panic("a free list has no cycle")
}

inline fn Arena.first_stocked(self, lowest: Size) -> Size? {
  var wanted = u64.max_value() <<% (lowest % 64)
  for word in lowest / 64..@stocked.size {
    found = @stocked[word] & wanted
    if found != 0 { return word * 64 + found.trailing_zeros() }
    wanted = u64.max_value()
  }

  none
}

inline fn Arena.add_gap(edit self, edit memory: [u8], at: Offset, size: Offset) {
  tag = u32(size) << size_shift
  memory.store_le32(at, tag)
  memory.store_le32(at + size - 4, tag)
  if size < smallest_listed { return }

  class = class_of(size)
  next = memory.load_le32(@head_at(class))
  memory.store_le32(at + next_link, next)
  memory.store_le32(at + previous_link, 0)
  memory.store_le32(@head_at(class), u32(at))
  if next != 0 { memory.store_le32(Int(next) + previous_link, u32(at)) }
  @add_to_total(edit memory, class, size)
  @stocked[class / 64] |= u64(1) << (class % 64)
}

inline fn Arena.unlink(edit self, edit memory: [u8], at: Offset, size: Offset) {
  if size < smallest_listed { return }

  class = class_of(size)
  @add_to_total(edit memory, class, -size)
  next = memory.load_le32(at + next_link)
  previous = memory.load_le32(at + previous_link)
  if next != 0 { memory.store_le32(Int(next) + previous_link, previous) }
  if previous != 0 {
    memory.store_le32(Int(previous) + next_link, next)
  } else {
    memory.store_le32(@head_at(class), next)
    if next == 0 { @stocked[class / 64] &= ~(u64(1) << (class % 64)) }
  }
}
