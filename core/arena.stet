// The allocator: segregated free lists with boundary tags, in the manner of TLSF. Its memory holds,
// in order:
//
//   the start map  one bit for each 8 bytes, set where a live block's header is
//   the classes    for each size class, the offset of its first gap or 0, and its gaps' total size
//   the blocks     live blocks and gaps, end to end. Two gaps are never neighbors
//   an end marker  the header of a block that's never freed
//
// A gap has its size in its first and last four bytes, and between them the offsets of the next and
// previous gaps of its class. A gap of 8 bytes has no room for those, so it's in no list, and waits
// for a neighbor to be freed.
//
// A block's bytes can imitate a header, so only the start map can say whether an offset from a
// caller is really a block's.

import ./chart { Chart, block_facts, has_same_bytes, is_kept, is_start, same_starts }
import ./gaps { FreeLists, gap_facts, head_facts, is_stocked, writing_elsewhere }
import ./header {
  Header, Status, alignment, header_size, size_at, size_limit, size_shift, status_at,
}
import ./roster { Roster, aged_status }
import ./spans { Layout, Spans, classes_are_in_order, no_spans, size_class }
import ./words { is_outside, only_changes, word }

// One 64-bit word of the start map covers this many bytes.
pub const page_size = 64 * alignment

const smallest_listed = 16
const next_link = 4
const previous_link = 8
const class_record_size = 8
const class_total = 4
const max_classes = 192

pub type Offset = Int where 0 <= it <= size_limit

pub type Arena {
  pub readonly pages: Offset,
  heads_at: Offset,

  // The bytes that blocks can take up, headers included, and how many of them are in gaps.
  pub readonly capacity: Offset,
  pub readonly free_bytes: Offset,

  // A bit for each class whose list has a gap.
  stocked: [u64; max_classes / 64],

  // Where everything is. is_sound says that the memory agrees.
  layout: ProofOnly<Layout>,
  gaps: ProofOnly<Spans> = proof_only(no_spans()),
  blocks: ProofOnly<Spans> = proof_only(no_spans()),
}

pub spec fn Arena.is_sound(self, memory: [u8]) -> Bool {
  @chart().is_of(memory)
    and @heads_at == @layout.heads_at
    and @heads_at == @pages * 8
    and @pages <= size_limit / page_size
    and @free_bytes + @blocks.total() == @capacity <= @layout.end
}

// Whether it's sound, and its blocks are those of the roster.
pub spec fn Arena.holds(self, blocks: Roster, memory: [u8], session: Int) -> Bool {
  @is_sound(memory) and blocks.is_of(@blocks, memory, session, @pages)
}

pub spec fn Arena.chart(self) -> Chart { Chart { lists: @lists(), blocks: @blocks } }

// The bytes that the live block at this offset takes up, or 0 if there's none.
pub spec fn Arena.span_at(self, at: Int) -> Int { @blocks.at(at) }

// The size of the gap that begins at this offset, or 0 if none does.
pub spec fn Arena.gap_at(self, at: Int) -> Int { @gaps.at(at) }

spec fn Arena.lists(self) -> FreeLists {
  FreeLists { layout: @layout, gaps: @gaps, stocked: @stocked }
}

spec fn Arena.has_lists(self, memory: [u8]) -> Bool {
  @lists().are_in(memory) and @heads_at == @layout.heads_at and @layout.end + 8 <= memory.size
}

spec fn Arena.keeps_starts(self, before: [u8], after: [u8]) -> Bool {
  every at in 0..64 * @heads_at { is_start(after, at) == is_start(before, at) }
}

// Sets up memory that's all zeros. Returns none if that would leave no room for a block.
pub fn Arena.new(edit memory: [u8]) -> Arena? {
  require memory.size < size_limit
  proved require every byte in memory { byte == 0 }

  claim if result is some(empty) {
    empty.is_sound(memory)
      and empty.free_bytes == empty.capacity
      and every at: Int { empty.span_at(at) == 0 }
  }

  end = memory.size.round_down(alignment) - header_size
  if end < 0 { return none }
  pages = end.ceil_div(page_size)
  heads_at = pages * 8
  start = (heads_at + class_record_size * (class_of(end) + 1)).round_up(alignment)
  capacity = end - start
  if capacity < smallest_listed { return none }

  var arena = Arena {
    pages,
    heads_at,
    capacity,
    free_bytes: capacity,
    stocked: [0; 3],
    layout: proof_only(Layout { heads_at, start, end }),
  }

  proof words.all_zero(memory)
  Header.new(:watched, 0, 0, 0).store(edit memory, end)
  header.set_follows_gap(edit memory, end, true)
  proof gaps.beginning(arena.lists(), memory)
  spec bare = arena.lists()
  prove every at: Int { bare.gaps.miss(at, at + 4) }
  arena.add_gap(edit memory, start, capacity)
  proof {
    prove bare.never_write(end)

    same_starts(old memory, memory, heads_at)
    chart.beginning(arena.chart(), old memory, memory)
  }

  arena
}

// Returns the offset of a gap that fits this span, or none if no listed gap is large enough.
pub inline fn Arena.find_room(self, memory: [u8], span: Size) -> Offset? {
  proved require @is_sound(memory), span >= header_size

  claim if result is some(at) {
    @gap_at(at) >= span and @span_at(at) == 0 and at < @pages * page_size
  }

  if span > @free_bytes { none } else { @find_gap(memory, span) }
}

// Places a block with this header at the start of a gap.
pub inline fn Arena.place(edit self, edit memory: [u8], at: Offset, block: Header) {
  proved require @is_sound(memory), block.status() is not :gap, not block.follows_gap()
  proved require @gap_at(at) >= block.span()

  claim @is_sound(memory) and @keeps_blocks(old self, old memory, memory)
  claim (old self).span_at(at) == 0
    and identical(@blocks, (old @blocks).with_size(at, block.span()))
    and @free_bytes == old @free_bytes - block.span()
    and block.is_at(memory, at)

  span = block.span()
  proof gap_facts(@lists(), memory, at)
  proof chart.gap_is_empty(@chart(), memory, at)
  proof chart.edge_facts(@chart(), memory, at + @gaps.at(at))
  room = gap_size(memory, at)
  @unlink(edit memory, at, room)
  prove @gaps.miss(at, at + span) and @gaps.miss(at + span, at + room)
  prove every other: Int {
    if (old self).lists().never_write(other) { @lists().never_write(other) }
  }

  prove (old self).lists().never_write(at + room) or (old @gaps).at(at + room) != 0
  if room > span {
    @add_gap(edit memory, at + span, room - span)
  } else {
    @note_gap_before(edit memory, at + span, false)
  }

  @write_header(edit memory, at, block)
  @set_start(edit memory, at, true)
  @free_bytes -= span
  proof spans.total_moves(@blocks, at, span)
  @blocks = proof_only(@blocks.with_size(at, span))
  proof chart.placing((old self).chart(), old memory, @chart(), memory, at, span)
}

// Frees the live block at this offset, and joins it to the gaps on either side.
pub inline fn Arena.free(edit self, edit memory: [u8], at: Offset) {
  proved require @is_sound(memory), @span_at(at) != 0

  claim @is_sound(memory) and @keeps_blocks(old self, old memory, memory)
  claim identical(@blocks, (old @blocks).with_size(at, 0))
  claim @free_bytes == old @free_bytes + (old self).span_at(at)

  proof block_facts(@chart(), memory, at)
  proof chart.edge_facts(@chart(), memory, at + @span_at(at))
  block = Header.load(memory, at)
  @set_start(edit memory, at, false)
  @free_bytes += block.span()

  start = if block.follows_gap() { @absorb_gap_before(edit memory, at) } else { at }
  end = @absorb_gap_at(edit memory, at + block.span())

  // The joined gap has only what was in the block or in gaps, so it's in no other block.
  proof gaps.joining((old self).lists(), @lists(), at, at + block.span(), start, end)

  @add_gap(edit memory, start, end - start)
  proof spans.total_moves(@blocks, at, 0)
  @blocks = proof_only(@blocks.with_size(at, 0))
  proof chart.freeing((old self).chart(), old memory, @chart(), memory, at, start, end)
}

// Returns where the live block at this offset could be with a new span, or none if there's no room.
// It stays put if it can, or else slides into the gap before it, so that it leaves no hole.
pub fn Arena.find_room_to_resize(self, memory: [u8], at: Offset, span: Size) -> Offset? {
  proved require @is_sound(memory), @span_at(at) != 0, span >= header_size

  claim if result is some(to) { to == at or @span_at(to) == 0 }
  claim (result == at) == (at + span <= @reach(at))
  claim if result is some(to) {
    @can_resize(memory, at, to, span) and to < @pages * page_size
  }

  proof block_facts(@chart(), memory, at)
  next = at + Header.load(memory, at).span()
  proof chart.edge_facts(@chart(), memory, next)
  proof if @gaps.at(next) != 0 { gap_facts(@lists(), memory, next) }
  end = if Header.load(memory, next).status() is :gap {
    next + gap_size(memory, next)
  } else {
    next
  }

  if at + span <= end { return at }
  start = start_if_freed(memory, at)
  if start + span <= end { start } else { @find_room(memory, span) }
}

// Where this block ends, along with any gap just after it.
pub spec fn Arena.reach(self, at: Int) -> Int { at + @span_at(at) + @gap_at(at + @span_at(at)) }

pub spec fn Arena.can_resize(self, memory: [u8], at: Int, to: Int, span: Int) -> Bool {
  if to == at or to == at - gap_before(memory, at) {
    to + span <= @reach(at)
  } else {
    span <= @gap_at(to)
  }
}

spec fn gap_before(memory: [u8], at: Int) -> Int {
  if header.follows_gap_at(memory, at) { size_at(memory, at - 4) } else { 0 }
}

fn start_if_freed(memory: [u8], at: Offset) -> Offset {
  claim result == at - gap_before(memory, at)

  if Header.load(memory, at).follows_gap() { at - gap_size(memory, at - 4) } else { at }
}

// Gives the live block at this offset a new header, at the place that find_room_to_resize chose,
// and keeps the bytes that still fit.
pub fn Arena.resize(edit self, edit memory: [u8], at: Offset, to: Offset, block: Header) {
  proved require @is_sound(memory), block.status() is not :gap, not block.follows_gap()
  proved require @span_at(at) != 0, @can_resize(memory, at, to, block.span())

  claim @has_resized(old self, old memory, memory, at, to, block)

  if to == at or to == start_if_freed(memory, at) {
    @stretch(edit memory, at, to, block)
  } else {
    @relocate(edit memory, at, to, block)
  }
}

pub spec fn Arena.has_resized(
  self,
  earlier: Arena,
  before: [u8],
  after: [u8],
  at: Int,
  to: Int,
  block: Header,
) -> Bool {
  @is_sound(after)
    and (to == at or earlier.span_at(to) == 0)
    and (every other: Int {
      @span_at(other)
        == if other == to { block.span() } else if other == at { 0 } else { earlier.span_at(other) }
    })
    and size_at(after, to) == block.size()
    and status_at(after, to) == Int(block.status())
    and word(after, to + 4) == block.stamp()
    and words.is_copy(before, at + 8, after, to + 8, min(earlier.span_at(at), block.span()) - 8)
    and every other: Int {
      if other != at and earlier.span_at(other) != 0 {
        is_kept(before, after, other, earlier.span_at(other))
      }
    }
}

// Resizes a block within its own space and the gaps beside it. It can't just be freed and placed
// again, since a gap's tags and links would overwrite its bytes.
fn Arena.stretch(edit self, edit memory: [u8], at: Offset, to: Offset, block: Header) {
  proved require @is_sound(memory), block.status() is not :gap, not block.follows_gap()
  proved require @span_at(at) != 0, @gap_at(to) == at - to, to + block.span() <= @reach(at)

  claim @has_resized(old self, old memory, memory, at, to, block)

  proof block_facts(@chart(), memory, at)
  was = Header.load(memory, at)
  span = block.span()
  end = @lift(edit memory, at, to, min(was.span(), span))
  @settle(edit memory, to, end, block, follows_gap: to == at and was.follows_gap())
  @free_bytes += was.span() - span
  proof spans.total_moves(@blocks, at, 0)
  proof spans.total_moves(@blocks.with_size(at, 0), to, span)
  @blocks = proof_only(@blocks.with_size(at, 0).with_size(to, span))
  proof chart.stretching((old self).chart(), old memory, @chart(), memory, at, to, span)
}

// Takes in the gap after a block, and the one before if it's to slide there. Returns where that
// space ends. The kept part of the block's span is then at its start, with no header.
inline fn Arena.lift(edit self, edit memory: [u8], at: Offset, to: Offset, kept: Size) -> Offset {
  spec stop = at + (old self).span_at(at)

  proved require @is_sound(memory), 8 <= kept <= @span_at(at), @gap_at(to) == at - to

  claim @has_lists(memory) and result == (old self).reach(at)
  claim @layout.has_room(to, result - to) and @gaps.miss(to, result)
  claim @gaps.at(result) != 0 or @gaps.miss(result, result + 4)
  claim every gap: Int {
    @gaps.at(gap) == if gap == to or gap == stop { 0 } else { (old @gaps).at(gap) }
  }

  claim every other in 0..64 * @heads_at {
    is_start(memory, other) == (other != at and is_start(old memory, other))
  }

  claim words.is_copy(old memory, at + 8, memory, to + 8, kept - 8)
  claim (old self).lists().spare_all_but(old memory, memory, to, result)
  claim every other: Int {
    if (old self).lists().never_write(other) { @lists().never_write(other) }
  }

  proof chart.surroundings(@chart(), memory, at, to)
  span = Header.load(memory, at).span()
  @set_start(edit memory, at, false)
  end = @absorb_gap_at(edit memory, at + span)
  prove (old self).lists().spare_all_but(old memory, memory, to, end)
  if to < at {
    @unlink(edit memory, to, at - to)
    @copy_contents(edit memory, at, to, kept)
  }

  end
}

// Gives the start of that space a block's header, and makes a gap of what the block leaves.
inline fn Arena.settle(
  edit self,
  edit memory: [u8],
  at: Offset,
  end: Offset,
  block: Header,
  follows_gap: Bool,
) {
  spec stop = at + block.span()

  proved require @has_lists(memory), @layout.has_room(at, end - at), stop <= end
  proved require @gaps.miss(at, end), @gaps.at(end) != 0 or @gaps.miss(end, end + 4)

  claim @has_lists(memory) and every gap: Int {
    @gaps.at(gap) == if gap == stop and stop < end { end - stop } else { (old @gaps).at(gap) }
  }

  claim every other in 0..64 * @heads_at {
    is_start(memory, other) == (other == at or is_start(old memory, other))
  }

  claim size_at(memory, at) == block.size()
    and status_at(memory, at) == Int(block.status())
    and word(memory, at + 4) == block.stamp()
  claim header.follows_gap_at(memory, at) == follows_gap
    and (stop < end or not header.follows_gap_at(memory, end))
  claim every inside in at + 8..stop - 3 { word(memory, inside) == word(old memory, inside) }
  claim (old self).lists().spare_all_but(old memory, memory, at, end)

  span = block.span()
  @set_start(edit memory, at, true)
  @write_header(edit memory, at, block)
  @note_gap_before(edit memory, at, follows_gap)
  prove every inside in at..stop - 3 { @lists().never_write(inside) }
  if end > at + span {
    @add_gap(edit memory, at + span, end - at - span)
  } else {
    @note_gap_before(edit memory, end, false)
  }
}

// Moves a block to a gap elsewhere.
fn Arena.relocate(edit self, edit memory: [u8], at: Offset, to: Offset, block: Header) {
  proved require @is_sound(memory), block.status() is not :gap, not block.follows_gap()
  proved require @span_at(at) != 0, @gap_at(to) >= block.span()

  claim @has_resized(old self, old memory, memory, at, to, block)

  kept = min(Header.load(memory, at).span(), block.span())
  proof block_facts(@chart(), memory, at)
  @place(edit memory, to, block)
  spec placed = memory
  proof block_facts(@chart(), memory, to)
  @copy_contents(edit memory, at, to, kept)
  spec copied = memory
  proof chart.rewriting(@chart(), placed, memory, to)
  prove is_kept(old memory, placed, at, @span_at(at))
  prove words.is_copy(old memory, at + 8, memory, to + 8, kept - 8)
  @free(edit memory, at)
  prove is_kept(copied, memory, to, block.span())

  // Placing, copying and freeing each leave the other blocks alone.
  prove every other: Int {
    if other != at and (old self).span_at(other) != 0 {
      is_kept(old memory, memory, other, @span_at(other))
    }
  } by {
    chart.kept_twice(old memory, placed, copied, other, @span_at(other))
    chart.kept_twice(old memory, copied, memory, other, @span_at(other))
  }
}

// Copies this much of a block's span, apart from its header.
inline fn Arena.copy_contents(self, edit memory: [u8], at: Offset, to: Offset, span: Size) {
  proved require @has_lists(memory), to >= @layout.start, @gaps.miss(to, to + span)

  claim @has_lists(memory) and @keeps_starts(old memory, memory)
  claim words.is_copy(old memory, at + 8, memory, to + 8, span - 8)
    and only_changes(old memory, memory, to + 8, to + span)

  words.move(edit memory, at + header_size, to + header_size, span - header_size)
  proof writing_elsewhere(@lists(), old memory, memory, to, to + span)
}

// Unlinks the gap that ends here, and returns where it began.
inline fn Arena.absorb_gap_before(edit self, edit memory: [u8], end: Offset) -> Offset {
  spec gap = size_at(old memory, end - 4)

  proved require @has_lists(memory), gap != 0, @gaps.at(end - gap) == gap

  claim result == end - gap and @has_unlinked(old self, old memory, memory, result)

  size = gap_size(memory, end - 4)
  @unlink(edit memory, end - size, size)
  end - size
}

// Unlinks the gap that begins here, and returns where it ended. If there's a block here instead, it
// notes the gap that's about to be before it.
inline fn Arena.absorb_gap_at(edit self, edit memory: [u8], at: Offset) -> Offset {
  proved require @has_lists(memory), @layout.start <= at <= @layout.end
  proved require @gaps.at(at) != 0 or (@gaps.miss(at, at + 4) and status_at(memory, at) != 0)

  claim result == at + (old @gaps).at(at)
    and @has_lists(memory)
    and @keeps_starts(old memory, memory)
  claim every gap: Int {
    @gaps.at(gap) == if gap == at { 0 } else { (old @gaps).at(gap) }
  }

  claim result > at
    or (size_at(memory, at) == size_at(old memory, at)
      and status_at(memory, at) == status_at(old memory, at))
  claim every other: Int {
    if (old self).lists().never_write(other) {
      @lists().never_write(other)
        and (not is_outside(other, at, at + 4) or word(memory, other) == word(old memory, other))
    }
  }

  proof if @gaps.at(at) != 0 { gap_facts(@lists(), memory, at) }
  if Header.load(memory, at).status() is not :gap {
    @note_gap_before(edit memory, at, true)
    return at
  }

  size = gap_size(memory, at)
  @unlink(edit memory, at, size)
  at + size
}

spec fn Arena.has_unlinked(self, earlier: Arena, before: [u8], after: [u8], at: Int) -> Bool {
  @has_lists(after)
    and @keeps_starts(before, after)
    and identical(@gaps, earlier.gaps.with_size(at, 0))
    and every other: Int {
      if earlier.lists().never_write(other) {
        @lists().never_write(other) and word(after, other) == word(before, other)
      }
    }
}

inline fn Arena.write_header(self, edit memory: [u8], at: Offset, block: Header) {
  proved require @has_lists(memory), at >= @layout.start, @gaps.miss(at, at + header_size)

  claim @has_lists(memory) and @keeps_starts(old memory, memory)
  claim block.is_at(memory, at) and only_changes(old memory, memory, at, at + header_size)

  block.store(edit memory, at)
  proof writing_elsewhere(@lists(), old memory, memory, at, at + header_size)
}

inline fn Arena.note_gap_before(self, edit memory: [u8], at: Offset, follows_gap: Bool) {
  proved require @has_lists(memory), @layout.start <= at <= @layout.end
  proved require @gaps.miss(at, at + 4) or (@gaps.at(at) != 0 and not follows_gap)

  claim @has_lists(memory) and @keeps_starts(old memory, memory)
  claim header.follows_gap_at(memory, at) == follows_gap
    and only_changes(old memory, memory, at, at + 4)
  claim size_at(memory, at) == size_at(old memory, at)
    and status_at(memory, at) == status_at(old memory, at)

  header.set_follows_gap(edit memory, at, follows_gap)
  proof if @gaps.miss(at, at + 4) { writing_elsewhere(@lists(), old memory, memory, at, at + 4) }
}

// Whether a live block's header is at this offset, which may be any number.
pub fn Arena.has_block(self, memory: [u8], at: u32) -> Bool {
  claim if @is_sound(memory) { result == (@span_at(at) != 0) }

  at % alignment == 0 and at < @pages * page_size and memory[at / 64] & start_bit(at) != 0
}

// The free bytes that are in gaps too small for a block of this span. It walks one free list,
// unless the span is the smallest of its class.
pub fn Arena.stranded_bytes(self, memory: [u8], span: Offset) -> Size {
  require span >= alignment, span % alignment == 0

  if span > @free_bytes { return @free_bytes }
  own_class = class_of(span)
  var stranded: Int = @free_bytes
  for class in own_class..=class_of(@capacity) {
    stranded -= words.load(memory, @head_at(class) + class_total)
  }

  if class_of(span - alignment) < own_class { return stranded }
  var at = words.load(memory, @head_at(own_class))

  // No list is longer than this, so the loop ends at a 0.
  for _ in 0..memory.size / smallest_listed {
    if at == 0 { return stranded }
    if gap_size(memory, at) < span { stranded += gap_size(memory, at) }
    at = words.load(memory, Int(at) + next_link)
  }

  panic("a free list has no cycle")
}

// The offsets of the live blocks whose headers are in one page. There are at most 64.
pub type PageBlocks { page: Offset, starts: u64 }

// Whether this offset is still to come.
pub spec fn PageBlocks.has(self, at: Int) -> Bool {
  opaque

  claim if result { @page * page_size <= at < (@page + 1) * page_size }

  at % alignment == 0
    and at / page_size == @page
    and at >= 0
    and has_bit(@starts, at / alignment % 64)
}

pub fn Arena.blocks_in(self, memory: [u8], page: Offset) -> PageBlocks {
  proved require @is_sound(memory), page < @pages

  claim result.page == page
  claim every at: Int {
    result.has(at) == (@span_at(at) != 0 and at / page_size == page)
  } by {
    if page * page_size <= at < (page + 1) * page_size { chart.start_in_page(memory, page, at) }
  }

  PageBlocks { page, starts: memory.load_le64(page * 8) }
}

pub PageBlocks is Iterator {
  fn next(edit self) -> Offset? {
    claim result is none or @starts < old @starts
    claim @page == old @page
    claim if result is some(first) {
      (old self).has(first) and every at: Int {
        @has(at) == ((old self).has(at) and at != first) and (not @has(at) or at > first)
      }
    } else {
      every at: Int { not (old self).has(at) and not @has(at) }
    }

    if @starts == 0 { return none }
    at = @page * page_size + @starts.trailing_zeros() * alignment
    @starts &= @starts - 1
    at
  }
}

// Marks the blocks of this page that have reached max_age.
pub fn Arena.mark_ancient(self, edit memory: [u8], page: Offset, session: Size) {
  proved require @is_sound(memory), page < @pages

  claim @is_sound(memory) and @keeps_bytes(old memory, memory)
  claim every at: Int {
    if @span_at(at) != 0 {
      status_at(memory, at)
        == if at / page_size == page {
          aged_status(old memory, at, session)
        } else {
          status_at(old memory, at)
        }
    }
  }

  for at in @blocks_in(memory, page) {
    invariant @is_sound(memory) and @keeps_bytes(old memory, memory)
    invariant every each: Int {
      if @span_at(each) != 0 {
        status_at(memory, each)
          == if each / page_size == page and not _rest.has(each) {
            aged_status(old memory, each, session)
          } else {
            status_at(old memory, each)
          }
      }
    }

    invariant _rest.page == page and every each: Int {
      if _rest.has(each) { @span_at(each) != 0 }
    }

    block = Header.load(memory, at)
    proof roster.is_due(block, memory, at, session)
    if block.is_due(session) { @set_status(edit memory, at, :ancient) }
  }
}

pub inline fn Arena.set_status(self, edit memory: [u8], at: Offset, status: Status) {
  proved require @is_sound(memory), @span_at(at) != 0, status is not :gap

  claim @is_sound(memory) and @keeps_bytes(old memory, memory)
  claim status_at(memory, at) == Int(status)
  claim every other: Int {
    if other != at and @span_at(other) != 0 {
      status_at(memory, other) == status_at(old memory, other)
    }
  }

  Header.load(memory, at).with_status(status).store(edit memory, at)
  proof chart.rewriting(@chart(), old memory, memory, at)
}

// Gives the live block at this offset a header that differs only in its stamp and status.
pub inline fn Arena.restamp(self, edit memory: [u8], at: Offset, block: Header) {
  proved require @is_sound(memory), @span_at(at) != 0, block.status() is not :gap
  proved require block.size() == size_at(memory, at),
    block.follows_gap() == header.follows_gap_at(memory, at)

  claim @is_sound(memory) and block.is_at(memory, at)
  claim only_changes(old memory, memory, at, at + header_size)
  claim every other: Int {
    if other != at and @span_at(other) != 0 { is_kept(old memory, memory, other, @span_at(other)) }
  }

  block.store(edit memory, at)
  proof chart.rewriting(@chart(), old memory, memory, at)
}

fn start_bit(at: Size) -> u8 { u8(1) << (at / alignment % 8) }

inline fn Arena.set_start(self, edit memory: [u8], at: Offset, is_set: Bool) {
  proved require @has_lists(memory), at % alignment == 0, at < @layout.end

  claim @has_lists(memory)
  claim every other: Int {
    is_start(memory, other) == if other == at { is_set } else { is_start(old memory, other) }
  }

  claim only_changes(old memory, memory, at / 64, at / 64 + 1)

  if is_set { memory[at / 64] |= start_bit(at) } else { memory[at / 64] &= ~start_bit(at) }
  proof writing_elsewhere(@lists(), old memory, memory, at / 64, at / 64 + 1)
}

fn gap_size(memory: [u8], tag_at: Int) -> Offset {
  claim result == size_at(memory, tag_at)

  Int(words.load(memory, tag_at) >> size_shift)
}

// Each size below 128 bytes has its own class, and after that each doubling has eight.
fn class_of(size: Offset) -> Size {
  claim result == size_class(size)

  units = size / alignment
  shift = (units | 8).bit_width() - 4
  shift * 8 + (units >> shift)
}

fn Arena.head_at(self, class: Size) -> Int { @heads_at + class_record_size * class }

inline fn Arena.add_to_total(self, edit memory: [u8], class: Size, bytes: Int) {
  claim only_changes(old memory, memory, @head_at(class) + class_total, @head_at(class + 1))

  at = @head_at(class) + class_total
  words.store(edit memory, at, u32(Int(words.load(memory, at)) + bytes))
}

inline fn Arena.find_gap(self, memory: [u8], span: Offset) -> Offset? {
  proved require @has_lists(memory), span <= @layout.end

  claim if result is some(at) { @gaps.at(at) >= span }

  class = class_of(span)
  first = words.load(memory, @head_at(class))
  proof {
    classes_are_in_order(span, @layout.end)
    head_facts(@lists(), memory, class)
    if first != 0 { gap_facts(@lists(), memory, first) }
  }

  if first != 0 and gap_size(memory, first) >= span { return Int(first) }
  if @first_stocked(class + 1) is some(larger) {
    at = words.load(memory, @head_at(larger))
    proof {
      head_facts(@lists(), memory, larger)
      if @gaps.at(at) < span { classes_are_in_order(@gaps.at(at), span) }
    }

    return Int(at)
  }

  @search_list(memory, first, span)
}

// The last resort, and allocation's only search that isn't constant time. Without it, a nearly full
// heap would refuse a block that it has room for.
fn Arena.search_list(self, memory: [u8], first: u32, span: Offset) -> Offset? {
  proved require @has_lists(memory), first == 0 or @gaps.at(first) >= smallest_listed

  claim if result is some(at) { @gaps.at(at) >= span }

  var at = first

  // No list is longer than this, so the loop ends at a 0.
  for _ in 0..memory.size / smallest_listed {
    invariant at == 0 or @gaps.at(at) >= smallest_listed

    if at == 0 { return none }
    proof gap_facts(@lists(), memory, at)
    if gap_size(memory, at) >= span { return Int(at) }
    at = words.load(memory, Int(at) + next_link)
  }

  panic("a free list has no cycle")
}

inline fn Arena.first_stocked(self, lowest: Size) -> Size? {
  claim if result is some(class) {
    class >= lowest and class < max_classes and is_stocked(@stocked, class)
  }

  var wanted = u64.max_value() <<% (lowest % 64)
  for word in lowest / 64..@stocked.size {
    found = @stocked[word] & wanted
    if found != 0 { return word * 64 + found.trailing_zeros() }
    wanted = u64.max_value()
  }

  none
}

inline fn Arena.add_gap(edit self, edit memory: [u8], at: Offset, size: Offset) {
  proved require @has_lists(memory), @layout.has_room(at, size), @gaps.miss(at, at + size)

  claim @has_lists(memory) and identical(@gaps, (old @gaps).with_size(at, size))
  claim @keeps_starts(old memory, memory) by { same_starts(old memory, memory, @heads_at) }
  claim every other: Int {
    if (old self).lists().never_write(other) and is_outside(other, at, at + size) {
      word(memory, other) == word(old memory, other)
    }
  }

  proof gaps.before_linking(@lists(), memory, at, size)
  @gaps = proof_only(@gaps.with_size(at, size))
  tag = u32(size) << size_shift
  words.store(edit memory, at, tag)
  words.store(edit memory, at + size - 4, tag)
  if size < smallest_listed {
    proof gaps.linking((old self).lists(), old memory, @lists(), memory, at, size)
    return
  }

  class = class_of(size)
  next = words.load(memory, @head_at(class))
  words.store(edit memory, at + next_link, next)
  words.store(edit memory, at + previous_link, 0)
  words.store(edit memory, @head_at(class), u32(at))
  if next != 0 { words.store(edit memory, Int(next) + previous_link, u32(at)) }
  @add_to_total(edit memory, class, size)
  set_stocked(edit @stocked, class, true)
  proof gaps.linking((old self).lists(), old memory, @lists(), memory, at, size)
}

inline fn Arena.unlink(edit self, edit memory: [u8], at: Offset, size: Offset) {
  proved require @has_lists(memory), @gaps.at(at) == size, size != 0

  claim @has_unlinked(old self, old memory, memory, at)

  proof gaps.before_unlinking(@lists(), memory, at)
  @gaps = proof_only(@gaps.with_size(at, 0))
  if size < smallest_listed {
    proof gaps.dropping((old self).lists(), memory, at)
    return
  }

  class = class_of(size)
  @add_to_total(edit memory, class, -size)
  next = words.load(memory, at + next_link)
  previous = words.load(memory, at + previous_link)
  if next != 0 {
    words.store(edit memory, Int(next) + previous_link, previous)
  }

  if previous != 0 {
    words.store(edit memory, Int(previous) + next_link, next)
  } else {
    words.store(edit memory, @head_at(class), next)
    if next == 0 { set_stocked(edit @stocked, class, false) }
  }

  proof gaps.unlinking((old self).lists(), old memory, @lists(), memory, at)
  proof same_starts(old memory, memory, @heads_at)
}

inline fn set_stocked(edit stocked: [u64; max_classes / 64], class: Size, is_set: Bool) {
  claim every other in 0..=max_classes {
    is_stocked(stocked, other)
      == if other == class { is_set } else { is_stocked(old stocked, other) }
  }

  bit = u64(1) << (class % 64)
  if is_set { stocked[class / 64] |= bit } else { stocked[class / 64] &= ~bit }
}

// Whether each block has the same size, stamp and bytes in both memories.
pub spec fn Arena.keeps_bytes(self, before: [u8], after: [u8]) -> Bool {
  every at: Int {
    if @span_at(at) != 0 { has_same_bytes(before, after, at, @span_at(at)) }
  }
}

// Whether each block that both arenas have is the same in both memories.
pub spec fn Arena.keeps_blocks(self, earlier: Arena, before: [u8], after: [u8]) -> Bool {
  every at: Int {
    if @span_at(at) != 0 and earlier.span_at(at) != 0 { is_kept(before, after, at, @span_at(at)) }
  }
}

pub proof fn header_facts(
  arena: Arena,
  blocks: Roster,
  memory: [u8],
  session: Size,
  at: Int,
  block: Header,
) {
  require arena.holds(blocks, memory, session), arena.span_at(at) != 0, block.is_at(memory, at)

  claim blocks.at(at) is some(entry)
    and entry.has_header(block, session)
    and entry.is_at(memory, at, session, arena.pages)

  if blocks.at(at) is some(entry) {
    roster.header_is_true(entry, block, memory, at, session, arena.pages)
  }
}
