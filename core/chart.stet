// What it means for the arena's memory to be sound, and why placing, resizing and freeing a block
// keep it so. This is only here for proofs.

import ./gaps { FreeLists, gap_facts, writing_elsewhere }
import ./header { follows_gap_at, size_at, span_of, status_at }
import ./spans { Spans }
import ./words { is_outside, word }

pub spec data Chart { lists: FreeLists, blocks: Spans }

// Blocks and gaps lie end to end, and the start map, the headers and the lists all agree with them.
pub spec fn Chart.is_of(self, memory: [u8]) -> Bool {
  opaque

  claim if result {
    @lists.are_in(memory)
      and @blocks.fit(@lists.layout)
      and @lists.layout.end + 8 <= memory.size
      and status_at(memory, @lists.layout.end) != 0
  }

  layout = @lists.layout
  @lists.are_in(memory)
    and @blocks.fit(layout)
    and layout.end + 8 <= memory.size
    and status_at(memory, layout.end) != 0
    and (every at in 0..64 * layout.heads_at { is_start(memory, at) == (@blocks.at(at) != 0) })
    and (every at: Int {
      if @blocks.at(at) != 0 { @has_block(memory, at) }
    })
    and every at: Int {
      if @lists.gaps.at(at) != 0 { @gap_is_followed(at) }
    }
}

// Whether the start map has this offset's bit set.
pub spec fn is_start(memory: [u8], at: Int) -> Bool {
  opaque

  0 <= at and at % 8 == 0 and at / 64 < memory.size and (memory[at / 64] >> (at / 8 % 8)) & 1 == 1
}

spec fn Chart.has_block(self, memory: [u8], at: Int) -> Bool {
  opaque

  end = at + @blocks.at(at)
  gap = size_at(memory, at - 4)
  status_at(memory, at) != 0
    and span_of(size_at(memory, at)) == @blocks.at(at)
    and @lists.gaps.miss(at, end)
    and @is_edge(end)
    and (not follows_gap_at(memory, at) or (gap != 0 and @lists.gaps.at(at - gap) == gap))
}

spec fn Chart.gap_is_followed(self, at: Int) -> Bool {
  opaque

  @is_edge(at + @lists.gaps.at(at))
}

// Whether a block, a gap or the end marker begins here.
pub spec fn Chart.is_edge(self, at: Int) -> Bool {
  @blocks.at(at) != 0 or @lists.gaps.at(at) != 0 or at == @lists.layout.end
}

// Whether this block has the same size, stamp and bytes in both.
pub spec fn has_same_bytes(before: [u8], after: [u8], at: Int, span: Int) -> Bool {
  opaque

  claim if result and span >= 8 {
    size_at(after, at) == size_at(before, at) and word(after, at + 4) == word(before, at + 4)
  }

  size_at(after, at) == size_at(before, at)
    and every inside in at + 4..at + span - 3 { word(after, inside) == word(before, inside) }
}

// Whether it has the same status too. Only its note of a gap before it may differ.
pub spec fn is_kept(before: [u8], after: [u8], at: Int, span: Int) -> Bool {
  has_same_bytes(before, after, at, span) and status_at(after, at) == status_at(before, at)
}

pub proof fn kept_twice(before: [u8], between: [u8], after: [u8], at: Int, span: Int) {
  require is_kept(before, between, at, span), is_kept(between, after, at, span)

  claim is_kept(before, after, at, span)
}

pub proof fn start_in_page(memory: [u8], page: Int, at: Int) {
  require 0 <= page * 512 <= at < (page + 1) * 512, page * 8 + 8 <= memory.size

  claim is_start(memory, at) == (at % 8 == 0 and has_bit(memory.load_le64(page * 8), at / 8 % 64))

  bit_of_byte(memory.load_le64(page * 8), at / 64 % 8, at / 8 % 8)
}

proof fn bit_of_byte(bits: u64, byte: Int, bit: Int) {
  require 0 <= byte < 8, 0 <= bit < 8

  claim has_bit(bits, 8 * byte + bit) == ((byte_of(bits, byte) >> bit) & 1 == 1)
}

pub proof fn block_facts(chart: Chart, memory: [u8], at: Int) {
  spec span = chart.blocks.at(at)
  spec gap = size_at(memory, at - 4)

  require chart.is_of(memory), span != 0

  claim chart.lists.layout.has_room(at, span) and span == span_of(size_at(memory, at))
  claim status_at(memory, at) != 0 and is_start(memory, at)
  claim chart.lists.gaps.miss(at, at + span) and chart.is_edge(at + span)
  claim not follows_gap_at(memory, at) or (gap != 0 and chart.lists.gaps.at(at - gap) == gap)
}

// What begins at an edge, if it isn't a gap, has a header that the lists leave alone.
pub proof fn edge_facts(chart: Chart, memory: [u8], at: Int) {
  require chart.is_of(memory), chart.is_edge(at)

  claim chart.lists.layout.start <= at <= chart.lists.layout.end
  claim chart.lists.gaps.at(at) != 0
    or (chart.lists.gaps.miss(at, at + 4) and status_at(memory, at) != 0)

  if chart.blocks.at(at) != 0 { block_facts(chart, memory, at) }
}

// No block overlaps this gap.
pub proof fn gap_is_empty(chart: Chart, memory: [u8], at: Int) {
  spec end = at + chart.lists.gaps.at(at)

  require chart.is_of(memory), chart.lists.gaps.at(at) != 0

  claim chart.is_edge(end)
  claim every block: Int {
    if chart.blocks.at(block) != 0 { block + chart.blocks.at(block) <= at or block >= end }
  } by {
    block_facts(chart, memory, block)
  }
}

pub proof fn same_starts(before: [u8], after: [u8], heads_at: Int) {
  require 0 <= heads_at <= before.size, before.size == after.size, heads_at % 8 == 0
  require every at in 0..heads_at - 3 { word(after, at) == word(before, at) }

  claim every at in 0..64 * heads_at { is_start(after, at) == is_start(before, at) }
}

// Placing a block at the start of a gap.
pub proof fn placing(chart: Chart, before: [u8], next: Chart, after: [u8], at: Int, span: Int) {
  spec layout = chart.lists.layout
  spec room = chart.lists.gaps.at(at)
  spec end = at + room

  require chart.is_of(before), 8 <= span <= room, span % 8 == 0, after.size == before.size
  require next.lists.are_in(after), next.lists.layout == layout
  require identical(next.blocks, chart.blocks.with_size(at, span))
  require every gap: Int {
    next.lists.gaps.at(gap)
      == if gap == at {
        0
      } else if gap == at + span and span < room {
        room - span
      } else {
        chart.lists.gaps.at(gap)
      }
  }

  require every other in 0..64 * layout.heads_at {
    is_start(after, other) == (other == at or is_start(before, other))
  }

  require status_at(after, at) != 0,
    span_of(size_at(after, at)) == span,
    not follows_gap_at(after, at)
  require chart.lists.gaps.at(end) != 0
    or (size_at(after, end) == size_at(before, end)
      and status_at(after, end) == status_at(before, end))
  require not follows_gap_at(after, end) or span < room
  require every other: Int {
    if other >= layout.start
        and chart.lists.never_write(other)
        and is_outside(other, end, end + 4) {
      word(after, other) == word(before, other)
    }
  }

  claim next.is_of(after)
  claim every block: Int {
    if chart.blocks.at(block) != 0 { is_kept(before, after, block, chart.blocks.at(block)) }
  }

  gap_facts(chart.lists, before, at)
  gap_is_empty(chart, before, at)
  prove next.blocks.fit(layout)
  prove every block: Int {
    if chart.blocks.at(block) != 0 {
      is_kept(before, after, block, chart.blocks.at(block)) and next.has_block(after, block)
    }
  } by {
    block_facts(chart, before, block)
    block_is_left_alone(chart, before, block, end)
    prove is_kept(before, after, block, chart.blocks.at(block))
    if follows_gap_at(after, block) {
      gap = if block == end { at + span } else { block - size_at(before, block - 4) }
      prove next.lists.gaps.at(gap) == block - gap
      gap_facts(next.lists, after, gap)
    }
  }

  prove next.has_block(after, at)
  prove every gap: Int {
    if next.lists.gaps.at(gap) != 0 { next.gap_is_followed(gap) }
  } by {
    if chart.lists.gaps.at(gap) != 0 { gap_is_empty(chart, before, gap) }
  }

  prove chart.lists.never_write(layout.end)
  prove every other in 0..64 * layout.heads_at {
    is_start(after, other) == (next.blocks.at(other) != 0)
  }
}

// The lists never write in a block, and no other block or gap begins inside it.
proof fn block_is_left_alone(chart: Chart, memory: [u8], at: Int, edge: Int) {
  spec end = at + chart.blocks.at(at)

  require chart.is_of(memory), chart.blocks.at(at) != 0, chart.is_edge(edge)

  claim every inside in at..end - 3 { chart.lists.never_write(inside) }
  claim edge == at or edge + 8 <= at or edge >= end

  block_facts(chart, memory, at)
}

// Freeing a block, so that start..end is one gap with those that were beside it.
pub proof fn freeing(
  chart: Chart,
  before: [u8],
  next: Chart,
  after: [u8],
  at: Int,
  start: Int,
  end: Int,
) {
  spec layout = chart.lists.layout
  spec stop = at + chart.blocks.at(at)

  require chart.is_of(before), chart.blocks.at(at) != 0, after.size == before.size
  require chart.lists.gaps.at(start) == at - start, chart.lists.gaps.at(stop) == end - stop
  require next.lists.are_in(after), next.lists.layout == layout
  require identical(next.blocks, chart.blocks.with_size(at, 0))
  require every gap: Int {
    next.lists.gaps.at(gap)
      == if gap == start { end - start } else if gap == stop { 0 } else { chart.lists.gaps.at(gap) }
  }

  require every other in 0..64 * layout.heads_at {
    is_start(after, other) == (other != at and is_start(before, other))
  }

  require end > stop
    or (size_at(after, end) == size_at(before, end)
      and status_at(after, end) == status_at(before, end))
  require every other: Int {
    if other >= layout.start
        and chart.lists.never_write(other)
        and is_outside(other, at, stop + 4) {
      word(after, other) == word(before, other)
    }
  }

  claim next.is_of(after)
  claim every block: Int {
    if next.blocks.at(block) != 0 { is_kept(before, after, block, chart.blocks.at(block)) }
  }

  block_facts(chart, before, at)
  if start < at {
    gap_facts(chart.lists, before, start)
    gap_is_empty(chart, before, start)
  }

  if end > stop {
    gap_facts(chart.lists, before, stop)
    gap_is_empty(chart, before, stop)
  }

  prove next.blocks.fit(layout)
  prove every block: Int {
    if next.blocks.at(block) != 0 {
      is_kept(before, after, block, chart.blocks.at(block)) and next.has_block(after, block)
    }
  } by {
    block_end = block + chart.blocks.at(block)
    block_facts(chart, before, block)
    block_is_left_alone(chart, before, block, stop)
    prove block_end <= start or block >= end
    prove is_kept(before, after, block, chart.blocks.at(block))
    if follows_gap_at(after, block) {
      gap = if block == end { start } else { block - size_at(before, block - 4) }
      gap_facts(next.lists, after, gap)
    }
  }

  prove every gap: Int {
    if next.lists.gaps.at(gap) != 0 { next.gap_is_followed(gap) }
  } by {
    if gap != start { gap_is_empty(chart, before, gap) }
  }

  prove chart.lists.never_write(layout.end)
  prove every other in 0..64 * layout.heads_at {
    is_start(after, other) == (next.blocks.at(other) != 0)
  }
}

// From `start`, which is this block or the gap before it, to the end of any gap after it, there's
// no other block or gap.
pub proof fn surroundings(chart: Chart, memory: [u8], at: Int, start: Int) {
  spec free = chart.lists.gaps
  spec stop = at + chart.blocks.at(at)
  spec end = stop + free.at(stop)

  require chart.is_of(memory), chart.blocks.at(at) != 0, free.at(start) == at - start

  claim chart.lists.layout.has_room(start, end - start) and chart.is_edge(end)
  claim at % 8 == 0 and stop == at + span_of(size_at(memory, at))
  claim free.at(stop) != 0 or (free.miss(stop, stop + 4) and status_at(memory, stop) != 0)
  claim free.at(end) != 0 or free.miss(end, end + 4)
  claim every inside in at..stop - 3 { chart.lists.never_write(inside) }
  claim every gap: Int {
    if free.at(gap) != 0 and gap != start and gap != stop {
      gap + free.at(gap) <= start or gap >= end
    }
  }

  claim every block: Int {
    if chart.blocks.at(block) != 0 and block != at {
      block + chart.blocks.at(block) <= start or block >= end
    }
  }

  block_facts(chart, memory, at)
  if start < at { gap_is_empty(chart, memory, start) }

  if end > stop {
    gap_facts(chart.lists, memory, stop)
    gap_is_empty(chart, memory, stop)
  }
}

// Giving a block a new span within those surroundings, and making a gap of the rest.
pub proof fn stretching(
  chart: Chart,
  before: [u8],
  next: Chart,
  after: [u8],
  at: Int,
  to: Int,
  span: Int,
) {
  spec layout = chart.lists.layout
  spec stop = at + chart.blocks.at(at)
  spec end = stop + chart.lists.gaps.at(stop)

  require chart.is_of(before), chart.blocks.at(at) != 0, chart.lists.gaps.at(to) == at - to
  require 8 <= span <= end - to, after.size == before.size
  require next.lists.are_in(after), next.lists.layout == layout
  require identical(next.blocks, chart.blocks.with_size(at, 0).with_size(to, span))
  require every gap: Int {
    next.lists.gaps.at(gap)
      == if gap == to + span and gap < end {
        end - gap
      } else if gap == to or gap == stop {
        0
      } else {
        chart.lists.gaps.at(gap)
      }
  }

  require every other in 0..64 * layout.heads_at {
    is_start(after, other) == (other == to or (other != at and is_start(before, other)))
  }

  require status_at(after, to) != 0, span_of(size_at(after, to)) == span
  require follows_gap_at(after, to) == (to == at and follows_gap_at(before, at))
  require not follows_gap_at(after, end) or to + span < end
  require chart.lists.spare_all_but(before, after, to, end)

  claim next.is_of(after) and (to == at or chart.blocks.at(to) == 0)
  claim every block: Int {
    if block != at and chart.blocks.at(block) != 0 {
      is_kept(before, after, block, chart.blocks.at(block))
    }
  }

  surroundings(chart, before, at, to)
  block_facts(chart, before, at)
  prove every block: Int {
    next.blocks.at(block)
      == if block == to { span } else if block == at { 0 } else { chart.blocks.at(block) }
  }

  prove next.blocks.fit(layout)

  prove every block: Int {
    if block != at and chart.blocks.at(block) != 0 {
      is_kept(before, after, block, chart.blocks.at(block)) and next.has_block(after, block)
    }
  } by {
    block_facts(chart, before, block)
    block_is_left_alone(chart, before, block, end)
    prove is_kept(before, after, block, chart.blocks.at(block))
    prove next.lists.gaps.miss(block, block + chart.blocks.at(block))
    if follows_gap_at(after, block) {
      gap = if block == end { to + span } else { block - size_at(before, block - 4) }
      gap_facts(next.lists, after, gap)
    }
  }

  if follows_gap_at(after, to) { gap_facts(next.lists, after, at - size_at(before, at - 4)) }
  prove next.has_block(after, to)
  prove every gap: Int {
    if next.lists.gaps.at(gap) != 0 { next.gap_is_followed(gap) }
  } by {
    if chart.lists.gaps.at(gap) != 0 { gap_is_empty(chart, before, gap) }
  }

  prove chart.lists.never_write(layout.end)
  prove every other in 0..64 * layout.heads_at {
    is_start(after, other) == (next.blocks.at(other) != 0)
  }
}

// Writing inside one block: in its bytes, its stamp or its status.
pub proof fn rewriting(chart: Chart, before: [u8], after: [u8], at: Int) {
  spec end = at + chart.blocks.at(at)

  require chart.is_of(before), chart.blocks.at(at) != 0, after.size == before.size
  require status_at(after, at) != 0, size_at(after, at) == size_at(before, at)
  require follows_gap_at(after, at) == follows_gap_at(before, at)
  require every other: Int {
    if is_outside(other, at, end) { word(after, other) == word(before, other) }
  }

  claim chart.is_of(after)
  claim every block: Int {
    if block != at and chart.blocks.at(block) != 0 {
      is_kept(before, after, block, chart.blocks.at(block))
    }
  }

  block_facts(chart, before, at)
  writing_elsewhere(chart.lists, before, after, at, end)
  same_starts(before, after, chart.lists.layout.heads_at)
  prove every block: Int {
    if chart.blocks.at(block) != 0 {
      (block == at or is_kept(before, after, block, chart.blocks.at(block)))
        and chart.has_block(after, block)
    }
  } by {
    block_facts(chart, before, block)
    if follows_gap_at(before, block) {
      gap_facts(chart.lists, after, block - size_at(before, block - 4))
    }

    prove block == at or is_kept(before, after, block, chart.blocks.at(block))
  }
}

// One gap, and no blocks.
pub proof fn beginning(chart: Chart, zeros: [u8], memory: [u8]) {
  spec layout = chart.lists.layout

  require chart.lists.are_in(memory),
    layout.end + 8 <= memory.size,
    status_at(memory, layout.end) != 0
  require identical(chart.blocks, spans.no_spans())
  require identical(
    chart.lists.gaps,
    spans.no_spans().with_size(layout.start, layout.end - layout.start),
  )
  require every byte in zeros { byte == 0 }
  require every at in 0..64 * layout.heads_at { is_start(memory, at) == is_start(zeros, at) }

  claim chart.is_of(memory)
}

// Whatever a caller stores in one block's bytes.
pub proof fn overwriting(chart: Chart, before: [u8], after: [u8], at: Int) {
  spec end = at + 8 + size_at(before, at)

  require chart.is_of(before),
    chart.blocks.at(at) != 0,
    words.differ_only_in(before, after, at + 8, end)

  claim chart.is_of(after)
  claim word(after, at) == word(before, at) and word(after, at + 4) == word(before, at + 4)
  claim every block: Int {
    if block != at and chart.blocks.at(block) != 0 {
      is_kept(before, after, block, chart.blocks.at(block))
    }
  }

  rewriting(chart, before, after, at)
}

pub proof fn same_contents(chart: Chart, before: [u8], after: [u8], at: Int) {
  spec end = at + 8 + size_at(before, at)

  require chart.is_of(before), chart.blocks.at(at) != 0, after.size == before.size
  require has_same_bytes(before, after, at, chart.blocks.at(at))

  claim end <= before.size and identical(after[at + 8..end], before[at + 8..end])

  words.bytes_of_words(before, after, at + 8, at + chart.blocks.at(at))
}
