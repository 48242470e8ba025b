// What it means for the arena's gaps and free lists to be in order, and why each change to them
// keeps them so. This is only here for proofs.
//
// Each gap only has to agree with its neighbors in its list. That's enough to show that a link
// always leads to a gap, though not that every gap can be reached.

import ./header { size_at, status_at }
import ./spans { Layout, Spans, classes_are_in_order, size_class }
import ./words { is_outside, word }

// `stocked` has a bit for each class whose list has a gap.
pub spec data FreeLists { layout: Layout, gaps: Spans, stocked: [u64; 3] }

pub spec fn FreeLists.are_in(self, memory: [u8]) -> Bool {
  opaque

  claim if result { @layout.is_valid() and @gaps.fit(@layout) }

  @layout.is_valid()
    and @gaps.fit(@layout)
    and (every at: Int {
      if @gaps.at(at) != 0 { @has_gap(memory, at) }
    })
    and every class in 0..=192 { @has_head(memory, class) }
}

// Whether this gap has its size at both ends, and any neighbors in its list link back to it.
spec fn FreeLists.has_gap(self, memory: [u8], at: Int) -> Bool {
  opaque

  size = @gaps.at(at)
  word(memory, at) == 8 * size
    and word(memory, at + size - 4) == 8 * size
    and (size < 16 or @is_linked(memory, at))
}

pub spec fn FreeLists.is_linked(self, memory: [u8], at: Int) -> Bool {
  class = size_class(@gaps.at(at))
  next = word(memory, at + 4)
  previous = word(memory, at + 8)
  (next == 0 or (@is_listed(next, class) and word(memory, next + 8) == at))
    and if previous == 0 {
      word(memory, @layout.head_at(class)) == at
    } else {
      @is_listed(previous, class) and word(memory, previous + 4) == at
    }
}

spec fn FreeLists.has_head(self, memory: [u8], class: Int) -> Bool {
  opaque

  first = word(memory, @layout.head_at(class))
  if class > size_class(@layout.end) or first == 0 {
    not is_stocked(@stocked, class)
  } else {
    @is_listed(first, class) and word(memory, first + 8) == 0
  }
}

pub spec fn FreeLists.is_listed(self, at: Int, class: Int) -> Bool {
  @gaps.at(at) >= 16 and size_class(@gaps.at(at)) == class
}

pub spec fn is_stocked(stocked: [u64; 3], class: Int) -> Bool {
  opaque

  0 <= class < 192 and has_bit(stocked[class / 64], class % 64)
}

// Whether the word at this offset is in neither the table of classes nor a gap.
pub spec fn FreeLists.never_write(self, at: Int) -> Bool {
  at + 4 <= @layout.heads_at or (at >= @layout.start and @gaps.miss(at, at + 4))
}

// Whether all the blocks outside start..end are the same in both, apart from the note of a gap in
// a header at `end`.
pub spec fn FreeLists.spare_all_but(self, before: [u8], after: [u8], start: Int, end: Int) -> Bool {
  (not @never_write(end)
      or (size_at(after, end) == size_at(before, end)
        and status_at(after, end) == status_at(before, end)))
    and every other: Int {
      if other >= @layout.start and @never_write(other) and is_outside(other, start, end + 4) {
        word(after, other) == word(before, other)
      }
    }
}

pub proof fn gap_facts(lists: FreeLists, memory: [u8], at: Int) {
  spec size = lists.gaps.at(at)

  require lists.are_in(memory), size != 0

  claim lists.layout.has_room(at, size) and size_class(size) <= size_class(lists.layout.end)
  claim word(memory, at) == 8 * size and word(memory, at + size - 4) == 8 * size
  claim size < 16 or lists.is_linked(memory, at)

  classes_are_in_order(size, lists.layout.end)
}

pub proof fn head_facts(lists: FreeLists, memory: [u8], class: Int) {
  spec first = word(memory, lists.layout.head_at(class))

  require lists.are_in(memory), 0 <= class <= 192

  claim if class > size_class(lists.layout.end) or first == 0 {
    not is_stocked(lists.stocked, class)
  } else {
    lists.is_listed(first, class) and word(memory, first + 8) == 0
  }

  prove lists.has_head(memory, class)
}

// Taking a gap out of its list.
pub proof fn unlinking(lists: FreeLists, before: [u8], left: FreeLists, after: [u8], at: Int) {
  spec class = size_class(lists.gaps.at(at))
  spec next = word(before, at + 4)
  spec previous = word(before, at + 8)
  spec head_at = lists.layout.head_at(class)
  spec link_at = if previous == 0 { head_at } else { previous + 4 }

  require lists.are_in(before), lists.gaps.at(at) >= 16
  require left.layout == lists.layout, identical(left.gaps, lists.gaps.with_size(at, 0))
  require word(after, link_at) == next, next == 0 or word(after, next + 8) == previous
  require every other: Int {
    if is_outside(other, link_at, link_at + 4)
        and is_outside(other, head_at + 4, head_at + 8)
        and (next == 0 or is_outside(other, next + 8, next + 12)) {
      word(after, other) == word(before, other)
    }
  }

  require every each in 0..=192 {
    is_stocked(left.stocked, each)
      == (is_stocked(lists.stocked, each) and (each != class or next != 0 or previous != 0))
  }

  claim left.are_in(after)
  claim every other: Int {
    if lists.never_write(other) { word(after, other) == word(before, other) }
  }

  gap_facts(lists, before, at)
  if next != 0 { gap_facts(lists, before, next) }
  if previous != 0 { gap_facts(lists, before, previous) }
  prove left.gaps.fit(left.layout)

  // Of all the gaps' tags and links, only those two links have changed.
  prove every gap: Int {
    if lists.gaps.at(gap) != 0 {
      word(after, gap) == word(before, gap)
        and word(after, gap + lists.gaps.at(gap) - 4) == word(before, gap + lists.gaps.at(gap) - 4)
        and (lists.gaps.at(gap) < 16
          or gap == previous
          or word(after, gap + 4) == word(before, gap + 4))
        and (lists.gaps.at(gap) < 16
          or gap == next
          or word(after, gap + 8) == word(before, gap + 8))
    }
  } by {
    gap_facts(lists, before, gap)
  }

  // And of the heads, at most that of this class.
  prove every each in 0..=size_class(lists.layout.end) {
    (each == class and previous == 0)
      or word(after, lists.layout.head_at(each)) == word(before, lists.layout.head_at(each))
  }

  prove every gap: Int {
    if left.gaps.at(gap) != 0 { left.has_gap(after, gap) }
  } by {
    gap_facts(lists, before, gap)
  }

  prove every each in 0..=192 { left.has_head(after, each) }
}

// Putting a new gap at the head of its list.
pub proof fn linking(
  lists: FreeLists,
  before: [u8],
  grown: FreeLists,
  after: [u8],
  at: Int,
  size: Int,
) {
  spec class = size_class(size)
  spec head_at = lists.layout.head_at(class)
  spec next = word(before, head_at)

  require lists.are_in(before), lists.layout.has_room(at, size), lists.gaps.miss(at, at + size)
  require grown.layout == lists.layout, identical(grown.gaps, lists.gaps.with_size(at, size))
  require word(after, at) == 8 * size, word(after, at + size - 4) == 8 * size
  require if size >= 16 {
    word(after, head_at) == at
      and word(after, at + 4) == next
      and word(after, at + 8) == 0
      and (next == 0 or word(after, next + 8) == at)
  }

  require every other: Int {
    if is_outside(other, at, at + size)
        and (size < 16 or is_outside(other, head_at, head_at + 8))
        and (size < 16 or next == 0 or is_outside(other, next + 8, next + 12)) {
      word(after, other) == word(before, other)
    }
  }

  require every each in 0..=192 {
    if is_stocked(grown.stocked, each) {
      is_stocked(lists.stocked, each) or (each == class and size >= 16)
    }
  }

  claim grown.are_in(after)
  claim every other: Int {
    if lists.never_write(other) and is_outside(other, at, at + size) {
      word(after, other) == word(before, other)
    }
  }

  classes_are_in_order(size, lists.layout.end)
  head_facts(lists, before, class)
  if next != 0 { gap_facts(lists, before, next) }
  prove grown.gaps.fit(grown.layout)
  prove every gap: Int {
    if lists.gaps.at(gap) != 0 { grown.has_gap(after, gap) }
  } by {
    gap_facts(lists, before, gap)
    unfold lists.gaps.fit(lists.layout)
  }

  prove every each in 0..=192 { grown.has_head(after, each) }
}

// Forgetting a gap that's too small to be in a list.
pub proof fn dropping(lists: FreeLists, memory: [u8], at: Int) {
  spec left = FreeLists { ..lists, gaps: lists.gaps.with_size(at, 0) }

  require lists.are_in(memory), 0 < lists.gaps.at(at) < 16

  claim left.are_in(memory)

  prove every gap: Int {
    if left.gaps.at(gap) != 0 { left.has_gap(memory, gap) }
  }
}

// Writing in start..end, which is outside the table and the gaps.
pub proof fn writing_elsewhere(lists: FreeLists, before: [u8], after: [u8], start: Int, end: Int) {
  require lists.are_in(before)
  require end <= lists.layout.heads_at
    or (start >= lists.layout.start and lists.gaps.miss(start, end))
  require every other: Int {
    if is_outside(other, start, end) { word(after, other) == word(before, other) }
  }

  claim lists.are_in(after)

  prove every gap: Int {
    if lists.gaps.at(gap) != 0 { gap + lists.gaps.at(gap) <= start or gap >= end }
  }

  prove every gap: Int {
    if lists.gaps.at(gap) != 0 { lists.has_gap(after, gap) }
  } by {
    gap_facts(lists, before, gap)
  }
}

// Before there are any gaps.
pub proof fn beginning(lists: FreeLists, memory: [u8]) {
  require lists.layout.is_valid(),
    identical(lists.gaps, spans.no_spans()),
    lists.stocked == [0, 0, 0]
  require every at in 0..lists.layout.start { word(memory, at) == 0 }

  claim lists.are_in(memory)
}

// The words that unlinking a gap reads and writes are in separate places.
pub proof fn before_unlinking(lists: FreeLists, memory: [u8], at: Int) {
  spec next = word(memory, at + 4)
  spec previous = word(memory, at + 8)

  require lists.are_in(memory), lists.gaps.at(at) != 0

  claim lists.layout.head_at(size_class(lists.gaps.at(at)) + 1) <= lists.layout.start <= at
  claim if lists.gaps.at(at) >= 16 {
    (next == 0 or next >= lists.layout.start)
      and (previous == 0 or previous >= lists.layout.start)
      and next % 8 == 0
      and previous % 8 == 0
  }

  gap_facts(lists, memory, at)
  if lists.gaps.at(next) != 0 { gap_facts(lists, memory, next) }
  if lists.gaps.at(previous) != 0 { gap_facts(lists, memory, previous) }
}

// So are those for linking one.
pub proof fn before_linking(lists: FreeLists, memory: [u8], at: Int, size: Int) {
  spec next = word(memory, lists.layout.head_at(size_class(size)))

  require lists.are_in(memory), lists.layout.has_room(at, size), lists.gaps.miss(at, at + size)

  claim lists.layout.head_at(size_class(size) + 1) <= lists.layout.start
  claim next == 0 or (next >= lists.layout.start and (next + 16 <= at or next >= at + size))

  classes_are_in_order(size, lists.layout.end)
  head_facts(lists, memory, size_class(size))
  if next != 0 { gap_facts(lists, memory, next) }
}

// Joining at..stop to the gaps on either side, once they're unlinked, takes in no other word.
pub proof fn joining(lists: FreeLists, left: FreeLists, at: Int, stop: Int, start: Int, end: Int) {
  require lists.layout.is_valid(), lists.gaps.fit(lists.layout), lists.layout.start <= at < stop
  require lists.gaps.at(start) == at - start, lists.gaps.at(stop) == end - stop
  require left.layout == lists.layout,
    every gap: Int {
      left.gaps.at(gap) == 0 or left.gaps.at(gap) == lists.gaps.at(gap)
    }

  claim every other: Int {
    if lists.never_write(other) and is_outside(other, at, stop) {
      left.never_write(other) and is_outside(other, start, end)
    }
  }
}
