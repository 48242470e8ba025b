// Where the arena's blocks and gaps are. This is only here for proofs.

import ./header { size_limit }

// The offsets of the arena's table of classes, its first block and its end marker.
pub spec data Layout { heads_at: Int, start: Int, end: Int }

// The start map covers the blocks, and the table has a record for every class that they could need.
pub spec fn Layout.is_valid(self) -> Bool {
  0 < @heads_at
    and @head_at(size_class(@end) + 1) <= @start <= @end <= 64 * @heads_at
    and @end + 8 < size_limit
    and @heads_at % 8 == 0
    and @start % 8 == 0
    and @end % 8 == 0
}

pub spec fn Layout.head_at(self, class: Int) -> Int { @heads_at + 8 * class }

pub spec fn size_class(size: Int) -> Int {
  opaque

  claim 0 <= result <= 192

  if size < 0 or size > size_limit { return 0 }
  units = size / 8
  shift = (units | 8).bit_width() - 4
  shift * 8 + (units >> shift)
}

pub proof fn classes_are_in_order(smaller: Int, larger: Int) {
  require 0 <= smaller <= larger <= size_limit

  claim size_class(smaller) <= size_class(larger)
}

// Stretches of memory, each with its size at its offset.
pub spec data Spans { sizes: SpecMap<Int, Int> }

pub spec fn no_spans() -> Spans {
  opaque

  claim every at: Int { result.at(at) == 0 }

  Spans { sizes: SpecMap<Int, Int>() }
}

// The size of the span that begins at this offset, or 0 if none does.
pub spec fn Spans.at(self, at: Int) -> Int {
  opaque

  claim 0 <= result <= size_limit and (result == 0 or 0 <= at <= size_limit)

  if 0 <= at <= size_limit { min(max(@sizes.get(at) else 0, 0), size_limit) } else { 0 }
}

pub spec fn Spans.with_size(self, at: Int, size: Int) -> Spans {
  opaque

  claim if 0 <= at <= size_limit and 0 <= size <= size_limit {
    every other: Int {
      result.at(other) == if other == at { size } else { @at(other) }
    }
  }

  if 0 <= at <= size_limit and 0 <= size <= size_limit {
    Spans { sizes: @sizes.with_entry(at, size) }
  } else {
    self
  }
}

// The bytes that they take up together.
pub spec fn Spans.total(self) -> Int {
  opaque

  claim result >= 0

  range_list(0, size_limit + 1).sum(at => @at(at))
}

pub proof fn total_moves(spans: Spans, at: Int, size: Int) {
  spec changed = spans.with_size(at, size)

  require 0 <= at <= size_limit, 0 <= size <= size_limit

  claim changed.total() == spans.total() + size - spans.at(at)

  sum_differs_at(
    range_list(0, size_limit + 1),
    at,
    each => spans.at(each),
    each => changed.at(each),
  )
}

pub spec fn Layout.has_room(self, at: Int, size: Int) -> Bool {
  @start <= at and at + 8 <= at + size <= @end and at % 8 == 0 and size % 8 == 0
}

// Whether they're all aligned and in bounds, and no two overlap.
pub spec fn Spans.fit(self, layout: Layout) -> Bool {
  opaque

  (every at: Int {
    if @at(at) != 0 { layout.has_room(at, @at(at)) }
  })
    and every first: Int {
      every second: Int {
        if first < second and @at(first) != 0 and @at(second) != 0 { first + @at(first) <= second }
      }
    }
}

// Whether none of them has a byte in start..end.
pub spec fn Spans.miss(self, start: Int, end: Int) -> Bool {
  opaque

  every at: Int {
    if @at(at) != 0 { at + @at(at) <= start or at >= end }
  }
}
