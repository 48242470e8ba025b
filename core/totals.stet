// Adds up the roster's blocks, in the slow and obvious way. This is only here for proofs.

import ./header { size_limit, span_of }
import ./roster { Entry, Roster }

// Which blocks to add up.
pub spec type Kind = live | permanent | watched | overdue(Int, Int)

// What each one counts for: 1, the size that was asked for, or that with its header and padding.
pub spec type Unit = blocks | bytes | footprint

pub spec data Query { label: Int, kind: Kind, unit: Unit }

pub spec fn Query.weight(self, block: Entry?) -> Int {
  claim result >= 0

  entry = block else return 0
  is_wanted = match @kind {
    :live => true
    :permanent => entry.is_permanent
    :watched => not entry.is_permanent
    :overdue(session, usual_lifetime) => entry.is_overdue(session, usual_lifetime)
  }

  if entry.label != @label or not is_wanted { return 0 }
  match @unit {
    :blocks => 1
    :bytes => entry.size
    :footprint => span_of(entry.size)
  }
}

// The total over the blocks whose headers are at or after `start`.
pub spec fn Query.total_from(self, blocks: Roster, start: Int) -> Int {
  opaque

  decreases size_limit - start
  claim result >= 0

  if start >= size_limit { 0 } else { @weight(blocks.at(start)) + @total_from(blocks, start + 1) }
}

pub spec fn total(blocks: Roster, label: Int, kind: Kind, unit: Unit) -> Int {
  Query { label, kind, unit }.total_from(blocks, 0)
}

pub proof fn one_changes(query: Query, blocks: Roster, start: Int, at: Int, entry: Entry?) {
  about query.total_from(blocks.with_entry(at, entry), start)

  require 0 <= at < size_limit, start >= 0
  decreases size_limit - start

  claim query.total_from(blocks.with_entry(at, entry), start)
    == query.total_from(blocks, start)
      + if at >= start { query.weight(entry) - query.weight(blocks.at(at)) } else { 0 }

  if start < size_limit { one_changes(query, blocks, start + 1, at, entry) }
}

pub proof fn same_blocks(query: Query, blocks: Roster, same: Roster, start: Int) {
  require every at: Int { same.at(at) == blocks.at(at) }
  decreases size_limit - start

  claim query.total_from(same, start) == query.total_from(blocks, start)

  if start < size_limit { same_blocks(query, blocks, same, start + 1) }
}

pub proof fn none_from(query: Query, blocks: Roster, start: Int) {
  require 0 <= start, every at in start..size_limit { blocks.at(at) is none }

  claim query.total_from(blocks, start) == 0
}

pub proof fn nobody_counts(query: Query, start: Int) {
  about query.total_from(roster.nobody(), start)

  require 0 <= start <= size_limit

  claim query.total_from(roster.nobody(), start) == 0
}

// Each live block is either permanent or watched.
pub proof fn watched_are_the_rest(blocks: Roster, label: Int, start: Int) {
  spec live = Query { label, kind: :live, unit: :blocks }
  spec permanent = Query { ..live, kind: :permanent }
  spec watched = Query { ..live, kind: :watched }

  require start >= 0
  decreases size_limit - start

  claim watched.total_from(blocks, start)
    == live.total_from(blocks, start) - permanent.total_from(blocks, start)

  if start < size_limit { watched_are_the_rest(blocks, label, start + 1) }
}

// The size of the label's largest block at or after `start`, leaving out permanent ones.
pub spec fn largest_from(blocks: Roster, label: Int, start: Int) -> Int {
  opaque

  decreases size_limit - start
  claim result >= 0

  if start >= size_limit { return 0 }
  max(watched_size(blocks.at(start), label), largest_from(blocks, label, start + 1))
}

spec fn watched_size(block: Entry?, label: Int) -> Int {
  Query { label, kind: :watched, unit: :bytes }.weight(block)
}

pub proof fn largest_changes(blocks: Roster, label: Int, start: Int, at: Int, entry: Entry?) {
  about largest_from(blocks.with_entry(at, entry), label, start)

  require 0 <= at < size_limit, start >= 0
  decreases size_limit - start

  claim if at < start {
    largest_from(blocks.with_entry(at, entry), label, start) == largest_from(blocks, label, start)
  } else {
    max(
      largest_from(blocks.with_entry(at, entry), label, start),
      watched_size(blocks.at(at), label),
    ) == max(largest_from(blocks, label, start), watched_size(entry, label))
  }

  if start < size_limit { largest_changes(blocks, label, start + 1, at, entry) }
}

pub proof fn same_largest(blocks: Roster, same: Roster, label: Int, start: Int) {
  require every at: Int { same.at(at) == blocks.at(at) }
  decreases size_limit - start

  claim largest_from(same, label, start) == largest_from(blocks, label, start)

  if start < size_limit { same_largest(blocks, same, label, start + 1) }
}

pub proof fn no_largest(blocks: Roster, label: Int, start: Int) {
  require every at: Int { blocks.at(at) is none }
  decreases size_limit - start

  claim largest_from(blocks, label, start) == 0

  if start < size_limit { no_largest(blocks, label, start + 1) }
}
