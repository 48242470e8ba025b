// What the heap knows about each label. The ledger is the first part of the region, and has a row
// of bytes for each label. A row of zeros is that of a label that has never been used.

import ./census { Census, census_at, census_size }
import ./header { Age, Header, max_age, span_of }
import ./history as past { History, history_size }
import ./lifetimes
import ./parting { Parted, Parting, parted_size }
import ./roster { Entry, Roster }
import ./swelling { Bulk, Series, series_size }
import ./totals { Query, total }
import ./trend { Rises }
import ./turnover as turnovers { Turnover, turnover_size }
import ./words { only_changes, word }

// The offsets of a row's fields. The counts are u32s, which a region is too small to overflow.
const live_blocks_at = 0
const live_bytes_at = 4
const permanent_blocks_at = 8
const permanent_bytes_at = 12
const allowed_lifetime_at = 16
const histogram_at = 20
const tally_at = histogram_at + lifetimes.histogram_size
const latest_at = tally_at + census_size
const turnover_at = latest_at + census_size
const parted_at = turnover_at + turnover_size
const next_parted_at = parted_at + parted_size
const sizes_at = next_parted_at + parted_size
const withheld_at = sizes_at + 8
const series_at = withheld_at + 8
const history_at = series_at + series_size

pub const row_size = history_at + history_size

// The live blocks of one label, and how many of those are permanent. Bytes are those that were
// asked for, without headers or padding.
pub data Usage { blocks: Int, bytes: Int, permanent_blocks: Int, permanent_bytes: Int }

// The largest size among the blocks that a census has counted so far, and the bytes that they all
// take up. Permanent blocks are left out.
pub data Sizes { largest: u32 = 0, footprint: u32 = 0 }

// Whether these are the earlier sizes, with one more block.
pub spec fn Sizes.include(self, earlier: Sizes, size: Int, is_permanent: Bool) -> Bool {
  if is_permanent { return self == earlier }
  @largest == max(Int(earlier.largest), size) and @footprint == earlier.footprint + span_of(size)
}

pub fn row(ledger: [u8], label: u8) -> edit [u8] {
  ledger[Int(label) * row_size..(Int(label) + 1) * row_size]
}

pub fn usage(row: [u8]) -> Usage {
  claim if row.size == row_size { result == fields(row).usage }

  Usage {
    blocks: words.load(row, live_blocks_at),
    bytes: words.load(row, live_bytes_at),
    permanent_blocks: words.load(row, permanent_blocks_at),
    permanent_bytes: words.load(row, permanent_bytes_at),
  }
}

// The live blocks that aren't permanent.
pub fn watched_blocks(row: [u8]) -> Int {
  proved require row.size == row_size

  claim result == fields(row).usage.blocks - fields(row).usage.permanent_blocks

  Int(words.load(row, live_blocks_at)) - words.load(row, permanent_blocks_at)
}

// Adds to the live counts, or takes from them if the amounts are negative.
pub inline fn count_live(edit row: [u8], blocks: Int, bytes: Int) {
  spec was = fields(old row)

  proved require row.size == row_size

  claim identical(fields(row), Row { ..was, usage: fields(row).usage })
  claim fields(row).usage.blocks == was.usage.blocks + blocks
    and fields(row).usage.bytes == was.usage.bytes + bytes
  claim fields(row).usage.permanent_blocks == was.usage.permanent_blocks
    and fields(row).usage.permanent_bytes == was.usage.permanent_bytes

  add(edit row, live_blocks_at, blocks)
  add(edit row, live_bytes_at, bytes)
  proof other_fields_stay(old row, row, live_blocks_at, permanent_blocks_at)
}

pub fn count_permanent(edit row: [u8], blocks: Int, bytes: Int) {
  spec was = fields(old row)

  proved require row.size == row_size

  claim identical(fields(row), Row { ..was, usage: fields(row).usage })
  claim fields(row).usage.blocks == was.usage.blocks and fields(row).usage.bytes == was.usage.bytes
  claim fields(row).usage.permanent_blocks == was.usage.permanent_blocks + blocks
    and fields(row).usage.permanent_bytes == was.usage.permanent_bytes + bytes

  add(edit row, permanent_blocks_at, blocks)
  add(edit row, permanent_bytes_at, bytes)
  proof other_fields_stay(old row, row, permanent_blocks_at, allowed_lifetime_at)
}

pub fn histogram(row: [u8]) -> edit [u8] {
  row[histogram_at..histogram_at + lifetimes.histogram_size]
}

pub inline fn record_lifetime(edit row: [u8], lifetime: Age) {
  proved require row.size == row_size

  claim identical(fields(row), Row { ..fields(old row), habits: fields(row).habits })
  claim fields(row).habits.allowed_lifetime == fields(old row).habits.allowed_lifetime

  lifetimes.record(edit histogram(edit row), lifetime)
  proof words.words_of_bytes(old row, row, histogram_at, tally_at)
}

pub fn allow_lifetime(edit row: [u8], sessions: Age) {
  proved require row.size == row_size

  claim identical(fields(row), Row { ..fields(old row), habits: fields(row).habits })
  claim fields(row).habits.allowed_lifetime == sessions

  words.store(edit row, allowed_lifetime_at, u32(sessions))
}

// A block that's older than this is overdue.
pub fn usual_lifetime(row: [u8]) -> Age {
  claim if row.size == row_size { result == fields(row).habits.usual_lifetime }

  max(lifetimes.usual(histogram(row)), Int(words.load(row, allowed_lifetime_at)))
}

pub fn lifetimes_seen(row: [u8]) -> Int {
  claim if row.size == row_size { result == fields(row).habits.lifetimes_seen }

  lifetimes.total(histogram(row))
}

// The census that's being taken.
pub inline fn tally(row: [u8]) -> Census {
  claim if row.size == row_size { result == fields(row).tally }

  census.load(row, tally_at)
}

pub inline fn set_tally(edit row: [u8], counts: Census) {
  proved require row.size == row_size

  claim identical(fields(row), Row { ..fields(old row), tally: counts })

  census.store(edit row, tally_at, counts)
  proof other_fields_stay(old row, row, tally_at, latest_at)
}

// Adds a block to the sizes of the census that's being taken.
pub inline fn measure(edit row: [u8], block: Header) {
  proved require row.size == row_size

  claim identical(fields(row), Row { ..fields(old row), sizes: fields(row).sizes })
  claim fields(row).sizes.include(fields(old row).sizes, block.size(), block.status() is :permanent)

  if block.status() is :permanent { return }
  so_far = sizes(row)
  set_sizes(edit row, Sizes {
    largest: max(so_far.largest, u32(block.size())),
    footprint: so_far.footprint + u32(block.span()),
  })
}

inline fn sizes(row: [u8]) -> Sizes {
  claim if row.size == row_size { result == fields(row).sizes }

  Sizes { largest: words.load(row, sizes_at), footprint: words.load(row, sizes_at + 4) }
}

inline fn set_sizes(edit row: [u8], updated: Sizes) {
  proved require row.size == row_size

  claim identical(fields(row), Row { ..fields(old row), sizes: updated })

  words.store(edit row, sizes_at, updated.largest)
  words.store(edit row, sizes_at + 4, updated.footprint)
  proof other_fields_stay(old row, row, sizes_at, withheld_at)
}

// The last census that was finished.
pub fn latest(row: [u8]) -> Census {
  claim if row.size == row_size { result == fields(row).latest }

  census.load(row, latest_at)
}

pub inline fn turnover(row: [u8]) -> Turnover {
  claim if row.size == row_size { result == fields(row).turnover }

  turnovers.load(row, turnover_at)
}

pub inline fn set_turnover(edit row: [u8], updated: Turnover) {
  proved require row.size == row_size

  claim identical(fields(row), Row { ..fields(old row), turnover: updated })

  updated.store(edit row, turnover_at)
  proof other_fields_stay(old row, row, turnover_at, parted_at)
}

// Notes that the label is parting with this many of a block's bytes, if the block is overdue. While
// a census is awaited, that's after its quiet moment, and so is kept for the next.
pub inline fn count_parted(
  edit row: [u8],
  block: Header,
  bytes: Int,
  session: Size,
  is_awaited: Bool,
) {
  proved require row.size == row_size

  claim identical(fields(row), Row { ..fields(old row), parted: fields(row).parted })

  if bytes == 0 or not block.is_overdue(session, latest(row).usual_lifetime) { return }
  at = if is_awaited { next_parted_at } else { parted_at }
  var parted = parting.load(row, at)
  parted.add(block, bytes, session)
  parted.store(edit row, at)
  proof other_fields_stay(old row, row, parted_at, sizes_at)
}

// Returns what the label parted with up to the quiet moment, and goes on to what it has since.
fn take_parted(edit row: [u8]) -> Parted {
  proved require row.size == row_size

  claim result == fields(old row).parted
  claim identical(fields(row), Row { ..fields(old row), parted: fields(row).parted })

  parted = parting.load(row, parted_at)
  parting.load(row, next_parted_at).store(edit row, parted_at)
  Parted {}.store(edit row, next_parted_at)
  proof other_fields_stay(old row, row, parted_at, sizes_at)
  parted
}

pub fn series(row: [u8]) -> Series {
  claim if row.size == row_size { result == fields(row).series }

  swelling.load(row, series_at)
}

pub inline fn is_swelling(row: [u8], rises: Rises) -> Bool {
  claim if row.size == row_size { result == fields(row).series.is_swelling(rises) }

  swelling.load_verdict(row, series_at, rises)
}

// The label gets no notice from a quiet moment in this session, or an earlier one.
pub fn withheld_through(row: [u8]) -> Size {
  claim if row.size == row_size { result == fields(row).withheld_through }

  words.load_size(row, withheld_at)
}

pub fn withhold_through(edit row: [u8], session: Size) {
  proved require row.size == row_size

  claim identical(fields(row), Row { ..fields(old row), withheld_through: session })

  words.store_size(edit row, withheld_at, session)
  proof other_fields_stay(old row, row, withheld_at, series_at)
}

pub fn history(row: [u8]) -> History {
  claim if row.size == row_size { result == fields(row).history }

  past.load(row[history_at..])
}

pub inline fn is_suspect(row: [u8]) -> Bool {
  proved require row.size == row_size

  claim result == fields(row).history.is_confirmed

  past.load_verdict(row[history_at..])
}

pub fn publish(edit row: [u8], counts: Census, rises: Rises) {
  proved require row.size == row_size

  claim identical(fields(row), Row {
    ..fields(old row),
    latest: counts,
    turnover: Turnover { latest: fields(old row).turnover.awaited },
    parted: fields(row).parted,
    history: fields(row).history,
  })

  claim fields(old row).history.after(fields(old row).parting(counts), counts, rises)
    == fields(row).history

  before = latest(row)
  census.store(edit row, latest_at, counts)
  proof other_fields_stay(old row, row, latest_at, turnover_at)
  set_turnover(edit row, Turnover { latest: turnover(row).awaited })
  gone = Parting { parted: take_parted(edit row), before, after: counts }
  spec published = row
  var updated = history(row)
  updated.add_back(gone)
  updated.observe(counts, rises)
  updated.store(edit row[history_at..])
  proof other_fields_stay(published, row, history_at, row_size)
}

// Judges the sizes of a census that's finished, and clears them for the next.
pub fn publish_sizes(edit row: [u8], counts: Census, rises: Rises) {
  spec was = fields(old row)

  proved require row.size == row_size

  claim identical(fields(row), Row { ..was, sizes: Sizes {}, series: fields(row).series })
  claim fields(row).series.has_observed(was.series, was.sizes.bulk(counts), rises)

  var updated = series(row)
  updated.observe(sizes(row).bulk(counts), rises)
  updated.store(edit row, series_at)
  proof other_fields_stay(old row, row, series_at, history_at)
  set_sizes(edit row, Sizes {})
}

pub fn Sizes.bulk(self, counts: Census) -> Bulk {
  Bulk { session: counts.session, largest: @largest, blocks: counts.blocks, footprint: @footprint }
}

inline fn add(edit row: [u8], at: Int, amount: Int) {
  claim word(row, at) == word(old row, at) + amount and only_changes(old row, row, at, at + 4)

  words.store(edit row, at, u32(Int(words.load(row, at)) + amount))
}

// A row's fields, as proofs see them.
pub spec data Row {
  usage: Usage,
  habits: Habits,
  tally: Census,
  latest: Census,
  turnover: Turnover,
  parted: Parted,
  sizes: Sizes,
  withheld_through: Int,
  series: Series,
  history: History,
}

pub spec fn Row.population(self) -> Int { @usage.blocks - @usage.permanent_blocks }

// The smallest that the population has been since the quiet moment of the last census.
pub spec fn Row.fewest(self) -> Int { @population() - @turnover.latest.regained }

// What the label has parted with between its last census and this one.
pub spec fn Row.parting(self, counts: Census) -> Parting {
  Parting { parted: @parted, before: @latest, after: counts }
}

// What the histogram and the allowed lifetime come to.
pub spec data Habits { allowed_lifetime: Int, usual_lifetime: Int, lifetimes_seen: Int }

pub spec fn fields(row: [u8]) -> Row {
  opaque

  require row.size == row_size

  claim result.habits.usual_lifetime >= 0
  claim if result.habits.allowed_lifetime < max_age / 2 {
    result.habits.usual_lifetime < max_age / 2 or result.habits.usual_lifetime == max_age
  }

  Row {
    usage: Usage {
      blocks: word(row, live_blocks_at),
      bytes: word(row, live_bytes_at),
      permanent_blocks: word(row, permanent_blocks_at),
      permanent_bytes: word(row, permanent_bytes_at),
    },
    habits: habits(row),
    tally: census_at(row, tally_at),
    latest: census_at(row, latest_at),
    turnover: turnovers.stored_at(row, turnover_at),
    parted: parting.stored_at(row, parted_at),
    sizes: Sizes { largest: u32(word(row, sizes_at)), footprint: u32(word(row, sizes_at + 4)) },
    withheld_through: words.size_at(row, withheld_at),
    series: swelling.stored_at(row, series_at),
    history: past.stored_in(row[history_at..]),
  }
}

pub spec fn fields_of(rows: [u8], label: Int) -> Row {
  require 0 <= label < 256, (label + 1) * row_size <= rows.size

  fields(rows[label * row_size..(label + 1) * row_size])
}

// Whether each label has the same latest census, history and series in both.
pub spec fn keeps_verdicts(before: [u8], after: [u8]) -> Bool {
  before.size == after.size and every label in 0..min(after.size / row_size, 256) {
    fields_of(after, label).latest == fields_of(before, label).latest
      and fields_of(after, label).history == fields_of(before, label).history
      and fields_of(after, label).series == fields_of(before, label).series
  }
}

// Whether nothing has changed but the censuses that are being taken.
pub spec fn only_tallies_differ(before: [u8], after: [u8]) -> Bool {
  before.size == after.size and every label in 0..min(after.size / row_size, 256) {
    fields_of(after, label).has_only_tallied(fields_of(before, label))
  }
}

pub spec fn Row.has_only_tallied(self, was: Row) -> Bool {
  identical(self, Row { ..was, tally: @tally, sizes: @sizes })
}

// Whether the other labels' rows are the same in both.
pub spec fn keeps_other_rows(before: [u8], after: [u8], label: Int) -> Bool {
  before.size == after.size and every other in 0..min(after.size / row_size, 256) {
    other == label or identical(fields_of(after, other), fields_of(before, other))
  }
}

spec fn habits(row: [u8]) -> Habits {
  opaque

  require row.size == row_size

  counts = row[histogram_at..tally_at]
  Habits {
    allowed_lifetime: word(row, allowed_lifetime_at),
    usual_lifetime: max(lifetimes.usual(counts), word(row, allowed_lifetime_at)),
    lifetimes_seen: lifetimes.total(counts),
  }
}

// A write in start..end leaves the fields outside it alone.
proof fn other_fields_stay(before: [u8], after: [u8], start: Int, end: Int) {
  spec was = fields(before)
  spec now = fields(after)

  require before.size == row_size, after.size == row_size, only_changes(before, after, start, end)

  claim start < allowed_lifetime_at or now.usage == was.usage
  claim (start < tally_at and end > allowed_lifetime_at) or now.habits == was.habits
  claim (start < latest_at and end > tally_at) or now.tally == was.tally
  claim (start < turnover_at and end > latest_at) or now.latest == was.latest
  claim (start < parted_at and end > turnover_at) or now.turnover == was.turnover
  claim (start < sizes_at and end > parted_at) or now.parted == was.parted
  claim (start < withheld_at and end > sizes_at) or now.sizes == was.sizes
  claim (start < series_at and end > withheld_at) or now.withheld_through == was.withheld_through
  claim (start < history_at and end > series_at) or now.series == was.series
  claim end > history_at or identical(now.history, was.history)

  if start >= tally_at or end <= allowed_lifetime_at {
    words.bytes_of_words(before, after, histogram_at, tally_at)
  }
}

// Whether each label's counts are those of the roster.
pub spec fn counts_agree(rows: [u8], labels: Int, blocks: Roster) -> Bool {
  opaque

  claim if result { 0 <= labels <= 256 and rows.size == labels * row_size }

  0 <= labels <= 256
    and rows.size == labels * row_size
    and every label in 0..labels { is_usage_of(fields_of(rows, label).usage, blocks, label) }
}

pub spec fn is_usage_of(counts: Usage, blocks: Roster, label: Int) -> Bool {
  counts.blocks == total(blocks, label, :live, :blocks)
    and counts.bytes == total(blocks, label, :live, :bytes)
    and counts.permanent_blocks == total(blocks, label, :permanent, :blocks)
    and counts.permanent_bytes == total(blocks, label, :permanent, :bytes)
}

// Whether this label's live counts have moved by these amounts, and no other label's have moved.
pub spec fn counts_moved(before: [u8], after: [u8], label: u8, blocks: Int, bytes: Int) -> Bool {
  (Int(label) + 1) * row_size <= before.size
    and keeps_other_rows(before, after, label)
    and fields_of(after, label).usage.blocks == fields_of(before, label).usage.blocks + blocks
    and fields_of(after, label).usage.bytes == fields_of(before, label).usage.bytes + bytes
}

// The counts still agree with the roster after any change to one label's blocks.
pub proof fn counts_follow(
  before: [u8],
  after: [u8],
  labels: Int,
  blocks: Roster,
  next: Roster,
  label: Int,
) {
  require counts_agree(before, labels, blocks), 0 <= label < labels
  require keeps_other_rows(before, after, label)
  require every query: Query {
    query.label == label or query.total_from(next, 0) == query.total_from(blocks, 0)
  }

  require is_usage_of(fields_of(after, label).usage, next, label)

  claim counts_agree(after, labels, next)
}

// A row of zeros is that of a label that has never been used.
pub proof fn unused_row(rows: [u8], label: Int) {
  spec unused = fields_of(rows, label)

  require 0 <= label < 256, (label + 1) * row_size <= rows.size, every byte in rows { byte == 0 }

  claim unused.usage == Usage { blocks: 0, bytes: 0, permanent_blocks: 0, permanent_bytes: 0 }
  claim unused.habits.allowed_lifetime == 0
    and unused.tally == Census {}
    and unused.latest == Census {}
  claim unused.history == History {} and unused.turnover == Turnover {}
  claim unused.sizes == Sizes {} and unused.series == Series {}

  words.all_zero(rows[label * row_size..(label + 1) * row_size][history_at..])
}

pub proof fn beginning(rows: [u8], labels: Int) {
  require 0 <= labels <= 256, rows.size == labels * row_size, every byte in rows { byte == 0 }

  claim counts_agree(rows, labels, roster.nobody())
}
