// What the heap knows about each label. The ledger is the first part of the region, and has a row
// of bytes for each label. A row of zeros is that of a label that has never been used.

import ./census { Census, census_size }
import ./header { Age }
import ./lifetimes
import ./trend { Rises, Trend, trend_size }

// The offsets of a row's fields. The counts are u32s, which a region is too small to overflow.
const live_blocks_at = 0
const live_bytes_at = 4
const permanent_blocks_at = 8
const permanent_bytes_at = 12
const allowed_lifetime_at = 16
const histogram_at = 20
const tally_at = histogram_at + lifetimes.histogram_size
const latest_at = tally_at + census_size
const trend_at = latest_at + census_size

pub const row_size = trend_at + trend_size

// The live blocks of one label, and how many of those are permanent. Bytes are those that were
// asked for, without headers or padding.
pub data Usage { blocks: Int, bytes: Int, permanent_blocks: Int, permanent_bytes: Int }

pub fn row(ledger: [u8], label: u8) -> edit [u8] {
  ledger[Int(label) * row_size..(Int(label) + 1) * row_size]
}

pub fn usage(row: [u8]) -> Usage {
  Usage {
    blocks: row.load_le32(live_blocks_at),
    bytes: row.load_le32(live_bytes_at),
    permanent_blocks: row.load_le32(permanent_blocks_at),
    permanent_bytes: row.load_le32(permanent_bytes_at),
  }
}

// The live blocks that aren't permanent.
pub fn watched_blocks(row: [u8]) -> Int {
  Int(row.load_le32(live_blocks_at)) - row.load_le32(permanent_blocks_at)
}

// Adds to the live counts, or takes from them if the amounts are negative.
pub inline fn count_live(edit row: [u8], blocks: Int, bytes: Int) {
  add(edit row, live_blocks_at, blocks)
  add(edit row, live_bytes_at, bytes)
}

pub fn count_permanent(edit row: [u8], blocks: Int, bytes: Int) {
  add(edit row, permanent_blocks_at, blocks)
  add(edit row, permanent_bytes_at, bytes)
}

pub fn histogram(row: [u8]) -> edit [u8] {
  row[histogram_at..histogram_at + lifetimes.histogram_size]
}

pub inline fn record_lifetime(edit row: [u8], lifetime: Age) {
  claim usage(row) == usage(old row)

  lifetimes.record(edit histogram(edit row), lifetime)
}

pub fn allow_lifetime(edit row: [u8], sessions: Age) {
  row.store_le32(allowed_lifetime_at, u32(sessions))
}

// A block that's older than this is overdue.
pub fn usual_lifetime(row: [u8]) -> Age {
  max(lifetimes.usual(histogram(row)), Int(row.load_le32(allowed_lifetime_at)))
}

// The census that's being taken.
pub inline fn tally(row: [u8]) -> Census { census.load(row, tally_at) }

pub inline fn set_tally(edit row: [u8], counts: Census) { census.store(edit row, tally_at, counts) }

// The last census that was finished.
pub fn latest(row: [u8]) -> Census { census.load(row, latest_at) }

pub fn history(row: [u8]) -> Trend { trend.load(row[trend_at..]) }

pub fn publish(edit row: [u8], counts: Census, rises: Rises) {
  claim usage(row) == usage(old row)

  census.store(edit row, latest_at, counts)
  var updated = history(row)
  updated.observe(counts, rises)
  updated.store(edit row[trend_at..])
}

inline fn add(edit row: [u8], at: Int, amount: Int) {
  row.store_le32(at, u32(Int(row.load_le32(at)) + amount))
}

// Whether this label's live counts have moved by these amounts, and no other label's have moved.
pub spec fn counts_moved(before: [u8], after: [u8], label: u8, blocks: Int, bytes: Int) -> Bool {
  before.size == after.size and every each in 0..min(after.size / row_size, 256) {
    usage(row(after, u8(each))).blocks
        == usage(row(before, u8(each))).blocks + (if each == label { blocks } else { 0 })
      and usage(row(after, u8(each))).bytes
        == usage(row(before, u8(each))).bytes + (if each == label { bytes } else { 0 })
  }
}
