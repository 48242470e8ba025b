// Keeps the ledger up to date as blocks come and go, without upsetting a census that's under way.

import ./arena { Offset }
import ./header { Age, BlockSize, Header }
import ./inspection { Inspection }
import ./ledger { counts_moved }

pub inline fn count_new(edit rows: [u8], inspection: Inspection, label: u8, size: BlockSize) {
  claim counts_moved(old rows, rows, label, blocks: 1, bytes: size)

  edit row = ledger.row(edit rows, label)
  if inspection.is_under_way() { inspection.before_change(edit row) }
  ledger.count_live(edit row, 1, size)
}

pub inline fn count_freed(
  edit rows: [u8],
  inspection: Inspection,
  at: Offset,
  block: Header,
  session: Size,
) {
  claim counts_moved(old rows, rows, block.label(), blocks: -1, bytes: -block.size())

  edit row = ledger.row(edit rows, block.label())
  if inspection.is_under_way() { inspection.before_leaving(edit row, at, block, session) }
  ledger.count_live(edit row, -1, -block.size())
  if block.status() is :permanent {
    ledger.count_permanent(edit row, -1, -block.size())
  } else {
    ledger.record_lifetime(edit row, block.age(session))
  }
}

pub fn count_permanent(
  edit rows: [u8],
  inspection: Inspection,
  at: Offset,
  block: Header,
  session: Size,
) {
  claim counts_moved(old rows, rows, 0, blocks: 0, bytes: 0)

  edit row = ledger.row(edit rows, block.label())
  if inspection.is_under_way() { inspection.before_leaving(edit row, at, block, session) }
  ledger.count_permanent(edit row, 1, block.size())
}

pub fn allow_lifetime(edit rows: [u8], inspection: Inspection, label: u8, sessions: Age) {
  claim counts_moved(old rows, rows, 0, blocks: 0, bytes: 0)

  edit row = ledger.row(edit rows, label)
  if inspection.is_under_way() { inspection.before_change(edit row) }
  ledger.allow_lifetime(edit row, sessions)
}
