// Keeps the ledger up to date as blocks come and go, without upsetting a census that's under way.
// Each function is given the roster as it was before the change.

import ./arena { Offset }
import ./header { Age, Header, size_limit }
import ./inspection { Inspection, adjusting, changing, exact_facts }
import ./ledger { counts_agree, counts_follow, counts_moved, fields_of, is_usage_of }
import ./roster { Entry, Roster }

// Whether all that the ledger says is true of these blocks.
pub spec fn are_right(rows: [u8], inspection: Inspection, blocks: Roster) -> Bool {
  counts_agree(rows, inspection.labels, blocks) and inspection.is_exact(rows, blocks)
}

pub inline fn count_new(
  edit rows: [u8],
  inspection: Inspection,
  at: Offset,
  block: Header,
  session: Size,
  blocks: ProofOnly<Roster>,
) {
  spec entry = Entry { label: block.label(), size: block.size(), born: session }

  proved require are_right(rows, inspection, blocks),
    inspection.is_timely(session),
    at < size_limit,
    blocks.at(at) is none

  claim are_right(rows, inspection, blocks.with_entry(at, entry))
  claim counts_moved(old rows, rows, block.label(), blocks: 1, bytes: block.size())
  claim ledger.keeps_verdicts(old rows, rows)

  edit row = ledger.row(edit rows, block.label())
  prove is_usage_of(fields_of(old rows, block.label()).usage, blocks, block.label())
  if inspection.is_under_way() { inspection.before_change(edit row) }
  ledger.count_live(edit row, 1, block.size())
  proof counts_follow(old rows, rows, inspection.labels, blocks, block.label(), at, entry)
  proof changing(inspection, old rows, rows, blocks, block.label(), at, entry)
}

pub inline fn count_freed(
  edit rows: [u8],
  inspection: Inspection,
  at: Offset,
  block: Header,
  session: Size,
  blocks: ProofOnly<Roster>,
) {
  spec was = fields_of(old rows, block.label())

  proved require are_right(rows, inspection, blocks), inspection.is_timely(session)
  proved require blocks.at(at) is some(entry) and entry.has_header(block, session)

  claim are_right(rows, inspection, blocks.with_entry(at, none))
  claim counts_moved(old rows, rows, block.label(), blocks: -1, bytes: -block.size())
  claim ledger.keeps_verdicts(old rows, rows)
  claim if block.status() is :permanent
      or (was.history.is_confirmed and block.age(session) > was.habits.usual_lifetime) {
    fields_of(rows, block.label()).habits == was.habits
  }

  edit row = ledger.row(edit rows, block.label())
  prove is_usage_of(fields_of(old rows, block.label()).usage, blocks, block.label())
  proof exact_facts(inspection, old rows, blocks, block.label())
  if inspection.is_under_way() {
    inspection.before_leaving(edit row, at, block, session, proof_only(blocks.at(at) else never))
  }

  ledger.count_live(edit row, -1, -block.size())
  if block.status() is :permanent {
    ledger.count_permanent(edit row, -1, -block.size())
  } else if not ledger.is_suspect(row)
      or not block.is_overdue(session, ledger.usual_lifetime(row)) {
    // A suspect's overdue block may be a leaked one, whose lifetime would excuse all the others.
    ledger.record_lifetime(edit row, block.age(session))
  }

  proof counts_follow(old rows, rows, inspection.labels, blocks, block.label(), at, none)
  proof changing(inspection, old rows, rows, blocks, block.label(), at, none)
}

pub fn count_permanent(
  edit rows: [u8],
  inspection: Inspection,
  at: Offset,
  block: Header,
  session: Size,
  blocks: ProofOnly<Roster>,
) {
  spec marked = blocks.at(at).map(entry => Entry { ..entry, is_permanent: true })

  proved require are_right(rows, inspection, blocks),
    inspection.is_timely(session),
    block.status() is not :permanent
  proved require blocks.at(at) is some(entry) and entry.has_header(block, session)

  claim are_right(rows, inspection, blocks.with_entry(at, marked))
  claim counts_moved(old rows, rows, block.label(), blocks: 0, bytes: 0)
  claim ledger.keeps_verdicts(old rows, rows)

  edit row = ledger.row(edit rows, block.label())
  prove is_usage_of(fields_of(old rows, block.label()).usage, blocks, block.label())
  proof exact_facts(inspection, old rows, blocks, block.label())
  if inspection.is_under_way() {
    inspection.before_leaving(edit row, at, block, session, proof_only(blocks.at(at) else never))
  }

  ledger.count_permanent(edit row, 1, block.size())
  proof counts_follow(old rows, rows, inspection.labels, blocks, block.label(), at, marked)
  proof changing(inspection, old rows, rows, blocks, block.label(), at, marked)
}

pub fn allow_lifetime(
  edit rows: [u8],
  inspection: Inspection,
  label: u8,
  sessions: Age,
  blocks: ProofOnly<Roster>,
) {
  proved require are_right(rows, inspection, blocks), sessions < header.max_age / 2

  claim are_right(rows, inspection, blocks)
  claim counts_moved(old rows, rows, label, blocks: 0, bytes: 0)
  claim ledger.keeps_verdicts(old rows, rows)

  edit row = ledger.row(edit rows, label)
  if inspection.is_under_way() { inspection.before_change(edit row) }
  ledger.allow_lifetime(edit row, sessions)
  proof adjusting(inspection, old rows, rows, blocks, label)
}
