// Keeps the ledger up to date as blocks come and go, without upsetting a census that's under way.
// Each function is given the roster as it was before the change.

import ./arena { Offset, page_size }
import ./census { Census }
import ./header { Age, BlockSize, Header, size_limit }
import ./inspection { Inspection, adjusting, changing, exact_facts, rearranging }
import ./ledger { Row, counts_agree, counts_follow, counts_moved, fields_of, is_usage_of }
import ./roster { Entry, Roster }

// Whether all that the ledger says is true of these blocks.
pub spec fn are_right(rows: [u8], inspection: Inspection, blocks: Roster) -> Bool {
  counts_agree(rows, inspection.labels, blocks) and inspection.is_exact(rows, blocks)
}

// Whether the label's fewest blocks since its census have followed its population, and no more than
// this many of that census's have been declared permanent.
pub spec fn follows_turnover(before: [u8], after: [u8], label: u8, declared: Int) -> Bool {
  (Int(label) + 1) * ledger.row_size <= before.size
    and before.size == after.size
    and fields_of(after, label).fewest()
      == min(fields_of(before, label).fewest(), fields_of(after, label).population())
    and 0
      <= fields_of(after, label).turnover.latest.declared
        - fields_of(before, label).turnover.latest.declared
      <= declared
}

// Whether each label has the same habits in both, and as much left of its census.
pub spec fn keeps_evidence(before: [u8], after: [u8]) -> Bool {
  before.size == after.size and every label in 0..min(after.size / ledger.row_size, 256) {
    fields_of(after, label).habits == fields_of(before, label).habits
      and fields_of(after, label).turnover == fields_of(before, label).turnover
      and fields_of(after, label).population() == fields_of(before, label).population()
  }
}

pub inline fn count_new(
  edit rows: [u8],
  inspection: Inspection,
  at: Offset,
  block: Header,
  session: Size,
  blocks: ProofOnly<Roster>,
) {
  spec entry = Entry {
    label: block.label(),
    size: block.size(),
    born: session,
    is_permanent: block.status() is :permanent,
  }

  spec next = blocks.with_entry(at, entry)

  proved require are_right(rows, inspection, blocks),
    inspection.is_timely(session),
    at < size_limit,
    blocks.at(at) is none
  proved require at < inspection.pages * page_size, inspection.is_counted(at / page_size)

  claim are_right(rows, inspection, next)
  claim counts_moved(old rows, rows, block.label(), blocks: 1, bytes: block.size())
  claim ledger.keeps_verdicts(old rows, rows)
    and follows_turnover(old rows, rows, block.label(), declared: 0)
  claim fields_of(rows, block.label()).habits == fields_of(old rows, block.label()).habits

  edit row = ledger.row(edit rows, block.label())
  prove is_usage_of(fields_of(old rows, block.label()).usage, blocks, block.label())
  if inspection.is_under_way() { inspection.before_change(edit row) }
  ledger.count_live(edit row, 1, block.size())
  if block.status() is :permanent {
    ledger.count_permanent(edit row, 1, block.size())
  } else {
    ledger.set_turnover(edit row, ledger.turnover(row).moved(1, inspection.awaits(block.label())))
  }

  proof counts_follow(old rows, rows, inspection.labels, blocks, next, block.label())
  proof changing(inspection, old rows, rows, blocks, block.label(), at, entry)
}

pub inline fn count_freed(
  edit rows: [u8],
  inspection: Inspection,
  at: Offset,
  block: Header,
  session: Size,
  blocks: ProofOnly<Roster>,
) {
  spec next = blocks.with_entry(at, none)
  spec was = fields_of(old rows, block.label())

  proved require are_right(rows, inspection, blocks), inspection.is_timely(session)
  proved require blocks.at(at) is some(entry) and entry.has_header(block, session)
  proved require at < inspection.pages * page_size

  claim are_right(rows, inspection, next)
  claim counts_moved(old rows, rows, block.label(), blocks: -1, bytes: -block.size())
  claim ledger.keeps_verdicts(old rows, rows)
    and follows_turnover(old rows, rows, block.label(), declared: 0)
  claim if block.status() is :permanent
      or (was.history.is_confirmed and block.age(session) > was.habits.usual_lifetime) {
    fields_of(rows, block.label()).habits == was.habits
  }

  edit row = ledger.row(edit rows, block.label())
  prove is_usage_of(fields_of(old rows, block.label()).usage, blocks, block.label())
  proof exact_facts(inspection, old rows, blocks, block.label())
  if inspection.is_under_way() {
    inspection.before_leaving(edit row, at, block, session, proof_only(blocks.at(at) else never))
  }

  ledger.count_live(edit row, -1, -block.size())
  if block.status() is :permanent {
    ledger.count_permanent(edit row, -1, -block.size())
  } else {
    is_awaited = inspection.awaits(block.label())
    ledger.set_turnover(edit row, ledger.turnover(row).moved(-1, is_awaited))
    ledger.count_parted(edit row, block, block.span(), session, is_awaited)

    // A suspect's overdue block may be a leaked one, whose lifetime would excuse all the others.
    is_held_against =
      ledger.is_suspect(row) and block.is_overdue(session, ledger.usual_lifetime(row))
    if not is_held_against { ledger.record_lifetime(edit row, block.age(session)) }
  }

  proof counts_follow(old rows, rows, inspection.labels, blocks, next, block.label())
  proof changing(inspection, old rows, rows, blocks, block.label(), at, none)
}

// Any census has already counted the pages that the block moves between.
pub fn count_resized(
  edit rows: [u8],
  inspection: Inspection,
  at: Offset,
  to: Offset,
  block: Header,
  size: BlockSize,
  session: Size,
  blocks: ProofOnly<Roster>,
) {
  spec resized = blocks.at(at).map(entry => Entry { ..entry, size })
  spec next = blocks.with_entry(at, none).with_entry(to, resized)
  spec was = fields_of(old rows, block.label())

  proved require are_right(rows, inspection, blocks), to < size_limit
  proved require inspection.is_counted(at / page_size), inspection.is_counted(to / page_size)
  proved require to == at or blocks.at(to) is none
  proved require blocks.at(at) is some(entry)
    and entry.label == block.label()
    and entry.size == block.size()
    and entry.is_permanent == (block.status() is :permanent)

  claim are_right(rows, inspection, next)
  claim counts_moved(old rows, rows, block.label(), blocks: 0, bytes: size - block.size())
  claim ledger.keeps_verdicts(old rows, rows) and keeps_evidence(old rows, rows)

  edit row = ledger.row(edit rows, block.label())
  prove is_usage_of(was.usage, blocks, block.label())
  ledger.count_live(edit row, 0, size - block.size())
  if block.status() is :permanent { ledger.count_permanent(edit row, 0, size - block.size()) }
  shrunk_by = block.span() - block.resized(size, session).span()
  ledger.count_parted(edit row, block, shrunk_by, session, inspection.awaits(block.label()))
  proof counts_follow(old rows, rows, inspection.labels, blocks, next, block.label())
  proof adjusting(inspection, old rows, rows, blocks, block.label())
  proof rearranging(inspection, rows, blocks, next)
}

pub fn count_permanent(
  edit rows: [u8],
  inspection: Inspection,
  at: Offset,
  block: Header,
  session: Size,
  blocks: ProofOnly<Roster>,
) {
  spec marked = blocks.at(at).map(entry => Entry { ..entry, is_permanent: true })
  spec next = blocks.with_entry(at, marked)

  proved require are_right(rows, inspection, blocks),
    inspection.is_timely(session),
    block.status() is not :permanent
  proved require blocks.at(at) is some(entry) and entry.has_header(block, session)
  proved require at < inspection.pages * page_size

  claim are_right(rows, inspection, next)
  claim follows_turnover(old rows, rows, block.label(), declared: 1)
  claim fields_of(rows, block.label()).withheld_through == inspection.quiet_session
  claim counts_moved(old rows, rows, block.label(), blocks: 0, bytes: 0)
  claim ledger.keeps_verdicts(old rows, rows)

  edit row = ledger.row(edit rows, block.label())
  prove is_usage_of(fields_of(old rows, block.label()).usage, blocks, block.label())
  proof exact_facts(inspection, old rows, blocks, block.label())
  if inspection.is_under_way() {
    inspection.before_leaving(edit row, at, block, session, proof_only(blocks.at(at) else never))
  }

  ledger.count_permanent(edit row, 1, block.size())
  is_awaited = inspection.awaits(block.label())
  var turnover = ledger.turnover(row).moved(-1, is_awaited)
  if was_overdue(block, session, ledger.latest(row)) { turnover.latest.declared += 1 }
  if is_awaited and was_overdue(block, session, ledger.tally(row)) {
    turnover.awaited.declared += 1
  }

  ledger.set_turnover(edit row, turnover)
  ledger.count_parted(edit row, block, block.span(), session, is_awaited)
  ledger.withhold_through(edit row, inspection.quiet_session)
  proof counts_follow(old rows, rows, inspection.labels, blocks, next, block.label())
  proof changing(inspection, old rows, rows, blocks, block.label(), at, marked)
}

// Whether the block is among this census's overdue ones.
fn was_overdue(block: Header, session: Size, counts: Census) -> Bool {
  block.is_overdue(session, counts.usual_lifetime + session - counts.session)
}

pub fn allow_lifetime(
  edit rows: [u8],
  inspection: Inspection,
  label: u8,
  sessions: Age,
  blocks: ProofOnly<Roster>,
) {
  proved require are_right(rows, inspection, blocks), sessions < header.max_age / 2

  claim are_right(rows, inspection, blocks)
  claim counts_moved(old rows, rows, label, blocks: 0, bytes: 0)
  claim ledger.keeps_verdicts(old rows, rows)

  edit row = ledger.row(edit rows, label)
  if inspection.is_under_way() { inspection.before_change(edit row) }
  ledger.allow_lifetime(edit row, sessions)
  proof adjusting(inspection, old rows, rows, blocks, label)
}
