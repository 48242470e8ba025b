// Why a census is exactly that of the quiet moment. None of this is compiled.

part of inspection

// A Census, with numbers of any size.
pub spec data Counts {
  session: Int = 0,
  blocks: Int = 0,
  overdue: Int = 0,
  overdue_footprint: Int = 0,
  usual_lifetime: Int = 0,
  lifetimes_seen: Int = 0,
}

pub spec fn counts_in(found: Census) -> Counts {
  Counts {
    session: found.session,
    blocks: found.blocks,
    overdue: found.overdue,
    overdue_footprint: found.overdue_footprint,
    usual_lifetime: found.usual_lifetime,
    lifetimes_seen: found.lifetimes_seen,
  }
}

// The heap at one moment.
pub spec data Snapshot { session: Int, blocks: Roster, rows: [u8] }

// The census that would be taken of that moment all at once. It leaves out permanent blocks.
pub spec fn Snapshot.counts(self, label: Int) -> Counts {
  opaque

  if label < 0 or label >= 256 or (label + 1) * ledger.row_size > @rows.size { return Counts {} }
  habits = fields_of(@rows, label).habits
  Counts {
    session: @session,
    blocks: total(@blocks, label, :watched, :blocks),
    overdue: total(@blocks, label, :overdue(@session, habits.usual_lifetime), :blocks),
    overdue_footprint: total(@blocks, label, :overdue(@session, habits.usual_lifetime), :footprint),
    usual_lifetime: habits.usual_lifetime,
    lifetimes_seen: habits.lifetimes_seen,
  }
}

// Whether these are the label's true sizes at that moment. They leave out permanent blocks too.
pub spec fn Snapshot.has_bulk(self, label: Int, bulk: Bulk) -> Bool {
  bulk.session == @counts(label).session
    and bulk.blocks == @counts(label).blocks
    and bulk.largest == totals.largest_from(@blocks, label, 0)
    and bulk.footprint == total(@blocks, label, :watched, :footprint)
}

// Whether the latest quiet moment's census of this label is finished.
pub spec fn Inspection.has_published(self, label: Int) -> Bool { @steps_left < @labels - label }

// Whether this label's census was finished since the earlier state.
pub spec fn Inspection.has_judged(self, earlier: Inspection, label: Int) -> Bool {
  @has_published(label) and not earlier.has_published(label)
}

// Whether each label's history and series observed its census just as that was finished, and only
// then.
pub spec fn Inspection.follows(self, earlier: Inspection, before: [u8], after: [u8]) -> Bool {
  @rises == earlier.rises
    and @labels == earlier.labels
    and @labels <= 256
    and before.size == after.size
    and after.size == @labels * ledger.row_size
    and every label in 0..@labels {
      @row_follows(earlier, fields_of(before, label), fields_of(after, label), label)
    }
}

pub spec fn Inspection.row_follows(
  self,
  earlier: Inspection,
  was: Row,
  now: Row,
  label: Int,
) -> Bool {
  if @has_judged(earlier, label) {
    was.history.after(was.parting(now.latest), now.latest, @rises) == now.history
      and now.series.has_observed(was.series, now.series.latest, @rises)
  } else {
    now.latest == was.latest and now.history == was.history and now.series == was.series
  }
}

// Whether each census that was finished now has the changes since its own quiet moment, and every
// other label's turnover and parted bytes are as they were.
pub spec fn Inspection.carries_turnover(
  self,
  earlier: Inspection,
  before: [u8],
  after: [u8],
) -> Bool {
  before.size == after.size and every label in 0..min(after.size / ledger.row_size, 256) {
    fields_of(after, label).turnover
        == if @has_judged(earlier, label) {
          Turnover { latest: fields_of(before, label).turnover.awaited }
        } else {
          fields_of(before, label).turnover
        }
      and (@has_judged(earlier, label)
        or fields_of(after, label).parted == fields_of(before, label).parted)
  }
}

// Whether each label's census is that of the quiet moment, or will be once it's finished.
pub spec fn Inspection.is_exact(self, rows: [u8], blocks: Roster) -> Bool {
  @steps_left <= @pages + @labels and @lacks_only(rows, @uncounted(blocks)) and every page: Int {
    if is_marked(@marks, page) { @steps_taken() <= page < @pages }
  }
}

// Whether no more sessions have ended since the quiet moment than steps have been taken.
pub spec fn Inspection.is_timely(self, session: Int) -> Bool {
  @pages <= header.size_limit / page_size
    and @quiet_session <= session
    and (@steps_left == 0 or session - @quiet_session <= @steps_taken())
}

spec fn Inspection.steps_taken(self) -> Int { @pages + @labels - @steps_left }

// Whether it's the same inspection, this many steps later.
pub spec fn Inspection.has_advanced(self, earlier: Inspection, steps: Int) -> Bool {
  @steps_left == earlier.steps_left - steps
    and identical(self, Inspection { ..earlier, steps_left: @steps_left, marks: @marks })
}

spec fn is_marked(marks: [u8], page: Int) -> Bool {
  opaque

  0 <= page and page / 8 < marks.size and (marks[page / 8] >> (page % 8)) & 1 == 1
}

// What `has_counted` returns.
pub spec fn Inspection.is_counted(self, page: Int) -> Bool {
  page < @steps_taken() or is_marked(@marks, page)
}

// The blocks whose pages have yet to be counted.
spec fn Inspection.uncounted(self, blocks: Roster) -> Roster {
  opaque

  claim every at: Int {
    result.at(at) == if @is_counted(at / page_size) { none } else { blocks.at(at) }
  }

  @uncounted_before(blocks, header.size_limit)
}

spec fn Inspection.uncounted_before(self, blocks: Roster, end: Int) -> Roster {
  opaque

  require end <= header.size_limit
  decreases end

  claim every at: Int {
    result.at(at) == if at >= end or @is_counted(at / page_size) { none } else { blocks.at(at) }
  }

  if end <= 0 { return roster.nobody() }
  rest = @uncounted_before(blocks, end - 1)
  if @is_counted((end - 1) / page_size) {
    rest
  } else {
    rest.with_entry(end - 1, blocks.at(end - 1))
  }
}

// Whether counting just these blocks would make each census that of the quiet moment.
spec fn Inspection.lacks_only(self, rows: [u8], left: Roster) -> Bool {
  opaque

  claim if result { @labels <= 256 and rows.size == @labels * ledger.row_size }

  @labels <= 256
    and rows.size == @labels * ledger.row_size
    and every label in 0..@labels { @is_on_course(fields_of(rows, label), label, left) }
}

spec fn Inspection.is_measuring(self, row: Row, label: Int, left: Roster) -> Bool {
  opaque

  row.series.is_valid()
    and row.series.latest.session <= @quiet_session
    and if @has_published(label) {
      @quiet.has_bulk(label, row.series.latest) and row.sizes == ledger.Sizes {}
    } else {
      totals.largest_from(@quiet.blocks, label, 0)
          == max(Int(row.sizes.largest), totals.largest_from(left, label, 0))
        and total(@quiet.blocks, label, :watched, :footprint)
          == row.sizes.footprint + total(left, label, :watched, :footprint)
    }
}

pub spec fn Inspection.is_on_course(self, row: Row, label: Int, left: Roster) -> Bool {
  opaque

  counted = @so_far(row)
  kind = totals.Kind.overdue(@quiet_session, counted.usual_lifetime)
  row.tally.session <= @quiet_session
    and row.habits.allowed_lifetime < max_age / 2
    and row.history.is_up_to(row.latest, @rises)
    and @is_measuring(row, label, left)
    and if @has_published(label) {
      counts_in(row.latest) == @quiet.counts(label) and row.turnover.awaited == Changes {}
    } else {
      (counted.usual_lifetime < max_age / 2 or counted.usual_lifetime == max_age)
        and counted.usual_lifetime >= 0
        and @quiet.counts(label) == Counts {
          ..counted,
          overdue: counted.overdue + total(left, label, kind, :blocks),
          overdue_footprint: counted.overdue_footprint + total(left, label, kind, :footprint),
        }
    }
}

// What `tally` returns.
pub spec fn Inspection.so_far(self, row: Row) -> Counts {
  if row.tally.session == @quiet_session { return counts_in(row.tally) }
  Counts {
    session: @quiet_session,
    blocks: row.usage.blocks - row.usage.permanent_blocks,
    usual_lifetime: row.habits.usual_lifetime,
    lifetimes_seen: row.habits.lifetimes_seen,
  }
}

// The counts with this block added, if it was overdue at the quiet moment.
pub spec fn Counts.plus(self, entry: Entry) -> Counts {
  if not entry.is_overdue(@session, @usual_lifetime) { return self }
  Counts {
    ..self,
    overdue: @overdue + 1,
    overdue_footprint: @overdue_footprint + header.span_of(entry.size),
  }
}

// Whether a block's age now tells whether it was overdue at the quiet moment. Ages stop at max_age,
// so the inspection mustn't have lasted long.
spec fn Inspection.can_look_back(self, row: Row, session: Int) -> Bool {
  usual = @so_far(row).usual_lifetime
  0 <= session - @quiet_session <= max_age / 2 and (0 <= usual < max_age / 2 or usual == max_age)
}

// A change to one label's row, as the block at this offset comes, goes or is made permanent.
pub proof fn changing(
  inspection: Inspection,
  before: [u8],
  after: [u8],
  blocks: Roster,
  label: Int,
  at: Int,
  entry: Entry?,
) {
  spec was = fields_of(before, label)
  spec now = fields_of(after, label)

  require inspection.is_exact(before, blocks),
    0 <= label < inspection.labels,
    0 <= at < min(header.size_limit, inspection.pages * page_size)
  require ledger.keeps_other_rows(before, after, label)
  require blocks.at(at) is none or blocks.at(at)?.label == label
  require not inspection.has_published(label) or now.turnover.awaited == was.turnover.awaited
  require if entry is some(block) { block.is_permanent or inspection.is_counted(at / page_size) }
  require now.series == was.series
  require if blocks.at(at) is some(gone) and not inspection.is_counted(at / page_size) {
    now.sizes.include(was.sizes, gone.size, gone.is_permanent)
  } else {
    now.sizes == was.sizes
  }

  require now.latest == was.latest,
    now.history == was.history,
    now.habits.allowed_lifetime < max_age / 2
      or now.habits.allowed_lifetime == was.habits.allowed_lifetime
  require if inspection.steps_left == 0 {
    now.tally == was.tally
  } else {
    now.tally.session == inspection.quiet_session
      and (inspection.has_published(label)
        or counts_in(now.tally)
          == if blocks.at(at) is some(gone) and not inspection.is_counted(at / page_size) {
            inspection.so_far(was).plus(gone)
          } else {
            inspection.so_far(was)
          })
  }

  claim inspection.is_exact(after, blocks.with_entry(at, entry))

  left = inspection.uncounted(blocks)
  next = left.with_entry(at, if inspection.is_counted(at / page_size) { none } else { entry })
  prove every each in 0..inspection.labels {
    inspection.is_on_course(fields_of(after, each), each, next)
  } by {
    course_facts(inspection, before, left, each)
    prove inspection.is_measuring(fields_of(after, each), each, next)
    unfold inspection.is_on_course(fields_of(after, each), each, next)
  }

  carrying_on(
    inspection,
    inspection,
    after,
    next,
    inspection.uncounted(blocks.with_entry(at, entry)),
  )
}

// Any change to the blocks of pages that have been counted.
pub proof fn rearranging(inspection: Inspection, rows: [u8], blocks: Roster, next: Roster) {
  require inspection.is_exact(rows, blocks)
  require every at: Int {
    inspection.is_counted(at / page_size) or next.at(at) == blocks.at(at)
  }

  claim inspection.is_exact(rows, next)
}

// A change to one label's row alone.
pub proof fn adjusting(
  inspection: Inspection,
  before: [u8],
  after: [u8],
  blocks: Roster,
  label: Int,
) {
  spec was = fields_of(before, label)
  spec now = fields_of(after, label)

  require inspection.is_exact(before, blocks), 0 <= label < inspection.labels
  require ledger.keeps_other_rows(before, after, label)
  require now.latest == was.latest,
    now.history == was.history,
    now.turnover == was.turnover,
    now.sizes == was.sizes,
    now.series == was.series,
    now.habits.allowed_lifetime < max_age / 2 or now.habits == was.habits
  require now.tally.session <= inspection.quiet_session or now.tally == was.tally
  require inspection.steps_left == 0 or inspection.so_far(now) == inspection.so_far(was)

  claim inspection.is_exact(after, blocks)
}

proof fn course_facts(inspection: Inspection, rows: [u8], left: Roster, label: Int) {
  require inspection.lacks_only(rows, left), 0 <= label < inspection.labels

  claim inspection.is_on_course(fields_of(rows, label), label, left)
  claim inspection.is_measuring(fields_of(rows, label), label, left)
}

pub proof fn exact_facts(inspection: Inspection, rows: [u8], blocks: Roster, label: Int) {
  spec row = fields_of(rows, label)

  require inspection.is_exact(rows, blocks), 0 <= label < inspection.labels

  claim row.history.is_up_to(row.latest, inspection.rises)
  claim if inspection.has_published(label) {
    counts_in(row.latest) == inspection.quiet.counts(label) and row.turnover.awaited == Changes {}
  } else {
    0 <= inspection.so_far(row).usual_lifetime < max_age / 2
      or inspection.so_far(row).usual_lifetime == max_age
  }
}

pub proof fn series_facts(inspection: Inspection, rows: [u8], blocks: Roster, label: Int) {
  spec series = fields_of(rows, label).series

  require inspection.is_exact(rows, blocks), 0 <= label < inspection.labels

  claim series.is_valid() and series.latest.session <= inspection.quiet_session
  claim if inspection.has_published(label) { inspection.quiet.has_bulk(label, series.latest) }
}

// A change that publishes nothing, and leaves the same blocks to be counted.
proof fn carrying_on(
  inspection: Inspection,
  next: Inspection,
  rows: [u8],
  left: Roster,
  same: Roster,
) {
  require inspection.lacks_only(rows, left), every at: Int { same.at(at) == left.at(at) }
  require next.has_advanced(inspection, 0)
    or (next.has_advanced(inspection, 1) and next.steps_left >= next.labels)

  claim next.lacks_only(rows, same)

  // Rosters with the same entries have the same totals, and the same largest block.
  prove every label in 0..next.labels {
    next.is_on_course(fields_of(rows, label), label, same)
  } by {
    kind =
      totals.Kind.overdue(next.quiet_session, next.so_far(fields_of(rows, label)).usual_lifetime)
    course_facts(inspection, rows, left, label)
    totals.same_blocks(Query { label, kind, unit: :blocks }, left, same, 0)
    totals.same_blocks(Query { label, kind, unit: :footprint }, left, same, 0)
    totals.same_blocks(Query { label, kind: :watched, unit: :footprint }, left, same, 0)
    totals.same_largest(left, same, label, 0)
    prove next.is_measuring(fields_of(rows, label), label, same)
    unfold inspection.is_on_course(fields_of(rows, label), label, left)
    unfold next.is_on_course(fields_of(rows, label), label, same)
  }
}

// Counting the block at this offset.
proof fn counting(
  inspection: Inspection,
  before: [u8],
  after: [u8],
  left: Roster,
  at: Int,
  entry: Entry,
) {
  spec was = fields_of(before, entry.label)
  spec now = fields_of(after, entry.label)

  require inspection.lacks_only(before, left), left.at(at) == entry, entry.label < inspection.labels
  require inspection.steps_left >= inspection.labels,
    ledger.keeps_other_rows(before, after, entry.label)
  require now.sizes.include(was.sizes, entry.size, entry.is_permanent)
  require now.has_only_tallied(was), counts_in(now.tally) == inspection.so_far(was).plus(entry)

  claim inspection.lacks_only(after, left.with_entry(at, none))

  prove every label in 0..inspection.labels {
    inspection.is_on_course(fields_of(after, label), label, left.with_entry(at, none))
  } by {
    course_facts(inspection, before, left, label)
    prove inspection.is_measuring(fields_of(after, label), label, left.with_entry(at, none))
  }
}

// Publishing the next label's census, once every block has been counted.
proof fn publishing(inspection: Inspection, before: [u8], after: [u8], blocks: Roster) {
  spec label = inspection.labels - inspection.steps_left
  spec next = Inspection { ..inspection, steps_left: inspection.steps_left - 1 }
  spec was = fields_of(before, label)
  spec now = fields_of(after, label)

  require inspection.is_exact(before, blocks), 0 < inspection.steps_left <= inspection.labels
  require every at: Int { at < inspection.pages * page_size or blocks.at(at) is none }
  require ledger.keeps_other_rows(before, after, label)
  require now.tally == was.tally,
    now.habits == was.habits,
    counts_in(now.latest) == inspection.so_far(was)
  require now.history.is_up_to(now.latest, inspection.rises), now.turnover.awaited == Changes {}
  require now.series.has_observed(was.series, was.sizes.bulk(now.latest), inspection.rises),
    now.sizes == ledger.Sizes {}

  claim next.is_exact(after, blocks)

  left = inspection.uncounted(blocks)
  prove every each in 0..next.labels { next.is_on_course(fields_of(after, each), each, left) } by {
    kind =
      totals.Kind.overdue(next.quiet_session, next.so_far(fields_of(before, each)).usual_lifetime)
    totals.none_from(Query { label: each, kind, unit: :blocks }, left, 0)
    totals.none_from(Query { label: each, kind, unit: :footprint }, left, 0)
    totals.no_largest(left, each, 0)
    course_facts(inspection, before, left, each)
  }

  carrying_on(next, next, after, left, next.uncounted(blocks))
}

// At a quiet moment, every tally is from an earlier one, and so counts as empty.
proof fn starting(inspection: Inspection, next: Inspection, rows: [u8], blocks: Roster) {
  require inspection.is_exact(rows, blocks), ledger.counts_agree(rows, inspection.labels, blocks)
  require next.pages == inspection.pages,
    next.labels == inspection.labels,
    next.rises == inspection.rises
  require inspection.steps_left == 0, identical(next.marks, inspection.marks)
  require next.steps_left == next.pages + next.labels, next.quiet_session > inspection.quiet_session
  require identical(next.quiet, Snapshot { session: next.quiet_session, blocks, rows })

  claim next.is_exact(rows, blocks)

  prove every label in 0..next.labels {
    next.is_on_course(fields_of(rows, label), label, blocks)
  } by {
    prove ledger.is_usage_of(fields_of(rows, label).usage, blocks, label)
  }

  carrying_on(next, next, rows, blocks, next.uncounted(blocks))
}

pub proof fn beginning(inspection: Inspection, rows: [u8]) {
  require inspection.labels <= 256,
    rows.size == inspection.labels * ledger.row_size,
    every byte in rows { byte == 0 }
  require inspection.steps_left == 0, inspection.quiet.rows.size == 0
  require every byte in inspection.marks { byte == 0 }
  require identical(inspection.quiet.blocks, roster.nobody())

  claim inspection.is_exact(rows, roster.nobody())

  prove every label in 0..inspection.labels {
    inspection.is_on_course(fields_of(rows, label), label, roster.nobody())
  } by {
    ledger.unused_row(rows, label)
    totals.no_largest(roster.nobody(), label, 0)
  }

  carrying_on(inspection, inspection, rows, roster.nobody(), inspection.uncounted(roster.nobody()))
}
