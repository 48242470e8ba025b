// Takes a census of every label, in small steps: one for each page of the arena, and then one for
// each label. The arena's memory is only ever passed in to be read.
//
// The program may go on using the heap between steps, and the census is still exactly that of the
// quiet moment. For that, the heap calls before_change and before_leaving while one is under way.
//
// A header has no room to say that it was written since the quiet moment. So before the heap
// writes one, it has count_page count that whole page, ahead of its turn.

part inspection_proofs

import ./arena { Arena, Offset, header_facts, page_size }
import ./census { Census }
import ./header { Header, max_age }
import ./ledger { Row, fields, fields_of }
import ./roster { Entry, Roster }
import ./swelling { Bulk }
import ./totals { Query, total }
import ./trend { Rises }
import ./turnover { Changes, Turnover }

pub type Inspection {
  pub readonly pages: Offset,
  pub readonly labels: Offset,
  pub readonly rises: Rises,

  // The session of the latest quiet moment, and for proofs, the heap as it was then.
  pub readonly quiet_session: Size = 0,
  pub readonly quiet: ProofOnly<Snapshot> =
    proof_only(Snapshot { session: 0, blocks: roster.nobody(), rows: [] }),
  pub readonly steps_left: Size = 0,

  // A bit for each page that has been counted, and whose step is still to come.
  marks: List<u8>,
}

pub fn Inspection.new(pages: Offset, labels: Offset, rises: Rises) -> Inspection {
  Inspection { pages, labels, rises, marks: List.filled(marks_size(pages), u8(0)) }
}

// The bytes that an inspection of this many pages keeps for itself.
pub fn marks_size(pages: Size) -> Size { pages.ceil_div(8) }

pub fn Inspection.is_under_way(self) -> Bool { @steps_left > 0 }

// Whether the label's census is still to be finished.
pub inline fn Inspection.awaits(self, label: u8) -> Bool {
  claim result == not @has_published(label)

  @steps_left >= @labels - label
}

// Begins a census, unless one is under way or this session has had one.
pub fn Inspection.start(edit self, session: Size, now: ProofOnly<Snapshot>) -> Bool {
  proved require now.session == session, @is_timely(session), @is_exact(now.rows, now.blocks)
  proved require ledger.counts_agree(now.rows, @labels, now.blocks)

  claim @is_timely(session) and @is_exact(now.rows, now.blocks)

  if @is_under_way() or session == @quiet_session { return false }
  @quiet_session = session
  @quiet = now
  @steps_left = @pages + @labels
  proof starting(old self, self, now.rows, now.blocks)
  true
}

// Takes up to this many steps.
pub fn Inspection.advance(
  edit self,
  steps: Size,
  edit rows: [u8],
  arena: Arena,
  memory: [u8],
  session: Size,
  blocks: ProofOnly<Roster>,
) {
  proved require arena.holds(blocks, memory, session), arena.pages == @pages
  proved require @is_exact(rows, blocks),
    @is_timely(session) or (steps > 0 and @is_timely(session - 1))

  claim @has_advanced(old self, min(steps, old @steps_left))
  claim @is_exact(rows, blocks) and @is_timely(session) and keeps_usage(rows, old rows)
  claim @follows(old self, old rows, rows) and @carries_turnover(old self, old rows, rows)
  claim Inspection.count_block.calls.size <= 64 * steps

  for taken in 0..min(steps, @steps_left) {
    invariant @has_advanced(old self, taken)

    // Each step keeps every label's census on course, and counts at most one page.
    invariant @is_exact(rows, blocks) and keeps_usage(rows, old rows)
    invariant @follows(old self, old rows, rows) and @carries_turnover(old self, old rows, rows)
    invariant Inspection.count_block.calls.size <= 64 * taken

    if @steps_left > @labels {
      @count_page(@position(), edit rows, arena, memory, session, blocks)
      @pass_page(proof_only(rows), blocks)
    } else {
      @publish_label(edit rows, blocks)
    }
  }
}

// Counts the blocks whose headers are in this page, unless that has been done.
pub fn Inspection.count_page(
  edit self,
  page: Offset,
  edit rows: [u8],
  arena: Arena,
  memory: [u8],
  session: Size,
  blocks: ProofOnly<Roster>,
) {
  proved require arena.holds(blocks, memory, session), page < arena.pages == @pages
  proved require @is_exact(rows, blocks),
    @steps_left == 0 or 0 <= session - @quiet_session <= max_age / 2

  claim @has_advanced(old self, 0)
  claim every other: Int {
    @is_counted(other) == (other == page or (old self).is_counted(other))
  }

  claim @is_exact(rows, blocks) and ledger.only_tallies_differ(old rows, rows)
  claim Inspection.count_block.calls.size <= 64

  if @has_counted(page) { return }
  spec var counted_to = page * page_size
  spec var left = @uncounted(blocks)
  for at in arena.blocks_in(memory, page) {
    invariant every each: Int {
      _rest.has(each)
        == (blocks.at(each) is not none and counted_to <= each < (page + 1) * page_size)
    }

    // The page's blocks before that offset are no longer left to count.
    invariant page * page_size <= counted_to <= (page + 1) * page_size
    invariant every each: Int {
      left.at(each)
        == if page * page_size <= each < counted_to { none } else { @uncounted(blocks).at(each) }
    }

    // Each tally has those blocks, and nothing else has changed.
    invariant @lacks_only(rows, left) and ledger.only_tallies_differ(old rows, rows)
    invariant Inspection.count_block.calls.size <= (counted_to - page * page_size + 7) / 8

    block = Header.load(memory, at)
    spec entry = blocks.at(at) else never
    spec before = rows
    proof header_facts(arena, blocks, memory, session, at, block)
    edit row = ledger.row(edit rows, block.label())
    proof course_facts(self, before, left, entry.label)
    @count_block(edit row, block, session, proof_only(entry))
    proof counting(self, before, rows, left, at, entry)
    spec counted_to = at + 1
    spec left = left.with_entry(at, none)
  }

  set_mark(edit @marks, page, true)
  proof carrying_on(old self, self, rows, left, @uncounted(blocks))
}

// Ends the step of a page that has been counted, and clears its mark for the next inspection.
fn Inspection.pass_page(edit self, rows: ProofOnly<[u8]>, blocks: ProofOnly<Roster>) {
  proved require @is_exact(rows, blocks), @steps_left > @labels, @is_counted(@steps_taken())

  claim @has_advanced(old self, 1) and @is_exact(rows, blocks)

  set_mark(edit @marks, @position(), false)
  @steps_left -= 1
  proof carrying_on(old self, self, rows, (old self).uncounted(blocks), @uncounted(blocks))
}

fn Inspection.publish_label(edit self, edit rows: [u8], blocks: ProofOnly<Roster>) {
  proved require @is_exact(rows, blocks), 0 < @steps_left <= @labels
  proved require every at: Int { at < @pages * page_size or blocks.at(at) is none }

  claim @has_advanced(old self, 1)
  claim @is_exact(rows, blocks)
    and keeps_usage(rows, old rows)
    and @follows(old self, old rows, rows)
    and @carries_turnover(old self, old rows, rows)

  edit row = ledger.row(edit rows, u8(@labels - @steps_left))
  counts = @tally(row)
  ledger.publish(edit row, counts, @rises)
  ledger.publish_sizes(edit row, counts, @rises)
  proof publishing(self, old rows, rows, blocks)
  @steps_left -= 1
}

// Notes a label's counts before they move on from those of the quiet moment.
pub fn Inspection.before_change(self, edit row: [u8]) {
  proved require row.size == ledger.row_size

  claim identical(fields(row), Row { ..fields(old row), tally: fields(row).tally })
  claim counts_in(fields(row).tally) == @so_far(fields(old row))

  ledger.set_tally(edit row, @tally(row))
}

// Counts a block that's about to be freed or made permanent, if its page hasn't been counted.
pub fn Inspection.before_leaving(
  self,
  edit row: [u8],
  at: Offset,
  block: Header,
  session: Size,
  entry: ProofOnly<Entry>,
) {
  spec counted = @so_far(fields(old row))

  proved require row.size == ledger.row_size, entry.has_header(block, session)

  claim fields(row).has_only_tallied(fields(old row))
  claim fields(row).tally.session == @quiet_session
  claim if @is_counted(at / page_size) {
    fields(row).sizes == fields(old row).sizes
  } else {
    fields(row).sizes.include(fields(old row).sizes, entry.size, entry.is_permanent)
  }

  claim if @can_look_back(fields(old row), session) {
    counts_in(fields(row).tally)
      == if @is_counted(at / page_size) { counted } else { counted.plus(entry) }
  }

  @before_change(edit row)
  if not @has_counted(at / page_size) { @count_block(edit row, block, session, entry) }
}

inline fn Inspection.has_counted(self, page: Size) -> Bool {
  claim result == @is_counted(page)

  page < @position() or @marks[page / 8] & mark_bit(page) != 0
}

fn mark_bit(page: Size) -> u8 { u8(1) << (page % 8) }

inline fn set_mark(edit marks: [u8], page: Size, is_set: Bool) {
  claim every other: Int {
    is_marked(marks, other) == if other == page { is_set } else { is_marked(old marks, other) }
  }

  if is_set { marks[page / 8] |= mark_bit(page) } else { marks[page / 8] &= ~mark_bit(page) }
}

// How many steps have been taken.
fn Inspection.position(self) -> Int { @pages + @labels - @steps_left }

// The label's census so far. One from an earlier session means that nothing has touched the label
// since the quiet moment, so its row still has the counts of that moment.
inline fn Inspection.tally(self, row: [u8]) -> Census {
  proved require row.size == ledger.row_size

  claim counts_in(result) == @so_far(fields(row))

  so_far = ledger.tally(row)
  if so_far.session == @quiet_session { return so_far }
  Census {
    session: @quiet_session,
    blocks: u32(ledger.watched_blocks(row)),
    usual_lifetime: u32(ledger.usual_lifetime(row)),
    lifetimes_seen: u32(ledger.lifetimes_seen(row)),
  }
}

inline fn Inspection.count_block(
  self,
  edit row: [u8],
  block: Header,
  session: Size,
  entry: ProofOnly<Entry>,
) {
  proved require row.size == ledger.row_size, entry.has_header(block, session)

  claim fields(row).has_only_tallied(fields(old row))
  claim fields(row).tally.session == @quiet_session
  claim fields(row).sizes.include(fields(old row).sizes, entry.size, entry.is_permanent)
  claim if @can_look_back(fields(old row), session) {
    counts_in(fields(row).tally) == @so_far(fields(old row)).plus(entry)
  }

  var counts = @tally(row)
  if block.is_overdue(session, counts.usual_lifetime + session - @quiet_session) {
    counts.overdue += 1
    counts.overdue_footprint += u32(block.span())
  }

  ledger.set_tally(edit row, counts)
  ledger.measure(edit row, block)
}

pub spec fn keeps_usage(rows: [u8], before: [u8]) -> Bool {
  rows.size == before.size and every label in 0..min(rows.size / ledger.row_size, 256) {
    fields_of(rows, label).usage == fields_of(before, label).usage
  }
}
