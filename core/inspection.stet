// Takes a census of every label, in small steps: one for each page of the arena, and then one for
// each label. The arena's memory is only ever passed in to be read.
//
// The program may go on using the heap between steps, and the census is still exactly that of the
// quiet moment. For that, the heap calls before_change and before_leaving while one is under way.

import ./arena { Arena, Offset, page_size }
import ./census { Census }
import ./header { Header }
import ./ledger { Row, fields, fields_of }
import ./lifetimes
import ./trend { Rises }

pub type Inspection {
  pub readonly pages: Offset,
  pub readonly labels: Offset,
  pub readonly rises: Rises,

  // The session of the latest quiet moment.
  quiet_session: Size = 0,
  pub readonly steps_left: Size = 0,
}

pub fn Inspection.new(pages: Offset, labels: Offset, rises: Rises) -> Inspection {
  Inspection { pages, labels, rises }
}

pub fn Inspection.is_under_way(self) -> Bool { @steps_left > 0 }

// Begins a census, unless one is under way or this session has had one.
pub fn Inspection.start(edit self, session: Size) -> Bool {
  if @is_under_way() or session == @quiet_session { return false }
  @quiet_session = session
  @steps_left = @pages + @labels
  true
}

pub fn Inspection.step(edit self, edit rows: [u8], arena: Arena, memory: [u8], session: Size) {
  require @is_under_way()
  proved require arena.is_sound(memory), arena.pages == @pages
  proved require @labels <= 256, rows.size == @labels * ledger.row_size

  claim @steps_left == old @steps_left - 1
  claim keeps_usage(rows, old rows)

  position = @position()
  if position < @pages {
    for at in arena.blocks_in(memory, position) {
      invariant keeps_usage(rows, old rows)

      block = Header.load(memory, at)
      @count_if_overdue(edit ledger.row(edit rows, block.label()), block, session)
    }
  } else {
    edit row = ledger.row(edit rows, u8(position - @pages))
    ledger.publish(edit row, @tally(row), @rises)
  }

  @steps_left -= 1
}

// Notes a label's counts before they move on from those of the quiet moment.
pub fn Inspection.before_change(self, edit row: [u8]) {
  proved require row.size == ledger.row_size

  claim identical(fields(row), Row { ..fields(old row), tally: fields(row).tally })

  ledger.set_tally(edit row, @tally(row))
}

// Counts a block that's about to be freed or made permanent, if the steps haven't reached it yet.
pub fn Inspection.before_leaving(self, edit row: [u8], at: Offset, block: Header, session: Size) {
  proved require row.size == ledger.row_size

  claim identical(fields(row), Row { ..fields(old row), tally: fields(row).tally })

  @before_change(edit row)
  if at / page_size >= @position() { @count_if_overdue(edit row, block, session) }
}

// How many steps have been taken.
fn Inspection.position(self) -> Int { @pages + @labels - @steps_left }

// The label's census so far. One from an earlier session means that nothing has touched the label
// since the quiet moment, so its row still has the counts of that moment.
inline fn Inspection.tally(self, row: [u8]) -> Census {
  proved require row.size == ledger.row_size

  so_far = ledger.tally(row)
  if so_far.session == @quiet_session { return so_far }
  Census {
    session: @quiet_session,
    blocks: u32(ledger.watched_blocks(row)),
    usual_lifetime: u32(ledger.usual_lifetime(row)),
    lifetimes_seen: u32(lifetimes.total(ledger.histogram(row))),
  }
}

inline fn Inspection.count_if_overdue(self, edit row: [u8], block: Header, session: Size) {
  proved require row.size == ledger.row_size

  claim identical(fields(row), Row { ..fields(old row), tally: fields(row).tally })

  var counts = @tally(row)
  if block.is_overdue(session, counts.usual_lifetime + session - @quiet_session) {
    counts.overdue += 1
    counts.overdue_footprint += u32(block.span())
  }

  ledger.set_tally(edit row, counts)
}

pub spec fn keeps_usage(rows: [u8], before: [u8]) -> Bool {
  rows.size == before.size and every label in 0..min(rows.size / ledger.row_size, 256) {
    fields_of(rows, label).usage == fields_of(before, label).usage
  }
}
