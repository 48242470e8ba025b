// The words that the heap's claims are written in. None of this is compiled.

part of slowleak

spec fn LeakHeap.rows(self) -> [u8] { @region[..@labels * ledger.row_size] }

spec fn LeakHeap.snapshot(self) -> Snapshot {
  Snapshot { session: @session, blocks: @roster, rows: @rows() }
}

spec fn LeakHeap.memory(self) -> [u8] { @region[@labels * ledger.row_size..] }

// Whether this label's live counts have moved by these amounts, and no other label's have moved.
spec fn LeakHeap.counts_moved(
  self,
  before: LeakHeap,
  label: Label,
  blocks: Int,
  bytes: Int,
) -> Bool {
  every each in 0..@labels {
    @usage(u8(each)).blocks
        == before.usage(u8(each)).blocks + (if each == label { blocks } else { 0 })
      and @usage(u8(each)).bytes
        == before.usage(u8(each)).bytes + (if each == label { bytes } else { 0 })
  }
}

spec fn LeakHeap.counts_kept(self, before: LeakHeap) -> Bool {
  @counts_moved(before, 0, blocks: 0, bytes: 0)
}

// Whether the handle is that of a live block.
pub spec fn LeakHeap.is_live(self, block: Block) -> Bool {
  @arena.span_at(block.header_at) != 0 and word(@memory(), Int(block.header_at) + 4) == block.stamp
}

// The block's entry in the roster, or none if it isn't live.
internal spec fn LeakHeap.entry(self, block: Block) -> Entry? {
  if @is_live(block) { @roster.at(block.header_at) } else { none }
}

// Whether the block is live, and its own space and any gap just after it would hold this size.
pub spec fn LeakHeap.fits_in_place(self, block: Block, size: Int) -> Bool {
  @is_live(block) and block.header_at + header.span_of(size) <= @arena.reach(block.header_at)
}

// What `bytes` returns.
pub spec fn LeakHeap.contents(self, block: Block) -> [u8]? {
  opaque

  end = block.address() + header.size_at(@memory(), block.header_at)
  if @is_live(block) and end <= @memory().size { @memory()[block.address()..end] } else { none }
}

// Whether each handle but this one is as live as it was, and has the same bytes.
pub spec fn LeakHeap.keeps_contents(self, before: LeakHeap, except: Block?) -> Bool {
  every block: Block {
    block == except or identical(@contents(block), before.contents(block))
  }
}

// Whether `moved` begins with all of the earlier block's bytes that fit in it, and each other
// handle is as live as it was, and has the same bytes.
pub spec fn LeakHeap.carries_contents(self, before: LeakHeap, block: Block, moved: Block) -> Bool {
  before.contents(block) is some(was)
    and @contents(moved) is some(now)
    and (every at in 0..min(was.size, now.size) { now[at] == was[at] })
    and every other: Block {
      other == block or other == moved or identical(@contents(other), before.contents(other))
    }
}

// The label's live blocks that aren't permanent.
pub spec fn LeakHeap.population(self, label: Label) -> Int {
  totals.total(@roster, label, :watched, :blocks)
}

// The smallest that the label's population has been since the quiet moment of its last census.
pub spec fn LeakHeap.fewest(self, label: Label) -> Int {
  require label < @labels

  ledger.fields_of(@rows(), label).fewest()
}

// How many of that census's overdue blocks have been made permanent.
pub spec fn LeakHeap.declared(self, label: Label) -> Int {
  require label < @labels

  ledger.fields_of(@rows(), label).turnover.latest.declared
}

// What's left of that census, to bear out a warning.
internal spec fn LeakHeap.remainder(self, label: Label) -> Remainder {
  require label < @labels

  Remainder { blocks: @fewest(label), overdue: @latest(label).overdue - @declared(label) }
}

// Whether each label's fewest blocks have followed its population since the earlier heap, and it
// has declared at most this many.
spec fn LeakHeap.follows_turnover(self, earlier: LeakHeap, declared: Int) -> Bool {
  every label in 0..@labels {
    books.follows_turnover(earlier.rows(), @rows(), u8(label), declared)
  }
}

// The label's true counts at the last quiet moment, whether or not they've been inspected yet.
internal spec fn LeakHeap.quiet_counts(self, label: Label) -> inspection.Counts {
  @inspection.quiet.counts(label)
}

// The true size of its largest block then, leaving out permanent ones.
pub spec fn LeakHeap.quiet_largest(self, label: Label) -> Int {
  totals.largest_from(@inspection.quiet.blocks, label, 0)
}

// What `census` returns.
pub spec fn LeakHeap.latest(self, label: Label) -> Census {
  require label < @labels

  ledger.fields_of(@rows(), label).latest
}

internal spec fn LeakHeap.history(self, label: Label) -> History {
  require label < @labels

  ledger.fields_of(@rows(), label).history
}

pub spec fn LeakHeap.rises(self) -> Rises { @inspection.rises }

// The growth that makes the label a suspect, or none if it isn't one.
internal spec fn LeakHeap.growth(self, label: Label) -> Growth? {
  require label < @labels

  @history(label).growth(@latest(label), @rises())
}

pub spec fn LeakHeap.is_suspect(self, label: Label) -> Bool {
  require label < @labels

  @history(label).is_suspect(@latest(label), @rises())
}

// How large the label's blocks were at the last quiet moment that was inspected.
pub spec fn LeakHeap.bulk(self, label: Label) -> Bulk {
  require label < @labels

  ledger.fields_of(@rows(), label).series.latest
}

pub spec fn LeakHeap.is_swelling(self, label: Label) -> Bool {
  require label < @labels

  ledger.fields_of(@rows(), label).series.peaks > @rises()
}

// Whether one of the label's blocks has been made permanent since that quiet moment.
pub spec fn LeakHeap.withholds_notice(self, label: Label) -> Bool {
  require label < @labels

  @bulk(label).session <= ledger.fields_of(@rows(), label).withheld_through
}

// The label's usual lifetime, and how many frees that's learned from.
spec fn LeakHeap.habits(self, label: Label) -> ledger.Habits {
  require label < @labels

  ledger.fields_of(@rows(), label).habits
}

// Whether this is an overdue block of a suspect.
spec fn LeakHeap.holds_against(self, entry: Entry) -> Bool {
  entry.label < @labels
    and @is_suspect(entry.label)
    and entry.is_overdue(@session, @habits(entry.label).usual_lifetime)
}

// Whether no label has had a census.
pub spec fn LeakHeap.is_new(self) -> Bool {
  every label in 0..@labels {
    @history(u8(label)) == History {} and @latest(u8(label)) == Census {}
  }
}

// Whether this is what any one call could have made of the earlier heap's histories.
pub spec fn LeakHeap.follows(self, earlier: LeakHeap) -> Bool {
  @inspection.follows(earlier.inspection, earlier.rows(), @rows())
}

// Whether that call finished a census of this label.
pub spec fn LeakHeap.has_judged(self, earlier: LeakHeap, label: Label) -> Bool {
  @inspection.has_judged(earlier.inspection, label)
}

// Whether these could be one heap's states after each of a series of calls.
pub spec fn is_life(life: [LeakHeap]) -> Bool {
  life.size > 0 and every i in 1..life.size { life[i].follows(life[i - 1]) }
}

// How many censuses of this label had been finished by this point in a life.
pub spec fn censuses_by(life: [LeakHeap], label: Label, at: Int) -> Int {
  claim result >= 0

  if at <= 0 or at >= life.size { return 0 }
  censuses_by(life, label, at - 1) + Int(life[at].has_judged(life[at - 1], label))
}

// Whether the label had more blocks, and more overdue ones, at the last quiet moment than in the
// earlier heap's census.
pub spec fn LeakHeap.has_grown(self, earlier: LeakHeap, label: Label) -> Bool {
  label < earlier.labels
    and @quiet_counts(label).blocks > earlier.latest(label).blocks
    and @quiet_counts(label).overdue > earlier.latest(label).overdue
}
