// A heap that learns how long each kind of block usually lives, and points out slow leaks, for
// devices that never restart. README.md has an example, and says how a leak is recognized.

pub module

part forecast, meaning, proofs/heap, proofs/lives

import ./core/arena { Arena, Offset, header_facts, page_size }
import ./core/books
import ./core/census
import ./core/chart
import ./core/header { BlockSize, Header, header_size }
import ./core/headroom { Batch, Headroom, Period }
import ./core/history { Growth, History, Remainder }
import ./core/inspection { Inspection, Snapshot, counts_in }
import ./core/ledger
import ./core/lifetimes
import ./core/parting { Parting }
import ./core/roster { Entry, Roster }
import ./core/swelling
import ./core/totals
import ./core/trend
import ./core/words { word }

// Says what kind of block it is. A heap's labels are numbered from 0.
pub type Label = u8

// These limits come from the bits in a block's header.
pub type LabelCount = Int where 1 <= it <= 256
pub type RegionSize = Int where 0 <= it < header.size_limit

// A number of sessions that a label's blocks may be allowed to live.
pub type Lifetime = Int where 0 <= it < header.max_age / 2

pub type Usage = ledger.Usage
pub type Census = census.Census
pub type Bulk = swelling.Bulk
pub type Rises = trend.Rises

// Refers to a block of the heap that it came from. Once the block is freed, moved or handed over,
// its handle is refused, unless a block of the same label and session has taken the same address.
pub type Block { header_at: u32, stamp: u32 }

Block is Equal

// The offset of the block's first byte in the region's arena, which is a multiple of 8.
pub fn Block.address(self) -> Int { Int(@header_at) + header_size }

// The handle as a number, so that one block can hold a link to another. No block's number is 0.
pub fn Block.bits(self) -> u64 { (u64(@stamp) << 32) | u64(@header_at) }

pub fn Block.from_bits(bits: u64) -> Block {
  claim result.bits() == bits

  Block { header_at: u32.wrap(bits), stamp: u32(bits >> 32) }
}

pub data RegionTooSmall { size: Int, labels: Int }
pub data OutOfMemory { size: Int, free_bytes: Int }
pub data NotLive { block: Block }

RegionTooSmall is Shown {
  fn text(self) -> Text {
    "{@size} bytes can't hold the records of {@labels} labels and a block"
  }
}

OutOfMemory is Shown {
  fn text(self) -> Text {
    "no gap can hold {@size} bytes, with {@free_bytes} free in all"
  }
}

NotLive is Shown {
  fn text(self) -> Text {
    "the handle for address {@block.address()} isn't a live block's"
  }
}

// A label that seems to be leaking, and the counts that say so.
pub data Warning {
  label: Label,

  // The counts when it began to rise, at the high that its recent speed is measured from, and at
  // the last quiet moment.
  first: Census,
  recent: Census,
  latest: Census,

  // How many quiet moments since the first have set a new high, and how many since the last of
  // those haven't. If it was found by its floors, only one in each stretch can count as a rise.
  rises: Int,
  level_for: Int,

  // The bytes of old blocks that the label has freed, handed over, made permanent or shrunk away
  // since those two censuses. The leak is no slower for that, so its speed adds them back.
  parted_since_first: Size = 0,
  parted_since_recent: Size = 0,
}

// How fast the label's overdue blocks are taking up the heap: lately, or since it began to rise if
// that's faster. A lull shouldn't make the forecast hopeful.
pub fn Warning.bytes_per_session(self) -> F64 {
  max(speed(@first, @latest, @parted_since_first), speed(@recent, @latest, @parted_since_recent))
}

fn speed(earlier: Census, later: Census, added_back: Size) -> F64 {
  require earlier.session < later.session

  gained = later.overdue_footprint + added_back - earlier.overdue_footprint
  F64(max(gained, 0)) / F64(later.session - earlier.session)
}

Warning is Shown {
  fn text(self) -> Text {
    "label {@label} rose at {@rises} quiet moments between sessions {@first.session} and "
      + "{@latest.session}: live blocks {@first.blocks} -> {@latest.blocks}, "
      + "overdue {@first.overdue} -> {@latest.overdue} ({@latest.overdue_footprint} bytes), "
      + "usual lifetime {@latest.usual_lifetime} from {@latest.lifetimes_seen} frees"
  }
}

// A label whose largest block keeps growing, and the sizes that say so.
pub data Notice {
  label: Label,

  // Its blocks when the series began, at the peak that its recent speed is measured from, and at
  // the last quiet moment that was inspected.
  first: Bulk,
  recent: Bulk,
  latest: Bulk,

  // How many quiet moments since the first have set a new peak.
  rises: Int,
}

// How fast the label's bytes or its largest block are growing, lately or since the series began,
// whichever is fastest.
pub fn Notice.bytes_per_session(self) -> F64 {
  max(@speed_of(each => each.footprint), @largest_per_session())
}

fn Notice.largest_per_session(self) -> F64 { @speed_of(each => each.largest) }

fn Notice.speed_of(self, bytes: fn(Bulk) -> u32) -> F64 {
  var fastest = 0.0
  for earlier in [@first, @recent] {
    gained = Int(bytes(@latest)) - bytes(earlier)
    fastest = max(fastest, F64(gained) / F64(@latest.session - earlier.session))
  }

  fastest
}

Notice is Shown {
  fn text(self) -> Text {
    "label {@label} swelled at {@rises} quiet moments between sessions {@first.session} and "
      + "{@latest.session}: largest block {@first.largest} -> {@latest.largest} bytes, "
      + "live blocks {@first.blocks} -> {@latest.blocks} "
      + "({@first.footprint} -> {@latest.footprint} bytes)"
  }
}

pub unique type LeakHeap {
  // The ledger, and then the arena's memory. Each of those modules is given only its own part.
  region: List<u8>,
  arena: Arena,
  inspection: Inspection,
  headroom: Headroom,
  pub readonly labels: LabelCount,

  // The number of the current session, which is also how many have ended.
  pub readonly session: Size = 0,

  // Every live block, for the claims below to compare the headers and counts with.
  roster: ProofOnly<Roster> = proof_only(roster.nobody()),
}
  claim @labels * ledger.row_size <= @region.size

  // Blocks and gaps never overlap, and each header tells the truth.
  claim @arena.is_sound(@region[@labels * ledger.row_size..]) and @inspection.pages == @arena.pages
  claim @roster.is_of(
    @arena.chart().blocks,
    @region[@labels * ledger.row_size..],
    @session,
    @arena.pages,
  )

  // The counts are exact, and so is each census.
  claim @inspection.labels == @labels
    and books.are_right(@region[..@labels * ledger.row_size], @inspection, @roster)
  claim @inspection.is_timely(@session)

  claim every pub method except [end_session, bytes] { @session == old @session }

  // Only a quiet moment changes which moment the census is of.
  claim every pub method except [quiet_moment, bytes] {
    identical(@inspection.quiet, old @inspection.quiet)
  }

  // A label's history and series move on by one census as that's finished, and at no other time.
  claim every pub method except [bytes] { @follows(old self) }

  // Only these calls add, remove or change an entry.
  claim every pub method except [allocate, resize, free, hand_over, make_permanent, bytes] {
    identical(@roster, old @roster)
  }

  // The heap never writes inside a block.
  claim every pub method except [allocate, resize, free, hand_over, bytes] {
    @keeps_contents(old self, except: none)
  }

// Makes a heap in a region of this many bytes, which is the only memory that it ever asks for. A
// label is a suspect, or is swelling, once it has risen at `rises` quiet moments: fewer warn
// sooner, and wrongly more often.
pub fn LeakHeap.new(size: RegionSize, labels: LabelCount, rises: Rises = 8) -> LeakHeap
    fails RegionTooSmall {
  claim if succeeds {
    identical(result.roster, roster.nobody()) and result.session == 0
  }

  claim if succeeds {
    result.is_new() and result.labels == labels and result.rises() == rises
  }

  ledger_size = labels * ledger.row_size
  if size < ledger_size { fail RegionTooSmall { size, labels } }
  marks_size = inspection.marks_size((size - ledger_size).ceil_div(page_size))
  var region = List.filled(size - marks_size, u8(0))
  empty = Arena.new(edit region[ledger_size..]) else fail RegionTooSmall { size, labels }
  proof ledger.beginning(region[..ledger_size], labels)
  prove every label in 0..labels {
    ledger.fields_of(region[..ledger_size], label).history == History {}
      and ledger.fields_of(region[..ledger_size], label).latest == Census {}
  } by {
    ledger.unused_row(region[..ledger_size], label)
  }

  idle = Inspection.new(empty.pages, labels, rises)
  proof inspection.beginning(idle, region[..ledger_size])
  LeakHeap {
    region,
    arena: empty,
    inspection: idle,
    headroom: Headroom.new(empty.capacity),
    labels,
  }
}

// Returns a block of this many bytes. They aren't cleared.
pub fn LeakHeap.allocate(edit self, label: Label, size: Size) -> Block fails OutOfMemory {
  require label < @labels

  claim never allocates
  claim @follows_turnover(old self, declared: 0)
  claim @counts_moved(
    old self,
    label,
    blocks: Int(succeeds),
    bytes: if succeeds { size } else { 0 },
  )
  claim if succeeds {
    not (old self).is_live(result)
      and @contents(result)?.size == size
      and @keeps_contents(old self, except: result)
  } else {
    @keeps_contents(old self, except: none)
  }

  claim if succeeds {
    identical(@roster, (old @roster).with_entry(result.header_at, Entry {
      label,
      size,
      born: @session,
    }))
  } else {
    identical(self, old self)
  }

  block = Header.new(:watched, BlockSize.of(size) else fail @out_of_memory(size), label, @session)
  arena_at = @arena_at()
  at = @arena.find_room(@region[arena_at..], block.span()) else fail @out_of_memory(size)
  @count_page_of(at)
  spec counted = self
  @arena.place(edit @region[arena_at..], at, block)
  books.count_new(edit @region[..arena_at], @inspection, at, block, @session, @roster)
  @headroom.after_allocation(block, @arena.free_bytes)
  handle = Block { header_at: u32(at), stamp: block.stamp() }
  spec entry = Entry { label, size, born: @session }
  proof chart.block_facts(@arena.chart(), @region[arena_at..], at)
  proof roster.being_born(entry, block, @region[arena_at..], at, @arena.pages)
  @roster = proof_only(@roster.with_entry(at, entry))
  proof roster_follows(counted, @arena, @region[arena_at..], @roster, at, at)
  proof contents_are_kept(old self, self, handle)

  // Without this step, showing that no history has moved takes a long search.
  prove ledger.keeps_verdicts((old self).rows(), @rows())
  handle
}

// Gives a block a new size, and returns the handle to use from now on. That's the same one if the
// block fits in its own space and any gap just after. It keeps its label, its age, its permanence
// and the bytes that still fit. New bytes aren't cleared.
pub fn LeakHeap.resize(edit self, block: Block, size: Size) -> Block fails NotLive | OutOfMemory {
  claim never allocates
  claim if (old self).is_live(block) { succeeds or fails OutOfMemory } else { fails NotLive }
  claim if fails { identical(self, old self) }
  claim (succeeds and result == block) == (old self).fits_in_place(block, size)
  claim if succeeds {
    (old self).entry(block) is some(entry)
      and @counts_moved(old self, entry.label, blocks: 0, bytes: size - entry.size)
      and identical(
        @roster,
        (old @roster)
          .with_entry(block.header_at, none)
          .with_entry(result.header_at, Entry { ..entry, size }),
      )
  }

  claim if succeeds {
    @contents(result)?.size == size
      and @carries_contents(old self, block, result)
      and (result == block or (not (old self).is_live(result) and not @is_live(block)))
  }

  // No lifetime is learned, and a warning has as much to bear it out as before.
  claim every label in 0..@labels {
    @habits(u8(label)) == (old self).habits(u8(label))
      and @fewest(u8(label)) == (old self).fewest(u8(label))
      and @declared(u8(label)) == (old self).declared(u8(label))
  }

  found = @header_of(block) else fail NotLive { block }
  resized = found.resized(BlockSize.of(size) else fail @out_of_memory(size), @session)
  arena_at = @arena_at()
  at = Int(block.header_at)
  to = @arena.find_room_to_resize(@region[arena_at..], at, resized.span())
    else fail @out_of_memory(size)
  @count_page_of(at)
  @count_page_of(to)
  prove ledger.only_tallies_differ((old self).rows(), @rows())
  books.count_resized(
    edit @region[..arena_at],
    @inspection,
    at,
    to,
    found,
    resized.size(),
    @session,
    @roster,
  )
  @arena.resize(edit @region[arena_at..], at, to, resized)
  @headroom.after_resize(found, resized, distance: to - at, @arena.free_bytes)
  spec entry = Entry { ..@roster.at(at) else never, size }
  @roster = proof_only(@roster.with_entry(at, none).with_entry(to, entry))
  moved = Block { header_at: u32(to), stamp: block.stamp }
  proof {
    roster.being_resized(
      (old @roster).at(at) else never,
      found,
      size,
      @region[arena_at..],
      to,
      @session,
      @arena.pages,
    )
    roster_follows(old self, @arena, @region[arena_at..], @roster, at, to)
    contents_are_carried(old self, self, block, moved)
    prove ledger.keeps_verdicts((old self).rows(), @rows())
    prove books.keeps_evidence((old self).rows(), @rows())
  }

  moved
}

// Freeing a block teaches its label that lifetime, unless the block is permanent, or is overdue
// while the label is a suspect.
pub fn LeakHeap.free(edit self, block: Block) fails NotLive {
  claim never allocates
  claim @follows_turnover(old self, declared: 0)
  claim fails == ((old self).header_of(block) is none)
  claim if (old self).header_of(block) is some(gone) {
    @counts_moved(old self, gone.label(), blocks: -1, bytes: -gone.size())
  } else {
    @region == old @region
  }

  claim fails == ((old self).entry(block) is none)
  claim not @is_live(block) and @keeps_contents(old self, except: block)
  claim if succeeds {
    identical(@roster, (old @roster).with_entry(block.header_at, none))
  } else {
    identical(self, old self)
  }

  claim if (old self).entry(block) is some(entry) and entry.label < @labels {
    if entry.is_permanent or (old self).holds_against(entry) {
      @habits(entry.label) == (old self).habits(entry.label)
    }
  }

  found = @header_of(block) else fail NotLive { block }
  arena_at = @arena_at()
  at = Int(block.header_at)
  books.count_freed(edit @region[..arena_at], @inspection, at, found, @session, @roster)
  proof inspection.exact_facts(@inspection, (old self).rows(), @roster, found.label())
  @arena.free(edit @region[arena_at..], at)
  @headroom.after_free(found)
  @roster = proof_only(@roster.with_entry(at, none))
  proof roster_follows(old self, @arena, @region[arena_at..], @roster, at, at)
  proof contents_are_kept(old self, self, block)
}

// Hands a block over to another label, and returns the handle to use from now on. It counts as
// freed for its old label, and as just allocated for its new one. It keeps its address, size, bytes
// and permanence. Handing a block to the label that it already has changes nothing.
pub fn LeakHeap.hand_over(edit self, block: Block, label: Label) -> Block fails NotLive {
  require label < @labels

  claim never allocates
  claim succeeds == (old self).is_live(block)
  claim if (old self).entry(block) is some(entry) and entry.label != label {
    succeeds
      and not (old self).is_live(result)
      and not @is_live(block)
      and @entry(result) == Entry { ..entry, label, born: @session }
      and every at: Int {
        at == block.header_at or @roster.at(at) == (old @roster).at(at)
      }
  } else {
    identical(self, old self) and (fails or result == block)
  }

  // Nothing moves, no block's bytes change, and no memory is needed, even for a moment.
  claim identical(@arena, old @arena) and identical(@headroom, old @headroom)
  claim if succeeds {
    result.address() == block.address()
      and @contents(result)?.size == (old self).contents(block)?.size
      and @carries_contents(old self, block, result)
  }

  // Only the old label can learn a lifetime, and not from a block that freeing wouldn't teach it.
  claim @follows_turnover(old self, declared: 0)
  claim if (old self).entry(block) is some(entry) {
    every each in 0..@labels {
      if each != entry.label or entry.is_permanent or (old self).holds_against(entry) {
        @habits(u8(each)) == (old self).habits(u8(each))
      }
    }
  }

  found = @header_of(block) else fail NotLive { block }
  if found.label() == label { return block }
  handed = found.handed_over(label, @session)
  arena_at = @arena_at()
  at = Int(block.header_at)
  @count_page_of(at)
  books.count_freed(edit @region[..arena_at], @inspection, at, found, @session, @roster)
  spec others = @roster.with_entry(at, none)
  books.count_new(edit @region[..arena_at], @inspection, at, handed, @session, proof_only(others))
  @arena.restamp(edit @region[arena_at..], at, handed)
  spec entry = Entry { ..@roster.at(at) else never, label, born: @session }
  @roster = proof_only(others.with_entry(at, entry))
  handle = Block { ..block, stamp: handed.stamp() }
  proof {
    roster.being_born(entry, handed, @region[arena_at..], at, @arena.pages)
    roster_follows(old self, @arena, @region[arena_at..], @roster, at, at)
    contents_are_carried(old self, self, block, handle)
    contents_are_inside(old self, block)
    prove ledger.keeps_verdicts((old self).rows(), @rows())
  }

  handle
}

// Declares that a block is meant to stay. It's still in its label's usage, but is never overdue. It
// may still be freed, which teaches the heap nothing about lifetimes. Its label's notice is
// withheld until a later quiet moment has been inspected.
pub fn LeakHeap.make_permanent(edit self, block: Block) fails NotLive {
  claim never allocates
  claim @counts_kept(old self) and @follows_turnover(old self, declared: 1)
  claim if (old self).entry(block) is some(entry) {
    succeeds and @entry(block) == Entry { ..entry, is_permanent: true } and every at: Int {
      at == block.header_at or @roster.at(at) == (old @roster).at(at)
    }
  } else {
    fails and identical(self, old self)
  }

  claim if (old self).entry(block) is some(entry) and not entry.is_permanent {
    entry.label < @labels and @withholds_notice(entry.label)
  }

  found = @header_of(block) else fail NotLive { block }
  if found.status() is :permanent { return }
  arena_at = @arena_at()
  at = Int(block.header_at)
  books.count_permanent(edit @region[..arena_at], @inspection, at, found, @session, @roster)
  proof inspection.series_facts(@inspection, (old self).rows(), @roster, found.label())
  @arena.set_status(edit @region[arena_at..], at, :permanent)
  @headroom.after_making_permanent(found)
  spec entry = Entry { ..@roster.at(at) else never, is_permanent: true }
  @roster = proof_only(@roster.with_entry(at, entry))
  proof roster_follows(old self, @arena, @region[arena_at..], @roster, at, at)
  proof contents_are_kept(old self, self, none)
}

// The block's bytes, to read or to change in place, or none if it isn't live.
pub fn LeakHeap.bytes(self, block: Block) -> edit [u8]? {
  size = try @size_of(block)
  start = @arena_at() + block.address()
  @region[start..start + size]
}

pub fn LeakHeap.usage(self, label: Label) -> Usage {
  require label < @labels

  claim ledger.is_usage_of(result, @roster, label)

  ledger.usage(ledger.row(@region[..@arena_at()], label))
}

// Ends one unit of the device's work, such as a charge, and begins the next. Lifetimes are counted
// in these.
pub fn LeakHeap.end_session(edit self) {
  claim never allocates
  claim @counts_kept(old self) and @session == old @session + 1

  arena_at = @arena_at()
  @session += 1
  @headroom.at_session_end(@session, @arena.free_bytes)

  // One page at a time, this covers the largest region every 2^20 sessions. That's long before an
  // old stamp comes round, even in a program that never inspects its heap.
  @arena.mark_ancient(edit @region[arena_at..], @session % @arena.pages, @session)
  proof roster_ages(old self, @region[arena_at..])

  // In the same way, no inspection lasts so long that ages at its quiet moment can't be worked out.
  @inspection.advance(1, edit @region[..arena_at], @arena, @region[arena_at..], @session, @roster)
  proof contents_are_kept(old self, self, none)
}

// Says that the device is idle, so that what's still live is what it keeps, and begins an
// inspection of this moment. Returns false, and does nothing, if the last inspection is still under
// way or no session has ended since it began.
pub fn LeakHeap.quiet_moment(edit self) -> Bool {
  claim never allocates
  claim @region == old @region and identical(@arena, old @arena)
  claim result == ((old self).steps_left() == 0 and @session != old @inspection.quiet_session)
  claim if result {
    identical(@inspection.quiet, @snapshot()) and @steps_left() == @arena.pages + @labels
  } else {
    identical(self, old self)
  }

  if not @inspection.start(@session, proof_only(@snapshot())) { return false }
  @headroom.at_quiet_moment(@session, @free_bytes())
  true
}

// Takes up to this many steps of the inspection, and returns whether it's finished. A step reads
// the headers in 512 bytes of the region, or sums up one label. The heap may be used between calls.
pub fn LeakHeap.inspect(edit self, steps: Size) -> Bool {
  claim never allocates
  claim @counts_kept(old self)
  claim @steps_left() == max((old self).steps_left() - steps, 0) and result == (@steps_left() == 0)
  claim Inspection.count_block.calls.size <= 64 * steps
  claim @inspection.carries_turnover(old @inspection, (old self).rows(), @rows())

  // Every block, gap and free list is just as it was.
  claim @region[@arena_at()..] == (old @region)[@arena_at()..] and identical(@arena, old @arena)

  at = @arena_at()
  @inspection.advance(steps, edit @region[..at], @arena, @region[at..], @session, @roster)
  proof contents_are_untouched(old self, self)
  @steps_left() == 0
}

pub fn LeakHeap.steps_left(self) -> Size { @inspection.steps_left }

// The label's counts at the last quiet moment that was inspected.
pub fn LeakHeap.census(self, label: Label) -> Census {
  require label < @labels

  claim result == @latest(label)
  claim if @inspection.has_published(label) { counts_in(result) == @inspection.quiet.counts(label) }

  ledger.latest(ledger.row(@region[..@arena_at()], label))
}

// Returns a warning if the label is a suspect.
// It's withheld until the next census once the label has given up what it gained.
pub fn LeakHeap.warning(self, label: Label) -> Warning? {
  require label < @labels

  claim never allocates
  claim if @usage(label).blocks == @usage(label).permanent_blocks { result is none }
  claim if result is some(found) {
    found.label == label
      and found.latest == @census(label)
      and found.rises >= @inspection.rises
      and found.latest.blocks > found.first.blocks
      and found.latest.overdue > found.first.overdue
  }

  // It only warns of a suspect that hasn't given up what it gained, and of every one that hasn't.
  claim if result is some(found) {
    @is_suspect(label) and @remainder(label).is_above(found.first)
  }

  claim if @growth(label) is some(growth) and @remainder(label).is_above(growth.first.counts) {
    result is not none
  }

  claim if @history(label).growth_in(@remainder(label), @latest(label), @rises()) is some(growth) {
    result is some(found)
      and found.first == growth.first.counts
      and found.recent == growth.recent.counts
      and found.rises == growth.rises
      and found.level_for == growth.level_for
      and found.parted_since_first == growth.first.added_back
      and found.parted_since_recent == growth.recent.added_back
  } else {
    result is none
  }

  prove ledger.is_usage_of(ledger.fields_of(@rows(), label).usage, @roster, label)
  row = ledger.row(@region[..@arena_at()], label)
  if not ledger.is_suspect(row) { return none }

  // What it gained may have been freed or made permanent since the quiet moment.
  latest = ledger.latest(row)
  since = ledger.turnover(row).latest
  left = Remainder {
    blocks: ledger.watched_blocks(row) - since.regained,
    overdue: Int(latest.overdue) - since.declared,
  }

  growth = try ledger.history(row).growth_in(left, latest, @inspection.rises)
  Warning {
    label,
    first: growth.first.counts,
    recent: growth.recent.counts,
    latest,
    rises: growth.rises,
    level_for: growth.level_for,
    parted_since_first: growth.first.added_back,
    parted_since_recent: growth.recent.added_back,
  }
}

// Calls visit with each suspect's warning, in order of label.
pub fn LeakHeap.each_warning<E>(self, visit: fn(Warning) fails E) fails E {
  for label in 0..@labels {
    if @warning(u8(label)) is some(found) { visit(found) }
  }
}

// Returns a notice if the label is swelling. Once one of its blocks is made permanent, that's
// withheld until a later quiet moment has been inspected.
pub fn LeakHeap.notice(self, label: Label) -> Notice? {
  require label < @labels

  claim never allocates
  claim (result is not none) == (@is_swelling(label) and not @withholds_notice(label))
  claim if result is some(found) {
    found.label == label
      and found.latest == @bulk(label)
      and found.rises >= @rises()
      and found.latest.largest > found.first.largest
  }

  // The sizes are those of the quiet moment, whatever was called between the inspection's steps.
  claim if result is some(found) and @inspection.has_published(label) {
    @inspection.quiet.has_bulk(label, found.latest)
  }

  proof inspection.series_facts(@inspection, @rows(), @roster, label)
  row = ledger.row(@region[..@arena_at()], label)
  if not ledger.is_swelling(row, @inspection.rises) { return none }
  series = ledger.series(row)
  if series.latest.session <= ledger.withheld_through(row) { return none }
  Notice {
    label,
    first: series.first,
    recent: series.recent,
    latest: series.latest,
    rises: series.peaks - 1,
  }
}

// Calls visit with each notice, in order of label.
pub fn LeakHeap.each_notice<E>(self, visit: fn(Notice) fails E) fails E {
  for label in 0..@labels {
    if @notice(u8(label)) is some(found) { visit(found) }
  }
}

// Calls visit with each of the label's blocks that's overdue now, and its age, in order of address.
// It takes up to this many steps of 512 bytes, and returns the `start` to go on from, or none once
// it has covered the region.
pub fn LeakHeap.each_overdue<E>(
  self,
  label: Label,
  start: Size,
  steps: Size,
  visit: fn(Block, Size) fails E,
) -> Size? fails E {
  require label < @labels

  // It only reports live blocks of this label that are overdue, which no permanent one is.
  claim before report(block, age, _) {
    @entry(block) is some(entry)
      and entry.label == label
      and not entry.is_permanent
      and age == entry.age(@session)
      and age > @usual_lifetime(label)
  }

  usual = @usual_lifetime(label)
  memory = @region[@arena_at()..]
  end = min(start + steps, @arena.pages)
  for page in start..end {
    for at in @arena.blocks_in(memory, page) {
      invariant every each: Int {
        if _rest.has(each) { @arena.span_at(each) != 0 }
      }

      found = Header.load(memory, at)
      proof header_facts(@arena, @roster, @memory(), @session, at, found)
      if found.label() == label and found.is_overdue(@session, usual) {
        report(Block { header_at: u32(at), stamp: found.stamp() }, found.age(@session), visit)
      }
    }
  }

  if end < @arena.pages { end } else { none }
}

// A claim can name this function's calls, but not those of visit itself.
inline fn report<E>(block: Block, age: Size, visit: fn(Block, Size) fails E) fails E {
  visit(block, age)
}

// How many sessions have ended since the block was allocated or handed over, up to 2^23. Returns
// none if the block is permanent, or isn't live.
pub fn LeakHeap.age(self, block: Block) -> Size? {
  claim if @entry(block) is some(entry) and not entry.is_permanent {
    result == entry.age(@session)
  } else {
    result is none
  }

  found = try @header_of(block)
  if found.status() is :permanent { none } else { found.age(@session) }
}

// How many sessions the label's blocks usually live. A block that's older is overdue.
pub fn LeakHeap.usual_lifetime(self, label: Label) -> Size {
  require label < @labels

  ledger.usual_lifetime(ledger.row(@region, label))
}

// Sets the least that the label's usual lifetime can be. Use it for a log or a cache that takes
// many sessions to fill, since until it frees something it looks just like a leak.
pub fn LeakHeap.allow_lifetime(edit self, label: Label, sessions: Lifetime) {
  require label < @labels

  claim @counts_kept(old self)

  books.allow_lifetime(edit @region[..@arena_at()], @inspection, label, sessions, @roster)
  proof contents_are_untouched(old self, self)
}

// The label's histogram: how many of its freed blocks lived for 0 sessions, 1, 2-3, 4-7 and so on.
// When one count would pass 65,535, they're all halved.
pub fn LeakHeap.lifetimes(self, label: Label) -> [u16; 24] {
  require label < @labels

  histogram = ledger.histogram(ledger.row(@region, label))
  var counts = [u16(0); lifetimes.buckets]
  for bucket, edit count in counts { count = lifetimes.count(histogram, bucket) }
  counts
}

// The bytes of the region that are left for blocks. Each block takes its size, rounded up to a
// multiple of 8, and 8 more.
pub fn LeakHeap.capacity(self) -> Size { @arena.capacity }

// How much of the capacity isn't in use. It may be in several gaps.
pub fn LeakHeap.free_bytes(self) -> Size { @arena.free_bytes }

fn LeakHeap.arena_at(self) -> Size { @labels * ledger.row_size }

// Has any inspection count this offset's page now, while its blocks are those of the quiet moment.
inline fn LeakHeap.count_page_of(edit self, at: Offset) {
  proved require at < @arena.pages * page_size

  claim identical(@arena, old @arena) and identical(@memory(), (old self).memory())
  claim identical(@roster, old @roster) and @session == old @session and @labels == old @labels
  claim @inspection.has_advanced(old @inspection, 0)
    and ledger.only_tallies_differ((old self).rows(), @rows())
  claim every page: Int {
    @inspection.is_counted(page) == (page == at / page_size or (old @inspection).is_counted(page))
  }

  if not @inspection.is_under_way() { return }
  arena_at = @arena_at()
  @inspection.count_page(
    at / page_size,
    edit @region[..arena_at],
    @arena,
    @region[arena_at..],
    @session,
    @roster,
  )
}

inline fn LeakHeap.header_of(self, block: Block) -> Header? {
  claim (result is not none) == @is_live(block)
  claim (result is not none) == (@entry(block) is not none)
  claim if result is some(found) {
    found.is_at(@memory(), block.header_at)
      and @entry(block) is some(entry)
      and entry.has_header(found, @session)
      and entry.is_at(@memory(), block.header_at, @session, @arena.pages)
  }

  memory = @region[@arena_at()..]
  if not @arena.has_block(memory, block.header_at) { return none }
  found = Header.load(memory, block.header_at)
  proof header_facts(@arena, @roster, @memory(), @session, block.header_at, found)
  if found.stamp() == block.stamp { found } else { none }
}

inline fn LeakHeap.size_of(self, block: Block) -> BlockSize? {
  // `bytes` lends that many, and whatever a caller stores there, the heap stays sound.
  claim if result is some(size) {
    every after: List<u8> {
      if words.differ_only_in(@memory(), after, block.address(), block.address() + size) {
        @arena.chart().is_of(after)
          and @roster.is_of(@arena.chart().blocks, after, @session, @arena.pages)
      }
    }
  }

  size = (try @header_of(block)).size()
  prove every after: List<u8> {
    if words.differ_only_in(@memory(), after, block.address(), block.address() + size) {
      @arena.chart().is_of(after)
        and @roster.is_of(@arena.chart().blocks, after, @session, @arena.pages)
    }
  } by {
    chart.overwriting(@arena.chart(), @memory(), after, block.header_at)
    roster_stays(self, after)
  }

  size
}

fn LeakHeap.out_of_memory(self, size: Size) -> OutOfMemory {
  OutOfMemory { size, free_bytes: @free_bytes() }
}
