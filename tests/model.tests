// Runs random calls on a heap and on a plain list of blocks, and compares all that can be seen.
// The model takes each census all at once, at the quiet moment.

import random
import slowleak { Block, Bulk, Census, LeakHeap, NotLive, Notice, OutOfMemory, Usage, Warning }
import ../core/history { Growth, History, Remainder }
import ../core/ledger

const labels = 3

data Live { block: Block, label: u8, size: Int, born: Int, fill: u8, is_permanent: Bool = false }

data Model {
  session: Int = 0,
  live: List<Live> = [],

  // The label and lifetime of each freed block that was learned from.
  freed: List<(u8, Int)> = [],
  allowed: List<Int> = [0, 0, 0],

  // Each label's last finished census. Only the verdict on those comes from the real code.
  rises: Int,
  latest: List<Census> = List.filled(labels, Census {}),
  histories: List<History> = List.filled(labels, History {}),

  // What has become of each label since each quiet moment, by label and session.
  since: Map<(u8, Int), Since> = Map(),

  // Each label's sizes at every quiet moment, and how many there had been when it last made a block
  // permanent.
  bulks: List<List<Bulk>> = [[], [], []],
  declared_after: List<Int> = [0, 0, 0],
}

// The fewest blocks that a label has had since a quiet moment, and which of that moment's overdue
// blocks haven't been made permanent. A block that was freed stays in, with no handle.
data Since { fewest: Int, overdue: List<Block?> }

fn Model.population(self, label: u8) -> Int {
  @live.count(each => each.label == label and not each.is_permanent)
}

fn Model.note_departure(edit self, gone: Live, is_declared: Bool) {
  population = @population(gone.label)
  for (label, _), edit since in @since {
    if label != gone.label { continue }
    since.fewest = min(since.fewest, population)
    at = since.overdue.find(gone.block) else continue
    if is_declared { since.overdue.remove(at) } else { since.overdue[at] = none }
  }
}

fn Model.is_warned_of(self, label: u8) -> Bool {
  if @growth(label) is none { return false }
  since = @since.get((label, @latest[label].session)) else panic("a census had a quiet moment")
  left = Remainder { blocks: since.fewest, overdue: since.overdue.size }
  @histories[label].growth_in(left, @latest[label], @rises) is not none
}

fn Model.judge(edit self, label: u8, counts: Census) {
  if counts == @latest[label] { return }
  @latest[label] = counts
  @histories[label].observe(counts, @rises)
}

fn Model.growth(self, label: u8) -> Growth? { @histories[label].growth(@latest[label], @rises) }

fn Model.free(edit self, at: Int) -> Live {
  gone = @live.remove(at)
  lifetime = @session - gone.born
  is_held_against = @growth(gone.label) is not none and lifetime > @usual_lifetime(gone.label)
  if not gone.is_permanent and not is_held_against { @freed.push((gone.label, lifetime)) }
  @note_departure(gone, is_declared: false)
  gone
}

fn Model.resize(edit self, at: Int, block: Block, size: Int) {
  for _, edit since in @since {
    if since.overdue.find(@live[at].block) is some(place) { since.overdue[place] = block }
  }

  @live[at] = Live { ..@live[at], block, size }
}

// The block is freed, and one just like it is allocated under the other label.
fn Model.hand_over(edit self, at: Int, block: Block, label: u8) {
  gone = @free(at)
  @live.push(Live { ..gone, block, label, born: @session })
}

fn Model.usage(self, label: u8) -> Usage {
  own = @live.filter(each => each.label == label)
  permanent = own.filter(each => each.is_permanent)
  Usage {
    blocks: own.size,
    bytes: own.sum(each => each.size),
    permanent_blocks: permanent.size,
    permanent_bytes: permanent.sum(each => each.size),
  }
}

fn Model.lifetimes(self, label: u8) -> List<Int> {
  @freed.filter(((each, _)) => each == label).map(((_, lifetime)) => lifetime)
}

// The first of 0, 1, 3, 7 and so on that 99% of the lifetimes are within.
fn Model.usual_lifetime(self, label: u8) -> Int {
  seen = @lifetimes(label)
  var limit = 0
  while seen.count(lifetime => lifetime > limit) * 100 > seen.size { limit = limit * 2 + 1 }
  max(limit, @allowed[label])
}

fn Model.overdue(self, label: u8) -> List<Live> {
  limit = @usual_lifetime(label)
  @live.filter(
    each => each.label == label and not each.is_permanent and @session - each.born > limit
  )
}

fn Model.census(self, label: u8) -> Census {
  overdue = @overdue(label)
  Census {
    session: @session,
    blocks: u32(@population(label)),
    overdue: u32(overdue.size),
    overdue_footprint: u32(overdue.sum(each => 8 + each.size.round_up(8))),
    usual_lifetime: u32(@usual_lifetime(label)),
    lifetimes_seen: u32(@lifetimes(label).size),
  }
}

fn Model.bulk(self, label: u8) -> Bulk {
  sizes = @live.filter(each => each.label == label and not each.is_permanent).map(each => each.size)
  Bulk {
    session: @session,
    largest: u32(sizes.max() else 0),
    blocks: u32(sizes.size),
    footprint: u32(sizes.sum(size => 8 + size.round_up(8))),
  }
}

// The positions of the open series' peaks among these sizes.
fn open_series(sizes: [Int], rises: Int) -> List<Int> {
  var last_peak = 0, peaks = List<Int>()
  for at, size in sizes {
    if size - last_peak > last_peak / 32 {
      last_peak = size
      peaks.push(at)
    } else if peaks.last() is some(last) {
      var wait = 8
      for rise in 2..peaks.size { wait = max(wait, 4 * (peaks[rise] - peaks[rise - 1])) }
      has_shrunk = size < sizes[at - 1] and size <= sizes[peaks[0]]
      if has_shrunk or (peaks.size > rises and at - last == wait) { peaks.clear() }
    }
  }

  peaks
}

fn Model.notice(self, label: u8) -> Notice? {
  inspected = @bulks[label].filter(each => each.session <= @latest[label].session)
  peaks = open_series(inspected.map(each => Int(each.largest)), @rises).map(at => inspected[at])
  rises = peaks.size - 1
  if rises < @rises or inspected.size <= @declared_after[label] { return none }
  recent = peaks[if rises >= 8 { rises.round_down(4) - 4 } else { min(rises / 2, 2) }]
  Notice { label, first: peaks[0], recent, latest: try inspected.last(), rises }
}

// The largest stretch between the live blocks, if the first could begin at `start`.
fn Model.largest_gap(self, start: Int, capacity: Int) -> Int {
  var largest = 0, from = start
  for each in @live.sorted_by(each => each.block.address()) {
    largest = max(largest, each.block.address() - from)
    from = each.block.address() + 8 + each.size.round_up(8)
  }

  max(largest, start + capacity - from)
}

fn list_overdue(heap: LeakHeap, label: u8, steps: Size) -> List<(Block, Int)> {
  var found = List<(Block, Int)>(), start: Size = 0
  loop {
    start =
      heap.each_overdue(label, start, steps, (block, age) => found.push((block, age))) else break
  }

  found
}

test "a heap agrees with a plain list, whatever happens between an inspection's steps" (seed: u64) {
  var rng = random.new(seed)
  region_size = labels * ledger.row_size + 404 + rng.below(6000)
  var model = Model { rises: 1 + rng.below(2) }
  var heap = LeakHeap.new(region_size, labels, model.rises)
  var stale = List<Block>(), awaited = List<Census>(), taken = List<(u8, Census)>()
  var twin = LeakHeap.new(region_size, labels)
  start = twin.allocate(0, 0).address()

  for _ in 0..500 {
    label = u8(rng.below(labels))

    // Mostly a recent block, so that the others become overdue.
    reach = if rng.below(10) == 0 { model.live.size } else { min(model.live.size, 2) }
    picked = if reach == 0 { none } else { some(model.live.size - 1 - rng.below(reach)) }

    match rng.below(26) {
      0..=6 => {
        size = rng.below(200)
        fill = u8(rng.below(256))
        fits = model.largest_gap(start, heap.capacity()) >= max(8 + size, 16)
        block = heap.allocate(label, size) catch _ {
          expect not fits
          continue
        }

        if edit heap.bytes(block) is some(bytes) { bytes.fill(fill) }
        model.live.push(Live { block, label, size, born: model.session, fill })
      }
      7..=11 => {
        gone = model.free(picked else continue)
        expect (try heap.bytes(gone.block)) == List.filled(gone.size, gone.fill)
        heap.free(gone.block)
        stale.push(gone.block)
      }
      12 => {
        at = picked else continue
        heap.make_permanent(model.live[at].block)
        owner = model.live[at].label
        if not model.live[at].is_permanent { model.declared_after[owner] = model.bulks[owner].size }
        model.live[at].is_permanent = true
        model.note_departure(model.live[at], is_declared: true)
      }
      13 => {
        wild = Block.from_bits(u64(rng.below(9000)))
        block = if rng.below(2) == 0 { wild } else { rng.choice(stale) else wild }
        if model.live.any(each => each.block == block) { continue }
        expect heap.free(block) fails NotLive { .. }
        expect heap.resize(block, rng.below(10_000)) fails NotLive { .. }
        expect heap.make_permanent(block) fails NotLive { .. }
        expect heap.hand_over(block, label) fails NotLive { .. }
      }
      14 => {
        model.allowed[label] = rng.below(6)
        heap.allow_lifetime(label, model.allowed[label])
      }
      15..=16 => {
        heap.end_session()
        model.session += 1
      }
      17 => if heap.quiet_moment() {
        awaited = List.filled_by(labels, n => model.census(u8(n)))
        for n, counts in awaited {
          taken.push((u8(n), counts))
          model.bulks[n].push(model.bulk(u8(n)))
          overdue = model.overdue(u8(n)).map(each => some(each.block))
          model.since[(u8(n), counts.session)] = Since { fewest: counts.blocks, overdue }
        }
      }
      18 => {
        expected = model.overdue(label).map(each => (each.block, model.session - each.born))
        expect list_overdue(heap, label, 1 + rng.below(5))
          == expected.sorted_by(each => each.0.address())
      }
      19..=21 => {
        if model.live.is_empty() { continue }
        at = rng.below(model.live.size)
        size = rng.below([9, 200, 600][rng.below(3)])
        was = model.live.remove(at)
        fits = model.largest_gap(start, heap.capacity()) >= 8 + size
        model.live.insert(at, was)
        block = heap.resize(was.block, size) catch OutOfMemory(_) {
          expect not fits
          continue
        }

        expect (try heap.bytes(block)).starts_with(List.filled(min(size, was.size), was.fill))
        if edit heap.bytes(block) is some(bytes) { bytes.fill(was.fill) }
        model.resize(at, block, size)
        stale.push(was.block)
      }
      22..=23 => {
        if model.live.is_empty() { continue }
        at = if rng.below(3) == 0 { rng.below(model.live.size) } else { picked else continue }
        was = model.live[at]
        free_bytes = heap.free_bytes()
        block = heap.hand_over(was.block, label)
        expect block.address() == was.block.address() and heap.free_bytes() == free_bytes
        expect (block == was.block) == (label == was.label)
        if label != was.label { model.hand_over(at, block, label) }
        stale.push(was.block)
      }
      else => _ = heap.inspect(rng.below(6))
    }

    for each in [u8(0), 1, 2] { model.judge(each, heap.census(each)) }
    expect heap.usage(label) == model.usage(label)
    expect heap.usual_lifetime(label) == model.usual_lifetime(label)
    if heap.steps_left() == 0 {
      for n, counts in awaited { expect heap.census(u8(n)) == counts }
    }

    expect (heap.warning(label) is not none) == model.is_warned_of(label)
    var warnings = List<Warning>()
    heap.each_warning(found => warnings.push(found))
    expect warnings == [u8(0), 1, 2].filter_map(each => heap.warning(each))
    for found in warnings {
      expect [found.first, found.recent, found.latest].all(
        counts => taken.has((found.label, counts))
      )
      expect found.first.session <= found.recent.session < found.latest.session
    }

    var notices = List<Notice>()
    heap.each_notice(found => notices.push(found))
    expect notices == [u8(0), 1, 2].filter_map(each => model.notice(each))
    expect if notices.is_empty() {
      heap.forecast() is none or not warnings.is_empty()
    } else {
      heap.forecast() is not none
    }
  }

  for each in model.live {
    expect (try heap.bytes(each.block)) == List.filled(each.size, each.fill)
  }
}

// The test above has too few quiet moments for a series to grow long, or to run out of rises.
test "notices agree with the model over many quiet moments" (seed: u64) {
  var rng = random.new(seed), model = Model { rises: 1 + rng.below(9) }
  var heap = LeakHeap.new(16_384, labels, model.rises), odds = 1
  for _ in 0..2 {
    model.live.push(Live { block: heap.allocate(0, 0), label: 0, size: 0, born: 0, fill: 0 })
  }

  for _ in 0..120 {
    heap.end_session()
    model.session += 1
    expect heap.quiet_moment()
    model.bulks[0].push(model.bulk(0))
    _ = heap.inspect(rng.below(6))
    if rng.below(15) == 0 { odds = [1, 3, 100][rng.below(3)] }
    if rng.below(odds) == 0 {
      at = rng.below(2)
      size = if rng.below(20) == 0 { 0 } else { model.live[at].size + rng.below(30) }
      model.resize(at, heap.resize(model.live[at].block, size), size)
    }

    _ = heap.inspect(heap.steps_left())
    model.judge(0, heap.census(0))
    expect heap.notice(0) == model.notice(0)
  }
}
