// Laws about several calls together. This file is only here for its proofs, and the package's
// users can't import it.

import ./slowleak { Block, Label, LeakHeap, censuses_by, is_life }
import ./core/census { Census }
import ./core/floor { Floor }
import ./core/history { History }
import ./core/trend { Rises, Trend }

// A run that gets no more blocks is over within its patience.
pub fn levels_off(edit trend: Trend, censuses: [Census], rises: Rises) -> Bool {
  require censuses.size >= trend.patience(rises)
  require every counts in censuses { counts.blocks <= trend.mark.blocks }

  claim result

  spec before = trend
  for at, counts in censuses {
    invariant trend.mark == before.mark and trend.patience(rises) == before.patience(rises)
    invariant trend.level_for >= at and at < before.patience(rises)

    trend.observe(counts, rises)
    if trend.highs == 0 { return true }
  }

  false
}

// Whatever its past, a label that beats its mark and then grows at every census becomes a suspect,
// once it has had enough rises and has gained enough to stand out.
pub fn leaks_after_any_past(edit history: History, censuses: [Census], rises: Rises) -> Bool {
  require censuses.size > rises,
    censuses.size > 2 * Int(max(history.trend.wobble, history.trend.dip)) + 1
  require censuses[0].blocks > history.trend.most_blocks(),
    censuses[0].overdue > history.trend.mark.overdue
  require history.trend.highs == 0
    or (history.trend.first.counts.blocks <= history.trend.mark.blocks
      and history.trend.first.counts.overdue <= history.trend.mark.overdue)
  require every i in 1..censuses.size {
    censuses[i].blocks > censuses[i - 1].blocks and censuses[i].overdue > censuses[i - 1].overdue
  }

  claim result

  spec before = history
  for at, counts in censuses {
    invariant if at == 0 {
      history == before
    } else {
      history.trend.highs >= at
        and history.trend.wobble == max(before.trend.wobble, before.trend.dip)
        and history.trend.dip == 0
        and history.trend.peak.blocks == 0
        and history.trend.mark.blocks == censuses[at - 1].blocks
        and history.trend.mark.overdue == censuses[at - 1].overdue
        and history.trend.mark.blocks >= history.trend.first.counts.blocks + at - 1
        and history.trend.mark.overdue >= history.trend.first.counts.overdue + at - 1
        and (at < censuses.size or (history.trend.is_confirmed and history.is_confirmed))
    }

    history.observe(counts, rises)
  }

  history.is_suspect(censuses[censuses.size - 1], rises)
}

// Floors stop accusing a label that gets no more blocks, however many of them grow old, within as
// many stretches as their run has had highs. Each of these censuses is a whole stretch.
pub fn floor_levels_off(edit floor: Floor, floors: [Census], rises: Rises) -> Bool {
  require floors.size >= floor.highs > 0
  require every counts in floors { counts.blocks <= floor.mark.blocks }

  claim result

  spec before = floor
  for at, counts in floors {
    invariant floor.mark.blocks == before.mark.blocks and 0 < floor.highs <= before.highs + at
    invariant floor.stalled_for >= at and at < before.highs

    floor.observe(counts, position: 0, stretch: 1, rises)
    if not floor.is_rising { return true }
  }

  false
}

// Spikes of any height and number leave a stretch's floor at the bottom that they come back to.
pub fn floor_ignores_spikes(edit floor: Floor, stretch: [Census], bottom: Size, rises: Rises) {
  require bottom < stretch.size
  require every counts in stretch {
    counts.blocks >= stretch[bottom].blocks and counts.overdue >= stretch[bottom].overdue
  }

  claim floor.low.blocks == stretch[bottom].blocks and floor.low.overdue == stretch[bottom].overdue

  // It's a high just if that bottom is, and the wobble is no more than that bottom's fall.
  claim (floor.highs > old floor.highs) == (stretch[bottom].overdue > old floor.mark.overdue)
  claim floor.wobble <= max(old floor.wobble, old floor.mark.blocks - stretch[bottom].blocks)

  spec before = floor
  for position, counts in stretch {
    // The lowest counts never go below the bottom, and stay there once it has been seen.
    invariant position == 0
      or (floor.low.blocks >= stretch[bottom].blocks
        and floor.low.overdue >= stretch[bottom].overdue)
    invariant position <= bottom
      or (floor.low.blocks == stretch[bottom].blocks
        and floor.low.overdue == stretch[bottom].overdue)
    invariant if position < stretch.size {
      floor.highs == before.highs and floor.mark == before.mark and floor.wobble == before.wobble
    } else {
      (floor.highs > before.highs) == (floor.low.overdue > before.mark.overdue)
        and floor.wobble <= max(before.wobble, before.mark.blocks - floor.low.blocks)
    }

    floor.observe(counts, position, stretch.size, rises)
  }
}

// `contents` is what `bytes` returns, so the heap's claims are about the bytes that a caller sees.
pub proof fn bytes_are_contents(heap: LeakHeap, block: Block) {
  claim identical(heap.bytes(block), heap.contents(block))

  slowleak.contents_are_inside(heap, block)
}

// No two live blocks overlap, and each has room for a header in front of it.
pub proof fn blocks_never_overlap(heap: LeakHeap, first: Block, second: Block) {
  require first != second, first.address() <= second.address()

  claim if heap.contents(first) is some(bytes) and heap.contents(second) is not none {
    first.address() + bytes.size + 8 <= second.address()
  }
}

// What a caller writes in one block can be read back, and changes no other.
pub fn write_in_block(edit heap: LeakHeap, block: Block, written: [u8]) {
  claim if (old heap).contents(block)?.size == written.size {
    identical(heap.contents(block), some(written))
  }

  claim heap.keeps_contents(old heap, except: block) and heap.follows(old heap)

  proof slowleak.contents_are_inside(heap, block)
  if edit heap.bytes(block) is some(bytes) { bytes.copy_from(written) }
  proof if (old heap).is_live(block) { slowleak.overwriting(old heap, heap, block) }
}

// No allocation brings back a warning that was withheld.
pub fn allocating_never_accuses(
  edit heap: LeakHeap,
  label: Label,
  size: Size,
  other: Label,
) -> Bool {
  require label < heap.labels, other < heap.labels

  claim not result

  if heap.warning(other) is not none { return false }
  _ = heap.allocate(label, size) catch _ {}
  heap.warning(other) is not none
}

// Nor does handing a block over, for its old label, its new one or any other.
pub fn handing_over_never_accuses(
  edit heap: LeakHeap,
  block: Block,
  label: Label,
  other: Label,
) -> Bool {
  require label < heap.labels, other < heap.labels

  claim not result

  if heap.warning(other) is not none { return false }
  _ = heap.hand_over(block, label) catch _ {}
  heap.warning(other) is not none
}

// Resizing neither withholds a warning, nor restores or changes one.
pub fn resizing_keeps_warnings(
  edit heap: LeakHeap,
  block: Block,
  size: Size,
  label: Label,
) -> Bool {
  require label < heap.labels

  claim result

  before = heap.warning(label)
  _ = heap.resize(block, size) catch _ {}
  heap.warning(label) == before
}

// Shrinking never fails, and keeps the handle.
pub fn shrink(edit heap: LeakHeap, block: Block, size: Size) -> Block {
  claim if (old heap).contents(block) is some(bytes) and size <= bytes.size {
    succeeds and result == block
  }

  proof slowleak.own_size_fits(heap, block, size)
  heap.resize(block, size)
}

// Nothing is withheld from a census that's finished before the heap is used again.
pub fn inspecting_withholds_nothing(edit heap: LeakHeap, label: Label) -> Bool {
  require label < heap.labels

  claim if result {
    heap.fewest(label) == heap.population(label) and heap.declared(label) == 0
  }

  proof slowleak.turnover_facts(heap, label)
  if not heap.quiet_moment() { return false }
  _ = heap.inspect(heap.steps_left())
  proof slowleak.turnover_facts(heap, label)
  true
}

// The rest are about a real heap, whatever calls are made on it, and the warnings that it gives.

// A label of a new heap is never a suspect, and is never warned of, while its population at the
// quiet moments stays among `rises` neighboring values, however much of it is overdue.
pub proof fn level_heap(life: [LeakHeap], label: Label, top: Int, at: Int) {
  require is_life(life), 0 <= at < life.size, life[0].is_new(), label < life[0].labels
  require every i in 1..life.size {
    if life[i].has_judged(life[i - 1], label) {
      top - life[0].rises() < life[i].quiet_counts(label).blocks <= top
    }
  }

  claim label < life[at].labels and not life[at].is_suspect(label)
  claim life[at].warning(label) is none

  slowleak.level_life(life, label, top, at)
}

// Whatever its past, even in the middle of a run, a label that isn't a suspect never becomes one,
// and is never warned of, while its population stays among the `rises` values at and below that of
// its last census.
pub proof fn level_heap_after_any_past(life: [LeakHeap], label: Label, at: Int) {
  spec top = Int(life[0].latest(label).blocks)

  require is_life(life), 0 <= at < life.size, label < life[0].labels, not life[0].is_suspect(label)
  require every i in 1..life.size {
    if life[i].has_judged(life[i - 1], label) {
      top - life[0].rises() < life[i].quiet_counts(label).blocks <= top
    }
  }

  claim label < life[at].labels and not life[at].is_suspect(label)
  claim life[at].warning(label) is none

  slowleak.cleared(life[0], label)
  slowleak.level_life(life, label, top, at)
}

// No call makes a label a suspect, unless it finishes a census with more blocks than the one
// before.
pub proof fn only_growth_accuses(earlier: LeakHeap, heap: LeakHeap, label: Label) {
  require heap.follows(earlier), label < earlier.labels, not earlier.is_suspect(label)

  claim if heap.warning(label) is some(found) { found.latest.blocks > earlier.latest(label).blocks }

  slowleak.accusing_call(earlier, heap, label)
}

// A label of a new heap whose blocks and overdue blocks grow at every quiet moment is a suspect
// from exactly its `rises`th rise on. It's warned of from then too, as long as it keeps as many
// blocks and makes none of them permanent.
pub proof fn leaking_heap(life: [LeakHeap], label: Label, at: Int) {
  require is_life(life), 0 <= at < life.size, life[0].is_new(), label < life[0].labels
  require every i in 1..life.size {
    if life[i].has_judged(life[i - 1], label) { life[i].has_grown(life[i - 1], label) }
  }

  claim label < life[at].labels
  claim life[at].is_suspect(label) == (censuses_by(life, label, at) > life[0].rises())
  claim if life[at].fewest(label) >= life[at].latest(label).blocks
      and life[at].declared(label) == 0
      and life[at].warning(label) returns found {
    (found is not none) == (censuses_by(life, label, at) > life[0].rises())
  }

  slowleak.leaking_life(life, label, at)
}

// No call starts a label swelling, unless its largest block that isn't permanent has grown from one
// quiet moment to the next.
pub proof fn only_growth_swells(earlier: LeakHeap, heap: LeakHeap, label: Label) {
  require heap.follows(earlier), label < earlier.labels, not earlier.is_swelling(label)

  claim if heap.notice(label) is not none or heap.is_swelling(label) {
    heap.quiet_largest(label) > earlier.bulk(label).largest
  }
}
