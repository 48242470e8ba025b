// Why the laws about a heap's whole life hold. Each lemma takes one call, or a life by induction.

part of slowleak

// What the label parted with between the two heaps' censuses.
spec fn LeakHeap.parting(self, earlier: LeakHeap, label: Label) -> Parting {
  require label < earlier.labels, label < @labels

  ledger.fields_of(earlier.rows(), label).parting(@latest(label))
}

// What one call does to a label's history.
proof fn one_call(earlier: LeakHeap, heap: LeakHeap, label: Label) {
  require heap.follows(earlier), label < earlier.labels

  claim heap.labels == earlier.labels and heap.rises() == earlier.rises()
  claim if heap.has_judged(earlier, label) {
    earlier.history(label).after(heap.parting(earlier, label), heap.latest(label), heap.rises())
        == heap.history(label)
      and counts_in(heap.latest(label)) == heap.quiet_counts(label)
  } else {
    heap.history(label) == earlier.history(label) and heap.latest(label) == earlier.latest(label)
  }

  inspection.exact_facts(heap.inspection, heap.rows(), heap.roster, label)
}

// Each rise of this run has taken the mark up by one of the values from `lowest` on.
spec fn has_climbed(history: History, lowest: Int) -> Bool {
  history.trend.highs == 0 or history.trend.mark.blocks >= lowest + history.trend.highs - 1
}

// The label can't become a suspect without more than `top` blocks.
internal spec fn LeakHeap.is_held_below(self, label: Label, top: Int) -> Bool {
  label < @labels and is_held_below(@history(label), top, @rises())
}

spec fn is_held_below(history: History, top: Int, rises: Int) -> Bool {
  not history.is_confirmed
    and not history.trend.is_confirmed
    and (history.trough > top - rises or history == History {})
    and (history.trend.most_blocks() >= top or has_climbed(history, top - rises + 1))
}

proof fn level_census(
  before: History,
  gone: Parting,
  counts: Census,
  after: History,
  top: Int,
  rises: Rises,
) {
  require before.after(gone, counts, rises) == after, top - rises < counts.blocks <= top
  require is_held_below(before, top, rises)

  claim is_held_below(after, top, rises)

  // These keep the search short.
  prove not after.trend.is_confirmed
  prove after.trough > top - rises and not after.is_confirmed
}

internal proof fn level_life(life: [LeakHeap], label: Label, top: Int, at: Int) {
  require is_life(life), 0 <= at < life.size, life[0].is_held_below(label, top)
  require every i in 1..life.size {
    if life[i].has_judged(life[i - 1], label) {
      top - life[0].rises() < life[i].quiet_counts(label).blocks <= top
    }
  }

  claim life[at].is_held_below(label, top) and life[at].rises() == life[0].rises()

  if at > 0 {
    level_life(life, label, top, at - 1)
    one_call(life[at - 1], life[at], label)
    if life[at].has_judged(life[at - 1], label) {
      level_census(
        life[at - 1].history(label),
        life[at].parting(life[at - 1], label),
        life[at].latest(label),
        life[at].history(label),
        top,
        life[0].rises(),
      )
    }
  }
}

// A label that isn't a suspect is held below its latest population.
internal proof fn cleared(heap: LeakHeap, label: Label) {
  require label < heap.labels, not heap.is_suspect(label)

  claim heap.is_held_below(label, heap.latest(label).blocks)

  inspection.exact_facts(heap.inspection, heap.rows(), heap.roster, label)
}

proof fn accusing_census(
  before: History,
  previous: Census,
  after: History,
  gone: Parting,
  counts: Census,
  rises: Rises,
) {
  require before.after(gone, counts, rises) == after,
    after.is_confirmed,
    not before.is_confirmed,
    before.is_up_to(previous, rises)

  claim counts.blocks > previous.blocks
}

internal proof fn accusing_call(earlier: LeakHeap, heap: LeakHeap, label: Label) {
  require heap.follows(earlier), label < earlier.labels, not earlier.is_suspect(label)

  claim label < heap.labels
  claim if heap.is_suspect(label) { heap.latest(label).blocks > earlier.latest(label).blocks }

  inspection.exact_facts(earlier.inspection, earlier.rows(), earlier.roster, label)
  if heap.is_suspect(label) and heap.has_judged(earlier, label) {
    accusing_census(
      earlier.history(label),
      earlier.latest(label),
      heap.history(label),
      heap.parting(earlier, label),
      heap.latest(label),
      heap.rises(),
    )
  }
}

// Every one of this many censuses has been a high.
spec fn has_only_risen(history: History, latest: Census, censuses: Int, rises: Int) -> Bool {
  history.trend.highs == censuses
    and history.is_confirmed == (censuses > rises)
    and every scale in 0..4 { history.floors[scale].highs <= censuses }
    and history.trend.is_confirmed == (censuses > rises)
    and history.trend.wobble == 0
    and history.trend.dip == 0
    and history.trend.peak.blocks == 0
    and history.trend.mark.blocks == latest.blocks
    and history.trend.mark.overdue == latest.overdue
    and (censuses == 0
      or (latest.blocks >= history.trend.first.counts.blocks + censuses - 1
        and latest.overdue >= history.trend.first.counts.overdue + censuses - 1))
}

proof fn rising_census(
  before: History,
  previous: Census,
  after: History,
  gone: Parting,
  counts: Census,
  censuses: Int,
  rises: Rises,
) {
  require before.after(gone, counts, rises) == after,
    has_only_risen(before, previous, censuses, rises)
  require counts.blocks > previous.blocks, counts.overdue > previous.overdue

  claim has_only_risen(after, counts, censuses + 1, rises)
}

internal proof fn leaking_life(life: [LeakHeap], label: Label, at: Int) {
  require is_life(life), 0 <= at < life.size, life[0].is_new(), label < life[0].labels
  require every i in 1..life.size {
    if life[i].has_judged(life[i - 1], label) { life[i].has_grown(life[i - 1], label) }
  }

  claim label < life[at].labels and life[at].rises() == life[0].rises()
  claim has_only_risen(
    life[at].history(label),
    life[at].latest(label),
    censuses_by(life, label, at),
    life[0].rises(),
  )

  if at > 0 {
    leaking_life(life, label, at - 1)
    one_call(life[at - 1], life[at], label)
    if life[at].has_judged(life[at - 1], label) {
      rising_census(
        life[at - 1].history(label),
        life[at - 1].latest(label),
        life[at].history(label),
        life[at].parting(life[at - 1], label),
        life[at].latest(label),
        censuses_by(life, label, at - 1),
        life[0].rises(),
      )
    }
  }
}
