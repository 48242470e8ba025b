// Lemmas for the heap's claims.

part of slowleak

// The heap keeps every block's bytes if its arena does, apart from any that came or went.
proof fn contents_are_kept(before: LeakHeap, after: LeakHeap, except: Block?) {
  spec changed = if except is some(block) { Int(block.header_at) } else { -1 }

  require before.memory().size == after.memory().size
  require every at: Int {
    at == changed
      or (after.arena.span_at(at) == before.arena.span_at(at)
        and (after.arena.span_at(at) == 0
          or chart.has_same_bytes(before.memory(), after.memory(), at, after.arena.span_at(at))))
  }

  require if except is some(block) {
    (before.arena.span_at(changed) == 0 and after.is_live(block))
      or (after.arena.span_at(changed) == 0 and before.is_live(block))
      or (before.is_live(block) and after.is_live(block))
  }

  claim after.keeps_contents(before, except)

  prove every block: Block {
    block == except or identical(after.contents(block), before.contents(block))
  } by {
    if block.header_at != changed and before.arena.span_at(block.header_at) != 0 {
      chart.same_contents(before.arena.chart(), before.memory(), after.memory(), block.header_at)
    }
  }
}

// A block that was resized or handed over has the bytes that still fit, under its new handle, and
// every other block has all of its own.
proof fn contents_are_carried(before: LeakHeap, after: LeakHeap, block: Block, moved: Block) {
  spec at = Int(block.header_at)
  spec to = Int(moved.header_at)
  spec kept = min(before.arena.span_at(at), after.arena.span_at(to)) - 8

  require before.memory().size == after.memory().size, before.is_live(block), after.is_live(moved)
  require keeps_others(before, after.arena, after.memory(), at, to)
  require words.is_copy(before.memory(), at + 8, after.memory(), to + 8, kept)

  claim after.carries_contents(before, block, moved)
  claim after.contents(moved)?.size == header.size_at(after.memory(), to)

  chart.block_facts(before.arena.chart(), before.memory(), at)
  chart.block_facts(after.arena.chart(), after.memory(), to)
  words.bytes_of_copy(before.memory(), at + 8, after.memory(), to + 8, kept)
  prove every other: Block {
    other == block or other == moved or identical(after.contents(other), before.contents(other))
  } by {
    if other.header_at != at and before.arena.span_at(other.header_at) != 0 {
      chart.same_contents(before.arena.chart(), before.memory(), after.memory(), other.header_at)
    }
  }
}

proof fn contents_are_untouched(before: LeakHeap, after: LeakHeap) {
  require identical(before.memory(), after.memory()), identical(before.arena, after.arena)

  claim after.keeps_contents(before, except: none)
}

// After a caller has written in one block's bytes.
internal proof fn overwriting(before: LeakHeap, after: LeakHeap, block: Block) {
  spec end = block.address() + header.size_at(before.memory(), block.header_at)

  require before.is_live(block), identical(after.arena, before.arena)
  require words.differ_only_in(before.memory(), after.memory(), block.address(), end)

  claim after.keeps_contents(before, except: block)

  chart.overwriting(before.arena.chart(), before.memory(), after.memory(), block.header_at)
  contents_are_kept(before, after, block)
}

// Whether only the blocks at these two offsets differ.
spec fn keeps_others(before: LeakHeap, arena: Arena, memory: [u8], at: Int, to: Int) -> Bool {
  (to == at or (arena.span_at(at) == 0 and before.arena.span_at(to) == 0)) and every other: Int {
    other == at
      or other == to
      or (arena.span_at(other) == before.arena.span_at(other)
        and (arena.span_at(other) == 0
          or chart.is_kept(before.memory(), memory, other, arena.span_at(other))))
  }
}

// The roster still agrees with the headers after one block has come, gone or changed. It was at
// `at` and is now at `to`, which only differ if it has moved.
proof fn roster_follows(
  before: LeakHeap,
  arena: Arena,
  memory: [u8],
  next: Roster,
  at: Int,
  to: Int,
) {
  require keeps_others(before, arena, memory, at, to)
  require every other: Int {
    other == to or next.at(other) == if other == at { none } else { before.roster.at(other) }
  }

  require if next.at(to) is some(entry) {
    arena.span_at(to) != 0 and entry.is_at(memory, to, before.session, before.arena.pages)
  } else {
    arena.span_at(to) == 0
  }

  claim next.is_of(arena.chart().blocks, memory, before.session, before.arena.pages)
}

// It agrees with any memory that has the same headers.
proof fn roster_stays(heap: LeakHeap, memory: [u8]) {
  require every at: Int {
    if heap.arena.span_at(at) != 0 { roster.has_same_header(heap.memory(), memory, at) }
  }

  claim heap.roster.is_of(heap.arena.chart().blocks, memory, heap.session, heap.arena.pages)

  prove every at: Int {
    if heap.roster.at(at) is some(entry) { entry.is_at(memory, at, heap.session, heap.arena.pages) }
  }
}

// It agrees in the next session, once that session's page has had its turn.
proof fn roster_ages(heap: LeakHeap, memory: [u8]) {
  spec pages = heap.arena.pages
  spec next = heap.session + 1

  require pages > 0, heap.arena.keeps_bytes(heap.memory(), memory)
  require every at: Int {
    if heap.arena.span_at(at) != 0 {
      header.status_at(memory, at)
        == if at / 512 == next % pages {
          roster.aged_status(heap.memory(), at, next)
        } else {
          header.status_at(heap.memory(), at)
        }
    }
  }

  claim heap.roster.is_of(heap.arena.chart().blocks, memory, next, pages)

  prove every at: Int {
    if heap.roster.at(at) is some(entry) { entry.is_at(memory, at, next, pages) }
  } by {
    chart.block_facts(heap.arena.chart(), heap.memory(), at)
    if heap.roster.at(at) is some(entry) {
      roster.aging(entry, heap.memory(), memory, at, heap.session, pages)
    }
  }
}

internal proof fn contents_are_inside(heap: LeakHeap, block: Block) {
  spec end = block.address() + header.size_at(heap.memory(), block.header_at)

  claim if heap.is_live(block) {
    end <= heap.memory().size
      and identical(heap.contents(block), some(heap.memory()[block.address()..end]))
  } else {
    heap.contents(block) is none
  }
}

internal proof fn own_size_fits(heap: LeakHeap, block: Block, size: Size) {
  claim if heap.contents(block) is some(bytes) and size <= bytes.size {
    heap.fits_in_place(block, size)
  }

  contents_are_inside(heap, block)
}

// A row's population is the true one, and it has no changes for a census that isn't awaited.
internal proof fn turnover_facts(heap: LeakHeap, label: Label) {
  spec row = ledger.fields_of(heap.rows(), label)

  require label < heap.labels

  claim row.population() == heap.population(label)
  claim heap.steps_left() > 0 or row.turnover.awaited.regained + row.turnover.awaited.declared == 0

  prove ledger.is_usage_of(row.usage, heap.roster, label)
  inspection.exact_facts(heap.inspection, heap.rows(), heap.roster, label)
}
