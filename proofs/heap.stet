// Lemmas for the heap's claims.

part of slowleak

// The heap keeps every block's bytes if its arena does, apart from any that came or went.
proof fn contents_are_kept(before: LeakHeap, after: LeakHeap, except: Block?) {
  spec changed = if except is some(block) { Int(block.header_at) } else { -1 }

  require before.memory().size == after.memory().size
  require every at: Int {
    at == changed
      or (after.arena.span_at(at) == before.arena.span_at(at)
        and (after.arena.span_at(at) == 0
          or chart.has_same_bytes(before.memory(), after.memory(), at, after.arena.span_at(at))))
  }

  require if except is some(block) {
    (before.arena.span_at(changed) == 0 and after.is_live(block))
      or (after.arena.span_at(changed) == 0 and before.is_live(block))
      or (before.is_live(block) and after.is_live(block))
  }

  claim after.keeps_contents(before, except)

  prove every block: Block {
    block == except or identical(after.contents(block), before.contents(block))
  } by {
    if block.header_at != changed and before.arena.span_at(block.header_at) != 0 {
      chart.same_contents(before.arena.chart(), before.memory(), after.memory(), block.header_at)
    }

    unfold after.contents(block)
    unfold before.contents(block)
  }
}

proof fn contents_are_untouched(before: LeakHeap, after: LeakHeap) {
  require identical(before.memory(), after.memory()), identical(before.arena, after.arena)

  claim after.keeps_contents(before, except: none)
}

// After a caller has written in one block's bytes.
internal proof fn overwriting(before: LeakHeap, after: LeakHeap, block: Block) {
  spec end = block.address() + header.size_at(before.memory(), block.header_at)

  require before.is_live(block), identical(after.arena, before.arena)
  require words.differ_only_in(before.memory(), after.memory(), block.address(), end)

  claim after.keeps_contents(before, except: block)

  chart.overwriting(before.arena.chart(), before.memory(), after.memory(), block.header_at)
  contents_are_kept(before, after, block)
}
