// The words that the heap's claims are written in. None of this is compiled.

part of slowleak

spec fn LeakHeap.rows(self) -> [u8] { @region[..@labels * ledger.row_size] }

spec fn LeakHeap.snapshot(self) -> Snapshot {
  Snapshot { session: @session, blocks: @roster, rows: @rows() }
}

spec fn LeakHeap.memory(self) -> [u8] { @region[@labels * ledger.row_size..] }

// Whether this label's live counts have moved by these amounts, and no other label's have moved.
spec fn LeakHeap.counts_moved(
  self,
  before: LeakHeap,
  label: Label,
  blocks: Int,
  bytes: Int,
) -> Bool {
  every each in 0..@labels {
    @usage(u8(each)).blocks
        == before.usage(u8(each)).blocks + (if each == label { blocks } else { 0 })
      and @usage(u8(each)).bytes
        == before.usage(u8(each)).bytes + (if each == label { bytes } else { 0 })
  }
}

spec fn LeakHeap.counts_kept(self, before: LeakHeap) -> Bool {
  @counts_moved(before, 0, blocks: 0, bytes: 0)
}

// Whether the handle is that of a live block.
pub spec fn LeakHeap.is_live(self, block: Block) -> Bool {
  @arena.span_at(block.header_at) != 0 and word(@memory(), Int(block.header_at) + 4) == block.stamp
}

// The block's entry in the roster, or none if it isn't live.
internal spec fn LeakHeap.entry(self, block: Block) -> Entry? {
  if @is_live(block) { @roster.at(block.header_at) } else { none }
}

// What `bytes` returns.
pub spec fn LeakHeap.contents(self, block: Block) -> [u8]? {
  opaque

  end = block.address() + header.size_at(@memory(), block.header_at)
  if @is_live(block) and end <= @memory().size { @memory()[block.address()..end] } else { none }
}

// Whether each handle but this one is as live as it was, and has the same bytes.
pub spec fn LeakHeap.keeps_contents(self, before: LeakHeap, except: Block?) -> Bool {
  every block: Block {
    block == except or identical(@contents(block), before.contents(block))
  }
}
