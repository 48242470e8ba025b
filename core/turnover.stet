// What has become of a label's blocks since a quiet moment, so that a warning can be withheld once
// they no longer bear it out, whatever is allocated later.

import ./words { only_changes, word }

pub data Changes {
  // How far the label's population is above the fewest blocks that it has had since.
  regained: u32 = 0,

  // How many of that moment's overdue blocks have been made permanent.
  declared: u32 = 0,
}

// The changes since the label's last census, and since the quiet moment of one that's awaited. The
// latter are all 0 while none is.
pub data Turnover { latest: Changes = Changes {}, awaited: Changes = Changes {} }

// Follows the population, as it goes up or down by one.
pub inline fn Turnover.moved(self, blocks: Int, is_awaited: Bool) -> Turnover {
  Turnover {
    latest: @latest.moved(blocks),
    awaited: if is_awaited { @awaited.moved(blocks) } else { @awaited },
  }
}

inline fn Changes.moved(self, blocks: Int) -> Changes {
  Changes { ..self, regained: u32(max(Int(@regained) + blocks, 0)) }
}

pub const turnover_size = 16

// What `load` returns.
pub spec fn stored_at(bytes: [u8], at: Int) -> Turnover {
  Turnover {
    latest: Changes { regained: u32(word(bytes, at)), declared: u32(word(bytes, at + 4)) },
    awaited: Changes { regained: u32(word(bytes, at + 8)), declared: u32(word(bytes, at + 12)) },
  }
}

pub inline fn load(bytes: [u8], at: Size) -> Turnover {
  claim result == stored_at(bytes, at)

  Turnover {
    latest: Changes { regained: words.load(bytes, at), declared: words.load(bytes, at + 4) },
    awaited: Changes { regained: words.load(bytes, at + 8), declared: words.load(bytes, at + 12) },
  }
}

pub inline fn Turnover.store(self, edit bytes: [u8], at: Size) {
  claim stored_at(bytes, at) == self and only_changes(old bytes, bytes, at, at + turnover_size)

  words.store(edit bytes, at, @latest.regained)
  words.store(edit bytes, at + 4, @latest.declared)
  words.store(edit bytes, at + 8, @awaited.regained)
  words.store(edit bytes, at + 12, @awaited.declared)
}
