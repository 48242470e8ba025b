// The room that a forecast keeps free for swelling blocks. It's twice their size, since each may
// have to move or double, and so it grows as they do.

import ./header { size_limit }

const factor = 2.0

// The room that they needed at the last quiet moment, and how fast that's growing.
pub data Reserve { bytes: Size = 0, bytes_per_session: F64 = 0.0 }

// Makes room for a block that had this size, this many sessions before the last quiet moment.
pub fn Reserve.add(edit self, size: Size, bytes_per_session: F64, sessions_ago: Size) {
  @bytes += whole_bytes(factor * (F64(size) + bytes_per_session * F64(sessions_ago)))
  @bytes_per_session += factor * bytes_per_session
}

// How large it will be once it and this loss in each session have taken all the usable bytes.
pub fn Reserve.at_end(self, usable_bytes: Size, loss: F64) -> Size {
  require loss > 0.0

  share = @bytes_per_session / (loss + @bytes_per_session)
  @bytes + whole_bytes(share * F64(max(usable_bytes - @bytes, 0)))
}

// However long a block goes on growing, it can't pass the size limit.
fn whole_bytes(bytes: F64) -> Size { bytes.ceil().to_int_clamped(0, 2 * size_limit) }
