// All that's remembered of a label's censuses, and the verdict on them.

import ./census { Census }
import ./trend { Rises, Trend, trend_size }

pub data History { trend: Trend = Trend {} }

// The growth that makes a label a suspect. A Warning's fields say what these are.
pub data Growth { first: Census, recent: Census, rises: Int, level_for: Int }

pub fn History.observe(edit self, counts: Census, rises: Rises) {
  claim @is_up_to(counts, rises)

  @trend.observe(counts, rises)
}

// What `observe` makes of it, for claims. To a proof, that's none if a count would overflow.
pub fn History.after(self, counts: Census, rises: Rises) -> History? {
  var next = copy self
  next.observe(counts, rises)
  next
}

// Whether this could be the last census that it observed.
pub spec fn History.is_up_to(self, latest: Census, rises: Rises) -> Bool {
  @trend.is_up_to(latest, rises)
}

pub fn History.is_suspect(self, latest: Census, rises: Rises) -> Bool {
  @growth(latest, rises) is not none
}

// Returns none if the label isn't a suspect.
pub fn History.growth(self, latest: Census, rises: Rises) -> Growth? {
  if not @trend.is_suspect(latest, rises) { return none }
  Growth {
    first: @trend.first,
    recent: @trend.recent,
    rises: @trend.highs - 1,
    level_for: @trend.level_for,
  }
}

pub const history_size = trend_size

// What `load` returns.
pub spec fn stored_in(bytes: [u8]) -> History {
  opaque

  require bytes.size >= history_size

  History { trend: trend.stored_in(bytes) }
}

pub fn load(bytes: [u8]) -> History {
  claim bytes.size >= history_size and result == stored_in(bytes)

  History { trend: trend.load(bytes) }
}

pub fn History.store(self, edit bytes: [u8]) {
  require bytes.size >= history_size

  claim stored_in(bytes) == self

  @trend.store(edit bytes)
}
