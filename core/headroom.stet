// Memory runs out at the busiest point of a session, and not at a quiet moment. This keeps track of
// how far apart those are.

// The working bytes shrink by this fraction at each quiet moment unless they're needed again, so
// that a burst at start-up doesn't darken every later forecast.
const fade = 256

pub type Headroom {
  // The last quiet moment's session and free bytes, and the fewest free bytes since.
  pub readonly session: Size = 0,
  pub readonly free_bytes: Size,
  lowest: Size,

  // The most that sessions have lately taken and then given back.
  pub readonly working_bytes: Size = 0,
}

pub fn Headroom.new(free_bytes: Size) -> Headroom { Headroom { free_bytes, lowest: free_bytes } }

pub fn Headroom.after_allocation(edit self, free_bytes: Size) { @lowest = min(@lowest, free_bytes) }

pub fn Headroom.at_quiet_moment(edit self, session: Size, free_bytes: Size) {
  borrowed = min(@free_bytes, free_bytes) - @lowest
  @working_bytes = max(borrowed, @working_bytes - @working_bytes.ceil_div(fade))
  @session = session
  @free_bytes = free_bytes
  @lowest = free_bytes
}

// What's left for leaks to take, if the stranded bytes are no use.
pub fn Headroom.usable_bytes(self, stranded: Size) -> Size {
  max(@free_bytes - @working_bytes - stranded, 0)
}

// How many more sessions will fit, counting the current one, if each loses this many bytes and
// the stranded ones are no use.
pub fn Headroom.sessions_left(self, session: Size, bytes_per_session: F64, stranded: Size) -> Size {
  require bytes_per_session > 0.0

  sessions = F64(@usable_bytes(stranded)) / bytes_per_session
  max(sessions.floor().to_int_clamped(0, 1 << 56) - (session - @session), 0)
}
