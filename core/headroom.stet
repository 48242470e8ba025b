// Memory runs out at the busiest point of a session, when any batch is full, and not at a quiet
// moment. This keeps track of how far apart those are.

import ./batches { Batch, Batches, Loss, Sample }
import ./header { Header }

// The heap as a session ended, and the fewest free bytes in that session.
data Ending { sample: Sample, lowest: Size }

pub type Headroom {
  // The last quiet moment, the end of any later session, and the fewest free bytes since both.
  pub readonly quiet: Sample,
  ended: Ending? = none,
  lowest: Size,
  batches: Batches,

  // The live blocks, and the bytes that the permanent ones take up.
  blocks: Size = 0,
  permanent_bytes: Size = 0,
}

pub fn Headroom.new(free_bytes: Size) -> Headroom {
  empty = Sample { free_bytes }
  Headroom { quiet: empty, lowest: free_bytes, batches: Batches.new(empty) }
}

pub fn Headroom.after_allocation(edit self, block: Header, free_bytes: Size) {
  @lowest = min(@lowest, free_bytes)
  @blocks += 1
  @batches.after_arrival(block)
}

pub fn Headroom.after_free(edit self, block: Header) {
  @blocks -= 1
  @batches.after_departure(block, given_back: block.span())
  if block.status() is :permanent { @permanent_bytes -= block.span() }
}

// `distance` is how far the block moved, and the free bytes are those that are left afterward.
pub fn Headroom.after_resize(edit self, was: Header, now: Header, distance: Int, free_bytes: Size) {
  // A block that moved clear of its old place needed both for a moment.
  needed_both = distance >= was.span() or -distance >= now.span()
  @lowest = min(@lowest, if needed_both { free_bytes - was.span() } else { free_bytes })
  @batches.after_departure(was, given_back: max(was.span() - now.span(), 0))
  @batches.after_arrival(now)
  if was.status() is :permanent { @permanent_bytes += now.span() - was.span() }
}

pub fn Headroom.after_making_permanent(edit self, block: Header) {
  @permanent_bytes += block.span()
  @batches.after_departure(block, given_back: 0)
}

// Each session is sampled once: at the quiet moment after it if there is one, or else as it ended.
pub fn Headroom.at_session_end(edit self, session: Size, free_bytes: Size) {
  if @ended is some(earlier) { @batches.observe(earlier.sample, earlier.lowest) }
  @ended = Ending { sample: @sample(session, free_bytes), lowest: @lowest }
  @lowest = free_bytes
}

pub fn Headroom.at_quiet_moment(edit self, session: Size, free_bytes: Size) {
  ended = @ended.take() else panic("a session has ended since the last quiet moment")
  @quiet = @sample(session, free_bytes)
  @batches.end_period_if_due(@quiet)
  @batches.observe(@quiet, min(ended.lowest, @lowest))
  @lowest = free_bytes
}

fn Headroom.sample(self, session: Size, free_bytes: Size) -> Sample {
  Sample { session, free_bytes, blocks: @blocks, permanent_bytes: @permanent_bytes }
}

// The most that a session has lately taken and then given back.
pub fn Headroom.work(self, loss: Loss) -> Size { @batches.most_work(loss) }

pub fn Headroom.batch(self, loss: Loss) -> Batch { @batches.largest(@quiet, loss) }

pub fn Headroom.wanted_span(self) -> Size { @batches.wanted_span() }
