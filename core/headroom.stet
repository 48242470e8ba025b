// Memory runs out at the busiest point of a session, and not at a quiet moment. So this records the
// most that has lately been taken and then given back, since it will probably be needed again. It's
// a *batch* if it was held across sessions, and otherwise *work*. forecast.stet reads the records.

import ./header { Header }
import ./vacancy { Vacancy }

// *Lately* means in the current period of this many sessions, or the one before.
const period_sessions = 512

// The whole heap after a session.
pub data Sample {
  session: Size = 0,
  free_bytes: Size = 0,
  blocks: Size = 0,
  permanent_bytes: Size = 0,
}

// The heap as a session ended, and the fewest free bytes in that session.
data Ending { sample: Sample, lowest: Size }

// Memory that was given back between two samples.
pub data Batch { full: Sample = Sample {}, drained: Sample = Sample {} }

pub fn Batch.given_back(self) -> Size { @drained.free_bytes - @full.free_bytes }

// A period's fullest sample, the largest batch that was full within it, the largest block that was
// given back, and its most work.
pub data Period {
  start: Size,
  fullest: Sample,
  batch: Batch = Batch {},
  vacancy: Vacancy = Vacancy.new(),
  work: Size = 0,

  // This is kept apart, since a batch that drains makes even what was lost seem to be given back.
  work_while_draining: Size = 0,
}

// What has been given back since the period was fullest. Until that has drained, the period's
// largest batch may be only the tail of the round before.
pub fn Period.still_draining(self, now: Sample) -> Batch {
  if now.free_bytes > @fullest.free_bytes {
    Batch { full: @fullest, drained: now }
  } else {
    Batch {}
  }
}

fn Period.after_drain(edit self, now: Sample) {
  if now.free_bytes - @fullest.free_bytes >= @batch.given_back() {
    @batch = Batch { full: @fullest, drained: now }
  }
}

pub type Headroom {
  pub readonly earlier: Period,
  pub readonly current: Period,

  // The last quiet moment, the end of any later session, and the fewest free bytes since both.
  pub readonly quiet: Sample,
  ended: Ending? = none,
  lowest: Size,

  // The last sample that the periods have taken in.
  observed: Sample,

  // The live blocks, and the bytes that the permanent ones take up.
  blocks: Size = 0,
  permanent_bytes: Size = 0,
}

pub fn Headroom.new(free_bytes: Size) -> Headroom {
  empty = Sample { free_bytes }
  unused = Period { start: 0, fullest: empty }
  Headroom { earlier: unused, current: unused, quiet: empty, lowest: free_bytes, observed: empty }
}

pub fn Headroom.after_allocation(edit self, block: Header, free_bytes: Size) {
  @lowest = min(@lowest, free_bytes)
  @blocks += 1
  @after_arrival(block)
}

pub fn Headroom.after_free(edit self, block: Header) {
  @blocks -= 1
  @after_departure(block, given_back: block.span())
  if block.status() is :permanent { @permanent_bytes -= block.span() }
}

// `distance` is how far the block moved, and the free bytes are those that are left afterward.
pub fn Headroom.after_resize(edit self, was: Header, now: Header, distance: Int, free_bytes: Size) {
  // A block that moved clear of its old place needed both for a moment.
  needed_both = distance >= was.span() or -distance >= now.span()
  @lowest = min(@lowest, if needed_both { free_bytes - was.span() } else { free_bytes })
  @after_departure(was, given_back: max(was.span() - now.span(), 0))
  @after_arrival(now)
  if was.status() is :permanent { @permanent_bytes += now.span() - was.span() }
}

pub fn Headroom.after_making_permanent(edit self, block: Header) {
  @permanent_bytes += block.span()
  @after_departure(block, given_back: 0)
}

// Each session is sampled once: at the quiet moment after it if there is one, or else as it ended.
pub fn Headroom.at_session_end(edit self, session: Size, free_bytes: Size) {
  if @ended is some(earlier) { @observe(earlier.sample, earlier.lowest) }
  @ended = Ending { sample: @sample(session, free_bytes), lowest: @lowest }
  @lowest = free_bytes
}

pub fn Headroom.at_quiet_moment(edit self, session: Size, free_bytes: Size) {
  ended = @ended.take() else panic("a session has ended since the last quiet moment")
  @quiet = @sample(session, free_bytes)
  if session - @current.start >= period_sessions {
    @earlier = replace(edit @current, Period { start: session, fullest: @quiet })
  }

  @observe(@quiet, min(ended.lowest, @lowest))
  @lowest = free_bytes
}

fn Headroom.sample(self, session: Size, free_bytes: Size) -> Sample {
  Sample { session, free_bytes, blocks: @blocks, permanent_bytes: @permanent_bytes }
}

// Takes in one session, which had no fewer than `lowest` bytes free.
fn Headroom.observe(edit self, now: Sample, lowest: Size) {
  previous = replace(edit @observed, now)
  work = min(previous.free_bytes, now.free_bytes) - lowest
  if now.free_bytes <= @current.fullest.free_bytes { @current.fullest = now }
  if now.free_bytes > previous.free_bytes {
    @earlier.after_drain(now)
    @current.after_drain(now)
    @current.work_while_draining = max(@current.work_while_draining, work)
  } else {
    @current.work = max(@current.work, work)
  }
}

inline fn Headroom.after_arrival(edit self, block: Header) {
  @earlier.vacancy.after_arrival(block)
  @current.vacancy.after_arrival(block)
}

inline fn Headroom.after_departure(edit self, block: Header, given_back: Size) {
  @earlier.vacancy.after_departure(block, given_back: 0)
  @current.vacancy.after_departure(block, given_back)
}
