// Remembers the most memory that has lately been taken and then given back, since it will probably
// be needed again. It's a *batch* if it was held across sessions, and otherwise *work*.

import ./header { Header, alignment }
import ./vacancy { Vacancy }

// A batch is remembered until the end of the period after the one in which it was fullest.
const period_sessions = 512

// The whole heap after a session.
pub data Sample {
  session: Size = 0,
  free_bytes: Size = 0,
  blocks: Size = 0,
  permanent_bytes: Size = 0,
}

// What the suspects lose in each session, and the session in which the first began to rise.
pub data Loss { bytes_per_session: F64, since: Size }

fn Loss.over(self, sessions: Int) -> Int {
  (@bytes_per_session * F64(sessions)).round().to_int_clamped(-header.size_limit, header.size_limit)
}

// Memory that was given back between two samples.
pub data Batch { full: Sample = Sample {}, drained: Sample = Sample {} }

fn Batch.given_back(self) -> Size { @drained.free_bytes - @full.free_bytes }

// How many of the bytes that are free now it would take to be full again. It may have been full
// since `now`, if that's a quiet moment of some time ago.
pub fn Batch.room(self, now: Sample, loss: Loss) -> Size {
  if @given_back() == 0 { return 0 }

  // The leak went on while it drained, and so hid some of its size.
  size = @given_back() + loss.over(max(@drained.session - max(@full.session, loss.since), 0))

  // Whatever else has been taken since, apart from the leak's and what's permanent, is taken to be
  // the batch filling again.
  lost =
    loss.over(now.session - @full.session) + max(now.permanent_bytes - @drained.permanent_bytes, 0)
  (now.free_bytes + lost - @full.free_bytes).clamp(0, size)
}

// What its average block takes up, rounded down to a size that a block could have.
pub fn Batch.average_span(self) -> Size {
  max((@given_back() / max(@full.blocks - @drained.blocks, 1)).round_down(alignment), alignment)
}

// A period's fullest sample, the largest batch that was full within it, the largest block that was
// given back, and its most work.
type Period {
  start: Size,
  fullest: Sample,
  batch: Batch = Batch {},
  vacancy: Vacancy = Vacancy.new(),
  work: Size = 0,

  // This is kept apart, since a batch that drains makes even what was lost seem to be given back.
  work_while_draining: Size = 0,
}

pub type Batches { earlier: Period, current: Period, last: Sample }

pub fn Batches.new(empty: Sample) -> Batches {
  unused = Period { start: 0, fullest: empty }
  Batches { earlier: unused, current: unused, last: empty }
}

pub fn Batches.end_period_if_due(edit self, now: Sample) {
  if now.session - @current.start >= period_sessions {
    @earlier = replace(edit @current, Period { start: now.session, fullest: now })
  }
}

// Takes in one session, which had no fewer than `lowest` bytes free.
pub fn Batches.observe(edit self, now: Sample, lowest: Size) {
  previous = replace(edit @last, now)
  work = min(previous.free_bytes, now.free_bytes) - lowest
  if now.free_bytes <= @current.fullest.free_bytes { @current.fullest = now }
  if now.free_bytes > previous.free_bytes {
    @earlier.after_drain(now)
    @current.after_drain(now)
    @current.work_while_draining = max(@current.work_while_draining, work)
  } else {
    @current.work = max(@current.work, work)
  }
}

pub inline fn Batches.after_arrival(edit self, block: Header) {
  @earlier.vacancy.after_arrival(block)
  @current.vacancy.after_arrival(block)
}

pub inline fn Batches.after_departure(edit self, block: Header, given_back: Size) {
  @earlier.vacancy.after_departure(block, given_back: 0)
  @current.vacancy.after_departure(block, given_back)
}

// The gap that's needed for each period's largest block to come again, or 0 if they have.
pub fn Batches.wanted_span(self) -> Size {
  max(@earlier.vacancy.wanted_span(), @current.vacancy.wanted_span())
}

fn Period.after_drain(edit self, now: Sample) {
  if now.free_bytes - @fullest.free_bytes >= @batch.given_back() {
    @batch = Batch { full: @fullest, drained: now }
  }
}

pub fn Batches.most_work(self, loss: Loss) -> Size {
  max(@earlier.most_work(loss), @current.most_work(loss))
}

fn Period.most_work(self, loss: Loss) -> Size { max(@work, @work_while_draining - loss.over(1)) }

// The recent batch that needs the most room.
pub fn Batches.largest(self, now: Sample, loss: Loss) -> Batch {
  var largest = @current.batch
  for each in [@earlier.batch, @earlier.still_draining(now)] {
    if each.room(now, loss) > largest.room(now, loss) { largest = each }
  }

  largest
}

// What has been given back since the period was fullest. Until that has drained, the period's
// largest batch may be only the tail of the round before.
fn Period.still_draining(self, now: Sample) -> Batch {
  if now.free_bytes > @fullest.free_bytes {
    Batch { full: @fullest, drained: now }
  } else {
    Batch {}
  }
}
