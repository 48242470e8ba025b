// A simulated device for the tests.

import random
import slowleak { Block, Forecast, LeakHeap, NotLive, OutOfMemory }
import ./ranges { from_to }

pub type Device {
  pub heap: LeakHeap,

  // The blocks to free in each session to come.
  due: Map<Int, List<Block>> = Map(),

  // Label 0's one block that changes its size.
  pub buffer: Block? = none,

  // How often it asks for a quiet moment, and the most steps that it inspects after a session.
  pub quiet_every: Int = 1,
  pub steps: Size = 1 << 30,
}

pub fn Device.new(size: Int, labels: Int = 1) -> Device {
  Device { heap: LeakHeap.new(size, labels) }
}

pub fn Device.leak(edit self, label: u8, size: Int) { _ = @heap.allocate(label, size) }

// Loses a block in each of this many sessions, and returns them.
pub fn Device.leak_for(edit self, sessions: Int, size: Int = 8, label: u8 = 0) -> List<Block> {
  var lost = List<Block>()
  for _ in 0..sessions {
    lost.push(@heap.allocate(label, size))
    @finish_session()
  }

  lost
}

// Allocates a block that will be freed this many sessions from now.
pub fn Device.hold(edit self, label: u8, size: Int, sessions: Int) {
  block = @heap.allocate(label, size)
  @due.get_or_insert(@heap.session + sessions, []).push(block)
}

// A session's ordinary work for label 0: up to seven blocks, of which most live for a few sessions
// and one in 200 for up to a hundred.
pub fn Device.work_noisily(edit self, edit rng: random.Rng, size: Int = 8) {
  for _ in 0..rng.below(8) {
    @hold(0, size, sessions: if rng.below(200) == 0 { rng.below(100) } else { rng.below(6) })
  }
}

pub fn Device.resize_buffer(edit self, size: Int) {
  @buffer = if @buffer is some(block) { @heap.resize(block, size) } else { @heap.allocate(0, size) }
}

// Gives the buffer the least power of two that holds this many bytes.
pub fn Device.double_buffer_to(edit self, used: Int) { @resize_buffer(1 << (used - 1).bit_width()) }

// Allocates a new buffer, and then frees the old one.
pub fn Device.replace_buffer(edit self, size: Int) {
  block = @heap.allocate(0, size)
  if replace(edit @buffer, block) is some(earlier) { @heap.free(earlier) }
}

// Frees a block without teaching its label a lifetime.
pub fn Device.discard(edit self, block: Block) {
  @heap.make_permanent(block)
  @heap.free(block)
}

pub fn Device.finish_session(edit self) {
  for block in @due.swap_remove(@heap.session) else [] { @heap.free(block) }
  @heap.end_session()
  if @heap.session % @quiet_every == 0 { _ = @heap.quiet_moment() }
  _ = @heap.inspect(@steps)
}

pub fn Device.suspects(self) -> List<Int> {
  var labels = List<Int>()
  @heap.each_warning(warning => labels.push(warning.label))
  labels
}

// Does this work in each session, counting from 1, up to the last or until memory runs out.
pub fn Device.serve(
  edit self,
  last: Int,
  work: fn(edit Device, Int) fails OutOfMemory | NotLive,
) -> Service {
  var warned = List<Bool>(), noticed = List<Int>()
  for session in 1..=last {
    work(edit self, session) catch OutOfMemory(_) { break }
    @finish_session()
    warned.push(@heap.warning(0) is not none)
    if @heap.notice(0) is not none { noticed.push(session) }
  }

  Service { warned, noticed }
}

// Whether label 0 was warned of at the end of each session that was finished, and the sessions
// after which it had a notice.
pub data Service { warned: List<Bool>, noticed: List<Int> = [] }

pub fn Service.is_noticed_just(self, from: Int, to: Int) -> Bool { @noticed == from_to(from, to) }

pub fn Service.from(self, session: Int) -> Service { Service { warned: @warned[session - 1..] } }

pub fn Service.is_always_warned(self) -> Bool { not @warned.has(false) }

pub fn Service.is_never_warned(self) -> Bool { not @warned.has(true) }

pub fn Service.is_mostly_warned(self) -> Bool {
  10 * @warned.count(each => each) >= 9 * @warned.size
}

// Does this work in each session, counting from 1, until memory runs out.
pub fn Device.foresee(
  edit self,
  work: fn(edit Device, Int) fails OutOfMemory | NotLive,
) -> Outlook {
  var forecasts = List<Forecast?>()
  _ = @serve(1_000_000, (edit each, session) => {
    forecasts.push(each.heap.forecast())
    work(edit each, session)
  })

  Outlook { forecasts }
}

// The forecast after each session that was finished, by its number.
pub data Outlook { forecasts: List<Forecast?> }

// The first session after which there was a forecast.
pub fn Outlook.start(self) -> Int {
  @forecasts.find_where(each => each is not none) else panic("there was a forecast")
}

// The session in which memory ran out.
pub fn Outlook.end(self) -> Int { @forecasts.size }

// How many sessions were finished before that one.
pub fn Outlook.finished(self) -> Int { @end() - 1 }

// How many sessions too late each forecast put the end, from the one after this session on.
pub fn Outlook.errors(self, from: Int) -> List<Int> {
  List.filled_by(@end() - from, at => {
    forecast = @forecasts[from + at] else panic("a leak has a forecast")
    from + at + forecast.sessions_left - @finished()
  })
}
