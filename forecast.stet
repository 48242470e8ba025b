// Works out the sessions that are left. `LeakHeap.forecast` has the steps, and the rest of the file
// takes them in the same order. What it knows of past sessions comes from core/headroom.stet.

part of slowleak

// When memory will run out if the suspects and the swelling labels go on as they have. It allows
// for the gaps that they've stranded so far and not for those to come, so it may shorten as the end
// gets near.
pub data Forecast {
  // How many more sessions will fit, counting the current one.
  sessions_left: Int,

  // What all the labels that have a warning or a notice lose together.
  bytes_per_session: F64,

  // What was free at the last quiet moment, and how much of that the device needs for its own work.
  free_bytes: Int,
  working_bytes: Int,

  // The part of the working bytes that's room for a batch to fill again. That's memory which has
  // lately been held across sessions, and then given back.
  batch_bytes: Int = 0,

  // The part that's room for swelling blocks to move or double. It's twice the size that each
  // notice's largest block will have reached when the sessions run out.
  swelling_bytes: Int = 0,

  // The free bytes in gaps that are too small for a suspect's average overdue block, or for a
  // swelling block, less what smaller ones will use of them. It's for the one that runs out first.
  stranded_bytes: Int,

  // What a block that was lately given back took up, if no gap could hold it again, or else 0. Then
  // all the free bytes are stranded, and no sessions are left.
  missing_gap_bytes: Int = 0,
}

Forecast is Shown {
  fn text(self) -> Text {
    loss = @bytes_per_session.to_fixed(if @bytes_per_session < 1.0 { 6 } else { 1 })
    parts = match (@batch_bytes, @swelling_bytes) {
      (0, 0) => ""
      (_, 0) => " ({@batch_bytes} of it for a batch)"
      (0, _) => " ({@swelling_bytes} of it for swelling)"
      else => " ({@batch_bytes} of it for a batch, {@swelling_bytes} for swelling)"
    }

    missing = if @missing_gap_bytes > 0 {
      " (no gap can hold {@missing_gap_bytes} bytes again)"
    } else {
      ""
    }

    "about {@sessions_left} sessions left: losing {loss} bytes a session, "
      + "with {@free_bytes} free, less {@working_bytes} for work{parts} and {@stranded_bytes} stranded"
      + missing
  }
}

// Estimates the sessions left, or returns none if no label that has a warning or a notice is taking
// up more memory.
pub fn LeakHeap.forecast(self) -> Forecast? {
  claim never allocates

  // 1. What the labels lose in each session, and the room that their swelling blocks need.
  (loss, swelling) = @add_up_labels()
  if loss.bytes_per_session == 0.0 { return none }

  // 2. The room to leave for a session's work and a batch.
  room = Room { swelling, work: @work_room(loss), batch: @batch_room(loss) }

  // 3. The free bytes that are stranded: those in small gaps, or all of them if a gap is missing.
  free_bytes = @headroom.quiet.free_bytes
  in_small_gaps = @bytes_in_small_gaps(room)
  missing_gap_bytes = @missing_gap()
  stranded_bytes = if missing_gap_bytes > 0 { free_bytes } else { in_small_gaps }

  // 4. What the room comes to, and how long the rest will last.
  batch_bytes = room.batch.apart_from(in_small_gaps)
  swelling_bytes = swelling.at_end(@free_apart_from(room.work + batch_bytes + stranded_bytes), loss)
  working_bytes = room.work + batch_bytes + swelling_bytes
  Forecast {
    sessions_left: @sessions_to_lose(@free_apart_from(working_bytes + stranded_bytes), loss),
    bytes_per_session: loss.bytes_per_session,
    free_bytes,
    working_bytes,
    batch_bytes,
    swelling_bytes,
    stranded_bytes,
    missing_gap_bytes,
  }
}

// Step 1: the labels.

// What all the labels that have a warning or a notice lose in each session, and the session in
// which the first of them began to rise or swell.
data Loss { bytes_per_session: F64, since: Size }

fn Loss.over(self, sessions: Int) -> Int {
  (@bytes_per_session * F64(sessions)).round().to_int_clamped(-header.size_limit, header.size_limit)
}

fn LeakHeap.add_up_labels(self) -> (Loss, SwellingRoom) {
  var loss = Loss { bytes_per_session: 0.0, since: @session }, swelling = SwellingRoom {}
  @each_loss(each => {
    loss.bytes_per_session += each.bytes_per_session()
    if each.warning is some(found) { loss.since = min(loss.since, found.first.session) }
    if each.notice is some(found) {
      loss.since = min(loss.since, found.growing_since())
      swelling.add(found, @headroom.quiet.session)
    }
  })

  (loss, swelling)
}

// What one label loses, going by its warning, its notice or both.
data LabelLoss { warning: Warning?, notice: Notice? }

fn LeakHeap.each_loss(self, visit: fn(LabelLoss)) {
  for label in 0..@labels {
    each = LabelLoss { warning: @warning(u8(label)), notice: @notice(u8(label)) }
    if each.warning is not none or each.notice is not none { visit(each) }
  }
}

// The two may be about the same bytes, so a label that has both counts once, at the faster speed.
inline fn LabelLoss.bytes_per_session(self) -> F64 {
  max(@warning?.bytes_per_session() else 0.0, @notice?.bytes_per_session() else 0.0)
}

// A part of that loss, which has to come from gaps of at least this span.
data Demand { span: Size, bytes_per_session: F64, is_swelling: Bool = false }

// Calls visit with the part that its largest block grows by, and the part that its warning shows
// beyond that. Any other growth needs no gap of a known size, and is left out.
fn LabelLoss.each_demand(self, visit: fn(Demand)) {
  var swelled = 0.0
  if @notice is some(found) {
    swelled = found.largest_per_session()
    visit(Demand { span: found.largest_span(), bytes_per_session: swelled, is_swelling: true })
  }

  if @warning is some(found) {
    leaked = max(found.bytes_per_session() - swelled, 0.0)
    visit(Demand { span: found.average_span(), bytes_per_session: leaked })
  }
}

// What its average overdue block takes up, rounded down to a size that a block could have.
fn Warning.average_span(self) -> Size {
  Int(@latest.overdue_footprint / @latest.overdue).round_down(header.alignment)
}

// When its largest block would have begun to grow, at that speed. The series may be far older.
fn Notice.growing_since(self) -> Size {
  sessions = F64(@latest.largest - @first.largest) / @largest_per_session()
  @latest.session - sessions.round().to_int_clamped(0, @latest.session)
}

// What its largest block takes up.
fn Notice.largest_span(self) -> Size {
  Int(@latest.largest).round_up(header.alignment) + header_size
}

// The bytes that swelling blocks needed at the last quiet moment, and how fast that's growing.
data SwellingRoom { bytes: Size = 0, bytes_per_session: F64 = 0.0 }

// A swelling block is left twice its size, since it may have to move or double.
const swelling_factor = 2.0

// The notice is from an earlier quiet moment, if the last one hasn't been inspected yet.
fn SwellingRoom.add(edit self, notice: Notice, quiet_session: Size) {
  growth = notice.largest_per_session()
  size = F64(notice.latest.largest) + growth * F64(quiet_session - notice.latest.session)
  @bytes += whole_bytes(swelling_factor * size)
  @bytes_per_session += swelling_factor * growth
}

// However long a block goes on growing, it can't pass the size limit.
fn whole_bytes(bytes: F64) -> Size { bytes.ceil().to_int_clamped(0, 2 * header.size_limit) }

// Step 2: the room.

// The free bytes that the device needs, apart from what it loses.
data Room { work: Size, batch: BatchRoom, swelling: SwellingRoom }

// The most that a session has lately taken and then given back.
fn LeakHeap.work_room(self, loss: Loss) -> Size {
  max(most_work(@headroom.earlier, loss), most_work(@headroom.current, loss))
}

fn most_work(period: Period, loss: Loss) -> Size {
  max(period.work, period.work_while_draining - loss.over(1))
}

// The bytes that a batch needs to be full again, and the free bytes in gaps that are too small for
// its average block.
data BatchRoom { bytes: Size, in_small_gaps: Size }

// It goes by the recent batch that needs the most.
fn LeakHeap.batch_room(self, loss: Loss) -> BatchRoom {
  var batch = @headroom.current.batch
  var bytes = @bytes_to_refill(batch, loss)
  for other in [@headroom.earlier.batch, @headroom.earlier.still_draining(@headroom.quiet)] {
    needed = @bytes_to_refill(other, loss)
    if needed > bytes {
      batch = other
      bytes = needed
    }
  }

  blocks = max(batch.full.blocks - batch.drained.blocks, 1)
  average_span = max((batch.given_back() / blocks).round_down(header.alignment), header.alignment)
  BatchRoom { bytes, in_small_gaps: @bytes_in_gaps_under(average_span) }
}

// How many of the last quiet moment's free bytes the batch would take to be full again. It may have
// been full since then, if that was some time ago.
fn LeakHeap.bytes_to_refill(self, batch: Batch, loss: Loss) -> Size {
  if batch.given_back() == 0 { return 0 }
  Batch { full, drained } = batch
  now = @headroom.quiet

  // The leak went on while it drained, and so hid some of its size.
  size = batch.given_back() + loss.over(max(drained.session - max(full.session, loss.since), 0))

  // Whatever else has been taken since, apart from the leak's and what's permanent, is taken to be
  // the batch filling again.
  lost =
    loss.over(now.session - full.session) + max(now.permanent_bytes - drained.permanent_bytes, 0)
  (now.free_bytes + lost - full.free_bytes).clamp(0, size)
}

// Step 3: the gaps.

// The bytes in gaps that are too small for the leak or swelling block that will run out first.
fn LeakHeap.bytes_in_small_gaps(self, room: Room) -> Size {
  var most = 0
  @each_loss(each => each.each_demand(demand => {
    // The gap that a swelling block left as it last moved is already among the working bytes.
    vacated = if demand.is_swelling { min(demand.span, room.work) } else { 0 }
    most = max(most, @stranded_for(demand.span, room) - vacated)
  }))

  most
}

// The bytes that will be left in gaps too small for this span, once the demands for gaps at least
// that large have used up the others. Until then, the smaller demands draw on them.
fn LeakHeap.stranded_for(self, span: Size, room: Room) -> Size {
  var larger = room.swelling.bytes_per_session, smaller = 0.0
  @each_loss(each => each.each_demand(demand => {
    speed = demand.bytes_per_session
    if demand.span >= span { larger += speed } else { smaller += speed }
  }))

  if larger == 0.0 { return 0 }
  too_small = @bytes_in_gaps_under(span)
  usable =
    @free_apart_from(room.work + room.batch.apart_from(too_small) + room.swelling.bytes + too_small)
  drawn = F64(usable) * smaller / larger
  too_small - drawn.ceil().to_int_clamped(0, too_small)
}

inline fn LeakHeap.bytes_in_gaps_under(self, span: Size) -> Size {
  @arena.stranded_bytes(@region[@arena_at()..], span)
}

// The span of a block that was lately given back, if no gap could hold it now, or else 0.
fn LeakHeap.missing_gap(self) -> Size {
  span = max(@headroom.earlier.vacancy.wanted_span(), @headroom.current.vacancy.wanted_span())
  if span < header_size { return 0 }
  if @arena.find_room(@region[@arena_at()..], span) is none { span } else { 0 }
}

// Step 4: the sessions left.

// What the batch needs, apart from gaps that it can use and a leak can't. Those mustn't count
// twice.
fn BatchRoom.apart_from(self, stranded_for_leak: Size) -> Size {
  max(@bytes - max(stranded_for_leak - @in_small_gaps, 0), 0)
}

// How large the room will be once it and the loss have taken all the usable bytes.
fn SwellingRoom.at_end(self, usable_bytes: Size, loss: Loss) -> Size {
  require loss.bytes_per_session > 0.0

  share = @bytes_per_session / (loss.bytes_per_session + @bytes_per_session)
  @bytes + whole_bytes(share * F64(max(usable_bytes - @bytes, 0)))
}

// What was free at the last quiet moment, less these bytes that are no use to a leak.
fn LeakHeap.free_apart_from(self, unusable: Size) -> Size {
  max(@headroom.quiet.free_bytes - unusable, 0)
}

// How many more sessions will fit, counting the current one, if these bytes were left to lose at
// the last quiet moment.
fn LeakHeap.sessions_to_lose(self, bytes: Size, loss: Loss) -> Size {
  require loss.bytes_per_session > 0.0

  sessions = F64(bytes) / loss.bytes_per_session
  max(sessions.floor().to_int_clamped(0, 1 << 56) - (@session - @headroom.quiet.session), 0)
}
