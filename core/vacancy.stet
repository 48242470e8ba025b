// Free bytes are no use to a block unless they're in one gap. This follows the largest block that
// has been given back, so that a forecast can tell whether it could come again.

import ./header { Header }

pub type Vacancy {
  // What the block took up, or 0 if none has been given back.
  span: Size = 0,
  label: u8 = 0,

  // How many blocks like it have come since, and are still there.
  successors: Size = 0,
}

pub fn Vacancy.new() -> Vacancy { Vacancy {} }

// The gap that the block needs, or 0 if it has come again.
pub fn Vacancy.wanted_span(self) -> Size {
  if @successors == 0 { @span } else { 0 }
}

pub inline fn Vacancy.after_arrival(edit self, block: Header) {
  @successors += Int(@is_like(block))
}

// The block is gone, or has a new size, or is permanent now. That gave back this many bytes.
pub inline fn Vacancy.after_departure(edit self, block: Header, given_back: Size) {
  if given_back >= @span {
    self = Vacancy { span: given_back, label: block.label() }
  } else {
    // It may have come too early to be counted.
    @successors = max(@successors - Int(@is_like(block)), 0)
  }
}

// A batch's block may be smaller in some rounds, or be handed over before it's freed.
inline fn Vacancy.is_like(self, block: Header) -> Bool {
  block.span() == @span or (block.label() == @label and 4 * block.span() > @span)
}
