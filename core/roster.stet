// A plain record of the live blocks, which only proofs keep. The heap's claims say what each call
// does to it, and that the headers, the counts and the censuses all agree with it.

import ./header { Header, Status, max_age, size_at, size_limit, stamp_period, status_at }
import ./spans { Spans }
import ./words { word }

// Unlike a header's, this session of birth never comes round.
pub data Entry { label: u8, size: Size, born: Size, is_permanent: Bool = false }

pub spec fn Entry.age(self, session: Int) -> Int { min(session - @born, max_age) }

pub spec fn Entry.is_overdue(self, session: Int, usual_lifetime: Int) -> Bool {
  not @is_permanent and @age(session) > usual_lifetime
}

// Each live block's entry, at the offset of its header.
pub spec data Roster { entries: SpecMap<Int, Entry> }

pub spec fn nobody() -> Roster {
  opaque

  claim every at: Int { result.at(at) is none }

  Roster { entries: SpecMap<Int, Entry>() }
}

pub spec fn Roster.at(self, at: Int) -> Entry? {
  opaque

  claim result is none or 0 <= at < size_limit

  if 0 <= at < size_limit { @entries.get(at) } else { none }
}

pub spec fn Roster.with_entry(self, at: Int, entry: Entry?) -> Roster {
  opaque

  claim if 0 <= at < size_limit {
    every other: Int {
      result.at(other) == if other == at { entry } else { @at(other) }
    }
  }

  if at < 0 or at >= size_limit { return self }
  Roster {
    entries: if entry is some(block) {
      @entries.with_entry(at, block)
    } else {
      @entries.without(at)
    },
  }
}

// Whether it has an entry for just these blocks, and each agrees with the block's header.
pub spec fn Roster.is_of(self, blocks: Spans, memory: [u8], session: Int, pages: Int) -> Bool {
  opaque

  every at: Int {
    if @at(at) is some(entry) {
      blocks.at(at) != 0 and entry.is_at(memory, at, session, pages)
    } else {
      blocks.at(at) == 0
    }
  }
}

// A watched block is marked as ancient, at the latest, when its page next has a turn after it
// reaches max_age. That's long before its stamp comes round.
pub spec fn Entry.is_at(self, memory: [u8], at: Int, session: Int, pages: Int) -> Bool {
  opaque

  age = session - @born
  size_at(memory, at) == @size
    and word(memory, at + 4) == @born % stamp_period * 256 + @label
    and age >= 0
    and match status_at(memory, at) {
      1 => not @is_permanent and age + next_turn(at / 512, session, pages) <= max_age + pages
      2 => not @is_permanent and age >= max_age
      3 => @is_permanent
      else => false
    }
}

// How many sessions have to end before this page is next searched for ancient blocks.
spec fn next_turn(page: Int, session: Int, pages: Int) -> Int {
  opaque

  claim if 0 <= page < pages and session >= 0 { 1 <= result <= pages }

  if pages <= 0 { return 0 }
  if page > session % pages { page - session % pages } else { page - session % pages + pages }
}

// Whether all that the header says of its block in this session is true.
pub spec fn Entry.has_header(self, block: Header, session: Size) -> Bool {
  block.label() == @label
    and block.size() == @size
    and (block.status() is :permanent) == @is_permanent
    and @born <= session
    and (@is_permanent or block.age(session) == @age(session))
}

pub proof fn header_is_true(
  entry: Entry,
  block: Header,
  memory: [u8],
  at: Int,
  session: Size,
  pages: Int,
) {
  require entry.is_at(memory, at, session, pages),
    block.is_at(memory, at),
    0 <= at / 512 < pages <= size_limit / 512,
    at >= 0

  claim entry.has_header(block, session)
}

// Whether the header at this offset is the same in both, apart from its note of a gap before it.
pub spec fn has_same_header(before: [u8], after: [u8], at: Int) -> Bool {
  size_at(after, at) == size_at(before, at)
    and status_at(after, at) == status_at(before, at)
    and word(after, at + 4) == word(before, at + 4)
}

pub proof fn being_born(entry: Entry, block: Header, memory: [u8], at: Int, pages: Int) {
  require block.is_at(memory, at),
    0 <= at < 512 * pages,
    block.status() == if entry.is_permanent { Status.permanent } else { Status.watched }
  require block.size() == entry.size,
    block.label() == entry.label,
    block.birth() == entry.born % stamp_period

  claim entry.is_at(memory, at, entry.born, pages)
}

// A resized block's header is true in any page, since it's marked as ancient if that's due.
pub proof fn being_resized(
  entry: Entry,
  was: Header,
  size: Size,
  memory: [u8],
  at: Int,
  session: Size,
  pages: Int,
) {
  require entry.has_header(was, session), was.status() is not :gap, 0 <= at < 512 * pages
  require size_at(memory, at) == size,
    word(memory, at + 4) == entry.born % stamp_period * 256 + entry.label
  require status_at(memory, at) == if was.is_due(session) { 2 } else { Int(was.status()) }

  claim Entry { ..entry, size }.is_at(memory, at, session, pages)
}

// What the end of a session does to the status of a block whose page has its turn.
pub spec fn aged_status(memory: [u8], at: Int, session: Int) -> Int {
  age = (session - word(memory, at + 4) / 256).floor_mod(stamp_period)
  if status_at(memory, at) == 1 and age >= max_age { 2 } else { status_at(memory, at) }
}

pub proof fn is_due(block: Header, memory: [u8], at: Int, session: Size) {
  require block.is_at(memory, at)

  claim aged_status(memory, at, session)
    == if block.status() is :watched and block.age(session) == max_age {
      2
    } else {
      status_at(memory, at)
    }
}

pub proof fn aging(entry: Entry, before: [u8], after: [u8], at: Int, session: Int, pages: Int) {
  require entry.is_at(before, at, session, pages), 0 <= at < 512 * pages, pages <= size_limit / 512
  require size_at(after, at) == size_at(before, at), word(after, at + 4) == word(before, at + 4)
  require status_at(after, at)
    == if at / 512 == (session + 1) % pages {
      aged_status(before, at, session + 1)
    } else {
      status_at(before, at)
    }

  claim entry.is_at(after, at, session + 1, pages)
}
