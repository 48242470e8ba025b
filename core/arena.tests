import random
import ./header { BlockSize }

// The model is the list of live blocks in order of address. Whatever lies between them is free.
data Placed { at: Int, size: Int, fill: u8 }

fn Placed.end(self) -> Int { @at + 8 + @size.round_up(8) }

fn gaps(live: [Placed], start: Int, end: Int) -> List<Int> {
  var sizes = List<Int>(), from = start
  for block in live {
    sizes.push(block.at - from)
    from = block.end()
  }

  sizes + [end - from]
}

fn plain_header(size: BlockSize) -> Header { Header.new(:watched, size, 0, 0) }

fn Arena.allocate(edit self, edit memory: [u8], block: Header) -> Offset? {
  at = try @find_room(memory, block.span())
  @place(edit memory, at, block)
  at
}

test "blocks never overlap, keep their bytes, and are refused only if no gap fits" (seed: u64) {
  var rng = random.new(seed)
  var memory = List.filled(600 + rng.below(6000), u8(0))
  var arena = try Arena.new(edit memory)
  end = memory.size.round_down(8) - 8
  start = end - arena.capacity
  var live = List<Placed>()

  for _ in 0..420 {
    if live.is_empty() or rng.below(7) < 3 {
      size = rng.below([9, 60, 200, 900][rng.below(4)])
      fits = gaps(live, start, end).any(gap => gap >= max(8 + size, 16))
      placed = arena.allocate(edit memory, plain_header(size))
      expect (placed is not none) == fits
      at = placed else continue
      block = Placed { at, size, fill: u8(rng.below(256)) }
      expect at % 8 == 0 and start <= at and block.end() <= end
      expect live.all(other => other.end() <= at or block.end() <= other.at)
      memory[at + 8..at + 8 + size].fill(block.fill)
      live.insert(live.count(other => other.at < at), block)
    } else if rng.below(2) == 0 {
      var block = live.remove(rng.below(live.size))
      size = max(block.size + rng.below([17, 200, 900][rng.below(3)]) * (rng.below(3) - 1), 0)
      reach = live.first_where(other => other.at > block.at)?.at else end
      found = arena.find_room_to_resize(memory, block.at, plain_header(size).span())
      expect (found is not none) == gaps(live, start, end).any(gap => gap >= 8 + size)
      expect (found == block.at) == (block.at + 8 + size <= reach)
      if found is some(to) {
        pattern = List.filled_by(min(size, block.size), at => u8(at % 251))
        memory[block.at + 8..][..pattern.size].copy_from(pattern)
        arena.resize(edit memory, block.at, to, plain_header(size))
        expect memory[to + 8..].starts_with(pattern)
        block = Placed { ..block, at: to, size }
        expect to % 8 == 0 and start <= to and block.end() <= end
        expect live.all(other => other.end() <= to or block.end() <= other.at)
        memory[to + 8..to + 8 + size].fill(block.fill)
      }

      live.insert(live.count(other => other.at < block.at), block)
    } else {
      block = live.remove(rng.below(live.size))
      expect memory[block.at + 8..block.at + 8 + block.size].all(byte => byte == block.fill)
      arena.free(edit memory, block.at)
    }

    expect arena.free_bytes == arena.capacity - live.sum(block => block.end() - block.at)

    span = 16 + 8 * rng.below([20, 200][rng.below(2)])
    expect arena.stranded_bytes(memory, span)
      == gaps(live, start, end).filter(gap => gap < span).sum()
  }

  var visited = List<(Int, Int)>()
  for page in 0..arena.pages {
    for at in arena.blocks_in(memory, page) { visited.push((at, Header.load(memory, at).size())) }
  }

  expect visited == live.map(block => (block.at, block.size))
  offsets = List.filled_by(memory.size + 600, at => at)
  expect offsets.filter(at => arena.has_block(memory, u32(at))) == live.map(block => block.at)

  // Once everything is freed, the gaps have joined into one.
  rng.shuffle(edit live)
  for block in live { arena.free(edit memory, block.at) }
  expect arena.allocate(edit memory, plain_header(arena.capacity - 8)) == start
}

test "a nearly full arena finds the one gap that fits, behind a smaller one of its class" {
  var memory = List.filled(4096, u8(0))
  var arena = try Arena.new(edit memory)
  var offsets = List<Offset>()
  for size in [1040, 8, 1024] {
    offsets.push(try arena.allocate(edit memory, plain_header(size)))
  }

  expect arena.allocate(edit memory, plain_header(arena.free_bytes - 8)) is not none
  arena.free(edit memory, offsets[0])
  arena.free(edit memory, offsets[2])
  expect arena.allocate(edit memory, plain_header(1041)) is none
  expect arena.allocate(edit memory, plain_header(1040)) == offsets[0]
}

test "memory of any small size is either refused or can hold a block" {
  for size in 0..700 {
    var memory = List.filled(size, u8(0))
    var arena = Arena.new(edit memory) else {
      expect size < 192
      continue
    }

    expect arena.allocate(edit memory, plain_header(arena.capacity - 8)) is not none
    expect arena.allocate(edit memory, plain_header(0)) is none
  }
}

expect class_of(size_limit - 1) == max_classes - 1
