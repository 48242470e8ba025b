// A car charger with a 64 KiB heap, and a bug: it forgets to free a receipt when a card is
// declined. The demo lets it run until memory is gone, to show how good the forecasts were.

import random
import slowleak { Block, Label, LeakHeap }

type Kind = settings | message | receipt | history

fn Kind.label(self) -> Label { u8(Int(self)) }

const history_size = 50

type Charger { heap: LeakHeap, history: Deque<Block> = Deque(), rng: random.Rng = random.new(7) }

fn Charger.new() -> Charger {
  var heap = LeakHeap.new(64 * 1024, labels: Kind.all.size)
  heap.make_permanent(heap.allocate(Kind.settings.label(), 4000))

  // The history frees nothing until it's full, so until then it would look like a leak.
  heap.allow_lifetime(Kind.history.label(), history_size)
  Charger { heap }
}

fn Charger.charge(edit self) {
  message = @heap.allocate(Kind.message.label(), 500 + @rng.below(2500))
  receipt = @heap.allocate(Kind.receipt.label(), 40)
  if edit @heap.bytes(receipt) is some(bytes) { bytes.store_le32(0, u32(@rng.below(10_000))) }

  @history.push_back(@heap.allocate(Kind.history.label(), 120))
  if @history.size > history_size and @history.pop_front() is some(oldest) { @heap.free(oldest) }
  @heap.free(message)

  is_declined = @rng.below(5) == 0
  if is_declined { return }  // Here's the bug.
  @heap.free(receipt)
}

fn Charger.rest(edit self) {
  @heap.end_session()
  _ = @heap.quiet_moment()

  // Real firmware would take a few steps each time around its idle loop.
  while not @heap.inspect(steps: 8) {}
}

fn print_suspects(heap: LeakHeap) {
  heap.each_warning(warning => {
    Console.print("Suspect: {Kind.all[warning.label]}\n  {warning}")
    _ = heap.each_overdue(warning.label, start: 0, steps: 128, (block, age) => {
      card = (heap.bytes(block) else panic("an overdue block is live")).load_le32(0)
      Console.print("  address {block.address()}, age {age}, card {card.zero_pad(4)}")
    })
  })
}

fn main() {
  var charger = Charger.new(), has_warned = false
  loop {
    charger.charge() catch e {
      Console.print("Session {charger.heap.session} failed: {e}")
      return
    }

    charger.rest()
    forecast = charger.heap.forecast() else continue
    if not has_warned { print_suspects(charger.heap) }
    if not has_warned or charger.heap.session % 1000 == 0 {
      Console.print("Session {charger.heap.session}: {forecast}")
    }

    has_warned = true
  }
}
