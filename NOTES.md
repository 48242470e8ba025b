# Notes

## Rules that must always hold
1. My bytes are mine: no two live blocks overlap, and the heap never writes inside one. Resizing
   keeps the bytes that still fit, and touches no other block. A resize or a handover that's refused
   changes nothing.
2. The live count and bytes of each label are exact, whatever I call, even with a bad handle.
3. A block that I declared permanent is never a suspect, and never counts toward swelling. It stays
   permanent when it's handed over.
4. A label whose population stays level is never a suspect. Level means that it doesn't keep growing,
   so a cycle is level, and so is a fixed pool whose blocks grow old. A label that really grew may
   stay a suspect for a while after it stops. The limits, which README.md gives, are a cycle's first
   few rounds, a slow drift, and a pool that grows old among many changing peers.
5. A label that keeps leaking is flagged, even among short spikes and after cleanups, and the warning
   gives the true counts behind it. README.md gives the limits.
6. Inspection never frees or moves anything, and each of its steps is small.
7. Tracking adds only a few bytes to a block, and the heap takes no more memory once it's made.
8. A label only starts swelling when its largest block has grown.
9. Handing over never moves a block, and never fails for lack of memory.
10. Parting with old blocks never makes a leak that goes on look slower than it is. That means the
    blocks that are old by the rule under "Old blocks" below.

## Other rules
### Blocks and calls
- Nothing ties a handle to one heap. A block can take a freed handle's address by being allocated,
  moving or being handed over.
- A block may have 0 bytes, but allocating one still needs a gap of 16.
- A block that has to move slides into the gap before it, if that makes enough room. If it moves clear
  of its old place, both places count toward that session's working bytes.
- Handing over to a label that the heap doesn't have panics, even if the handle isn't live.
- `quiet_moment` does nothing while an inspection is under way, or until another session has ended.
  `end_session` also takes one step of any inspection that's under way.

### Lifetimes
- A label learns nothing from its overdue blocks from the census that accuses it to the one that
  clears it, even while its warning is withheld. At other times, freeing old blocks teaches it a long
  lifetime if they're over 1% of its frees, and a later leak isn't overdue until it's that old. Make
  them permanent first to avoid that.
- A label that has never freed a block is taken as leaking, unless `allow_lifetime` says otherwise.
- A histogram's counts are halved when one would pass 65,535, so old habits fade.
- A label whose usual lifetime reaches 2^22 sessions has no overdue blocks.

### Warnings and notices
- A warning's counts are those of the last quiet moment, so they include blocks that were freed,
  handed over or made permanent since. It's withheld until the next census once the label has been
  down to the blocks that it began to rise with, or has made as many overdue blocks permanent as it
  gained. A suspect is cleared if it keeps under half of the overdue blocks that it gained, and fewer
  than 8.
- **Highs.** A label is a suspect after 8 rises, if it has gained more than twice what its overdue
  count has lately fallen by, and only at a quiet moment when its population sets a new high. That ends
  when it frees what it gained, or has gone without a rise for 8 times its average pause.
- **Waits.** A label that isn't yet a suspect gets 8 quiet moments for its next rise, and twice as
  many after each series of rises that ends (four times, after 8 rises that were given back), so a
  noisy label's waits grow about as long as its life so far. Its highs remember a spike for up to two
  waits. A fall of eight times the label's earlier ones is a one-off, and its waits start short again.
  One of under four times is never taken for that.
- **Floors.** A floor accuses a label once its overdue blocks have risen 8 times, if both counts have
  gained a quarter more than its furthest fall, not just because young blocks grew old, and the label
  goes on to gain 8 more blocks. That ends when the label frees what it gained, when the later half of
  the rises brought no more blocks in all, or after three stretches without a rise (five of the
  longest). A floor remembers its furthest fall for good, but forgets it the first three times that
  growth which it had found ends. Its warning counts one rise for a stretch, and is only given while
  the highs give none.
- **Swelling** goes by a label's largest block at each quiet moment, resized or new, or 0 if it has
  none. The last peak starts at 0, and is never forgotten. A peak begins a series if none is open, and
  each later one is a rise, however long the pause. The series ends when the block shrinks to the size
  that began it or less, but not while it stays there, or because its notice is withheld. Once
  swelling, it also ends if it goes without a rise for four times the longest pause between two of its
  rises, and at least 8 quiet moments. Declaring or handing over a block that's already permanent
  withholds no notice.

### The forecast
- **Speed.** A forecast uses the faster of a leak's speed since it began and over its last 32 to 64
  rises, so among frequent spikes it can lag behind a leak that gets worse, and is gloomy during one.
  There is none if the suspects' overdue bytes aren't growing, even with their old blocks added back.
  A notice's speed is the fastest growth of its bytes or its largest block, since its series began or
  over its last 4 to 8 rises (fewer before its 8th), and adds no old blocks back. A label that has both
  counts once, at the faster speed.
- **Lately** means in this period of 512 sessions or the one before. A period only ends at a quiet
  moment, but every session counts, however seldom those come.
- **Old blocks.** The overdue blocks that a label parts with between two quiet moments are all old if
  one of them was overdue before its rises began, or in the first quarter of the time since. They're
  also old if its overdue blocks and bytes both fell (just its bytes, if one was resized), and one had
  been overdue for a sixteenth of that time. A floor also asks for as many sessions as its stretch has
  quiet moments. An old block that grows takes back bytes that were added, so that a buffer isn't lost
  at each shrink. When the usual lifetime grows, all the bytes that stop being overdue are added back.
- **Batches.** A batch is any rise in the whole heap's free bytes from one session to a later one, so
  shrinking a block counts as one. They're read at the quiet moment after a session, or as it ends if
  there's none. What's taken after it drains counts as the batch filling again, unless it's permanent,
  a suspect's or a swelling label's. Stranded gaps that its average block fits count toward its room.
  One that's still draining as a period ends gets its room too.
- **Room for swelling** goes by the largest block's own speed, and not the label's.
- **Gaps** are judged as they are when `forecast` is called, by each suspect's average overdue block
  and each swelling block, and it goes by the one that will run out of them first. The gap that a
  swelling block has just left isn't stranded.
- **A missing gap.** A block that was given back counts as back while a later one is live that takes
  up just as much, or that has its label and over a quarter of its size. A permanent one doesn't count.
  A block that shrank needs a gap for the bytes that it gave up.
