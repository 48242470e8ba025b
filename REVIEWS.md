# Reviews

## 2027-01-07, of commit 5873606
Two bugs, both in the forecast. Every case below uses `LeakHeap.new(65_536, labels: 2)`. Sessions count from 1, and each ends with a quiet moment and a full inspection, unless the case says otherwise.

### What I tried
- 3,000 heaps with 20,000 random calls each, including resizes and handovers between an inspection's steps, with up to 256 labels and `rises` from 1 to 8. Bytes, ages, live bytes and overdue counts agreed with a plain list, nothing panicked, and freeing everything left one gap.
- Every region size under 3,000, with forged handles. Each was refused or worked.
- 600 repeating cycles, each joined by a leak after 30,000 sessions. Every leak was found. False warnings stopped within 10 rounds.
- Forecasts against the session in which memory really ran out, the demo, and the gaps that README.md and NOTES.md name. I left the largest region to test/real-size.sh, and didn't run that.

### Bug 1: the forecast vanishes, or is 100 times too hopeful, once a suspect parts with a large old block
**Input.** Session 1 allocates a table of 20,000 bytes under label 0. Every tenth session loses 1,000 bytes under label 0. Session 200 begins by making the table permanent, as a user would after `each_overdue` had pointed it out. Handing it to label 1 gives the same results.

**Right answer.** The leak and the free bytes haven't changed, and the device still fails in session 430. So after session 210 it's losing 100.8 bytes a session with about 211 sessions left, which is what the heap says if the table is left alone. NOTES.md says that a forecast goes by the leak's speed, and is only missing if the overdue bytes aren't growing.

**What it did.** The warning stands, but there's no forecast after sessions 200 to 209. After 210 it says `about 28052 sessions left: losing 0.760000 bytes a session`. After 300 it says 385, with 129 left.

Other inputs that show it:
- The table has 32,000 bytes, and is made permanent or handed over in session 100. There's never a forecast again, though the overdue bytes go from 10,080 to 30,240, and the device fails in 310.
- With no table, each session loses 40 bytes, and session 1,000 ends by freeing them all. After 1,016 it says `about 20440 sessions left: losing 0.709360 bytes a session`, and over 14,000 up to 1,023. It's losing 48, and fails in 2,303.

### Bug 2: the forecast forgets much of a regular job's room between its runs
**Input.** Each session loses 8 bytes under label 0. Every 100th then allocates 30,000 bytes under label 1, and frees them in the same session.

**Right answer.** The job has run 20 times when it fails, in session 2,100. README.md says that the forecast "leaves room for a session's own work", and gives no limit to that. So after session 2,099 it should say 0. It does, if each job's block is kept until the next session and so counts as a batch.

**What it did.** After session 2,000 it says 30 sessions. Then the forecast rises while memory falls, and after 2,099 it says `about 536 sessions left: losing 16.0 bytes a session, with 28912 free, less 20330 for work and 0 stranded`. Just before the device fails, a job every 50 sessions is promised 310 more, and one every 500 is promised 1,147.

### Gaps for the owner to decide
README.md or NOTES.md allows for each of these, but they could hurt a user. In 1 to 8 **the device runs out with no warning or notice of that growth,** and 1 to 4 sit badly with rule 5 of NOTES.md, "A label that keeps leaking is flagged".

1. **One old block can excuse a later leak.** Label 0 allocates a block in session 1, hands it to label 1 in 1,100, and then loses 40 bytes in each session. It fails in 2,402. Freeing 20 such blocks does the same.
2. **Retries hide a leak.** Each session adds 40 bytes to an outbox that never drains. Every fifth hands all of them to the network's label and back. It fails in 1,303. A buffer that gains 16 bytes a session and changes label every fifth fails in 3,906.
3. **A leak in rare, large steps needs far more than 8 of them.** Losing 5,000 bytes every 100th session fails in 1,300, after 12 losses. Losing 100 blocks of 40 bytes every 5,000th fails in 70,000, after 13. This follows from the waits in NOTES.md, but README.md just says "Pauses between rises are allowed".
4. **Repeated cleanups end the warnings.** Each session loses 40 bytes, and all are freed every 1,200 sessions, ten times. The last warning is at 5,999, and it fails in 13,303.
5. **A permanent block that's handed over and lost is never reported.** With one of 40 bytes in each session, it fails in 1,303. This is the open question in NOTES.md.
6. **A notice can be withheld for good.** A buffer gains 16 bytes a session, and every tenth session replaces a small block of the same label and makes it permanent. With `inspect(8)` once a session, it fails in 3,905.
7. **A larger block hides growth.** Beside a fixed block of 2,000 bytes, 50 small ones of the same label gain a byte each in every session. It fails in 865.
8. **A block that's already large has no room for 8 rises.** One of 50,000 bytes that gains 8 a session fails in 1,562.
9. **A stale handle can free someone else's block.** Allocate under label 0, hand the block over and free it, and allocate under label 0 again in that session. Freeing the first handle then frees the new block. That's an ordinary order of calls for two messages in one session.
10. **Some leaks are found late.** A queue that takes two blocks of 40 bytes a session and frees its oldest is first warned of in 1,031, and fails in 1,302. Among spikes that last 2,500 sessions in each 4,000, a leak was found after 4,860 of its 10,360 sessions.
11. **Fragmentation makes a forecast late.** At session 4,000 the demo is promised 256 sessions, and it fails in 4,035. A buffer that's replaced by one 16 bytes larger in each session, before a leak of 8 bytes, is promised 851 at session 100, and fails in 753.
12. **A level pool can be warned of briefly.** A pool of 300 that grew old among a thousand peers was, for 12 sessions, on 2 of 80 simulated devices.

## 2027-01-07, a second review, of commit 6037a46
Five more bugs: one leak that's missed, and four wrong forecasts. The two above are still open. The heap and the sessions are as above, unless the case says otherwise. A block that's "held for 2" from session 1 is freed as session 3 ends.

### What I tried
- The largest region, by test/real-size.sh, which passes. README.md's example, in another program after `stet add`, prints what it says.
- 400 heaps of 8 KiB to the largest, with 20,000 random steps each and a forecast after every one. They had huge blocks, `allow_lifetime` at its limit, the largest `start` and `steps`, and `rises` from 1 to 2^32 - 1. Nothing panicked, and freeing everything left one gap.
- 300 labels with one cycle inside another, with quiet moments up to 37 sessions apart and `rises` of 4 to 16. In 300,000 sessions, the last false warning was at 8,408.
- Rare leaks among spikes, and forecasts beside batches that are one large block, drain slowly or pass between quiet moments. A forecast for 256 suspects took 3 ms.

### Bug 3: short spikes hide a rare leak until memory runs out
**Input.** Every 400th session allocates a backlog of blocks of 8 bytes under label 0, held for 5. It has `200 + rng.below(301)` of them, from `random.new(1)`. Every 2,500th session then loses 400 bytes under label 0.

**Right answer.** A warning that comes early and stays. Without the spikes, it stands from session 45,000 to the end. README.md says that a spike which is shorter than a stretch doesn't move a floor, "however high or frequent it is", and that a floor's rises only end after three stretches without one, which is 3,072 quiet moments. Rule 5 of NOTES.md says that a leak is flagged "even after spikes".

**What it did.** There's never a warning, and the device fails in 336,800, with 134 lost blocks and no other blocks between the spikes. With exactly 200 blocks in each spike, it's only warned of during the one spike after a loss, which is 620 sessions of 362,799. A loss every 3,000 or 4,000 sessions does the same. One every 2,000 is found, and stays found.

### Bug 4: the forecast promises 1,484 sessions when no gap can hold the batch
**Input.** Sessions 1, 11, 21 and so on allocate 24,000 bytes under label 1, held for 2. Each session then loses 8 bytes under label 0.

**Right answer.** 0 after session 920, since the very next call is the batch's allocation, and it's refused. README.md says that the forecast leaves room for a batch and "for gaps that are already too small to use". This isn't fragmentation that's still to come, since every gap is already too small.

**What it did.** It says `about 1484 sessions left: losing 16.0 bytes a session, with 47776 free, less 24017 for work (24008 of it for a batch) and 0 stranded`. If the device carries on, every later batch is refused, and after 48 refusals the forecast at session 1,400 is still 1,005. I tried 21 such devices, with blocks of 4,000 to 28,000 bytes every 10, 50 or 100 sessions, and 12 failed just after being promised 237 to 1,734 more.

### Bug 5: a batch gets no room if it drains no faster than the leak grows
**Input.** Call `allow_lifetime(1, 512)`. Sessions 1, 501 and 1,001 allocate 480 blocks of 40 bytes under label 1, held for 1, 2, 3 and so on up to 480. Each session then loses 40 bytes under label 0.

**Right answer.** 0 after session 1,000, since the batch needs 23,040 bytes and 14,496 are free. README.md says that "any cycle of up to 512 is covered". With a slower leak, of 32 bytes, it does say 0. NOTES.md's "any rise in the whole heap's free bytes" leaves this batch out, but the worse leak shouldn't get the more hopeful forecast.

**What it did.** It says `about 301 sessions left: losing 48.0 bytes a session, with 14496 free, less 29 for work and 0 stranded`, and the device fails in 1,001.

### Bug 6: a batch's room is kept more than once if some sessions have no quiet moment
**Input.** This is the first test of tests/batches.tests, with fewer quiet moments. Call `allow_lifetime(1, 50)`. Each session allocates 632 bytes under label 1 and loses 8 under label 0, and every 50th ends by freeing label 1's blocks. Only every 30th session ends with a quiet moment and a full inspection.

**Right answer.** The device fails in 1,900, and README.md says that a forecast can be "up to a cycle early". So after session 1,500 it should say 350 to 400. It says 405 if every session has a quiet moment.

**What it did.** It first says 0 after session 1,076. After 1,500 it says `about 0 sessions left: losing 16.0 bytes a session, with 38496 free, less 45280 for work (25600 of it for a batch) and 0 stranded`, though the whole batch takes 32,000. Inspecting in small steps does the same. If each session ends with `quiet_moment()` and `inspect(8)`, it says 12 after session 1,500, and with `inspect(1)` it first says 0 after 603.

### Bug 7: gaps that a session's own work uses are taken off twice
**Input.** Session 1 allocates 40 bytes and then a permanent 8 bytes under label 1, 500 times, and ends by freeing the blocks of 40. In each later session, every tenth first loses 120 bytes under label 0, and all allocate 500 blocks of 40 bytes under label 1 and then free them.

**Right answer.** The work fits exactly in the gaps that are too small for the leak, and the device fails in 2,390. So after session 1,500 it should say about 890. NOTES.md lets such gaps count toward a batch's room, and README.md gives no reason for a forecast to be this early.

**What it did.** It first says 0 after session 510, with 1,879 left. After 1,500 it says `about 0 sessions left: losing 12.8 bytes a session, with 35296 free, less 24000 for work and 24000 stranded`.

### More gaps for the owner to decide
README.md or NOTES.md allows for each of these, but they could hurt a user.

13. **The warning goes once memory has run out.** Each session loses 40 bytes, and the device carries on when that's refused, from 1,303. After 1,310 there's no warning and no forecast, since the population is level. So whoever comes to look at the broken device finds no suspect.
14. **A work buffer that keeps growing is never noticed.** Session n allocates 16 × n bytes and frees them. It fails in 3,906, with no warning, notice or forecast.
15. **The forecast leaves out permanent blocks that keep coming.** Each session loses 8 bytes, and adds a permanent 100. At session 100 it's promised 3,106, and it fails in 489.
16. **A new long-lived block takes a batch's room unseen.** Beside a leak of 8 bytes a session, sessions 1, 501 and so on hold 500 blocks of 40 bytes for 1. Session 1,100 adds a cache of 16,000 bytes. After 1,500 it's promised 905, and it fails in 1,501.
17. **Two batches that seldom meet get the room of one.** With three labels, one batch comes every 300 sessions and another every 500, each of 400 blocks of 40 bytes held for 1. Every second session loses 8 bytes. After 2,999 it's promised 2,332, and it fails in 3,000.
18. **One late resize can give a notice for 40,000 sessions.** A buffer doubles from 128 to 16,384 bytes in sessions 1 to 8, goes to 17,000 in 10,001, and never grows again. It has a notice until 49,972, and at 11,000 is told that it has 2,496 sessions left.
19. **A full heap's allocations can be very slow.** Fill a heap, and free n separate blocks of 128 bytes and then n of 120. Allocating n blocks of 128 bytes took 0.13 s for 10,000 and 11 s for 80,000, or about 3,000 times the usual 50 ns each.
