# Reviews

## 2027-01-07, of commit 5873606
Two bugs, both in the forecast. Every case below uses `LeakHeap.new(65_536, labels: 2)`. Sessions count from 1, and each ends with a quiet moment and a full inspection, unless the case says otherwise.

### What I tried
- 3,000 heaps with 20,000 random calls each, including resizes and handovers between an inspection's steps, with up to 256 labels and `rises` from 1 to 8. Bytes, ages, live bytes and overdue counts agreed with a plain list, nothing panicked, and freeing everything left one gap.
- Every region size under 3,000, with forged handles. Each was refused or worked.
- 600 repeating cycles, each joined by a leak after 30,000 sessions. Every leak was found. False warnings stopped within 10 rounds.
- Forecasts against the session in which memory really ran out, the demo, and the gaps that README.md and NOTES.md name. I left the largest region to test/real-size.sh, and didn't run that.

### Bug 1: the forecast vanishes, or is 100 times too hopeful, once a suspect parts with a large old block
**Input.** Session 1 allocates a table of 20,000 bytes under label 0. Every tenth session loses 1,000 bytes under label 0. Session 200 begins by making the table permanent, as a user would after `each_overdue` had pointed it out. Handing it to label 1 gives the same results.

**Right answer.** The leak and the free bytes haven't changed, and the device still fails in session 430. So after session 210 it's losing 100.8 bytes a session with about 211 sessions left, which is what the heap says if the table is left alone. NOTES.md says that a forecast goes by the leak's speed, and is only missing if the overdue bytes aren't growing.

**What it did.** The warning stands, but there's no forecast after sessions 200 to 209. After 210 it says `about 28052 sessions left: losing 0.760000 bytes a session`. After 300 it says 385, with 129 left.

Other inputs that show it:
- The table has 32,000 bytes, and is made permanent or handed over in session 100. There's never a forecast again, though the overdue bytes go from 10,080 to 30,240, and the device fails in 310.
- With no table, each session loses 40 bytes, and session 1,000 ends by freeing them all. After 1,016 it says `about 20440 sessions left: losing 0.709360 bytes a session`, and over 14,000 up to 1,023. It's losing 48, and fails in 2,303.

### Bug 2: the forecast forgets much of a regular job's room between its runs
**Input.** Each session loses 8 bytes under label 0. Every 100th then allocates 30,000 bytes under label 1, and frees them in the same session.

**Right answer.** The job has run 20 times when it fails, in session 2,100. README.md says that the forecast "leaves room for a session's own work", and gives no limit to that. So after session 2,099 it should say 0. It does, if each job's block is kept until the next session and so counts as a batch.

**What it did.** After session 2,000 it says 30 sessions. Then the forecast rises while memory falls, and after 2,099 it says `about 536 sessions left: losing 16.0 bytes a session, with 28912 free, less 20330 for work and 0 stranded`. Just before the device fails, a job every 50 sessions is promised 310 more, and one every 500 is promised 1,147.

### Gaps for the owner to decide
README.md or NOTES.md allows for each of these, but they could hurt a user. In 1 to 8 **the device runs out with no warning or notice of that growth,** and 1 to 4 sit badly with rule 5 of NOTES.md, "A label that keeps leaking is flagged".

1. **One old block can excuse a later leak.** Label 0 allocates a block in session 1, hands it to label 1 in 1,100, and then loses 40 bytes in each session. It fails in 2,402. Freeing 20 such blocks does the same.
2. **Retries hide a leak.** Each session adds 40 bytes to an outbox that never drains. Every fifth hands all of them to the network's label and back. It fails in 1,303. A buffer that gains 16 bytes a session and changes label every fifth fails in 3,906.
3. **A leak in rare, large steps needs far more than 8 of them.** Losing 5,000 bytes every 100th session fails in 1,300, after 12 losses. Losing 100 blocks of 40 bytes every 5,000th fails in 70,000, after 13. This follows from the waits in NOTES.md, but README.md just says "Pauses between rises are allowed".
4. **Repeated cleanups end the warnings.** Each session loses 40 bytes, and all are freed every 1,200 sessions, ten times. The last warning is at 5,999, and it fails in 13,303.
5. **A permanent block that's handed over and lost is never reported.** With one of 40 bytes in each session, it fails in 1,303. This is the open question in NOTES.md.
6. **A notice can be withheld for good.** A buffer gains 16 bytes a session, and every tenth session replaces a small block of the same label and makes it permanent. With `inspect(8)` once a session, it fails in 3,905.
7. **A larger block hides growth.** Beside a fixed block of 2,000 bytes, 50 small ones of the same label gain a byte each in every session. It fails in 865.
8. **A block that's already large has no room for 8 rises.** One of 50,000 bytes that gains 8 a session fails in 1,562.
9. **A stale handle can free someone else's block.** Allocate under label 0, hand the block over and free it, and allocate under label 0 again in that session. Freeing the first handle then frees the new block. That's an ordinary order of calls for two messages in one session.
10. **Some leaks are found late.** A queue that takes two blocks of 40 bytes a session and frees its oldest is first warned of in 1,031, and fails in 1,302. Among spikes that last 2,500 sessions in each 4,000, a leak was found after 4,860 of its 10,360 sessions.
11. **Fragmentation makes a forecast late.** At session 4,000 the demo is promised 256 sessions, and it fails in 4,035. A buffer that's replaced by one 16 bytes larger in each session, before a leak of 8 bytes, is promised 851 at session 100, and fails in 753.
12. **A level pool can be warned of briefly.** A pool of 300 that grew old among a thousand peers was, for 12 sessions, on 2 of 80 simulated devices.
