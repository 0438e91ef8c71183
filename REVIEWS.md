# Reviews

## 2027-01-07, after `fill` (at de5b86d)
**No bug found.**

### What was tried
All of it went through a separate package that imports this one.
- 32,000 random programs with every instruction, against a new model in Python that took only the seeds' delays from the library. They had fills and lists at odd addresses and at the end of the local store, fences, loops, faults and all three limits. The endings, times, registers, main memory, races and transfers all agreed, as did the local store's two ends and its sum. The 7,620 that halted with no race, or only lucky ones, gave the same results as when every copy finished at once.
- About 35 odd sources: empty, a byte-order mark, a lone CR, names that look like registers or instructions, numbers just out of range, and text that isn't ASCII. Each was read as documented, or refused with a message.
- The largest inputs: a fill sent to the top of a main memory of 4 GiB less a byte and fetched back, data of 4 GiB (refused), and a million labels (0.15 s).
- Runaway loops at the default limits. New ones, with empty, short and racing fills beside a full queue, stopped within 29 s. The slowest in slow/runaways.stet took 40 s, and the peak was about 300 MB.
- The benchmark is no slower than before `fill`. The demo works, and README.md's example prints what it says.

### For the owner to decide
Both are already open questions in NOTES.md. Neither is silent.
1. **`max_work` can stop a correct program that only fills.** A loop that clears 16 KiB four million times is 16 million instructions, and about a second of real time. It ends `:out_of_work` after 3,906,251 fills. The ticket names only the limit on instructions. Raising `max_work` is the way around it.
2. **A get that finishes during a fill wins, even over bytes at the block's far end.** With the ticket's data and seed, take `set r2, 60000 / set r3, 65536 / get r2, r0, r1, 0 / fill r0, r3, -1 / wait 0 / halt`. The get finishes at cycle 261 and the fill near 4,100, yet 60000..60256 holds the get's data and not the pattern. It's reported as an unlucky race. A fill that wrote 16 bytes a cycle would have left the pattern there.

One more gap that NOTES.md names is silent, though it needs a source with stray line endings. After a comment, a lone CR hides the next instruction: `set r2, 1 ; note`, CR, `set r3, 1`, LF, `halt` assembles and leaves r3 at 0. Should that be refused?

### What's called proved
README.md said that a fill's pattern is proved to be in its block, but that's only so at the moment of the fill. In a scratch copy without the call of `land` in `Memory.fill`, a get that had finished before the fill overwrote the pattern, and all 183 claims were still proved. A test in tests/fills.tests does catch that slip. The committed program is right.
