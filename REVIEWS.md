# Reviews

## 2027-01-07, after `fill` (at de5b86d)
**No bug found.**

### What was tried
All of it went through a separate package that imports this one.
- 32,000 random programs with every instruction, against a new model in Python that took only the seeds' delays from the library. They had fills and lists at odd addresses and at the end of the local store, fences, loops, faults and all three limits. The endings, times, registers, main memory, races and transfers all agreed, as did the local store's two ends and its sum. The 7,620 that halted with no race, or only lucky ones, gave the same results as when every copy finished at once.
- About 35 odd sources: empty, a byte-order mark, a lone CR, names that look like registers or instructions, numbers just out of range, and text that isn't ASCII. Each was read as documented, or refused with a message.
- The largest inputs: a fill sent to the top of a main memory of 4 GiB less a byte and fetched back, data of 4 GiB (refused), and a million labels (0.15 s).
- Runaway loops at the default limits. New ones, with empty, short and racing fills beside a full queue, stopped within 29 s. The slowest in slow/runaways.stet took 40 s, and the peak was about 300 MB.
- The benchmark is no slower than before `fill`. The demo works, and README.md's example prints what it says.

### For the owner to decide
Both are already open questions in NOTES.md. Neither is silent.
1. **`max_work` can stop a correct program that only fills.** A loop that clears 16 KiB four million times is 16 million instructions, and about a second of real time. It ends `:out_of_work` after 3,906,251 fills. The ticket names only the limit on instructions. Raising `max_work` is the way around it.
2. **A get that finishes during a fill wins, even over bytes at the block's far end.** With the ticket's data and seed, take `set r2, 60000 / set r3, 65536 / get r2, r0, r1, 0 / fill r0, r3, -1 / wait 0 / halt`. The get finishes at cycle 261 and the fill near 4,100, yet 60000..60256 holds the get's data and not the pattern. It's reported as an unlucky race. A fill that wrote 16 bytes a cycle would have left the pattern there.

One more gap that NOTES.md names is silent, though it needs a source with stray line endings. After a comment, a lone CR hides the next instruction: `set r2, 1 ; note`, CR, `set r3, 1`, LF, `halt` assembles and leaves r3 at 0. Should that be refused?

### What's called proved
README.md said that a fill's pattern is proved to be in its block, but that's only so at the moment of the fill. In a scratch copy without the call of `land` in `Memory.fill`, a get that had finished before the fill overwrote the pattern, and all 183 claims were still proved. A test in tests/fills.tests does catch that slip. The committed program is right.

## 2027-01-07, a second look (at 2087e96)
**No bug found.**

### What was tried
This went where the review above didn't, again through a separate package that imports this one.
- **Odd floats.** 510,592 sets of operands, with NaNs, infinities, both zeros, subnormals and ties, through each arithmetic instruction and `vpack`, and all 65,536 integers through `vunpack`. All matched Python, bit for bit. So did 60,000 `vset` numbers at or just beside a tie between two floats. `inf`, `nan`, `1e39` and hex are refused.
- **The assembler, from known answers.** 100,000 sources with odd spacing, mixed line endings, names such as `v0`, `r16` and `halt`, and comments that look like definitions, all gave the right bytes and lines. As many damaged ones caused no panic. Sums that it doesn't support, such as `r3 - 1 + 2`, are refused and not misread.
- **Old program bytes.** 20,000 programs written as bytes, some damaged or with rubbish in unused fields, gave the same reports as before list copies (69bde07). They included the least and greatest seeds, limits of 0, and the greatest `max_work` and `max_listed`. Against that commit, the benchmark's copies are about 2% slower, and the rest is as fast or faster.
- **The words of `explain`** agreed with the report for each of those programs' 39,906 races. Explaining nearly a million races takes 0.1 s.
- **The seeds.** Over 4,000 of them, the delays were evenly spread, with no link between tags or neighboring seeds.
- **The demo's three programs,** on random matrices and meshes of 0 to 5,000 vertices, gave the right bytes and no races.
- **New runaway loops:** scattered lists and large puts across 4 GiB of main memory, subnormal `vmadd` and `vdiv`, two million instructions, and fills beside 32 list copies. The slowest stopped in 27 s.
- **Other callers.** A run in a `const`, at build time, and 20,000 runs on several threads gave the same reports as ordinary calls. Callers in other languages weren't tried, since the package exports nothing to them.

### For the owner to decide
Nothing new. The three questions above still stand.
