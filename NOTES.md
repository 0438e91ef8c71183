# Notes

## Open questions
None.

## Rules that must always hold
1. A fenced copy never starts before every earlier copy with its tag has finished, whether they're plain copies or list copies.
2. If I touch bytes that a plain or list copy will write, and I haven't waited for its tag, I'm told, exact to the byte, even if the timing was lucky. The same goes for changing bytes that it will read.
3. Waiting on a tag lasts until that tag's plain and list copies have finished, and no longer, whatever other tags are doing.
4. I'm never told of a race that isn't one, such as in the gaps between a list copy's pieces. A program that halts with no races gives the same results for every seed, with or without list copies.
5. The same program, data and seed always give the same report.
6. No program, however wrong, reaches outside its memories, crashes my program or hangs it. At the default limits, a runaway loop stops in under three minutes, even with lists of any length or order. One with lists takes about as much memory as the worst one without them.
7. If a program halts and I'm told that all of its races were lucky, its results are the same as if it had waited for every plain and list copy.
8. A list copy with no races leaves the same bytes as plain copies of its entries would, each waited for in turn.
9. A fill puts its pattern in every byte of its block, and in no other.
10. Whatever assembles is accepted as a program when I run it.
11. Floats aside, a number gives the same bytes whether I write it in decimal or in hex. That includes one with a plus sign, as in `+0x10`.

## Other rules
- Copies don't share a bus, so many small copies at once are faster than they'd be on real hardware.
- A repeated race describes its first time, even if that copy had finished and a later one hadn't. So `unlucky_times` says that there may have been harm, but not to which bytes.
- A `halt`, or an instruction that faults, takes no cycle, but it needs a step to be left under `max_steps`.
- The instruction that passes `max_work` or `max_listed` is completed, and the run stops before the next, even if that's a `halt`. So a report can list up to 65 more than `max_listed`. If several limits apply at once, the ending names `max_work` first, and `max_steps` last.
- A fault or a limit leaves the memories as they were at that cycle. Only a `halt` reports the copies that it cuts off, so `main` can lack a put's bytes while `races` is empty, and only `ending` warns of it.
- Copies that finish in the same cycle move their bytes in the order they were queued.
- An empty copy is allowed. It takes its usual delay and a place in the queue, and races with nothing. It still faults if an address is past the end of its memory.
- If a copy of a fill's bytes finishes while the fill runs, a get's bytes replace the pattern, and a put sends the pattern.
- A fill that's empty, or that faults, races with nothing and adds nothing to `max_work`.
- If a list copy has several faults, the one that's named is the first of these: its tag, its list, its packed pieces, a piece outside main memory, and a full queue.
- An empty list, and an empty piece, still fault if an address is past the end of its memory. An empty list has two addresses, rLocal and rList.
- Reading a list and using the copy's own buffer are both in the local store. If both clash with one earlier instruction, that's one race with two times, and it describes the reading.
- A race in reading a list counts toward the limits even if the instruction then faults. The ending is still the fault.
- `vmin` and `vmax` keep B's lane if either lane is a NaN. Arithmetic always gives the same NaN, and `vload` and `vstore` leave any bits alone.
- A named number has to be defined before another name's definition uses it. Instructions can use names and labels from anywhere in the source. `vset` can't use a name, and only a jump can use a label.
- If a source has several mistakes, the one that's named is the first of these: a stray CR, a bad definition of a label or a number, a bad instruction, and how it ends. Of two of a kind, it's the earlier. A jump to a label with no instruction after it is a bad instruction.
