# Notes

## Open questions
None.

## Rules that must always hold
1. A fenced copy never starts before every earlier copy with its tag has finished.
2. If I touch bytes that a copy will write, and I haven't waited for its tag, I'm told, even if the timing was lucky. The same goes for changing bytes that it will read.
3. Waiting on a tag lasts until that tag's copies have finished, and no longer, whatever other tags are doing.
4. I'm never told of a race that isn't one, and a program that halts with no races gives the same results for every seed.
5. The same program, data and seed always give the same report.
6. No program, however wrong, reaches outside its memories, crashes my program or hangs it.
7. If a program halts and I'm told that all of its races were lucky, its results are the same as if it had waited for every copy.
8. A list copy with no races leaves the same bytes as plain copies of its entries would, each waited for in turn.
9. Every rule about fences, waits, races and luck holds for list copies, exact to the byte.
10. A runaway loop with lists, of any length or order, stops about as soon, and in about as much memory, as the worst one without them.
11. Program bytes from before list copies give the same results, times and races as they did, and run as fast.
12. A fill puts its pattern in every byte of its block, and in no other.
13. Programs without a fill give the same results, times and races as before, and run as fast.
14. Whatever assembles is accepted as a program when I run it.
15. Floats aside, a number gives the same bytes whether I write it in decimal or in hex. That includes one with a plus sign, as in `+0x10`.
16. Any source that assembled and ran before, and has no stray CR, gives the same bytes and lines.

## Rules that the owner has settled
- Queueing a 33rd active copy is a fault, even in a correct program. It doesn't stall, since its waiting would then depend on unrelated tags.
- Copies don't share a bus, so many small copies at once are faster than they'd be on real hardware.
- The program isn't in the local store, so a copy can't overwrite code.
- `max_steps`, `max_work` and `max_listed` decide when a long run is a hang. A correct program that needs more than their defaults has to raise them.
- Only a `halt` lists the copies that it cuts off. After a fault or a limit, `main` can lack a put's bytes while `races` is empty, and only `ending` warns of it.
- A repeated race describes its first time, even if that copy had finished and a later one hadn't. So `unlucky_times` says that there may have been harm, but not to which bytes.
- A fill counts toward `max_work`, 1 for each whole 16 bytes.
- A fill writes its whole block in its first cycle, even if a copy of those bytes finishes while it runs. So that race is unlucky, a get's bytes replace the pattern, and a put sends the pattern.

## Other rules
- A `halt`, or an instruction that faults, takes no cycle, but it needs a step to be left under `max_steps`.
- The instruction that passes `max_work` or `max_listed` is completed, and the run stops before the next, even if that's a `halt`. So a report can list up to 65 more than `max_listed`. If several limits apply at once, the ending names `max_work` first, and `max_steps` last.
- A fault or a limit leaves the memories as they were at that cycle. The races so far are reported, but the copies that were still active aren't counted as races.
- Copies that finish in the same cycle move their bytes in the order they were queued.
- An empty copy is allowed. It takes its usual delay and a place in the queue, and races with nothing. It still faults if an address is past the end of its memory.
- A fill that's empty, or that faults, races with nothing and adds nothing to `max_work`.
- If a list copy has several faults, the one that's named is the first of these: its tag, its list, its packed pieces, a piece outside main memory, and a full queue.
- An empty list, and an empty piece, still fault if an address is past the end of its memory. An empty list has two addresses, rLocal and rList.
- Reading a list and using the copy's own buffer are both in the local store. If both clash with one earlier instruction, that's one race with two times, and it describes the reading.
- A race in reading a list counts toward the limits even if the instruction then faults. The ending is still the fault.
- Each tag draws its own delays from the seed, so adding copies with one tag doesn't change how long another's take.
- `vmin` and `vmax` keep B's lane if either lane is a NaN. Arithmetic always gives the same NaN, and `vload` and `vstore` leave any bits alone.
- A named number has to be defined before another name's definition uses it. Instructions can use names and labels from anywhere in the source. `vset` can't use a name, and only a jump can use a label.
- If a source has several mistakes, the one that's named is the first of these: a stray CR, a bad definition of a label or a number, a bad instruction, and how it ends. Of two of a kind, it's the earlier. A jump to a label with no instruction after it is a bad instruction.
