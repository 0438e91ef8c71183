# Notes

## Open questions
- **What should the 33rd copy do?** The spec asks for a short list of active ranges, and a copy has to stay on it until its tag is waited for, or lucky timing would hide a race. So the list holds 32 copies, and queueing another is a fault, even in a correct program that gathers 33 vertices and then waits once. Real hardware would stall instead, but then a program's waiting would depend on unrelated tags.
- **Do copies share a bus?** Here they don't, since a wait would then be held up by unrelated tags. The price is that many small copies at once are faster than they'd be on real hardware.
- **Is the program in the local store?** Here it isn't, so a copy can't overwrite code.
- **When is a long run a hang?** The spec sets no limits. A limit on instructions alone let a runaway loop take many minutes or gigabytes, so `max_work` and `max_listed` stop it too. Their defaults are my choice, and a correct program that copies more than about 60 GB, or lists over a million copies, has to raise them. The demo's programs reach `max_steps` at about 90 million vertices.
- **Should a fault or a limit list the copies that it cuts off?** Here only a `halt` does. After any other ending, `main` can lack a put's bytes while `races` is empty, and only `ending` warns of it.
- **Which time should a repeated race describe?** Here it's the first, even if that copy had finished and a later one hadn't. So `unlucky_times` says that there may have been harm, but not to which bytes.

## Rules that must always hold
1. A fenced copy never starts before every earlier copy with its tag has finished.
2. If I touch bytes that a copy will write, and I haven't waited for its tag, I'm told, even if the timing was lucky. The same goes for changing bytes that it will read.
3. Waiting on a tag lasts until that tag's copies have finished, and no longer, whatever other tags are doing.
4. I'm never told of a race that isn't one, and a program that halts with no races gives the same results for every seed.
5. The same program, data and seed always give the same report.
6. No program, however wrong, reaches outside its memories, crashes my program or hangs it.
7. If a program halts and I'm told that all of its races were lucky, its results are the same as if it had waited for every copy.

## Other rules
- A `halt`, or an instruction that faults, takes no cycle, but it needs a step to be left under `max_steps`.
- The instruction that passes `max_work` or `max_listed` is completed, and the run stops before the next, even if that's a `halt`. So a report can list up to 65 more than `max_listed`. If several limits apply at once, the ending names `max_work` first, and `max_steps` last.
- A fault or a limit leaves the memories as they were at that cycle. The races so far are reported, but the copies that were still active aren't counted as races.
- Copies that finish in the same cycle move their bytes in the order they were queued.
- An empty copy is allowed. It takes its usual delay and a place in the queue, and races with nothing. It still faults if an address is past the end of its memory.
- Each tag draws its own delays from the seed, so adding copies with one tag doesn't change how long another's take.
- `vmin` and `vmax` keep B's lane if either lane is a NaN. Arithmetic always gives the same NaN, and `vload` and `vstore` leave any bits alone.
- A named number has to be defined before another name's definition uses it. Instructions can use names and labels from anywhere in the source. `vset` can't use a name, and only a jump can use a label.
- A line of source ends with LF or CR LF. A CR by itself doesn't end a line, so a comment runs on past it.
