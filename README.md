# workercore
This Stet package simulates an invented worker processor, so that you can practice double buffering and see your timing mistakes. The processor computes on vertices in a 64 KiB local store, and moves them to and from main memory with background copies. Each copy has a tag, which your program can wait for. Using a buffer before that wait, while a copy may still need it, is a *race*.

You give the package a program, its data and a seed, which decides how long each copy takes. It gives you the results, the time spent waiting, and every race, including those where the timing happened to be lucky.

## Your first run
In an empty folder, create a program and add this package to it. Replace `PATH/TO/WORKERCORE` with the folder that this README is in.

    stet new . tool empty
    stet add PATH/TO/WORKERCORE local/workercore

Replace src/main.stet with this program. It's meant to double one vertex, but it loads the vertex before waiting for the copy that fetches it.

```stet
import local/workercore

const source = """
  get   r0, r0, r1, 0   ; Fetch all of the data to local address 0, with tag 0.
  vload v0, [0]         ; This is too soon!
  wait  0
  vadd  v0, v0, v0
  vstore v0, [0]
  put   r0, r0, r1, 0
  wait  0
  halt
  """

fn main() {
  var vertex = List<u8>()
  for lane in [1.0, 2.0, 3.0, 1.0] { vertex.put_le32(F32(lane).bits()) }

  program = workercore.assemble(source)
  seed: u64 = 7
  report = workercore.run(program.bytes, vertex, seed)
  Console.print(workercore.explain(report, program.lines))
  Console.print("x is {F32.from_bits(report.main.load_le32(0))}")
}
```

Run it with `stet run`. It reports the race, and the answer is wrong:

```text
Halted after 384 cycles, 377 of them waiting, with 1 race.
- line 2 reads local bytes 0x0000..0x0010, which the get at line 1 writes, before a wait for tag 0. At cycle 1 the copy hadn't finished.
x is 0
```

To mend it, move the first `wait` above the `vload`, so that the source begins like this:

```text
  get   r0, r0, r1, 0
  wait  0
  vload v0, [0]
  vadd  v0, v0, v0
```

Now `stet run` reports no races, and x has been doubled:

```text
Halted after 385 cycles, 378 of them waiting, with 0 races.
x is 2
```

## The double buffering demo
The demo transforms a mesh with one buffer ([single.asm](demo/single.asm)), with two ([double.asm](demo/double.asm)), and with two of the usual mistakes. It then updates indexed vertices with two buffers and list copies ([indexed.asm](demo/indexed.asm)). Run it in this package's folder:

    stet run demo/main.stet

```text
One buffer: of 100 seeds, 100 give the right mesh and 0 report races.
  Halted after 5,068 cycles, 2,209 of them waiting, with 0 races.
Two buffers: of 100 seeds, 100 give the right mesh and 0 report races.
  Halted after 3,399 cycles, 509 of them waiting, with 0 races.
Two buffers, without the fence: of 100 seeds, 27 give the right mesh and 100 report races.
  Halted after 3,399 cycles, 509 of them waiting, with 1 race.
  - line 26 writes local bytes 0x0400..0x0600, which the put at line 44 reads, before a wait for tag 0. At cycle 976 the copy hadn't finished. That was the first of 2 times.
Two buffers, waiting only for the first chunk: of 100 seeds, 100 give the right mesh and 100 report races.
  Halted after 3,395 cycles, 509 of them waiting, with 5 races.
  - line 32 reads local bytes 0x0600..0x0608, which the get at line 26 writes, before a wait for tag 1. At cycle 978 the copy had finished, but only by luck. That was the first of 256 times.
  - line 40 writes local bytes 0x0600..0x0608, which the get at line 26 writes, before a wait for tag 1. At cycle 986 the copy had finished, but only by luck. That was the first of 256 times.
  - and 3 more
Indexed vertices, with two buffers: of 100 seeds, 100 give the right mesh and 0 report races.
  Halted after 80,545 cycles, 1,139 of them waiting, with 0 races.
```

The second buffer removes most of the waiting. The second mistake gives the right mesh for every seed, and is reported all the same. To practice, edit double.asm and run the demo again.

The benchmark times the simulator itself. Depending on the machine, it runs double.asm at about 2 to 3.5 ns an instruction.

    stet build bench/main.stet -o tmp/bench && tmp/bench 10000000

## What you can rely on
All three promises in [SPEC.md](SPEC.md) are proved, for every program, data and seed:
- A fenced copy never starts before earlier copies with its tag have finished.
- Touching bytes that an unfinished copy will write is always reported, even if the timing was lucky.
- Waiting on a tag never waits for other tags' copies.

The proofs take as given which instructions ran, and what the registers and the local store held. Those are only tested, and so are the results that a program computes and the bytes that its source assembles to. [What's proved](#whats-proved) has the finer points, after the reference.

## Calling the package
`assemble` turns source into a program's bytes, `run` runs them and returns a report, and `explain` puts a report into words.

`run` fails only if the program's bytes are malformed, which those from `assemble` never are, or the data is 4 GiB or more. Otherwise look at the report's `ending` and `races` before you trust its results.

| In the report | |
|-|-|
| `ending`, `instruction` | `:halted`, `:faulted(why)` or one of the limits below, and where |
| `main`, `local`, `registers` | Both memories and the scalar registers, as the run left them |
| `cycles`, `waiting` | The whole time, and the part of it that was spent in `wait` |
| `races` | One for each pair of instructions that clashed in a memory, with the bytes, the copy and the cycle of the first time. `times` counts them all, and `unlucky_times` those when the copy hadn't finished. `was_lucky()` is true if it always had |
| `transfers` | When each copy was queued, started and finished, if you pass `Options { lists_transfers: true }`. A list copy is one item: `request.entry_count` is its number of entries, which is none for a plain copy, and `request.local.size()` its total bytes. Its `request.main` reaches from its lowest byte to its highest, gaps and all, or is 0..0 if it has none |

Three limits in `Options` stop a runaway program. The report then has everything up to that point. A correct program that needs more than their defaults has to raise them.

| Limit | Default | What it counts | `ending` |
|-|-|-|-|
| `max_steps` | A billion | Instructions. A fill of any size is one | `:out_of_steps` |
| `max_work` | 4 billion | 64 for each copy, 1 for each whole 16 bytes in it, and 64 each time a race happens. Each entry of a list counts as a copy, and an empty list counts 64. A fill counts 1 for each whole 16 bytes | `:out_of_work` |
| `max_listed` | A million | The report's `races` and `transfers` together | `:report_full` |

## The machine
There are 16 scalar registers of 32 bits, and 16 vector registers of four floats. `r0` is always 0, `r1` starts as the size of main memory, and the other registers and the local store start as zeros. Memory is little-endian and needs no alignment. The program is kept apart from both memories, and has to end with `halt` or `jump`. An instruction takes one cycle, though a wait or a fill can take more. An address outside its memory is a fault, which ends the run.

A *value* is a register, a number, or a register plus or minus a number, as in `r2`, `0x40` or `r2 + 16`. Scalars are unsigned, and wrap around.

| Instruction | What it does |
|-|-|
| `get rLocal, rMain, rSize, tag` | Queues a copy from main memory. The tag is a value from 0 to 31 |
| `put rLocal, rMain, rSize, tag` | Queues a copy to main memory |
| `getf`, `putf` | The same, but fenced: it starts when all earlier copies with its tag have finished |
| `getl rLocal, rList, rCount, tag` | Queues one copy that gathers the pieces in a [list](#list-copies) |
| `putl rLocal, rList, rCount, tag` | Queues one copy that scatters them |
| `getlf`, `putlf` | The same, but fenced |
| `wait tag` | Waits until all copies with that tag have finished |
| `load rA, [value]`, `store rA, [value]` | Moves 4 bytes from or to the local store |
| `fill rLocal, rSize, value` | [Fills](#fills) rSize bytes of the local store with the value's four bytes, over and over |
| `vload vA, [value]`, `vstore vA, [value]` | Moves a vertex of four floats, which is 16 bytes |
| `vunpack vA, [value]`, `vpack vA, [value]` | Moves a packed vertex of four signed 16-bit integers. Packing rounds ties to even, saturates, and turns NaN into 0 |
| `vadd vA, vB, vC`, and `vsub`, `vmul`, `vdiv`, `vmin`, `vmax` | A = B op C, in each lane |
| `vmadd vA, vB, vC, vD` | A = B × C + D, rounded after each step |
| `vsplat vA, vB, x` | Fills A with B's lane `x`, `y`, `z` or `w` |
| `vset vA, 1.5` | Fills A with a float |
| `set rA, value` | A = value |
| `add rA, rB, value`, and `sub`, `mul`, `min`, `and`, `or`, `xor`, `shl`, `shr` | A = B op value. A shift's count is taken modulo 32 |
| `jump label` | Goes to a label |
| `jeq rA, rB, label`, and `jne`, `jlt`, `jge` | Goes there if A =, ≠, < or ≥ B |
| `halt` | Ends the run |

In the source, `name:` is a label, `name = 512` names a number, and `;` starts a comment. To write the bytes yourself, see [core/instructions.stet](core/instructions.stet).

### Source
`assemble` refuses a source that has a mistake, with its line and what's wrong.
- **Lines** end with LF or CR LF, which may be mixed. Nothing else ends a line. A CR that isn't directly followed by LF is a mistake wherever it stands, even in a comment, and the first one is named before any other mistake.
- **Numbers** are decimal, or hex after `0x`, from `-0x80000000` to `0xffffffff`. Either kind can have a sign directly before it, as in `-16` or `-0x10`, and gives the same bytes. A float can't be in hex.
- **A jump** of any kind to a label with no instruction after it is refused at the jump's line. Such a label is allowed if nothing jumps to it.
- **The last instruction** has to be `halt` or `jump`, or the source is refused at that instruction's line, so a fragment doesn't assemble by itself. A source with no instructions is refused at line 1. These two are only named if there's no other mistake.

### Copies and races
A copy takes 64 cycles, plus 0 to 255 that the seed chooses, plus one for each 16 bytes. Each tag draws its own delays, so adding copies with one tag doesn't change how long another's take. Copies run side by side, so they finish out of order, even with the same tag. All of a copy's bytes move at the moment it finishes.

A copy is *active* from when it's queued until you wait for its tag, however long ago it finished. Up to 32 can be active, and queueing one more is a fault, even in a correct program. It doesn't stall, since its waiting would then depend on unrelated tags.

It's a race to:
- read or write bytes that an active copy writes, or write bytes that it reads.
- queue a copy that does either, in the local store or in main memory, unless it's fenced and has that copy's tag. A fence doesn't hold back the copies that come after it.
- halt while a copy that writes any bytes is active. If it hasn't finished, it's lost.

A race doesn't stop the run, so you can see what it did to the results.

### List copies
A list is `rCount` entries in the local store at `rList`. An entry is 8 bytes: a main address and then a size, each 32 bits. In the local store the pieces lie end to end from `rLocal`, in list order. Pieces may be empty, repeat or overlap, and the list may be empty.

- **Reading the list.** The instruction reads all of it in its one cycle, as a load would. So it races with an active get that writes the list, and a fence doesn't excuse that. Afterward the list may be changed freely, even by the copy itself.
- **It's one copy,** with one of the 32 places, one tag and one delay. Each piece adds its size divided by 16, rounded up, to the time. All the bytes move when it finishes, in list order, so in a scatter the later piece wins, and that's no race.
- **Races.** In main memory it uses only its pieces, and never the gaps. A clash with one copy in one memory is one time, however many pieces meet, and the race's `bytes` are the lowest unbroken run that both sides use. Reading the list is judged first, and is a time of its own.
- **Faults.** Nothing is queued if the tag is bad, the list or the packed pieces don't fit in the local store, a piece isn't all in main memory, or the queue is full. Counts and sizes never wrap around. `:entry_outside_main` names the first entry that's outside, counting from 0. If the tag is good and the list fits, a race in reading it is reported even when the instruction then faults.

### Fills
`fill r2, r3, 0` clears r3 bytes at r2. The value's four bytes repeat, little-endian, from `rLocal` whatever its alignment, and the last repeat is cut short if the size isn't a multiple of 4. No register changes.

- **Time.** It takes one cycle for each 16 bytes, rounded up, or one if it's empty, and the next instruction runs when it's done. Those cycles count in `cycles` but not in `waiting`. Copies go on meanwhile, so clearing one buffer can hide the fetch of the other.
- **It isn't a copy.** It has no tag, takes no place in the queue, draws no delay, and isn't among the `transfers`.
- **Races.** It writes the whole block in its first cycle, as a store would, so it races with any active copy that uses those bytes. That's only lucky if the copy had finished by that cycle.
- **Faults.** If the block doesn't fit in the local store, nothing is written and no cycle is taken. Sizes never wrap around. An empty fill only faults if its address is past the end, which is 65536.

## What's proved
These hold of the report that `run` returns, for every program, data, seed and options. They take as given which instructions ran, and what the registers and the local store held at the time. Those are [only tested](#whats-only-tested).
- **Every race is reported, and nothing else is,** whatever the timing. That covers loads, stores, fills, copies, the pieces of list copies, the reading of their lists, and the halt. Each is listed once, with the right counts, and the action, bytes, copy and cycle of its first time. A copy that a fault or a limit cuts off isn't a race, so check `ending` too.
- **A race is called lucky exactly when the copy had finished every time.**
- **A fenced copy never starts before earlier copies with its tag have finished,** and it starts as soon as they have. Any other copy starts when it's queued.
- **A wait lasts until its own tag's copies have finished, and no longer.** Other tags' copies can't hold up a copy's start, or change how long it takes.
- `cycles`, `waiting` and `transfers` are exact, with each fill's time.
- A run stays within `max_steps`, and passes the other two limits by no more than one instruction could add. It only ends at a `halt`, at an instruction that can't be done, or at a limit that it did reach.
- A run always ends, never indexes out of range, and reads nothing but its arguments, so the same ones give the same report. It doesn't panic, except that two overflows are checked at run time, the clock's and a race's count. The limit on steps keeps both far out of reach, but that isn't proved.

**At the moment it runs, a fill puts its pattern in every byte of its block.** It changes no other byte of the local store, leaving aside those that a get has yet to deliver. It faults exactly when the block doesn't fit, and then writes nothing. That the pattern is still there for a later load, a put or the report is only tested.

**`run` accepts whatever assembles,** with any data under 4 GiB. **A source with a stray carriage return is always refused,** at the first one's line.

`assemble` and `explain` are proved to end without a panic. No proof covers running out of memory.

The claims are on `run` in [core/machine.stet](core/machine.stet), on `Memory.fill` and `Memory.copy_list_later` in [core/memory.stet](core/memory.stet), and in [workercore.stet](workercore.stet).

### What's only tested
- **Which instruction runs next,** whether or not it's after a jump.
- **The values in the memories and registers,** apart from what a fill has just written. The proofs say when a copy finishes, but not that it moves the right bytes, or moves them at that moment. So these rules are only tested too:
  - A program that halts with no races gives the same results for every seed, and lucky races don't change the results.
  - A list copy leaves the same bytes as plain copies of its entries would.
  - A get that finished before a fill doesn't overwrite the pattern.
  - A fill leaves alone the registers, main memory and the bytes that a get has yet to deliver.
  - The arithmetic gives the right answers.
- **Reading the program:** that a correct source assembles, and to the right bytes and lines, the words of a refusal and the line of any other mistake, and how bytes are decoded into instructions.
- The order of `races`, the reason that a fault gives and the entry that it names, the `instruction` at which a limit stopped the run, how the seed spreads the delays, and the words of `explain`.
- **Real time and memory.** At the default limits, the slowest runaway loop that we know of stops in about two minutes, and the largest takes about 300 MB. [slow/runaways.stet](slow/runaways.stet) times them, and the memory was measured by hand.

Random and damaged programs, with and without lists and fills, are compared, on every field of the report, with a slow model that works a cycle and a byte at a time. Random programs are also run under several seeds, and random loops are compared with versions that wait for every copy. The scripts in test/ run the largest main memory and the longest list, and runaway copies and fills at the default limits.
