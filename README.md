# slicepick

Timing a long run cycle by cycle is too slow, so `slicepick` finds the few slices that can stand in for it. It runs a program quickly on an invented machine, counts how often each block of code ran in each interval, and projects those counts into 16 numbers. It clusters the intervals into phases, and saves a snapshot from the start of each phase's most typical interval. Then it times only those slices in detail, and weights each by the instructions that its phase ran. With `--slices`, it takes several from each phase, and gives a margin of error.

## Running it
Build it with `stet build -o tmp/slicepick`. A development build is up to a hundred times slower, and so is one that's counting for `--profile`.

    $ tmp/slicepick pick samples/laptop.asm --out tmp/slices
    Ran 407,556,849 instructions in 408 intervals, and halted with -6938818271601684762.

    Phase  Timeline                                                      Busiest block
        1  ░···························································  index_fill, line 31
        2  ▒···························································  index_shuffle, line 36
        3  ▒██▓·······▓██▒·····▓██▒·······███░·····███▒······░███░·····  scan_word, line 55
        4  ···▒██░················▓██·················▓█▓··············  search_link, line 69
        5  ······█████▒·············░█████░·············▒█████·········  sheet_sort, line 89
        6  ··············▓██·················██▓·················██▓···  key_divide, line 109
        7  ················░███▒···············▒███░···············▒███  photo_pixel, line 122

    Phase  Interval        Start  Instructions      Cycles     CPI       Weight   Share
        1         1            0     1,000,001   3,293,653   3.294    1,000,001   0.25%
        2         3    2,000,011     1,000,010   9,239,189   9.239    3,000,022   0.74%
        3       215  214,000,274     1,000,000   4,125,000   4.125  126,000,276  30.92%
        4       168  167,000,246     1,000,000  24,783,743  24.784   48,000,006  11.78%
        5        67   66,000,091     1,000,000   1,337,182   1.337  108,000,073  26.50%
        6       372  371,000,487     1,000,001   5,202,748   5.203   50,000,049  12.27%
        7       266  265,000,355     1,000,002   2,003,280   2.003   71,556,422  17.56%

    The slices are 1.72% of the run.
    Estimated: 2,288,282,508 cycles for 407,556,849 instructions (5.615 per instruction)

The new folder has a snapshot for each slice, and timeline.csv, which gives every interval's phase. A snapshot has the program, the registers and just the words of memory that its slice uses. The snapshots are all that the first two of these commands need.

    tmp/slicepick estimate tmp/slices --l2 4096       # What would a larger cache gain?
    tmp/slicepick replay tmp/slices/phase-4.snapshot  # List a slice's instructions and addresses.
    tmp/slicepick measure samples/laptop.asm          # Time the whole run, to judge the estimate.

| Option of `pick` | Default | Meaning |
|-|-|-|
| `--interval N` | 1M | An interval ends with the first block that brings it to N instructions. |
| `--max-phases N` | 10 | There are no more phases than this. |
| `--tolerance N` | 10 | Phases are added until the intervals are within N of their phase's center, as a root mean square. Intervals with no code in common are about 140 apart. |
| `--slices N` | 1 | Each phase has N slices, or one for each interval if it has fewer. Above 1, there's a margin of error. |
| `--warmup N` | 5M | A snapshot records the memory use of the N instructions before it, and what a fresh core learns from all of their branches, so that its slice isn't timed on a cold core. |
| `--limit N` | none | The run ends with the first block that brings it to N instructions. A program that never halts needs this. |
| `--check` | off | Every interval is checked against a plain run of the whole program. That changes no result, and takes several times as long. |
| `--replace` | off | `--out` may be a folder that an earlier `pick` saved. Without it, a name that's taken is refused. |

`estimate` and `measure` take the core's `--l1` and `--l2` sizes in KiB, and its `--memory-cycles`. The exit code is 1 for a bad program or snapshot, and 2 for a bad option or a file that can't be read or written.

On the sample, the estimate is 0.2% above the measured 2,283,964,512 cycles. With the sample stretched to 8 billion instructions, it's 1.1% off. Block counts can't tell apart two stretches that run the same code on different data, so a program that's fast on one input and slow on another can be estimated badly from one slice of each phase.

A phase's most typical interval is the one nearest its center, or the middle one of a tie. The run's last interval may be short, so it's only chosen if it's alone in its phase. The run's first begins with cold caches, so it's only chosen if its phase has no other, apart from the run's last. **A later interval can be unusually cold too,** such as the first to use a table, and nothing keeps that from being chosen.

## How far to trust the estimate
With `--slices N` above 1, each phase's intervals are cut into groups in the order that they ran. Each group has a slice, which weighs what the group ran. Phase 4's are saved as phase-4.snapshot, phase-4-2.snapshot and so on. `estimate` uses them all, and both commands end with a margin for the core that's being timed.

    $ tmp/slicepick pick samples/laptop.asm --out tmp/five --slices 5
    ...
    Estimated: 2,285,176,061 cycles for 407,556,849 instructions (5.607 per instruction)
    Margin: 0.02%, most from phase 5

A phase with k slices of its m intervals has V = W² × S × (1/k − 1/m), or 0 if k = m. W is the instructions that it ran, and S is the sample variance of its slices' cycles per instruction. The margin is twice the square root of the sum of the V's, as a percentage of the estimate, and names the phase with the largest.

**The margin is no guarantee.** It is rough with few slices, since it can't see a slow stretch that none of them falls in. It also leaves out warm-up error. The estimate above is really 0.05% too high.

There are two warnings, for any number of slices. Each is a line on standard error, and the exit code stays 0.
- `pick` warns if `--max-phases` stopped it while the intervals were still outside the tolerance.
- `pick` and `estimate` warn that `--warmup` may be too short if cold loads come to more than 5% of the estimate, at the memory's cycles each and scaled as their slices are. A load is cold if it misses both caches and takes an empty place in the second, in a slice whose warm-up doesn't reach back to the run's start. A line's first use in the whole run counts too, so this can be a false alarm.

Folders that were saved before there was a `--slices` give no margin and no warning.

## Picking again
After a warning, try other options in the same folder:

    tmp/slicepick pick samples/laptop.asm --out tmp/slices --warmup 20M --replace

That prints and saves just what it would with a new folder, and leaves none of the old snapshots, whatever program, options or version they came from. The new set is written beside the old one and then swapped with it, so the disk needs room for both, and a run that faults or is stopped before then leaves the old set as it was. On a disk that can't swap two folders, such as NFS, the name is missing for a moment, and after a kill in that moment the next `pick` to it puts the old set back.

**If the folder holds anything but `pick`'s snapshots and timeline.csv, it's refused,** with exit code 2 and that file's name, so that your own files aren't lost. Move them out first. A snapshot is `pick`'s only under the name that `pick` gave it. So one that you've renamed or copied, even to a name such as phase-4-2.snapshot, counts as yours, and so does one that's damaged. **An edited timeline.csv is still replaced,** unless its first line has changed, so keep your notes in another file.

**A file that arrives while `pick` is running is kept,** and ends up in the folder. If it comes before the swap, `pick` refuses, and leaves it beside the old set. If it comes later, it's beside the new one. That goes for one that's written from a shell in the old folder too, though if its name is taken it gets a number, as in notes.txt.2. A kill may leave your file in the hidden folder .partial-tree-of-NAME, beside yours, and the next `pick` to that name moves it back. Earlier versions of `slicepick` would delete it there.

## Speed
`bench/load.sh` times three picks, each with three estimates. On four cores that takes about 4.6 s, where the first version took 41 s.

| Run | Instructions | `pick` | Its memory | Each `estimate` |
|-|-|-|-|-|
| The sample, with 30 rounds | 4 billion | 1.4 s | 45 MB | 0.02 s |
| 30 applications over 32 MiB, in 40 phases | 1 billion | 1.3 s | 250 MB | 0.12 s |
| The same, at intervals of 100k | 1 billion | 1.3 s | 230 MB | 0.03 s |

The first pass uses one core, and has three ways to run code.
- It begins a block at a time (src/runner.stet).
- Busy code is compiled into long traces with no branches, which fetch scattered words ahead (src/trace.stet, schedule.stet, compiler.stet and engine.stet).
- A busy loop whose passes hardly depend on each other is run 256 passes at a time, mostly with vector instructions (src/plan.stet and batch.stet).

The second pass and `estimate` use all cores, or as many as `STET_CORES` says. `pick` keeps about 100 bytes for each interval, 600 for each slice, a few hundred for each instruction of busy code on each core, and up to four copies of the machine's memory as checkpoints, within 256 MB. Each core also keeps up to 32 bytes for each cache line that its warm-ups use. Warm-ups that overlap share that record, and however long they are, the second pass records the run no more than twice. If they overlap by much, it uses fewer cores. A run whose addresses come from the words that it loads is about three times slower, since those can't be fetched ahead. Two odd cases can be slower than in the first version. Tens of thousands of tiny blocks that are all busy take about twice as long, and an interval so long that its slice is the whole run up to 40% longer.

The table is from before warm-ups counted every branch. They now run an instruction at a time, which adds up to about 15% to those picks, and can double the time of one that's mostly warm-up.

Each slice has a snapshot of its own, so many of them take room. With all 408 of the sample's intervals as slices, `pick` takes 1.4 s and saves 280 MB.

## The machine
It has the 64-bit registers r0 to r15, of which r0 is always 0, and up to 2^26 words of memory. All begin as 0. Addresses count words, arithmetic wraps, and division by zero or an address out of range ends the run with an error. A block begins wherever control arrives, and ends with the next branch, jump, call, return or halt.

A program has an instruction on each line, and runs from the first. Below, x is a register, a decimal or `0x` number, a constant or a label.

| Line | Meaning |
|-|-|
| `name:`, `; text` | A label, and a comment |
| `.const name, 5`, `.memory 4096` | A constant, and the size of the memory in words, which is otherwise 0 |
| `set rd, x` | rd = x |
| `add rd, ra, x` | rd = ra + x. Likewise `sub`, `mul`, `div`, `rem`, `and`, `or`, `xor`, `shl` and `shr`, which shifts in zeros |
| `load rd, ra, x`, `store rd, ra, x` | Copy the word at ra + x to rd, or rd to that word |
| `beq ra, x, label` | Branch if ra = x. Likewise `bne`, and the signed `blt` and `bge` |
| `jump label`, `jr ra` | Go to a label, or to the instruction whose number is in ra |
| `call label`, `ret` | Call, leaving the return address in r15, and return to r15 |
| `halt ra` | End the run, with ra as its answer |

The detailed model is a core that issues one instruction a cycle, in order, and waits for operands. A multiplication takes 3 cycles and a division 20. A load takes 3, 14 or 120, from a 32 KiB cache, a 512 KiB cache or memory. A wrongly predicted branch costs 12. Fetching instructions is free.

## What's proved
`pick` makes two passes. The first runs the program quickly and counts each interval's blocks, and the second goes back to take the snapshots. A slower, plain interpreter checks them. It's proved to follow the machine's rules, as src/model.stet gives them, and to fault just when they say.

**The first pass isn't proved as a whole, and the rules below take its counts as given.** Only `--check` compares them all with a plain run. Nothing is proved about how near the estimate is to the real time.

| Rule | Where its proof stops |
|-|-|
| The slices' weights add up to the run's instruction count, and the intervals have no gaps or overlaps. Every interval is stood for by exactly one slice of its own phase. Each slice is one of the intervals that it stands for, and weighs exactly what they ran. | How many groups there are, where they end and which interval is picked are only tested. |
| Intervals with identical block counts are in the same phase. | That unlike intervals get different phases is only tested. |
| Neither the run's first interval nor its last is a phase's most typical if the phase has an interval besides those two. | Which of the others is chosen, that it becomes the slice, and the choice between just those two are only tested. |
| The second pass is asked for one snapshot of each slice, and labels it with that slice's weight and interval. | That none goes missing or comes twice, and that each has the right start, is checked on every run. |
| A snapshot replays just the instructions that its program runs from where it was taken, in order, with the same addresses and words, and as many as its label says. That replay is never refused, and the file reads back as it was written. | That it was taken in its interval's starting state is checked by a hash. The listing that `replay` prints, and snapshots from earlier versions, are only tested. |
| A snapshot restores the place in the code, the registers, the instruction count and every word of memory that its slice uses. Taking it leaves the machine as it was. | Its warm-up is only tested. |
| An estimate or a margin is only given for a complete set: one slice for each group of each phase, all labeled with the same run, and with weights that add up to that run. | That different runs get different labels, and that a damaged file is noticed, rest on hashes and are only tested. |
| The estimate is the sum of each slice's cycles × weight ÷ instructions, each rounded to the nearest cycle. | The cycles come from the timing model, which is only tested. So is the margin's size. |
| The warning about `--warmup` is due just when the cold loads' cycles, scaled in the same way, are more than 5% of the estimate. | Finding and pricing those loads, and printing the warning, are only tested. A warm-up can be too short with no warning. |
| `pick` only swaps a folder out if you give `--replace`, and then fails unless it has checked for your files after the swap. It removes a file only just after finding it to be its own, unless that's named lock or probe, as two in its hidden folder are, or is in a set that it never finished. | That your files are safe isn't proved as a whole. Telling `pick`'s files from yours, noticing that one has changed since it was read, looking in the right folder, the swap and moving your files back are only tested. |

These parts of the first pass are proved, each by itself. A trace is a stretch of compiled code, and a batch runs many passes of a loop at once.
- Running a single block follows the machine's rules.
- Simplifying a trace's arithmetic, comparisons and choices between two values changes no value. A load or a division is only found to be needless if it can't fault.
- When a batch finds that a loop's passes can run side by side, no load or store overtakes a store to the same word. That assumes that it was told the right order of the loads and stores, and how far their addresses move in each pass.
- The shortcut for following a linked list gives the right addresses.
- A checkpoint gives back the machine that it was made from.
- The list of blocks that have run, and the record of a linked list, stay within a fixed size however long the run.

## What's checked on every run
Every store updates a 64-bit digest of the whole memory. A stretch's *fingerprint* is a 64-bit hash of its block counts, and of the machine at both its ends: the place, the registers, the count and that digest. If one of the first four checks fails, that's a bug in `slicepick`, which panics and saves nothing.
- Each slice is run by the plain interpreter, and has to have the fingerprint that the first pass found. The first pass doesn't record the order of its blocks, so that isn't compared, but the same starting state can only give one order.
- So do short stretches all through the first pass, which come to one instruction in 512, whatever the interval. **A rare mistake outside those and the slices can still go unnoticed.** With `--check`, every interval has to match, and the count and the answer have to be exact. That makes the picks above six to ten times slower.
- The memory has to match its digest at the end of the first pass, and of each part of the second. With the largest memory, that takes 0.2 s.
- Before the folder appears, there has to be just one snapshot for each group, with its slice's weight, interval, start and length.
- A snapshot has a hash of the order of its blocks. It's replayed before it's saved and whenever it's used, and is refused if that differs or if it lacks a word that it needs. Its file has a checksum, and is refused if its marks and words don't agree.

## What's only tested
- The rest of the first pass: building, ordering and running traces, planning and filling batches, and counting their blocks. These are compared with a plain run of generated programs, and of the whole sample.
- That each interval ends with the right block, and that a fault which `pick` reports is real. Even `--check` takes both on trust, but `measure` will confirm a fault.
- The memory that compiled code takes, and the work of counting its blocks, keep in step with the size of that code.
- Each snapshot has a plain run's warm-up, with all of its branches and no earlier one, and is saved under the name of its phase and group.
- Warm-ups that overlap take little more time or memory than those that don't. `slow/overlap.sh`, which is run by hand, checks that on an optimized build.
- The results are the same on one core as on several, and snapshots from earlier versions still open. `slow/suite.sh`, which is run by hand, checks an optimized build's speed and its answers on a long run, with `--check`.
- The folder appears whole or not at all, despite a kill, a power cut, a failing disk or another run, and replaces nothing without `--replace`.
- With `--replace`, those leave the whole old set or the whole new one. The output and the files are a fresh `pick`'s, with none left over, and a folder that's refused is left as it was. A file of yours that arrives at any moment ends up beside one whole set, at once or, after a kill, with the next `pick`.
- The checks above notice a wrong store, a miscount or a wrong starting state, and pass a run that's right.
- The assembler, the timing model, the number and quality of the phases, the quality of the estimate, the margin, the warning about `--max-phases`, timeline.csv and all that's printed.
