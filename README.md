# slicepick

`slicepick` estimates how many cycles a long program takes, without timing all of it. It runs the program quickly on an invented machine, picks a few short slices that are typical of the run, and times only those in detail. It saves the slices, so that you can try them on other cache sizes in a fraction of a second.

## An example
Build the command, and pick slices from the sample, which imitates a new laptop's software. The `--out` folder mustn't exist yet.

    $ stet build -o tmp/slicepick
    $ tmp/slicepick pick samples/laptop.asm --out tmp/slices
    Ran 407,556,849 instructions in 408 intervals, and halted with -6938818271601684762.

    Phase  Timeline                                                      Busiest block
        1  ░···························································  index_fill, line 31
        2  ▒···························································  index_shuffle, line 36
        3  ▒██▓·······▓██▒·····▓██▒·······███░·····███▒······░███░·····  scan_word, line 55
        4  ···▒██░················▓██·················▓█▓··············  search_link, line 69
        5  ······█████▒·············░█████░·············▒█████·········  sheet_sort, line 89
        6  ··············▓██·················██▓·················██▓···  key_divide, line 109
        7  ················░███▒···············▒███░···············▒███  photo_pixel, line 122

    Phase  Interval        Start  Instructions      Cycles     CPI       Weight   Share
        1         1            0     1,000,001   3,293,653   3.294    1,000,001   0.25%
        2         3    2,000,011     1,000,010   9,239,189   9.239    3,000,022   0.74%
        3       215  214,000,274     1,000,000   4,125,000   4.125  126,000,276  30.92%
        4       168  167,000,246     1,000,000  24,783,743  24.784   48,000,006  11.78%
        5        67   66,000,091     1,000,000   1,337,182   1.337  108,000,073  26.50%
        6       372  371,000,487     1,000,001   5,202,748   5.203   50,000,049  12.27%
        7       266  265,000,355     1,000,002   2,003,280   2.003   71,556,422  17.56%

    The slices are 1.72% of the run.
    Estimated: 2,288,282,508 cycles for 407,556,849 instructions (5.615 per instruction)

- An **interval** is a piece of the run, of about a million instructions. It's summed up by how often each block of code ran in it. A block begins wherever control arrives, and ends with the next branch, jump, call, return or halt.
- A **phase** is all the intervals that ran much the same code, so it's usually one of the program's jobs. The timeline shows when each phase ran, from left to right, and the busiest block tells you where to find it in the source.
- A **slice** is the interval that's timed for its phase. The second table gives each slice's cycles, and its cycles per instruction (CPI).
- A slice's **weight** is the number of instructions that it stands for, and its share is that part of the run. The estimate adds up each slice's CPI times its weight.

So phase 4 has only 12% of the instructions, but at nearly 25 cycles each it takes about half of the time. The estimate is 0.2% above the 2,283,964,512 cycles that timing the whole run gives.

The folder now has timeline.csv, which gives every interval's phase, and a **snapshot** of each slice. A snapshot holds the program, the registers and the memory that its slice uses, so `estimate` and `replay` need nothing else.

    tmp/slicepick estimate tmp/slices --l2 4096       # What would a larger cache gain?
    tmp/slicepick replay tmp/slices/phase-4.snapshot  # List a slice's instructions and addresses.
    tmp/slicepick measure samples/laptop.asm          # Time the whole run, to judge the estimate.

## Options
| Option of `pick` | Default | Meaning |
|-|-|-|
| `--interval N` | 1M | An interval ends with the first block that brings it to N instructions. |
| `--max-phases N` | 10 | There are no more phases than this. |
| `--tolerance N` | 10 | Phases are added until the intervals are within N of their phase's center, as a root mean square. Intervals with no code in common are about 140 apart. |
| `--slices N` | 1 | Each phase has N slices, or one for each interval if it has fewer. |
| `--warmup N` | 5M | The N instructions before a slice fill the caches and train the branch predictor, so that it isn't timed on a cold core. |
| `--limit N` | none | The run ends with the first block that brings it to N instructions. A program that never halts needs this. |
| `--check` | off | The whole run is checked against a plain interpreter. That changes no result, and takes up to ten times as long. |
| `--replace` | off | `--out` may be a folder that an earlier `pick` saved. |

`estimate` and `measure` take the cache sizes `--l1` and `--l2` in KiB, and `--memory-cycles`. `measure` also takes `--limit`. The exit code is 1 for a bad program or snapshot, and 2 for a bad option or a file that can't be read or written.

## How far to trust the estimate
By default, a phase's slice is its most typical interval: the one nearest its center, or the middle one of a tie. The run's last interval may be short, so it's only chosen if it's alone in its phase. The run's first starts cold, so it's only chosen if its phase has no other but the last.

With `--slices` above 1, each phase is cut into groups in the order that it ran, and each group has a slice. Phase 4's are saved as phase-4.snapshot, phase-4-2.snapshot and so on. `pick` and `estimate` then end with a margin of error, and name the phase that adds most to it.

    $ tmp/slicepick pick samples/laptop.asm --out tmp/five --slices 5
    ...
    Estimated: 2,285,176,061 cycles for 407,556,849 instructions (5.607 per instruction)
    Margin: 0.02%, most from phase 5

The margin is two standard errors, as a percentage of the estimate. A phase with k slices of its m intervals adds W² × S × (1/k − 1/m) to the variance, where W is the instructions that it ran and S is the sample variance of its slices' CPI. **The margin is no guarantee,** since it sees only the slices and leaves out warm-up error. The estimate above is really 0.05% too high.

There are two warnings. They go to standard error, and the exit code stays 0.
- `pick` warns if `--max-phases` stopped it while the intervals were still outside the tolerance.
- `pick` and `estimate` warn that `--warmup` may be too short if cold loads, at `--memory-cycles` each and weighted like their slices, come to more than 5% of the estimate. A load is cold if it misses both caches and takes an empty place in the second, unless the warm-up reaches back to the run's start. Memory that the run has never used counts too, so this can be a false alarm.

### Limits
- A brief slow stretch can be missed, with no warning and a margin of 0.00%. If it runs other code, a lower `--tolerance` may find it.
- Past 32,768 intervals, even `--tolerance 0` can miss a stretch of other code.
- With `--l1` larger than `--l2`, a cold cache may give no warning. A loop that sums 8 MiB can be estimated about 170% too high with `--l1 8192`.
- Very many phases are slow. The program that bench/suite.py prints takes two minutes with `--interval 10k --max-phases 10000`, where `measure` takes nine seconds.
- Stretches that run the same code on different data look alike, so one slice may stand for them badly. A slice can also be unusually cold, as when it's the first to use a table.

## Picking again
After a warning, you can try other options in the same folder.

    tmp/slicepick pick samples/laptop.asm --out tmp/slices --warmup 20M --replace

The new slices are written beside the old ones and then swapped in, so the disk needs room for both, and a run that stops before then leaves the old ones. On a disk that can't swap folders, such as NFS, the folder is missing for a moment. If `pick` is killed just then, the next one puts it back.

- **A folder that holds a file of yours is refused** before the run, with exit code 2 and the file's name. A snapshot counts as yours if you've renamed it, copied it to another name or damaged it.
- **An edited timeline.csv is still replaced,** unless its first line has changed, so keep your notes in another file.
- **A file that arrives while `pick` runs is kept.** If it comes before the swap, `pick` refuses, and otherwise it ends up beside the new slices. If its name is taken, it gets a number, as in notes.txt.2.
- **A kill can leave such a file in .partial-tree-of-NAME,** a hidden folder beside yours. The next `pick` to that name moves it back, though earlier versions of `slicepick` would delete it.

Folders that earlier versions saved still open. Those from before `--slices` existed give no margin and no warning.

## Speed
These are the medians of five runs of `bench/load.sh` on four cores, with one `measure` of each program to compare.

| Run | Instructions | `pick` | Its memory | Each `estimate` | `measure` |
|-|-|-|-|-|-|
| The sample, with 30 rounds | 4 billion | 1.5 s | 40 MB | 0.02 s | 14 s |
| bench/suite.py, in 40 phases | 1 billion | 1.9 s | 230 MB | 0.11 s | 9 s |
| The same, at intervals of 100k | 1 billion | 1.7 s | 220 MB | 0.03 s | 9 s |

Finding the phases uses mostly one core. Taking and timing snapshots uses all of them, or as many as `STET_CORES` says. Long warm-ups and many slices cost more: with all 408 of the sample's intervals as slices, `pick` takes about 2 s and saves 280 MB. Besides the machine's memory, `pick` keeps about 100 bytes for each interval, and up to 256 MB of copies of that memory. A development build is up to a hundred times slower.

## Writing a program
The machine has the 64-bit registers r0 to r15, of which r0 is always 0, and up to 2^26 words of memory. All begin as 0. Addresses count words, arithmetic wraps, and division by zero or an address out of range ends the run with an error.

A program has an instruction on each line, and runs from the first. Below, x is a register, a decimal or `0x` number, a constant or a label.

| Line | Meaning |
|-|-|
| `name:`, `; text` | A label, and a comment |
| `.const name, 5`, `.memory 4096` | A constant, and the size of the memory in words, which is otherwise 0 |
| `set rd, x` | rd = x |
| `add rd, ra, x` | rd = ra + x. Likewise `sub`, `mul`, `div`, `rem`, `and`, `or`, `xor`, `shl` and `shr`, which shifts in zeros |
| `load rd, ra, x`, `store rd, ra, x` | Copy the word at ra + x to rd, or rd to that word |
| `beq ra, x, label` | Branch if ra = x. Likewise `bne`, and the signed `blt` and `bge` |
| `jump label`, `jr ra` | Go to a label, or to the instruction whose number is in ra |
| `call label`, `ret` | Call, leaving the return address in r15, and return to r15 |
| `halt ra` | End the run, with ra as its answer |

The core that's timed issues one instruction a cycle, in order, and waits for operands. A multiplication takes 3 cycles and a division 20. A load takes 3, 14 or 120, from a 32 KiB cache, a 512 KiB cache or memory. A wrongly predicted branch costs 12. Fetching instructions is free.

## What's proved, and what's only tested
`pick` finds the phases with a fast simulator, and takes the snapshots with a plain interpreter. The interpreter is proved to follow the machine's rules, and to fault just when they say. **The fast simulator is proved only in parts, and the rules below take its counts as given.** Nothing is proved about how near the estimate is to the real time.

| This is proved | This part isn't |
|-|-|
| The intervals have no gaps or overlaps, and each is stood for by exactly one slice of its own phase. A slice is one of the intervals that it stands for and weighs what they ran, so the weights add up to the run's instruction count. | Where intervals and groups end, and which interval is picked, are only tested. |
| Intervals with identical block counts are in the same phase. | That unlike intervals get different phases is only tested. |
| Neither the run's first interval nor its last is a phase's most typical if the phase has one between them. | The rest of that choice, and that it becomes the slice, are only tested. |
| A snapshot reads back as it was written, and restores the registers and all the memory that its slice uses. It replays just the instructions that the program runs from where it was taken, with the same addresses and values. | That it was taken at the right point is checked on every run. Its warm-up, the listing that `replay` prints and older snapshots are only tested. |
| There's only an estimate or a margin for a complete set of snapshots that all say they're from one run. | Telling runs apart and noticing a damaged file rest on hashes, and are only tested. |
| The estimate is the sum of each slice's cycles × weight ÷ instructions, each rounded to the nearest cycle. | The cycles themselves, and the margin's size, are only tested. |
| The warning about `--warmup` is due just when the cold loads that were found come to more than 5% of the estimate. | Finding and pricing those loads, and printing the warning, are only tested. |
| `pick` only swaps a folder out if you give `--replace`, and then fails unless it has looked for your files after the swap. Apart from its two temporary files and slices that it never finished saving, it removes a file only just after judging it to be its own. | That your files are safe isn't proved as a whole. Judging them, looking in the right folder, swapping and moving them back are only tested. |

**Some things are checked on every run.** If one of these fails, `slicepick` has a bug, and it stops without saving.
- The interpreter repeats each slice, and one in 512 of the run's instructions in short stretches. Hashes of its block counts, registers and memory have to match the fast simulator's. A rare mistake elsewhere can go unnoticed unless you give `--check`, which repeats everything.
- Each slice has to have just one snapshot, with the right weight, start and length, and that snapshot has to replay.

Whenever a snapshot is used, it's refused if its checksum is wrong or it doesn't replay what was recorded.

**Everything else is only tested.**
- The fast simulator is compared with the interpreter on generated programs and on the whole sample. Even `--check` trusts it on where intervals end and that a fault is real, but `measure` will confirm a fault.
- Saving is tried with kills, power cuts, a failing disk, other runs at the same time, and files of yours that arrive at each moment.
- Tests also cover reading programs, the timing of the core, the quality of the phases and the estimate, getting the same results on any number of cores, memory use, and all that's printed.

## Working on it
NOTES.md has the rules that must always hold, and the finer ones that this page leaves out. Run `stet prove --thorough` and `stet test --thorough --scripts` before you commit. The scripts in slow/ are run by hand, on an optimized build.

| To read about | Start in src/ with |
|-|-|
| The commands | main.stet, and the tests in scenarios/ |
| The machine's rules, the interpreter and the timing | model.stet, machine.stet and timing.stet |
| The first pass, which is the fast simulator | profile.stet and runner.stet. Busy code is compiled (trace.stet and engine.stet), and busy loops run many passes at once (plan.stet and batch.stet). |
| Phases and slices | phases.stet and slicing.stet |
| The second pass, which takes the snapshots | capture.stet, and snapshot.stet for their formats |
| Saving, and what a kill can leave | saving.stet |
