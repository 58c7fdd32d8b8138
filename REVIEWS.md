# Reviews

## 2027-01-08, at e0df164
Three bugs were found. Nothing broke the three rules in SPEC.md.

### Bugs, worst first
**1. `--replace` deletes a snapshot that you renamed with a date or another number.**

    slicepick pick samples/laptop.asm --out s
    mv s/phase-4.snapshot s/phase-4-20270108.snapshot
    slicepick pick samples/laptop.asm --out s --interval 2M --replace

- Right: exit code 2, with that file's name, and the folder left alone. README.md says that a snapshot that you've renamed counts as yours, and rule 7 protects your files. No `pick` saved this one under that name: its run had one slice for each phase.
- Seen: exit code 0, no warning, and the file is gone. A copy of phase-3.snapshot named phase-3-2.snapshot is lost too. NOTES.md's "a name that `pick` gives" can be read to allow this, but README.md's promise can't.

**2. The warm-up leaves out most of the branches that `--warmup` asks for, and an estimate is 24% too high with no warning.** This program calls 2,000 routines, runs a loop, and repeats every 100k instructions. It uses no memory.

    python3 -c 'n = range(2000); print("top:", *[f"call f{i}" for i in n],
      "set r1, 48000", "w: sub r1, r1, 1", "bne r1, 0, w", "jump top",
      *[f"f{i}: ret" for i in n], sep="\n")' > calls.asm
    slicepick measure calls.asm --limit 20M
    slicepick pick calls.asm --out c --limit 20M --interval 100k --warmup 20M --slices 200

- Right: about the measured 20,026,677 cycles. Every interval is a slice, every warm-up reaches back to the run's start, and README.md says that a snapshot records the "branches of the N instructions before it". Neither it nor NOTES.md gives a limit. Interval 2 takes 100,132 cycles, by `measure` with limits of 200k and 100k.
- Seen: 24,828,813 cycles and "Margin: 0.00%", with 124,132 for interval 2. With one slice, warm-ups of 40k and 5M are just as far off. With the default interval, it's 2.3% too high. The test "only the latest branches are kept" suggests that a limit is deliberate, but a user isn't told of it and can't raise it.

**3. Following the warning about `--max-phases` can take minutes, 13 times as long as timing the whole run.**

    python3 bench/suite.py > suite.asm
    slicepick pick suite.asm --out p --interval 10k --max-phases 10000

- Right: seconds. `measure` times this whole run in 10 s, and `--max-phases 40 --slices 29` saves as many slices in 8 s.
- Seen: 130 s on four cores, for 1,149 phases. With 100, 300 and 1,000 phases it takes 7, 25 and 93 s (the last at intervals of 2500), and each time says to try a larger `--max-phases`. The estimates are within 1.2%.

### Known gaps that can hurt, for the owner to decide
README.md or NOTES.md names each of these, and each was seen.
- **A file that arrives while `--replace` flushes is lost.** With the sample and `--slices 1000`, a notes.txt written to the folder 10 to 60 ms after the last new snapshot was deleted in six tries of six, with exit code 0.
- **Notes added to timeline.csv are lost** by `--replace`, if its first line is unchanged.
- **A brief, slow stretch of other code is left out of the estimate.** After a counting loop of 500M instructions, 2M that wait for memory got no phase. The estimate was 11% too low, with no warning, and `--slices 5` gave "Margin: 0.00%". `--tolerance 5` found the stretch.
- **So is a slow stretch of the same code.** A loop that misses the caches only in its last 4% was estimated 32% too low, again with no warning and a margin of 0.00% from five slices.

### Also noticed
- Very many tiny slices are slow, unless `--warmup` is 0. For the program `jump 0` with every 10-instruction interval as a slice, 25,000, 50,000 and 100,000 slices take 3, 15 and 63 s. The last takes 3.5 s with no warm-up. It isn't counted as a bug, since nobody is likely to want such intervals.
- With every interval of the sample as a slice and `--warmup 1G`, the estimate is within 0.01% of `measure`, but 0.4% too high with `--l1 1024 --l2 1024`.
- `estimate` refuses a folder of links to snapshots elsewhere, with advice about package.stet that a user can't follow.

### What was tried, and held
- About 27,000 generated programs, from a few lines to tens of thousands, against a separate machine and timing model written in C. They had overlapping loads and stores, chains of links, nested branches, calls, extreme numbers and faults. Counts, answers, faults, intervals' ends, groups, weights, the estimate's sum, margins and `measure` all agreed, as did a sample of replays. Equal block counts always shared a phase, and one core gave the same files as four.
- The largest memory, with a snapshot of 546 MB; 4 million intervals; and the options' largest values.
- Programs that are empty or piped in, or have CR LF, a byte-order mark, odd labels or odd numbers.
- Snapshots that are cut short, missing or piped in, and sets mixed from other warm-ups or from programs that differ in one number.
- `--replace` with long and odd names, `.`, `..` and links in the path, one set inside another, kills at five moments, and three picks at once.

## 2027-01-08, a second review, at b576df0
This looked where the review above didn't, and found two more bugs. The code is the same, so that review's three still stand. Nothing broke the three rules in SPEC.md.

### Bugs, worst first
**1. The run's cold first interval is picked as its phase's most typical, and with the default options the estimate is 26% too high, with no warning.** This program scans a table, and then counts down.

    printf '%s\n' '.memory 65536' 'set r5, 6760000' \
      'a: add r1, r1, 8' 'and r1, r1, 65535' 'load r2, r1, 0' 'add r3, r3, r2' \
      'sub r5, r5, 1' 'bne r5, 0, a' \
      'set r5, 5000000' 'b: sub r5, r5, 1' 'bne r5, 0, b' 'halt r3' > two.asm
    slicepick measure two.asm
    slicepick pick two.asm --out t

- Right: one of intervals 2 to 40 for phase 1, and about the measured 139,308,691 cycles. README.md promises "each phase's most typical interval". Those 39 of its 41 intervals have identical block counts, and each takes 3,166,673 cycles. Any of them would give an estimate within 0.1%.
- Seen: interval 1, which takes 4,035,182 cycles, and an estimate of 175,002,218. `--warmup 1G` changes nothing. With a table of 524,288 words, `estimate --l2 4096` gives 424 million cycles where `measure --l2 4096` gives 145 million, again with no warning.
- It comes and goes: with 6700000 for 6760000, the slice is interval 21 and the estimate is within 1%. Of 400 generated programs with two to four steady loops, five had this slice and were 12% to 24% too high with no warning.
- NOTES.md's "the one nearest the center" can be read to allow it. But it isn't README.md's gap about the same code on different data, since the block counts do tell interval 1 from the 39.

**2. Many slices with a long warm-up take minutes and gigabytes, where either alone takes seconds.**

    printf '%s\n' '.memory 1048576' 'a: add r1, r1, 8' 'and r1, r1, 1048575' \
      'load r2, r1, 0' 'jump a' > scan.asm
    slicepick pick scan.asm --out s --limit 2G --slices 1000 --warmup 2G

- Right: seconds. It takes 5 s without `--warmup`, and 4 s without `--slices`, and `measure` times the whole run in 5 s. What README.md says that `pick` keeps comes to about 35 MB here.
- Seen: 105 s and 1,041 MB on four cores, for the same output and the same 750 MB of snapshots as without `--warmup`. With all three numbers doubled, it had taken 2 GB when it was stopped at 400 s, where `measure` takes 9 s.
- The review above saw such growth only at intervals of 10 instructions. This is at the default interval. It's milder for bench/suite.py with `--max-phases 40 --slices 30 --warmup 1G`, which takes 34 s and 650 MB, where `measure` takes 7 s.

### Known gaps that can hurt, for the owner to decide
README.md or NOTES.md names each of these, and each was seen.
- **A cold first cache gives no warning if it's larger than the second.** A loop that sums a table of 8 MiB over and over was picked with `--slices 5`. `estimate --l1 8192` was 177% too high, with "Margin: 0.00%" and no warning. Adding `--l2 8192` gave the same estimate, and did warn.
- **Past 32,768 intervals, even `--tolerance 0` can miss a stretch of other code.** In a run of 4G at intervals of 10k, 30,000 instructions of another loop got no phase and no warning, so the timeline showed one phase throughout. At intervals of 1M they were found. The estimate was hardly affected.

### Also noticed
- A slice doesn't wait for a load that the interval before it began. A loop that uses each word in its next pass was estimated 0.5%, 5% and 48% too low at intervals of 1,000, 100 and 10, with no warning.
- With the largest `.memory`, each snapshot takes 1 MB even if the program uses no word of it.
- If standard output is a full disk, `pick` exits with 2 although it has saved its folder.

### What was tried, and held
- Warm-ups, against a separate model in C that keeps the last 16,384 branches, as the program does. There were 3,000 generated programs and about 16,000 slices, with memories of up to 2 million words, warm-ups from 0 to 5M that overlap or end at an interval's edge, and 1 to 7 cores. Every slice's cycles and the warning about `--warmup` agreed, for `pick` and for `estimate` with other caches. So did the timeline's shades, and a sample of `replay`'s listings.
- Folders saved by builds of six earlier commits, from 04d53ab to 6c45cb5. `estimate` and `replay` printed what those builds did, and `--replace` took the folders. Old sets mixed from two warm-ups were refused.
- 600 estimates while the folder was being replaced. Each gave one whole set's answer, or refused.
- `--replace` with a write that fails, few file handles, a private folder, and a file of yours whose name isn't UTF-8.
- Jump tables of up to 262,144 entries, jumps into the middle of long blocks, and long chains of arithmetic or of short branches.
