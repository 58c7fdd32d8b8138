# Reviews

## 2027-01-08, at e0df164
Three bugs were found. Nothing broke the three rules in SPEC.md.

### Bugs, worst first
**1. `--replace` deletes a snapshot that you renamed with a date or another number.**

    slicepick pick samples/laptop.asm --out s
    mv s/phase-4.snapshot s/phase-4-20270108.snapshot
    slicepick pick samples/laptop.asm --out s --interval 2M --replace

- Right: exit code 2, with that file's name, and the folder left alone. README.md says that a snapshot that you've renamed counts as yours, and rule 7 protects your files. No `pick` saved this one under that name: its run had one slice for each phase.
- Seen: exit code 0, no warning, and the file is gone. A copy of phase-3.snapshot named phase-3-2.snapshot is lost too. NOTES.md's "a name that `pick` gives" can be read to allow this, but README.md's promise can't.

**2. The warm-up leaves out most of the branches that `--warmup` asks for, and an estimate is 24% too high with no warning.** This program calls 2,000 routines, runs a loop, and repeats every 100k instructions. It uses no memory.

    python3 -c 'n = range(2000); print("top:", *[f"call f{i}" for i in n],
      "set r1, 48000", "w: sub r1, r1, 1", "bne r1, 0, w", "jump top",
      *[f"f{i}: ret" for i in n], sep="\n")' > calls.asm
    slicepick measure calls.asm --limit 20M
    slicepick pick calls.asm --out c --limit 20M --interval 100k --warmup 20M --slices 200

- Right: about the measured 20,026,677 cycles. Every interval is a slice, every warm-up reaches back to the run's start, and README.md says that a snapshot records the "branches of the N instructions before it". Neither it nor NOTES.md gives a limit. Interval 2 takes 100,132 cycles, by `measure` with limits of 200k and 100k.
- Seen: 24,828,813 cycles and "Margin: 0.00%", with 124,132 for interval 2. With one slice, warm-ups of 40k and 5M are just as far off. With the default interval, it's 2.3% too high. The test "only the latest branches are kept" suggests that a limit is deliberate, but a user isn't told of it and can't raise it.

**3. Following the warning about `--max-phases` can take minutes, 13 times as long as timing the whole run.**

    python3 bench/suite.py > suite.asm
    slicepick pick suite.asm --out p --interval 10k --max-phases 10000

- Right: seconds. `measure` times this whole run in 10 s, and `--max-phases 40 --slices 29` saves as many slices in 8 s.
- Seen: 130 s on four cores, for 1,149 phases. With 100, 300 and 1,000 phases it takes 7, 25 and 93 s (the last at intervals of 2500), and each time says to try a larger `--max-phases`. The estimates are within 1.2%.

### Known gaps that can hurt, for the owner to decide
README.md or NOTES.md names each of these, and each was seen.
- **A file that arrives while `--replace` flushes is lost.** With the sample and `--slices 1000`, a notes.txt written to the folder 10 to 60 ms after the last new snapshot was deleted in six tries of six, with exit code 0.
- **Notes added to timeline.csv are lost** by `--replace`, if its first line is unchanged.
- **A brief, slow stretch of other code is left out of the estimate.** After a counting loop of 500M instructions, 2M that wait for memory got no phase. The estimate was 11% too low, with no warning, and `--slices 5` gave "Margin: 0.00%". `--tolerance 5` found the stretch.
- **So is a slow stretch of the same code.** A loop that misses the caches only in its last 4% was estimated 32% too low, again with no warning and a margin of 0.00% from five slices.

### Also noticed
- Very many tiny slices are slow, unless `--warmup` is 0. For the program `jump 0` with every 10-instruction interval as a slice, 25,000, 50,000 and 100,000 slices take 3, 15 and 63 s. The last takes 3.5 s with no warm-up. It isn't counted as a bug, since nobody is likely to want such intervals.
- With every interval of the sample as a slice and `--warmup 1G`, the estimate is within 0.01% of `measure`, but 0.4% too high with `--l1 1024 --l2 1024`.
- `estimate` refuses a folder of links to snapshots elsewhere, with advice about package.stet that a user can't follow.

### What was tried, and held
- About 27,000 generated programs, from a few lines to tens of thousands, against a separate machine and timing model written in C. They had overlapping loads and stores, chains of links, nested branches, calls, extreme numbers and faults. Counts, answers, faults, intervals' ends, groups, weights, the estimate's sum, margins and `measure` all agreed, as did a sample of replays. Equal block counts always shared a phase, and one core gave the same files as four.
- The largest memory, with a snapshot of 546 MB; 4 million intervals; and the options' largest values.
- Programs that are empty or piped in, or have CR LF, a byte-order mark, odd labels or odd numbers.
- Snapshots that are cut short, missing or piped in, and sets mixed from other warm-ups or from programs that differ in one number.
- `--replace` with long and odd names, `.`, `..` and links in the path, one set inside another, kills at five moments, and three picks at once.
