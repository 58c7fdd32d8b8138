# Notes

## Open questions about the spec
None.

## Rules that must always hold
1. Every interval is stood for by exactly one slice of its own phase. A slice is one of the intervals that it stands for, and weighs what they ran, so the weights add up to the run's exact instruction count.
2. Intervals with identical block counts belong to the same phase.
3. Each saved snapshot replays precisely the instructions of the interval it represents.
4. The estimate and its margin come from the slices alone, and never from a damaged, incomplete or mixed set of them.
5. The same program and options always give the same results, on any number of cores. So a successful `pick --replace` leaves just the slices and timeline that a fresh `pick` gives, with none left over.
6. Saving never deletes or overwrites a user's file, and never leaves half a set of slices.
7. The run's first interval is never its phase's most typical if the phase has another, apart from the run's last.
8. A slice's warm-up counts all of its branches, however many there are: the slice is predicted as by a fresh core that has seen those, and no earlier one.

## Other rules
### Phases and slices
- Phases are numbered in the order that they first appear. Phases, groups and intervals count from 1, and instructions from 0.
- A stretch too brief to matter at the given tolerance joins the nearest phase, even if it runs other code.
- In a run of more than 32,768 intervals, the centers are fitted to a fixed random sample of that size, which also decides whether to warn about `--max-phases`. Every interval is still given a phase and counted.
- With `--slices N` above 1, a phase of m intervals has k = min(N, m) groups. Group j ends with the phase's interval number floor(j × m ÷ k).
- A group's candidates are its intervals, but the run's last counts only if it's alone in its group. Of g candidates, the slice is the one after the first floor(g × (618 × j mod 1000) ÷ 1000).
- A warm-up is whole blocks: it begins with the first that starts no more than `--warmup` instructions before its slice. It reaches back to the run's start if its slice starts no more than `--warmup` instructions in.
- However long warm-ups are and however they overlap, `pick` records the run no more than twice. If they overlap by much, it uses fewer cores.

### What's printed
- In the timeline, a column's shade is the quarters of it that the phase ran, rounded up, so no phase is hidden. A phase's busiest block is that of its most typical interval.
- Of phases that add equally to the margin, the lowest is named. A margin that prints as 0.00% names none.
- A store is never a cold load, though it can take the empty place.
- Warnings come after the results, with the one about `--max-phases` first. A command that fails gives none.

### Reading a folder
- Snapshots are of different runs if `--slices` or `--warmup` differed, or if only one was saved before `--slices` existed, or before warm-ups counted every branch.
- A snapshot from before warm-ups counted every branch is timed from the last 16,384 branches of its warm-up. The versions that saved those refuse newer snapshots.
- If several snapshots are bad, missing or from another run than phase-1.snapshot, `estimate` reports the first in the table's order. It ignores files that aren't part of that run's set.

### Saving a folder
- A run that faults saves nothing, and gives no estimate.
- `--replace` takes a set that's incomplete, mixed or even empty. It counts a hidden file, a link, a subfolder or a snapshot that this version can't read as the user's, and reports the first such by name.
- `--replace` refuses an `--out` that's a file, a link or another user's folder. If .partial-tree-of-NAME is another user's, the name counts as busy.
- After a kill, the next `pick` moves the user's files out of .partial-tree-of-NAME even if it then refuses. If there's no folder, they wait until a `pick` has made one. The hidden folder is then removed, unless it has something else in it, such as what an earlier version left.
- An `--out` whose last name has more than 238 bytes has to be given without a slash after it.
