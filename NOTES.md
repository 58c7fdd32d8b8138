# Notes

## Open questions about the spec
None.

## Rules that must always hold
1. Every interval is stood for by exactly one slice of its own phase, so the weights add up to the run's exact instruction count.
2. Intervals with identical block counts belong to the same phase.
3. Each saved snapshot replays precisely the instructions of the interval it represents.
4. Every slice is one of the intervals that it stands for, and weighs what they ran.
5. The estimate and its margin come from the slices alone, and never from a damaged, incomplete or mixed set of them.
6. The same program and options always give the same results, on any number of cores.
7. Saving never deletes or overwrites a file of mine, and never leaves half a set of slices.
8. After a successful `pick --replace`, the saved slices and timeline are just those that a fresh `pick` gives, with none left over from the old run.
9. The run's first interval is never its phase's most typical if the phase has another, apart from the run's last.
10. A slice's warm-up counts all of its branches, however many there are: the slice is predicted as by a fresh core that has seen those, and no earlier one.

## Other rules
- Phases are numbered in the order that they first appear. Phases, groups and intervals count from 1, and instructions from 0.
- With `--slices 1`, a slice is its phase's most typical interval: the one nearest the center, or the middle one of a tie. The run's last interval, which may be short, counts only if it's alone in its phase, and its first only as rule 9 allows. The busiest block is always that interval's, whatever `--slices` is.
- With `--slices N` above 1, a phase of m intervals is cut, in run order, into k = min(N, m) groups. Group j ends with the phase's interval number floor(j × m ÷ k).
- A group's candidates are its intervals, but the run's last counts only if it's alone in its group. Of g candidates, the slice is the one after the first floor(g × (618 × j mod 1000) ÷ 1000).
- The margin is printed whenever N is above 1, even if every phase has just one interval. It names the phase with the largest V, or the lowest of a tie, unless it prints as 0.00%.
- A stretch too brief to matter at the given tolerance joins the nearest phase, even if it runs other code.
- In a run of more than 32,768 intervals, the centers are fitted to a fixed random sample of that size, which also decides whether to warn about `--max-phases`. Every interval is still given a phase and counted.
- A warm-up is whole blocks: it begins with the first that starts no more than `--warmup` instructions before its slice. It reaches back to the run's start if its slice starts no more than `--warmup` instructions in. A store is never a cold load, though it can take the empty place.
- Warnings come after the results, with the one about `--max-phases` first. A command that fails gives none.
- In the timeline, a column's shade is the quarters of it that the phase ran, rounded up, so no phase is hidden.
- Folders that earlier versions saved give the answers that they did, from the last 16,384 branches of each warm-up. Those versions refuse newer folders.
- Snapshots are of different runs if `--slices` or `--warmup` differed, or if only one was saved before `--slices` existed, or before warm-ups counted every branch.
- If several snapshots are bad, missing or from another run than phase-1.snapshot, `estimate` reports the first in the table's order. It ignores files that aren't part of that run's set.
- A run that faults saves nothing, and gives no estimate.
- A `pick` that's killed leaves a hidden .partial-tree-of-NAME beside its folder. The next `pick` to that name first moves any files of yours from there into the folder, even if it then refuses. If there's no folder, they wait until a `pick` has made one. It then removes the hidden folder, unless that has something else in it, such as what an earlier version left.
- A hidden folder that's another user's counts as busy, and `--replace` refuses another user's folder.
- `--replace` takes a regular file for one that `pick` saved if it's timeline.csv with `pick`'s first line, or a snapshot under the name that its own label gives. A snapshot that fails its checksum, or that this version can't read, is too damaged to tell. The set may be incomplete, mixed or even empty.
- If there's anything else in the folder, even a hidden file, a link or a subfolder, `--replace` refuses and reports the first by name. It looks before the run, after it, and once more just after the swap, which it then undoes.
- `--replace` refuses an `--out` that's a file or a link.
- An `--out` whose last name has more than 238 bytes has to be given without a slash after it.
