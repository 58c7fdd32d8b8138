# Notes

## Open questions about the spec
- **Where does an interval end?** The spec counts whole blocks, and a fixed number of instructions would cut one in two. So an interval ends with the first block that brings it to the size asked for, and lengths differ a little.
- **May a snapshot begin early, to warm the caches?** The spec says that it replays precisely its interval, so it doesn't. It carries a record of recent memory use and branches instead.
- **Must a snapshot hold the whole memory?** The spec asks only that it replay its interval, so it has just the words that the slice uses. It can't be used to run on past the slice.
- **How sure must the "exact instruction count" be?** The fast first pass isn't proved as a whole, and checking all of it is six to ten times slower. So by default only the slices and spot checks are compared with a plain run, and `--check` compares everything.
- **Should `pick` warn when a phase's intervals differ in speed?** The spec puts identical block counts in one phase, with one slice. So a loop that runs on a small table and then on a large one is timed on just one of them, which made one trial's estimate 83% too high, with no warning. Timing a second interval of each phase could show that, for about twice the detailed work.

## Rules that must always hold
1. The slices' weights add up to the run's exact instruction count.
2. Intervals with identical block counts belong to the same phase.
3. Each saved snapshot replays precisely the instructions of the interval it represents.
4. Every phase has one slice, which is one of its own intervals, and weighs what the phase ran.
5. The estimate comes from the slices alone, and never from a damaged, incomplete or mixed set of them.
6. The same program and options always give the same results, on any number of cores.
7. Saving never overwrites my files, and never leaves half a set of slices.

## Other rules
- Phases are numbered in the order that they first appear. Phases and intervals count from 1, and instructions from 0.
- A slice is the interval nearest its phase's center, or the middle one of a tie. The run's last interval, which may be short, is a slice only if it's alone in its phase.
- A stretch too brief to matter at the given tolerance joins the nearest phase, even if it runs other code.
- In a run of more than 32,768 intervals, the centers are fitted to a fixed random sample of that size. Every interval is still given a phase and counted.
- In the timeline, a column's shade is the quarters of it that the phase ran, rounded up, so no phase is hidden.
- Snapshots that the first version saved still open, but that version refuses newer ones.
- If several snapshots are bad, `estimate` reports the one with the lowest phase.
- A run that faults saves nothing, and gives no estimate.
- A `pick` that's killed leaves a hidden .partial-tree-of-NAME beside its folder, which the next `pick` to that name removes.
