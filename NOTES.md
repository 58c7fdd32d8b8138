# Notes

## Open questions about the spec
- **Where does an interval end?** The spec counts whole blocks, and a fixed number of instructions would cut one in two. So an interval ends with the first block that brings it to the size asked for, and lengths differ a little.
- **May a snapshot begin early, to warm the caches?** The spec says that it replays precisely its interval, so it doesn't. It carries a record of recent memory use and branches instead.

## Rules that must always hold
1. The slices' weights add up to the run's exact instruction count.
2. Intervals with identical block counts belong to the same phase.
3. Each saved snapshot replays precisely the instructions of the interval it represents.
4. Every phase has one slice, which is one of its own intervals, and weighs what the phase ran.
5. The estimate comes from the slices alone, and never from a damaged, incomplete or mixed set of them.
6. The same program and options always give the same results.
7. Saving never overwrites my files, and never leaves half a set of slices.
