#!/bin/sh
# Checks an optimized build on a shorter form of the suite that it's tuned for: slow/suite.sh PROGRAM
# The scripts in test/ get a development build, on which this would take minutes.
set -eu
PROGRAM=$(realpath "$1")
bench=$(realpath "$(dirname "$0")/../bench")
folder=$(mktemp -d)
trap 'rm -r "$folder"' EXIT
cd "$folder"
python3 "$bench/suite.py" 400000000 > suite.asm

# This takes under a second, or nearly a minute if the engine's tests haven't become tables of jumps.
timeout 10 "$PROGRAM" pick suite.asm --interval 100k --max-phases 40 --out many > picked

STET_CORES=1 "$PROGRAM" pick suite.asm --interval 100k --max-phases 40 --check --out one \
  | cmp - picked
diff -r many one

# A build with only simple interpreters and one core gave this count and answer.
grep -qxF 'Ran 420,420,566 instructions in 4,204 intervals, and halted with -150585930.' picked

# Timing the whole run gives 1,307,068,910 cycles, and 966,403,505 with the larger cache.
grep -qxF 'Estimated: 1,293,561,852 cycles for 420,420,566 instructions (3.077 per instruction)' picked
"$PROGRAM" estimate many --l2 4096 \
  | grep -qxF 'Estimated: 969,831,769 cycles for 420,420,566 instructions (2.307 per instruction)'
