#!/bin/sh
# Checks an optimized build on many slices whose warm-ups overlap: slow/overlap.sh PROGRAM
set -eu
PROGRAM=$(realpath "$1")
folder=$(mktemp -d)
trap 'rm -r "$folder"' EXIT
cd "$folder"
printf '%s\n' '.memory 1048576' 'a: add r1, r1, 8' 'and r1, r1, 1048575' 'load r2, r1, 0' 'jump a' \
  > scan.asm

# The table is too large for the caches, so any of these warm-ups gives the same answer.
"$PROGRAM" pick scan.asm --out slices --limit 2G --slices 1000 > picked
for warmup in 2G 1G 300M; do
  python3 -c '
import resource, subprocess, sys
subprocess.run(sys.argv[1:], check=True, timeout=45)
megabytes = resource.getrusage(resource.RUSAGE_CHILDREN).ru_maxrss >> 10
assert megabytes < 200, f"it took {megabytes} MB"
' "$PROGRAM" pick scan.asm --out slices --replace --limit 2G --slices 1000 --warmup $warmup \
    | cmp - picked
done
