#!/bin/sh
# Times a built program on the load that it's tuned for: bench/load.sh PROGRAM NEW_FOLDER
# What it prints and saves stays in the folder, so that two builds can be compared.
set -eu
program=$(realpath "$1")
bench=$(dirname "$(realpath "$0")")
mkdir "$2"
cd "$2"

sed 's/^.const rounds, 3$/.const rounds, 30/' "$bench/../samples/laptop.asm" > laptop.asm
python3 "$bench/suite.py" > suite.asm

timed() {
  python3 -c '
import resource, subprocess, sys, time
start = time.time()
subprocess.run(sys.argv[1:], check=True, stdout=open("printed", "a"))
used = resource.getrusage(resource.RUSAGE_CHILDREN)
print(f"{time.time() - start:6.2f} s {used.ru_maxrss >> 10:5} MB ", *sys.argv[2:])
' "$program" "$@"
}

pick_and_estimate() {
  timed pick "$@"
  for l2 in 256 1024 4096; do timed estimate "$3" --l2 "$l2"; done
}

pick_and_estimate laptop.asm --out laptop
pick_and_estimate suite.asm --out suite-1M --max-phases 40
pick_and_estimate suite.asm --out suite-100k --max-phases 40 --interval 100k
