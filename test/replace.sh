#!/bin/sh
# Has the built program, $PROGRAM, replace slices on a real disk, which has links and pipes.
set -eu

echo 'jump 0' > spin.asm
pick() { "$PROGRAM" pick spin.asm --interval 10 --limit 20k "$@"; }

expect_refusal() {
  code=0
  pick --replace --out "$1" > printed 2> reason || code=$?
  [ "$code" -eq 2 ]
  [ ! -s printed ]
  grep -qF "$2" reason
}

# Two slices take the place of 2,000, and a private folder stays private.
pick --slices 2 --out fresh > picked
pick --slices 2000 --out slices > /dev/null
chmod 700 slices
pick --slices 2 --replace --out slices/ | cmp - picked
diff -r fresh slices
[ ! -e .partial-tree-of-slices ]
ls -ld slices | grep -q '^drwx------'

ln -s slices link
expect_refusal link "it's a link"
expect_refusal link/ "it's a link"

ln -s ../fresh/phase-1.snapshot slices/phase-2.snapshot
expect_refusal slices phase-2.snapshot
rm slices/phase-2.snapshot

mkfifo slices/phase-3.snapshot
expect_refusal slices phase-3.snapshot
rm slices/phase-3.snapshot

diff -r fresh slices
