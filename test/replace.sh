#!/bin/sh
# Has the built program, $PROGRAM, replace slices on a real disk, which has links and pipes.
set -eu

echo 'jump 0' > spin.asm
pick() { "$PROGRAM" pick spin.asm --interval 10 --limit 20k "$@"; }

expect_refusal() {
  code=0
  pick --replace --out "$1" > printed 2> reason || code=$?
  [ "$code" -eq 2 ]
  [ ! -s printed ]
  grep -qF "$2" reason
}

# Two slices take the place of 2,000, and a private folder stays private.
pick --slices 2 --out fresh > picked
pick --slices 2000 --out slices > /dev/null
chmod 700 slices
pick --slices 2 --replace --out slices/ | cmp - picked
diff -r fresh slices
[ ! -e .partial-tree-of-slices ]
ls -ld slices | grep -q '^drwx------'

ln -s slices link
expect_refusal link "it's a link"
expect_refusal link/ "it's a link"

ln -s ../fresh/phase-1.snapshot slices/phase-2.snapshot
expect_refusal slices phase-2.snapshot
rm slices/phase-2.snapshot

mkfifo slices/phase-3.snapshot
expect_refusal slices phase-3.snapshot
rm slices/phase-3.snapshot

diff -r fresh slices

# A shell that's in the old folder begins to write there once it has been swapped out.
top=$PWD
for _ in 1 2 3 4 5; do
  rm -rf busy ready ended
  pick --slices 200 --out busy > /dev/null
  (
    cd busy
    true > "$top/ready"
    while [ . -ef "$top/busy" ] && [ ! -e "$top/ended" ]; do :; done
    for number in $(seq 200); do
      { true > "mine-$number"; } 2> /dev/null || break
      echo "mine-$number"
    done
  ) > written &
  until [ -e ready ]; do :; done
  code=0
  pick --slices 2 --replace --out busy > /dev/null 2>&1 || code=$?
  true > ended
  wait
  [ "$code" -eq 0 ] || [ "$code" -eq 2 ]
  [ "$(ls busy | grep '^mine' | sort)" = "$(sort written)" ]
  "$PROGRAM" estimate busy > /dev/null
  [ ! -e .partial-tree-of-busy ]
done

# The longest name leaves no room for the hidden folder's prefix.
long=$(printf '%0255d' 0)
pick --slices 3 --out "$long" > /dev/null
pick --slices 2 --replace --out "$long" | cmp - picked
diff -r fresh "$long"
