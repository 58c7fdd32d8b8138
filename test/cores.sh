#!/bin/sh
# Has the built program, $PROGRAM, take snapshots on several cores at once, from different
# checkpoints. That has to give just what one core does.
set -eu
sample="$(dirname "$0")/../samples/laptop.asm"

STET_CORES=4 "$PROGRAM" pick "$sample" --limit 120M --out many > picked
STET_CORES=1 "$PROGRAM" pick "$sample" --limit 120M --out one | cmp - picked
diff -r many one

few="--limit 20M --interval 100k --warmup 300k --slices 4"
STET_CORES=4 "$PROGRAM" pick "$sample" $few --out groups > picked
STET_CORES=1 "$PROGRAM" pick "$sample" $few --out groups-one | cmp - picked
diff -r groups groups-one
