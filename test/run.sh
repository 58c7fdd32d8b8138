#!/bin/sh
# Tries the built program, $PROGRAM, on the sample. It runs in an empty folder.
set -eu
sample="$(dirname "$0")/../samples/laptop.asm"

"$PROGRAM" measure "$sample" > measured
grep -q '^Measured: ' measured
