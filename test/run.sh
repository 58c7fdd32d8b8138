#!/bin/sh
# Checks the built program, $PROGRAM, on the sample: the estimate from its slices has to be close to
# a detailed run of the whole thing. It runs in an empty folder.
set -eu
sample="$(dirname "$0")/../samples/laptop.asm"

fail() {
  echo "$1"
  exit 1
}

# Prints a word of the last line of a file, without its commas.
last_line_word() { tail -n 1 "$1" | tr -d , | cut -d ' ' -f "$2"; }

"$PROGRAM" pick "$sample" --check --out slices > picked
for job in scan_word search_link sheet_sort key_divide photo_pixel; do
  grep -q "  $job, line " picked || fail "no phase was found for $job"
done

for core in "" "--l2 4096"; do
  "$PROGRAM" estimate slices $core > estimated
  "$PROGRAM" measure "$sample" $core > measured
  estimated=$(last_line_word estimated 2)
  measured=$(last_line_word measured 2)
  error=$((estimated - measured))
  [ $((100 * ${error#-})) -lt "$measured" ] || fail "estimated $estimated, but measured $measured"
done

# The columns are the phase, interval, start, instructions, cycles, CPI, weight and share.
grep '%$' estimated | tr -d , > rows
total=0
while read -r phase interval start instructions _ _ weight _; do
  total=$((total + weight))
  grep -qx "$interval,$start,$instructions,$phase" slices/timeline.csv \
    || fail "phase $phase's slice isn't in the timeline"
  [ "$("$PROGRAM" replay "slices/phase-$phase.snapshot" | wc -l)" -eq "$instructions" ] \
    || fail "phase $phase doesn't replay $instructions instructions"
done < rows

[ "$total" -eq "$(last_line_word measured 5)" ] || fail "the weights add up to $total"
