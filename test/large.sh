#!/bin/sh
# Runs the built program, $PROGRAM, with the largest memory, a million intervals and a long program.
set -eu

# One word in every 4,096 is set, and then read back.
cat > memory.asm <<'END'
.const size, 67108864
.memory size
fill:   add r1, r1, 4096
        store r1, r1, -1
        blt r1, size, fill
sum:    load r2, r1, -1
        add r3, r3, r2
        sub r1, r1, 4096
        bne r1, 0, sum
        halt r3
END
"$PROGRAM" pick memory.asm --interval 10k --out memory > picked
grep -q '^Ran 114,689 instructions in 12 intervals, and halted with 549789368320\.$' picked
"$PROGRAM" estimate memory > estimated
[ "$(tail -n 1 estimated)" = "$(tail -n 1 picked)" ]

echo 'jump 0' > spin.asm
"$PROGRAM" pick spin.asm --interval 10 --limit 10M --out spin > picked
grep -q '^Estimated: 10,000,000 cycles for 10,000,000 instructions' picked
[ "$(wc -l < spin/timeline.csv)" -eq 1000001 ]

awk 'BEGIN {
  for (i = 0; i < 200000; i++) print "block" i ": add r1, r1, 1\nbeq r1, 0, block" i
  print "blt r1, 2000000, block0\nhalt r1"
}' > long.asm
"$PROGRAM" pick long.asm --interval 1k --out long > picked
grep -q '^Ran 4,000,011 instructions in .*, and halted with 2000000\.$' picked

# Every interval is a slice, with thousands of others in its warm-up. Together they have to give just
# what timing the whole run does.
printf 'top: add r1, r1, 1\nbne r1, 0, top\nhalt r0\n' > count.asm
"$PROGRAM" pick count.asm --interval 10 --limit 20k --slices 1000000 --out count > picked
[ "$(ls count | wc -l)" -eq 2001 ]
"$PROGRAM" estimate count > estimated
[ "$(tail -n 2 estimated)" = "$(tail -n 2 picked)" ]
grep -qxF "$("$PROGRAM" measure count.asm --limit 20k | sed s/Measured/Estimated/)" estimated
