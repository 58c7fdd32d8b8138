#!/bin/sh
# Has the built program, $PROGRAM, pick from a loop whose first interval is nearest its center.
set -eu

cat > two.asm <<'END'
.memory 65536
set r5, 6760000
a: add r1, r1, 8
and r1, r1, 65535
load r2, r1, 0
add r3, r3, r2
sub r5, r5, 1
bne r5, 0, a
set r5, 5000000
b: sub r5, r5, 1
bne r5, 0, b
halt r3
END
"$PROGRAM" pick two.asm --out slices > picked
cmp picked - <<'END'
Ran 50,560,003 instructions in 51 intervals, and halted with 0.

Phase  Timeline                                                      Busiest block
    1  ████████████████████████████████████████████████▓···········  a, line 3
    2  ················································▒███████████  b, line 10

Phase  Interval       Start  Instructions     Cycles    CPI      Weight   Share
    1        21  20,000,041     1,000,002  3,166,673  3.167  41,000,082  81.09%
    2        46  45,000,082     1,000,000  1,000,000  1.000   9,559,921  18.91%

The slices are 3.96% of the run.
Estimated: 139,393,514 cycles for 50,560,003 instructions (2.757 per instruction)
END
