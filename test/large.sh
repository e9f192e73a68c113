#!/bin/sh
# Runs the built program, $PROGRAM, on far more routes than any board has, with the widest fields.
set -eu

awk 'BEGIN {
  print "lines 0-0xffffffff\ncores 0-0xffffffff\npriorities 0-0xffffffff"
  split("edge-rising edge-falling level-high level-low", triggers)
  for (i = 0; i < 200000; i++)
    printf "%.0f %.0f %.0f %s\n", 4294967295 - i * 21473, i * 21467, 4294967295 - i, triggers[i % 4 + 1]
}' > large.irq

# The header is 15 bytes, and each route is 98 bits.
"$PROGRAM" large.irq --out large.bin 2> err
# A development build may first log that the work held its core, so only the last line is compared.
test "$(tail -n 1 err)" = 'ok: 200,000 routes packed into 2450015 bytes and decoded exactly'
test "$(wc -c < large.bin)" -eq 2450015

echo '0xffffffff 0 0 level-low' >> large.irq
code=0
"$PROGRAM" large.irq 2> err || code=$?
test "$code" -eq 1
grep -qx 'large.irq: row 200004: line 4294967295 is already listed in row 4' err
