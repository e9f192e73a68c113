#!/bin/sh
# Runs the built program, $PROGRAM, on far more routes than any board has, with the widest fields.
set -eu

awk 'BEGIN {
  print "lines 0-0xffffffff\ncores 0-0xffffffff\npriorities 0-0xffffffff"
  split("edge-rising edge-falling level-high level-low", triggers)
  for (i = 0; i < 200000; i++)
    printf "%.0f %.0f %.0f %s\n", 4294967295 - i * 21473, i * 21467, 4294967295 - i, triggers[i % 4 + 1]
}' > large.irq

# The header is 15 bytes, and each route is 98 bits.
"$PROGRAM" large.irq --out large.bin 2> err
# A development build may first log that the work held its core, so only the last line is compared.
test "$(tail -n 1 err)" = 'ok: 200,000 routes packed into 2450015 bytes and decoded exactly'
test "$(wc -c < large.bin)" -eq 2450015

echo '0xffffffff 0 0 level-low' >> large.irq
code=0
"$PROGRAM" large.irq 2> err || code=$?
test "$code" -eq 1
grep -qx 'large.irq: row 200004: line 4294967295 is already listed in row 4' err

# Spans and the default give exactly as many routes as they may, and single rows aren't counted.
printf '%s\n' 'lines 0-0xffffffff' 'cores 0-3' 'priorities 1-7' 'default 0 7 level-high' \
  '500000-999999 1 3 edge-rising' '1000000 2 1 level-low' 'reserved 1000001-0xffffffff' > limit.irq
"$PROGRAM" limit.irq --list --out limit.bin > listed.irq 2> err
test "$(tail -n 1 err)" = 'ok: 1,000,001 routes packed into 4875020 bytes and decoded exactly'
test "$(tail -n 1 listed.irq)" = '499999 0 7 level-high # row 4'
"$PROGRAM" listed.irq --out listed.bin 2> err
cmp limit.bin listed.bin

# A --route isn't counted either, and nor does it make room for the route that it replaces.
sed 's/^reserved 1000001-/reserved 1000002-/; s/^default .*/0-499999 0 7 level-high/' limit.irq > full.irq
"$PROGRAM" full.irq --route '1000001 3 1 level-low' --route '0 3 1 level-low' 2> err
test "$(tail -n 1 err)" = 'ok: 1,000,002 routes packed into 4875025 bytes and decoded exactly'
echo 'default 0 7 level-high' >> full.irq
code=0
"$PROGRAM" full.irq --route '1000001 3 1 level-low' 2> err || code=$?
test "$code" -eq 1
grep -q '^full.irq: too many routes' err

# Many of them are checked against many reserved rows without comparing every pair.
awk 'BEGIN {
  print "lines 0-0xffffffff\ncores 0-0\npriorities 0-0"
  for (i = 0; i < 200000; i++) print "reserved", 2 * i
}' > reserved.irq
awk 'BEGIN { for (i = 0; i < 10000; i++) print "--route=" 2 * i + 1 " 0 0 level-low" }' > routes
(
  IFS='
'
  timeout 60 "$PROGRAM" reserved.irq $(cat routes) 2> err
)
test "$(tail -n 1 err)" = 'ok: 10,000 routes packed into 42515 bytes and decoded exactly'

# Many wide rows that all overlap are answered without comparing every pair.
awk 'BEGIN {
  print "lines 0-0xffffffff\ncores 0-0\npriorities 0-0"
  for (i = 100000; i > 0; i--) print i "-4000000000 0 0 level-low\nreserved 4000000001-0xffffffff"
}' > wide.irq
code=0
timeout 60 "$PROGRAM" wide.irq 2> err || code=$?
test "$code" -eq 1
test "$(grep -c 'is already listed' err)" -eq 99999
grep -qx 'wide.irq: row 200002: line 2 is already listed in row 200000' err
