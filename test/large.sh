#!/bin/sh
# Runs the built program on far more routes than any board has.
. "$(dirname "$0")/helpers.sh"

# A development build may first log that the work held its core, so only the last line is compared.
expect_summary() {
  test "$(tail -n 1 stderr.txt)" = "ok: $1 routes packed into $2 bytes and decoded exactly"
}

topic 'many single rows, with the widest fields'
awk 'BEGIN {
  print "lines 0-0xffffffff\ncores 0-0xffffffff\npriorities 0-0xffffffff"
  split("edge-rising edge-falling level-high level-low", triggers)
  for (i = 0; i < 200000; i++)
    printf "%.0f %.0f %.0f %s\n", 4294967295 - i * 21473, i * 21467, 4294967295 - i, triggers[i % 4 + 1]
}' > large.irq

# The header is 15 bytes, and each route is 98 bits.
expect_exit 0 "$PROGRAM" large.irq --out large.bin
expect_summary 200,000 2450015
test "$(wc -c < large.bin)" -eq 2450015

echo '0xffffffff 0 0 level-low' >> large.irq
expect_exit 1 "$PROGRAM" large.irq
grep -qx 'large.irq: row 200004: line 4294967295 is already listed in row 4' stderr.txt

topic "spans and the default give exactly as many routes as they may, and single rows aren't counted"
printf '%s\n' 'lines 0-0xffffffff' 'cores 0-3' 'priorities 1-7' 'default 0 7 level-high' \
  '500000-999999 1 3 edge-rising' '1000000 2 1 level-low' 'reserved 1000001-0xffffffff' > limit.irq
expect_exit 0 "$PROGRAM" limit.irq --list --out limit.bin
expect_summary 1,000,001 4875020
mv stdout.txt listed.irq
test "$(tail -n 1 listed.irq)" = '499999 0 7 level-high # row 4'
expect_exit 0 "$PROGRAM" listed.irq --out listed.bin
cmp limit.bin listed.bin

topic "a --route isn't counted, and nor does it make room for the route that it replaces"
printf '%s\n' 'lines 0-0xffffffff' 'cores 0-3' 'priorities 1-7' '0-499999 0 7 level-high' \
  '500000-999999 1 3 edge-rising' '1000000 2 1 level-low' 'reserved 1000002-0xffffffff' > full.irq
expect_exit 0 "$PROGRAM" full.irq --route '1000001 3 1 level-low' --route '0 3 1 level-low'
expect_summary 1,000,002 4875025
echo 'default 0 7 level-high' >> full.irq
expect_exit 1 "$PROGRAM" full.irq --route '1000001 3 1 level-low'
grep -q '^full.irq: too many routes' stderr.txt

topic 'many of --route are checked against many reserved rows without comparing every pair'
awk 'BEGIN {
  print "lines 0-0xffffffff\ncores 0-0\npriorities 0-0"
  for (i = 0; i < 200000; i++) print "reserved", 2 * i
}' > reserved.irq
awk 'BEGIN { for (i = 0; i < 10000; i++) print "--route=" 2 * i + 1 " 0 0 level-low" }' > routes
(
  IFS='
'
  expect_exit 0 timeout 60 "$PROGRAM" reserved.irq $(cat routes)
)
expect_summary 10,000 42515

topic 'many wide rows that all overlap are answered without comparing every pair'
awk 'BEGIN {
  print "lines 0-0xffffffff\ncores 0-0\npriorities 0-0"
  for (i = 100000; i > 0; i--) print i "-4000000000 0 0 level-low\nreserved 4000000001-0xffffffff"
}' > wide.irq
expect_exit 1 timeout 60 "$PROGRAM" wide.irq
test "$(grep -c 'is already listed' stderr.txt)" -eq 99999
grep -qx 'wide.irq: row 200002: line 2 is already listed in row 200000' stderr.txt
