#!/bin/sh
# Tests where --list can be printed.
. "$(dirname "$0")/helpers.sh"

refusal="irqpack: --list and --out can't both use standard output"

topic 'the list is a table for the same blob, which can go to another pipe meanwhile'
"$PROGRAM" board.irq --list --out /dev/fd/3 3>&1 > listed.irq | cmp - expected.bin
"$PROGRAM" listed.irq --out /dev/stdout | cmp - expected.bin

topic "the blob and the list can't share a file, by any name"
ln -s /dev/stdout stdout.link
for name in /dev/stdout /dev/fd/1 /dev/fd/3 stdout.link shared.bin; do
  expect_exit 2 sh -c '"$0" board.irq --list --out "$1" > shared.bin 3>&1' "$PROGRAM" "$name"
  expect_text stderr.txt "$refusal"
  test ! -s shared.bin
done

topic "the blob and the list can't share a pipe, by any name"
ln -s /dev/stdout stdout.link
for name in /dev/stdout /dev/fd/3 /dev/stderr stdout.link; do
  { "$PROGRAM" board.irq --list --out "$name" 2>&1 3>&1 || echo "$?"; } | cat > piped.txt
  printf '%s\n' "$refusal" 2 | cmp - piped.txt
done

topic "a list that's lost isn't a success"
if [ -c /dev/full ]; then
  expect_exit 2 sh -c '"$0" board.irq --list > /dev/full' "$PROGRAM"
  test "$(grep -c '^ok: ' stderr.txt)" = 0
fi
