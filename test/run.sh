#!/bin/sh
# Tests the built program's main job, and its command line.
. "$(dirname "$0")/helpers.sh"

topic 'a good table is packed'
expect_exit 0 "$PROGRAM" board.irq --out board.bin
expect_text stderr.txt 'ok: 3 routes packed into 21 bytes and decoded exactly'
cmp expected.bin board.bin

topic 'a bad table is rejected'
echo '33 0 1 level-low' >> board.irq
expect_exit 1 "$PROGRAM" board.irq
expect_text stderr.txt 'board.irq: row 7: line 33 is already listed in row 5'

topic 'a missing table is reported'
expect_exit 2 "$PROGRAM" missing.irq
expect_text stderr.txt 'no such file or folder'

topic '--help shows the usage'
expect_exit 0 "$PROGRAM" --help
expect_text stdout.txt usage

topic 'a --route changes the blob and not the table, and the list packs to that blob without it'
cp board.irq original.irq
expect_exit 0 "$PROGRAM" board.irq --list --out tried.bin \
  --route '40 0 1 edge-falling' --route='33 2 1 level-low'
cmp original.irq board.irq
mv stdout.txt tried.irq
printf '%s\n' 'lines 32-255' 'cores 0-2' 'priorities 1-7' '32 0 7 level-high # row 4' \
  '33 2 1 level-low # --route' '255 2 1 level-low # row 6' '40 0 1 edge-falling # --route' \
  | cmp - tried.irq
"$PROGRAM" tried.irq --out /dev/stdout | cmp - tried.bin

topic "a --route whose value is missing, or isn't UTF-8, is refused like any other"
for value in '' --list "$(printf '33 2 1 \377')"; do
  expect_exit 2 "$PROGRAM" board.irq --route ${value:+"$value"}
  head -n 1 stderr.txt | grep -q '^irqpack: --route'
done
