#!/bin/sh
# Tests that "ok" never joins the blob, and is printed whenever it can be.
. "$(dirname "$0")/helpers.sh"

topic "--out is standard error's file or pipe, by any name"
ln -s /dev/stdout stdout.link
ln -s /dev/stderr stderr.link
for name in /dev/stdout /dev/stderr /dev/fd/1 /dev/fd/2 /dev/fd/3 stdout.link stderr.link; do
  "$PROGRAM" board.irq --out "$name" > both.bin 2>&1 3>&1
  cmp expected.bin both.bin
  { "$PROGRAM" board.irq --out "$name" 2>&1 3>&1 || echo "$?"; } | cmp - expected.bin
done

topic 'both streams are appended to one file'
echo bootloader > bootloader.img
cp bootloader.img firmware.img
"$PROGRAM" board.irq --out /dev/stdout >> firmware.img 2>&1
cat bootloader.img expected.bin | cmp - firmware.img

topic 'one file is opened twice, once for each stream'
"$PROGRAM" board.irq --out /dev/stdout > both.bin 2> both.bin
cmp expected.bin both.bin

topic '--out and standard error are one named pipe'
mkfifo pipe
timeout 20 cat pipe > piped.bin &  # The reader gives up if the pipe is never opened.
"$PROGRAM" board.irq --out pipe 2> pipe
wait
cmp expected.bin piped.bin

topic '--out and standard error are one ordinary file'
# A save replaces the file, so the old one is held open to see whether "ok" went there.
echo old > both.bin
exec 4< both.bin
"$PROGRAM" board.irq --out both.bin 2> both.bin
cmp expected.bin both.bin
cmp /dev/null - <&4
exec 4<&-

topic 'the list and a failure are still printed when the blob would go to standard error'
expect_exit 0 "$PROGRAM" board.irq --list --out /dev/stderr
cmp expected.bin stderr.txt
expect_text stdout.txt '255 2 1 level-low # row 6'
expect_exit 1 "$PROGRAM" bad.irq --out /dev/stderr
expect_text stderr.txt 'the table was rejected'

topic '"ok" is printed if the blob goes elsewhere'
expect_exit 0 "$PROGRAM" board.irq --out /dev/stdout
cmp expected.bin stdout.txt
expect_text stderr.txt 'ok: 3 routes'
