#!/bin/sh
# Tests what --out does with real pipes, links and devices.
. "$(dirname "$0")/helpers.sh"

topic '--out may be a pipe, by any name'
"$PROGRAM" board.irq --out /dev/stdout | cmp - expected.bin
ln -s /dev/stdout stdout.link
"$PROGRAM" board.irq --out stdout.link | cmp - expected.bin
bash -c '"$0" board.irq --out >(cat)' "$PROGRAM" | cmp - expected.bin
mkfifo pipe
timeout 20 cat pipe > piped.bin &  # The reader gives up if the pipe is never opened.
expect_exit 0 "$PROGRAM" board.irq --out pipe
wait
cmp expected.bin piped.bin

topic 'a file that the shell opened for appending never loses what it had'
echo bootloader > bootloader.img
cp bootloader.img firmware.img
"$PROGRAM" board.irq --out /dev/stdout >> firmware.img
cat bootloader.img expected.bin | cmp - firmware.img
cp bootloader.img firmware.img
expect_exit 2 "$PROGRAM" board.irq --out /dev/fd/3 3>> firmware.img
cmp bootloader.img firmware.img

topic 'a link stays a link'
echo old > linked.bin
ln -s linked.bin link.bin
expect_exit 0 "$PROGRAM" board.irq --out link.bin
test -L link.bin
cmp expected.bin linked.bin

topic "--out can't reach the table through a link"
cp board.irq original.irq
ln -s board.irq soft.bin
ln board.irq hard.bin
for link in soft.bin hard.bin; do
  expect_exit 2 "$PROGRAM" board.irq --out "$link"
  expect_text stderr.txt 'irqpack: --out would overwrite the table'
  cmp original.irq board.irq
done

topic "a misspelled device isn't made into a file"
expect_exit 2 "$PROGRAM" board.irq --out /dev/fd/stdout
expect_text stderr.txt "it's a pipe or a device"

topic 'every character device but the null device is refused, by its name or through a link'
# The table is missing, so no device is written to even if this fails.
expect_device_refused() {
  expect_exit 2 "$PROGRAM" missing.irq --out "$1"
  echo 'irqpack: --out is a terminal or another character device' | diff - stderr.txt
}
for device in /dev/*; do
  if [ -L "$device" ] || [ ! -c "$device" ] || [ "$device" = /dev/null ]; then continue; fi
  ln -sf "$device" device.link
  expect_device_refused "$device"
  expect_device_refused device.link
done
expect_device_refused /dev/fd/3 3> /dev/zero

topic 'a device is refused before a bad table is'
expect_exit 2 "$PROGRAM" bad.irq --out /dev/zero
expect_text stderr.txt 'another character device'

topic 'the null device gets as far as the table, by any name'
ln -s /dev/null null.link
for name in /dev/null null.link /dev/fd/3; do
  expect_exit 1 "$PROGRAM" bad.irq --out "$name" 3> /dev/null
done
"$PROGRAM" board.irq --out /dev/stdout > /dev/null 2> stderr.txt
expect_text stderr.txt 'ok: 3 routes'
