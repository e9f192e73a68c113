#!/bin/sh
# Tests the output and exit codes of the built program, $PROGRAM. It runs in an empty folder.
set -eu

# Runs a command, saves what it prints in the files out and err, and checks its exit code.
expect_exit() {
  expected_code=$1
  shift
  code=0
  "$@" > out 2> err || code=$?
  if [ "$code" != "$expected_code" ]; then
    echo "$*: expected exit code $expected_code, but got $code: $(cat err)"
    exit 1
  fi
}

expect_text() {
  grep -qF -- "$2" "$1" || { echo "expected '$2' in $1, but got: $(cat "$1")"; exit 1; }
}

printf '%s\n' 'lines 32-255' 'cores 0-2' 'priorities 1-7' \
  '32 0 7 level-high' '33 1 3 edge-rising' '255 2 1 level-low' > board.irq
expect_exit 0 "$PROGRAM" board.irq --out board.bin
expect_text err 'ok: 3 routes packed into 21 bytes and decoded exactly'
od -An -v -tx1 board.bin | tr -d ' \n' > hex
test "$(cat hex)" = 49525431080203030000000000000020dc90c6bf19
"$PROGRAM" board.irq --out /dev/stdout | cmp - board.bin

# --out may be a pipe, by any name. The reader gives up if the pipe is never opened.
mkfifo pipe
timeout 20 cat pipe > piped.bin &
expect_exit 0 "$PROGRAM" board.irq --out pipe
wait
cmp piped.bin board.bin
ln -s /dev/stdout stdout.bin
"$PROGRAM" board.irq --out stdout.bin | cmp - board.bin
bash -c '"$0" board.irq --out >(cat)' "$PROGRAM" | cmp - board.bin

# A file that the shell opened for appending never loses what it had.
echo bootloader > before.img
cp before.img firmware.img
"$PROGRAM" board.irq --out /dev/stdout >> firmware.img
cat before.img board.bin | cmp - firmware.img
cp before.img firmware.img
expect_exit 2 "$PROGRAM" board.irq --out /dev/fd/3 3>> firmware.img
cmp before.img firmware.img

# "ok" never joins the blob, whichever name --out has for standard error's file or pipe.
ln -s /dev/stderr stderr.bin
for name in /dev/stdout /dev/stderr /dev/fd/1 /dev/fd/2 /dev/fd/3 stdout.bin stderr.bin; do
  "$PROGRAM" board.irq --out "$name" > both.bin 2>&1 3>&1
  cmp board.bin both.bin
  { "$PROGRAM" board.irq --out "$name" 2>&1 3>&1 || echo "$?"; } | cmp - board.bin
done
cp before.img firmware.img
"$PROGRAM" board.irq --out /dev/stdout >> firmware.img 2>&1
cat before.img board.bin | cmp - firmware.img
"$PROGRAM" board.irq --out /dev/stdout > both.bin 2> both.bin
cmp board.bin both.bin
timeout 20 cat pipe > piped.bin &
"$PROGRAM" board.irq --out pipe 2> pipe
wait
cmp board.bin piped.bin

# A save replaces the file, so only a second name for the old one would show that "ok" went there.
ln both.bin replaced.bin
"$PROGRAM" board.irq --out both.bin 2> both.bin
cmp board.bin both.bin
test ! -s replaced.bin

# The list and a failure are still printed then, and so is "ok" if the blob goes elsewhere.
expect_exit 0 "$PROGRAM" board.irq --list --out /dev/stderr
cmp board.bin err
expect_text out '255 2 1 level-low # row 6'
expect_exit 1 "$PROGRAM" before.img --out /dev/stderr
expect_text err 'the table was rejected'
expect_exit 0 "$PROGRAM" board.irq --out /dev/stdout
cmp board.bin out
expect_text err 'ok: 3 routes'

# A link stays a link, and a misspelled device isn't made into a file.
echo old > linked.bin
ln -s linked.bin link.bin
expect_exit 0 "$PROGRAM" board.irq --out link.bin
test -L link.bin
cmp linked.bin board.bin
expect_exit 2 "$PROGRAM" board.irq --out /dev/fd/stdout
expect_text err "it's a pipe or a device"

# Every character device but the null device is refused, by its name or through a link. The table is
# missing, so no device is written to even if this fails.
expect_device_refused() {
  expect_exit 2 "$PROGRAM" missing --out "$1"
  echo 'irqpack: --out is a terminal or another character device' | diff - err
}
for device in /dev/*; do
  if [ -L "$device" ] || [ ! -c "$device" ] || [ "$device" = /dev/null ]; then continue; fi
  ln -sf "$device" device.bin
  expect_device_refused "$device"
  expect_device_refused device.bin
done
expect_device_refused /dev/fd/3 3> /dev/zero

# That comes before a bad table too. The null device gets as far as the table, by any name.
expect_exit 2 "$PROGRAM" before.img --out /dev/zero
expect_text err 'another character device'
ln -s /dev/null null.bin
for name in /dev/null null.bin /dev/fd/3; do
  expect_exit 1 "$PROGRAM" before.img --out "$name" 3> /dev/null
done
"$PROGRAM" board.irq --out /dev/stdout > /dev/null 2> err
expect_text err 'ok: 3 routes'

# The list is a table for the same blob, and it can be printed while the blob goes to another pipe.
"$PROGRAM" board.irq --list --out /dev/fd/3 3>&1 > listed.irq | cmp - board.bin
"$PROGRAM" listed.irq --out /dev/stdout | cmp - board.bin

# But they can't share standard output, by any name, whether that's a file or a pipe.
for name in /dev/stdout /dev/fd/1 /dev/fd/3 stdout.bin out; do
  expect_exit 2 sh -c '"$0" board.irq --list --out "$1" 3>&1' "$PROGRAM" "$name"
  expect_text err "irqpack: --list and --out can't both use standard output"
  test ! -s out
done
for name in /dev/stdout /dev/fd/3 /dev/stderr stdout.bin; do
  { "$PROGRAM" board.irq --list --out "$name" 2>&1 3>&1 || echo "$?"; } | cat > out
  printf '%s\n' "irqpack: --list and --out can't both use standard output" 2 | cmp - out
done

# A list that's lost isn't a success.
if [ -c /dev/full ]; then
  expect_exit 2 sh -c '"$0" board.irq --list > /dev/full' "$PROGRAM"
  test "$(grep -c '^ok: ' err)" = 0
fi

# A --route changes the blob and not the table, and the list packs to that blob without it.
cp board.irq before.irq
expect_exit 0 "$PROGRAM" board.irq --list --out tried.bin \
  --route '40 0 1 edge-falling' --route='33 2 1 level-low'
cmp board.irq before.irq
mv out tried.irq
printf '%s\n' 'lines 32-255' 'cores 0-2' 'priorities 1-7' '32 0 7 level-high # row 4' \
  '33 2 1 level-low # --route' '255 2 1 level-low # row 6' '40 0 1 edge-falling # --route' \
  | cmp - tried.irq
"$PROGRAM" tried.irq --out /dev/stdout | cmp - tried.bin

# A value that's missing, or isn't UTF-8, is refused like any other.
for value in '' --list "$(printf '33 2 1 \377')"; do
  expect_exit 2 "$PROGRAM" board.irq --route ${value:+"$value"}
  head -n 1 err | grep -q '^irqpack: --route'
done

ln -s board.irq soft.bin
ln board.irq hard.bin
for link in soft.bin hard.bin; do
  expect_exit 2 "$PROGRAM" board.irq --out "$link"
  expect_text err 'irqpack: --out would overwrite the table'
  cmp board.irq before.irq
done

echo '33 0 1 level-low' >> board.irq
expect_exit 1 "$PROGRAM" board.irq
expect_text err 'board.irq: row 7: line 33 is already listed in row 5'

expect_exit 2 "$PROGRAM" missing
expect_text err 'no such file or folder'

expect_exit 0 "$PROGRAM" --help
expect_text out usage
