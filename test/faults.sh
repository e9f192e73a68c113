#!/bin/sh
# Builds the program with test/faulty_decoder, and tests what it does when the Rust code goes wrong.
# A Stet test can't, since any panic in the Rust code fails it. It runs in an empty folder.
set -eu

project=$(cd "$(dirname "$0")/.." && pwd)
mkdir -p build/test
for name in src decoder test/faulty_decoder Cargo.toml package.stet; do
  cp -R "$project/$name" "build/$name"
done

(
  cd build
  sed -i.old -e 's|^# files: decoder$|& test/faulty_decoder|' \
    -e 's|^irq_decoder = .*|irq_decoder = { package = "faulty_decoder", path = "test/faulty_decoder" }|' \
    Cargo.toml
  sed -i.old 's|^foreign src/decoder sandboxed$|& with FAULT|' package.stet
  cargo generate-lockfile --offline
  stet build --dev -o faulty
) > log 2>&1 || { cat log; exit 1; }

cp "$project/examples/board.irq" .

give_up() {
  echo "with the fault '$fault': $1. It printed:"
  cat err
  exit 1
}

# Runs the program with a fault, once with no earlier blob and once with one. Neither run may
# report success or save anything.
expect_failure() {
  expected_code=$1 fault=$2
  rm -rf blobs
  mkdir blobs
  echo old > blobs/old.bin
  for blob in new.bin old.bin; do
    code=0
    FAULT=$fault build/faulty board.irq --out "blobs/$blob" > out 2> err || code=$?
    test "$code" = "$expected_code" || give_up "expected exit code $expected_code, but got $code"
    test "$(ls -A blobs)" = old.bin || give_up 'it saved a blob'
    test "$(cat blobs/old.bin)" = old || give_up 'it replaced the old blob'
    test ! -s out || give_up 'it wrote to standard output'
    ! grep -q '^ok: ' err || give_up 'it reported success'
  done
}

# Checks the last run's own report, and ignores the stack traces around it.
expect_report() {
  printf 'board.irq: %s\n' "$@" "the decoded routes don't match the table" > expected
  grep '^board.irq: ' err | diff expected - || give_up 'the report is wrong'
}

invalid='is outside the declared ranges, or the decoder panicked on it'
lost='but the decoder returned no valid route for that line'

# With no fault this build succeeds, and what the decoder prints can't get into a piped blob.
"$PROGRAM" board.irq --out good.bin 2> err
for fault in '' 'print everywhere'; do
  FAULT=$fault build/faulty board.irq --out /dev/stdout 2> err | cmp - good.bin \
    || give_up 'the blob is wrong'
done

# A route that panics or is out of range costs only its own row.
for kind in panic stray; do
  expect_failure 3 "$kind route-2"
  expect_report "the decoder's route 2 $invalid" "row 7: wrote \`33 1 3 edge-rising\`, $lost"
done

expect_failure 3 'stray everywhere'
expect_report "the decoder's route 1 $invalid" "the decoder's route 2 $invalid" \
  "the decoder's route 3 $invalid" "row 6: wrote \`32 0 7 level-high\`, $lost" \
  "row 7: wrote \`33 1 3 edge-rising\`, $lost" "row 8: wrote \`255 2 1 level-low\`, $lost"

expect_failure 3 'change route-1'
expect_report 'row 6: wrote `32 0 7 level-high`, but the decoder returned `32 0 6 level-high`'

# Any other panic is a crash, and so is the end of the decoder's process, even by exit(0).
for place in new feed; do
  for kind in panic abort exit; do expect_failure 101 "$kind $place"; done
done

for place in route-1 route-2; do
  for kind in abort exit; do expect_failure 101 "$kind $place"; done
done

# No call for a route is left to notice these crashes.
for kind in panic abort exit; do expect_failure 101 "$kind drop"; done
for kind in abort exit; do
  expect_failure 101 "$kind route-3"
  expect_report "the decoder's route 3 $invalid" "row 8: wrote \`255 2 1 level-low\`, $lost"
done

# A crash is still a crash when the check has already failed, and what was found is printed first.
expect_refusal() {
  grep -qx "board.irq: the decoder refused the blob: it doesn't begin with IRT1" err \
    || give_up 'the refusal is missing'
}

expect_failure 3 'refuse feed'
expect_refusal
for kind in panic abort exit; do
  expect_failure 101 "refuse feed,$kind drop"
  expect_refusal
  expect_failure 101 "change route-1,$kind drop"
  expect_report 'row 6: wrote `32 0 7 level-high`, but the decoder returned `32 0 6 level-high`'
done

# However long the report is, and however slowly it's read, it names every row.
awk 'BEGIN {
  print "lines 0-99999\ncores 0-0\npriorities 0-1"
  for (line = 0; line < 20000; line++) print line, 0, 0, "level-low"
}' > long.irq
fault='change everywhere'
FAULT=$fault build/faulty long.irq 2>&1 | { sleep 1; cat; } > report
awk 'NR > 3 {
  printf "long.irq: row %d: wrote `%s`, but the decoder returned `%d 0 1 level-low`\n", NR, $0, $1
}' long.irq > expected
grep '^long.irq: row' report | cmp expected -
