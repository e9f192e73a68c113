# What the scripts share. Each starts in an empty folder, with the built program in $PROGRAM.
set -eu

top=$PWD
topic_name=
trap '[ "$?" = 0 ] || echo "failed in the topic: $topic_name"' EXIT

# Starts a topic in a new folder, so that it can't depend on an earlier one. The folder has a good
# table in board.irq, that table's blob in expected.bin, and a table that's rejected in bad.irq.
topic() {
  topic_name=$1
  cd "$(mktemp -d "$top/topic.XXXXXX")"
  printf '%s\n' 'lines 32-255' 'cores 0-2' 'priorities 1-7' \
    '32 0 7 level-high' '33 1 3 edge-rising' '255 2 1 level-low' > board.irq
  printf 'IRT1\010\002\003\003\0\0\0\0\0\0\0\040\334\220\306\277\031' > expected.bin
  echo 'not a table' > bad.irq
}

# Runs a command, saves what it prints in stdout.txt and stderr.txt, and checks its exit code.
expect_exit() {
  expected_code=$1
  shift
  code=0
  "$@" > stdout.txt 2> stderr.txt || code=$?
  if [ "$code" != "$expected_code" ]; then
    echo "$*: expected exit code $expected_code, but got $code: $(tail stderr.txt)"
    exit 1
  fi
}

# Checks that a file has this text somewhere in it.
expect_text() {
  grep -qF -- "$2" "$1" || { echo "expected '$2' in $1, but got: $(tail "$1")"; exit 1; }
}
