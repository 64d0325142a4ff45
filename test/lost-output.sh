#!/bin/sh
# Has the built program write a short report, a long one and the help to a full disk. The short one
# is only lost when it's flushed, and the long one while it's being written.
set -eu

if [ ! -w /dev/full ]; then
  echo "there's no /dev/full" > "$SKIP_FILE"
  exit 0
fi

expect_lost() {
  status=0
  "$PROGRAM" "$1" > /dev/full 2> errors || status=$?
  test "$status" -eq 3
  test "$(cat errors)" = 'radios: output was lost: "standard output": the disk is full'
}

for home_count in 1 20000; do
  seq "$home_count" | sed 's/.*/home h& battery/' > town
  expect_lost town
done

expect_lost --help
