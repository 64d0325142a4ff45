#!/bin/sh
# Runs the built program on the grid of large.sh, with every battery draining for thirty years.
set -eu

awk 'BEGIN {
  side = 50
  for (i = 0; i < side * side; i++) print "home h" i, (i % 7 == 0 ? "backup" : "battery")
  for (i = 0; i < side * side; i++)
    for (down = 0; down <= 2; down++)
      for (across = -2; across <= 2; across++) {
        x = i % side + across
        y = int(i / side) + down
        if (x >= 0 && x < side && y < side && y * side + x > i) print "link h" i, "h" (y * side + x)
      }
  for (i = 0; i < side * side; i++) print "charge h" i, "100y"
  for (i = 1; i <= 10; i++) print "charge h" (i * 201 + 1), i "y"
  print "at 30y send h0 Power is back"
}' > town

"$PROGRAM" town > report

# The ten small batteries go flat, apart from one whose home has backup power.
test "$(grep -c ' runs low$' report)" -eq 9
test "$(grep -c ' goes flat$' report)" -eq 9
grep -Eq '^Homes reached +2490 +2490$' report

# Of its 100 years, h1 spends 30 listening. It greets 11 neighbors 3,153,600 times, at 45s each.
# With flooding, it only repeats the message's 25 bytes.
grep -Eq '^h1 +0 +573780:00:00 left +613199:59:35 left$' report
