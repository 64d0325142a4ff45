#!/bin/sh
# Runs the built program on a town of 2,500 homes in a grid, each of which hears the 24 around it.
# Some batteries fail, and a message is sent every hour for four days, and once more after a year.
set -eu

awk 'BEGIN {
  side = 50
  for (i = 0; i < side * side; i++) print "home h" i, (i % 7 == 0 ? "backup" : "battery")
  for (i = 0; i < side * side; i++)
    for (down = 0; down <= 2; down++)
      for (across = -2; across <= 2; across++) {
        x = i % side + across
        y = int(i / side) + down
        if (x >= 0 && x < side && y < side && y * side + x > i) print "link h" i, "h" (y * side + x)
      }
  for (i = 1; i <= 10; i++) print "at " i "m set h" (i * 201), "off"
  for (hour = 1; hour <= 96; hour++) print "at " hour "h send h" (hour * 13), "Water at the school"
  print "at 1y send h0 Power is back"
}' > town

"$PROGRAM" town > report

# Each of the 97 messages reaches the 2,489 other radios that are on, with under half the repeats.
grep -Eq '^Homes reached +241433 +241433$' report
awk '/^Repeats  / { is_few = $2 * 2 < $3 } END { exit !is_few }' report

# They still do when every home favors a neighbor, which changes some of the choices.
awk 'BEGIN {
  for (i = 0; i < 2500; i++) print "favorite h" i, "h" (i % 50 < 48 ? i + 2 : i - 2)
}' >> town

"$PROGRAM" town > report-with-favorites
grep -Eq '^Homes reached +241433 +241433$' report-with-favorites
if cmp -s report report-with-favorites; then exit 1; fi
