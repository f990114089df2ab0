#!/bin/sh
# Checks a garment of 40 pieces in 15 sizes, with over a million points. Each piece is half a disc,
# and one is 3 mm too large in one size.
set -eu

awk 'BEGIN {
  pi = atan2(0, -1)
  printf "sizes"
  for (size = 1; size <= 15; size++) printf " %d", size
  print "\nfabric knit across 50%"
  for (piece = 1; piece <= 40; piece++) {
    print "piece p" piece " knit allowance 10\nfinished p" piece ":b-c-a"
    if (piece % 2 == 0) print "seam s" piece " p" piece ":a-b to p" (piece - 1) ":a-b"
    for (size = 1; size <= 15; size++) {
      radius = 300 + 10 * size + (piece == 8 && size == 5 ? 3 : 0)
      print "outline p" piece " " size " c=0,0"
      for (step = 0; step <= 2000; step++) {
        label = step == 0 ? "a=" : step == 2000 ? "b=" : step == 100 ? "notch=" : ""
        printf " %s%.2f,%.2f\n", label, radius * cos(pi * step / 2000), radius * sin(pi * step / 2000)
      }
    }
  }
}' > large.seams

code=0
"$PROGRAM" large.seams > out || code=$?
cat out
[ "$code" = 1 ]
grep -q '^seam s8, size 5: the first side (p8) is 9\.4. mm too long' out
grep -qx '1 fault in 20 seams and 15 sizes\.' out

# With every piece cut from its outline in size 5, that fault is in every size.
awk '$1 == "outline" { is_dropped = $3 != 5; if (!is_dropped) print "ungraded " $2 " 5" }
$1 == "piece" { is_dropped = 0 }
!is_dropped' large.seams > ungraded.seams

code=0
"$PROGRAM" ungraded.seams > out || code=$?
[ "$code" = 1 ]
[ "$(grep -c '^seam s8, size [0-9]*: the first side (p8) is 9\.4. mm too long' out)" = 15 ]
grep -qx '15 faults in 20 seams and 15 sizes\.' out
