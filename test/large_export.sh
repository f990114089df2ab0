#!/bin/sh
# Checks the garment in large.sh from an export, with over a million vertices. Its corners are named
# in one size, by the statements that --corners prints.
set -eu

awk 'function text(words) { print "0\nTEXT\n8\n1\n1\n" words }
function place(kind, layer, x, y) { printf "0\n%s\n8\n%d\n10\n%.2f\n20\n%.2f\n", kind, layer, x, y }
BEGIN {
  pi = atan2(0, -1)
  print "0\nSECTION\n2\nBLOCKS"
  for (piece = 1; piece <= 40; piece++) {
    for (size = 1; size <= 15; size++) {
      radius = 300 + 10 * size + (piece == 8 && size == 5 ? 3 : 0)
      print "0\nBLOCK\n2\nB" piece "_" size
      text("Piece Name: P" piece)
      text("Size: " size)
      print "0\nPOLYLINE\n8\n1\n70\n1"
      place("VERTEX", 1, 0, 0)
      for (step = 0; step <= 2000; step++) {
        place("VERTEX", 1, radius * cos(pi * step / 2000), radius * sin(pi * step / 2000))
      }
      print "0\nSEQEND"
      for (x = -radius; x <= radius; x += radius) place("POINT", 2, x, 0)
      place("POINT", 4, radius * cos(pi / 20), radius * sin(pi / 20))
      place("LINE", 7, 0, 50)
      print "11\n0\n21\n150\n0\nENDBLK"
    }
  }
  print "0\nENDSEC\n0\nSECTION\n2\nENTITIES"
  text("Units: METRIC")
  print "0\nENDSEC\n0\nEOF"
}' > large.dxf

"$PROGRAM" large.dxf --corners > corners
[ "$(grep -c '^corners ' corners)" = 600 ]

awk 'BEGIN { print "sizes 1 2 3 4 5 6 7 8 9 10 11 12 13 14 15\nfabric knit across 50%" }
$3 == 8 {
  piece++
  print "piece p" piece " knit allowance 10\nfinished p" piece ":p1-p2-p3\n" $0
  if (piece % 2 == 0) print "seam s" piece " p" piece ":p3-p1 to p" (piece - 1) ":p3-p1"
}' corners > large.seams

code=0
"$PROGRAM" large.seams --dxf large.dxf > out || code=$?
cat out
[ "$code" = 1 ]
grep -q '^seam s8, size 5: the first side (p8) is 9\.4. mm too long' out
grep -qx '1 fault in 20 seams and 15 sizes\.' out
