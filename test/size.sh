#!/bin/sh
# Runs the largest grid, of a million tubes, through the built program.
set -eu

printf 'rows 1000\ntubes-per-row 1000\ntube-pitch 25.4\nrow-pitch 22\ndiameter 9.52\nstock 25.4\n' > grid

# One circuit winds along each row in turn, through every tube.
cp grid winding.coil
awk '
  function letters(row) {
    return (row < 26 ? "" : letters(int(row / 26) - 1)) sprintf("%c", 65 + row % 26)
  }
  BEGIN {
    print "front inlet A1"
    for (row = 0; row < 1000; row++) {
      name = letters(row)
      for (i = 0; i < 1000; i++) {
        tube = name (row % 2 == 0 ? i + 1 : 1000 - i)
        if (last != "") print (i % 2 == 1 ? "back" : "front"), "bend", last, tube
        last = tube
      }
    }
    print "front outlet", last
  }' >> winding.coil

"$PROGRAM" winding.coil > out
grep -q 'front outlet (1,000,000 tubes)$' out
[ "$(tail -n 1 out)" = PASS ]

# With no connections, every tube is forgotten.
code=0
"$PROGRAM" grid > out || code=$?
[ "$code" = 1 ]
[ "$(tail -n 1 out)" = 'FAIL: 1,000,000 faults' ]
