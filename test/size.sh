#!/bin/sh
# Runs the largest grid, of a million tubes, through the built program.
set -eu
. "$(dirname "$0")/common.sh"

{ write_largest_grid; echo 'stock 25.4'; } > grid

# One circuit winds along each row in turn, through every tube.
cp grid winding.coil
awk "$row_letters"'
  BEGIN {
    print "front inlet A1"
    for (row = 0; row < 1000; row++) {
      name = letters(row)
      for (i = 0; i < 1000; i++) {
        tube = name (row % 2 == 0 ? i + 1 : 1000 - i)
        if (last != "") print (i % 2 == 1 ? "back" : "front"), "bend", last, tube
        last = tube
      }
    }
    print "front outlet", last
  }' >> winding.coil

"$PROGRAM" winding.coil > out
grep -q 'front outlet (1,000,000 tubes)$' out
[ "$(tail -n 1 out)" = PASS ]

# The same circuit on one line gets the same report.
{ cat grid; awk '$2 == "inlet" { printf "circuit %s", $3 } $2 == "bend" { printf " %s", $4 }' winding.coil; } > line.coil
"$PROGRAM" line.coil > line.out
cmp out line.out

# With no connections, every tube is forgotten.
code=0
"$PROGRAM" grid > out || code=$?
[ "$code" = 1 ]
[ "$(tail -n 1 out)" = 'FAIL: 1,000,000 faults' ]

# Each two rows hold two circuits, which swap rows at every bend on the front face.
{ cat grid; echo 'tall-stock 44'; } > crossed.coil
awk "$row_letters"'
  BEGIN {
    for (row = 0; row < 1000; row++) {
      names[0] = letters(row)
      names[1] = letters(row % 2 == 0 ? row + 1 : row - 1)
      last = names[0] 1
      print "front inlet", last
      for (i = 1; i < 1000; i++) {
        tube = names[int(i / 2) % 2] (i + 1)
        print (i % 2 == 1 ? "back" : "front"), "bend", last, tube
        last = tube
      }
      print "front outlet", last
    }
  }' >> crossed.coil

"$PROGRAM" --parts crossed.coil > out
[ "$(head -n 3 out)" = "$(printf 'Parts\n  low 25.4 mm: 749500\n  tall 44 mm: 249500')" ]
[ "$(grep -c '^  tall 44 mm: [A-Z]' out)" = 249500 ]
[ "$(grep -c '^  low 25.4 mm: [A-Z]' out)" = 749500 ]
