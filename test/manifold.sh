#!/bin/sh
# Checks that a million tubes take about as long with a manifold as they do without one.
set -eu
. "$(dirname "$0")/common.sh"

# Writes 1,000 rows, with an inlet and an outlet for each. With splits=1, a chain of splits down the
# first column feeds them, and with merges=1, a chain of merges down the last column collects them.
# The row `short_row`, counting from 0, leaves out `short` tubes.
write_coil() {
  write_largest_grid
  echo 'stock 25.4 50.8'
  awk "$@" "$row_letters"'
    function face(n) { return n % 2 == 0 ? "front" : "back" }
    BEGIN {
      for (row = 0; row < 1000; row++) {
        name = letters(row)
        if (row == 0 || !splits) print face(row), "inlet", name 1
        last = 1
        turn = row
        for (i = 2; i <= 1000; i++) {
          if (row == short_row && i % 2 == 1 && i <= 2 * short + 1) {
            print "unused", name i
            continue
          }
          turn++
          if (splits && i == 2 && row < 999) {
            print face(turn), "split", name 1, "to", name 2, letters(row + 1) 1
          } else if (merges && i == 1000 && row > 0) {
            print face(turn), "merge", name 999, letters(row - 1) 1000, "to", name 1000
          } else {
            print face(turn), "bend", name last, name i
          }
          last = i
        }
        if (row == 999 || !merges) print face(row), "outlet", name 1000
      }
    }'
}

# The time limit comes from the plain coil, so that it suits a slow machine too.
write_coil > plain.coil
start=$(date +%s)
"$PROGRAM" plain.coil > out
limit=$((5 * ($(date +%s) - start + 1)))

expect_in_time() {
  timeout "$limit" "$PROGRAM" "$1" > out || [ $? = 1 ] || { echo "$1 took over $limit s"; exit 1; }
  [ "$(tail -n 1 out)" = "$2" ] || { echo "$1: $(tail -n 1 out), not $2"; exit 1; }
}

{ write_coil -v splits=1; echo 'max-imbalance 100%'; } > fed.coil
expect_in_time fed.coil PASS

write_coil -v splits=1 -v merges=1 > collected.coil
expect_in_time collected.coil PASS

write_coil -v splits=1 -v merges=1 -v short=190 -v short_row=999 > short.coil
expect_in_time short.coil PASS

# Hundreds of splits each have an uneven merge, which has to be found and not just ruled out.
write_coil -v splits=1 -v merges=1 -v short=300 -v short_row=500 > uneven.coil
expect_in_time uneven.coil 'FAIL: 502 faults'
