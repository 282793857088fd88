#!/bin/sh
# Runs the built program on a small design, and checks its output and exit codes.
set -eu

expect_exit() {
  expected=$1
  shift
  code=0
  "$@" > out 2> err || code=$?
  [ "$code" = "$expected" ] || { echo "$*: exit code $code, not $expected: $(cat err)"; exit 1; }
}

cat > hairpin.coil <<'END'
rows 1
tubes-per-row 2
tube-pitch 25.4
row-pitch 22
diameter 9.52
stock 25.4
front inlet A1
back bend A1 A2
front outlet A2
END

expect_exit 0 "$PROGRAM" hairpin.coil
grep -qx 'A   o-----o' out
grep -qx PASS out

sed 's/stock 25.4/stock 21/' hairpin.coil > wrong-size.coil
expect_exit 1 "$PROGRAM" - < wrong-size.coil
grep -qxF 'A   o[S]--o[S]' out
grep -qF 'back bend A1 A2 (line 8) spans 25.4 mm' out

expect_exit 2 "$PROGRAM" missing.coil
expect_exit 2 "$PROGRAM" .

# A design can't send control codes to the terminal through a message.
printf 'rows\033[2J 1\n' > escape.coil
expect_exit 2 "$PROGRAM" escape.coil
if grep -q "$(printf '\033')" err; then echo "an escape got through"; exit 1; fi

# A coil doesn't pass if its report is lost.
[ ! -c /dev/full ] || expect_exit 2 sh -c '"$PROGRAM" hairpin.coil > /dev/full'
