#!/bin/sh
# Tests the output and exit codes of the built program, $PROGRAM. It runs in an empty folder.
set -eu

cat > plan.json <<'PLAN'
{
  "line_metres": 10,
  "shelves": [{"item": "eggs", "at": 6, "stock": 1}],
  "pickers": [{"name": "Ann", "speed": 1}],
  "orders": [{"name": "A", "items": {"eggs": 3}}]
}
PLAN

# That's 2 s to take the cart, 10 s of walking, one pick and one look at an empty shelf.
"$PROGRAM" plan.json > out
grep -qFx 'Finished 1 order in 0:00:22.' out
grep -qFx 'Units: 1 picked, 2 missing, 0 to recount.' out

code=0
"$PROGRAM" missing.json > out 2> err || code=$?
test "$code" = 2
test ! -s out
grep -qF 'no such file or folder' err

# A report that can't be written isn't taken for a success.
if [ -w /dev/full ]; then
  code=0
  "$PROGRAM" plan.json > /dev/full 2> err || code=$?
  test "$code" = 3
  grep -qF 'the report is incomplete' err
fi
