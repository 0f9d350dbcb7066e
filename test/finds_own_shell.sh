#!/bin/sh
# Checks that the built program, $PROGRAM, finds this shell in the real /proc.
set -eu

cat > plan <<END
role shell needs 1
  pid $$
strike * is a child of *
strike * pipe *
END

code=0
"$PROGRAM" plan > out || code=$?
[ "$code" = 1 ]
grep -q "shell needs 1 of 1: .*\[$$\]" out
grep -q "works in $(pwd -P)" out
"$PROGRAM" --help | grep -q usage
