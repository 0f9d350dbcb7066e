#!/bin/sh
# Checks that the built program, $PROGRAM, finds this shell in the real /proc.
set -eu

printf 'role shell needs 1\npid %s\n' $$ > plan
"$PROGRAM" plan > out || [ $? = 1 ]
grep -q "shell needs 1 of 1: .*\[$$\]" out
"$PROGRAM" --help | grep -q usage
