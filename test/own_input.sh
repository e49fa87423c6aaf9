#!/bin/sh
# Tries to make the built program, $PROGRAM, write to the file that it's reading.
set -eu

"$PROGRAM" simulate 100 > short.csv

cp short.csv own
"$PROGRAM" pack own - >> own || true
cmp short.csv own

{ read -r _; "$PROGRAM" pack - own --force || true; } < own
cmp short.csv own
