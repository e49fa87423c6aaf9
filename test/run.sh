#!/bin/sh
# Tries the built program, $PROGRAM, in an empty folder.
set -eu

"$PROGRAM" simulate 1000 > drive.csv
[ "$(wc -l < drive.csv)" -eq 1001 ]
