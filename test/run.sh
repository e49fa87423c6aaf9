#!/bin/sh
# Tries the built program, $PROGRAM, on a day's log, which fills many blocks.
set -eu

"$PROGRAM" simulate 864000 > day.csv
"$PROGRAM" pack day.csv day.trk
"$PROGRAM" unpack day.trk back.csv
cmp day.csv back.csv

# It takes under 13 bits a row.
[ "$(wc -c < day.trk)" -lt $((864000 * 13 / 8)) ]

# Pipes give the same bytes as files.
cat day.csv | "$PROGRAM" pack - - | tee piped.trk | "$PROGRAM" unpack - - | cmp - day.csv
cmp day.trk piped.trk

# A file that was cut short is refused, and leaves nothing behind.
head -c 500000 day.trk > cut.trk
code=0
"$PROGRAM" unpack cut.trk cut.csv || code=$?
[ "$code" -eq 1 ]
[ ! -e cut.csv ]
