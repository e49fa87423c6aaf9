#!/bin/sh
# Tries the built program, $PROGRAM, on a day's log, which fills many blocks.
set -eu

"$PROGRAM" simulate 864000 > day.csv
"$PROGRAM" pack day.csv day.trk
"$PROGRAM" unpack day.trk back.csv
cmp day.csv back.csv

# It takes under 13 bits a row.
[ "$(wc -c < day.trk)" -lt $((864000 * 13 / 8)) ]

# It's at most 1% larger than in the first release.
[ "$(wc -c < day.trk)" -le $((1248526 * 101 / 100)) ]

# Pipes give the same bytes as files.
cat day.csv | "$PROGRAM" pack - - | tee piped.trk | "$PROGRAM" unpack - - | cmp - day.csv
cmp day.trk piped.trk

# So do redirections, and outputs that aren't plain files.
"$PROGRAM" pack - /dev/stdout --force < day.csv > redirected.trk
cmp day.trk redirected.trk
"$PROGRAM" unpack - /dev/stdout --force < day.trk > redirected.csv
cmp day.csv redirected.csv
"$PROGRAM" unpack day.trk /dev/null
mkfifo fifo
cmp fifo day.csv &
"$PROGRAM" unpack day.trk fifo
wait $!

# A file that was cut short is refused, and leaves nothing behind.
head -c 500000 day.trk > cut.trk
code=0
"$PROGRAM" unpack cut.trk cut.csv || code=$?
[ "$code" -eq 1 ]
[ ! -e cut.csv ]

# The widest rows, which are eight trucks side by side, are still packed as readings.
for seed in 1 2 3 4 5 6 7 8; do
  "$PROGRAM" simulate 36000 --seed "$seed" | cut -d, -f2- > "truck$seed.csv"
done
paste -d, truck?.csv > wide.csv
"$PROGRAM" pack wide.csv wide.trk
"$PROGRAM" unpack wide.trk - | cmp - wide.csv
[ "$(wc -c < wide.trk)" -lt $(($(wc -c < wide.csv) / 10)) ]
[ "$(wc -c < wide.trk)" -le $((532616 * 101 / 100)) ]

# So are the narrowest, which put a million rows in a block. A line can be longer than a block.
head -c 3000000 /dev/zero | tr '\0' '\n' > narrow.csv
head -c 3000000 /dev/zero | tr '\0' 7 > long.csv
for name in narrow long; do
  "$PROGRAM" pack $name.csv $name.trk
  "$PROGRAM" unpack $name.trk - | cmp - $name.csv
done
[ "$(wc -c < narrow.trk)" -lt 3000 ]
