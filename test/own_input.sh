#!/bin/sh
# Tries to make the built program, $PROGRAM, write to the file that it's reading.
set -eu

"$PROGRAM" simulate 100 > short.csv
"$PROGRAM" simulate 100000 > long.csv
"$PROGRAM" pack short.csv short.trk
"$PROGRAM" pack long.csv long.trk

touch own
ln own hard
ln -s own soft

run() { "$PROGRAM" "$command" "$@"; }
run_after_a_line() { read -r _; run "$@"; }

# Runs a line with the original in `own`, which has to be refused and stay as it was.
expect_refusal() {
  cat "$original" > own
  code=0
  eval "$1" 2> message || code=$?
  if [ "$code" -ne 2 ] || ! grep -q "same file as the input" message || ! cmp "$original" own; then
    echo "$command wasn't refused, for $original: $1"
    exit 1
  fi
}

for case in "pack short.csv" "pack long.csv" "unpack short.trk" "unpack long.trk" "show short.trk"; do
  command=${case% *}
  original=${case#* }
  for input in "run own" "run soft" "run - < own" "run - <> own" "run_after_a_line - < own" \
      "run /dev/stdin < own"; do
    if [ "$command" = show ]; then
      for output in ">> own" "1<> hard"; do expect_refusal "$input $output"; done
    else
      for output in own hard soft "- >> own" "- 1<> hard" "/dev/stdout >> own"; do
        expect_refusal "$input $output --force"
      done
    fi
  done
done

# Other files may be redirected, and both streams may be one device, as they are at a terminal.
"$PROGRAM" pack - - < short.csv >> other.trk
cmp short.trk other.trk
"$PROGRAM" pack - - < /dev/null > /dev/null
