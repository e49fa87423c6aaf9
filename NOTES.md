# Notes

## Open questions about the spec
None.

## Rules that must always hold
1. I get my log back byte for byte, as it was at one moment, whatever its dropouts, separators, quotes
   and times, even times that never were, and however standard input is redirected from it.
2. With the predictors in my file, no other switches would have cost less at the coder's prices.
3. Every predictor in my file is used by some stretch.
4. Restoring a reading takes at most six multiplications, all on integers. Spelling it isn't counted.
5. A damaged file is refused. It never crashes the command, or passes for a different log.
6. A run that fails never harms my log, or leaves half a file behind. One that's killed outright may
   leave its hidden file, but the output is old or whole, and the next run removes the hidden one.
7. No file of mine is replaced unless I say `--force`.
8. A new file never gives its group or others a permission that the file it came from denies them.
9. Packing a file to a file takes about as much memory for three months as for a week, whenever the
   truck starts moving.
10. Every file that an earlier release packed still unpacks to its log.
11. In `show --columns`, each column's three counts add up to the log's lines, and a cell counts as a
    reading only if it was packed as one.
12. Without `--remove`, no file of mine is deleted. With it, none but LOG is.
13. `--remove` changes neither the packed file's bytes nor its permissions.
14. `--remove` never deletes my log if PACKED is `-`, a pipe or a device, even as `- > FILE`. It packs
    the log, keeps it and exits with 2.
15. `--remove` deletes my log only if it knows that nothing has it open for writing, and that the packed
    file and its name are synced. Otherwise it keeps the log, says why and exits with 2.

## Other rules
- A reading's spelling is kept, so `7.50` never comes back as `7.5`.
- `Z` among offsets is a change of offset, as in London's spring, so both are readings. A time with no
  zone among ones that have one is text.
- An offset's hours run to 23, and its minutes to 59. A dated time's year is the one that it shows.
- A column of numbers holds times if they nearly always rise. So does one that often reaches 10^8, if
  it goes mostly one way, spans 2^32 of its last place, or has 19 digits. A negative number isn't a time.
- A time may have more decimals than its column usually shows, unless the column keeps final zeros in
  two places or more, or is all whole numbers.
- A time that's over 2^31 steps from the last, or off the step, takes about six bytes. That's every
  time, for nanoseconds that jitter and are over two seconds apart.
- A simulated hour packs at most a tenth larger in any form than plain, even with a night's gap and a
  change of offset. With nanoseconds that are each up to 1 ms off, it takes at most 170,000 bytes.
- A log of commas and plain numbers takes no longer than before there were other forms, and at most 1%
  or 100 bytes more. The other forms take at most three times as long for each byte.
- Where a plain number could be a time, keeping times as readings wins over that limit on size. A value
  that interrupts a count over eight times is taken for a dropout's marker, and so is the only negative
  one among large ones. It stays text if it alone is off the count's step or 2^31 steps away. Otherwise
  it may be a reading.
- A stretch costs exactly 13 bits. An error costs its share of its code's slots plus its extra bits,
  to the nearest 1/1024 of a bit. A dropout costs the same under every predictor.
- When keeping a predictor and switching cost the same, it switches, to the best that was fitted first.
- A log of over 2 MiB gets its predictors, its separator and its columns' notations from 64 evenly
  spaced pieces. The switches are still chosen over every row.
- A cell is kept as text if it isn't spelled like the rest of its column (`007`, `-0.0`, `1e3`, other
  quotes or another decimal mark). Unless it's a time, so is one that's off the column's step, has over
  18 digits, or is about 2^31 steps or more from the values that win in its block. If two sets change as
  often, the one with more cells wins, and then the block's first number. In a column that could hold
  times, a stray may be a reading or text.
- A line is kept as text if it has an unusual number of cells, or lacks the usual line ending. A
  separator inside quotes still separates.
- A header is a row of dropouts, so `show` counts it as a row. A name loses one pair of quotes, and a
  byte-order mark. A number isn't a name if it's spelled like its column's and on the step, or if it
  comes again in the first block. In `--columns`, an empty cell in a header is empty, and a line of over
  1 MiB is one line of text.
- What's added to a log after `pack` opens it is left out. If the log's size or time has changed by
  the end, `pack` reads it again, and stops with exit code 2 unless what it packed is still there.
  `unpack` and `show` stop if their input's size or time changes at all. A file of under 128 KiB is
  read whole as it's opened, and read again if it changes meanwhile.
- After Ctrl-C, SIGTERM or SIGHUP, a run that's saving a file has a minute to remove its hidden file.
  It then ends by that signal.
- The output can't be the input, even with `--force` or through a redirection such as `- < FILE` or
  `- >> FILE`. That needs /dev/stdin and /dev/stdout. A shell's `>` has emptied the file by then, and
  what feeds a pipe can't be known.
- Without `--force`, the output's name has to be free when the run ends, as well as when it begins. A
  link to nothing isn't free. While such a run is saving, another run with that output stops as "busy".
- /dev/stdout counts as an existing file if it's redirected to one, so it needs `--force`. `-` doesn't.
- The input's permissions are read once, as it's opened, or for standard input that can only be read
  in order, once it has ended. If they can't be found, as where there's no /dev/stdin, a new file is
  private. So is one that takes the name of a pipe that was removed during the run.
- `pack` reports the two sizes on standard error, even if `--remove` then has to keep the log.
- If `--remove` can't sync the log's deletion, the exit code is still 0, and a power cut may bring the
  log back.
- `--remove` reads the log once more, and keeps it if anything about it has changed since `pack` opened
  it, even just its times, permissions or other names. It also keeps a file that has taken its name.
