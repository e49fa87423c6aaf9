# Notes

## Open questions about the spec
None.

## Rules that must always hold
The three known exceptions are among README.md's limits.

1. I get my log back byte for byte, as it was at one moment, whatever its dropouts, separators, quotes
   and times, even times that never were, and however standard input is redirected from it. The known
   exception is a rewrite through a memory mapping, or another that keeps the log's size and time.
2. With the predictors in my file, no other switches would have cost less at the coder's prices.
3. Every predictor in my file is used by some stretch.
4. Restoring a reading takes at most six multiplications, all on integers. Spelling it isn't counted.
5. A damaged file is refused. It never crashes the command, or passes for a different log.
6. A run that fails never harms my log, or leaves half a file behind. One that's killed outright may
   leave its hidden file, but the output is old or whole, and the next run removes the hidden one. The
   known exception is the hidden file of a killed run that overlapped another.
7. No file of mine is replaced unless I say `--force`.
8. A new file never gives its group or others a permission that the file it came from denies them.
9. Packing a file to a file takes about as much memory for three months as for a week, whenever the
   truck starts moving.
10. Every file that an earlier release packed still unpacks to its log.
11. In `show --columns`, each column's three counts add up to the log's lines, and a cell counts as a
    reading only if it was packed as one.
12. No file of mine is deleted but the LOG of `pack --remove`, and that only if `pack` knows that
    nothing has it open for writing, and that the packed file and its name are synced. It never knows
    that of `-`, a pipe or a device, even as `- > FILE`. Otherwise it packs the log, keeps it, says why
    and exits with 2. Either way, the packed file's bytes and permissions are as without `--remove`.
    The known exception is a LOG that has the name of PACKED's hidden file.

## Other rules

### Cells and lines
- A cell is kept as text if it's spelled oddly (`007`, `-0.0`, `1e3`), or has other quotes or another
  decimal mark than its column. Unless it's a time, so is one that's off the column's step or has over
  18 digits.
- A line is kept as text if it has an unusual number of cells, or lacks the usual line ending.
- A header is a row of dropouts, so `show` counts it as a row. A name loses one pair of quotes, and a
  byte-order mark. A number isn't a name if it's spelled like its column's and on the step, or if it
  comes again in the first block. In `--columns`, an empty cell in a header is empty, and a line of over
  1 MiB is one line of text.
- A value that interrupts a count over eight times is taken for its marker, and so is the only negative
  one among large ones. It stays text if it alone is off the count's step or 2^31 steps away. Otherwise
  it may be a reading, like any stray in a column that could hold times. Where two sets of values are
  too far apart and change as often, the one with more cells wins, and then the block's first number.

### Times
- A column of numbers holds times if they nearly always rise. So does one that often reaches 10^8, if
  it goes mostly one way, spans 2^32 of its last place, or has 19 digits. A negative number isn't a
  time. Where a plain number could be one, keeping times as readings wins over a smaller file.
- `Z` among offsets is a change of offset, as in London's spring, so both are readings. A time with no
  zone among ones that have one is text. An offset's hours run to 23, and its minutes to 59. A dated
  time's year is the one that it shows.
- A time may have more decimals than its column usually shows, unless the column keeps final zeros in
  two places or more, or is all whole numbers.
- A time that's over 2^31 steps from the last, or off the step, takes about six bytes. That's every
  time, for nanoseconds that jitter and are over two seconds apart.

### Prices, size and speed
- A stretch costs exactly 13 bits. An error costs its share of its code's slots plus its extra bits,
  to the nearest 1/1024 of a bit. A dropout costs the same under every predictor.
- The switches are chosen over every row, even where the predictors come from a sample. When keeping a
  predictor and switching cost the same, it switches, to the best that was fitted first.
- A simulated hour packs at most a tenth larger in any form than plain, even with a night's gap and a
  change of offset. With nanoseconds that are each up to 1 ms off, it takes at most 170,000 bytes. Any
  form takes at most three times as long for each byte as a plain log.

### Files
- An input may change during a run. What's added to a log after `pack` opens it is left out. If the
  log's size or time has changed by the end, `pack` reads it again, and stops unless what it packed is
  still there. `--remove` keeps it after any change, even just to its times, permissions or other
  names. `unpack` and `show` stop if their input's size or time changes at all. A file of under 128 KiB
  is read whole as it's opened, and read again if it changes meanwhile.
- The output can't be the input, even with `--force` or through a redirection such as `- < FILE` or
  `- >> FILE`. That needs /dev/stdin and /dev/stdout. A shell's `>` has emptied the file by then, and
  what feeds a pipe can't be known.
- Without `--force`, the output's name has to be free when the run ends, as well as when it begins. A
  link to nothing isn't free, and nor is /dev/stdout if it's redirected to a file, though `-` is. While
  such a run is saving, another run with that output stops as "busy".
- The input's permissions are read once, as it's opened, or for standard input that can only be read
  in order, once it has ended. If they can't be found, as where there's no /dev/stdin, a new file is
  private. So is one that takes the name of a pipe that was removed during the run.
- After Ctrl-C, SIGTERM or SIGHUP, a run that's saving a file has a minute to remove its hidden file.
  It then ends by that signal.
- `pack` reports the two sizes on standard error, even if `--remove` then has to keep the log. If
  `--remove` can't sync the log's deletion, the exit code is still 0, and a power cut may bring the log
  back.
