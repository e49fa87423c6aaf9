# Reviews

## 2027-01-09, at f6ed630

### What was tried
- 23,000 generated logs, with every separator, wild numbers, times and damaged lines. All came back
  exactly, and their `--columns` counts added up. So did large logs of zeros, random bytes, UTF-16,
  32 columns and lines of over 1 MiB. 2,400 files from the release before times (04a26d9) unpacked.
- 23,000 more with gaps, resets and jitter in their times, to see whether the times stayed readings.
- `--remove` with links, odd names, closed streams, read-only files and folders, failing syncs, size
  limits, `nohup`, four runs at once and a logger at work. Packed files that were cut short or
  doubled, and the program piped into itself. Root's capabilities were dropped to try permissions.

### Bugs, worst first
1. **`--remove` deletes the log though the packed file's name wasn't synced.**
   - Input: PACKED is in a folder that you may write but not list, such as a drop folder. Without
     root's capabilities: `mkdir out; chmod 333 out; truckpack pack a.csv out/a.trk --remove`.
   - Right answer: sync the name, or else keep the log and exit with 2. NOTES.md says that it "deletes
     the log only once the packed file and its name have been synced".
   - What it did: `strace` shows the sync of `out` failing with EBADF, and then `a.csv` being deleted
     and its own folder synced. It said "and removed the log", and exited with 0. A power cut just then
     could leave neither file, above all on two disks. No power cut was tried.
2. **If a time column starts with a dropout's marker, the real times become text.**
   - Input: a logger that writes 0 for the time until it has a fix, here 12 times in an hour.

         awk 'BEGIN { print "time_ms,rpm"; for (i = 0; i < 36000; i++)
           printf "%.0f,600\n", i % 3000 ? 1772431200000 + 100 * i : 0 }' > z.csv

   - Right answer: at least 35,988 readings. README.md says that times stay readings across a gap or a
     clock that's set back, and NOTES.md that it's the marker that stays text.
   - What it did: `--columns` gives `time_ms,number,12,0,35989`, and the file takes 256,021 bytes.
     Without the first row, it takes 184. A simulated hour with such times grows from 54 KB to between
     234 and 371 KB, in seconds, milliseconds or microseconds, and also if the marker is 1 January
     2000. Dated times and nanoseconds are fine. Nothing is lost.
3. **In a log with no header, a dropout in the first row becomes its column's name.**
   - Input: `printf '0.0,NaN,600\n0.1,17.35,601\n0.2,17.38,603\n' | truckpack pack - - |
     truckpack show - --columns`.
   - Right answer: `column2`, beside `column1` and `column3`. That row has readings, so it's no header.
   - What it did: `NaN,number,2,0,1`.

### For the owner to decide
README.md or NOTES.md names each of these gaps. Each was seen, and could hurt.
1. **`--remove` deletes a log that a logger has open, if the log belongs to another user** and you
   aren't root. It exits with 0 and no warning, and every later row is lost. A nightly job and a logger
   often have different users. Should it keep the log, or warn, when it can't tell?
2. **`--remove` can lose a row from a logger that opens the log for each row.** At 100 rows a second,
   2 of 1,500 runs lost one row, and exited with 0. Should it keep a log that was written just now?
3. **A log that's rewritten through a memory mapping can be packed as parts of two versions.** Its first
   byte and then one in its last row were changed during `pack`. The file had the old first byte and
   the new last row, and the exit code was 0. With `--remove`, the log was kept. Should `pack` always
   read the log twice?
4. **The 64 sampled pieces can miss the driving.** One simulated hour, repeated 63 times, packs to
   3.3 MB, but repeated 64 times, to 12.2 MB. After 20 million parked rows of `0.0,0,0,0,0`, an hour's
   speeds were all kept as text. Is that acceptable?
5. **One stray first reading turns the rest of its block's column into text.** A sixth column of about
   100, whose first five cells were 4294967295 ("not available"), made an hour take 190 KB, with 33,561
   of its cells as text. Should a column recover from that?
6. **A LOG that has the name of PACKED's hidden file is deleted without `--remove`,** as in
   `pack .a.trk.7eb36db556feb345.saving~ a.trk`. It's packed first. That's unlikely, but against rule 12.
   Should it be refused?

## 2027-01-09, at afdbbf4

A second look at the same code. What's listed above still stands.

### What was tried
- 1,500 simulated hours in mixed forms, which all met NOTES.md's limits on size. 1,200 logs of up to
  300,000 rows with gaps and resets in their times, most of them long enough to be sampled. 3,000 plain
  logs with a sixth sensor and stray values, against the sizes from the release before times (04a26d9).
- A log of 4.7 GB, from a file and a pipe. Time and memory on 17 shapes of 200 MB. One to 64 workers,
  and valgrind's processor, which all gave the same bytes. `show` and `--switches` on known gears.
- 600 signals to a whole pipeline, pipes that stall for 75 s, and syncs, renames and deletions that
  take 40 s. Long and odd names, chains of links, /dev/fd, access lists and overlapping runs.

Every log that stood still while it was packed came back exactly, and nothing crashed.

### Bugs, worst first
1. **A log on standard input that has been partly read can be packed as parts of two versions.**
   - Input: a script skips the header, and the log is overwritten while `pack` reads it. It's a race,
     and 4 of 8 tries showed it. Pausing `pack` partway for the rewrite shows it too, also with `<>`.

         truckpack simulate 10000000 > a.csv; truckpack simulate 10000000 --seed 2 > b.csv
         { read -r header; truckpack pack - a.trk; } < a.csv &
         sleep 0.05; dd if=b.csv of=a.csv bs=1M conv=notrunc; wait

   - Right answer: stop with exit code 2, as it does without the `read`. Rule 1 says "as it was at one
     moment", and README.md that a rewritten log "never gives parts of both".
   - What it did: it exited with 0, and the file unpacks to the old log's start and the new one's end.
     If the log is emptied instead, as by rotation, it packs just the start and exits with 0. It also
     holds such a log whole, in 309 MB against 24 MB, where README.md says that only of a pipe.
2. **One stray value turns the later negative readings of a rising column into text.**
   - Input: a truck drives east across Greenwich, and its longitude is "not available" just once.

         awk 'BEGIN { print "time_s,lon"; for (i = 0; i < 36000; i++) printf "%.1f,%.7f\n",
           i / 10, i == 100 ? 219.4967295 : -0.3 + i * 0.0000199 }' > lon.csv

   - Right answer: at least 35,999 readings, in at most 227 bytes. The release before times takes 127,
     and NOTES.md allows 1% or 100 bytes more. Its exception is for a number that could be a time, and
     it says that a negative number isn't one. None of its reasons for keeping a cell as text applies.
   - What it did: `--columns` gives `lon,number,21025,0,14976`, and the file takes 108,265 bytes. With
     that column, a simulated hour takes 162 KB, where it took 54 KB. Nothing is lost.
3. **In a long log, times that drop their final zeros can become text after a gap.**
   - Input: a day whose times all end in 37 ms until a night's gap, and then fall on the tenths.

         awk 'BEGIN { print "time,rpm"; for (i = 0; i < 864000; i++) {
           t = sprintf("%.3f", 1772431200 + i / 10 + (i < 852000 ? 0.037 : 39600))
           sub(/\.?0*$/, "", t); print t ",600" } }' > t.csv

   - Right answer: 864,000 readings. README.md says that times stay readings across a gap of any
     length, and the whole column has one spelling. Packed by themselves, the last 50,000 rows all are.
   - What it did: `--columns` gives `time,number,852000,0,12001`. A simulated day grows by 5%. Some
     times became text in 11 of the 1,200 logs above, dated ones too. Nothing is lost.
4. **If a killed run overlapped another, later runs don't remove its hidden file.**
   - Input: start `pack a.csv a.trk --force` twice. Once both have hidden files, `kill -9` the second,
     and let the first finish. Then run it again.
   - Right answer: no hidden file. Rule 6 and README.md say that the next run removes it.
   - What it did: `.a.trk.7eb36db556feb345-2.saving~`, of 5 MB, was still there after four more runs,
     with and without `--force`.

### For the owner to decide
README.md or NOTES.md names each of these gaps. Each was seen, and could hurt.
1. **A packed file can be open to people who couldn't read the log, and shut to its owner.** A log that
   an access list opened to one user, and not to its group, gave a file that its group can read. Root's
   `--remove` of a user's log at 640 left a file of root's owner and group, which that user can't read.
   Should the owner, group and access list be carried over? gzip carries the first two.
2. **Times as Python and Java write them are partly text.** Both leave out the decimals on a whole
   second, but keep other final zeros: `06:00:00`, then `06:00:00.100`. A tenth of the times were text,
   and an hour took 73 to 76 KB, not 54. Should that be a spelling?
3. **A channel that's logged less often than the others is costly.** With pedal and fuel empty in every
   other row, an hour has fewer readings but takes 151 KB, which is more than `xz -9` needs. Should
   regular gaps be cheap?
4. **Some ordinary logs pack worse than with gzip, and only the sizes say so.** With 32 columns and a
   final comma, or with lines that end in just CR, the file is larger than the log. With times of day
   such as `06:00:00.100`, an hour takes 314 KB, and gzip 280 KB. Should `pack` warn of so much text?
5. **Microseconds from 1970 that are often out of order can become text.** With each two rows' times
   swapped, and up to 1 ms off, 6,439 of an hour's 36,000 were. Should those count as times?

## Mended since

Of the first review, bugs 1 and 2, and gaps 1 and 5. Of the second, bugs 1 and 2. The rest stand.
