# Reviews

## 2027-01-09, at f6ed630

### What was tried
- 23,000 generated logs, with every separator, wild numbers, times and damaged lines. All came back
  exactly, and their `--columns` counts added up. So did large logs of zeros, random bytes, UTF-16,
  32 columns and lines of over 1 MiB. 2,400 files from the release before times (04a26d9) unpacked.
- 23,000 more with gaps, resets and jitter in their times, to see whether the times stayed readings.
- `--remove` with links, odd names, closed streams, read-only files and folders, failing syncs, size
  limits, `nohup`, four runs at once and a logger at work. Packed files that were cut short or
  doubled, and the program piped into itself. Root's capabilities were dropped to try permissions.

### Bugs, worst first
1. **`--remove` deletes the log though the packed file's name wasn't synced.**
   - Input: PACKED is in a folder that you may write but not list, such as a drop folder. Without
     root's capabilities: `mkdir out; chmod 333 out; truckpack pack a.csv out/a.trk --remove`.
   - Right answer: sync the name, or else keep the log and exit with 2. NOTES.md says that it "deletes
     the log only once the packed file and its name have been synced".
   - What it did: `strace` shows the sync of `out` failing with EBADF, and then `a.csv` being deleted
     and its own folder synced. It said "and removed the log", and exited with 0. A power cut just then
     could leave neither file, above all on two disks. No power cut was tried.
2. **If a time column starts with a dropout's marker, the real times become text.**
   - Input: a logger that writes 0 for the time until it has a fix, here 12 times in an hour.

         awk 'BEGIN { print "time_ms,rpm"; for (i = 0; i < 36000; i++)
           printf "%.0f,600\n", i % 3000 ? 1772431200000 + 100 * i : 0 }' > z.csv

   - Right answer: at least 35,988 readings. README.md says that times stay readings across a gap or a
     clock that's set back, and NOTES.md that it's the marker that stays text.
   - What it did: `--columns` gives `time_ms,number,12,0,35989`, and the file takes 256,021 bytes.
     Without the first row, it takes 184. A simulated hour with such times grows from 54 KB to between
     234 and 371 KB, in seconds, milliseconds or microseconds, and also if the marker is 1 January
     2000. Dated times and nanoseconds are fine. Nothing is lost.
3. **In a log with no header, a dropout in the first row becomes its column's name.**
   - Input: `printf '0.0,NaN,600\n0.1,17.35,601\n0.2,17.38,603\n' | truckpack pack - - |
     truckpack show - --columns`.
   - Right answer: `column2`, beside `column1` and `column3`. That row has readings, so it's no header.
   - What it did: `NaN,number,2,0,1`.

### For the owner to decide
README.md or NOTES.md names each of these gaps. Each was seen, and could hurt.
1. **`--remove` deletes a log that a logger has open, if the log belongs to another user** and you
   aren't root. It exits with 0 and no warning, and every later row is lost. A nightly job and a logger
   often have different users. Should it keep the log, or warn, when it can't tell?
2. **`--remove` can lose a row from a logger that opens the log for each row.** At 100 rows a second,
   2 of 1,500 runs lost one row, and exited with 0. Should it keep a log that was written just now?
3. **A log that's rewritten through a memory mapping can be packed as parts of two versions.** Its first
   byte and then one in its last row were changed during `pack`. The file had the old first byte and
   the new last row, and the exit code was 0. With `--remove`, the log was kept. Should `pack` always
   read the log twice?
4. **The 64 sampled pieces can miss the driving.** One simulated hour, repeated 63 times, packs to
   3.3 MB, but repeated 64 times, to 12.2 MB. After 20 million parked rows of `0.0,0,0,0,0`, an hour's
   speeds were all kept as text. Is that acceptable?
5. **One stray first reading turns the rest of its block's column into text.** A sixth column of about
   100, whose first five cells were 4294967295 ("not available"), made an hour take 190 KB, with 33,561
   of its cells as text. Should a column recover from that?
6. **A LOG that has the name of PACKED's hidden file is deleted without `--remove`,** as in
   `pack .a.trk.7eb36db556feb345.saving~ a.trk`. It's packed first. That's unlikely, but against rule 12.
   Should it be refused?
