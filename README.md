# truckpack

truckpack is a command that makes a truck's engine log much smaller, and gives it back byte for byte.
It's for a firm that stores road speed, engine speed, pedal position and fuel flow many times a
second. A simulated hour of driving packs to 12 bits a row, which is a third of what `xz -9` needs.

A log is a CSV file with up to 32 columns of decimal numbers and times, such as this one:

    time_s,speed_kmh,engine_rpm,pedal_pct,fuel_lph
    39.9,17.35,1596,13.6,11.75
    40.0,17.38,,14.0,12.05

## Packing and unpacking a log

Run these from the project's top folder. The first builds the command, which takes a few minutes. The
second makes up an hour of driving, in case you have no log at hand.

    stet release -o out/truckpack
    out/truckpack simulate 36000 > out/drive.csv
    out/truckpack pack out/drive.csv out/drive.trk
    out/truckpack unpack out/drive.trk out/back.csv
    cmp out/drive.csv out/back.csv

`pack` says `packed 981,658 bytes into 53,957`, and `cmp` says nothing, since the log has come back
exactly.

Any file can be `-`, for standard input or output. An existing file is replaced only with `--force`.
The exit code is 1 if the input isn't a sound packed log, and 2 for a bad argument or a file that
can't be read, written or removed.

## How it works

The columns move together differently in each gear, while idling and when coasting. truckpack finds
those relationships, and stores only how far each value is from what they predict. The rest of this
page uses these words:

- A **reading** is a cell that's packed as a number or a time. Any other cell, such as an empty one or
  `NaN`, is a **dropout**, and is kept as text.
- A **predictor** has a formula for each column, which guesses a reading from the ones before it with
  at most six integer multiplications. How far it misses is the reading's **error**.
- A **stretch** is a run of rows that use the same predictor. A **switch** starts the next one.
- A **block** is up to 1 MiB of the log, which is packed and unpacked by itself.

`pack` fits up to 16 predictors to a log, finds the cheapest switches among them by the Viterbi
algorithm, and refits a few times. It then writes the predictors, the switches and the coded errors.

## Looking inside a packed file

    out/truckpack show out/drive.trk              # the predictors
    out/truckpack show out/drive.trk --switches   # the line at which each stretch starts
    out/truckpack show out/drive.trk --columns    # how each column's cells were packed

In a formula, `d(x)` is how much x changes in a row, and `[-1]` is the row before. `show` leaves out
each formula's constant, and counts dated times in seconds. Here it has found the gear that turns the
engine at about 46 rpm for each km/h:

    d(engine_rpm) ~ 45.313 d(speed_kmh) + 45.361 speed_kmh[-1] - 0.986 engine_rpm[-1]

If a log packs badly, `--columns` says how many of its cells were kept as text:

    name,kind,readings,empty,text
    time_s,number,36000,0,1
    speed_kmh,number,35867,133,1
    engine_rpm,number,35831,169,1
    pedal_pct,number,35879,121,1
    fuel_lph,number,35842,158,1

The kind is `time` for dated times, `number`, or `text` if the column has no readings. The three
counts add up to the log's lines. `""` is empty. `NaN` and a header's cell are text, and a line that
isn't a row is text in every column. `--columns` can't be used with `--switches`.

## The forms that a log can have

`pack` finds all of this for you, in any mix:
- **The separator** is a comma, a semicolon, either of those and one space, or a tab. It separates
  even inside quotes.
- **Each column** has its decimal places and its step, such as 0.125 rpm. Its cells may be in double
  quotes. With semicolons or tabs, its decimal mark may be a comma.
- **A dated time** looks like `2026-03-02T06:00:00.100Z`. It has `T` or a space, and up to nine
  decimals, whose final zeros may be dropped. It ends with nothing, or else with `Z` or an offset such
  as `+01:00`. Years run from 1970 to 2200.
- **A time may also count from 1970,** in seconds with up to nine decimals, or in whole milli-, micro-
  or nanoseconds.

Times stay readings across a gap of any length, a clock that's set back and a change of offset.

No log is refused. Whatever isn't a reading is kept as text, which is exact but hardly shrinks. That
includes a time that never was, such as 30 February or second 60, and a cell that isn't spelled like
the rest of its column.

**Where two forms would fit, the one that reads more wins.** For the separator, that's the one that
finds the most bytes of numbers and times, so `1,5;2,5` is two numbers with a semicolon between them.
It has to be in the usual line, or else the log is read with commas. A tie goes to the first of a tab,
`; `, `;`, `, ` and `,`. For a column, it's the spelling that the most cells have, and a tie goes to a
number before a date, no quotes before quotes, and a point before a comma. Among times from 1970, a
value that's repeated counts once.

**A stray value doesn't turn good ones into text, even if it comes first.** A *stray* is a number that
stands where a reading should be, as 219.4967295 does for a longitude that's "not available". A
*marker* is a stray that stands in for a time, such as 0 or 1 January 2000. Numbers that are about
2^31 steps apart can't all be readings, so in each column of each block, those that change more often
win.

## How your files are treated

**A log is packed as it was at one moment.** If that can't be done, because it changes meanwhile,
`pack` exits with 2 and saves nothing. Standard input may be a file that's been partly read, as in
`{ read -r header; truckpack pack - a.trk; } < a.csv`, or that's opened with `<>`. Such a file is
refused if it changes while it's being read, even if it merely grows.

**An output is saved whole or not at all.** It's written under a hidden name, such as
`.back.csv.9b51cd7cd76778c4.saving~`, and renamed when it's whole. A failure, Ctrl-C, SIGTERM or SIGHUP
removes the hidden file. `kill -9`, a second Ctrl-C or a power cut can leave it, and then the next run
that writes the same output removes it.

**A new file is as private as its input,** and so is its hidden file, from the start. Its owner gets
the usual permissions. Its group and others get only those that are usual and that the input gives
them too. So with umask 022, an input at 600 or 400 gives 600, 640 gives 640, and 666 or 755 gives 644.
- A link, or standard input that's redirected from a file, counts as that file. A pipe or a device
  gives the usual permissions.
- A file that `--force` replaces keeps its own permissions. So does one that a shell's `>` has made.

**`pack LOG PACKED --remove` deletes LOG** once PACKED is whole, and it and its name are synced. Its
report then ends with `, and removed the log`. Only that name goes, if the file has others by hard
links. A read-only log is deleted too, if its folder allows that. LOG has to be a plain file, so `-`, a
symbolic link, a pipe or a device is refused before anything is written. In these cases the log is
packed but kept, and `pack` says why and exits with 2:
- The log has grown or changed since `pack` opened it, or another file has taken its name.
- A program still has the log open for writing, or `pack` can't tell, even if none has.
- PACKED is `-`, a pipe or a device, so `pack` can't tell that it has reached a disk.
- PACKED's name can't be synced, as in a drop folder that you can't list, or on a disk that can't sync
  folders. Without `--remove`, `pack` and `unpack` write there as usual.
- The system won't delete the log, as when its folder is read-only.

## Size, time and memory

A simulated hour packs to 54 KB in any of the forms above, or to 151 KB with nanoseconds that are each
up to 1 ms off. The times below are for simulated driving, on four cores with AVX-512. With only AVX2,
packing takes about half as long again. Unpacking a long log is soon held back by the disk.

| Log                                    | Pack         | Unpack       |
|----------------------------------------|--------------|--------------|
| A day: 864,000 rows, 25 MB             | 50 ms, 24 MB | 20 ms, 15 MB |
| Three months: 78 million rows, 2.4 GB  | 1.5 s, 29 MB | 1.2 s, 24 MB |

The other forms take up to about 1.3 times as long for each byte, or twice with little but times.
`--remove` reads the log once more. With deleting it, that adds about 0.3 s for three months, if the
system still has the log in memory. `pack`, `unpack` and `show` hold only a few blocks at a time.

## Format versions

A packed file is in one of three versions, and this release unpacks them all. The format is described
at the top of src/file_format.stet.

| Version | What it has                               | When `pack` writes it             |
|---------|-------------------------------------------|-----------------------------------|
| 1       | Commas and plain numbers                  | Never, any more                   |
| 2       | Also other separators, quotes and times   | Unless a column has a marker      |
| 3       | Also a marker for a column of times       | If a column has a marker          |

An older release refuses a file whose version is later than those that it knows.

## Limits

No real truck's log has been tried, and no network disk.

**Where a file could be harmed or exposed**
- **A log that's rewritten through a memory mapping can be packed as parts of two versions,** with exit
  code 0. So can one that's rewritten in any way that leaves its size and its time as they were.
  `--remove` compares the contents, and keeps such a log.
- A change to standard input that's partly read or opened with `<>` is seen only where there's a
  /dev/stdin. Without that, it's taken for a pipe.
- **A LOG that has the name of PACKED's hidden file is deleted, even without `--remove`.** It's packed
  first.
- **If a killed run overlapped another with the same output, later runs don't remove its hidden file.**
- `--remove` misses a program that opens or replaces the log just as it's deleted. So it can lose a row
  from a logger that opens the log for each row, as it did in 2 of 1,500 runs at 100 rows a second.
- Only the log's owner or root can use `--remove`, on Linux, with the log on a local disk such as ext4,
  XFS or Btrfs. `pack` looks for a writer by asking Linux for a lease on the log, and keeps the log
  unless it gets one. Other users can't, nor can root without CAP_LEASE, as in some containers, and NFS
  and SMB usually refuse.
- Don't use `--remove` on a FUSE disk that other machines write to, such as sshfs, since Linux answers
  there for this machine alone.
- A new file follows only the input's permission bits, and not its owner, group or access lists. So it
  can be open to people who couldn't read the log, and shut to the log's owner if root packed it.

**Where a log packs badly, though nothing is lost**
- Some ordinary logs pack worse than with gzip, and only the sizes say so. Times of day such as
  `06:00:00.100` are text. With 32 columns and a final comma, or with lines that end in just CR, the
  whole log is text, and grows.
- A column that's logged less often than the others is costly. With pedal and fuel empty in every other
  row, an hour takes 151 KB.
- A log of over 2 MiB gets its predictors and its forms from a sample of 64 evenly spaced pieces, which
  can miss the driving. An hour that's repeated 64 times takes 12.2 MB, against 3.3 MB for 63 times,
  and the speeds after a very long stop can be text.
- If that sample has only markers, times that are spelled unlike them are text, and so is a block's
  only real time among negative ones.
- In a log that long, times that drop their final zeros can become text after a gap, if those in the
  sample never dropped any.
- Python and Java leave out the decimals on a whole second, but keep other final zeros. Those whole
  seconds are text, so that an hour takes about 75 KB.
- Microseconds from 1970 that are often out of order can become text.
- `pack` can't know which values are real. Up to eight different values are taken for strays, unless
  they fill more cells than the others. A level that stands still can lose to strays that keep
  changing, or to large ones that rise as times would. It's then kept as text, which takes little room.

**Where a run takes more memory or time**
- Input from a pipe is held whole, and so is standard input that's partly read or opened with `<>`.
- A packed file that goes to standard output or a pipe is held until all of it has been checked.
- A cell that's kept as text takes some 70 bytes more while its block is held. So with a column of
  text, `pack` takes about 65 MB for a week, and 75 MB for three months.
- A packed file starts with the predictors that it uses, so `pack` reads ahead until it has seen them
  all. It holds at most two of those blocks for each core, and goes over the rest twice. So a log that
  first uses a predictor late, or never uses one that was fitted, can take up to twice as long.

**Where `show` misleads**
- In a log with no header, a dropout in the first row, such as `NaN`, becomes its column's name.

## What's proved, and what's only tested

The program is written in Stet, whose compiler proves the claims in the code. `stet prove` does that,
and `stet test --scripts` runs the tests. The claims about whole files are on `Packer.write`,
`Unpacker.open` and `Unpacker.write`, in the words of src/meaning.stet. The coder's *prices*, which are
the bits that it counts for each error and switch, are defined in src/row_prices.stet and
src/switches.stet. The longer proofs are in src/proofs/.

**Checked on every run**
- `pack` reads back the file's start, and unpacks each block by the code that `unpack` uses. It stops
  unless that gives the same predictors, the same switches and the block's text, byte for byte. So a
  bug in parsing, coding or printing can make `pack` crash, but can't give a wrong file.
- If `pack` goes over a block twice, it stops unless the block uses each predictor that was first found
  there, and none that was left out.
- `unpack` and `show` check the file's CRC-32 before they write anything.

**Proved, given `pack`'s checks**
- If `pack` succeeds, its file has the whole log, in order, and the right CRC-32.
- With the predictors in the file, no other switches would cost less, at the coder's prices. A block
  always starts a new stretch. The proof takes the parsed readings and each error's price as given.
- Every predictor in the file is used by some stretch in it.

**Proved**
- `unpack` accepts just the files that have the right signature, CRC-32 and structure, and writes
  nothing before that. If it succeeds, it has decoded and written every block, in order. It can still
  refuse a forged block once it has begun, and what has gone to a pipe by then stays written.
- If any one byte of a sound file is changed, `unpack` refuses it. Other damage is left to the CRC-32,
  which misses about one case in four billion, and doesn't stop a forger.
- No file can crash `unpack` or `show`, and reading its start, decoding a block and describing it
  always end. That leaves out running out of memory, a count of lines that passes 2^63, and one check
  on reads from memory, which are separately proved to be in range.
- In `show --columns`, each column's three counts have the same total, and a cell counts as a reading
  only if it was packed as one. That the total is the log's lines, that a block's first row is counted
  in the right way, and printing the counts, are only tested.
- Apart from `--remove`, files are changed only by saving the output, after it has been checked. What
  that check refuses is only tested.
- When the output is a plain file:
  - Without `--force`, the system is asked to replace nothing.
  - The permissions that a new file asks for give its group and others nothing that the input denies
    them. Finding the input's permissions is only tested.
  - The file is written and synced before it gets its name. The name is then synced only if its folder
    allows that. One that you can't list doesn't, and nor do some disks.
- Apart from saving, which clears away an old hidden file, only `pack --remove` deletes anything, and
  it deletes only LOG.
- It deletes LOG only after a file has been saved, and the system has said that its name is synced.
  That this file is PACKED, and holds the log, is only tested.
- It deletes LOG only if the system has said that nothing has it open for writing.
- It keeps LOG if its last look finds another file, size or time than it had noted. Noting those before
  the log is read, and comparing the log's contents, are only tested.
- A formula has at most six terms, whose weights are integers.

**Where the proofs stop**
- They compare `pack` with `unpack` of the same release. That a later release decodes a file in the
  same way isn't proved, and the CRC-32 wouldn't show a difference, since it's of the packed bytes.
- They suppose that the input doesn't change, and they end where bytes are passed to the output.
  Opening, reading and writing files, telling a plain file from a pipe, and noticing that an input has
  changed, are only tested.
- They cover what `--remove` has seen, but the system can't look at a file and delete it in one step.
- They don't say that `pack` succeeds, or that `unpack` gets to the end of a file that it has accepted.

**Only tested**
- Packing always passes its own checks, on drives, wild numbers and arbitrary bytes, and its files
  unpack.
- The fast parsing, printing, coding and sums for fitting match plain versions.
- The prices follow from how often each error comes, and match the bits that are really written.
- `show` prints what's described above, and needs little memory. It opens a file as `unpack` does, but
  doesn't decode the errors, so it may describe a forged file that `unpack` would refuse.
- The right separator, spellings and clocks are found. Times stay readings, and one that never was
  doesn't. test/forms.py checks each form's size, and slow/speed.py its time.
- Markers and strays, wherever they stand, leave the real times and the good values as readings.
- Files that earlier releases wrote still unpack, going by two in version 1 and two in version 2. Some
  plain logs are at most 1% or 100 bytes larger than they were in version 1.
- `pack` needs little memory, and numbers the predictors in the same way, wherever one is first used.
- The output is never the input, and nothing is replaced without `--force`, even by two runs at once.
- A new file and its hidden file get just the permissions above, however the input and the output are
  named, and a replaced file keeps its own.
- A named log that grows during `pack` is packed as it was. One whose rewriting shows in its size or
  its time never gives parts of both versions, whether it's long or short, named or redirected.
- A kill, a power cut or a failing disk leaves the old output or the whole new one, and Ctrl-C leaves
  no hidden file.
- `--remove` does delete a log, refuses one that isn't a plain file, and gives the same packed file
  with the same permissions. A kill, a power cut or a failing disk leaves the log or its whole packed
  file. A read-only folder is only tried on a simulated disk.
- Fitting finds good predictors. It's a search, and may miss the best ones.

## Finding your way in the code

Start at src/main.stet, which has the commands. Its parts in src/command/ do all of the work on files.
src/packer.stet and src/unpacker.stet take a log a block at a time, and src/block.stet codes one block.
src/guessing.stet finds a log's form, src/strays.stet has the rule on strays and markers, and
src/training.stet finds the predictors. Each file's tests are beside it, and the scripts in test/ try
the built command. NOTES.md has the rules that a change has to keep.
