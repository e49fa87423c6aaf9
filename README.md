# truckpack

Packs a truck's engine log without losing a byte. Road speed, engine speed, pedal position and fuel
flow move together differently in each gear, while idling and when coasting. truckpack fits up to 16
integer linear predictors to a log, finds the cheapest switches among them by the Viterbi algorithm,
and refits a few times. It writes the predictors, the switches and the coded errors. Unpacking
predicts each reading with at most six integer multiplications.

## Running it

Build it with `stet release -o out/truckpack`. Then:

    out/truckpack simulate 36000 > drive.csv    # a made-up hour, if you have no log at hand
    out/truckpack pack drive.csv drive.trk      # packed 981,658 bytes into 53,957
    out/truckpack unpack drive.trk back.csv
    cmp drive.csv back.csv
    out/truckpack show drive.trk                # the predictors
    out/truckpack show drive.trk --switches     # the line at which each stretch starts
    out/truckpack show drive.trk --columns      # how each column's cells were packed

`show` leaves out each formula's constant, and counts dated times in seconds. `d(x)` is how much x
changes in a row, and `[-1]` is the row before. Here it has found the gear that turns the engine at
about 46 rpm for each km/h:

    d(engine_rpm) ~ 45.313 d(speed_kmh) + 45.361 speed_kmh[-1] - 0.986 engine_rpm[-1]

If a log packs badly, `--columns` says which cells were kept as text:

    name,kind,readings,empty,text
    time,time,5,0,3
    "speed, km/h",number,6,0,2
    gear,text,0,1,7

The kind is `time` for dated times, `number`, or `text` if the column has no readings. The three
counts add up to the log's lines. `""` is empty. `NaN` and a header's cell are text, and a line that
isn't a row is text in every column. `--columns` can't be used with `--switches`.

Any file can be `-`, for standard input or output. An existing file is replaced only with `--force`.
The exit code is 1 if the input isn't a sound packed log, and 2 for a bad argument or a file that
can't be read, written or removed.

`pack` saves a log as it was at one moment, or else exits with 2 and saves nothing. Standard input may
be a file that's been partly read, as in `{ read -r header; truckpack pack - a.trk; } < a.csv`, or
that's opened with `<>`. Its rest is then held whole, and is refused if the file changes while it's
being read, **even if it merely grows.** Seeing that needs /dev/stdin, without which it's taken for a
pipe.

`pack LOG PACKED --remove` deletes LOG once PACKED is whole, and it and its name are synced. Its report
then ends with `, and removed the log`. Only that name goes, if the file has others by hard links. A
read-only log is deleted too, if its folder allows that. LOG has to be a plain file: `-`, a symbolic
link, a pipe or a device is refused before anything is written. In these cases the log is packed but
kept, and `pack` says why and exits with 2:
- The log has grown or changed since `pack` opened it, or another file has taken its name.
- A program still has the log open for writing, or `pack` can't tell, even if none has.
- PACKED is `-`, a pipe or a device, so `pack` can't tell that it has reached a disk.
- PACKED's name can't be synced, as in a drop folder that you can't list, or on a disk that can't sync
  folders. Without `--remove`, `pack` and `unpack` write there as usual.
- The system won't delete the log, as when its folder is read-only.

**So only the log's owner or root can use `--remove`, on Linux, with the log on a local disk** such as
ext4, XFS or Btrfs. `pack` looks for a writer by asking Linux for a lease on the log, and keeps the log
unless it gets one. Other users can't, nor can root without CAP_LEASE, as in some containers, and NFS
and SMB usually refuse. Don't use `--remove` on a FUSE disk that other machines write to, such as
sshfs, since Linux answers there for this machine alone. No network disk has been tried.

A file is written under a hidden name, such as `.back.csv.9b51cd7cd76778c4.saving~`, and renamed when
it's whole. A failure, Ctrl-C, SIGTERM or SIGHUP removes the hidden file. `kill -9`, a second Ctrl-C
or a power cut can leave it, and then the next run that writes the same output removes it.

A new file is as private as its input, and so is its hidden file, from the start. Its owner gets the
usual permissions. Its group and others get only those that are usual and that the input gives them
too. So with umask 022, an input at 600 or 400 gives 600, 640 gives 640, and 666 or 755 gives 644.
- A link, or standard input that's redirected from a file, counts as that file. A pipe or a device
  gives the usual permissions.
- A file that `--force` replaces keeps its own permissions. So does one that a shell's `>` has made.
- Only the permission bits are followed, and not the input's owner, group or access lists.

## Logs

A log is CSV, with up to 32 columns of decimal numbers and times. An empty cell, or one such as `NaN`,
is a dropout.

    time_s,speed_kmh,engine_rpm,pedal_pct,fuel_lph
    39.9,17.35,1596,13.6,11.75
    40.0,17.38,,14.0,12.05

`pack` finds all of this for you, in any mix:
- **The separator** is a comma, a semicolon, either of those and one space, or a tab. It separates
  even inside quotes.
- **Each column** has its decimal places and its step, such as 0.125 rpm. Its cells may be in double
  quotes. With semicolons or tabs, its decimal mark may be a comma.
- **A dated time** looks like `2026-03-02T06:00:00.100Z`. It has `T` or a space, and up to nine
  decimals, whose final zeros may be dropped. It ends with nothing, or else with `Z` or an offset such
  as `+01:00`. Years run from 1970 to 2200.
- **A time may also count from 1970,** in seconds with up to nine decimals, or in whole milli-, micro-
  or nanoseconds.

Times stay readings across a gap of any length, a clock that's set back and a change of offset. They
also do wherever a marker, such as 0 or 1 January 2000, stands in for one.

**Where two forms would fit, the one that reads more wins.** For the separator, that's the one that
finds the most bytes of numbers and times, so `1,5;2,5` is two numbers with a semicolon between them.
It has to be in the usual line, or else the log is read with commas. A tie goes to the first of a tab,
`; `, `;`, `, ` and `,`. For a column, it's the spelling that the most cells have, and a tie goes to a
number before a date, no quotes before quotes, and a point before a comma. Among times from 1970, a
value that's repeated counts once.

**Where numbers are too far apart to all be readings, those that change more often win.** That's
decided for each column in each block, when they're about 2^31 steps apart, as 219.4967295 for "not
available" is from a longitude. So a stray value doesn't turn good ones into text, even if it comes
first. The rule's limit is that it can't know which values are real:
- Up to eight different values are taken for strays, unless they fill more cells than the others.
- A level that stands still can lose to strays that keep changing, or to large ones that rise as times
  would. It's then kept as text, which takes little room.
- A log of over 2 MiB is judged by a sample. If that has only markers, times that are spelled unlike
  them are text, and so is a block's only real time among negative ones.

Nothing is refused: whatever isn't a reading is kept as text, which is exact but hardly shrinks, and
may grow. That includes a time that never was, such as 30 February or second 60, and a cell that isn't
spelled like the rest of its column.

A simulated hour takes 12 bits a row, a third of what `xz -9` needs. That's 54 KB in any of these
forms, or 151 KB with nanoseconds that are each up to 1 ms off. No real truck's log has been tried.
The file's format is at the top of src/file_format.stet. Files from earlier releases still unpack. The
release before this one can't read a new file whose times have a marker, and older ones can't read any.

## Time and memory

These are for simulated driving, on four cores with AVX-512. With only AVX2, packing takes about half
as long again. Unpacking a long log is soon held back by the disk.

| Log                                    | Pack         | Unpack       |
|----------------------------------------|--------------|--------------|
| A day: 864,000 rows, 25 MB             | 50 ms, 24 MB | 20 ms, 15 MB |
| Three months: 78 million rows, 2.4 GB  | 1.5 s, 29 MB | 1.2 s, 24 MB |

The other forms take up to about 1.3 times as long for each byte, or twice with little but times.
`--remove` reads the log once more. With deleting it, that adds about 0.3 s for three months, if the
system still has the log in memory.

`pack`, `unpack` and `show` work on a few blocks at a time. A block is up to 1 MiB of the log. They
hold more in these cases:
- Input from a pipe is held whole, and so is standard input that's partly read or opened with `<>`.
- A packed file that goes to standard output or a pipe is held until all of it has been checked.
- A cell that's kept as text takes some 70 bytes more while its block is held. So with a column of
  text, `pack` takes about 65 MB for a week, and 75 MB for three months.

A packed file starts with the predictors that it uses, so `pack` reads ahead until it has seen them
all. It holds at most two of those blocks for each core, and goes over the rest twice. So a log that
first uses a predictor late, or never uses one that was fitted, can take up to twice as long.

## How sure it is

The claims about whole files are on `Packer.write`, `Unpacker.open` and `Unpacker.write`, in the
words of src/meaning.stet. src/row_prices.stet defines the coder's prices. The longer proofs are in
src/proofs/.

**Checked on every run**
- `pack` reads back the file's start, and unpacks each block by the code that `unpack` uses. It stops
  unless that gives the same predictors, the same switches and the block's text, byte for byte. So a
  bug in parsing, coding or printing can make `pack` crash, but can't give a wrong file.
- If `pack` goes over a block twice, it stops unless the block uses each predictor that was first found
  there, and none that was left out.
- `unpack` and `show` check the file's CRC-32 before they write anything.

**Proved, given `pack`'s checks**
- If `pack` succeeds, its file has the whole log, in order, and the right CRC-32.
- With the predictors in the file, no other switches would cost less, at the coder's prices. A block
  always starts a new stretch. The proof takes the parsed readings and each error's price as given.
- Every predictor in the file is used by some stretch in it.

**Proved**
- `unpack` accepts just the files that have the right signature, CRC-32 and structure, and writes
  nothing before that. If it succeeds, it has decoded and written every block, in order. It can still
  refuse a forged block once it has begun, and what has gone to a pipe by then stays written.
- If any one byte of a sound file is changed, `unpack` refuses it. Other damage is left to the CRC-32,
  which misses about one case in four billion, and doesn't stop a forger.
- No file can crash `unpack` or `show`, and reading its start, decoding a block and describing it
  always end. That leaves out running out of memory, a count of lines that passes 2^63, and one check
  on reads from memory, which are separately proved to be in range.
- In `show --columns`, each column's three counts have the same total, and a cell counts as a reading
  only if it was packed as one. That the total is the log's lines, that a block's first row is counted
  in the right way, and printing the counts, are only tested.
- Apart from `--remove`, files are changed only by saving the output, after it has been checked. What
  that check refuses is only tested.
- When the output is a plain file:
  - Without `--force`, the system is asked to replace nothing.
  - The permissions that a new file asks for give its group and others nothing that the input denies
    them. Finding the input's permissions is only tested.
  - The file is written and synced before it gets its name. The name is then synced only if its folder
    allows that. One that you can't list doesn't, and nor do some disks.
- Apart from saving, only `pack --remove` deletes anything, and it deletes only LOG.
- It deletes LOG only after a file has been saved, and the system has said that its name is synced.
  That this file is PACKED, and holds the log, is only tested.
- It deletes LOG only if the system has said that nothing has it open for writing.
- It keeps LOG if its last look finds another file, size or time than it had noted. Noting those before
  the log is read, and comparing the log's contents, are only tested.
- A formula has at most six terms, whose weights are integers.

**Where the proofs stop**
- They compare `pack` with `unpack` of the same release. That a later release decodes a file in the
  same way isn't proved, and the CRC-32 wouldn't show a difference, since it's of the packed bytes.
- They suppose that the input doesn't change, and they end where bytes are passed to the output.
  Opening, reading and writing files, telling a plain file from a pipe, and noticing that an input has
  changed, are only tested.
- The system can't look at a file and delete it in one step, so `--remove` misses a program that opens
  or replaces the log just then.
- They don't say that `pack` succeeds, or that `unpack` gets to the end of a file that it has accepted.

**Only tested**
- That packing always passes its own checks, on drives, wild numbers and arbitrary bytes, and that its
  files unpack.
- That the fast parsing, printing, coding and sums for fitting match plain versions.
- That a share's price is its logarithm, and that the prices match the bits that are really written.
- What `show` prints, and that it needs little memory. It opens a file as `unpack` does, but doesn't
  decode the errors, so it may describe a forged file that `unpack` would refuse.
- That the right separator, spellings and clocks are found, that times stay readings, and that one
  which never was doesn't. test/forms.py checks each form's size, and slow/speed.py its time.
- That markers and strays, wherever they stand, leave the real times and the good values as readings.
- That two files in each earlier format unpack, and that some plain logs are at most 1% or 100 bytes
  larger than they were in the first.
- That `pack` needs little memory, and numbers the predictors in the same way, wherever one is first
  used.
- That the output is never the input, and that nothing is replaced without `--force`, even by two runs
  at once.
- That a new file and its hidden file get just the permissions above, however the input and the output
  are named, and that a replaced file keeps its own.
- That a named log which grows during `pack` is packed as it was, and that one which is rewritten never
  gives parts of both, whether it's long or short, named or redirected. A rewrite that leaves both its
  size and its time as they were can be missed.
- That a kill, a power cut or a failing disk leaves the old output or the whole new one, and that
  Ctrl-C leaves no hidden file.
- That `--remove` does delete a log, refuses one that isn't a plain file, and gives the same packed
  file with the same permissions. That a kill, a power cut or a failing disk leaves the log or its
  whole packed file. A read-only folder is only tried on a simulated disk.
- That fitting finds good predictors. It's a search, and may miss the best ones.
