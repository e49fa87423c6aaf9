# truckpack

Packs a truck's engine log without losing a byte. Road speed, engine speed, pedal position and fuel
flow move together differently in each gear, while idling and when coasting. truckpack fits up to 16
integer linear predictors to a log, finds the cheapest switches among them by the Viterbi algorithm,
and refits a few times. It writes the predictors, the switches and the coded errors. Unpacking
predicts each reading with at most six integer multiplications.

## Running it

Build it with `stet release -o out/truckpack`. Then:

    out/truckpack simulate 36000 > drive.csv    # a made-up hour, if you have no log at hand
    out/truckpack pack drive.csv drive.trk      # packed 981,658 bytes into 53,957
    out/truckpack unpack drive.trk back.csv
    cmp drive.csv back.csv
    out/truckpack show drive.trk                # the predictors
    out/truckpack show drive.trk --switches     # the line at which each stretch starts

`show` leaves out each formula's constant. `d(x)` is how much x changes in a row, and `[-1]` is the
row before. Here it has found the gear that turns the engine at about 46 rpm for each km/h:

    d(engine_rpm) ~ 45.313 d(speed_kmh) + 45.361 speed_kmh[-1] - 0.986 engine_rpm[-1]

Any file can be `-`, for standard input or output. An existing file is replaced only with `--force`.
The exit code is 1 if the input isn't a sound packed log, and 2 for a bad argument or a file that
can't be read or written.

A file is written under a hidden name, such as `.back.csv.9b51cd7cd76778c4.saving~`, and renamed when
it's whole. A failure, Ctrl-C, SIGTERM or SIGHUP removes the hidden file. `kill -9`, a second Ctrl-C
or a power cut can leave it, and then the next run that writes the same output removes it.

## Logs

A log is CSV, with up to 32 columns of decimal numbers. An empty cell, or one such as `NaN`, is a
dropout.

    time_s,speed_kmh,engine_rpm,pedal_pct,fuel_lph
    39.9,17.35,1596,13.6,11.75
    40.0,17.38,,14.0,12.05

Each column's decimal places and step, such as 0.125 rpm, are found for you. Nothing is refused:
whatever isn't a reading is kept as text, which is exact but hardly shrinks, and may grow. So a time
packs far better as a number than as a date, and other separators than commas don't pack.

A simulated hour takes 12 bits a row, a third of what `xz -9` needs. No real truck's log has been
tried. The file's format is at the top of src/file_format.stet.

## Time and memory

These are for simulated driving, on four cores with AVX-512. With only AVX2, packing takes about half
as long again. Unpacking a long log is soon held back by the disk.

| Log                                    | Pack         | Unpack       |
|----------------------------------------|--------------|--------------|
| A day: 864,000 rows, 25 MB             | 50 ms, 21 MB | 20 ms, 15 MB |
| Three months: 78 million rows, 2.4 GB  | 1.5 s, 25 MB | 1.2 s, 24 MB |

`pack` and `unpack` work on a few blocks at a time. A block is up to 1 MiB of the log. They hold more
in these cases:
- Input from a pipe is held whole.
- A packed file that goes to standard output or a pipe is held until all of it has been checked.
- `pack` holds the first blocks, packed, until they've used every predictor. That's all of them if
  one is never used.
- A cell that's kept as text takes some 70 bytes more while its block is held.

`show` reads the whole packed file.

## How sure it is

**Proved**
- No stretches cost less, at the coder's prices, than the ones that are chosen for a block. That's
  proved of the vector code that prices the rows and runs the Viterbi algorithm on 16 lanes, and of
  the plain fallback. A block always starts a new stretch.
- Every predictor that's kept is used by some stretch of the first blocks. That those blocks and
  predictors are the ones that get written is only tested.
- No bytes can crash the decoding of a file's layout, predictors, dropouts and switches. Feeding it
  the file a piece at a time, as `unpack` does, is only tested.

**Checked on every run**
- `pack` unpacks each block from its packed bytes, by the predictors read back from the file's start,
  and writes it only if that gives its piece of the log, byte for byte.
- `unpack` and `show` check the file's CRC-32 before they write anything.

**Only tested**
- That the switches read back from a finished file are the cheapest for the predictors in it.
- That a file has all of the log's blocks in order, and ends with the right CRC-32.
- That packing always passes its own check, on drives, wild numbers and arbitrary bytes.
- That the fast parsing, printing, pricing, coding and sums for fitting match plain versions, and that
  the rows' prices match the bits that are really written.
- That some logs pack to the same bytes as in the first release.
- That decoding the errors and printing the log don't crash on a forged file.
- That a kill, a power cut or a failing disk leaves the old output or the whole new one, and that a
  signal leaves no hidden file.
- That fitting finds good predictors. It's a search, and may miss the best ones.
