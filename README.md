# truckpack

Packs a truck's engine log without losing a byte. Road speed, engine speed, pedal position and fuel
flow move together differently in each gear, while idling and when coasting. truckpack fits up to 16
integer linear predictors to a log, finds the cheapest switches among them by the Viterbi algorithm,
and refits a few times. It writes the predictors, the switches and the coded errors. Unpacking
predicts each reading with six integer multiplications.

## Running it

Build it with `stet release -o out/truckpack`. Then:

    out/truckpack simulate 36000 > drive.csv    # a made-up hour, if you have no log at hand
    out/truckpack pack drive.csv drive.trk      # packed 981,658 bytes into 53,957
    out/truckpack unpack drive.trk back.csv
    cmp drive.csv back.csv
    out/truckpack show drive.trk                # the predictors
    out/truckpack show drive.trk --switches     # the line at which each stretch starts

`show` leaves out each formula's constant. `d(x)` is how much x changes in a row, and `[-1]` is the
row before. Here it has found the gear that turns the engine at about 46 rpm for each km/h:

    d(engine_rpm) ~ 45.313 d(speed_kmh) + 45.361 speed_kmh[-1] - 0.986 engine_rpm[-1]

Any file can be `-`, for standard input or output. An existing file is replaced only with `--force`.
The exit code is 1 if the input isn't a sound packed log, and 2 for a bad argument or a file that
can't be read or written.

## Logs

A log is CSV, with up to 32 columns of decimal numbers. An empty cell, or one such as `NaN`, is a
dropout.

    time_s,speed_kmh,engine_rpm,pedal_pct,fuel_lph
    39.9,17.35,1596,13.6,11.75
    40.0,17.38,,14.0,12.05

Each column's decimal places and step, such as 0.125 rpm, are found for you. Nothing is refused:
whatever isn't a reading is kept as text, which is exact but hardly shrinks, and may grow. So a time
packs far better as a number than as a date, and other separators than commas don't pack.

A simulated hour takes 12 bits a row, a third of what `xz -9` needs. No real truck's log has been
tried. On four cores, 5 GB of simulated driving packed in 22 s and unpacked in 12 s. Packing holds the
whole log in memory, and some 70 bytes more for each cell that's kept as text.

The file's format is at the top of src/file_format.stet.

## How sure it is

**Proved**
- Given what each row costs under each predictor, no sequence of switches costs less than the one
  that's chosen for a block. A block is up to 1 MiB of the log, and always starts a new stretch.
- Every predictor in the archive that's written is used by some stretch.
- No bytes can crash the reading of a file's layout, predictors, dropouts and switches.

**Checked on every run**
- `pack` unpacks what it has made, and writes it only if that gives the log, byte for byte.
- `unpack` and `show` check the file's CRC-32 before they write anything.

**Only tested**
- That packing always passes its own check, on drives, wild numbers and arbitrary bytes.
- That the rows' prices match a plain version and the bits that are really written, and that the
  switches read back from a finished file are the cheapest for the predictors in it.
- That decoding the errors and printing the log don't crash on a forged file.
- That a kill, a power cut or a failing disk leaves the old output or the whole new one.
- That fitting finds good predictors. It's a search, and may miss the best ones.
