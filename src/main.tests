// These tests run the real main on a simulated machine.
import file_details
import random
import server/scenarios {
  CommandResult, check_all_or_nothing, check_concurrent, main_host, read_file, read_file_bytes,
  run_command, start_command, wait, write_file,
}
import sim
import system { FakeDisk }
import tasks
import ./logs
import ./plain

const log = "speed,rpm\n7.5,600\n,601\n7.7,NaN\n7.9,640\n"

// The machine starts with the log in a.csv, and an older one in old.csv.
fn with_tool(scene: fn()) {
  scenarios.run(main, autostart: false, files: [("a.csv", log), ("old.csv", "1,2\n")], scene)
}

type Pause { operation: Int, was_reached: Bool = false }

// Runs `work`, and `meddle` just before this one of its file operations. The second result is none
// if there were fewer.
fn Pause.during<A, B>(
  edit self,
  work: concurrent fn() -> A,
  meddle: concurrent fn() -> B,
) -> (A, B?) {
  results = sim.pause_at_file_operation(@operation, 1m, work, _ => meddle())
  @was_reached = results.1 is not none
  results
}

// Plays the scene on a new machine for each file operation in turn, and last with no pause at all.
fn at_each_file_operation(scene: fn(edit Pause)) {
  var pause = Pause { operation: 1 }
  loop {
    with_tool(() => scene(edit pause))
    if not pause.was_reached { break }
    pause = Pause { operation: pause.operation + 1 }
  }

  expect pause.operation > 1
}

fn refused(exit_code: Int, message: Str) -> CommandResult {
  CommandResult { exit_code, stderr: "truckpack: {message}\n" }
}

test "a log comes back through files, and through standard input and output" with scenarios {
  with_tool(() => {
    result = run_command("pack a.csv a.trk")
    file = read_file_bytes("a.trk") else panic("it was written")
    expect result == CommandResult { stderr: "packed 39 bytes into {file.size}\n" }
    expect run_command("unpack a.trk b.csv") == CommandResult {} and read_file("b.csv") == log
    expect run_command("pack - b.trk", input: log).exit_code == 0
      and read_file_bytes("b.trk") == file
    expect run_command("unpack - -", input: file) == CommandResult { stdout: log }
  })
}

const monday_morning = """
  time,speed_kmh,engine_rpm,pedal_pct,fuel_lph
  2026-03-08T23:59:59.400Z,0.00,0,0.0,0.00
  2026-03-08T23:59:59.500Z,0.00,0,0.0,0.00
  2026-03-08T23:59:59.600Z,0.00,0,0.0,0.00
  2026-03-08T23:59:59.700Z,0.00,0,0.0,0.00
  2026-03-08T23:59:59.800Z,0.00,0,0.0,0.00
  2026-03-08T23:59:59.900Z,0.00,0,0.0,0.00
  2026-03-09T00:00:00.000Z,0.00,601,0.0,2.00
  2026-03-09T00:00:00.100Z,0.35,,12.4,5.15
  2026-03-09T00:00:00.200Z,0.81,742,18.0,NaN

  """

test "a log with dates that starts parked comes back, and --force may make or replace a file"
    with scenarios {
  with_tool(() => {
    write_file("day.csv", monday_morning)
    packing = run_command("pack day.csv day.trk")
    expect packing.exit_code == 0 and packing.stdout == "" and packing.stderr.starts_with("packed")
    expect run_command("unpack day.trk -") == CommandResult { stdout: monday_morning }
    expect run_command("unpack day.trk back.csv --force") == CommandResult {}
    expect run_command("pack back.csv day.trk")
      == refused(2, "the output already exists; add --force to replace it")

    piped = "t,rpm\r\n0.1,600\r\n0.2,\r\n0.3,612"
    again = run_command("pack - day.trk --force", input: piped)
    expect again.exit_code == 0 and again.stdout == "" and again.stderr.starts_with("packed")
    expect run_command("unpack day.trk -") == CommandResult { stdout: piped }
    expect run_command("pack missing.csv new.trk --force")
      == refused(2, "\"missing.csv\": no such file or folder")
  })
}

test "a damaged file is refused, and nothing is written" with scenarios {
  with_tool(() => {
    write_file("cut.trk", logs.packed(log)[..30])
    expect run_command("unpack cut.trk {each("b.csv", "-", "old.csv -f")}")
      == refused(1, "can't read the input: it's damaged or cut short")
    expect run_command("unpack a.csv b.csv")
      == refused(1, "can't read the input: it isn't a packed log")
    expect read_file("b.csv") is none and read_file("old.csv") == "1,2\n"
  })
}

test "a file is replaced only by --force, and never by its own output" with scenarios {
  with_tool(() => {
    command = each("pack", "unpack")
    write_file("a.trk", logs.packed(log))
    expect run_command("{command} a.trk old.csv")
      == refused(2, "the output already exists; add --force to replace it")
    expect run_command("{command} a.csv ./a.csv --force")
      == refused(2, "the output is the same file as the input")
    expect read_file("a.csv") == log and read_file("old.csv") == "1,2\n"
    expect run_command("unpack a.trk old.csv --force").exit_code == 0
      and read_file("old.csv") == log
  })
}

test "a file that appears while pack waits for its input isn't replaced" with scenarios {
  with_tool(() => {
    slow = start_command("pack - a.trk")
    slow.type_text("1,2\n")
    wait(1s)
    expect run_command("pack a.csv a.trk").exit_code == 0
    slow.close_input()
    expect slow.wait_for_exit(1m) == 2
    expect slow.stderr() == "truckpack: the output already exists; add --force to replace it\n"
    expect read_file_bytes("a.trk") == logs.packed(log)
  })
}

test "without --force, nothing is replaced, whenever it appears" with scenarios {
  command = each("pack a.csv new", "unpack a.trk new")
  at_each_file_operation((edit pause) => {
    write_file("a.trk", logs.packed(log))
    (result, was_free) = pause.during(
      () => run_command(command),
      () => {
        is_free = read_file_bytes("new") is none
        if is_free { write_file("new", "someone else's") }
        is_free
      },
    )

    if was_free == true {
      expect result == refused(2, "the output already exists; add --force to replace it")
      expect read_file("new") == "someone else's"
    } else {
      expect result.exit_code == 0
    }
  })
}

fn mode_of(path: Path) -> Int? { file_details.metadata(path, follow: true)?.mode }

test "a private log gives a private packed file, and that gives a private log" with scenarios {
  with_tool(() => {
    file_details.chmod("a.csv", 0o600)
    expect run_command("pack a.csv a.trk").exit_code == 0 and mode_of("a.trk") == 0o600
    expect run_command("unpack a.trk b.csv").exit_code == 0 and mode_of("b.csv") == 0o600
  })
}

test "what's made from a private file is private at every moment, even under its hidden name"
    with scenarios {
  command = "{each("pack a.csv", "unpack a.trk")} {each("out/new", "out/new -f", "link -f")}"
  at_each_file_operation((edit pause) => {
    write_file("a.trk", logs.packed(log))
    for name in ["a.csv", "a.trk"] { file_details.chmod("./{name}", 0o600) }
    io.make_folders("out")
    file_details.make_symlink("out/new", "link")
    (result, were_private) = pause.during(
      () => run_command(command),
      () => io.list_names("out").all(name => mode_of("out/{name}") == 0o600),
    )

    expect were_private != false and result.exit_code == 0 and mode_of("out/new") == 0o600
  })
}

test "a private log stays private if what had the output's name is removed during the run"
    with scenarios {
  was_there = each("file", "folder")
  at_each_file_operation((edit pause) => {
    file_details.chmod("a.csv", 0o600)
    if was_there == "file" { io.save_private("new", "") } else { io.make_folders("new") }
    _ = pause.during(() => run_command("pack a.csv new -f"), () => io.remove("new"))
    if read_file_bytes("new") is not none { expect mode_of("new") == 0o600 }
  })
}

test "of two runs that write one new file, only one succeeds" with scenarios {
  with_tool(() => {
    write_file("a.trk", logs.packed(log))
    check_concurrent(each("pack a.csv new", "unpack a.trk new"), "pack old.csv new", busy: ["busy"])
  })
}

test "whatever fails, the output is the old file or the whole new one" with scenarios {
  with_tool(() => {
    write_file("a.trk", logs.packed(log))
    check_all_or_nothing("{each("pack a.csv", "unpack a.trk")} {each("old.csv -f", "new")}")
  })
}

test "a missing file or argument" with scenarios {
  with_tool(() => {
    expect run_command("pack x x.trk") == refused(2, "\"x\": no such file or folder")
    expect run_command(each("", "pack a.csv", "simulate many")).exit_code == 2
  })
}

test "an output in a missing folder, or that names one, isn't made" with scenarios {
  with_tool(() => {
    expect run_command("pack a.csv {each("new/", "new/.", "new/a.trk")}").exit_code == 2
    expect read_file_bytes("new") is none
  })
}

test "simulate prints the same drive for the same seed" with scenarios {
  with_tool(() => {
    expect run_command("simulate 300 --seed 5")
      == CommandResult { stdout: logs.drive(300, 5).utf8_lossy() }
    expect run_command("simulate 0")
      == CommandResult { stdout: "time_s,speed_kmh,engine_rpm,pedal_pct,fuel_lph\n" }
  })
}

test "show describes a packed log, even an empty one" with scenarios {
  with_tool(() => {
    expect run_command("show -", input: logs.packed(""))
      == CommandResult { stdout: "0 rows, 0 predictors, 0 stretches\n" }
    expect run_command("show - --switches", input: logs.packed(log))
      == CommandResult { stdout: "line,predictor\n1,1\n" }
    expect run_command("show a.csv") == refused(1, "can't read the input: it isn't a packed log")
  })
}

// The engine turns 30 times as fast as the speed changes, and from line 303 on, 11 times.
const gears: [u8] = embed "../test/samples/gears.csv"

test "show finds a log's two gears, and the line where it shifts" with scenarios {
  with_tool(() => {
    write_file("gears.csv", gears)
    expect run_command("pack gears.csv gears.trk")
      == CommandResult { stderr: "{sizes_of(gears)}\n" }
    expect run_command("show gears.trk --switches")
      == CommandResult { stdout: "line,predictor\n2,1\n303,2\n" }
    predictors = """
      601 rows, 2 predictors, 2 stretches

      predictor 1: 301 rows in 1 stretch
        d(speed) ~ constant
        d(rpm) ~ 30.000 d(speed)

      predictor 2: 300 rows in 1 stretch
        d(speed) ~ constant
        d(rpm) ~ 11.000 d(speed)

      """

    expect run_command("show gears.trk") == CommandResult { stdout: predictors }
    expect run_command("unpack gears.csv back.csv")
      == refused(1, "can't read the input: it isn't a packed log")
    expect run_command("pack gears.csv ./gears.csv --force --remove")
      == refused(2, "the output is the same file as the input")
    expect read_file("back.csv") is none and read_file_bytes("gears.csv") == gears
  })
}

const columns_header = "name,kind,readings,empty,text\n"

test "show --columns counts each column's cells, once the file has been accepted" with scenarios {
  with_tool(() => {
    expect run_command("show - --columns", input: logs.packed(log))
      == CommandResult { stdout: columns_header + "speed,number,3,1,1\nrpm,number,3,0,2\n" }
    expect run_command("show - --columns", input: logs.packed(""))
      == CommandResult { stdout: columns_header + "column1,text,0,0,0\n" }
    expect run_command("show - --columns", input: logs.packed(log)[..30])
      == refused(1, "can't read the input: it's damaged or cut short")

    both = run_command("show - --columns --switches", input: logs.packed(log))
    expect both.exit_code == 2 and both.stdout == ""
  })
}

test "show takes the columns' names from the first block alone" with scenarios {
  with_tool(() => {
    text = "a,b,c\n1,1,1\nx,y,z\n2,2,2\n"
    packed = plain.archive_of(text, logs.wild_layout(), [logs.rising_by(0)], 12)
    file = plain.file_of(packed)
    expect packed.blocks.size == 2
    expect run_command("show -", input: file).stdout.contains("d(a) ~ constant")
    expect run_command("show - --columns", input: file).stdout
      == columns_header + "a,number,2,0,2\nb,number,2,0,2\nc,number,2,0,2\n"
  })
}

// Packs a log, and expects it back, and these lines from --columns.
fn expect_columns(text: Str, lines: [Str]) {
  with_tool(() => {
    write_file("new.csv", text)
    packing = run_command("pack new.csv new.trk")
    expect packing.exit_code == 0 and packing.stdout == "" and packing.stderr.starts_with("packed")
    expect run_command("unpack new.trk -") == CommandResult { stdout: text }
    expect run_command("show new.trk --columns")
      == CommandResult { stdout: columns_header + lines.join("\n") + "\n" }
  })
}

test "a spreadsheet's log, with summer time, a night's gap and a day that never was"
    with scenarios {
  spring = [
    "time;speed, km/h;rpm;pedal",
    "2026-03-29 01:59:59,800+01:00;17,35;1596;13,6",
    "2026-03-29 01:59:59,900+01:00;17,38;;14,0",
    "2026-03-29 03:00:00,000+02:00;17,42;1603;NaN",
    "2026-03-29 03:00:00,100+02:00;17,47;1607;14,8",
    "# engine off",
    "2026-03-30 06:00:00,000+02:00;0,00;601;0,0",
    "2026-02-30 06:00:00,100+02:00;0,00;600;0,0",
    "",
  ].join("\r\n")

  expect_columns(spring, [
    "time,time,5,0,3",
    `"speed, km/h",number,6,0,2`,
    "rpm,number,5,1,2",
    "pedal,number,5,0,3",
  ])
}

test "a log with tabs, quotes and nanoseconds" with scenarios {
  fine = [
    "\"ns\"\t\"rpm\"\t\"gear\"",
    "\"1772431200000000417\"\t\"600.125\"\t\"N\"",
    "\"1772431200099871203\"\t\"601.250\"\t\"N\"",
    "\"1772431200200340559\"\t\"\"\t\"D\"",
    "\"1772431200299999981\"\t\"612.875\"\t\"\"",
    "\"1772517600000120007\"\t\"598.000\"\t\"N\"",
    "\"1772517600100450331\"\t\"599.375\"\t\"N\"",
    "",
  ].join("\n")

  expect_columns(fine, ["ns,number,6,0,1", "rpm,number,5,1,1", "gear,text,0,1,6"])
}

test "a log with spaces, dropped zeros, a leap day, second 60 and a clock that's set back"
    with scenarios {
  leap = [
    "2028-02-28T23:59:59.75Z, 88.5, -3",
    "2028-02-29T00:00:00Z, 88.4, -2",
    "2028-02-29T00:00:00.25Z, , -2",
    "2028-02-29T00:00:00.5Z, 88.1, 0",
    "2028-02-29T00:00:60Z, 88.0, 1",
    "1970-01-01T00:00:00.25Z, 87.9, 1",
    "1970-01-01T00:00:00.5Z, 87.9, 2",
  ].join("\n")

  expect_columns(leap, ["column1,time,5,0,2", "column2,number,5,1,1", "column3,number,6,0,1"])
}

test "a log with a byte-order mark, oddly spelled numbers and a short line" with scenarios {
  odd = [
    "\u{feff}" + `"t","temp","odo"`,
    "0.1,-1.5,100",
    "0.2,-0.0,007",
    "0.3,0.5,101",
    "0.4,,1e3",
    "0.5,1.0,102",
    "0.6,1.5,+103",
    "0.7,2.0",
    "",
  ].join("\n")

  expect_columns(odd, ["t,number,6,0,2", "temp,number,4,1,3", "odo,number,3,0,5"])
}

test "a log whose first time is 0" with scenarios {
  rows = List.filled_by(60, n => {
    "{if n % 5 == 0 { 0 } else { 1_772_431_200_000 + 100 * n }},{600 + n % 7}\n"
  })

  expect_columns("time_ms,rpm\n" + rows.join(""), ["time_ms,number,48,0,13", "rpm,number,60,0,1"])
}

fn tenths(count: Int) -> Text { "{count / 10},{count % 10}" }

test "a log whose first times are 1 January 2000" with scenarios {
  rows = List.filled_by(72, n => {
    time = if n < 3 or n % 6 == 0 { 9_466_848_000 } else { 17_724_312_000 + n }
    "{tenths(time)};{17 + n / 10},{3 * n % 10}\r\n"
  })

  expect_columns(rows.join(""), ["column1,number,58,0,14", "column2,number,72,0,0"])
}

test "a marker that's spelled unlike its times is no name, but a number in a header may be"
    with scenarios {
  rows = List.filled_by(30, n => if n % 5 < 3 { "0\n" } else { "{1_772_431_200 + n}.100\n" })
  (header, line) = each(("", "column1,number,12,0,18"), ("190\n", "190,number,12,0,19"))
  expect_columns(header + rows.join(""), [line])
}

test "an hour whose time is 0 every five minutes takes at most 1,000 bytes" with scenarios {
  rows = List.filled_by(36_000, n => {
    "{if n % 3000 == 0 { 0 } else { 1_772_431_200_000 + 100 * n }},600\n"
  })

  text = "time_ms,rpm\n" + rows.join("")
  expect_columns(text, ["time_ms,number,35988,0,13", "rpm,number,36000,0,1"])
  expect logs.packed(text).size <= 1000
}

// A truck drives east, and its longitude is "not available" in one row.
fn eastward(rows: Size, start: Int, stray_row: Int) -> Text {
  lines = List.filled_by(rows, n => {
    longitude = if n == stray_row { 2_194_967_295 } else { start + 199 * n }
    "{n / 10}.{n % 10},{(F64(longitude) / 1e7).to_fixed(7)}\n"
  })

  "time_s,lon\n" + lines.join("")
}

test "one stray longitude leaves the rest as readings, in at most 227 bytes an hour"
    with scenarios {
  text = eastward(36_000, -3_000_000, 100)
  expect_columns(text, ["time_s,number,36000,0,1", "lon,number,35999,0,2"])
  expect logs.packed(text).size <= 227
}

test "a log with a stray longitude is removed, and comes back" with scenarios {
  with_tool(() => {
    text = eastward(40, -3000, 4)
    write_file("east.csv", text)
    expect run_command("pack east.csv east.trk --remove") == removed(text)
    expect run_command("unpack east.trk -") == CommandResult { stdout: text }
  })
}

// It hardly shrinks, so both it and its packed file are long enough to be read a piece at a time.
fn long_log() -> Text { log + "#".repeat(long_file_size) + "\n" }

test "a long file comes back, and a failure leaves the old output or the whole new one"
    with scenarios {
  with_tool(() => {
    write_file("long.csv", long_log())
    expect run_command("pack long.csv long.trk").exit_code == 0
      and read_file_bytes("long.trk") == logs.packed(long_log())
    expect run_command("unpack long.trk -") == CommandResult { stdout: long_log() }
    check_all_or_nothing(each("pack long.csv old.csv -f", "unpack long.trk old.csv -f"))
  })
}

test "a packed file that changes after it's opened isn't read"
    with Fs, Disk, FileInfo, FileControl = FakeDisk.new() {
  Fs.files["a.trk"] = copy "abcdef".bytes
  file = io.open("a.trk")
  stat = file.stat()
  source = Source { contents: :file(file, stat, 6), metadata: none }
  expect source.read_unchanged(Span { start: 1, end: 3 }) == "bc".bytes
  io.open_to_write("a.trk").add("g")
  expect source.read(Span { start: 1, end: 3 }) == "bc".bytes and source.size() == 6
  expect source.read_unchanged(Span { start: 1, end: 3 }) fails io.Error { reason: :changed, .. }
  io.open_to_write("a.trk").resize(2)
  expect source.read(Span { start: 1, end: 3 }) fails io.Error { reason: :changed, .. }
}

// It has more blocks than are packed ahead of writing, one for each core. They are quick to pack
// because each has few rows.
fn log_of_blocks(reading: Int) -> Text { "{reading},600\n{"#".repeat(30_000)}\n".repeat(180) }

test "whenever a log changes, pack saves it as it was at one moment, or else nothing"
    with scenarios {
  set_time_limit(120s)
  before = log_of_blocks(1)
  after = each(before + "2,600\n", log_of_blocks(2), log_of_blocks(2) + "2,600\n", "2,600\n")
  at_each_file_operation((edit pause) => {
    write_file("long.csv", before)
    (result, _) =
      pause.during(() => run_command("pack long.csv long.trk"), () => write_file("long.csv", after))
    if read_file_bytes("long.trk") is some(file) {
      saved = plain.log_of(file_format.decode(file))
      expect result.exit_code == 0
      expect saved == before.bytes
        or saved == after.bytes
        or saved == after.bytes.first_items(before.size)
    } else {
      expect result.exit_code == 2 and not after.starts_with(before)
    }
  })
}

// The simulated standard input is always read in order, as a file is once its header has been read.
// This says which file it is, as Linux would.
fn redirect_input_from(path: Path) {
  io.make_folders("/dev")
  file_details.make_symlink(path, "/dev/stdin")
}

test "a log that's overwritten while its rest is read from standard input isn't packed"
    with scenarios {
  with_tool(() => {
    redirect_input_from("/here/a.csv")
    packing = start_command("pack - a.trk")
    packing.type_text("7.5,600\n,601\n")
    wait(1s)
    io.open_to_write("a.csv").write_at(0, log.replace("6", "8"))
    packing.type_text("7.7,NaN\n7.9,840\n")
    packing.close_input()
    expect packing.wait_for_exit(1m) == 2 and read_file_bytes("a.trk") is none
    expect packing.stderr() == "truckpack: \"/dev/stdin\": it has changed since it was read\n"
  })
}

test "whenever a short log changes, pack saves it as it was at one moment" with scenarios {
  before = "1,600\n{"#".repeat(10_000)}\n".repeat(12)
  other = before.replace("600", "700")
  after = each(before + "2,600\n", copy other, other + "2,600\n", other[..70_000], "")
  at_each_file_operation((edit pause) => {
    write_file("b.csv", before)
    (result, _) =
      pause.during(() => run_command("pack b.csv b.trk"), () => write_file("b.csv", after))
    expect result.exit_code == 0
    saved = plain.log_of(file_format.decode(io.read("b.trk")))
    is_one_version = saved == before.bytes or saved == after.bytes
    expect is_one_version
  })
}

test "a file on standard input is read in order unless it changes, even by growing" with scenarios {
  with_tool(() => {
    redirect_input_from("/here/a.csv")
    packing = start_command("pack - a.trk")
    packing.type_text(log)
    wait(1s)
    grows = each(false, true)
    if grows { io.open_to_write("a.csv").add("8.0,650\n") }
    packing.close_input()
    expect packing.wait_for_exit(1m) == (if grows { 2 } else { 0 })
    expect read_file_bytes("a.trk") == (if grows { none } else { some(logs.packed(log)) })
  })
}

fn main_in_little_memory() -> u8 {
  tasks.isolated(limits: tasks.Limits { memory: 2 << 20 }, main) catch _ { 102 }
}

// A file whose blocks all have this text.
fn repeated(text: Str, count: Size) -> List<u8> {
  var packed = file_format.decode(logs.packed(text))
  packed.blocks = List.filled(count, packed.blocks[0])
  plain.file_of(packed)
}

test "show doesn't hold all of a log's dates" with scenarios {
  scenarios.run(main_in_little_memory, autostart: false, () => {
    write_file("a.trk", repeated(List.filled_by(1000, n => "2027-01-09T{n},600\n").join(""), 200))
    result = run_command("show a.trk")
    expect result.exit_code == 0 and result.stdout.starts_with("200,000 rows")
  })
}

test "show needs little memory for a long file, whatever fills its blocks" with scenarios {
  scenarios.run(main_in_little_memory, autostart: false, () => {
    var rng = random.new(1)
    text = match each("readings", "dropouts", "anchors", "asides") {
      "readings" => logs.without_dropouts(logs.wild(edit rng, 1000)).utf8_lossy()
      "dropouts" => "1,\n,2\n".repeat(500)
      "anchors" => "1970-01-01T00:00:00Z\n1970-01-01T00:00:00+01:00\n".repeat(500)
      else => "1,2\n# a remark\n".repeat(500)
    }

    write_file("a.trk", repeated(text, 400))
    expect run_command("show a.trk {each("", "--switches", "--columns")}").exit_code == 0
  })
}

// What `pack` says of this log, before anything about removing it.
fn sizes_of(text: [u8]) -> Text {
  "packed {text.size.with_commas()} bytes into {logs.packed(text).size.with_commas()}"
}

fn removed(text: [u8]) -> CommandResult {
  CommandResult { stderr: "{sizes_of(text)}, and removed the log\n" }
}

fn kept(text: [u8], reason: Str) -> CommandResult {
  CommandResult {
    exit_code: 2,
    stderr: "{sizes_of(text)}\ntruckpack: the log wasn't removed: {reason}\n",
  }
}

test "--remove deletes a log once it's packed, and only pack has it" with scenarios {
  monday = [
    "time;speed_kmh;rpm",
    "2026-03-02 06:00:00,0;17,35;1596",
    "2026-03-02 06:00:00,1;17,38;",
    "2026-03-02 06:00:00,2;17,42;1603",
    "",
  ].join("\r\n")
  tuesday = "t,rpm\n0.1,600\n0.2,612\n"

  with_tool(() => {
    write_file("logs/monday.csv", monday)
    write_file("logs/tuesday.csv", tuesday)
    expect run_command("pack logs/monday.csv monday.trk --remove") == removed(monday)
    expect run_command("pack logs/monday.csv again.trk {each("", "--remove")}")
      == refused(2, "\"logs/monday.csv\": no such file or folder")
    for command in ["unpack monday.trk back.csv", "show monday.trk"] {
      expect run_command("{command} --remove") == refused(2, "unknown option --remove (see --help)")
    }

    expect run_command("unpack monday.trk -") == CommandResult { stdout: monday }
    expect run_command("pack logs/tuesday.csv tuesday.trk")
      == CommandResult { stderr: "{sizes_of(tuesday)}\n" }
    expect run_command("pack --remove logs/tuesday.csv tuesday.trk --force") == removed(tuesday)
    expect run_command("pack - piped.trk --remove", input: "t,rpm\n0.1,600\n")
      == refused(2, "with --remove, the log has to be a plain file")
    expect run_command("unpack piped.trk -") == refused(2, "\"piped.trk\": no such file or folder")
    expect io.list_names("logs").is_empty()
  })
}

test "--remove is in pack's help, and has no short form" with scenarios {
  with_tool(() => {
    expect run_command("pack --help").stdout.contains("\n  --remove     delete the log once")
    expect not run_command("unpack --help").stdout.contains("--remove")
    expect run_command("pack a.csv a.trk -r") == refused(2, "unknown option -r (see --help)")
  })
}

test "--remove takes just the name that's given, and makes the same file as without it"
    with scenarios {
  with_tool(() => {
    text = each("", log, long_log())
    write_file("logs/b.csv", text)
    file_details.chmod("logs/b.csv", each(0o644, 0o440, 0o400))
    file_details.make_hard_link("logs/b.csv", "logs/other.csv")
    file_details.make_symlink("logs", "link")
    expect run_command("pack logs/b.csv plain.trk").exit_code == 0
    names = io.list_names(".") + ["b.trk"]
    expect run_command("pack {each("logs", "link")}/b.csv b.trk --remove") == removed(text)
    expect io.list_names(".") == names.sorted()
    expect io.list_names("logs") == ["other.csv"] and io.read("logs/other.csv") == text.bytes
    expect io.read("b.trk") == io.read("plain.trk") and mode_of("b.trk") == mode_of("plain.trk")
  })
}

test "--remove writes and deletes nothing unless the log is a plain file" with scenarios {
  with_tool(() => {
    file_details.make_symlink("a.csv", "link")
    file_details.make_symlink("nothing", "broken")
    file_details.make_pipe("pipe", 0o600)
    io.make_folders("folder")
    names = io.list_names(".")
    input = each("-", "link", "link/", "broken", "pipe", "folder", "/dev/null")
    expect run_command("pack {input} {each("new", "old.csv -f", "-")} --remove")
      == refused(2, "with --remove, the log has to be a plain file")
    expect io.list_names(".") == names
    expect read_file("a.csv") == log and read_file("old.csv") == "1,2\n"
  })
}

test "--remove keeps a log whose output is refused" with scenarios {
  with_tool(() => {
    file_details.make_hard_link("a.csv", "hard")
    file_details.make_symlink("a.csv", "soft")
    output = each("old.csv", "a.csv -f", "hard -f", "soft -f", "missing/a.trk")
    expect run_command("pack a.csv {output} --remove").exit_code == 2
    expect io.read_text("a.csv") == log and read_file("old.csv") == "1,2\n"
  })
}

test "--remove keeps a log that was packed to a stream or a device" with scenarios {
  with_tool(() => {
    refusal = kept(log, "the output wasn't saved as a plain file")
    expect run_command("pack a.csv /dev/null --remove") == refusal
    printing = start_command("pack a.csv - --remove")
    expect printing.wait_for_exit(1m) == 2 and printing.stderr() == refusal.stderr
    expect printing.stdout_bytes() == logs.packed(log) and read_file("a.csv") == log
  })
}

test "a log in a read-only folder stays, and so does its packed file" with scenarios {
  with_tool(() => {
    write_file("logs/b.csv", log)
    file_details.chmod("logs", 0o555)
    expect run_command("pack logs/b.csv b.trk --remove")
      == kept(log, "\"logs/b.csv\": access is denied")
    expect read_file("logs/b.csv") == log and read_file_bytes("b.trk") == logs.packed(log)
  })
}

test "--remove keeps a log that a logger still has open" with scenarios {
  with_tool(() => {
    logger = io.open_to_write("a.csv")
    expect run_command("pack a.csv a.trk --remove") == kept(log, "it's still open for writing")
    expect read_file("a.csv") == log and read_file_bytes("a.trk") == logs.packed(log)
    logger.close()

    reader = io.open("a.csv")
    expect run_command("pack a.csv a.trk -f --remove") == removed(log)
    reader.close()
  })
}

const cant_tell = "there's no telling whether it's still open for writing"

test "--remove keeps another user's log while its logger is writing" with scenarios {
  with_tool(() => {
    logger = io.open_to_write("a.csv")
    file_details.chown("a.csv", 1001, none)
    main_host().edit_disk(disk => disk.user = 1000)
    expect run_command("pack a.csv a.trk --remove") == kept(log, cant_tell)
    expect read_file("a.csv") == log and read_file_bytes("a.trk") == logs.packed(log)
    logger.close()
  })
}

test "whoever runs it, --remove deletes a log only if it's known to have no writer" with scenarios {
  with_tool(() => {
    (user, owner) = (each(0, 1000), each(0, 1000, 1001))
    logger = if each(false, true) { some(io.open_to_write("a.csv")) } else { none }
    file_details.chown("a.csv", owner, none)
    main_host().edit_disk(disk => disk.user = user)
    expected = if user != 0 and user != owner {
      kept(log, cant_tell)
    } else if logger is not none {
      kept(log, "it's still open for writing")
    } else {
      removed(log)
    }

    expect run_command("pack a.csv a.trk --remove") == expected
    expect io.exists("a.csv") == (expected != removed(log)) and io.read("a.trk") == logs.packed(log)
    if take logger is some(file) { file.close() }
  })
}

test "--remove keeps a log on a disk that can't say whether it has a writer" with scenarios {
  with_tool(() => {
    FileInfo.has_writer_in.answer_next(:unknown)
    expect run_command("pack a.csv a.trk --remove") == kept(log, cant_tell)
    expect read_file("a.csv") == log and read_file_bytes("a.trk") == logs.packed(log)
  })
}

// What another program may do to b.csv. The last three give its name to something else.
type Meddling = append | rewrite | rewrite_and_reset_time | rotate | replace | link

// Returns what b.csv then reads as, which is never what it did before.
fn Meddling.apply(self, text: Str) -> Text {
  other = if self == :append { text + "8.0,650\n" } else { text.replace("600", "700") }
  before = file_details.metadata("b.csv", follow: false) else panic("it's still there")
  match self {
    :append => io.open_to_write("b.csv").add(other[text.size..])
    :rewrite | :rewrite_and_reset_time => io.open_to_write("b.csv").write_at(0, other)
    :rotate => {
      io.rename("b.csv", "b.csv.1")
      io.save("b.csv", other)
    }
    :replace => io.save("b.csv", other)
    :link => {
      io.rename("b.csv", "b.csv.1")
      io.save("b.csv.2", other)
      file_details.make_symlink("b.csv.2", "b.csv")
    }
  }

  if self != :append and self != :rewrite {
    file_details.set_times("b.csv", before.modified, before.accessed)
  }

  other
}

test "whenever a log changes or loses its name, --remove deletes only what it has packed"
    with scenarios {
  text = each(log, long_log())
  meddling = each(Meddling.all)
  var removal = 0, missed = List<Int>()
  at_each_file_operation((edit pause) => {
    io.save("b.csv", text)
    (result, meddled) = pause.during(
      () => run_command("pack b.csv b.trk --remove"),
      () => if io.exists("b.csv") { some(meddling.apply(text)) } else { none },
    )

    some(some(latest)) = meddled else return
    removal = pause.operation  // It's the last one that finds the log there.
    if meddling is :rotate | :link { expect io.read_text("b.csv.1") == text }
    if io.exists("b.csv") {
      expect result.exit_code == 2 and io.read_text("b.csv") == latest
      return
    }

    expect result.exit_code == 0 and result.stderr.ends_with(", and removed the log\n")
    saved = plain.log_of(file_format.decode(io.read("b.trk")))
    if saved != latest.bytes {
      expect saved == text.bytes
      missed.push(pause.operation)
    }
  })

  // Nothing can see a write between the removal and the look before it.
  expect missed == if meddling is :rotate | :replace | :link { [] } else { [removal] }
}

test "a log with other bytes isn't removed, even if its size and times show nothing"
    with Fs, Disk, FileInfo, FileControl = FakeDisk.new() {
  plan = logs.planned(log)
  written = logs.written(plan, log)
  text = each(log, log.replace("600", "700"))
  io.save("a.csv", text)
  was = file_details.metadata_of(io.open("a.csv"))
  if text == log {
    remove_log("a.csv", "a.trk", was, plan, written.text_checksums)
  } else {
    expect remove_log("a.csv", "a.trk", was, plan, written.text_checksums) fails LogChanged {}
  }

  expect io.exists("a.csv") == (text != log)
}

test "of two runs that remove one log, only one succeeds, and its file is whole" with scenarios {
  at_each_file_operation((edit pause) => {
    (first, other) = pause.during(
      () => run_command("pack a.csv first --remove"),
      () => run_command("pack a.csv second --remove"),
    )

    second = other else run_command("pack a.csv second --remove")
    (name, winner, loser) = if first.exit_code == 0 {
      ("first", first, second)
    } else {
      ("second", second, first)
    }

    expect winner == removed(log) and read_file_bytes(name) == logs.packed(log)
    expect loser.exit_code == 2 and loser.stderr.ends_with("no such file or folder\n")
    expect read_file("a.csv") is none
  })
}

test "whatever fails, --remove leaves the log or its whole packed file" with scenarios {
  with_tool(() => {
    write_file("out/old", "1,2\n")
    (output, flags) = each(("out/new", ""), ("out/old", "-f"))
    var result = CommandResult {}
    simulate(() => {
      result = run_command("pack a.csv {output} {flags} --remove")
      if result.exit_code == 0 { expect read_file("a.csv") is none }
      if result.exit_code == 2 { expect read_file("a.csv") == log }
    })

    // Syncing the log's folder makes its removal last, whether or not the packed file would.
    io.sync(".") catch _ {}
    scenarios.power_loss()
    if read_file("a.csv") != log or result.exit_code == 0 {
      expect read_file_bytes(output) == logs.packed(log)
    }
  })
}

test "--remove keeps a log that was packed into a drop folder, which can't be synced"
    with scenarios {
  with_tool(() => {
    io.make_folders("out")
    file_details.chmod("out", 0o333)
    expect run_command("pack a.csv out/a.trk --remove")
      == kept(log, "the packed file's name couldn't be synced: access is denied")
    expect read_file("a.csv") == log and read_file_bytes("out/a.trk") == logs.packed(log)

    expect run_command("pack a.csv out/b.trk") == CommandResult { stderr: "{sizes_of(log)}\n" }
    expect run_command("unpack out/b.trk out/b.csv") == CommandResult {}
    expect read_file("out/b.csv") == log
  })
}

// What may keep a name in the folder `out` from being synced.
type Obstacle = nothing | drop_folder | no_folder_syncs | failing_syncs

test "wherever it's packed to, a power cut after --remove leaves the log or its packed file"
    with scenarios {
  with_tool(() => {
    io.make_folders("out")
    file_details.make_symlink("out/a.trk", "link")
    io.sync_all(["a.csv", "."])
    obstacle = each(Obstacle.all)
    match obstacle {
      :nothing => {}
      :drop_folder => file_details.chmod("out", 0o333)
      :no_folder_syncs => main_host().edit_disk(disk => disk.can_sync_folders = false)
      :failing_syncs => main_host().edit_disk(disk => disk.syncs_before_failure = 1)
    }

    result = run_command("pack a.csv {each("out/a.trk", "out/a.trk -f", "link -f")} --remove")
    expect result.exit_code == (if obstacle is :nothing { 0 } else { 2 })
    expect read_file_bytes("out/a.trk") == logs.packed(log)

    scenarios.power_loss()
    if obstacle is :nothing {
      expect read_file_bytes("out/a.trk") == logs.packed(log)
    } else {
      expect read_file("a.csv") == log
    }
  })
}

test "a log that was removed stays away after a power cut" with scenarios {
  with_tool(() => {
    io.make_folders("out")
    expect run_command("pack a.csv out/a.trk --remove") == removed(log)
    scenarios.power_loss()
    expect read_file("a.csv") is none and read_file_bytes("out/a.trk") == logs.packed(log)
  })
}

test "Ctrl-C keeps the log until the moment of its removal" with scenarios {
  var removal = 0, too_late = List<Int>()
  at_each_file_operation((edit pause) => {
    packing = start_command("pack a.csv a.trk --remove")
    (_, was_there) = pause.during(
      () => packing.wait_for_exit(2m),
      () => {
        packing.signal(:int)
        io.exists("a.csv")
      },
    )

    if was_there != true { return }
    removal = pause.operation  // It's the last one that finds the log there.
    if read_file("a.csv") != log {
      expect packing.stderr() == removed(log).stderr and io.read("a.trk") == logs.packed(log)
      too_late.push(pause.operation)
    }
  })

  // Those are two to look for a writer, one to look at the name, and the removal.
  expect too_late == List.filled_by(4, n => removal - 3 + n)
}
