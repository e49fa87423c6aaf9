// These tests run the real main on a simulated machine. Here are the helpers, the plain uses of
// each command, and what `pack` makes of each kind of log. The rest are beside their parts in
// command/.
import sim
import server/scenarios { CommandResult, read_file, read_file_bytes, run_command, write_file }
import ./logs

const log = "speed,rpm\n7.5,600\n,601\n7.7,NaN\n7.9,640\n"

// It hardly shrinks, so both it and its packed file are long enough to be read a piece at a time.
fn long_log() -> Text { log + "#".repeat(long_file_size) + "\n" }

// The machine starts with the log in a.csv, and an older one in old.csv.
fn with_tool(scene: fn()) {
  scenarios.run(main, autostart: false, files: [("a.csv", log), ("old.csv", "1,2\n")], scene)
}

type Pause { operation: Int, was_reached: Bool = false }

// Runs `work`, and `meddle` just before this one of its file operations. The second result is none
// if there were fewer.
fn Pause.during<A, B>(
  edit self,
  work: concurrent fn() -> A,
  meddle: concurrent fn() -> B,
) -> (A, B?) {
  results = sim.pause_at_file_operation(@operation, 1m, work, _ => meddle())
  @was_reached = results.1 is not none
  results
}

// Plays the scene on a new machine for each file operation in turn, and last with no pause at all.
fn at_each_file_operation(scene: fn(edit Pause)) {
  var pause = Pause { operation: 1 }
  loop {
    with_tool(() => scene(edit pause))
    if not pause.was_reached { break }
    pause = Pause { operation: pause.operation + 1 }
  }

  expect pause.operation > 1
}

fn refused(exit_code: Int, message: Str) -> CommandResult {
  CommandResult { exit_code, stderr: "truckpack: {message}\n" }
}

// What `pack` says of this log, before anything about removing it.
fn sizes_of(text: [u8]) -> Text {
  "packed {text.size.with_commas()} bytes into {logs.packed(text).size.with_commas()}"
}

fn removed(text: [u8]) -> CommandResult {
  CommandResult { stderr: "{sizes_of(text)}, and removed the log\n" }
}

fn mode_of(path: Path) -> Int? { file_details.metadata(path, follow: true)?.mode }

const columns_header = "name,kind,readings,empty,text\n"

// The plain uses of each command.

test "a log comes back through files, and through standard input and output" with scenarios {
  with_tool(() => {
    result = run_command("pack a.csv a.trk")
    file = read_file_bytes("a.trk") else panic("it was written")
    expect result == CommandResult { stderr: "packed 39 bytes into {file.size}\n" }
    expect run_command("unpack a.trk b.csv") == CommandResult {} and read_file("b.csv") == log
    expect run_command("pack - b.trk", input: log).exit_code == 0
      and read_file_bytes("b.trk") == file
    expect run_command("unpack - -", input: file) == CommandResult { stdout: log }
  })
}

const monday_morning = """
  time,speed_kmh,engine_rpm,pedal_pct,fuel_lph
  2026-03-08T23:59:59.400Z,0.00,0,0.0,0.00
  2026-03-08T23:59:59.500Z,0.00,0,0.0,0.00
  2026-03-08T23:59:59.600Z,0.00,0,0.0,0.00
  2026-03-08T23:59:59.700Z,0.00,0,0.0,0.00
  2026-03-08T23:59:59.800Z,0.00,0,0.0,0.00
  2026-03-08T23:59:59.900Z,0.00,0,0.0,0.00
  2026-03-09T00:00:00.000Z,0.00,601,0.0,2.00
  2026-03-09T00:00:00.100Z,0.35,,12.4,5.15
  2026-03-09T00:00:00.200Z,0.81,742,18.0,NaN

  """

test "a log with dates that starts parked comes back, and --force may make or replace a file"
    with scenarios {
  with_tool(() => {
    write_file("day.csv", monday_morning)
    packing = run_command("pack day.csv day.trk")
    expect packing.exit_code == 0 and packing.stdout == "" and packing.stderr.starts_with("packed")
    expect run_command("unpack day.trk -") == CommandResult { stdout: monday_morning }
    expect run_command("unpack day.trk back.csv --force") == CommandResult {}
    expect run_command("pack back.csv day.trk")
      == refused(2, "the output already exists; add --force to replace it")

    piped = "t,rpm\r\n0.1,600\r\n0.2,\r\n0.3,612"
    again = run_command("pack - day.trk --force", input: piped)
    expect again.exit_code == 0 and again.stdout == "" and again.stderr.starts_with("packed")
    expect run_command("unpack day.trk -") == CommandResult { stdout: piped }
    expect run_command("pack missing.csv new.trk --force")
      == refused(2, "\"missing.csv\": no such file or folder")
  })
}

test "a damaged file is refused, and nothing is written" with scenarios {
  with_tool(() => {
    write_file("cut.trk", logs.packed(log)[..30])
    expect run_command("unpack cut.trk {each("b.csv", "-", "old.csv -f")}")
      == refused(1, "can't read the input: it's damaged or cut short")
    expect run_command("unpack a.csv b.csv")
      == refused(1, "can't read the input: it isn't a packed log")
    expect read_file("b.csv") is none and read_file("old.csv") == "1,2\n"
  })
}

test "a missing file or argument" with scenarios {
  with_tool(() => {
    expect run_command("pack x x.trk") == refused(2, "\"x\": no such file or folder")
    expect run_command(each("", "pack a.csv", "simulate many")).exit_code == 2
  })
}

test "simulate prints the same drive for the same seed" with scenarios {
  with_tool(() => {
    expect run_command("simulate 300 --seed 5")
      == CommandResult { stdout: logs.drive(300, 5).utf8_lossy() }
    expect run_command("simulate 0")
      == CommandResult { stdout: "time_s,speed_kmh,engine_rpm,pedal_pct,fuel_lph\n" }
  })
}

// Separators, quotes and times.

// Packs a log, and expects it back, and these lines from --columns.
fn expect_columns(text: Str, lines: [Str]) {
  with_tool(() => {
    write_file("new.csv", text)
    packing = run_command("pack new.csv new.trk")
    expect packing.exit_code == 0 and packing.stdout == "" and packing.stderr.starts_with("packed")
    expect run_command("unpack new.trk -") == CommandResult { stdout: text }
    expect run_command("show new.trk --columns")
      == CommandResult { stdout: columns_header + lines.join("\n") + "\n" }
  })
}

test "a spreadsheet's log, with summer time, a night's gap and a day that never was"
    with scenarios {
  spring = [
    "time;speed, km/h;rpm;pedal",
    "2026-03-29 01:59:59,800+01:00;17,35;1596;13,6",
    "2026-03-29 01:59:59,900+01:00;17,38;;14,0",
    "2026-03-29 03:00:00,000+02:00;17,42;1603;NaN",
    "2026-03-29 03:00:00,100+02:00;17,47;1607;14,8",
    "# engine off",
    "2026-03-30 06:00:00,000+02:00;0,00;601;0,0",
    "2026-02-30 06:00:00,100+02:00;0,00;600;0,0",
    "",
  ].join("\r\n")

  expect_columns(spring, [
    "time,time,5,0,3",
    `"speed, km/h",number,6,0,2`,
    "rpm,number,5,1,2",
    "pedal,number,5,0,3",
  ])
}

test "a log with tabs, quotes and nanoseconds" with scenarios {
  fine = [
    "\"ns\"\t\"rpm\"\t\"gear\"",
    "\"1772431200000000417\"\t\"600.125\"\t\"N\"",
    "\"1772431200099871203\"\t\"601.250\"\t\"N\"",
    "\"1772431200200340559\"\t\"\"\t\"D\"",
    "\"1772431200299999981\"\t\"612.875\"\t\"\"",
    "\"1772517600000120007\"\t\"598.000\"\t\"N\"",
    "\"1772517600100450331\"\t\"599.375\"\t\"N\"",
    "",
  ].join("\n")

  expect_columns(fine, ["ns,number,6,0,1", "rpm,number,5,1,1", "gear,text,0,1,6"])
}

test "a log with spaces, dropped zeros, a leap day, second 60 and a clock that's set back"
    with scenarios {
  leap = [
    "2028-02-28T23:59:59.75Z, 88.5, -3",
    "2028-02-29T00:00:00Z, 88.4, -2",
    "2028-02-29T00:00:00.25Z, , -2",
    "2028-02-29T00:00:00.5Z, 88.1, 0",
    "2028-02-29T00:00:60Z, 88.0, 1",
    "1970-01-01T00:00:00.25Z, 87.9, 1",
    "1970-01-01T00:00:00.5Z, 87.9, 2",
  ].join("\n")

  expect_columns(leap, ["column1,time,5,0,2", "column2,number,5,1,1", "column3,number,6,0,1"])
}

test "a log with a byte-order mark, oddly spelled numbers and a short line" with scenarios {
  odd = [
    "\u{feff}" + `"t","temp","odo"`,
    "0.1,-1.5,100",
    "0.2,-0.0,007",
    "0.3,0.5,101",
    "0.4,,1e3",
    "0.5,1.0,102",
    "0.6,1.5,+103",
    "0.7,2.0",
    "",
  ].join("\n")

  expect_columns(odd, ["t,number,6,0,2", "temp,number,4,1,3", "odo,number,3,0,5"])
}

// Markers and strays.

test "a log whose first time is 0" with scenarios {
  rows = List.filled_by(60, n => {
    "{if n % 5 == 0 { 0 } else { 1_772_431_200_000 + 100 * n }},{600 + n % 7}\n"
  })

  expect_columns("time_ms,rpm\n" + rows.join(""), ["time_ms,number,48,0,13", "rpm,number,60,0,1"])
}

fn tenths(count: Int) -> Text { "{count / 10},{count % 10}" }

test "a log whose first times are 1 January 2000" with scenarios {
  rows = List.filled_by(72, n => {
    time = if n < 3 or n % 6 == 0 { 9_466_848_000 } else { 17_724_312_000 + n }
    "{tenths(time)};{17 + n / 10},{3 * n % 10}\r\n"
  })

  expect_columns(rows.join(""), ["column1,number,58,0,14", "column2,number,72,0,0"])
}

test "a marker that's spelled unlike its times is no name, but a number in a header may be"
    with scenarios {
  rows = List.filled_by(30, n => if n % 5 < 3 { "0\n" } else { "{1_772_431_200 + n}.100\n" })
  (header, line) = each(("", "column1,number,12,0,18"), ("190\n", "190,number,12,0,19"))
  expect_columns(header + rows.join(""), [line])
}

test "an hour whose time is 0 every five minutes takes at most 1,000 bytes" with scenarios {
  rows = List.filled_by(36_000, n => {
    "{if n % 3000 == 0 { 0 } else { 1_772_431_200_000 + 100 * n }},600\n"
  })

  text = "time_ms,rpm\n" + rows.join("")
  expect_columns(text, ["time_ms,number,35988,0,13", "rpm,number,36000,0,1"])
  expect logs.packed(text).size <= 1000
}

// A truck drives east, and its longitude is "not available" in one row.
fn eastward(rows: Size, start: Int, stray_row: Int) -> Text {
  lines = List.filled_by(rows, n => {
    longitude = if n == stray_row { 2_194_967_295 } else { start + 199 * n }
    "{n / 10}.{n % 10},{(F64(longitude) / 1e7).to_fixed(7)}\n"
  })

  "time_s,lon\n" + lines.join("")
}

test "one stray longitude leaves the rest as readings, in at most 227 bytes an hour"
    with scenarios {
  text = eastward(36_000, -3_000_000, 100)
  expect_columns(text, ["time_s,number,36000,0,1", "lon,number,35999,0,2"])
  expect logs.packed(text).size <= 227
}
