import random
import server/scenarios { CommandResult, read_file, read_file_bytes, run_command, write_file }
import ../logs
import ../plain

// The engine turns 30 times as fast as the speed changes, and from line 303 on, 11 times.
const gears: [u8] = embed "../../test/samples/gears.csv"

test "show finds a log's two gears, and the line where it shifts" with scenarios {
  with_tool(() => {
    write_file("gears.csv", gears)
    expect run_command("pack gears.csv gears.trk")
      == CommandResult { stderr: "{sizes_of(gears)}\n" }
    expect run_command("show gears.trk --switches")
      == CommandResult { stdout: "line,predictor\n2,1\n303,2\n" }
    predictors = """
      601 rows, 2 predictors, 2 stretches

      predictor 1: 301 rows in 1 stretch
        d(speed) ~ constant
        d(rpm) ~ 30.000 d(speed)

      predictor 2: 300 rows in 1 stretch
        d(speed) ~ constant
        d(rpm) ~ 11.000 d(speed)

      """

    expect run_command("show gears.trk") == CommandResult { stdout: predictors }
    expect run_command("unpack gears.csv back.csv")
      == refused(1, "can't read the input: it isn't a packed log")
    expect run_command("pack gears.csv ./gears.csv --force --remove")
      == refused(2, "the output is the same file as the input")
    expect read_file("back.csv") is none and read_file_bytes("gears.csv") == gears
  })
}

test "show describes a packed log, even an empty one" with scenarios {
  with_tool(() => {
    expect run_command("show -", input: logs.packed(""))
      == CommandResult { stdout: "0 rows, 0 predictors, 0 stretches\n" }
    expect run_command("show - --switches", input: logs.packed(log))
      == CommandResult { stdout: "line,predictor\n1,1\n" }
    expect run_command("show a.csv") == refused(1, "can't read the input: it isn't a packed log")
  })
}

test "show --columns counts each column's cells, once the file has been accepted" with scenarios {
  with_tool(() => {
    expect run_command("show - --columns", input: logs.packed(log))
      == CommandResult { stdout: columns_header + "speed,number,3,1,1\nrpm,number,3,0,2\n" }
    expect run_command("show - --columns", input: logs.packed(""))
      == CommandResult { stdout: columns_header + "column1,text,0,0,0\n" }
    expect run_command("show - --columns", input: logs.packed(log)[..30])
      == refused(1, "can't read the input: it's damaged or cut short")

    both = run_command("show - --columns --switches", input: logs.packed(log))
    expect both.exit_code == 2 and both.stdout == ""
  })
}

test "show takes the columns' names from the first block alone" with scenarios {
  with_tool(() => {
    text = "a,b,c\n1,1,1\nx,y,z\n2,2,2\n"
    packed = plain.archive_of(text, logs.wild_layout(), [logs.rising_by(0)], 12)
    file = plain.file_of(packed)
    expect packed.blocks.size == 2
    expect run_command("show -", input: file).stdout.contains("d(a) ~ constant")
    expect run_command("show - --columns", input: file).stdout
      == columns_header + "a,number,2,0,2\nb,number,2,0,2\nc,number,2,0,2\n"
  })
}

fn main_in_little_memory() -> u8 {
  tasks.isolated(limits: tasks.Limits { memory: 2 << 20 }, main) catch _ { 102 }
}

// A file whose blocks all have this text.
fn repeated(text: Str, count: Size) -> List<u8> {
  var packed = file_format.decode(logs.packed(text))
  packed.blocks = List.filled(count, packed.blocks[0])
  plain.file_of(packed)
}

test "show doesn't hold all of a log's dates" with scenarios {
  scenarios.run(main_in_little_memory, autostart: false, () => {
    write_file("a.trk", repeated(List.filled_by(1000, n => "2027-01-09T{n},600\n").join(""), 200))
    result = run_command("show a.trk")
    expect result.exit_code == 0 and result.stdout.starts_with("200,000 rows")
  })
}

test "show needs little memory for a long file, whatever fills its blocks" with scenarios {
  scenarios.run(main_in_little_memory, autostart: false, () => {
    var rng = random.new(1)
    text = match each("readings", "dropouts", "anchors", "asides") {
      "readings" => logs.without_dropouts(logs.wild(edit rng, 1000)).utf8_lossy()
      "dropouts" => "1,\n,2\n".repeat(500)
      "anchors" => "1970-01-01T00:00:00Z\n1970-01-01T00:00:00+01:00\n".repeat(500)
      else => "1,2\n# a remark\n".repeat(500)
    }

    write_file("a.trk", repeated(text, 400))
    expect run_command("show a.trk {each("", "--switches", "--columns")}").exit_code == 0
  })
}
