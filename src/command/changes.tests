import system { FakeDisk }
import server/scenarios { read_file_bytes, run_command, start_command, wait, write_file }
import ../logs
import ../plain

test "a packed file that changes after it's opened isn't read"
    with Fs, Disk, FileInfo, FileControl = FakeDisk.new() {
  Fs.files["a.trk"] = copy "abcdef".bytes
  file = io.open("a.trk")
  stat = file.stat()
  source = Source { contents: :file(file, stat, 6), metadata: none }
  expect source.read_unchanged(Span { start: 1, end: 3 }) == "bc".bytes
  io.open_to_write("a.trk").add("g")
  expect source.read(Span { start: 1, end: 3 }) == "bc".bytes and source.size() == 6
  expect source.read_unchanged(Span { start: 1, end: 3 }) fails io.Error { reason: :changed, .. }
  io.open_to_write("a.trk").resize(2)
  expect source.read(Span { start: 1, end: 3 }) fails io.Error { reason: :changed, .. }
}

// It has more blocks than are packed ahead of writing, one for each core. They are quick to pack
// because each has few rows.
fn log_of_blocks(reading: Int) -> Text { "{reading},600\n{"#".repeat(30_000)}\n".repeat(180) }

test "whenever a log changes, pack saves it as it was at one moment, or else nothing"
    with scenarios {
  set_time_limit(120s)
  before = log_of_blocks(1)
  after = each(before + "2,600\n", log_of_blocks(2), log_of_blocks(2) + "2,600\n", "2,600\n")
  at_each_file_operation((edit pause) => {
    write_file("long.csv", before)
    (result, _) =
      pause.during(() => run_command("pack long.csv long.trk"), () => write_file("long.csv", after))
    if read_file_bytes("long.trk") is some(file) {
      saved = plain.log_of(file_format.decode(file))
      expect result.exit_code == 0
      expect saved == before.bytes
        or saved == after.bytes
        or saved == after.bytes.first_items(before.size)
    } else {
      expect result.exit_code == 2 and not after.starts_with(before)
    }
  })
}

test "whenever a short log changes, pack saves it as it was at one moment" with scenarios {
  before = "1,600\n{"#".repeat(10_000)}\n".repeat(12)
  other = before.replace("600", "700")
  after = each(before + "2,600\n", copy other, other + "2,600\n", other[..70_000], "")
  at_each_file_operation((edit pause) => {
    write_file("b.csv", before)
    (result, _) =
      pause.during(() => run_command("pack b.csv b.trk"), () => write_file("b.csv", after))
    expect result.exit_code == 0
    saved = plain.log_of(file_format.decode(io.read("b.trk")))
    is_one_version = saved == before.bytes or saved == after.bytes
    expect is_one_version
  })
}

// The simulated standard input is always read in order, as a file is once its header has been read.
// This says which file it is, as Linux would.
fn redirect_input_from(path: Path) {
  io.make_folders("/dev")
  file_details.make_symlink(path, "/dev/stdin")
}

test "a log that's overwritten while its rest is read from standard input isn't packed"
    with scenarios {
  with_tool(() => {
    redirect_input_from("/here/a.csv")
    packing = start_command("pack - a.trk")
    packing.type_text("7.5,600\n,601\n")
    wait(1s)
    io.open_to_write("a.csv").write_at(0, log.replace("6", "8"))
    packing.type_text("7.7,NaN\n7.9,840\n")
    packing.close_input()
    expect packing.wait_for_exit(1m) == 2 and read_file_bytes("a.trk") is none
    expect packing.stderr() == "truckpack: \"/dev/stdin\": it has changed since it was read\n"
  })
}

test "a file on standard input is read in order unless it changes, even by growing" with scenarios {
  with_tool(() => {
    redirect_input_from("/here/a.csv")
    packing = start_command("pack - a.trk")
    packing.type_text(log)
    wait(1s)
    grows = each(false, true)
    if grows { io.open_to_write("a.csv").add("8.0,650\n") }
    packing.close_input()
    expect packing.wait_for_exit(1m) == (if grows { 2 } else { 0 })
    expect read_file_bytes("a.trk") == (if grows { none } else { some(logs.packed(log)) })
  })
}
