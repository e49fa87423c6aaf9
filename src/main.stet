// The truckpack command. Only this module reads or writes anything. The files in command/ are parts
// of it, so that package.stet has just one module to allow that.
part command/reading, command/changes, command/permissions
part command/saving, command/removal, command/showing, command/signals

import cli { FileOrDash }
import file_changes { Writer }
import file_details
import io
import sockets
import system
import tasks
import unix { Metadata }
import ./block { Block }
import ./census { Census }
import ./counting
import ./file_format { Refusal }
import ./headings
import ./options { Command, Options, Removal, Saving, Showing }
import ./packer { LogChanged, Packer }
import ./report { Summary }
import ./span { Span }
import ./truck { Truck }
import ./unpacker { Unpacker }

// Apart from --remove, a file is only changed by an all-or-nothing save, and only once the output
// has been checked.
claim never uses files except [files.read, save_file, Writer.add, io.save_or_print, remove_log]
claim before save_file(_, _, _, _) { check_output returned _ and open_source returned _ }
claim before io.save_or_print(_, _) { check_output returned _ and open_source returned _ }

// A log is never removed until a packed file has been saved.
claim before remove_log(_, packed, _, _, _) {
  check_plain returned _ and save_file(packed) returned _
}

// A new file starts out giving its group and others nothing that the input denies them.
claim before save_file(_, _, mode, _) {
  (every file_details.metadata_of(_) returned input { is_as_private(mode, input) })
    and every file_details.metadata(_, follows) returned found {
      if follows and found is some(input) { is_as_private(mode, input) }
    }
}

fn pack_log(input: FileOrDash, output: FileOrDash, saving: Saving, removal: Removal) {
  if removal.remove { check_plain(input) }
  check_output(input, output, saving)
  source = open_source(input)
  plan = Packer.plan(source.size(), span => source.read(span))
  saved_as = path_to_save(output, saving)
  receipt = if saved_as is some(path) {
    save_packed(plan, source, path, saving)
  } else {
    print_packed(plan, source, output)
  }

  sizes = "packed {source.size().with_commas()} bytes into {receipt.size.with_commas()}"
  if not removal.remove { return io.print_error(sizes) }
  remove_if_saved(input, source, saved_as, plan, receipt.text_checksums) catch reason {
    io.print_error(sizes)
    fail reason
  }

  io.print_error("{sizes}, and removed the log")
}

// The packed file's size, and what `--remove` compares the log with.
data Receipt { size: Size, text_checksums: List<u32> }

fn save_packed(plan: Packer, source: Source, path: Path, saving: Saving) -> Receipt {
  save_output(path, saving, mode_for(source.metadata), (edit out) => {
    (writer, receipt) =
      take write_packed(plan, source, out.take(), (edit to, bytes) => to.add(bytes))
    out = writer
    receipt
  })
}

// What's printed can't be taken back, so all of it is checked first.
fn print_packed(plan: Packer, source: Source, output: FileOrDash) -> Receipt {
  (file, receipt) = write_packed(plan, source, List<u8>(), (edit to, bytes) => to.extend(bytes))
  io.save_or_print(output.path(), add => add(file))
  receipt
}

fn write_packed<S: Owned>(
  plan: Packer,
  source: Source,
  take sink: S,
  put: concurrent fn(edit S, [u8]) fails io.Error,
) -> (S, Receipt) {
  written = plan.write(span => source.read(span), () => source.has_changed(), sink, put)
  receipt = Receipt { size: written.size, text_checksums: written.text_checksums }
  (take written.sink, receipt)
}

fn unpack_log(input: FileOrDash, output: FileOrDash, saving: Saving) {
  // `Unpacker.open` claims that its spans are within the file.
  claim never panics except [held_bytes]

  // Nothing is written until the whole file has been accepted.
  claim before save_file(_, _, _, _) { Unpacker.open returned _ }
  claim before io.save_or_print(_, _) { Unpacker.open returned _ }

  check_output(input, output, saving)
  source = open_source(input)
  unpacker = Unpacker.open(source.size(), span => source.read_unchanged(span))
  if path_to_save(output, saving) is some(path) {
    save_output(path, saving, mode_for(source.metadata), (edit out) => {
      written = unpacker.write(
        span => source.read_unchanged(span),
        out.take(),
        (edit to, text) => to.add(text),
      )
      out = take written.sink
    })
  } else {
    io.save_or_print(output.path(), add => {
      _ = unpacker.write_in_batches(span => source.read_unchanged(span), add)
    })
  }
}

fn simulate_drive(rows: Size, seed: Int) {
  var rig = Truck.new(seed)
  io.with_stdout(add => {
    add(truck.header)
    for _ in 0..rows { add(rig.next_line()) }
  })
}

fn run(command: Command) {
  // Only `pack --remove` removes anything, and then only its LOG.
  claim before remove_log(path, _, _, _, _) {
    command is :pack(log, _, _, removal) and removal.remove and log.path() == some(path)
  }

  match command {
    :pack(log, packed, saving, removal) =>
      until_signal(packed, () => pack_log(log, packed, saving, removal))
    :unpack(packed, log, saving) => until_signal(log, () => unpack_log(packed, log, saving))
    :show(packed, showing) => show_packed(packed, showing)
    :simulate(rows, simulation) => simulate_drive(rows, simulation.seed)
  }
}

fn main() -> u8 {
  // `save_file` chooses a mode. This is for `io.save_or_print`, which makes a file if the pipe that
  // it was to write has been removed.
  system.private_file_modes()

  options = cli.read<Options>("truckpack") catch e { return cli.report(e) }
  run(options.command) catch e {
    return match e {
      Refusal(refusal) => io.report(1, "truckpack: can't read the input: {refusal.message}")
      BadOutput(problem) => io.report(2, "truckpack: {problem.message}")
      NotPlainLog(_) => io.report(2, "truckpack: with --remove, the log has to be a plain file")
      LogKept(reason) => io.report(2, "truckpack: the log wasn't removed: {reason}")
      LogChanged(_) => io.report(2, "truckpack: the log changed while it was being packed")
      Interrupted(_) => io.report(2, "truckpack: interrupted")
      io.Error(error) => io.report(2, "truckpack: {error}")
    }
  }

  0
}
