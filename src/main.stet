// The truckpack command. Only this file reads or writes anything.
import cli { FileOrDash }
import file_changes { Writer }
import file_details
import io
import sockets
import system
import tasks
import unix { Metadata }
import ./census { Census }
import ./file_format { Refusal }
import ./grid { Span }
import ./packer { LogChanged, Packer }
import ./report { Summary }
import ./truck { Truck }
import ./unpacker { Unpacker }

// Packs a truck's engine log without losing a byte. Any file can be - for standard input or output.
data Options { command: Command }

type Command =
  | pack(log: FileOrDash, packed: FileOrDash, Saving, Removal)  // pack a CSV log
  | unpack(packed: FileOrDash, log: FileOrDash, Saving)  // get the log back
  | show(packed: FileOrDash, Showing)  // print the predictors that were found
  | simulate(rows: Size, Simulation)  // print the log of a made-up drive, at ten rows a second

data Saving {
  force: Bool,  // replace the output if it exists
}

data Removal {
  remove: Bool,  // delete the log once it's packed
}

data Showing {
  switches: Bool,  // print the line at which each stretch starts instead
  columns: Bool,   // print how each column's cells were packed instead
} where not (switches and columns), "--switches and --columns can't be used together"

data Simulation {
  seed: Int = 1,  // which drive
}

Options is cli.Cli { command as "COMMAND" }
Saving is cli.Cli { force as "-f --force" }
Removal is cli.Cli { remove as "--remove" }
Showing is cli.Cli { switches as "--switches", columns as "--columns" }
Simulation is cli.Cli { seed as "--seed N" }

table BadOutput | message: LogLine {
  is_input      | "the output is the same file as the input"
  exists        | "the output already exists; add --force to replace it"
}

data NotPlainLog {}

// Why --remove left a log that was packed.
type LogKept =
  | not_saved
  | not_synced(system.FsError)
  | in_use
  | maybe_in_use
  | changed
  | interrupted
  | failed(io.Error)

LogKept is Shown {
  fn text(self) -> LogLine {
    match self {
      :not_saved => "the output wasn't saved as a plain file"
      :not_synced(reason) => "the packed file's name couldn't be synced: {reason}"
      :in_use => "it's still open for writing"
      :maybe_in_use => "there's no telling whether it's still open for writing"
      :changed => "it has changed since it was opened"
      :interrupted => "interrupted"
      :failed(error) => "{error}"
    }
  }
}

data Interrupted {}

// Apart from --remove, a file is only changed by an all-or-nothing save, and only once the output
// has been checked.
claim never uses files except [files.read, save_file, Writer.add, io.save_or_print, remove_log]
claim before save_file(_, _, _, _) { check_output returned _ and open_source returned _ }
claim before io.save_or_print(_, _) { check_output returned _ and open_source returned _ }

// A log is never removed until a packed file has been saved.
claim before remove_log(_, packed, _, _, _) {
  check_plain returned _ and save_file(packed) returned _
}

// A new file starts out giving its group and others nothing that the input denies them.
claim before save_file(_, _, mode, _) {
  (every file_details.metadata_of(_) returned input { is_as_private(mode, input) })
    and every file_details.metadata(_, follows) returned found {
      if follows and found is some(input) { is_as_private(mode, input) }
    }
}

spec fn is_as_private(mode: Int, input: Metadata) -> Bool {
  input.kind != :file or (mode & 0o077 & ~input.mode) == 0
}

// Two swapped arguments would otherwise replace a log.
fn check_output(input: FileOrDash, output: FileOrDash, saving: Saving) {
  check_apart(input.path(), output.path())
  if output.path() is some(to) and not saving.force and io.stat(to)?.kind == :file {
    fail BadOutput.exists
  }
}

// None stands for a standard stream. Both streams may well be one terminal, but not one file.
fn check_apart(input: Path?, output: Path?) {
  from = (if input is some(path) { io.stat(path) } else { stdin_stat() }) else return
  to = (if output is some(path) { io.stat(path) } else { stream_stat("/dev/stdout") }) else return
  are_named = input is not none and output is not none
  if from.is_same_file(to) and (from.kind == :file or are_named) { fail BadOutput.is_input }
}

// `Stdin` doesn't describe a file that has been partly read, or that's open for writing too.
fn stdin_stat() -> io.Stat? {
  if Stdin.stat_file() is :ok(stat) { stat } else { stream_stat("/dev/stdin") }
}

// A stream still works where its name in /dev can't be followed, so that isn't an error.
fn stream_stat(name: Path) -> io.Stat? {
  io.stat(name) catch _ { none }
}

// A long file is read a piece at a time. What can only be read once, like a pipe, is held whole.
type Source = file(io.File, opened: io.Stat, size: Size) | held(List<u8>)

// Files in /proc and /sys report a size below this, whatever they hold.
const long_file_size = 128 * 1024

// Also returns the mode for a new file that's made from it, and its metadata from before it was
// read. Those come from the open file, since its name may lead to another by now.
fn open_source(input: FileOrDash) -> (Source, Mode, Metadata?) {
  file = if input.path() is some(path) { io.open(path) } else { io.open_stdin() }
  opened = take file else return (:held(read_rest_of_stdin()), stdin_mode(), none)
  metadata = file_details.metadata_of(opened)
  mode = mode_for(metadata)
  stat = opened.stat()
  if stat.kind != :file or stat.size < long_file_size {
    // A Reader can wait for a pipe, but doesn't notice that a file has changed.
    bytes = if stat.kind == :file { opened.read_all() } else { opened.reader().read_all() }
    return (:held(bytes), mode, metadata)
  }

  size = Size.of(stat.size) else fail opened.error(:too_large)
  (:file(opened, stat, size), mode, metadata)
}

// Input that has to be read in order may still be a file. It can't be read again to see what a
// write has changed, so any write is refused.
fn read_rest_of_stdin() -> List<u8> {
  before = stdin_stat()
  bytes = io.stdin().read_all()
  if before?.kind == :file and stdin_stat() != before { fail io.error("/dev/stdin", :changed) }
  bytes
}

// The permissions that a new file asks for. The system takes the umask off them.
type Mode = Int where 0 <= it <= 0o777

const usual_mode = 0o666
const private_mode = 0o600

fn mode_for(input: Metadata) -> Mode {
  claim is_as_private(result, input)

  if input.kind == :file { usual_mode & (input.mode | private_mode) } else { usual_mode }
}

// Standard input that can only be read in order may still be a file. If there's no telling, it
// counts as a private one.
fn stdin_mode() -> Mode {
  input = file_details.metadata("/dev/stdin", follow: true) catch _ { none }
  if input is some(known) { mode_for(known) } else { private_mode }
}

// What's added to a file after it's opened is left out.
fn Source.size(self) -> Size {
  match self {
    :file(_, _, size) => size
    :held(bytes) => bytes.size
  }
}

// Every block starts with a read, so this is where a signal stops the work.
fn Source.read(self, span: Span) -> List<u8> {
  if tasks.is_canceled() { fail Interrupted {} }
  match self {
    :file(file, _, _) =>
      file.read_exact(span.start, span.end - span.start) else fail file.error(:changed)
    :held(bytes) => held_bytes(bytes, span)
  }
}

fn held_bytes(bytes: [u8], span: Span) -> List<u8> {
  copy (bytes.slice(span.start, span.end) else panic("a span is within its source"))
}

// Whether anything has been written to the file since it was opened, going by its size and time.
fn Source.was_written_to(self) -> Bool {
  :file(file, opened, _) = self else return false
  now = file.stat()
  now.size != opened.size or now.modified != opened.modified
}

// A packed file's blocks are read again after its checksum was checked, so it mustn't change.
fn Source.read_unchanged(self, span: Span) -> List<u8> {
  bytes = @read(span)
  if self is :file(file, _, _) and @was_written_to() { fail file.error(:changed) }
  bytes
}

fn pack_log(input: FileOrDash, output: FileOrDash, saving: Saving, removal: Removal) {
  if removal.remove { check_plain(input) }
  check_output(input, output, saving)
  (source, mode, opened) = open_source(input)
  plan = Packer.plan(source.size(), span => source.read(span))
  var size: Size = 0, checksums = List<u32>()
  saved = save_by_writer(output, saving, mode, (edit out) => {
    written = plan.write(
      span => source.read(span),
      () => source.was_written_to(),
      out.take(),
      (edit to, bytes) => to.add(bytes),
    )
    size = written.size
    checksums = written.text_checksums
    out = take written.sink
  })

  // What's printed can't be taken back, so all of it is checked first.
  if saved is none {
    written = plan.write(
      span => source.read(span),
      () => source.was_written_to(),
      List<u8>(),
      (edit to, bytes) => to.extend(bytes),
    )
    io.save_or_print(output.path(), add => add(written.sink))
    size = written.size
  }

  sizes = "packed {source.size().with_commas()} bytes into {size.with_commas()}"
  if not removal.remove { return io.print_error(sizes) }
  {
    // There's no telling whether what was printed has reached a disk.
    packed = saved else fail LogKept.not_saved
    (some(path), some(was)) = (input.path(), opened) else panic("a plain log is opened by name")
    remove_log(path, packed, was, plan, checksums)
  } catch e {
    io.print_error(sizes)
    fail match e {
      LogKept(reason) => reason
      LogChanged(_) => LogKept.changed
      Interrupted(_) => LogKept.interrupted
      io.Error(error) => LogKept.failed(error)
    }
  }

  io.print_error("{sizes}, and removed the log")
}

// A missing log is reported when it's opened.
fn check_plain(log: FileOrDash) {
  path = log.path() else fail NotPlainLog {}
  if file_details.metadata(path, follow: false) is some(found) and found.kind != :file {
    fail NotPlainLog {}
  }
}

// Removes the name if it still leads to the file that was packed, just as it `was`. The system
// can't look and remove in one step, so the quick looks come last.
fn remove_log(path: Path, packed: Path, was: Metadata, plan: Packer, checksums: [u32]) {
  // It changes nothing but that one name.
  claim never uses files except [files.read, Disk.open, Disk.unlink, Disk.sync_parent]
  claim before Disk.unlink(file) { Disk.open(:path(path)) returned :ok(file) }

  // Nothing is deleted unless the system has said that the packed file's name is synced, and that
  // nothing has the log open for writing.
  claim before Disk.unlink(_) { Disk.sync_parent(packed) returned :done }
  claim before Disk.unlink(_) { last io.is_open_for_writing(path) returned some(false) }

  // Nothing is deleted that was seen to be another file, to have changed or to have a writer.
  claim before Disk.unlink(_) {
    Packer.check_unchanged returned _
      and io.is_open_for_writing(path) never returned some(true)
      and last file_details.metadata(path, false) returned some(now)
      and now.kind == :file
      and (now.device, now.inode, now.size) == (was.device, was.inode, was.size)
      and (now.modified, now.changed) == (was.modified, was.changed)
  }

  // If it says that the log was kept, it wasn't removed.
  claim succeeds == Disk.unlink returned :done

  // Saving calls `io.sync_parent`, which succeeds even if the folder can't be synced.
  if Disk.sync_parent(packed) is :failed(reason) { fail LogKept.not_synced(reason) }

  log = match Disk.open(:path(path), :manage, :default) {
    :ok(handle) => io.File.of(handle, path.display())
    :failed(reason) => fail io.error(path, reason)
  }

  // A file's times miss a write within a tick of the last, or through a mapping.
  plan.check_unchanged(checksums, span => {
    if tasks.is_canceled() { fail Interrupted {} }
    log.read_exact(span.start, span.end - span.start) else fail LogChanged {}
  })

  // This is a signal's last chance. It's only noticed during a real wait, which 0s isn't.
  if tasks.sleep(1ms) != :woke { fail Interrupted {} }

  // A logger would go on writing to a file that nobody can read.
  has_writer = io.is_open_for_writing(path) else fail LogKept.maybe_in_use
  if has_writer { fail LogKept.in_use }
  now = file_details.metadata(path, follow: false) else fail log.error(:missing)
  if not is_untouched(was, now) { fail LogChanged {} }
  if Disk.unlink(log.handle) is :failed(reason) { fail log.error(reason) }

  // The log has gone, so the run has succeeded. At worst, a power cut brings the log back.
  _ = Disk.sync_parent(path)
}

// A copy such as `cp -p` can put `modified` back, but not `changed`.
fn is_untouched(was: Metadata, now: Metadata) -> Bool {
  now.kind == :file
    and now.is_same_file(was)
    and now.size == was.size
    and now.modified == was.modified
    and now.changed == was.changed
}

fn unpack_log(input: FileOrDash, output: FileOrDash, saving: Saving) {
  // `Unpacker.open` claims that its spans are within the file.
  claim never panics except [held_bytes]

  // Nothing is written until the whole file has been accepted.
  claim before save_file(_, _, _, _) { Unpacker.open returned _ }
  claim before io.save_or_print(_, _) { Unpacker.open returned _ }

  check_output(input, output, saving)
  (source, mode, _) = open_source(input)
  unpacker = Unpacker.open(source.size(), span => source.read_unchanged(span))
  saved = save_by_writer(output, saving, mode, (edit out) => {
    written = unpacker.write(
      span => source.read_unchanged(span),
      out.take(),
      (edit to, text) => to.add(text),
    )
    out = take written.sink
  })

  if saved is not none { return }
  io.save_or_print(output.path(), add => {
    _ = unpacker.write_in_batches(span => source.read_unchanged(span), add)
  })
}

// Saves what `fill` writes, all or nothing, and returns the name that it got. Returns none, having
// done nothing, unless the output is a plain file that can be saved. `io.save_or_print` knows what
// to do with any other.
fn save_by_writer<E>(
  output: FileOrDash,
  saving: Saving,
  mode: Mode,
  fill: fn(edit Writer) fails E | io.Error,
) -> Path? {
  named = try output.path()
  if is_special(named) { return none }
  path = try (if saving.force { link_end(named) } else { named })
  save_file(path, saving, mode, fill) catch io.Error { reason: :exists, .. } {
    fail BadOutput.exists
  }

  path
}

// The name that a link leads to, which needn't exist, or else the path itself. Returns none for a
// link that a save doesn't follow, such as /dev/stdout.
fn link_end(path: Path) -> Path? {
  end = file_details.resolve_link(path) catch io.Error { reason: :denied, .. } { return none }
  if file_details.metadata(end, follow: false)?.kind == :link { none } else { end }
}

// Whether the path leads to a pipe, a device or anything else that isn't a plain file.
fn is_special(path: Path) -> Bool { io.stat(path) is some(stat) and stat.kind != :file }

// Like `io.save`, but a piece at a time. A new file has `mode` from the moment that it's created,
// and one that's replaced keeps its own. The name may have been taken since `check_output`, so
// without --force the rename itself refuses to replace anything.
fn save_file<E>(path: Path, saving: Saving, mode: Mode, fill: fn(edit Writer) fails E | io.Error) {
  claim before Disk.draft(_, _, overwrite, _) { saving.force or overwrite == :nothing }
  claim before Disk.draft(_, _, _, asked) { asked == mode }
  claim before Disk.publish(_, _, _) {
    file_changes.write_from returned _ and io.File.sync returned _
  }

  claim before io.sync_parent(_) { Disk.publish returned :done }
  claim if succeeds { io.sync_parent(path) returned _ }

  // A final slash asks for a folder, but `name` ignores it.
  if path.display().ends_with("/") { fail io.error(path, :invalid) }
  name = path.name() else fail io.error(path, :invalid)
  folder = match FileInfo.open_parent(path, :manage) {
    :ok(handle) => handle
    :failed(reason) => fail io.error(path, reason)
  }

  may_replace: system.Overwrite = if saving.force { :writable } else { :nothing }
  draft = match Disk.draft(folder, name.bytes, may_replace, mode) {
    :ok(handle) => io.File.of(handle, path.display())
    :failed(reason) => fail io.error(path, reason)
  }

  {
    file_changes.write_from(draft, 0, fill)
    draft.sync()
    match Disk.publish(draft.handle, even_if_canceled: false, stays_open: false) {
      :done => {}
      :failed(reason) => fail draft.error(reason)
      :canceled => fail draft.error(:canceled)
      :timed_out | :malformed => fail draft.error(:other)
    }
  } catch e {
    _ = Disk.unlink(draft.handle)
    fail e
  }

  io.sync_parent(path)
}

fn show_packed(input: FileOrDash, showing: Showing) {
  claim never panics except [held_bytes, report.plus]

  // Nothing is printed until the whole file has been accepted.
  claim before io.with_stdout(_) { Unpacker.open returned _ }

  check_apart(input.path(), none)
  (source, _, _) = open_source(input)
  unpacker = Unpacker.open(source.size(), span => source.read_unchanged(span))
  notations = unpacker.reader.head.layout.notations
  io.with_stdout(add => {
    if showing.switches {
      add(report.switches_header)
      var lines = 0
      for span in unpacker.spans {
        add(report.switches(unpacker.block_of(source.read_unchanged(span)), edit lines))
      }
    } else if showing.columns {
      var census = Census.new(notations.size)
      for span in unpacker.spans {
        census.add(unpacker.block_of(source.read_unchanged(span)), notations)
      }

      add(census.finish(notations))
    } else {
      var summary = Summary.new()
      for span in unpacker.spans {
        summary.add(unpacker.block_of(source.read_unchanged(span)), notations)
      }

      add(summary.predictors(unpacker.reader.head))
    }
  })
}

fn simulate_drive(rows: Size, seed: Int) {
  var rig = Truck.new(seed)
  io.with_stdout(add => {
    add(truck.header)
    for _ in 0..rows { add(rig.next_line()) }
  })
}

// A file is written under a hidden name until it's whole. A signal would leave that behind, so it
// cancels the work instead, which removes it. A write to a pipe can't be canceled, and needn't be.
fn until_signal<E>(output: FileOrDash, work: fn() fails E) {
  path = output.path() else return work()
  if is_special(path) { return work() }

  (_, received) = sockets.until_signal([:int, :term, :hup], 1m, work)
  if received is some(signal) { Signals.exit_with_signal(signal) }
}

fn run(command: Command) {
  // Only `pack --remove` removes anything, and then only its LOG.
  claim before remove_log(path, _, _, _, _) {
    command is :pack(log, _, _, removal) and removal.remove and log.path() == some(path)
  }

  match command {
    :pack(log, packed, saving, removal) =>
      until_signal(packed, () => pack_log(log, packed, saving, removal))
    :unpack(packed, log, saving) => until_signal(log, () => unpack_log(packed, log, saving))
    :show(packed, showing) => show_packed(packed, showing)
    :simulate(rows, simulation) => simulate_drive(rows, simulation.seed)
  }
}

fn main() -> u8 {
  // `save_file` chooses a mode. This is for `io.save_or_print`, which makes a file if the pipe that
  // it was to write has been removed.
  system.private_file_modes()

  options = cli.read<Options>("truckpack") catch e { return cli.report(e) }
  run(options.command) catch e {
    return match e {
      Refusal(refusal) => io.report(1, "truckpack: can't read the input: {refusal.message}")
      BadOutput(problem) => io.report(2, "truckpack: {problem.message}")
      NotPlainLog(_) => io.report(2, "truckpack: with --remove, the log has to be a plain file")
      LogKept(reason) => io.report(2, "truckpack: the log wasn't removed: {reason}")
      LogChanged(_) => io.report(2, "truckpack: the log changed while it was being packed")
      Interrupted(_) => io.report(2, "truckpack: interrupted")
      io.Error(error) => io.report(2, "truckpack: {error}")
    }
  }

  0
}
